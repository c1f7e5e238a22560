# Notes

## Open questions about the spec
- **Should the words in a `<pre>` block's own tags count as uses?** They do, as those of any tag but
  an anchor do. So `<pre class="wide">` uses "class", if that's a term.
- **Should a stray `**` hide a term that begins with a sign?** It does in `(**) or (**-1 token**)`.
  The second `**` has a letter or a digit on neither side, so it closes the first.
- **Should an anchor directly above `---` or `===` be a title?** It is, as in Markdown, and so isn't
  an anchor line. Putting one between a pin and a rule makes a section, which can take the pin.

## Rules that must always hold
1. Every section of my rulebook appears exactly once, whichever way its heading is written. A
   comment that's left open never drops one by borrowing a later comment's end.
2. A subsection stays within its chapter, and nothing from another chapter comes between them.
3. A section that I pinned, in any of the ways that README.md gives, keeps its position.
4. Each use of a term before its definition is listed, and nothing else is.
5. The weighted total of those uses never exceeds the old order's.
6. If no circular group has more than 16 siblings, no allowed order has a lower total. Siblings that
   have a pin in their midst count as one group.
7. Changing only the address of a `[text](address)` link or image, in a section's text, never
   changes the report.
8. The rules for links, images and round brackets in bold don't affect a rulebook that has none.
9. The book that `--book` prints has every line of mine exactly once, in its own section, with no
   changes but those that README.md lists. My file isn't changed.
10. Read back, it has the report's sections in the report's order, with the same parents, pins,
    definitions and uses. Its reminders are exactly the report's. Otherwise nothing is printed.
11. Running `--book` on its own output changes nothing, unless it finds an order with a lower total.
12. A book reads as if its old reminders weren't there, except for the line numbers in messages.
13. In the printed book, each anchor line that led to a heading stands above that same heading, with
    the same lines between.
14. The rules for anchors don't affect the report or the book of a rulebook that has no anchors.
15. Adding an anchor line directly above or below a pin never changes which section is pinned.
16. A `<pre>` block is printed whole and unchanged, in its own section.
17. Underscores for emphasis around a whole term never change its count.

## Other rules
- The order to beat is that of legacy/rulebook_order.py, which respects chapters and pins.
- A pin holds a section's place among its siblings. A pinned 2.3 may become 4.3, unless its chapter
  is pinned too.
- A comment's first word ends at anything but a letter or a digit, so `<!-- pinned-down -->` pins.
- A pin above a heading may take several lines. It isn't alone if it shares one with another comment.
- Each early use weighs one, however far away its term is defined.
- A use inside the defining section is never early, even above the definition.
- Bold text defines a term, even if it was only meant as emphasis.
- A `**` that could either open or close bold closes any that's open. Bold doesn't nest, so once a
  pair is made, an earlier opening `**` is ordinary text.
- In telling what's on each side of a `**`, a third asterisk is part of the mark. Italics just
  inside it don't keep it from pairing, as in `**_ship_**s`.
- Siblings stay as they were written unless the search finds a lower total for them. So the new
  order is never worse than the written one either.
- A term that's in bold more than once is defined where it was first written so. The rest are uses.
  So after `**Move (land)**`, `**Move (sea)**` is a use of "Move".
- Only the last bracketed part of bold text is left out of its term, with any pairs inside it. So
  `**Move (sea) (2 actions)**` defines "Move (sea)". With no words before it, `**(VP)**` is "(VP)".
- Quotes around a bold term, and a dash or an ellipsis after it, are no part of it. Other signs are,
  as in `**C++**`, `**A-**` and `**-1 token**`.
- A term matches whole words in any case, with spaces or hyphens between them, and in its regular
  English plural or singular. So "good" and "goods" are one term, but "trading" isn't "trade".
- A word that ends in "s" never makes its plural by adding just "s". So "princes" and "princess" are
  two terms.
- A plural in bold has a singular of two letters only if it's written like "VPs" or "d6s".
- Where terms begin at the same word the longest wins, so "trade route" isn't also a use of "trade".
- A term may wrap within a paragraph, even in a block quote, but not into another block.
- Headings and code count as text. Comments don't.
- An anchor doesn't part the words or letters around it, even on a line of its own.
- A link's address runs to the round bracket that closes it, past any pairs, escaped brackets and
  quoted title. Nothing in it is a comment or a pin.
- It's ordinary text if the round bracket doesn't follow the square one directly, or isn't closed on
  its line, or if the link is in code or a square bracket is escaped.
- A link's text, and code in backticks around a link, may wrap within a paragraph or a list item.
- A link in a block that's indented by four spaces or a tab is in code, unless that's in a list.
- A heading in a fenced code block or a comment doesn't begin a section.
- An underline may have three spaces before it at most, and any after, but no comment on its line.
- A title that's underlined is its lines, trimmed and joined by single spaces. It begins below any
  blank line, heading, rule, code, line of comments alone, or line that begins with `|`, `</` or a
  link's definition. An underline of either kind directly under one of those makes no heading.
- A link's definition is `[name]:`, where the name isn't blank and has no unescaped square bracket.
- A comment may wrap in an underlined title, unless it holds a blank line.
- As in Markdown, text directly under a list item's or a quote's text is part of it, even with no
  indent or `>`. So it can't be an underlined heading.
- Front matter's `---` lines may end in spaces, and its first word may hold digits, `-` and `_`.
  Line numbers in messages count its lines.
- Text before the first heading is section 0, and always stays first. Anchors that lead to that
  heading aren't such text. Nor are those directly above or below a pin, whatever follows them.
- A chapter's own text stays ahead of its subsections, so using their terms there needs a reminder.
- A rulebook is refused if it has no headings, or has a comment or code block that's never closed.
- A fence may open on a list item's first line, or in a block quote, where it has to close too.
  A fence that's indented four spaces more than the opening one doesn't close it.
- What follows a block's `</pre>` on its line is ordinary text, and may hold a pin, but is no title.
- A comment or fence that opens on a line indented by four spaces or a tab, and a fenced code block
  in a list item, count as never closed if a heading outside that block or item comes first.
- A comment of several lines counts as never closed if another opens on a later line of it, unless
  its first line begins with `<!--`. So does one that opens in a heading and reaches the next.
- A comment counts as never closed if a pin opens anywhere inside it, even on its first line.
- A comment hides a heading if it hides any of its title or its underline, unless it opens and ends
  within that title.
- A comment that follows a list marker or another comment doesn't begin its line.
- A comment hides no heading in a code block that it holds whole. If it ends inside one, it also
  hides the headings that the leftover fence would turn into code.
- Code in any number of backticks, on one line, holds no comment or pin.
- Control characters in titles and terms are printed as U+FFFD, in reminder lines too. `--book`
  leaves those in my own lines alone.
- A line of nothing but spaces, of any kind, is blank.
- An old reminder isn't indented. Tabs after it count as trailing spaces.
- Old reminders that follow one another below a heading each take a blank line with them. So do
  those at the top of the book, even if it has no opening text, or front matter follows them.
- An old reminder's line ending doesn't count as the book's first.
- In a book that mixes line endings, moving sections can change which is first. So a book that's
  already right, with its reminders in another of its own endings, is left as it is.
- A blank line that's added below a lone CR ends in CR and not LF, or the two would be one ending.
  My own endings never change, so those two do merge if only an old reminder stood between them.
- For anchors and repeated bold, code is a fenced, indented or `<pre>` block, or text in backticks.
- Repeated bold is left whole if either of its marks is in code or is touched, on the line as it's
  written.
- Italics stay nested in repeated bold: `***ship***` becomes `*__ship__*`, and `**sea *lane***`
  becomes `__sea *lane*__`.
- `--book` refuses to gain, lose or move a definition even if nothing uses its term.
- A refusal gives the line of a section's heading, and not of its anchor.
