# Notes

## Rules that must always hold
1. Every section of my rulebook appears exactly once, whichever way its heading is written. A
   comment that's left open never drops one by borrowing a later comment's end.
2. A subsection stays within its chapter, and nothing from another chapter comes between them.
3. A section that I pinned, in any of the ways that README.md gives, keeps its position.
4. Each use of a term before its definition is listed, and nothing else is.
5. The weighted total of those uses never exceeds the old order's.
6. If no circular group has more than 16 siblings, no allowed order has a lower total. Siblings that
   have a pin in their midst count as one group.
7. Changing only the address of a `[text](address)` link or image, in a section's text, never
   changes the report.
8. The book that `--book` prints has every line of mine exactly once, in its own section, with no
   changes but those that README.md lists. My file isn't changed.
9. Read back, it has the report's sections in the report's order, with the same parents, pins,
   definitions and uses. Its reminders are exactly the report's. Otherwise nothing is printed.
10. Running `--book` on its own output changes nothing, unless it finds an order with a lower total.
11. A book reads as if its old reminders weren't there, except for the line numbers in messages.
12. In the printed book, each anchor line that led to a heading stands above that same heading, with
    the same lines between.
13. Adding an anchor line directly above or below a pin never changes which section is pinned.
14. A `<pre>` block is printed whole and unchanged, in its own section.
15. Underscores for emphasis around a whole term never change its count.

## Other rules
These are the ones that neither SPEC.md nor README.md gives.

### The order
- Siblings stay as they were written unless the search finds a lower total for them. So the new
  order is never worse than the written one either.
- A use inside the defining section is never early, even above the definition. A chapter's own text
  stays ahead of its subsections, so using their terms there needs a reminder.

### Defining a term
- A `**` that could either open or close bold closes any that's open. Bold doesn't nest, so once a
  pair is made, an earlier opening `**` is ordinary text. In telling what's on each side of a mark,
  a third asterisk is part of it, and italics just inside don't keep it from pairing: `**_ship_**s`.
- Only the last bracketed part of bold text is left out of its term, with any pairs inside it. So
  `**Move (sea) (2 actions)**` defines "Move (sea)", and after `**Move (land)**`, `**Move (sea)**`
  is a use of "Move". With no words before it, `**(VP)**` defines "(VP)".
- Quotes around a bold term, and a dash or an ellipsis after it, are no part of it. Other signs are,
  as in `**C++**`, `**A-**` and `**-1 token**`.

### Counting its uses
- A term's words may have spaces or hyphens between them. They may wrap within a paragraph, even in
  a block quote, but not into another block, apart from README.md's limit on horizontal rules. An
  anchor doesn't part words or letters, even on a line of its own.
- Where terms begin at the same word the longest wins, so "trade route" isn't also a use of "trade".
- A word that ends in "s" never makes its plural by adding just "s", so "princes" and "princess" are
  two terms. A plural in bold has a singular of two letters only if it's written like "VPs" or "d6s".

### Links
- An address runs to the round bracket that closes it, past any pairs, escaped brackets and quoted
  title. Nothing in it is a comment or a pin.
- It's ordinary text if its round bracket doesn't follow the square one directly or isn't closed on
  its line, if a square bracket is escaped, or if the link is in code. For a link, a block that's
  indented by four spaces or a tab is code only outside a list.
- A link's text, and code in backticks around a link, may wrap within a paragraph or a list item.

### Underlined headings
- An underline may have three spaces before it at most, and any after, but no comment on its line.
- The title is its lines, trimmed and joined by single spaces. A comment may wrap in it, unless that
  holds a blank line.
- It begins below any blank line, heading, rule, code, line of comments alone, or line that begins
  with `|`, `</` or `[name]:`, where the name isn't blank and has no unescaped square bracket. An
  underline of either kind directly under one of those makes no heading.
- As in Markdown, text directly under a list item's or a quote's text is part of it, even with no
  indent or `>`. So it can't be a title.

### Pins
- A comment's first word ends at anything but a letter or a digit, so `<!-- pinned-down -->` pins.
- A pin above a heading may take several lines. It isn't alone if it shares one with another comment.

### Code
- For anchors and repeated bold, code is text in backticks, or a fenced, `<pre>` or indented block,
  even in a list. Code in any number of backticks, on one line, holds no comment or pin.
- A fence may open on a list item's first line, or in a block quote, where it has to close too. A
  fence that's indented four spaces more than the opening one doesn't close it.
- A fence in a list item, or on a line that's indented by four spaces or a tab, counts as never
  closed if a heading outside that item or indented block comes first.
- What follows a block's `</pre>` on its line is ordinary text, and may hold a pin, but is no title.

### Comments that are left open
- Beyond README.md's cases, a comment of several lines counts as never closed if:
  - another opens on a later line of it, unless its first line begins with `<!--`
  - it opens in a heading and reaches the next
  - it opens on a line that's indented by four spaces or a tab, and reaches a heading outside that
    block.
- A comment that follows a list marker or another comment doesn't begin its line, so it may not hide
  a heading.
- It hides one if it hides any of the title or the underline, unless it opens and ends within that
  title. It hides none in a code block that it holds whole. If it ends inside one, it also hides the
  headings that the leftover fence would turn into code.

### Lines and front matter
- A line of nothing but spaces, of any kind, is blank.
- Front matter's `---` lines may end in spaces, and its first word may hold digits, `-` and `_`.

### Old reminders
- An old reminder isn't indented, but may have spaces and tabs after it. Its line ending doesn't
  count as the book's first.
- Those that follow one another below a heading each take a blank line with them. So do those at the
  top of the book, even if it has no opening text, or front matter follows them.

### The printed book
- In a book that mixes line endings, moving sections can change which is first. So a book that's
  already right, with its reminders in another of its own endings, is left as it is.
- A blank line that's added below a lone CR ends in CR and not LF, or the two would be one ending.
  My own endings never change, so those two do merge if only an old reminder stood between them.
- Repeated bold is left whole if either of its marks is in code or is touched, on the line as it's
  written. Italics stay nested in it: `***ship***` becomes `*__ship__*`, and `**sea *lane***`
  becomes `__sea *lane*__`.
- `--book` refuses to gain, lose or move a definition even if nothing uses its term.

### Messages and titles
- Line numbers in messages count the front matter. A refusal to rewrite gives the line of a
  section's heading, and not of its anchor.
- Control characters in titles and terms are printed as U+FFFD, in reminder lines too. `--book`
  leaves those in my own lines alone.
