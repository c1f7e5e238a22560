# Fewer Forward References

Finds an order for a rulebook's sections in which fewer terms appear before they're explained. It
prints a table of contents, the old and new scores, and the reminders that are still needed. With
`--book`, it prints the reordered rulebook instead. It doesn't change your file.

    stet build                      # needs Python 3.11 or later, and a C compiler
    tmp/main examples/harbor.md     # with no file, it reads standard input

That prints:

    Contents
      1 Welcome  [pinned]
      2 The sea  [written as 3]
        2.1 Ports  [written as 3.2]
        2.2 Ships  [written as 3.1]
        2.3 Weather  [written as 3.3]
      3 Taking turns  [written as 4]
      4 Commerce  [written as 2]
        4.1 Cargo  [written as 2.2]
        4.2 Trading  [written as 2.1]

    Uses before definition
      old order: 8
      new order: 5

    Reminders
      1 Welcome
        trade (1 use): see 4.2 Trading
      2.1 Ports
        ship (1 use): see 2.2 Ships
        storm (1 use): see 2.3 Weather
      2.2 Ships
        turn (1 use): see 3 Taking turns
        storm (1 use): see 2.3 Weather

A score is the weighted total of the reminders: each weighs as much as its number of uses.

It exits with 1 if the rulebook can't be used, 2 for a wrong argument or a file that can't be read,
3 if output was lost (141 for a closed pipe), and 4 if the old module fails. Keep the folder
main.foreign beside the program, or it exits with 2.

## Printing the reordered rulebook
    tmp/main --book examples/harbor.md > reordered.md

**Never redirect onto the input file.** With `--book rules.md > rules.md`, the shell empties
rules.md before the command can read it, and your rulebook is lost.

The new book begins:

    # Welcome <!-- pinned -->
    > Explained later: trade (see Trading). <!-- reminder -->

    Be the first merchant to earn twenty **coins** by trade.

    # The sea

    ## Ports
    > Explained later: ship (see Ships); storm (see Weather). <!-- reminder -->

    A **port** is a space on the coast. It shelters one ship from a storm.

A section moves with all its lines, from its heading, its pin above that, or its anchors.
Whatever precedes the first section stays first. Every byte is kept, numbers in titles included,
except that:
- An unended last line gets an ending. A section that doesn't end in a blank line gets one, if it's
  now followed by a section that wasn't written next. Added endings match the book's first.
- A heading that's deeper than the sibling before it takes that sibling's level. Its subsections
  keep theirs.
- Bold that repeats a term, and is now ahead of its definition, becomes `__bold__`. That isn't done
  in code, or where a letter or a digit touches the marks from outside.
- Each section that needs reminders gets a line of them and a blank line, below its heading.
- Old reminders are dropped.

So you can keep editing the new book, and run the command on it again. An old reminder is a line
that begins `> Explained later:` and ends `<!-- reminder -->`, outside code blocks, comments and
front matter. The report passes over those too.

`--book` takes about twice as long as the report.

### Anchors
An anchor above a heading moves with it, so `[see below](#r7)` still leads to the same rule:

    <a name="r7"></a>
    # Fleet
    A **ship** sails.

- An anchor line holds just `<a name="NAME"></a>` or `<a id="NAME"></a>`, trailing spaces and tabs
  aside. Single quotes will do too. NAME isn't empty, and has no quote, `<` or `>`. The line isn't
  indented, and is outside code blocks, comments and front matter. No other spelling counts.
- Only blank lines and other anchor lines may stand between it and the heading, or the heading's
  pin. The section begins at the topmost such anchor. Any other anchor stays in the section that
  it's in.
- Anchor lines may stand directly above or below a pin, and don't change which section it pins.
- Leave a blank line between an anchor and an underlined title, or the anchor is part of the title.
  An anchor directly above `---` or `===` is a title too, and its section can take a pin above it.
- Anchors that lead to the first heading aren't opening text. Nor are those beside a pin, whatever
  follows them.
- When terms are found and counted, an anchor outside code reads as nothing. It's spelled as on an
  anchor line, but may stand anywhere in a line.
- A reminder leaves out a title's anchors, outside code, and trims what remains. Headings and the
  report keep titles as written.
- An anchor at the very end of the book stays with its section. If that moves up, the anchor comes
  to lead to the next heading, and a later run moves it with that one. Put a comment or some text
  below it to keep it in its section.

### What gets refused
`--book` refuses whatever the report does, with the same exit codes. It also reads the new book
back. If that has different sections, parents, pins, definitions or uses, it prints nothing, exits
with 1, and names a section at fault:

    line 4: the rulebook can't be rewritten, because "Ports" would come to define "ship"

These are the likely causes:
- Repeated bold that can't be changed would move ahead of its definition: `**ship**s`, or `**ship**`
  in code. Reword it, or pin its section.
- Bold that moves ahead both repeats a term and defines one, as `**![ship](s.png) Sail**` may.
- An indented title that's underlined would come to follow a list, and so join it.
- Two terms share a spelling, as `**axe**` and `**ax**` share "axes", and would change places.

## Writing a rulebook
A rulebook is Markdown, in UTF-8. NOTES.md has the finer points.
- A heading, from `#` to `######`, begins a section. Subsections move within their parent. Text
  before the first heading is section 0, and always stays first.
- So does a paragraph with a line of only `=` (level 1) or only `-` (level 2) directly under it,
  outside lists, block quotes, code and comments. Its title is all of the paragraph's lines. For a
  horizontal rule, leave a blank line above the dashes. A line that begins with `|`, `</` or
  `[name]:` is no part of a title.
- A line that begins `<pre>` or `<pre `, after three spaces at most, opens a code block, outside
  code, comments and front matter. It runs through the next `</pre>`, even on that line. Either tag
  may be in any case. Its text counts as code does, and one that's never closed is refused.
- `**Bold**` text defines a term. For emphasis alone, write `__this__`. A term that's in bold
  more than once is defined where it was first written so. Its uses are counted in any case, and in
  headings and code, but not in comments.
- A `**` with a letter or a digit on just one side can only open bold before that character, or
  close bold after it. So `**Attack:**roll` needs a space. A closing `**` pairs with the nearest
  opening one.
- When bold text has words and then ends with a part in round brackets, the term is the words before
  that part. Punctuation at the end is passed over. So `**Attack (2 actions):**` defines "Attack",
  and `**ship(s)**` defines "ship". The bracketed part defines nothing, but may use other terms. To
  define a short form too, write `**victory points** (**VP**)`.
- `<!-- pinned -->`, in a section's heading or text, keeps it in its place among its siblings. Any
  comment whose first word is "pinned" will do, in any case, as `<!--- Pinned: keep first --->` does.
- A pin may go directly above its heading, if it's alone on its line and has a blank line directly
  above it, anchor lines aside. Otherwise it pins the section before. In a book with no opening
  text, any pin above the first heading pins that heading's section.
- A comment may hide sections if it begins its line, holds no other `<!--` and isn't a pin. Any other
  comment that would hide a heading is refused as never closed. So is any comment that ends at the
  `-->` of a pin inside it.
- Front matter is passed over, with any headings in it. It runs from a first line of `---` through
  the next `---` line, if there is one and the second line begins with a word and a colon.
- A link, `[text](address)`, reads as its text alone. An image, `![description](address)`, reads as
  its description, apart from the words around it. The address neither uses nor defines a term.
  Titles are still printed as written.
- Other addresses are read as ordinary text, so their words can count as uses. That goes for bare
  addresses, reference links and HTML tags other than anchors.

### Limits to watch for
- Bold text with words and an image defines each piece. `**![sword](s.png) Attack**` defines both
  "sword" and "Attack", so every other "sword" is a use.
- `**Bold**` in code defines a term, though no reader sees it in bold.
- A comment or a fence still counts when it's indented as code, so an indented `<!-- pinned -->`
  pins.
- A `<pre>` that's left open takes in the sections up to any later `</pre>`.
- The words in a `<pre>` block's own tags count, so `<pre class="wide">` uses "class".
- A stray `**` hides a term that begins with a sign, as in `(**) or (**-1 token**)`.
- Siblings of different levels may change places. If a `###` is put after a `##`, change its level
  when you move it, or it becomes that section's subsection. `--book` does that for you.
- A reminder's `-->` ends any comment that it's in. Delete a section's reminder before you comment
  the section out.
- A term matches only as whole words, with a regular English plural or singular of its last word. So
  "points of interest" isn't a use of `**point of interest**`, nor "dice" of `**die**`, nor "setup"
  of `**1. Setup**`. `victory&nbsp;points` is missed too, and so are terms in scripts such as
  Chinese or Hindi, where it doesn't know where words end.
- A comment that begins its line and is left open still hides the sections up to an arrow, as in
  `a --> b`, if no other comment comes first. It looks just like one that's meant to.

## How it works
The old Python module, legacy/rulebook_order.py, still counts the uses, and gives the old order,
with the most cited sections first. It runs in a sandbox.

The command orders the chapters, and each section's subsections, separately. It splits such siblings
into circular groups, and puts each group after those that it needs. A group of up to 16 is searched
exactly. A larger one is improved by reinsertion, moving one section at a time, which may miss the
best order. A pin in the middle makes the groups compete for the places before it, so there all the
unpinned siblings count as one group. Even then, if some order needs no reminders, it finds one.

A circle of 1,000 siblings takes under a second. One of 10,000, with 100 pins, takes over a minute.

## What's proved
The proofs are about runs that finish. They don't rule out every panic, or limit the time taken.

**The order,** given the sections and pins that were read, and the uses that the old module counted
(src/search.stet, src/plan.stet, src/survey.stet):
- Every section appears exactly once.
- A subsection comes after its chapter's heading, with nothing from another chapter in between.
- A pinned section keeps its place among its siblings.
- The new score doesn't exceed the old order's.
- If no circular group that the command finds has more than 16 siblings, no order that keeps the
  chapters and pins scores lower. Siblings with a pin in their midst count as one group here, even
  if they form no circle. That it makes no group larger than it has to is only tested.
- The old module is given each section's text to count, and all its counts to make the old order
  from. That it's given the titles too is only tested.
- The report's reminders are exactly the uses in sections that come before the term's defining
  section, in reading order. Each score is the weighted total of such uses in its order.

**Reading the rulebook** (src/markdown.stet, src/outline.stet). These rules start from what the
command takes each line to be. Recognizing comments, pins, anchors, code blocks, block quotes,
paragraphs, titles, blank lines, line endings and old reminders is only tested. So is keeping a
line's words for counting. Nothing proves that it reads a book as a Markdown viewer does.
- Every line is read once, except for front matter, old reminders, and at most one blank line under
  each of those reminders. Old reminders aside, front matter can only run from a first line of `---`
  to the next.
- A line that begins with one to six hashes and a space is a heading, unless it's in front matter, a
  code block or a comment. That's so even in HTML other than `<pre>`.
- A `<pre>` block is read in one piece, through the first line with a `</pre>`, and holds no
  heading.
- A paragraph and its underline become one heading, of that underline's level, and keep their pins.
- Each heading becomes one section, in the order written, with the text up to the next section. Its
  parent is the nearest heading above it whose level is a smaller number.
- A section's text ends at the topmost anchor that has only blank lines, anchors and the next
  heading's pin between it and that heading.
- The opening text and each section that has a pin are pinned, and no other section is. A pin is for
  the section that it's in, unless it stands apart above a heading with only anchor lines between,
  or is above all the sections. Then it's for the next. Telling whether it stands apart is only
  tested.

**The report** (src/report.stet, src/main.stet):
- It has one line for each section, in the new order, one for each score, and one for each reminder,
  under its section. No title or term can add a line. The words and numbers within a line are only
  tested.
- If the command exits with 0, and wasn't asked for help or the book, its output is that report, for
  the rulebook that it read, and nothing else.
- With good arguments, it gives up only if the input can't be read, isn't UTF-8 or has no headings,
  if its Markdown is refused, if the old module fails or its answer is refused, if `--book` refuses
  the book, or if output is lost. That nothing good is refused is only tested.

**The printed book** (src/manuscript.stet, src/bold.stet, src/draft.stet, src/main.stet). Only the
steps below are proved, each by itself. That the whole book keeps every line and anchor of yours, and
has the right reminders, is only tested. Nothing checks where its links lead.
- The cut above a heading leaves neither its anchors nor the pin that stands apart above it behind,
  and takes nothing but those and blank lines.
- Changing repeated bold changes nothing but asterisks, into underscores.
- Moving a section keeps its lines in order, changes none but its heading's, and adds one at most.
- Printing gives what precedes the first section, and then each section's lines, once and in order.
  It adds only that section's line of reminders and a blank line.
- If `--book` exits with 0, and wasn't asked for help, its output is the book that it made from your
  file and the report's order, and nothing else. If it refuses the book, none of it is printed.

**Checked on every run.** The command stops without a report or a book if one of these fails:
- With `--book`, the new book reads back with the same titles, in the new order, and with the same
  parents, pins, definitions and uses. Its other text, its anchors and its reminders aren't compared.
- The old module's order has every section once, and keeps the chapters and the pins. Each use that
  it counts is between two sections of the book.
- The graph library puts each circular group after those that it needs.
- Passing over a link's address doesn't shift where a comment is found in its line.

**Only tested:**
- Finding and counting the terms, and the old order's ranking. Those are in Python.
- That addresses and anchors don't count, and that brackets in bold hide no term. These are tried on
  generated rulebooks whose uses are known. Pins, comments and code blocks are tried on ones whose
  outline is known.
- Which comments are refused as never closed, on generated openings, contents and endings. That
  front matter changes nothing, and that a section reads the same with either kind of heading, on
  generated markup.
- That a book reads as if its old reminders weren't there, and that anchor lines beside a pin don't
  change what it pins, on generated markup.
- Which headings, bold and joins `--book` changes, and its reminders, against a plain writer's
  books. That a second run changes nothing, on those and on generated markup.
- That each anchor is printed above its heading, with the same lines between, on both of those. That
  a reminder copies no anchor, on generated titles.
- The report's wording and section numbers, against a plain writer's.
- The circular groups, against a plain search. Whole books are also compared with the best of all
  allowed orders, up to 16 tangled siblings with pins among them.
- That an order with no reminders is found if there is one, beyond 16 siblings too.
- That reinsertion stops only when no move helps, and that the new order is the written one unless
  it scores lower.
