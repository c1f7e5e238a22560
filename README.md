# Fewer Forward References

A game's rules tend to be circular: trading mentions ships, ships mention ports, and ports mention
trading. This command reads a rulebook in Markdown, and finds an order for its sections in which
fewer terms are used before they're explained. It prints a report on that order, or the reordered
book itself. It doesn't change your file.

## Running it
Write each term in **bold** where you explain it, and put `<!-- pinned -->` in any section that has
to keep its place. This rulebook, examples/ships.md, defines "ship" and pins its first section:

    # Welcome <!-- pinned -->
    Each player takes a ship.

    # Trading
    Load a ship with wool, and sell it abroad.

    # Ships
    A **ship** sails one space a turn.

Build the command, which needs Stet, a C compiler and Python 3.11 or later. Then give it the file:

    stet build
    tmp/main examples/ships.md

It prints this report:

    Contents
      1 Welcome  [pinned]
      2 Ships  [written as 3]
      3 Trading  [written as 2]

    Uses before definition
      old order: 1
      new order: 1

    Reminders
      1 Welcome
        ship (1 use): see 2 Ships

Ships now comes before Trading. Welcome can't move, so its reader needs a reminder of where ships
are explained. Each score counts the uses of terms that come before their defining sections. The
"old order" isn't the one that you wrote. It's the one that the authors' old Python module gives, by
putting the most cited sections first. In a more tangled book, examples/harbor.md, the old order
scores 8 and the new one 5.

To print the reordered rulebook instead, add `--book`:

    tmp/main --book examples/ships.md > reordered.md

**Never redirect onto the input file.** With `--book rules.md > rules.md`, the shell empties
rules.md before the command can read it, and your rulebook is lost.

The file reordered.md now holds the book, with its reminder:

    # Welcome <!-- pinned -->
    > Explained later: ship (see Ships). <!-- reminder -->

    Each player takes a ship.

    # Ships
    A **ship** sails one space a turn.

    # Trading
    Load a ship with wool, and sell it abroad.

You can keep editing that book, and run the command on it again to bring its reminders up to date.
If your book has front matter or HTML, read the [limits](#limits) first.

## What's proved, and what's only tested
The proofs are about runs that finish. They don't rule out every panic, or limit the time taken.

**The order is proved,** given the sections and pins that were read and the uses that were counted:
- Every section appears exactly once, and each subsection stays within its chapter.
- A pinned section keeps its place among its siblings, which are the sections with the same parent.
- The reminders are exactly the uses that come before their terms' sections, in reading order. Each
  score is the total of such uses, and the new one never exceeds the old.
- If no circular group that the command finds has more than 16 siblings, no order that keeps the
  chapters and pins scores lower. Siblings with a pin in their midst count as one group. That it
  makes no group larger than it has to is only tested, and so is the search of larger groups. That
  each group follows those that it needs is checked on every run.

**The report is proved** to have one line for each section, score and reminder, and to be all that a
successful run prints, unless you ask for help or the book. Each line's words and numbers are only
tested.

**Reading is partly proved.** Given what the command takes each line to be, every line is read once,
apart from front matter and old reminders with their blank lines. Each heading becomes one section,
with its text, its parent and its pins. Recognizing the markup, such as comments, pins, anchors and
code, is only tested, and so is keeping a line's words for counting. Nothing proves that it reads a
book as a Markdown viewer does, or that it refuses no good book.

**The printed book is checked on every run.** It has to read back with the same titles, in the new
order, and with the same parents, pins, definitions and uses, or none of it is printed. Single steps
are proved, such as that changing repeated bold changes only asterisks. That the whole book keeps
every line and anchor of yours, has the right reminders, and stays the same on a second run is only
tested. Nothing checks where its links lead.

**Finding and counting terms is only tested,** and so is the old order's ranking, because those are
in Python. Every run checks that the old order has each section once, and keeps the chapters and pins.

## The finer rules
NOTES.md has the rules that must always hold, and the rare cases that this page leaves out.

### The command
A rulebook has to be in UTF-8, and to have a heading. If you name no file, it's read from standard
input. Keep the folder main.foreign beside the program.

| Exit code | Reason |
|-|-|
| 1 | The rulebook can't be used, or can't be rewritten. |
| 2 | An argument is wrong, the file can't be read, or main.foreign is missing. |
| 3 | Output was lost. A closed pipe gives 141 instead. |
| 4 | The old module failed. |

### Terms
- Bold text defines a term, so write `__this__` for emphasis alone. A term that's in bold more than
  once is defined where it was first written so, and the rest are uses.
- A term matches whole words in any case, with a regular English plural or singular of its last
  word. So "good" and "goods" are one term, but "trading" isn't "trade".
- Headings and code count as text, but comments don't. A link, `[text](address)`, reads as its text
  alone. An image reads as its description, apart from the words around it.
- A last part in round brackets is no part of a term, and nor is final punctuation. So
  `**Attack (2 actions):**` defines "Attack", and may use "actions". To define a short form too,
  write `**victory points** (**VP**)`.
- A `**` with a letter or a digit on just one side can only open bold before that character, or
  close bold after it. So `**Attack:**roll` needs a space. A closing `**` pairs with the nearest
  opening one.

### Sections
- A heading, from `#` to `######`, begins a section, and subsections move within their parent. Text
  before the first heading is section 0, the opening text, which always stays first.
- A paragraph is a heading too if a line of only `=` (level 1) or only `-` (level 2) is directly
  under it, outside lists and block quotes. For a horizontal rule, leave a blank line above it.
- Nothing in a code block, a comment or front matter is a heading. Other HTML doesn't hide one.
- The report gives titles as they were written, with their links and anchors.

### Pins
- A pin may be in a section's heading or its text. Any comment whose first word is "pinned" will do,
  in any case, as `<!--- Pinned: keep first --->` does.
- It holds a place among siblings, so a pinned 2.3 may become 4.3 unless its chapter is pinned too.
- A pin may go directly above its heading, if it's alone on its line and has a blank line directly
  above it, anchor lines aside. Otherwise it pins the section before. In a book with no opening
  text, any pin above the first heading pins that heading's section.

### Comments, code and front matter
- A rulebook is refused if a comment or a code block is never closed.
- A comment may hide sections if it begins its line, holds no other `<!--` and isn't a pin. Any other
  comment that would hide a heading counts as never closed. So does any that has a pin inside it.
- A line that begins `<pre>` or `<pre `, after three spaces at most, opens a code block, outside
  code, comments and front matter. It runs through the next `</pre>`, even on that line. Either tag
  may be in any case.
- Front matter is passed over. It runs from a first line of `---` through the next `---` line, if
  there is one and the second line begins with a word and a colon.

### Anchors
- An anchor is `<a name="NAME"></a>` or `<a id="NAME"></a>`, with double or single quotes. NAME isn't
  empty, and has no quote, `<` or `>`. Outside code, an anchor reads as nothing wherever it stands.
- An anchor line holds just one, with no indent, outside code blocks, comments and front matter.
  Spaces and tabs may follow it.
- An anchor line moves with the heading below it, so that links still lead to the same rule, if only
  blank lines, other anchor lines and that heading's pin are between them. Any other anchor stays in
  the section that it's in.
- Anchor lines that lead to the first heading aren't opening text, and nor are any beside a pin.
- Leave a blank line between an anchor and an underlined title, or it's part of the title. An anchor
  directly above `---` or `===` is a title by itself, and its section can take a pin above it.

### What `--book` changes
A section moves with all its lines, and whatever precedes the first section stays first. Every byte
is kept, even the numbers in titles, except for these changes:
- Old reminders are dropped. Those are the lines that begin `> Explained later:` and end
  `<!-- reminder -->`, outside code blocks, comments and front matter. The report passes over them.
- Each section that needs reminders gets a line of them and a blank line, below its heading. A
  reminder leaves out a title's anchors, outside code, and trims what remains.
- Bold that repeats a term, and is now ahead of its definition, becomes `__bold__`. That isn't done
  in code, or where a letter or a digit touches the marks from outside.
- A heading that's deeper than the sibling before it takes that sibling's level, and its subsections
  keep theirs. Do the same if you move sections by hand, or it becomes that sibling's subsection.
- An unended last line gets an ending. A section that doesn't end in a blank line gets one, if it's
  now followed by a section that wasn't written next. Added endings match the book's first.

### What `--book` refuses
It refuses whatever the report does. If the new book doesn't read back the same, it names a section:

    line 4: the rulebook can't be rewritten, because "Ports" would come to define "ship"

These are the likely causes:
- Repeated bold that can't be changed, such as `**ship**s`, would move ahead of its definition.
  Reword it, or pin its section.
- Bold that moves ahead both repeats a term and defines one, as `**![ship](s.png) Sail**` may.
- An indented title that's underlined would come to follow a list, and so join it.
- Two terms share a spelling, as `**axe**` and `**ax**` share "axes", and would change places.

## Limits
The command gives no warning of any of these.

### Where `--book` damages a book
- Other kinds of front matter are read as rules, and can be torn apart. That goes for any between
  `+++` lines, and any whose second line is blank or a comment such as `# draft`.
- HTML around a section is split, so `</details>` can be printed before its `<details>`.
- A heading on a line of its own in a list item begins a section, and takes the rest of the list.
- A table with no `|` at the start of its rows, and `---` directly under it, is moved as a title.
- A `\newpage` above a heading stays behind, and a reminder parts a heading from a `{: #id}` below it.
- An anchor above a heading stays behind if it's spelled another way, as `<a name="b"/>` is, or if a
  comment comes between them.
- An anchor directly below a chapter's heading leaves with the first subsection, if the chapter has
  no text. One at the end of the book comes to lead to another heading, if its section moves up. Put
  a comment or some text below either to keep it in its section.
- A link can change its target when two equal headings, or two definitions of `[1]:`, change places.
  The link `[**ship**]` loses its definition if it becomes `[__ship__]`.

### Sections that go missing from the report
- Front matter that ends in `...` takes in the sections up to any later `---`.
- A `<pre>` that's left open takes in those up to any later `</pre>`.
- A comment that begins its line and is left open hides those up to an arrow, as in `a --> b`, if no
  other comment comes first.

### Reminders and pins
- A reminder copies a title's `{#id}`, footnote marks and images, and prints its tabs as U+FFFD.
- A term can be printed with half of its quotes or markup, as `**Operation "Torch"**` is.
- A reminder that an editor has wrapped onto two lines is kept, and a new one is added.
- A reminder's `-->` ends any comment that it's in, so delete it before you comment its section out.
- A comment or a fence still counts when it's indented as code, so an indented pin pins.

### Terms that you didn't mean
- Bold in code defines a term, and `**![sword](s.png) Attack**` defines both "sword" and "Attack".
- A sentence in bold is one long term, which hides the uses inside it.
- Numbers, escapes, symbols and other markup in bold are part of the term. So "ship" is no use of
  `**1. Ship**`, `**Ship\!**`, `**⚓ Ship**`, `**Ship[^1]**`, `**[ship][1]**` or `**<u>ship</u>**`.

### Uses that are missed
- Only a regular plural of the last word matches, so "dice" and "points of interest" are missed.
- A term is missed if `&nbsp;`, `<br>`, a backslash or a backtick comes between its words, if its
  line breaks after a hyphen, or if a superscript follows it, as in "ship¹".
- Terms are missed in scripts such as Chinese and Hindi, and Turkish "işçi" is no use of `**İşçi**`.
- A stray `**` hides a definition that begins with a sign, as in `(**) or (**-1 token**)`.

### Uses that aren't real
- The words in bare addresses, reference links and HTML tags other than anchors all count. So
  `<img src="ship.png">` uses "ship", and `<pre class="wide">` uses "class".
- Part of a word can count. "Haven't" uses "haven", "2.5 coins" uses "5 coins", and `&times;` uses
  "time".
- A guessed singular can be another word, so "new" is a use of `**News**`.
- A term can match across a horizontal rule of `***` or `___`.

## How it works
The old module, legacy/rulebook_order.py, runs in a sandbox, counts the uses and gives the old order.
The command then orders the chapters, and each section's subsections, separately. It splits such
siblings into circular groups, and puts each group after those that it needs. A group of up to 16 is
searched exactly. A larger one is improved by moving one section at a time, which may miss the best
order. With a pin in the middle, all the unpinned siblings count as one group. Even then, if some
order needs no reminders, it finds one.

A circle of 1,000 siblings takes under a second, and one of 10,000 with 100 pins takes over a minute.
`--book` takes about twice as long as the report.

To follow the code, begin at src/main.stet. It reads a book with markdown.stet, counts with
survey.stet, orders with search.stet, checks with plan.stet, and prints with report.stet or
rewrite.stet. `stet prove --list-claims` lists all that's proved, and `stet test --scripts` runs the
tests.
