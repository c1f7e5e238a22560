# Reviews

## 2027-01-08, of 9debd4c
I tried anchors beside pins, comments and titles, and text that resembles headings, pins and bold.
I also tried repeated titles, two books in one file, a file cut short or reached through a link, a
full disk, and the gaps that README.md and NOTES.md name.

Of 12,000 books of random markup, `--book` printed 10,711 and refused the rest. None panicked, lost
a line of text, or changed on a second run. 2,000 tangled chapters with 20 pins, 100 tangles of 16,
and a table of 50,000 rows each took under three seconds.

### Bugs, worst first
Each of these exits with 0, and gives no warning.

**1. A reminder copies a title's anchor, so links lead to the wrong rule.** With `--book`:

    # Welcome <!-- pinned -->
    Buy a ship, [see here](#r7).

    <a name="r7"></a>
    Fleet
    =====
    A **ship** sails.

- Right: `#r7` still leads to Fleet. Links that lead to the wrong rule are what the ticket on anchors
  set out to end. The ticket for `--book` has reminders give titles as the report does, but no owner
  would want this result of it.
- Seen: the line below is added under Welcome. The book now has two anchors named r7, and a link goes
  to the first, in Welcome. The heading `# <a id="r7"></a>Fleet` gives the same fault.

      > Explained later: ship (see <a name="r7"></a> Fleet). <!-- reminder -->

**2. A `<pre>` block is cut into sections, and its pieces are moved.** With `--book`:

    # Map
    <pre>
    # # # # #
    # ship  #
    # # # # #
    </pre>

    # Fleet
    A **ship** sails.

- Right: Fleet, and then Map with its diagram whole, or else a refusal. A rulebook is Markdown, where
  nothing in `<pre>` is a heading, and rule 9 keeps every line in its own section. No listed limit
  says otherwise.
- Seen: the report has five chapters. The book has all of Fleet inside the `<pre>`, between the
  diagram's first and second rows. Dashes do it too: a `<pre>` that holds `Ship   Cost` over
  `-----------` becomes a section, "`<pre> Ship   Cost`", and is moved away from its own heading.

**3. Two literal asterisks hide a later definition.** With or without `--book`:

    # Welcome <!-- pinned -->
    Gain a VP.

    # Scoring
    Two stars (**) give a point (**VP**).

- Right: both scores are 1, and Welcome has a reminder for "VP", as it does without `(**)`. Markdown
  shows only "VP" in bold, and rule 4 lists every early use.
- Seen: both scores are 0, and "No reminders are needed." It's the same with the two asterisks in
  backticks. The program takes ") give a point (" for the term. If the sentence is in two sections
  that change places, `--book` refuses the book because of that term.

### Gaps for the owner to decide
These follow the written rules, or fall outside them, but could hurt an author. I saw each, with exit
0 and no warning. Here `/` stands for a line break.

Links and markup in the printed book:
- **An anchor and a pin together.** In `<a name="w"></a> / <!-- pinned --> / # Setup`, Setup moves,
  its anchor stays behind, and the section before is pinned. With the pin above the anchor, the
  anchor moves, but the pin still holds the section before.
- **An anchor at the book's end** comes to stand above another heading, so `[End](#end)` leads there.
- **Other anchors are left behind:** `<a name="b"/>`, and one with a comment between it and its
  heading.
- **HTML around a section is split.** With `<details>` above a heading and `</details>` at the end of
  its section, the closing tag can be printed before the opening one.
- **Links that depend on order change their targets.** Two `## Example` headings can change places,
  and so can two definitions of `[1]:`. Links go to whichever is first.
- **Repeated bold can break a reference link.** `[**ship**]` becomes `[__ship__]`, which no longer
  matches `[**ship**]: s.html`.
- **A heading inside a list item** begins a section, and takes the rest of the list away with it.

Counting:
- **Words in tags are uses.** With `**name**` defined, `<a name="r1"></a>` earns a reminder for
  "name", and can move its section. `<img src="ship.png">` earns one for "ship".
- **A hard line break hides a use.** Neither `victory\ / points` nor `victory<br>points` is counted.
- **A guessed singular can be another word.** "A new card" is a use of `**News**`.

Already given as limits in README.md, and still so:
- `<!-- todo`, left open at the start of a line, hides every section up to a later `a --> b`. They
  vanish from the report, though the book keeps their lines.
- A reminder ends a comment that it's in, so the commented-out text below it counts again.
- "Dice", "points of interest", "setup" for `**1. Setup**`, `victory&nbsp;points` and Chinese terms
  get no reminders.
- Bold in code, and an image's description in bold, define terms. A pin that's indented as code pins.

## 2027-01-08, second review, of 1664f36
The code is as the review above found it, so I looked elsewhere: at how terms are spelled and
matched, front matter, the quality of the search, editing a printed book, and how the command is run.

I found no fault in the search, in editing and running again, or in running the command:
- 1,500 nested books with pins, anchors and repeated bold got the best of all allowed orders and the
  right reminders, and did again after an edit to the printed book.
- 1,000 pinned books of 18 to 120 chapters, each built to need no reminders, got none.
- Of 300 books of 18 to 20 chapters, 241 got the best score. The rest were at most 3 above it.
- 1,000 tangled chapters with up to 500 pins took about three seconds at most. A 30 MB embedded
  image took 14 at most.
- It worked through a link, piped into itself, 16 times at once, on a slow pipe, and with Python's
  settings and files of the same names in the way. It refused UTF-16, a folder and closed streams.

What Markdown shows is from its standard. I had no viewer to render the books with.

### Bugs, worst first
Each exits with 0 and gives no warning, except for the refusal in 2.

**1. A plural in bold swallows another term, and `--book` rewrites that term's definition.**

    # Court
    The **princes** duel for a tower, and the winner keeps the tower.

    # Towers
    A **tower** holds the **princess**.

- Right: Towers and then Court, with a new score of 0 and no line changed, as with `**prince**`.
  "Princess" is neither the plural nor the singular of "princes", so it's a term of its own.
- Seen: the new score is 1, and Towers gets "Explained later: princes (see Court)". The book has
  `__princess__`, so the only definition of that term is gone from it. Likewise "possess" is a use of
  `**Posses**`, and "needless" of `**Needles**`. Unlike "new" for `**News**` above, no regular
  English ending leads to these.

**2. Underscores hide a term that begins or ends with a hyphen, and a good book is refused.**

    # Welcome <!-- pinned -->
    Avoid the __-1 token__.

    # Wounds
    A **-1 token** is a wound.

- Right: both scores are 1, with a reminder, as without the underscores. NOTES.md gives this very
  term, README.md says to write emphasis this way, and rule 4 lists every early use.
- Seen: both scores are 0, and "No reminders are needed." `_-1 token_` and `__A-__` are missed too,
  and `__-1 coin__` is a use of `**1 coin**`.

With `--book`:

    # Wounds
    A **-1 token** comes from a battle. Each battle gives one.

    # Battles
    Lose a **battle** and take a **-1 token**.

- Right: Battles first, with `__-1 token__` and a reminder, as happens with `**+1 token**`.
- Seen: exit 1, and no book, because `"Battles" would have other uses of "-1 token"`.

**3. A backslash escape in bold loses every use of the term.**

    # Welcome <!-- pinned -->
    Take a +1 token and attack.

    # Plans
    A **\+1 token** helps you **Attack\!**

- Right: both scores are 2, with two reminders, as without the backslashes. Markdown shows the same
  either way, and no listed limit covers this.
- Seen: both scores are 0, and "No reminders are needed." It's the same for "ship" with a footnote's
  mark, `**ship\***`, and for "attack" with `**Attack \(2 actions\)**`.

**4. Part of a contraction counts as a use, and moves a section.**

    # Setup
    If you haven't played before, read on.

    # Harbors
    A **haven** is safe.

- Right: the written order stays. A term matches whole words, and "haven't" doesn't use "haven".
- Seen: Harbors is put ahead of Setup. A pinned section gets a reminder for "haven" instead. "Don't"
  is also a use of `**Don**`, and "player's" of `**S**`.

**5. Two footnote marks are taken for bold, and take a term's definition.**

    # Welcome <!-- pinned -->
    Buy sloops**, frigates** or galleys.

    # Sea
    A **frigate** fights.

- Right: both scores are 1, with a reminder for "frigate". Markdown shows no bold in Welcome.
- Seen: both scores are 0, since Welcome is taken to define "frigates". Where the real definition
  moves ahead of such marks, `--book` turns it into `__frigate__`, and sends the reader to the marks.
  This is akin to bug 3 above, but needs no real bold in the paragraph.

**6. A reminder prints half of a term's quotes or markup.**

    # Welcome <!-- pinned -->
    Start Operation "Torch" and roll a `d6` check.

    # Plans
    **Operation "Torch"** needs a **`d6` check**.

- Right: each term is printed with both of its marks, or neither. They aren't around the whole term.
- Seen: the report has the same spellings as the line below, which `--book` adds for players to
  read. `**_long_ road**` is printed as `long_ road`.

      > Explained later: Operation "Torch (see Plans); d6` check (see Plans). <!-- reminder -->

**7. A term is matched across a horizontal rule.**

    # Welcome <!-- pinned -->
    Prepare to trade
    ***
    Routes come later.

    # Sea
    A **trade route** pays.

- Right: both scores are 0. NOTES.md says that a term doesn't wrap into another block.
- Seen: both are 1, with a reminder for "trade route". A rule of `___` does it too.

### Gaps for the owner to decide
I saw each, with exit 0 and no warning. Here `/` stands for a line break.

Sections and the printed book:
- **Front matter that ends in `...`,** as YAML allows, runs on to the book's next `---` rule. The
  chapters between vanish from the report, and get no reminders, though the book keeps their lines.
- **Other front matter is torn apart.** If its second line is blank or `# draft`, it's read as a
  section, which `--book` can move below a chapter, leaving the first `---` at the top. So is a
  `# draft` between `+++` lines.
- **An anchor directly below a chapter's heading** leaves with the first subsection, if the chapter
  has no text of its own. With `# Trade / <a name="trade"></a> / / ## Buying`, a link to `#trade` can
  come to lead to the middle of the chapter.
- **A table with no `|` at the start of its rows,** and `---` directly under it, becomes a section's
  title, and can be moved away from its own heading.
- **What belongs to a heading can be parted from it.** A `\newpage` above one stays behind, and a
  reminder comes between one and the `{: #id}` below it.
- **A reminder copies a title's `{#id}`, footnote mark and image.** A tab in the title, as in
  `2.<tab>Ships`, is printed there as U+FFFD.
- **A reminder that an editor has wrapped onto two lines** is kept, and a new one is added above it.

Counting:
- **A sentence in bold hides the terms in it.** `**Never move a ship twice.**` is one long term, so
  it's no use of "ship", and gets no reminder.
- **Other markup in bold becomes part of the term,** so "ship" is no use of `**[ship][1]**`,
  `**Ship[^1]**`, `**<u>ship</u>**` or `**<a name="s"></a>ship**`, nor "port" of `**⚓ Port**`.
  README.md warns only that such markup can add uses.
- **More uses are missed:** "ship¹", `face- / up` for `**face-up**`, `` `draw` pile `` for
  `**draw pile**`, and Turkish "işçi" for `**İşçi**`.
- **More false uses:** "2.5 coins" for `**5 coins**`, and `3&times;4` for `**time**`.
