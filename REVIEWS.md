# Reviews

## 2027-01-08, of 9debd4c
I tried anchors beside pins, comments and titles, and text that resembles headings, pins and bold.
I also tried repeated titles, two books in one file, a file cut short or reached through a link, a
full disk, and the gaps that README.md and NOTES.md name.

Of 12,000 books of random markup, `--book` printed 10,711 and refused the rest. None panicked, lost
a line of text, or changed on a second run. 2,000 tangled chapters with 20 pins, 100 tangles of 16,
and a table of 50,000 rows each took under three seconds.

### Bugs, worst first
Each of these exits with 0, and gives no warning.

**1. A reminder copies a title's anchor, so links lead to the wrong rule.** With `--book`:

    # Welcome <!-- pinned -->
    Buy a ship, [see here](#r7).

    <a name="r7"></a>
    Fleet
    =====
    A **ship** sails.

- Right: `#r7` still leads to Fleet. Links that lead to the wrong rule are what the ticket on anchors
  set out to end. The ticket for `--book` has reminders give titles as the report does, but no owner
  would want this result of it.
- Seen: the line below is added under Welcome. The book now has two anchors named r7, and a link goes
  to the first, in Welcome. The heading `# <a id="r7"></a>Fleet` gives the same fault.

      > Explained later: ship (see <a name="r7"></a> Fleet). <!-- reminder -->

**2. A `<pre>` block is cut into sections, and its pieces are moved.** With `--book`:

    # Map
    <pre>
    # # # # #
    # ship  #
    # # # # #
    </pre>

    # Fleet
    A **ship** sails.

- Right: Fleet, and then Map with its diagram whole, or else a refusal. A rulebook is Markdown, where
  nothing in `<pre>` is a heading, and rule 9 keeps every line in its own section. No listed limit
  says otherwise.
- Seen: the report has five chapters. The book has all of Fleet inside the `<pre>`, between the
  diagram's first and second rows. Dashes do it too: a `<pre>` that holds `Ship   Cost` over
  `-----------` becomes a section, "`<pre> Ship   Cost`", and is moved away from its own heading.

**3. Two literal asterisks hide a later definition.** With or without `--book`:

    # Welcome <!-- pinned -->
    Gain a VP.

    # Scoring
    Two stars (**) give a point (**VP**).

- Right: both scores are 1, and Welcome has a reminder for "VP", as it does without `(**)`. Markdown
  shows only "VP" in bold, and rule 4 lists every early use.
- Seen: both scores are 0, and "No reminders are needed." It's the same with the two asterisks in
  backticks. The program takes ") give a point (" for the term. If the sentence is in two sections
  that change places, `--book` refuses the book because of that term.

### Gaps for the owner to decide
These follow the written rules, or fall outside them, but could hurt an author. I saw each, with exit
0 and no warning. Here `/` stands for a line break.

Links and markup in the printed book:
- **An anchor and a pin together.** In `<a name="w"></a> / <!-- pinned --> / # Setup`, Setup moves,
  its anchor stays behind, and the section before is pinned. With the pin above the anchor, the
  anchor moves, but the pin still holds the section before.
- **An anchor at the book's end** comes to stand above another heading, so `[End](#end)` leads there.
- **Other anchors are left behind:** `<a name="b"/>`, and one with a comment between it and its
  heading.
- **HTML around a section is split.** With `<details>` above a heading and `</details>` at the end of
  its section, the closing tag can be printed before the opening one.
- **Links that depend on order change their targets.** Two `## Example` headings can change places,
  and so can two definitions of `[1]:`. Links go to whichever is first.
- **Repeated bold can break a reference link.** `[**ship**]` becomes `[__ship__]`, which no longer
  matches `[**ship**]: s.html`.
- **A heading inside a list item** begins a section, and takes the rest of the list away with it.

Counting:
- **Words in tags are uses.** With `**name**` defined, `<a name="r1"></a>` earns a reminder for
  "name", and can move its section. `<img src="ship.png">` earns one for "ship".
- **A hard line break hides a use.** Neither `victory\ / points` nor `victory<br>points` is counted.
- **A guessed singular can be another word.** "A new card" is a use of `**News**`.

Already given as limits in README.md, and still so:
- `<!-- todo`, left open at the start of a line, hides every section up to a later `a --> b`. They
  vanish from the report, though the book keeps their lines.
- A reminder ends a comment that it's in, so the commented-out text below it counts again.
- "Dice", "points of interest", "setup" for `**1. Setup**`, `victory&nbsp;points` and Chinese terms
  get no reminders.
- Bold in code, and an image's description in bold, define terms. A pin that's indented as code pins.
