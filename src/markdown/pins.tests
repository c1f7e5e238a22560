// Which comments are pins, and which section each one holds.
import server/scenarios
import ../main { expect_book, expect_report }
import ../markdown { parse }
import ./reader { Unclosed }
import ./samples { CommentText, Neighbor, anchor, pins, titles }

test "a pin may be anywhere in its section" {
  source = "# a <!-- pinned -->\n## b\n# c\n\n<!--PINNED-->\n\n# d <!-- not pinned -->"
  expect pins(source) == [true, false, true, false]
  expect titles(source) == ["a", "b", "c", "d"]
}

// Where a comment stands among the last lines of a section, and whether it's for the next one.
table Spot      | before: Str      | after: Str     | is_for_next: Bool {
  above_heading | "\n"             | ""             | true
  among_spaces  | " \t\n  "        | " "            | true
  indented      | "\n    "         | ""             | true
  below_text    | "a\n"            | ""             | false
  below_comment | "\n<!-- a -->\n" | ""             | false
  above_blank   | "\n"             | "\n"           | false
  above_text    | "\n"             | "\na\n"        | false
  above_comment | "\n"             | "\n<!-- a -->" | false
  after_text    | "\na "           | ""             | false
  before_text   | "\n"             | " a"           | false
  by_comment    | "\n<!-- a -->"   | ""             | false
  in_quote      | "\n> "           | ""             | false
}

// Rule 3.
test "each pin holds the one section that it's for" (comments: List<(CommentText, Spot)?>) {
  heading = each("# S", "S\n=", "S\nS\n--")
  var source = "# S\n", expected = List.filled(comments.size + 1, false)
  for index, comment in comments {
    if comment is some((sample, spot)) {
      source.add("{spot.before}{sample.text}{spot.after}\n")
      if sample.is_pin {
        expected[if spot.is_for_next { index + 1 } else { index }] = true
      }

      // Text would run on into an underlined heading.
      if spot is :after_text | :before_text and heading != "# S" { source.add("\n") }
    }

    source.add("{heading}\n")
  }

  expect pins(source) == expected
}

test "a pin above the first heading holds it, unless it's part of the opening text" {
  sample = each(CommentText.all)
  top = "{each("", "\n", "<!-- a -->")}{sample.text}{each("\n", "\n\n", "\n<!-- a -->\n")}"
  expect pins("{top}{each("# a", "a\n===")}\n# b") == [sample.is_pin, false]
  expect pins("{top}Welcome.\n# a") == [true, false]
  expect pins("Welcome.\n{sample.text}\n# a") == [true, false]
  expect pins("Welcome.\n\n{sample.text}\n# a") == [true, sample.is_pin]
}

test "a backtick on an earlier line hides no pin" {
  expect pins("# a\n`b\nc` <!-- pinned --> `d`") == [true]
  expect pins("# a\n``b\nc`` <!-- pinned --> ``d\ne``") == [true]
  expect pins("# a\n`\n<!-- pinned -->\n`b`") == [true]
}

test "a pin may have a remark or extra dashes" with scenarios {
  rules = """
    # Welcome <!-- Pinned: keep first -->
    Sail a ship.
    # Setup
    Take a ship.
    <!--- pinned --->
    # Turns <!-- not pinned -->
    Move a ship.
    # Ships
    A **ship** floats.
    """

  expected = """
    Contents
      1 Welcome  [pinned]
      2 Setup  [pinned]
      3 Ships  [written as 4]
      4 Turns  [written as 3]

    Uses before definition
      old order: 2
      new order: 2

    Reminders
      1 Welcome
        ship (1 use): see 3 Ships
      2 Setup
        ship (1 use): see 3 Ships

    """

  expect_report(rules, expected)
}

test "a pin above a heading holds that heading's section" with scenarios {
  rules = """
    <!-- pinned -->
    # Welcome
    Sail a ship.
    # Ships
    A **ship** needs a port.

    <!-- pinned -->
    # Turns
    Go to a port.
    # Ports
    A **port** is safe.
    """

  expected = """
    Contents
      1 Welcome  [pinned]
      2 Ports  [written as 4]
      3 Turns  [pinned]
      4 Ships  [written as 2]

    Uses before definition
      old order: 1
      new order: 1

    Reminders
      1 Welcome
        ship (1 use): see 4 Ships

    """

  expect_report(rules, expected)
}

test "--book keeps each pin with its section" with scenarios {
  rules = """
    # Ship turns
    <!-- pinned -->
    ## Moving
    Move a ship to a port.
    # Trading
    Sell at a port.

    <!-- pinned -->
    Ships
    =====
    A **ship** floats.
    # Ports
    A **port** is safe.
    """

  expected = """
    # Ship turns
    > Explained later: ship (see Ships). <!-- reminder -->

    <!-- pinned -->
    ## Moving
    > Explained later: ship (see Ships); port (see Ports). <!-- reminder -->

    Move a ship to a port.

    # Ports
    A **port** is safe.

    <!-- pinned -->
    Ships
    =====
    A **ship** floats.

    # Trading
    Sell at a port.


    """

  expect_book(rules, expected)
}

test "a pin needs a blank line above it and a heading below it, past any anchors" {
  pin = each("{anchor}\n<!-- pinned -->", "<!-- pinned -->\n{anchor}")
  expect pins("# a\n{anchor}\n\n<!-- pinned -->\n# b") == [false, true]
  expect pins("# a\n\n{pin}\n# b") == [false, true]
  expect pins("# a\n{pin}\n# b") == [true, false]
  expect pins("# a\n\n{pin}\n\n# b") == [true, false]
}

test "a pin's anchors at the top of a book aren't opening text" {
  top = each("", "\u{feff}", "---\na: b\n---\n", "<!-- c -->\n")
  pin = each("{anchor}\n<!-- pinned -->", "<!-- pinned -->\n{anchor}")
  expect pins("{top}{pin}\n{each("", "\n", "<!-- c -->\n")}# a\n# b") == [true, false]
}

// The titles are left out, since an anchor directly above an underlined one is part of it.
fn pinned_outline(source: Str) -> List<(Bool, Bool)> {
  parse(source).sections.map(section => (section.title is none, section.is_pinned))
}

// Rule 13.
test "anchor lines beside a pin never change which section it holds" (
  above: List<Neighbor>,
  below: List<Neighbor>,
) {
  pin = "{each(Neighbor.pin, Neighbor.wrapped_pin).text}\n"
  before = above.map(line => "{line.text}\n").join("") + each("", "\n")

  // An underline directly below would make the anchors a title, and no anchor lines.
  after = each("# b\n", "b\n=\n", "\n", "<!-- c -->\n")
    + below.map(line => "{line.text}\n").join("")
    + "# d"
  expected = pinned_outline(before + pin + after) catch Unclosed(_) { return }
  line = "{anchor}\n"
  for (over, under) in [(1, 0), (0, 1), (2, 2)] {
    expect pinned_outline("{before}{line.repeat(over)}{pin}{line.repeat(under)}{after}") == expected
  }
}

test "a pin holds its heading with an anchor above or below it" with scenarios {
  rules = """
    <a id="w"></a>
    <!-- pinned -->
    # Welcome
    Buy a ship.

    # Play
    Move a ship.

    <a id="rest"></a>
    <!-- pinned -->
    # Rest
    Take a break.

    # Ships
    A **ship** sails.

    <!-- pinned -->
    <a id="end"></a>
    # End
    Bye.

    """

  expected = """
    <a id="w"></a>
    <!-- pinned -->
    # Welcome
    > Explained later: ship (see Ships). <!-- reminder -->

    Buy a ship.

    # Ships
    A **ship** sails.

    <a id="rest"></a>
    <!-- pinned -->
    # Rest
    Take a break.

    # Play
    Move a ship.

    <!-- pinned -->
    <a id="end"></a>
    # End
    Bye.

    """

  expect_book(rules, expected)
}

test "--book keeps an anchor above its heading's pin" with scenarios {
  rules = """
    # Welcome <!-- pinned -->
    Read on.

    # Trading
    Load a ship.

    <a name="r5"></a>

    <!-- pinned -->
    # Interlude
    Take a break.

    # Fleet
    A **ship** sails.

    """

  expected = """
    # Welcome <!-- pinned -->
    Read on.

    # Fleet
    A **ship** sails.

    <a name="r5"></a>

    <!-- pinned -->
    # Interlude
    Take a break.

    # Trading
    Load a ship.


    """

  expect_book(rules, expected)
}
