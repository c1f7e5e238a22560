import server/scenarios
import ./main { expect_book, expect_report }
import ./markdown { parse }
import ./markdown/reader { Unclosed }
import ./markdown/samples { Neighbor, body, pins, refused_line, titles }

test "a line lists each term with its section" {
  pointers = [Pointer { term: "ship", title: "Ships" }, Pointer { term: "storm", title: "a\tb" }]
  expect line_for(pointers)
    == "> Explained later: ship (see Ships); storm (see a\u{fffd}b). <!-- reminder -->"
}

test "whatever it lists, it's one line that's known as a reminder" (pointers: List<Pointer>) {
  line = line_for(pointers)
  expect is_reminder(line) and not line.has('\n') and not line.has('\r')
}

const reminder = "> Explained later: **ship** (see `Ships ](x) [). <!-- reminder -->"

test "an old reminder takes one blank line with it, only at the top of a section" {
  (heading, above) = (each("# a", "a\n===", "# a <!--\n-->"), each("", "\n", " \n\n"))
  expect parse("{heading}\n{above}{reminder} \t\n\n\nb") == parse("{heading}\n{above}\nb")
  expect parse("{heading}\n{reminder}\n\n{reminder}\n\nb") == parse("{heading}\nb")
  expect parse("{heading}\n<!-- b -->\n{reminder}\n\nc") == parse("{heading}\n<!-- b -->\n\nc")

  top = each("", "\u{feff}", "---\na: b\n---\n")
  expect parse("{top}{above}{reminder}\n\n\nb") == parse("{top}{above}\nb")
}

test "a reminder's blank line doesn't set a pin apart" {
  expect pins("# a\n{reminder}\n\n<!-- pinned -->\n# b") == [true, false]
  expect pins("# a\nc\n{reminder}\n\n<!-- pinned -->\n# b") == [false, true]
  expect pins("# a\n\n{reminder}\n\n<!-- pinned -->\n{reminder}\n# b") == [false, true]
}

test "what only looks like an old reminder is read" {
  line = each(" {reminder}", "{reminder}.", "> Explained later: a", "> {reminder}")
  expect body(line).contains("Explained")
  expect body("```\n{reminder}\n```") == "\n{reminder}\n\n"
  expect body("<!-- b\n{reminder}\n[c](x)") == "\nc\n"
  expect body("<!--\n> Explained later: -->[b](x)<!-- reminder -->") == "b\n"
}

test "line numbers count old reminders" {
  expect parse("{reminder}\n\n# a\n{reminder}\n\n```") fails :code_block(6)
}

test "an old reminder hides no front matter" {
  top = each("{reminder}\n---", "{reminder}\n\n---", "---\n{reminder}")
  expect titles("{top}\na: b\n# c\n---\n# d") == ["d"]
}

// Rule 11.
test "a book reads as if its old reminders weren't there" (parts: List<(Bool, Neighbor)>) {
  var plain = "", reminded = ""
  for (has_reminder, neighbor) in parts {
    if has_reminder and neighbor != :blank { reminded.add("{reminder}\n") }
    plain.add("{neighbor.text}\n")
    reminded.add("{neighbor.text}\n")
  }

  if refused_line(plain) is none {
    expect parse(reminded + reminder) == parse(plain)
  } else {
    expect parse(reminded) fails Unclosed(_)
  }
}

test "the report finds no use in an old reminder, and no title in other markup" with scenarios {
  rules = """
    # Welcome <!-- pinned -->

    > Explained later: storm (see Weather); ship (see Boats). <!-- reminder -->

    Sail a ship.

    # Ships
    > Explained later: storm (see Weather). <!-- reminder -->

    A **ship** floats.

    # Weather
    A **storm** blows.

    <div>
    A map.
    </div>
    ---

    [map]: map.png
    ---

    """

  expected = """
    Contents
      1 Welcome  [pinned]
      2 Ships
      3 Weather

    Uses before definition
      old order: 1
      new order: 1

    Reminders
      1 Welcome
        ship (1 use): see 2 Ships

    """

  expect_report(rules, expected)
}

test "--book drops stale reminders, and doubles none" with scenarios {
  rules = """
    # Welcome <!-- pinned -->

    > Explained later: storm (see Weather); ship (see Boats). <!-- reminder -->

    Sail a ship.

    # Ships
    > Explained later: storm (see Weather). <!-- reminder -->

    A **ship** floats.

    # Weather
    A **storm** blows.

    """

  expected = """
    # Welcome <!-- pinned -->

    > Explained later: ship (see Ships). <!-- reminder -->

    Sail a ship.

    # Ships
    A **ship** floats.

    # Weather
    A **storm** blows.

    """

  expect_book(rules, expected)
}
