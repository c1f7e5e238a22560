import server/scenarios
import ../main { expect_report }
import ../markdown { parse }
import ./samples { Piece, refused_line, titles }

test "front matter is no part of the rules" with scenarios {
  rules = """
    ---
    title: Ships
    # draft
    lang: en
    ---
    # Welcome
    Sail a ship.
    # Sailing
    A **ship** floats.
    """

  expected = """
    Contents
      1 Sailing  [written as 2]
      2 Welcome  [written as 1]

    Uses before definition
      old order: 0
      new order: 0

    No reminders are needed.

    """

  expect_report(rules, expected)
}

test "front matter changes nothing, whatever it holds" (held: List<Piece>, rules: List<Piece>) {
  key = each("title: **Ships**", "page_title:", "último-año:1")
  lines = held.map(piece => piece.text).join("")
  front = "{each("---", "\u{feff}--- ")}\n{key}\n# a <!-- pinned -->\n----\n ---\n{lines}\n--- \n"
  source = rules.map(piece => piece.text).join("")
  match refused_line(source) {
    some(line_number) => expect refused_line(front + source) == line_number + front.lines().size
    none => expect parse(front + source) == parse(source)
  }
}

test "front matter ends at its first closing line" {
  expect titles("---\na: b\n---\n# c\n\n---\n# d") == ["c", "d"]
}

test "what only looks like front matter is ordinary text" {
  top = each(
    "\n---\na: b",
    "----\na: b",
    " ---\na: b",
    "---\n\na: b",
    "---\n a: b",
    "---\na b: c",
    "---\n: b",
    "---\n-: b",
    "---\na",
  )

  expect titles("{top}\n# c\n---\n# d") == ["(opening)", "c", "d"]
  expect titles("---\na: b\n# c") == ["(opening)", "c"]
}
