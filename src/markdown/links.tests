import server/scenarios
import ../main { expect_report }
import ../markdown { parse }
import ../rulebook { Rulebook, Section }
import ./reader { Unclosed }
import ./samples { Filler, Piece, body, pins, titles }

test "a link reads as its text, and a title is printed as written" with scenarios {
  rules = """
    # The [fleet](#ships) <!-- pinned -->
    Send [ships](#ships) on a [trade](#t) route for ![coin](coin.png)![coin](coin.png).
    # Sailing
    A **[ship](#fleet)** may **trade** on a **trade route** for a **coin**.
    """

  expected = """
    Contents
      1 The [fleet](#ships)  [pinned]
      2 Sailing

    Uses before definition
      old order: 4
      new order: 4

    Reminders
      1 The [fleet](#ships)
        ship (1 use): see 2 Sailing
        trade route (1 use): see 2 Sailing
        coin (2 uses): see 2 Sailing

    """

  expect_report(rules, expected)
}

test "an image's address is no use of a term" with scenarios {
  rules = """
    # Welcome <!-- pinned -->
    ![The box](art/ship.png)
    # Sailing
    A **ship** floats.
    """

  expected = """
    Contents
      1 Welcome  [pinned]
      2 Sailing

    Uses before definition
      old order: 0
      new order: 0

    No reminders are needed.

    """

  expect_report(rules, expected)
}

test "an address may hold round brackets and a title" with scenarios {
  rules = """
    # Welcome
    ![The box](art/box_(old)_ship.png "A ship")
    See [below](#ship).
    # Sailing
    A **ship** floats.
    """

  expected = """
    Contents
      1 Welcome
      2 Sailing

    Uses before definition
      old order: 0
      new order: 0

    No reminders are needed.

    """

  expect_report(rules, expected)
}

test "what only looks like a link is ordinary text" with scenarios {
  rules = """
    # Welcome <!-- pinned -->
    Pay [2] (one ship).
    Type `[go](port)`.
    See [this](coin

    ```
    [go](port)
    ```
    # Terms
    A **ship**, a **port** and a **coin**.
    """

  expected = """
    Contents
      1 Welcome  [pinned]
      2 Terms

    Uses before definition
      old order: 4
      new order: 4

    Reminders
      1 Welcome
        ship (1 use): see 2 Terms
        port (2 uses): see 2 Terms
        coin (1 use): see 2 Terms

    """

  expect_report(rules, expected)
}

test "a link's text may wrap, but not into another block" {
  expect body("[b\nc](x)\n# d") == "b\nc\n"
  expect body("- [b\n- c](x)") == "- [b\n- c](x)\n"
  expect body("[b](x) [c\n```\nd](x)\n```") == "b [c\n\nd](x)\n\n"
}

test "a stray backtick hides no link in another block" {
  gap = each("\n\n", "\n- ", "\n12. ")
  expect body("`{gap}[b](x) `c`") == "`{gap}b `c`\n"
}

test "a link neither makes nor loses a section" {
  expect titles("[](x)\n# [a](x)\n[# b](x)\n[~~~](x)") == ["(opening)", "[a](x)"]
}

test "a comment counts in round brackets that aren't an address" {
  before = each("b]", "\\[b]", "[b] ", "[b]]", "[b\n\nc]")
  expect pins("# a\n{before}(<!-- pinned -->)") == [true]
}

test "an address affects no comment, whatever code comes before it" {
  code = each("`b\nc`", "``b`c``")
  address = each("x", "<!--", "`", "`<!--`")
  expect body("{code} <!-- d -->[e]({address})") == "{code} e\n"
  expect body("{code} [e]({address}) `f`") == "{code} e `f`\n"
}

test "a comment between brackets makes no link, and leaves nothing in a title" {
  expect parse("# [a]<!-- b -->(c)").sections == [Section { title: "[a](c)" }]
}

test "links are read on both sides of a comment" {
  expect body("[b<!-- ] ` -->c](x) `d`") == "bc `d`\n"
  expect body("[b](x)<!--\n\nc\n    --> [d\ne](x)") == "b d\ne\n"
}

// A title is printed as written, so an address does show in a paragraph that's underlined.
fn as_shown(book: Rulebook) -> List<Section> {
  book.sections.map(section => Section { ..section, title: section.shown_title else section.title })
}

// Rule 7.
test "an address changes nothing, whatever markup is on the lines after it" (
  pieces: List<Piece>,
  filler: Filler,
) {
  address = each("<!--", "-->", "`", "```", "**b**", "(#)", "x \"<!-- pinned -->)\"", "]", "[")
  before = "# a\n{filler.text}\n\n{each("", "- ", "!", "<!-- b --> ")}[c]"
  after = "\n{pieces.map(piece => piece.text).join("")}"
  book = parse("{before}(x){after}") catch Unclosed(_) { return }
  expect as_shown(parse("{before}({address}){after}")) == as_shown(book)
}
