import server/scenarios
import ../main { expect_report }
import ../markdown { parse }
import ../rulebook { Section }
import ./reader { Unclosed }
import ./samples { Filler, Piece, titles }

// What may come directly above a line of text, and whether that line then begins a paragraph that's
// outside every list and quote.
table Above         | text: Str                        | is_fresh_start: Bool {
  heading           | "## a"                           | true
  indented_heading  | "- a\n  ## b"                    | true
  underline         | "a\n==="                         | true
  paragraph         | "a\n"                            | true
  rule              | "---"                            | true
  spaced_rule       | "a\n* * *"                       | true
  rule_below_item   | "- a\n---"                       | true
  comments          | "a\n<!-- b --> <!-- c -->"       | true
  long_comment      | "<!--\n- a\n-->"                 | true
  comment_in_item   | "- a\n  <!-- b -->"              | true
  table_row         | "a\n| b |"                       | true
  closing_tag       | "<div>\na\n</div>"               | true
  link_definition   | "a\n [b c]: d.png"               | true
  fenced            | "a\n```\n- b\n```"               | true
  fenced_item       | "- ~~~\n  a\n  ~~~"              | true
  code              | "    a"                          | true
  code_in_item      | "- a\n\n      b"                 | true
  ended_list        | "1. a\n   - b\n"                 | true
  empty_item        | "-"                              | true
  ended_quote       | "> a\n>"                         | true
  quoted_heading    | "> a\n> ==="                     | true
  item              | "- a"                            | false
  item_below_text   | "a\n1. b"                        | false
  item_with_comment | "- a <!--\nb -->"                | false
  later_in_item     | "10) a\n\n    b"                 | false
  tabbed_in_item    | "-\ta\n\n\tb"                    | false
  deep_in_item      | "- a\n  - b\n    - c\n\n      d" | false
  unmarked_item     | "* a\nb"                         | false
  quote             | "a\n> b"                         | false
  quoted_item       | "> - a\n>\n>   b"                | false
  unmarked_quote    | "> a\n==="                       | false
}

test "a paragraph is a heading if it's underlined, outside lists and quotes" (aboves: List<Above>) {
  (indent, underline) = each(("", "="), (" ", "   ----- \t"))
  var source = "", expected = List<Text>()
  for index, above in aboves {
    source.add("# S\n{above.text}\n{indent}T{index} \n     U\n{underline}\n")
    if above.is_fresh_start { expected.push("T{index} U") }
  }

  expect titles(source).filter(title => title.contains("T")) == expected
}

test "an underline makes no heading of anything but a paragraph" {
  text = each(
    "a\n",
    "***",
    "a\n<!-- b -->",
    "<!-- b\nc -->",
    "a\n | b |",
    "a\n  </div> b",
    "[map]: map.png",
    "a\n[é\\]]:",
    "    a",
    "\ta",
    "```\na\n===\n```",
    "<!--\na\n===\n-->",
    "- a",
    "- a\n  ===",
    "a\n- <!-- b -->",
    "1. a\n\n   b",
    "> a",
    "> a\n> ---",
  )

  underline = each("---", "===")
  expect titles("# c\n{underline}\n\n{text}\n{underline}") == ["c"]
}

test "what only looks like a closing tag or a link's definition may be a title" {
  title = each(
    "<b>a</b>",
    "< /a",
    "[a]",
    "[a] : b",
    "[a](b): c",
    "[ ]: a",
    "[a\\]: b",
    "a [b]: c",
    "[![a](b]:)](c)",
  )
  expect titles("{title}\n---") == [title]
}

test "an underline has one kind of mark, and nothing else" {
  line = each("    ===", "\t---", "= =", "- - -", "=-", "--- a", "=== <!-- b -->", "___")
  expect titles("a\n{line}") == ["(opening)"]
}

test "a line that Markdown doesn't let begin a list continues a title" {
  expect titles("Rules of\n1999. Edition\n===\n1. a\n\n  b\n---") == ["Rules of 1999. Edition", "b"]
}

test "a section reads the same whichever way its heading is written" (
  filler: Filler,
  pieces: List<Piece>,
) {
  title = each("a", "[a](x) **b**", "a `", "[a", "<!-- pinned --> a", "a <!-- b\nc -->")
  (hashes, underline) = each(("#", "==="), ("##", "-"))
  above = "# First\n{filler.text}\n\n"
  below = pieces.map(piece => piece.text).join("")
  book = parse("{above}{hashes} {title}\n{below}") catch Unclosed(_) { return }
  expect parse("{above}{title}\n{underline}\n{below}") == book
}

test "a link may wrap in an underlined heading" {
  expect parse("[a\nb](x) #\n===").sections
    == [Section { title: "[a b](x) #", shown_title: "a b #" }]
}

test "underlined chapters keep their subsections" with scenarios {
  rules = """
    Trade
    =====
    ## Buying
    Load a ship.

    The sea
    =======
    ## Ships
    A **ship** floats.
    """

  expected = """
    Contents
      1 The sea  [written as 2]
        1.1 Ships  [written as 2.1]
      2 Trade  [written as 1]
        2.1 Buying  [written as 1.1]

    Uses before definition
      old order: 0
      new order: 0

    No reminders are needed.

    """

  expect_report(rules, expected)
}

test "an underlined heading may wrap, and have a pin above it" with scenarios {
  rules = """
    Rules
    =====

    <!-- pinned -->
    Your first
    ship
    ----
    Take a ship.

    ---

    - one
    ---

    > two
    ---

    Sailing
    -------
    A **ship** floats.
    """

  expected = """
    Contents
      1 Rules
        1.1 Your first ship  [pinned]
        1.2 Sailing

    Uses before definition
      old order: 2
      new order: 2

    Reminders
      1.1 Your first ship
        ship (2 uses): see 1.2 Sailing

    """

  expect_report(rules, expected)
}
