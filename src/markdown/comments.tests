import server/scenarios
import ../main { expect_refusal, expect_report }
import ../markdown { parse }
import ../rulebook { Section }
import ./samples { CommentText, body, pins, titles }

test "comments are left out" {
  expect parse("# a\nx<!-- 1 -->y<!-- 2\nb\n-->z\n<!--\n# c\n-->").sections
    == [Section { title: "a", body: "xyz\n\n" }]
}

test "a comment in backticks is kept as text, even in an indented block" {
  indent = each("", "    ")
  expect body("{indent}`<!-- b -->`") == "{indent}`<!-- b -->`\n"
}

test "code in several backticks opens no comment, and an escaped backtick opens no code" {
  expect pins("# a\nType ``<!--`` here.\n# b <!-- pinned -->") == [false, true]
  expect pins("# a\n``b`c`` <!-- pinned --> `d`") == [true]
  expect pins("# a\n\\` <!-- pinned --> `b`\n# c\n\\\\`<!-- pinned -->`") == [true, false]
}

test "a heading whose comment wraps doesn't run on into the text below it" {
  expect parse("# a <!-- b\nc -->\n\t[d](x)").sections[0].body == "\t[d](x)\n"
}

test "a comment may still wrap, or hide sections on purpose" with scenarios {
  rules = """
    # Setup
    Take a ship. <!-- or two?
    Or a port? -->

    <!--
    # Old ships
    A **ship** sinks.

    Old ports
    =========
    -->

    # Ships
    A **ship** floats.
    """

  expected = """
    Contents
      1 Ships  [written as 2]
      2 Setup  [written as 1]

    Uses before definition
      old order: 0
      new order: 0

    No reminders are needed.

    """

  expect_report(rules, expected)
}

// Ways to open a comment, and whether it's then allowed to hide a section.
table Opening | text: Str              | may_hide: Bool {
  bare        | "<!--"                 | true
  remark      | "<!-- not pinned"      | true
  indented    | "   <!-- old"          | true
  sentence    | "Deal. <!-- check"     | false
  item        | "- <!--"               | false
  second      | "<!-- a --> <!--"      | false
  pin         | "<!-- pinned ->"       | false
  wrapped_pin | "<!---\nPinned: first" | false
  doubled     | "<!-- a <!-- b"        | false
  reopened    | "<!-- a\n<!-- b"       | false
}

table HeldText | text: Str                             | has_heading: Bool {
  prose        | "words"                               | false
  not_headings | "#a\n    # a"                         | false
  fenced       | "```\n# a\n```"                       | false
  hashes       | "# a"                                 | true
  small_indent | "  ### a"                             | true
  underlined   | "a\nb\n==="                           | true
  dashed       | "a\n-"                                | true
  rules        | "---\n- a\n---\n| a |\n---\n> a\n---" | false
  diagram      | "<pre>\n# a\nb\n===\n</pre>"          | false
  fenced_title | "~~~\na\n===\n~~~"                    | false
}

table Ending         | text: Str                  | has_heading: Bool | has_opener: Bool {
  own                | "-->"                      | false             | false
  arrow              | "Draw --> play."           | false             | false
  arrow_in_title     | "# Draw --> play"          | true              | false
  later_comment      | "<!-- b -->"               | false             | true
  pinned_heading     | "# b <!-- pinned -->"      | true              | true
  above_underline    | "Draw --> play\nmore\n---" | true              | false
  ending_title       | "Go -->\n==="              | true              | false
  pinned_title       | "b <!-- pinned -->\n---"   | true              | true
  comment_above_rule | "<!-- b -->\n---"          | false             | true
}

// Rule 1.
test "a comment hides a section only if it's plainly meant to" (held: List<HeldText>) {
  (opening, ending) = (each(Opening.all), each(Ending.all))
  between = held.map(part => "{part.text}\n\n").join("")
  source = "# First\n\n{opening.text}\n\n{between}{ending.text}\n\n# Last"

  hides_heading = ending.has_heading or held.any(part => part.has_heading)
  is_suspect = ending.has_opener or not opening.may_hide
  meets_another_off_margin = ending.has_opener and not opening.text.starts_with("<!--")
  if (hides_heading and is_suspect) or meets_another_off_margin {
    expect parse(source) fails :comment(3)
  } else if ending is :above_underline {
    expect titles(source) == ["First", "play more", "Last"]
  } else {
    expect titles(source) == ["First", "Last"]
  }
}

test "a mistyped comment doesn't borrow the end of a later one" {
  expect parse("# a <!-- pinned ->\n# b\n# c <!-- pinned -->") fails :comment(1)
  expect parse("# a <!-- pinned ->\n# b\nDraw --> play") fails :comment(1)
  expect parse("# a\nb <!-- to do\n\n<!-- pinned -->") fails :comment(2)
}

test "a comment that's left open doesn't end at an arrow in a later section" with scenarios {
  rules = """
    # Setup
    Deal cards. <!-- check this

    # Ships
    A **ship** floats.

    # Turns
    Draw --> play a ship.
    """

  expect_refusal(rules, "line 2: this comment is never closed")
}

test "a comment that's left open hides no section by ending in a code block" {
  (opening, example) = each(("Deal. <!-- check", "a --> b"), ("<!-- check", "<!-- pinned -->"))
  code = "```text\n{example}\n```"
  expect parse("# a\n{opening}\n{code}\n{each("# b", "b\n===")}\n{code}") fails :comment(2)
  expect parse("# a\n{opening}\n```\n# b\n{example}") fails :comment(2)
  expect titles("# a\nb <!--\n```\n-->\n# c\n{code}\n# d") == ["a", "c", "d"]
}

test "a comment that's left open doesn't end at an arrow in a code block" with scenarios {
  rules = """
    # Setup
    Deal. <!-- check
    ```text
    draw --> play
    ```
    # Ships
    ```text
    A **ship** sails.
    ```

    """

  expect_refusal(rules, "line 2: this comment is never closed")
}

// Rule 3.
test "a comment that ends at a pin's end is refused, though it hides no heading" {
  sample = each(CommentText.all)
  opening = each("<!-- to do", "<!-- pinned ->", "<!-- a <!-- b")
  source = "# a\n{opening}{each(" ", "\n", "\n\n")}{sample.text}\n\n# b"
  if sample.is_pin {
    expect parse(source) fails :comment(2)
  } else {
    expect titles(source) == ["a", "b"]
  }
}

test "the comment that swallows a pin is the one that's named" {
  expect parse("# a\n<!-- b\n--> c <!-- d <!-- pinned -->") fails :comment(3)
  expect parse("# a <!-- b <!-- pinned <!-- c -->") fails :comment(1)
}

test "a comment that swallows a pin is refused, with or without --book" with scenarios {
  rules = "# Welcome\nSail a ship.\n<!-- to do\n\n<!-- pinned -->\n\n# Ships\nA **ship** floats.\n"
  expect_refusal(rules, "line 3: this comment is never closed")
}

test "a pin that's left open doesn't end at a later pin" with scenarios {
  rules = """
    # Setup
    <!-- pinned ->
    Deal cards.
    # Ships
    A **ship** floats.
    # Turns <!-- pinned -->
    Sail.
    # End
    Stop.
    """

  expect_refusal(rules, "line 2: this comment is never closed")
}
