import ../markdown { parse }
import ./reader { Unclosed }
import ./samples { Filler, pins, titles }

test "what opens in an indented block can't hide the headings after that block" {
  expect parse("# a\n\n    ```\n\n# b\n\n    ```") fails :code_block(3)
  expect parse("# a\n- ```\n# b\n```") fails :code_block(2)
  expect parse("# a\n\n    <!--\n\n# b <!-- pinned -->") fails :comment(3)
}

// In Markdown, what opens in one of these places ends before the next heading.
table Place      | before: Str   | may_open_code: Bool {
  heading        | "## b "       | false
  sentence       | "b "          | false
  item           | "- "          | true
  below_item     | "- b\n  "     | true
  later_in_item  | "1. b\n\n   " | true
  indented_block | "    "        | true
}

test "what's left open is refused, whatever the later sections hold" (
  place: Place,
  fillers: List<Filler>,
) {
  opener = if place.may_open_code { each("<!--", "```", "~~~") } else { "<!--" }
  indent = each("", " ")
  heading = each("{indent}# c", "\n{indent}c\n===", "\n{indent}c --> d\n   ---")

  // A comment that begins its line, and ends at no other comment, may hide a section on purpose.
  if heading.contains("-->") and opener == "<!--" and place is :below_item | :later_in_item {
    return
  }

  later = fillers.map(filler => "{heading}\n{filler.text}\n").join("")
  expect parse("# a\n{place.before}{opener}\n{later}") fails Unclosed(_)
}

test "what's left open doesn't hide an underlined heading" {
  expect parse("Setup <!-- pinned ->\n=====\nDraw --> play.") fails :comment(1)
  expect parse("# a\n<!-- pinned ->\nb <!-- pinned -->\n---") fails :comment(2)
  expect parse("# a\n- ```\n  b\nc\n===\n```text\nd\n```") fails :code_block(2)
}

test "a comment or a code block that's closed may be beside an underline" {
  expect pins("# a\n\n<!-- pinned:\nfirst -->\nb\n===") == [false, true]
  expect pins("# a\n<!-- pinned:\n\nfirst -->\n---") == [true]
  expect titles("a <!-- b\nc --> d\n===\n# e <!-- f\ng -->\nh\n---") == ["a  d", "e", "h"]
  expect titles("# a\nb <!-- c\n\nd -->\n---\ne <!--\n\n-->\nf\n===") == ["a", "f"]
  expect titles("# a\n- b <!--\n  c\n  ---\n  -->") == ["a"]
  expect titles("# a\n1. b\n  ```\n  c: d\n  ---\n  ```") == ["a"]
}
