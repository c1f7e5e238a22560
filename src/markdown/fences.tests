import ../markdown { parse }
import ./samples { pins, titles }

test "code holds no headings, comments or pins" {
  expect titles("# a\n````text\n```\n# b\n<!--\n````\n# c\n~~~\n# d\n~~~~") == ["a", "c"]
  expect pins("# a\nWrite `<!-- pinned -->`.\n```x```\n# b") == [false, false]
}

test "a fence that's easily mistaken neither hides a heading nor makes one" {
  code = each(
    "- ```\n  # x\n  ```",
    "1. - ~~~\n     x\n     ~~~",
    "~~~ `x`\n# x\n~~~",
    "```\n    ```\n# x\n```",
    "- x\n\n\t```\n\t# x\n    ```",
  )

  expect titles("# a\n{code}\n# b\n{code}\n# c") == ["a", "b", "c"]
}

test "a code block that's left open in a list doesn't borrow a later fence" {
  expect parse("# a\n- b\n  ```\n# c\n```text\nd\n```") fails :code_block(3)
}

test "a code block in a block quote holds no pin, and has to close there" {
  expect pins("# a\n> ```\n> <!-- pinned -->\n> ```") == [false]
  expect parse("# a\n> ```\n# b\n> ```") fails :code_block(2)
  expect titles("# a\n```\n> ```\n# b\n```") == ["a"]
}
