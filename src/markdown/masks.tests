import ./samples { Piece }

fn visible_text(text: Str) -> Text { shown(mask(text)) }

test "a link reads as its text alone" {
  expect visible_text("**[ship](#fleet)**, [é](é)s, []()") == "**ship**, és, "
  expect visible_text("[a [b] c](x) [d [e](x)") == "a [b] c [d e"
  expect visible_text("[`]`](x) [a\\]](x) \\\\[b](x) \\![c](x)") == "`]` a\\] \\\\b \\!c"
}

test "an image's description is set apart, even in a link" {
  expect visible_text("[a![b](x)c](y)") == "a{image_edge}b{image_edge}c"
}

test "a quote that begins no title is just part of the address" {
  expect visible_text("[a](king's) [b](queens')") == "a b"
  expect visible_text("[a](x \"y) and \"b\"") == "a and \"b\""
}

test "backticks that aren't closed make no code" {
  expect visible_text("`` [a](x) ` [b](x)") == "`` a ` b"
  expect visible_text("\\` [a](x) `c`") == "\\` a `c`"
}

test "other brackets and addresses are left alone" {
  text = each(
    "[a](x (y)",
    "[a](x \"y\nz\")",
    "[a](x\\\n)",
    "[a]\n(x) b](y)",
    "`` ` [a](x) ``",
    "[a][x] <img src=\"x\"> https://example.com/x\n[x]: y",
  )

  expect visible_text(text) == text
}

test "text with no links is shown as it was written" (pieces: List<Piece>) {
  text = pieces.filter(piece => piece != :address).map(piece => piece.text).join("")
  expect shown(mask(text)) == text
}
