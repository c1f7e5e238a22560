fn cut(source: Str) -> Manuscript { Manuscript.of(source, markdown.read(source)) }

// The preamble, and then each passage.
fn pieces(source: Str) -> List<Text> {
  manuscript = cut(source)
  [manuscript.preamble] + manuscript.passages.map(passage => passage.lines.join(""))
}

test "a section takes its own pin with it, but no other comment above its heading" {
  expect pieces("# a\n\n<!-- pinned\n-->\nb\n=\n") == ["", "# a\n\n", "<!-- pinned\n-->\nb\n=\n"]
  expect pieces("# a\n<!-- pinned -->\n# b\n") == ["", "# a\n<!-- pinned -->\n", "# b\n"]
  expect pieces("# a\n\n<!-- c -->\n# b\n") == ["", "# a\n\n<!-- c -->\n", "# b\n"]
}

test "comments at the top are part of any opening text" {
  top = each("", "\u{feff}", "\u{feff}\u{feff}", "\u{feff}---\na: b\n---\n")
  expect pieces("{top}\n<!-- c -->\n# d\n") == ["{top}\n<!-- c -->\n", "# d\n"]
  expect pieces("{top}\n<!-- c -->\ne\n# d\n") == [top, "\n<!-- c -->\ne\n", "# d\n"]
}

test "an unended last line gets the book's first ending" {
  ending = each("\n", "\r\n", "\r")
  expect pieces("# a{ending}b\nc") == ["", "# a{ending}b\nc{ending}"]
  expect pieces("# a") == ["", "# a\n"]
}

test "old reminders are left out" {
  line = "> Explained later: x (see y). <!-- reminder -->\r\n"
  expect pieces("{line}\n---\na: b\n{line}---\n{line}\n# c\n{line}\nd\n{line}\ne")
    == ["---\na: b\n{line}---\n", "# c\nd\n\ne\n"]
}

test "a heading's lines include its underline and its wrapped comment" {
  passages = cut("\na\n# b <!--\n-->\nc\n\n<!-- pinned -->\nd\ne\n---\nf").passages
  expect passages.map(passage => (passage.heading_start, passage.heading_end, passage.line_number))
    == [(0, 0, 2), (0, 2, 3), (1, 4, 8)]
}
