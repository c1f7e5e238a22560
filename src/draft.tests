import ./markdown

fn reordered(source: Str, order: [Size], reminder: Text? = none) -> Text {
  document = markdown.read(source)
  manuscript = reorder(Manuscript.of(source, document), document.book, order)
  render(manuscript, order.map(_ => reminder), manuscript.endings[0])
}

test "a blank line is added only between sections that have just met" {
  expect reordered("# a\n# b\n# c\n", [0, 1, 2]) == "# a\n# b\n# c\n"
  expect reordered("# a\n# b\n# c", [1, 2, 0]) == "# b\n# c\n\n# a\n"
  expect reordered("# a\r\n# b\n \t\n# c\n", [2, 1, 0]) == "# c\n\r\n# b\n \t\n# a\r\n"
}

test "a blank line doesn't merge with the ending above it" {
  expect reordered("a\n=\n# b\nc\r", [1, 0]) == "# b\nc\r\ra\n=\n"
}

test "what precedes the first section stays first" {
  top = "\u{feff}---\na: b\n---\n<!-- c -->\n"
  expect reordered("{top}# 1. d\n# 2. e\n", [1, 0]) == "{top}# 2. e\n\n# 1. d\n"
}

test "a heading takes the printed level of a higher sibling before it, without its subsections" {
  expect reordered("#### a ####\n##### b\n### c\n## d\n", [3, 2, 0, 1])
    == "## d\n\n## c\n\n## a ####\n##### b\n"
  expect reordered("### a\n## b\n# c\n", [1, 0, 2]) == "## b\n\n## a\n\n# c\n"
  expect reordered("# a\n### b\n# c\n## d\n", [2, 3, 0, 1]) == "# c\n## d\n\n# a\n### b\n"
}

test "only the dashes of an underline change" {
  expect reordered("a-b\n  --- \n# c\n", [1, 0]) == "# c\n\na-b\n  === \n"
}

test "a comment keeps its hashes" {
  before = each("  ", "<!-- # -->", "<!-->", "<!--\n#1 --> ")
  expect reordered("{before}### a #\n# b\n", [1, 0]) == "# b\n\n{before}# a #\n"
}

test "a reminder goes below the heading and its blank lines, after the joins" {
  expect reordered("# a\n\n \nb\n# c", [1, 0], "R") == "# c\n\nR\n\n# a\n\n \nR\n\nb\n"
  expect reordered("a\r=\r<!-- b -->\r", [0], "R") == "a\r=\rR\r\r<!-- b -->\r"
  expect reordered("# a <!--\n\n-->\nb\n", [0], "R") == "# a <!--\n\n-->\nR\n\nb\n"
}

test "the opening text's reminder goes above its comments" {
  top = each("", "\u{feff}", "\n\n", "---\na: b\n---\n\n")
  expect reordered("{top}<!-- c -->\nd\n", [0], "R") == "{top}R\n\n<!-- c -->\nd\n"
}
