import ./markdown/reader { Unclosed }

fn cut(source: Str) -> Manuscript { Manuscript.of(source, markdown.read(source)) }

// The preamble, and then each passage.
fn pieces(source: Str) -> List<Text> {
  manuscript = cut(source)
  [manuscript.preamble] + manuscript.passages.map(passage => passage.lines.join(""))
}

test "a section takes its own pin with it, but no other comment above its heading" {
  expect pieces("# a\n\n<!-- pinned\n-->\nb\n=\n") == ["", "# a\n\n", "<!-- pinned\n-->\nb\n=\n"]
  expect pieces("# a\n<!-- pinned -->\n# b\n") == ["", "# a\n<!-- pinned -->\n", "# b\n"]
  expect pieces("# a\n\n<!-- c -->\n# b\n") == ["", "# a\n\n<!-- c -->\n", "# b\n"]
}

const anchor = "<a id='x'></a>\n"

test "a section begins at its topmost anchor, whatever is above that" {
  above = each("", "\n\n", "b\n", "- b\n", "> b\n", "<!-- pinned -->\n", "{anchor}b\n")
  between = each("", "\u{a0}\n", " \t\n{anchor}{anchor}")
  heading = each("# c\n", "\nc\n=\n", "\n{anchor}c\n=\n", "\n<!-- pinned\n-->\nc\n=\n")
  expect pieces("# a\n{above}{anchor}{between}{heading}")
    == ["", "# a\n{above}", "{anchor}{between}{heading}"]
}

test "a pin and the anchors around it go with their heading" {
  (over, under) = (anchor.repeat(each(0..3)), anchor.repeat(each(0..3)))
  section = "{over}<!-- pinned -->\n{under}# b\n"
  expect pieces("# a\n\n{section}") == ["", "# a\n\n", section]
}

test "an anchor stays if anything else is between it and the heading" {
  between = each(
    "b\n",
    " {anchor}",
    "\n<!-- b -->\n",
    "<!-- pinned -->\n",
    "\n<!-- pinned -->\n\n",
    "```\n```\n",
    "\n---\n",
  )
  expect pieces("# a\n{anchor}{between}# c\n") == ["", "# a\n{anchor}{between}", "# c\n"]
}

test "an old reminder doesn't come between an anchor and its heading" {
  line = "> Explained later: x (see y). <!-- reminder -->\n"
  expect pieces("# a\n{anchor}{line}\n# b\n") == ["", "# a\n", "{anchor}\n# b\n"]
}

test "nothing in code, a comment or front matter is an anchor" {
  hidden = each("```\n{anchor}```\n", "<!--\n{anchor}-->\n", "<!--\n-->{anchor}")
  expect pieces("# a\n{hidden}# b\n") == ["", "# a\n{hidden}", "# b\n"]
  expect pieces("---\na: b\n{anchor}---\n# c\n") == ["---\na: b\n{anchor}---\n", "# c\n"]
}

test "an anchor in a title doesn't lead to the next heading" {
  title = each("{anchor}", "a\n{anchor}", "{anchor}{anchor}a\n")
  expect pieces("{title}---\n# b\n") == ["", "{title}---\n", "# b\n"]
}

test "what's above the first heading's anchor stays first" {
  top = each("", "\u{feff}", "\n", "---\na: b\n---\n", "<!-- pinned -->\n")
  expect pieces("{top}{anchor}# c\n") == [top, "{anchor}# c\n"]
}

test "comments at the top are part of any opening text" {
  top = each("", "\u{feff}", "\u{feff}\u{feff}", "\u{feff}---\na: b\n---\n")
  expect pieces("{top}\n<!-- c -->\n# d\n") == ["{top}\n<!-- c -->\n", "# d\n"]
  expect pieces("{top}\n<!-- c -->\ne\n# d\n") == [top, "\n<!-- c -->\ne\n", "# d\n"]
}

test "an unended last line gets the book's first ending" {
  ending = each("\n", "\r\n", "\r")
  expect pieces("# a{ending}b\nc") == ["", "# a{ending}b\nc{ending}"]
  expect pieces("# a") == ["", "# a\n"]
}

test "old reminders are left out" {
  line = "> Explained later: x (see y). <!-- reminder -->\r\n"
  expect pieces("{line}\n---\na: b\n{line}---\n{line}\n# c\n{line}\nd\n{line}\ne")
    == ["---\na: b\n{line}---\n", "# c\nd\n\ne\n"]
}

test "a heading's lines include its underline and its wrapped comment" {
  passages = cut("\na\n# b <!--\n-->\nc\n\n<!-- pinned -->\nd\ne\n---\nf").passages
  expect passages.map(passage => (passage.heading_start, passage.heading_end, passage.line_number))
    == [(0, 0, 2), (0, 2, 3), (1, 4, 8)]
}

// The letter after each asterisk, or "." for one in code.
fn starred(text: Str) -> Text {
  passage = cut("# a\n{text}").passages[0]
  var letters = ""
  for asterisk in passage.asterisks {
    letters.add(asterisk.map(at => passage.lines[at.line][at.byte + 1..][..1]) else ".")
  }

  letters
}

test "asterisks in comments, addresses and old reminders aren't counted" {
  expect starred("*b <!-- *x\n*x --> *c [*d](*x) *e") == "bcde"
  expect starred("*b\n> Explained later: *x <!-- reminder -->\n> *c\n> *d") == "bcd"
}

test "asterisks in code are counted, but have no position" {
  expect starred("`*x` ``*x\n*x`` \\`*b `*c") == "...bc"
  expect starred("~~~ *x\n*x\n~~~\n*b") == ".b"
  expect starred("\t*x\n*b\n    *c\n>     *x") == ".bc."
  expect starred("- *b\n\n    *c\n\n      *x") == "bc."
}

const markup: List<Text> = [
  "*",
  "* ",
  "\n",
  "\n# ",
  "\n=",
  "> ",
  "    ",
  "`",
  "\n```\n",
  "<!--",
  "-->",
  "![",
  "](",
  ")",
  "\\",
  "é",
  "\n<a id='*'></a>",
  "<a id='*`'></a>",
  "\n<pre>",
  "</pre>",
  "\n> Explained later: * <!-- reminder -->\n",
]

test "a passage has an asterisk for each that its section shows" (picks: List<u8>) {
  source = picks.map(pick => markup[pick % markup.size]).join("")
  document = markdown.read(source) catch Unclosed(_) { return }
  for index, passage in Manuscript.of(source, document).passages {
    section = document.book.sections[index]
    title = section.shown_title else section.title else ""
    expect passage.asterisks.size == (title + section.body).count("*")
    for asterisk in passage.asterisks {
      if asterisk is some(at) { expect passage.lines[at.line][at.byte] == '*' }
    }
  }
}
