import ./markdown/reader { Unclosed }
import ./markdown/samples { Filler, Piece, body, titles }
import ./outline { Level }
import ./rulebook { Section }

test "a section runs up to the next heading" {
  expect parse("# Sea\nWet.\n## Ships\nFast.\nBig.").sections == [
    Section { title: "Sea", body: "Wet.\n" },
    Section { title: "Ships", parent: 0, body: "Fast.\nBig.\n" },
  ]
}

test "a section belongs to the nearest heading of a higher level" {
  book = parse("## a\n# b\n### c\n## d\n### e\n# f")
  expect book.sections.map(section => section.parent) == [none, none, 1, 1, 3, none]
}

test "only Markdown's headings begin a section" {
  expect titles("# a\n#1 rule\n####### b\n    # c\n\t# d\n   ###### e") == ["a", "e"]
  expect titles("## Ships ##\n# C#\n#") == ["Ships", "C#", ""]
  expect titles("\u{feff}# a\r\n# b\r\n") == ["a", "b"]
}

test "a carriage return alone ends a line" { expect titles("# a\rb\r# c\r") == ["a", "c"] }

test "the opening text is a pinned section with no subsections" {
  expect parse("Welcome.\n## a").sections
    == [Section { title: none, is_pinned: true, body: "Welcome.\n" }, Section { title: "a" }]
  expect titles("\n<!-- draft -->\n# a") == ["a"]
  expect titles("").is_empty()
}

test "what's never closed is refused" {
  expect parse("# a\n<!-- b\n# c") fails :comment(2)
  expect parse("# a\n\n```\n# b") fails :code_block(3)
}

test "any mix of markup is read or refused, without a panic" (pieces: List<Piece>) {
  source = pieces.map(piece => piece.text).join("")
  book = parse(source) catch Unclosed(_) { return }
  expect book.size() <= source.lines().size
}

// Only the first two levels can be underlined.
fn write_heading(level: Level, title: Str, is_underlined: Bool) -> Text {
  if not is_underlined or level > 2 { return "{"#".repeat(level)} {title}\n" }
  "\n{title}\n{if level == 1 { "===" } else { "---" }}\n"
}

data Draft { level: Level, is_underlined: Bool, has_pin_in_heading: Bool, fillers: List<Filler> }

test "each heading becomes one section, with its parent and its pin" (drafts: List<Draft>) {
  var source = "", expected = List<(Text?, Size?, Bool)>()
  for index, draft in drafts {
    pin = if draft.has_pin_in_heading { " <!-- pinned -->" } else { "" }
    source.add(write_heading(draft.level, "S{index}{pin}", draft.is_underlined))
    for filler in draft.fillers { source.add("{filler.text}\n") }

    parent = drafts[..index].find_last_where(above => above.level < draft.level)
    is_pinned = draft.has_pin_in_heading or draft.fillers.any(filler => filler.is_pin)
    expected.push(("S{index}", parent, is_pinned))
  }

  book = parse(source.replace("\n", each("\n", "\r\n", "\r")))
  expect book.sections.map(section => (section.title, section.parent, section.is_pinned))
    == expected
}
