import ./search

fn plan_for(source: Str) -> Plan {
  survey = Survey.of(markdown.parse(source))
  Plan.checked(survey, search.propose(survey).sections) else panic("the proposal broke a rule")
}

fn rewritten(source: Str) -> Text { render(source, markdown.read(source), plan_for(source)) }

test "a book is refused if a heading would fall into a list" {
  expect rewritten("  a\n  =\nship\n# b\n- **ship**\n") fails Refusal {
    title: some("a"),
    line_number: 1,
    harm: :heading,
  }
}

test "a book is refused if a comment would come to look open" {
  source = "# a\nship\n```\n# code\n```\n# b\n**ship** <!--\n```\n-->\n"
  expect rewritten("# first <!-- pinned -->\nship\n{source}") fails Refusal {
    title: some("b"),
    line_number: 8,
    harm: :left_open,
  }
}

test "a second run changes nothing, though another line ending has come first" {
  reminder = "> Explained later: ship (see a). <!-- reminder -->"
  book = "# b\n{reminder}\r\n\r\n**port** ship\n\r\n# a\r\n**ship** port port\n"
  expect rewritten("# a\r\n**ship** port port\n# b\n**port** ship\n") == book
  expect rewritten(book) == book
}
