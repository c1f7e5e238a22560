import ./search

fn plan_for(source: Str) -> Plan {
  survey = Survey.of(markdown.parse(source))
  Plan.checked(survey, search.propose(survey).sections) else panic("the proposal broke a rule")
}

fn rewritten(source: Str) -> Text { render(source, markdown.read(source), plan_for(source)) }

test "a book is refused if a heading would fall into a list" {
  expect rewritten("  a\n  =\nship\n# b\n- **ship**\n") fails Refusal {
    title: some("a"),
    line_number: 1,
    harm: :heading,
  }
}

test "a book is refused if a comment would come to look open" {
  source = "# a\nship\n```\n# code\n```\n# b\n**ship** <!--\n```\n-->\n"
  expect rewritten("# first <!-- pinned -->\nship\n{source}") fails Refusal {
    title: some("b"),
    line_number: 8,
    harm: :left_open,
  }
}

test "a second run changes nothing, though another line ending has come first" {
  reminder = "> Explained later: ship (see a). <!-- reminder -->"
  book = "# b\n{reminder}\r\n\r\n**port** ship\n\r\n# a\r\n**ship** port port\n"
  expect rewritten("# a\r\n**ship** port port\n# b\n**port** ship\n") == book
  expect rewritten(book) == book
}

const definer = "# a\n**ship** **sea lane** port port port port\n"

// Rewrites a book in which this text moves ahead of the definitions, and returns what it becomes.
fn moved_ahead(text: Str) -> Text {
  book = rewritten("{definer}# b\n**port**\n\n{text}")
  (book.cut_text("**port**\n\n").1 else panic("a line was lost")).trim_suffix("\n\n{definer}")
}

table Repeated  | written: Str                          | printed: Str {
  plural        | "**Ships:** and **ship (2)**"         | "__Ships:__ and __ship (2)__"
  beside_others | "**oar** **port** **ship** 2 ** 3"    | "**oar** **port** __ship__ 2 ** 3"
  wrapped       | "> **sea\n> lane**"                   | "> __sea\n> lane__"
  italic        | "***ship***"                          | "*__ship__*"
  italic_end    | "**sea *lane***"                      | "__sea *lane*__"
  italic_start  | "***sea* lane**"                      | "__*sea* lane__"
  in_item       | "* é\n\n    (**ship**)"               | "* é\n\n    (__ship__)"
  in_link       | "[**ship**](**ship**)s"               | "[__ship__](**ship**)s"
  around_images | "**![ship](*)![sea lane](x)**"        | "__![ship](*)![sea lane](x)__"
  around_code   | "`*` **`ship`**"                      | "`*` __`ship`__"
  by_comments   | "<!-- **ship** -->**ship<!--\n*-->**" | "<!-- **ship** -->__ship<!--\n*-->__"
}

test "only the marks of repeated bold become underscores" {
  repeated = each(Repeated.all)
  expect moved_ahead(repeated.written) == repeated.printed
}

test "repeated bold that stays below its definition is left alone" {
  source = "# a\n**ship** **sea lane** **ship**\n# b\n{each(Repeated.all).written}\n"
  expect rewritten(source) == source
}

test "repeated bold in code or in a word can't move ahead" {
  text = each(
    "`**ship**`",
    "`a\n**ship**`",
    "    **ship**",
    "- a\n\n      **ship**",
    "`**`ship**",
    "flag**ship**",
    "**ship**s",
    "2**ship**",
    "é**ship**",
    "**sea\nlane**é",
  )
  expect moved_ahead(text) fails Refusal { title: some("b"), harm: :gained_definition(_), .. }
}

test "bold that both repeats a term and defines one can't move ahead" {
  expect moved_ahead("**![ship](x) oar**") fails Refusal { harm: :lost_definition("oar"), .. }
}

test "a reminder gives a title as the new book has it" {
  (before, after) = each(("# ", " #"), ("\n", "\n==="))
  heading = "{before}[The](x) **ship** <!-- c -->yard{after}"
  expect rewritten("port\n{definer}{heading}\n**port**").lines()[0]
    == "> Explained later: port (see [The](x) __ship__ yard). <!-- reminder -->"
}

test "a book is refused if a word would become a use of another term" {
  expect rewritten("# a\n**axe** ax\n# b\n**ax**\n# c\naxes") fails Refusal {
    title: some("c"),
    harm: :uses("axe"),
    ..,
  }
}
