import ./markdown

const source = "# Ships and ports\nA **ship** needs a port.\n# Harbors\nA **port** is safe."

test "the old module counts the uses in headings and in text" {
  expect Survey.of(markdown.parse(source)).uses
    == [Use { section: 0, term: "port", defined_in: 1, count: 2 }]
}

test "a use that isn't between two sections is refused" {
  (section, defined_in) = each((0, 2), (2, 0), (1, 1))
  Legacy.count_uses.answer_next([Use { section, term: "port", defined_in, count: 1 }])
  expect Survey.of(markdown.parse(source)) fails WrongAnswer.counts
}

test "a definition outside the book is refused" {
  Legacy.list_definitions.answer_next([Definition { term: "port", section: 2 }])
  expect Survey.of(markdown.parse(source)).definitions() fails WrongAnswer.bold
}

test "a repeat outside the book is refused" {
  (section, defined_in, closer) = each((2, 0, 2), (1, 1, 2), (1, 0, 1), (1, 0, 3))
  Legacy.find_repeats.answer_next([Repeat { section, defined_in, opener: 0, closer }])
  expect Survey.of(markdown.parse(source)).repeats() fails WrongAnswer.bold
}

test "the old order puts the most cited section first" {
  expect Survey.of(markdown.parse(source)).old_order.sections == [1, 0]
}

test "an old order that breaks a rule is refused" {
  Legacy.order_by_citations.answer_next([1, 1])
  expect Survey.of(markdown.parse(source)) fails WrongAnswer.order
}

test "bold text defines the words of a link or an image, and never its address" {
  definition = each(
    "**[ship](port)**",
    "[**ship**](**port**)",
    "**![ship](port)**",
    "![**ship**](port)",
    "**![icon](port) ship:**",
    "**ship (S) ![icon](port)**",
  )

  expect Survey.of(markdown.parse("# A\nship port\n# B\n{definition}")).uses
    == [Use { section: 0, term: "ship", defined_in: 1, count: 1 }]
}

test "a term may wrap in a block quote, where it's used or where it's defined" {
  (use, definition) =
    each(("> a trade\n> route", "**trade route**"), ("a trade route", "> **trade\n> route**"))

  expect Survey.of(markdown.parse("# A\n{use}\n# B\n{definition}")).uses
    == [Use { section: 0, term: "trade route", defined_in: 1, count: 1 }]
}

test "a term doesn't run on into a code block" {
  book = markdown.parse("# A\ntrade\n```\nroute\n```\n# B\n**trade route**")
  expect Survey.of(book).uses.is_empty()
}

test "all of a <pre> block's text counts, apart from the words around it" {
  code =
    "route <!-- ship --> [a](ship) <a id='ship'></a>\n> Explained later: ship <!-- reminder -->"
  book =
    markdown.parse("# A\n**trade\n<pre>{code}\n</pre>a**\n# B\n**trade route**, **ship**, trade")
  expect Survey.of(book).uses == [Use { section: 0, term: "ship", defined_in: 1, count: 4 }]
}

type Word = trade | route | ship | sail

// Any run of these is an address.
table AddressPart | text: Str {
  file            | "art/ship.png"
  anchor          | "#trade-route"
  spaces          | " ship "
  bold            | "**sail**"
  pairs           | "(a(ship)b)"
  escaped         | "\\)ship"
  apostrophe      | "ship's"
  square          | "]ship["
  backtick        | "`"
  pin             | "<!-- pinned -->"
  comment_start   | "<!--"
}

table Tooltip | text: Str {
  absent      | ""
  plain       | " \"A ship\""
  closing     | " \"1) ship\""
  opening     | " ':( ship' "
}

data Address { parts: List<AddressPart>, tooltip: Tooltip }

Address is Shown {
  fn text(self) -> Text { "({@parts.map(part => part.text).join("")}{@tooltip.text})" }
}

type Phrase =
  | plain(Word)
  | link(Word, Address)
  | wrapped_link(Word, Word, Address)
  | image(Word, Address)
  | linked_image(Word, Address)
  | comment(Word)
  | anchor(Spot, Word)
  | lookalike(Lookalike, Word)

// Anchors, in which no reader sees the word.
table Spot | before: Str               | after: Str {
  in_line  | "<a name=\""              | "\"></a>"
  own_line | "<a id='a'></a>\n<a id='" | "'></a>\n<a id='b'></a>"
  as_bold  | "<a id='**"               | "**'></a>"
  as_code  | "<a id='`"                | "'></a>"
  in_link  | "[<a id=']"               | "'></a>](ship)"
}

// These aren't links or anchors, so their words are read.
table Lookalike | before: Str              | after: Str {
  spaced        | "[a] ("                  | ")"
  parted        | "[a]<!-- b -->("         | ")"
  unopened      | "a]("                    | ")"
  unclosed      | "[a]("                   | "\n)"
  escaped       | "\\[a]("                 | ")"
  two_blocks    | "[a\n\nb]("              | ")"
  code          | "`[a]("                  | ")`"
  wrapped_code  | "``a\n[b]("              | ")``"
  fenced        | "\n~~~\n[a]("            | ")\n~~~\n"
  indented      | "\n\n    [a]("           | ")\n"
  other_tag     | "<a href='"              | "'></a>"
  code_tag      | "`<a id='"               | "'></a>`"
  wrapped_tag   | "``a\n<a id='"           | "'></a>\nb``"
  fenced_tag    | "\n~~~\n<a id='"         | "'></a>\n~~~\n"
  indented_tag  | "\n\n    <a id='"        | "'></a>\n"
  tag_in_item   | "\n- a\n\n      <a id='" | "'></a>\n\na"
}

fn Phrase.written(self) -> Text {
  match self {
    :plain(word) => word.name
    :link(word, address) => "[{word.name}]{address}"
    :wrapped_link(first, second, address) => "[{first.name}\n{second.name}]{address}"
    :image(word, address) => "![{word.name}]{address}"
    :linked_image(word, address) => "[![{word.name}]{address}]{address}"
    :comment(word) => "<!-- `{word.name}` -->"
    :anchor(spot, word) => "{spot.before}{word.name}{spot.after}"
    :lookalike(kind, word) => "{kind.before}{word.name}{kind.after}"
  }
}

// Returns the words that a reader meets, with none wherever something sets them apart.
fn Phrase.seen(self) -> List<Word?> {
  match self {
    :plain(word) | :link(word, _) => [word]
    :wrapped_link(first, second, _) => [first, second]
    :image(word, _) | :linked_image(word, _) | :lookalike(_, word) => [none, word, none]
    :comment(_) | :anchor(_, _) => []
  }
}

test "the uses are just those that a reader sees" (phrases: List<Phrase>) {
  seen = phrases.flat_map(phrase => phrase.seen())
  var expected = Map<Text, Int>()
  for at, word in seen {
    if word is some(:ship) { expected.increment("ship") }
    if word is some(:trade) {
      expected.increment(if seen[at + 1..] is [some(:route), ..] { "trade route" } else { "trade" })
    }
  }

  text = phrases.map(phrase => phrase.written()).join(" ")
  book = markdown.parse("# A\n{text}\n# B\n**ship**, **trade**, **trade route**, sail")
  expect Map.of(Survey.of(book).uses, use => (use.term, Int(use.count))) == expected
  expect book.sections.map(section => section.is_pinned) == [false, false]
}

test "an anchor changes no term or use, wherever it stands in a line" {
  (before, after) = each(("# A\n", ""), ("# A\n- ", ""), ("# ", ""), ("", "\n==="))
  text = "**Sea lane (S):** ships on a trade-route"
  at = each(0..=text.size)
  rest = "{after}\n# B\n**ship**, **trade route**, **name**, sea lane"
  anchored = markdown.parse("{before}{text[..at]}<a name='ship'></a>{text[at..]}{rest}")
  expect Survey.of(anchored).uses == Survey.of(markdown.parse("{before}{text}{rest}")).uses
}

test "putting text in a block quote changes none of its uses" (phrases: List<Phrase>) {
  text = phrases.map(phrase => phrase.written()).join(each(" ", "\n"))
  marks = each("> ", " > > ")
  quoted = text.lines().map(line => "{marks}{line}").join("\n")
  terms = "# B\n**ship**, **trade**, **trade route**, **sail**"
  expect Survey.of(markdown.parse("# A\n{quoted}\n{terms}")).uses
    == Survey.of(markdown.parse("# A\n{text}\n{terms}")).uses
}

table Gap      | before: Str | between: Str | after: Str | is_one_paragraph: Bool {
  wrap         | ""          | "\n"         | ""         | true
  wrapped_item | "- "        | "\n  "       | ""         | true
  unmarked     | "> "        | "\n"         | ""         | true
  paragraphs   | ""          | "\n\n"       | ""         | false
  items        | "- "        | "\n- "       | ""         | false
  from_heading | "## "       | "\n"         | ""         | false
  into_quote   | ""          | "\n> "       | ""         | false
  into_code    | ""          | "\n~~~\n"    | "\n~~~"    | false
  out_of_code  | "```\n"     | "\n```\n"    | ""         | false
}

test "a term's words join just if they're in one paragraph, at any depth of quoting" {
  (gap, marks) = (each(Gap.all), each("", ">", "> ", ">> ", "  > > "))
  text = "{gap.before}trade{gap.between}route{gap.after}".replace("\n", "\n{marks}")
  book = markdown.parse("# A\n{marks}{text}\n# B\n**trade**, **trade route**")
  expect Survey.of(book).uses.map(use => use.term)
    == [if gap.is_one_paragraph { "trade route" } else { "trade" }]
}

table Name | written: Str      | term: Str {
  word     | "Attack"          | "Attack"
  words    | "victory\npoints" | "victory points"
  italic   | "sea *lane*"      | "sea lane"
  quoted   | "“café”:"         | "café"
  linked   | "[port](#ship)"   | "port"
  bracket  | "card(s) in hand" | "card(s) in hand"
}

table Remark | written: Str                  | ship_count: Int {
  absent     | ""                            | 0
  empty      | "()"                          | 0
  plural     | "(s)"                         | 0
  short_form | " (VP)"                       | 0
  cost       | " (2 ships)"                  | 1
  nested     | " (a ship (or 2) or ship(s))" | 2
  wrapped    | "\n(one\nship.)"              | 1
  italic     | " _(ship)_"                   | 1
  linked     | " ([ship](#ship))"            | 1
  pictured   | " (2 ![ship](ship.png))"      | 1
}

table Ending | written: Str {
  absent     | ""
  colon      | ":"
  several    | " !?”."
}

test "a term is found by its words, whatever follows them in bold" (
  name: Name,
  remark: Remark,
  ending: Ending,
) {
  bold = "**{name.written}{remark.written}{ending.written}**"
  book = markdown.parse("# A\n{name.term}, VP\n# B\n{bold}\n# C\n**{name.term} (sea)**, **ship**")

  var expected: List<Use> = [Use { section: 0, term: name.term, defined_in: 1, count: 1 }]
  if remark.ship_count > 0 {
    expected.push(Use { section: 1, term: "ship", defined_in: 2, count: remark.ship_count })
  }

  expected.push(Use { section: 2, term: name.term, defined_in: 1, count: 1 })
  expect Survey.of(book).uses == expected
}
