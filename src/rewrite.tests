import random
import ./search { plan_for }

fn rewritten(source: Str) -> Text {
  render(source, markdown.read(source), plan_for(markdown.parse(source)))
}

test "a book is refused if a heading would fall into a list" {
  expect rewritten("  a\n  =\nship\n# b\n- **ship**\n") fails Refusal {
    title: some("a"),
    line_number: 1,
    harm: :heading,
  }
}

test "a book is refused if a comment would come to look open" {
  source = "# a\nship\n```\n# code\n```\n# b\n**ship** <!--\n```\n-->\n"
  expect rewritten("# first <!-- pinned -->\nship\n{source}") fails Refusal {
    title: some("b"),
    line_number: 8,
    harm: :left_open,
  }
}

test "a second run changes nothing, though another line ending has come first" {
  reminder = "> Explained later: ship (see a). <!-- reminder -->"
  book = "# b\n{reminder}\r\n\r\n**port** ship\n\r\n# a\r\n**ship** port port\n"
  expect rewritten("# a\r\n**ship** port port\n# b\n**port** ship\n") == book
  expect rewritten(book) == book
}

const definer = "# a\n**ship** **sea lane** port port port port\n"

// Rewrites a book in which this text moves ahead of the definitions, and returns what it becomes.
fn moved_ahead(text: Str) -> Text {
  book = rewritten("{definer}# b\n**port**\n\n{text}")
  (book.cut_text("**port**\n\n").1 else panic("a line was lost")).trim_suffix("\n\n{definer}")
}

table Repeated  | written: Str                          | printed: Str {
  plural        | "**Ships:** and **ship (2)**"         | "__Ships:__ and __ship (2)__"
  beside_others | "**oar** **port** **ship** 2 ** 3"    | "**oar** **port** __ship__ 2 ** 3"
  wrapped       | "> **sea\n> lane**"                   | "> __sea\n> lane__"
  italic        | "***ship***"                          | "*__ship__*"
  italic_end    | "**sea *lane***"                      | "__sea *lane*__"
  italic_start  | "***sea* lane**"                      | "__*sea* lane__"
  in_item       | "* é\n\n    (**ship**)"               | "* é\n\n    (__ship__)"
  in_link       | "[**ship**](**ship**)s"               | "[__ship__](**ship**)s"
  around_images | "**![ship](*)![sea lane](x)**"        | "__![ship](*)![sea lane](x)__"
  around_code   | "`*` **`ship`**"                      | "`*` __`ship`__"
  after_pre     | "<pre>*\n*</pre>**ship**"             | "<pre>*\n*</pre>__ship__"
  by_comments   | "<!-- **ship** -->**ship<!--\n*-->**" | "<!-- **ship** -->__ship<!--\n*-->__"
}

test "only the marks of repeated bold become underscores" {
  repeated = each(Repeated.all)
  expect moved_ahead(repeated.written) == repeated.printed
}

test "repeated bold that stays below its definition is left alone" {
  source = "# a\n**ship** **sea lane** **ship**\n# b\n{each(Repeated.all).written}\n"
  expect rewritten(source) == source
}

test "repeated bold in code or in a word can't move ahead" {
  text = each(
    "`**ship**`",
    "`a\n**ship**`",
    "    **ship**",
    "<pre>**ship**</pre>",
    "- a\n\n      **ship**",
    "`**`ship**",
    "flag**ship**",
    "**ship**s",
    "2**ship**",
    "é**ship**",
    "**sea\nlane**é",
  )
  expect moved_ahead(text) fails Refusal { title: some("b"), harm: :gained_definition(_), .. }
}

test "bold that both repeats a term and defines one can't move ahead" {
  expect moved_ahead("**![ship](x) oar**") fails Refusal { harm: :lost_definition("oar"), .. }
}

test "an anchor isn't renamed for what looks like repeated bold" {
  anchor = "<a id='**ship**'></a>"
  moved = "{anchor}\n# {anchor}b\n**port** {anchor}\n"
  expect rewritten(definer + moved) == "{moved}\n{definer}"
}

test "repeated bold is found below an anchor that has asterisks" {
  expect rewritten("{definer}<a id='*'></a>\n# **ship**\n**port**").lines()[..2]
    == ["<a id='*'></a>", "# __ship__"]
}

test "a reminder gives a title as the new book has it" {
  (before, after) = each(("# ", " #"), ("\n", "\n==="))
  heading = "{before}[The](x) **ship** <!-- c -->yard{after}"
  expect rewritten("port\n{definer}{heading}\n**port**").lines()[0]
    == "> Explained later: port (see [The](x) __ship__ yard). <!-- reminder -->"
}

// Parts of a title, and what a reminder has for each.
table TitlePart | written: Str            | reminded: Str {
  word          | "é"                     | "é"
  space         | " "                     | " "
  id            | "<a id=\"r7\"></a>"     | ""
  odd_name      | "<a name='[**`'></a>"   | ""
  in_link       | "[<a id='r7'></a>a](x)" | "[a](x)"
  in_code       | "(`<a id='r7'></a>`)"   | "(`<a id='r7'></a>`)"
  other_tag     | "<a href='#r7'></a>"    | "<a href='#r7'></a>"
}

test "a reminder has all of a title but its anchors" (parts: List<TitlePart>) {
  title = parts.map(part => part.written).join("").trim()
  heading = if title.is_empty() {
    "#"
  } else {
    each("# {title}", "{title}\n=", "<a id='r8'></a>\n{title}\n=")
  }

  reminded = parts.map(part => part.reminded).join("").trim()
  source = "ship\n\n{heading}\n**ship**\n"
  expect rewritten(source)
    == "> Explained later: ship (see {reminded}). <!-- reminder -->\n\n{source}"
}

test "a book is refused if a word would become a use of another term" {
  expect rewritten("# a\n**axe** ax\n# b\n**ax**\n# c\naxes") fails Refusal {
    title: some("c"),
    harm: :uses("axe"),
    ..,
  }
}

test "an anchor at the end of the book stays at the end of its section" {
  book = "# b\n**ship**\n<a id='end'></a>\n\n# a\nship\n"
  expect rewritten("# a\nship\n# b\n**ship**\n<a id='end'></a>") == book
  expect rewritten(book) == book
}

test "the book's last anchor takes no use to another section" {
  expect rewritten("# a\nship\n# b\n**ship**\n<a id='ship'></a>")
    == "# b\n**ship**\n<a id='ship'></a>\n\n# a\nship\n"
}

// A section whose parts are known without reading it. Section n defines the term tn.
data Sketch {
  level: Int,
  is_underlined: Bool,
  // The term that each anchor above the heading is named for.
  anchors: List<Int>,
  has_pin_above: Bool,
  // How many more anchors are on each side of that pin.
  pin_anchors: (Int, Int),
  has_stale_reminder: Bool,
  uses: List<Int>,
  // An earlier section's term, which this one has in bold, in its title.
  repeated: Int?,
  blank_lines_below: Int,
}

fn random_sketches(edit rng: random.Rng, has_anchors: Bool) -> List<Sketch> {
  size = rng.between(1, 9)
  var sketches = List<Sketch>()
  for section in 0..size {
    level = rng.between(1, 4)
    use_count = rng.between(0, 6)
    anchor_count = if has_anchors { rng.below(3) } else { 0 }
    sketch = Sketch {
      level,
      is_underlined: level <= 2 and rng.chance(0.4),
      anchors: List.filled_by(anchor_count, _ => rng.below(size)),
      has_pin_above: section > 0 and rng.chance(0.2),
      pin_anchors: if has_anchors { (rng.below(2), rng.below(2)) } else { (0, 0) },
      has_stale_reminder: rng.chance(0.3),
      uses: List.filled_by(use_count, _ => rng.below(size)),
      repeated: if section > 0 and rng.chance(0.4) { rng.below(section) } else { none },
      blank_lines_below: rng.below(2),
    }

    if section > 0 and (sketch.is_underlined or sketch.has_pin_above) {
      sketches[section - 1].blank_lines_below += 1
    }

    sketches.push(sketch)
  }

  sketches
}

// `later` has the sections that come after this one.
fn Sketch.title(self, section: Int, later: [Size]) -> Text {
  term = @repeated else return "S{section}"
  mark = if later.has(term) { "__" } else { "**" }
  "S{section} {mark}t{term}{mark}"
}

fn Sketch.write(self, section: Int, later: [Size], level: Int, reminders: [Text]) -> Text {
  var text = @anchors.map(term => "<a id='t{term}'></a>\n").join("\n")
  if text != "" and (@is_underlined or @has_pin_above) { text.add("\n") }
  if @has_pin_above {
    anchor = "<a id='p{section}'></a>\n"
    text.add("{anchor.repeat(@pin_anchors.0)}<!-- pinned -->\n")
    if not @is_underlined { text.add(anchor.repeat(@pin_anchors.1)) }
  }

  title = @title(section, later)
  underline = if level == 1 { "===" } else { "---" }
  text.add(if @is_underlined { "{title}\n{underline}\n" } else { "{"#".repeat(level)} {title}\n" })
  if not reminders.is_empty() {
    text.add("> Explained later: {reminders.join("; ")}. <!-- reminder -->\n\n")
  }

  text.add("**t{section}** {@uses.map(term => "t{term}").join(" ")}\n")
  text + "\n".repeat(@blank_lines_below)
}

// Writes the new book from the sketches, without the reader's lines or the old module's answers.
fn plain_book(sketches: [Sketch], order: [Size]) -> Text {
  parents = order.map(section => {
    sketches[..section].find_last_where(above => above.level < sketches[section].level)
  })

  var text = ""
  for place, section in order {
    sketch = sketches[section]
    var level = sketch.level, reminders = List<Text>()
    for earlier in 0..place {
      if parents[earlier] == parents[place] { level = min(level, sketches[order[earlier]].level) }
    }

    for term in [sketch.repeated else section] + sketch.uses {
      at = order.find(term) else panic("a section was lost")
      title = sketches[term].title(term, order[at + 1..])
      if at > place { reminders.push_unique("t{term} (see {title})") }
    }

    text.add(sketch.write(section, order[place + 1..], level, reminders))
    meets_stranger = order.get(place + 1) is some(next) and next != section + 1
    if meets_stranger and sketch.blank_lines_below == 0 { text.add("\n") }
  }

  text
}

// Rules 8 to 10.
test "the whole book is what a plain writer gives, and stays so" (seed: u64) {
  var rng = random.new(seed), source = ""
  sketches = random_sketches(edit rng, has_anchors: each(false, true))
  for section, sketch in sketches {
    stale: List<Text> = if sketch.has_stale_reminder { ["**t0** (see t1)"] } else { [] }
    source.add(sketch.write(section, [], sketch.level, stale))
  }

  ending = ["\n", "\r\n", "\r"][rng.below(3)]
  expected =
    plain_book(sketches, plan_for(markdown.parse(source)).order.sections).replace("\n", ending)
  expect rewritten(source.replace("\n", ending)) == expected
  expect rewritten(expected) == expected
}

const diagram = "<pre>\n## t3\n> Explained later: a <!-- reminder -->\n\noar\n---\n</pre>"

// Lines that are read differently according to their neighbors.
const odd_lines: List<Text> = [
  "# a",
  "# b ship",
  "## c port",
  "  ### d oar",
  "<!-- e -->## **oar**",
  "",
  "",
  "===",
  "---",
  "**ship**",
  "**port** ship",
  "  **ships** oar",
  "`**port**`",
  "- port",
  "> oar",
  "    ship",
  "`",
  "[ship",
  "port](oar)",
  "```\nship\n```",
  "<!-- pinned -->",
  "<!--\n# f\n-->",
  "</p>",
  diagram,
  "g: h",
  "> Explained later: ship (see a). <!-- reminder -->",
]

// The lines that aren't blank or reminders, without the marks that may change.
fn own_lines(text: Str) -> List<Text> {
  text.lines()
    .filter(line => not line.is_blank() and not line.contains("Explained"))
    .map(line => line.replace("#", "").replace("=", "-").replace("_", "*"))
    .sorted()
}

// The lines from each anchor to a heading with hashes, past anchors, blank lines and reminders.
fn anchored_headings(text: Str) -> List<Text> {
  lines = text.lines().filter(line => not line.contains("Explained"))
  var found = List<Text>()
  for at, line in lines {
    if not line.starts_with("<a ") { continue }
    size =
      lines[at..].find_where(below => below != "" and not below.starts_with("<a ")) else continue
    if lines[at + size].starts_with("#") {
      found.push(lines[at..at + size + 1].join("\n").replace("#", ""))
    }
  }

  found
}

test "any book that isn't refused keeps its lines and its score, and stays so" (seed: u64) {
  has_anchors = each(false, true)
  var rng = random.new(seed), source = ""
  for part in 0..4 {
    for line in 0..rng.below(6) {
      if has_anchors and rng.chance(0.4) { source.add("<a id='r{part}-{line}'></a>\n") }
      source.add("{odd_lines[rng.below(odd_lines.size)]}\n")
    }

    // Each part needs the next, so that they have reason to move.
    source.add("**t{part}** t{part + 1} t{part + 1}\n")
    if has_anchors {
      source.add("<a id='r{part}'></a>\n{"\n".repeat(rng.below(2))}")
    }

    source.add("{odd_lines[rng.below(3)]}\n")
  }

  plan = plan_for(markdown.parse(source))
  book = rewritten(source) catch Refusal(_) {
    expect plan.order.sections != plan.survey.book.written_order()
    return
  }

  expect own_lines(book) == own_lines(source)
  expect anchored_headings(book).sorted() == anchored_headings(source).sorted()  // Rule 12.
  expect book.count(diagram) == source.count(diagram)                            // Rule 14.
  expect plan_for(markdown.parse(book)).score == plan.score
  expect rewritten(book) == book
}
