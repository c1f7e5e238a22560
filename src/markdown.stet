// Splits a rulebook in Markdown into its sections.
import ./rulebook { Rulebook, Section }

const max_heading_level = 6
const max_heading_indent = 3
const min_fence_size = 3

// Either of these would hide all the headings after it, and so lose their sections.
pub type Unclosed = comment(line_number: Int) | code_block(line_number: Int)

pub Unclosed is Shown {
  fn text(self) -> LogLine {
    match self {
      :comment(line_number) => "line {line_number}: this comment is never closed"
      :code_block(line_number) => "line {line_number}: this code block is never closed"
    }
  }
}

data Heading { level: Size, title: Str }

fn parse_heading(line: Str) -> Heading? {
  text = line.trim_start()
  indent = line[..line.size - text.size]
  level = text.skip(0, "#")
  if indent.size > max_heading_indent or indent.has('\t') { return none }
  if not 1 <= level <= max_heading_level { return none }
  if text.get(level) is some(next) and not next.is_space() { return none }

  // A heading may end in hashes too, as "## Ships ##" does.
  title = text[level..].trim()
  (start, last_word) = title.cut_last(' ')
  has_closing_hashes = last_word is some(word) and word.bytes.all(byte => byte == '#')
  Heading { level, title: if has_closing_hashes { start.trim() } else { title } }
}

// Returns the run of backticks or tildes with which this line opens a code block.
fn opening_fence(line: Str) -> Str? {
  text = line.trim_start()
  size = max(text.skip(0, "`"), text.skip(0, "~"))
  if size >= min_fence_size and not text[size..].has('`') { text[..size] } else { none }
}

fn closes_fence(line: Str, fence: Str) -> Bool {
  text = line.trim()
  text.starts_with(fence) and text.bytes.all(byte => byte == fence[0])
}

// Returns where the first comment begins, passing over any that's quoted in backticks.
fn find_comment(line: Str) -> Size? {
  var at = 0
  while at < line.size {
    if line.bytes[at..].starts_with("<!--") { return at }
    if line[at] == '`' and line.bytes[at + 1..].find('`') is some(quoted) { at += quoted + 1 }
    at += 1
  }

  none
}

// A line without its comments, and whether one of those was a pin.
data VisibleLine { text: Text = "", has_pin: Bool = false }

type Reader { lines: List<Str>, line_number: Size = 0 }

fn Reader.next_line(edit self) -> Str? {
  line = try @lines.get(@line_number)
  @line_number += 1
  line
}

// Reads on to the closing fence, and returns what's before it.
fn Reader.read_code_block(edit self, fence: Str) -> Text {
  opened_at = @line_number
  var code = ""
  loop {
    line = @next_line() else fail Unclosed.code_block(opened_at)
    if closes_fence(line, fence) { return code }
    code.add("{line}\n")
  }
}

// Removes the comments from the line just read, and reads on if one of them continues past it.
fn Reader.strip_comments(edit self, line: Str) -> VisibleLine {
  var visible = VisibleLine {}, rest: Str = line
  while find_comment(rest) is some(start) {
    opened_at = @line_number
    visible.text.add(rest[..start])
    rest = rest[start..]
    var comment = ""
    while not rest.contains("-->") {
      comment.add("{rest}\n")
      rest = @next_line() else fail Unclosed.comment(opened_at)
    }

    (inside, after) = rest.cut_text("-->")
    comment.add(inside)
    if comment.trim_prefix("<!--").trim().equals_no_case_ascii("pinned") { visible.has_pin = true }
    rest = after else panic("the loop above found the comment's end")
  }

  visible.text.add(rest)
  visible
}

// A section that the next heading may belong to.
data OpenSection { level: Size, index: Size }

type Outline { sections: List<Section> = [], open: List<OpenSection> = [] }

fn Outline.add_heading(edit self, heading: Heading) {
  @open.retain(section => section.level < heading.level)
  parent = @open.last()?.index
  @open.push(OpenSection { level: heading.level, index: @sections.size })
  @sections.push(Section { title: heading.title, parent })
}

fn Outline.add_text(edit self, text: Str) {
  if edit @sections.last() is some(section) {
    section.body.add("{text}\n")
  } else if not text.is_blank() {
    // With no heading of its own, the opening text would join any section that was put before it.
    @sections.push(Section { title: none, is_pinned: true, body: "{text}\n" })
  }
}

fn Outline.pin_current_section(edit self) {
  if edit @sections.last() is some(section) { section.is_pinned = true }
}

pub fn parse(source: Str) -> Rulebook {
  var reader = Reader { lines: source.trim_prefix("\u{feff}").lines() }, outline = Outline {}
  while reader.next_line() is some(line) {
    if opening_fence(line) is some(fence) {
      outline.add_text(reader.read_code_block(fence))
      continue
    }

    visible = reader.strip_comments(line)
    match parse_heading(visible.text) {
      some(heading) => outline.add_heading(heading)
      none => outline.add_text(visible.text)
    }

    if visible.has_pin { outline.pin_current_section() }
  }

  Rulebook { sections: outline.sections }
}
