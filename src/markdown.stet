// Splits a rulebook in Markdown into its sections.
import ./links
import ./rulebook { Rulebook, Section }

const max_heading_level = 6
const max_heading_indent = 3
const min_fence_size = 3
const min_code_indent = 4
const digits = ascii_set("0123456789")

// Either of these would hide all the headings after it, and so lose their sections.
pub type Unclosed = comment(line_number: Int) | code_block(line_number: Int)

pub Unclosed is Shown {
  fn text(self) -> LogLine {
    match self {
      :comment(line_number) => "line {line_number}: this comment is never closed"
      :code_block(line_number) => "line {line_number}: this code block is never closed"
    }
  }
}

data Heading { level: Size, title: Str }

fn parse_heading(line: Str) -> Heading? {
  text = line.trim_start()
  indent = line[..line.size - text.size]
  level = text.skip(0, "#")
  if indent.size > max_heading_indent or indent.has('\t') { return none }
  if not 1 <= level <= max_heading_level { return none }
  if text.get(level) is some(next) and not next.is_space() { return none }

  // A heading may end in hashes too, as "## Ships ##" does.
  title = text[level..].trim()
  (start, last_word) = title.cut_last(' ')
  has_closing_hashes = last_word is some(word) and word.bytes.all(byte => byte == '#')
  Heading { level, title: if has_closing_hashes { start.trim() } else { title } }
}

// Returns the run of backticks or tildes with which this line opens a code block.
fn opening_fence(line: Str) -> Str? {
  text = line.trim_start()
  size = max(text.skip(0, "`"), text.skip(0, "~"))
  if size >= min_fence_size and not text[size..].has('`') { text[..size] } else { none }
}

fn closes_fence(line: Str, fence: Str) -> Bool {
  text = line.trim()
  text.starts_with(fence) and text.bytes.all(byte => byte == fence[0])
}

fn has_code_indent(line: Str) -> Bool {
  spaces = line.skip(0, " ")
  spaces >= min_code_indent or line.get(spaces) == '\t'
}

fn begins_list_item(line: Str) -> Bool {
  marker = line.words().first() else return false
  number_size = marker.skip(0, digits)
  if number_size > 0 { marker[number_size..] is "." | ")" } else { marker is "-" | "*" | "+" }
}

// A line without its comments, and whether one of those was a pin.
data VisibleLine { text: Text = "", has_pin: Bool = false }

type Reader { lines: List<Str>, line_number: Size = 0, open_brackets: Size = 0 }

fn Reader.next_line(edit self) -> Str? {
  line = try @lines.get(@line_number)
  @line_number += 1
  line
}

// Reads on to the closing fence, and returns what's before it.
fn Reader.read_code_block(edit self, fence: Str) -> Text {
  opened_at = @line_number
  var code = ""
  loop {
    line = @next_line() else fail Unclosed.code_block(opened_at)
    if closes_fence(line, fence) { return code }
    code.add("{line}\n")
  }
}

// Returns where the first comment begins, passing over any that's quoted in backticks or is part of
// a link's address. It counts the square brackets on the way, since a link's text may wrap.
fn Reader.find_comment(edit self, line: Str, address_sizes: [Size?]) -> Size? {
  var at = 0
  while at < line.size {
    match line[at] {
      '<' if line.bytes[at..].starts_with("<!--") => return at
      '`' if line.bytes[at + 1..].find('`') is some(quoted) => at += quoted + 1
      '\\' if line.get(at + 1) is some('\\' | '[' | ']') => at += 1
      '[' => @open_brackets += 1
      ']' if @open_brackets > 0 => {
        @open_brackets -= 1
        if address_sizes.get(at + 1) is some(some(size)) { at += size }
      }
      else => {}
    }

    at += 1
  }

  none
}

// Removes the comments from the line just read, and reads on if one of them continues past it.
fn Reader.strip_comments(edit self, line: Str) -> VisibleLine {
  var visible = VisibleLine {}, rest: Str = line
  var address_sizes = links.address_sizes(line)
  while @find_comment(rest, address_sizes.last_items(rest.size)) is some(start) {
    opened_at = @line_number
    visible.text.add(rest[..start])
    rest = rest[start..]
    var comment = ""
    while not rest.contains("-->") {
      comment.add("{rest}\n")
      rest = @next_line() else fail Unclosed.comment(opened_at)
      address_sizes = links.address_sizes(rest)
    }

    (inside, after) = rest.cut_text("-->")
    comment.add(inside)
    if comment.trim_prefix("<!--").trim().equals_no_case_ascii("pinned") { visible.has_pin = true }
    rest = after else panic("the loop above found the comment's end")

    // Brackets that a comment had kept apart mustn't become a link.
    if visible.text.ends_with("]") and rest.starts_with("(") { visible.text.add(" ") }
  }

  visible.text.add(rest)
  visible
}

// A section that the next heading may belong to.
data OpenSection { level: Size, index: Size }

type Outline {
  sections: List<Section> = [],
  open: List<OpenSection> = [],
  // This many bytes at the end of the last section are a paragraph whose links are yet to be read.
  paragraph_size: Size = 0,
  // In a list, an indented paragraph continues an item, and isn't code.
  is_in_list: Bool = false,
}

// Links are read a paragraph at a time, because their text may wrap, and so may code.
fn Outline.end_paragraph(edit self) {
  edit section = @sections.last() else return
  start = section.body.size - @paragraph_size
  text = links.visible_text(section.body[start..])
  section.body.truncate(start)
  section.body.add(text)
  @paragraph_size = 0
}

fn Outline.add_heading(edit self, heading: Heading) {
  @end_paragraph()
  @is_in_list = false
  @open.retain(section => section.level < heading.level)
  parent = @open.last()?.index
  @open.push(OpenSection { level: heading.level, index: @sections.size })
  @sections.push(Section { title: heading.title, parent })
}

fn Outline.add_text(edit self, text: Str) {
  if edit @sections.last() is some(section) {
    section.body.add("{text}\n")
  } else if not text.is_blank() {
    // With no heading of its own, the opening text would join any section that was put before it.
    @sections.push(Section { title: none, is_pinned: true, body: "{text}\n" })
  }
}

// Adds a line that's neither a heading nor fenced code.
fn Outline.add_line(edit self, text: Str, is_indented: Bool) {
  is_code = is_indented and @paragraph_size == 0 and not @is_in_list
  if is_code or text.is_blank() {
    @end_paragraph()
    @add_text(text)
    return
  }

  if begins_list_item(text) {
    @end_paragraph()
    @is_in_list = true
  } else if @paragraph_size == 0 and not text[0].is_space() {
    @is_in_list = false
  }

  @add_text(text)
  @paragraph_size += text.size + "\n".size
}

fn Outline.pin_current_section(edit self) {
  if edit @sections.last() is some(section) { section.is_pinned = true }
}

pub fn parse(source: Str) -> Rulebook {
  var reader = Reader { lines: source.trim_prefix("\u{feff}").lines() }, outline = Outline {}
  while reader.next_line() is some(line) {
    if opening_fence(line) is some(fence) {
      outline.end_paragraph()
      outline.add_text(reader.read_code_block(fence))
      continue
    }

    if outline.paragraph_size == 0 { reader.open_brackets = 0 }
    visible = reader.strip_comments(line)
    match parse_heading(visible.text) {
      some(heading) => outline.add_heading(heading)
      none => outline.add_line(visible.text, has_code_indent(line))
    }

    if visible.has_pin { outline.pin_current_section() }
  }

  outline.end_paragraph()
  Rulebook { sections: outline.sections }
}
