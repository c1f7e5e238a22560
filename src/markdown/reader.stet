// Reads a rulebook's lines a block at a time, and passes over its old reminders.
import ../lines { Position }
import ../outline { Block, Content, Heading, Level }
import ../reminders { are_reminders, is_reminder }
import ./anchors { is_anchor_line }
import ./comments { is_held_open, is_one_comment, is_pin, may_leave_comment_open }
import ./fences { Fence, is_first_closer, opening_fence }
import ./flow { Flow }
import ./headings { has_hashes, parse_heading, underline_level }
import ./paragraphs { Paragraph }
import ./pre { after_pre, find_pre_closer, is_first_pre_closer, opens_pre }
import ./prefixes { unquote }
import ./visible { Seen, Span, VisibleLine, asterisks_in_code }

// Either of these would hide all the headings after it, and so lose their sections.
pub type Unclosed = comment(line_number: Int) | code_block(line_number: Int)

pub fn Unclosed.line_number(self) -> Int {
  match self {
    :comment(line_number) | :code_block(line_number) => line_number
  }
}

pub Unclosed is Shown {
  fn text(self) -> LogLine {
    match self {
      :comment(line_number) => "line {line_number}: this comment is never closed"
      :code_block(line_number) => "line {line_number}: this code block is never closed"
    }
  }
}

// The lines that a block was read from.
pub data Origin {
  start: Size,
  end: Size,
  // Where each asterisk that the block shows was written, or none for one in code.
  asterisks: List<Position?>,
}

// A block, and the asterisks that its origin will have.
data Found { block: Block, asterisks: List<Position?> = [] }

pub type Reader {
  pub readonly lines: List<Str>,
  // How many lines have been read. That's the last one's number, and the next one's index.
  pub readonly line_number: Size,
  // This passes a block's text only once its comments have been read.
  flow: Flow = Flow(),
  // The latest paragraph, which was masked ahead. A line that's past it begins another.
  paragraph: Paragraph = Paragraph.empty(),
  // Whether the last block was a blank line, anchor lines aside.
  is_below_blank: Bool = false,
  // Whether only blank lines have come since the last heading, or since the book began.
  is_at_top: Bool = true,
}

pub spec fn Reader.is_at_reminder(self) -> Bool {
  @lines.get(@line_number) is some(next) and is_reminder(next)
}

// `top` is the first line below any front matter.
pub fn Reader.new(lines: [Str], top: Size) -> Reader {
  claim result.lines == lines
  claim are_reminders(lines, top, result.line_number) and not result.is_at_reminder()

  Reader { lines, line_number: reminders.skip(lines, top, is_at_top: true) }
}

pub fn Reader.is_at_end(self) -> Bool { @line_number >= @lines.size }

// Whether a block may stand for the lines in `start..end`. It takes several lines only to reach the
// end of its code block or its comment.
pub spec fn is_reading_of(block: Block, lines: [Str], start: Int, end: Int) -> Bool {
  if not 0 <= start < end <= lines.size { return false }

  line = lines[start]
  if block.heading is not none and block.role is not :other { return false }
  if block.role is :underline(level) and underline_level(line) != level { return false }

  if opening_fence(line) is some(fence) {
    block.heading is none
      and not block.has_pin
      and is_first_closer(lines, fence, start + 1, end - 1)
  } else if opens_pre(line) {
    is_pre_block(block, lines, start, end)
  } else if line.contains("<!--") {
    is_held_open(lines, start + 1, end) and every level in 1..=6 {
      if has_hashes(line, level) { block.heading?.level == level }
    }
  } else {
    end == start + 1 and block.heading == parse_heading(line) and not block.has_pin
  }
}

// Reads the next block, and passes over any old reminders below it.
pub fn Reader.next_block(edit self) -> (Block, Origin) {
  require not @is_at_end()
  claim @lines == old @lines
  claim if succeeds {
    (block, origin) = result
    origin.start == old @line_number
      and is_reading_of(block, @lines, origin.start, origin.end)
      and are_reminders(@lines, origin.end, @line_number)
      and not @is_at_reminder()
  }

  start = @line_number
  @line_number += 1
  Found { block, asterisks } = @read_block(@lines[start])
  origin = Origin { start, end: @line_number, asterisks }

  ends_heading = block.heading is not none or block.role is :underline(_)
  @is_at_top = ends_heading or (@is_at_top and block.content is :blank_line)
  @is_below_blank =
    block.content is :blank_line or (@is_below_blank and block.content is :anchor_line)

  // A paragraph is masked before its comments are known, so it can run on past a heading.
  if ends_heading { @paragraph = Paragraph.empty() }

  @line_number = reminders.skip(@lines, @line_number, @is_at_top)
  (block, origin)
}

// Reads the block that begins with `line`, which is the line just read.
fn Reader.read_block(edit self, line: Str) -> Found {
  proved require @lines.get(@line_number - 1) == line
  claim @lines == old @lines
  claim if succeeds {
    is_reading_of(result.block, @lines, old @line_number - 1, @line_number)
  }

  match @flow.block_kind(line) {
    :fenced(fence) => @read_fenced_block(line, fence)
    :pre => @read_pre_block(line)
    :underline(level) => @read_underline(level)
    :text => @read_text(line)
  }
}

// Reads on from `opener`, the line just read, to the closing fence.
fn Reader.read_fenced_block(edit self, opener: Str, fence: Fence) -> Found {
  claim @lines == old @lines
  claim if succeeds {
    is_first_closer(@lines, fence, old @line_number, @line_number - 1)
  }

  from = @line_number
  @flow.note_list_marker(opener)
  closer = fences.find_closer(@lines, from, fence, @flow.margin(opener))
    else fail Unclosed.code_block(@line_number)
  @line_number = closer + 1
  @flow.pass(opener)

  code = fences.code_in(@lines[from..closer], fence)
  block = Block { text: "\n{code}\n", content: if code.is_blank() { :empty } else { :text } }
  Found { block, asterisks: asterisks_in_code(code) }
}

// The block runs whole to its first closing tag. Only a comment on that line can pin it, or take it
// further.
spec fn is_pre_block(block: Block, lines: [Str], start: Int, end: Int) -> Bool {
  block.heading is none and block.role is :other and any last in start..end {
    is_first_pre_closer(lines, start, last)
      and is_held_open(lines, last + 1, end)
      and (lines[last].contains("<!--") or (end == last + 1 and not block.has_pin))
  }
}

// Reads the block that `opener`, the line just read, begins. The rest of its last line is ordinary
// text, though no part of a paragraph.
fn Reader.read_pre_block(edit self, opener: Str) -> Found {
  claim @lines == old @lines
  claim if succeeds {
    is_pre_block(result.block, @lines, old @line_number - 1, @line_number)
  }

  start = @line_number - 1
  last = find_pre_closer(@lines, start) else fail Unclosed.code_block(@line_number)
  @flow.note_list_marker(opener)
  @flow.pass(opener)
  @line_number = last + 1

  rest = after_pre(@lines[last]) else panic("that line has the closing tag")
  code = @lines[start..last + 1].join("\n").trim_suffix(rest)
  @paragraph = Paragraph.of_line(last, rest, may_have_links: true)
  after = @strip_comments(rest)
  prose = after.as_prose()
  block = Block { text: "\n{code}\n\n{prose.text}\n", has_pin: after.has_pin }
  Found { block, asterisks: asterisks_in_code(code) + prose.asterisks }
}

fn Reader.read_underline(edit self, level: Level) -> Found {
  // Nothing that was open above a heading goes on below it.
  @flow = Flow()
  Found { block: Block { role: :underline(level) } }
}

// Reads `line`, the line just read, as a heading or a line of a section's text.
fn Reader.read_text(edit self, line: Str) -> Found {
  start = @line_number - 1
  visible = @strip_comments(line)
  match parse_heading(visible.text) {
    some(heading) => @pass_heading(visible, heading)
    none => @pass_body_line(visible, start)
  }
}

fn Reader.pass_heading(edit self, visible: VisibleLine, take heading: Heading) -> Found {
  @flow.pass(visible.text)

  Seen { text, asterisks } = visible.as_prose()
  shown_title = if text == visible.text { none } else { parse_heading(text)?.title }
  Found { block: Block { heading, shown_title, has_pin: visible.has_pin }, asterisks }
}

fn content_of(line: Str, visible: VisibleLine) -> Content {
  if line.is_blank() { return :blank_line }
  if is_anchor_line(line) { return :anchor_line }
  if visible.text.is_blank() { :empty } else { :text }
}

// `visible` is what's left of the lines from `start` to the one just read.
fn Reader.pass_body_line(edit self, visible: VisibleLine, start: Size) -> Found {
  own_lines = @lines[start..@line_number]
  written = own_lines.join(" ")
  @flow.pass(written)
  Seen { text, asterisks } = if @flow.is_in_indented_code {
    visible.as_code()
  } else {
    visible.as_prose()
  }

  // A blank line ends a paragraph even in a comment, so what's above it joins no title below.
  if written.trim_end().ends_with("-->") and own_lines.any(own => own.is_blank()) { @flow.pass("") }

  // A line of anchors adds nothing, not even an ending, which would look like a blank line.
  has_only_anchors = text.is_blank() and visible.has_anchor()
  block = Block {
    text: if has_only_anchors { "" } else { "{text}\n" },
    content: content_of(own_lines[0], visible),
    has_pin: visible.has_pin,
    stands_apart: @is_below_blank and is_one_comment(written),
    role: if @flow.is_in_outer_paragraph() { :paragraph_line(visible.text) } else { :other },
  }

  Found { block, asterisks }
}

// Removes the comments from `line`, which ends the line just read, and reads on if one of them
// continues past it.
fn Reader.strip_comments(edit self, line: Str) -> VisibleLine {
  claim @lines == old @lines and @line_number >= old @line_number
  claim if succeeds and not line.contains("<!--") {
    result.text == line and not result.has_pin and @line_number == old @line_number
  }

  claim if succeeds { is_held_open(@lines, old @line_number, @line_number) }
  claim every level in 1..=6 {
    if succeeds and has_hashes(line, level) { has_hashes(result.text, level) }
  }

  opener = @lines[@line_number - 1]
  var visible = VisibleLine {}, rest: Str = line
  @enter_paragraph(rest)
  while @masked(rest).find_bytes("<!--") is some(start) {
    invariant line.contains("<!--")
      or (rest == line
        and visible.text == ""
        and not visible.has_pin
        and @line_number == old @line_number)

    invariant @line_number == old @line_number
      or (@lines.get(@line_number - 1) is some(last) and last.ends_with(rest))

    visible.text.add(rest[..start])
    visible.spans.push(Span { start: @position(rest), masked: @masked(rest)[..start] })
    rest = rest[start..]
    if not rest.starts_with("<!--") { panic("a mask leaves each byte in its place") }

    prove @line_number == old @line_number or may_leave_comment_open(@lines, @line_number - 1)
    comment =
      comments.read(@lines, @position(rest), opener, @flow) else fail Unclosed.comment(@line_number)
    if is_pin(comment.text) { visible.has_pin = true }
    @line_number = comment.end.line + 1
    rest = @lines[comment.end.line][comment.end.byte..]
    @enter_paragraph(rest)
  }

  visible.text.add(rest)
  visible.spans.push(Span { start: @position(rest), masked: @masked(rest) })
  visible
}

// Begins a paragraph at `rest`, which ends the line just read, unless that line is already in one.
fn Reader.enter_paragraph(edit self, rest: Str) {
  at = @line_number - 1
  if @paragraph.has(at) { return }

  line = @lines[at]
  is_code = rest.size == line.size and @flow.is_code_outside_lists(line)
  if is_code or unquote(line).text.is_blank() {
    @paragraph = Paragraph.of_line(at, rest, may_have_links: false)
  } else {
    @flow.note_list_marker(line)
    @paragraph = Paragraph.read(@lines, at, rest, @flow)
  }
}

fn Reader.masked(self, rest: Str) -> [u8] { @paragraph.mask_of(@line_number - 1, rest) }

// Where `rest`, which ends the line just read, begins.
fn Reader.position(self, rest: Str) -> Position {
  Position { line: @line_number - 1, byte: @lines[@line_number - 1].size - rest.size }
}
