// Finds where a comment ends, and tells whether it's a pin, or was left open by mistake.
import unicode
import ../lines { Position }
import ../words { is_in_word }
import ./flow { Flow }
import ./headings { parse_heading }
import ./hidden_headings { ends_in_title, hides_heading }
import ./margins { Margin }
import ./prefixes { has_code_indent }

// `start` is at its "<!--", and `end` is just past its "-->". `text` leaves out only the latter.
pub data Comment { start: Position, end: Position, text: Text }

// `comment` may be given with or without its "<!--".
pub fn is_pin(comment: Str) -> Bool {
  text = unicode.trim_where(comment.trim_prefix("<!--"), char => char == '-' or char.is_space())
  (first_word, _) = unicode.split_prefix_where(text, is_in_word)
  first_word.equals_no_case_ascii("pinned")
}

pub fn is_one_comment(text: Str) -> Bool {
  (comment, after) = text.trim().cut_text("-->")
  comment.starts_with("<!--") and after == ""
}

// Whether a comment that's open before these lines stays open until the last of them. If one closes
// sooner, another opens on that line.
pub spec fn is_held_open(lines: [Str], from: Int, end: Int) -> Bool {
  end == from
    or (lines.get(end - 1) is some(last)
      and last.contains("-->")
      and every at in from..end - 1 { may_leave_comment_open(lines, at) })
}

pub spec fn may_leave_comment_open(lines: [Str], at: Int) -> Bool {
  lines.get(at) is some(line) and (line.contains("<!--") or not line.contains("-->"))
}

// Returns the comment that opens at `start`, or none if it was left open. `opener` is the first
// line of its block, which is an earlier one if the comment follows another that wrapped. `flow` is
// as it was above that line.
pub fn read(lines: [Str], start: Position, opener: Str, flow: Flow) -> Comment? {
  claim if result is some(comment) {
    start.line <= comment.end.line and is_held_open(lines, start.line + 1, comment.end.line + 1)
  }

  comment = try read_to_arrow(lines, start)
  if comment.is_left_open(lines, opener, flow) { none } else { comment }
}

fn read_to_arrow(lines: [Str], start: Position) -> Comment? {
  var text = ""
  for line in start.line..lines.size {
    (inside, after) = lines[line][if line == start.line { start.byte } else { 0 }..].cut_text("-->")
    text.add(inside)
    if after is some(rest) {
      return Comment { start, end: Position { line, byte: lines[line].size - rest.size }, text }
    }

    text.push('\n')
  }

  none
}

// These are all the signs that the "-->" which a comment reaches isn't its own.
fn Comment.is_left_open(self, lines: [Str], opener: Str, flow: Flow) -> Bool {
  if @swallows_pin() { return true }
  if @end.line == @start.line { return false }

  // A comment at the left margin may hold another "<!--", so long as it hides no heading.
  (not opener.starts_with("<!--") and @meets_later_comment())
    or @joins_headings(lines, opener)
    or (has_code_indent(opener) and @leaves_block(lines, flow.margin(opener)))
    or (not @may_hide_headings(lines) and hides_heading(lines, @start.line, @end.line, flow))
}

fn Comment.later_lines(self, lines: [Str]) -> [Str] { lines[@start.line + 1..@end.line + 1] }

fn Comment.swallows_pin(self) -> Bool {
  @text.trim_prefix("<!--").cut_text("<!--").1 is some(inner)
    and inner.split_text("<!--").any(is_pin)
}

fn Comment.meets_later_comment(self) -> Bool {
  @text.cut('\n').1 is some(later) and later.contains("<!--")
}

// Whether it opens in one heading and reaches another.
fn Comment.joins_headings(self, lines: [Str], opener: Str) -> Bool {
  @later_lines(lines).any(line => parse_heading(line) is not none)
    and parse_heading(opener) is not none
}

// Whether it reaches any of a heading outside the block that has this margin.
fn Comment.leaves_block(self, lines: [Str], margin_width: Size) -> Bool {
  var margin = Margin(margin_width)
  for line in @later_lines(lines) {
    if margin.is_heading_outside(line) { return true }
    margin.pass(line)
  }

  ends_in_title(lines, @end.line, margin.outside)
}

// Whether this is the kind of comment that an author writes to hide a section.
fn Comment.may_hide_headings(self, lines: [Str]) -> Bool {
  lines[@start.line][..@start.byte].is_blank()
    and not @text.trim_prefix("<!--").contains("<!--")
    and not is_pin(@text)
}
