// Follows Markdown's paragraphs, lists, block quotes and indented code from line to line.
import ../outline { Level }
import ../reminders { is_reminder }
import ./fences { Fence, opening_fence }
import ./headings { parse_heading, underline_level }
import ./links
import ./pre { opens_pre }
import ./prefixes {
  begins_list_item, digits, has_code_indent, has_indent, has_list_marker, min_code_indent, unquote,
}

const min_item_indent = 2
const tab_width = 4
const min_rule_size = 3

// Whether the line is a horizontal rule, such as "***" or "- - -".
fn is_rule(line: Str) -> Bool {
  some(mark) = line.trim_start().get(0) else return false
  mark is '-' | '*' | '_'
    and not has_code_indent(line)
    and line.bytes.all(byte => byte == mark or byte.is_space())
    and line.bytes.count(byte => byte == mark) >= min_rule_size
}

fn without_leading_comments(line: Str) -> Str {
  var text: Str = line
  while text.trim_start().starts_with("<!--") { text = text.cut_text("-->").1 else return "" }
  text
}

// Whether the text begins with a table's row, a closing HTML tag or a link's definition.
fn begins_other_markup(text: Str) -> Bool {
  text.starts_with("|") or text.starts_with("</") or links.begins_with_definition(text)
}

pub fn is_prose(line: Str) -> Bool {
  text = unquote(line).text
  not text.is_blank() and parse_heading(text) is none and opening_fence(text) is none
}

// Whether a paragraph could hold this line, which is without the marks of its lists and quotes.
fn is_paragraph_text(line: Str) -> Bool {
  text = without_leading_comments(line)
  is_prose(text) and not is_rule(text) and not begins_other_markup(text.trim_start())
}

fn expand_tabs(line: Str) -> Text {
  var expanded = ""
  for index, piece in line.split('\t').list() {
    if index > 0 {
      expanded.add(" ".repeat(tab_width - expanded.size % tab_width))
    }

    expanded.add(piece)
  }

  expanded
}

// A list item goes on for as long as the lines are indented as far as its text.
type Container = quote | item(indent: Size)

// Returns what's inside the container on this line, or none if the line isn't in it.
fn Container.inside(self, line: Str) -> Str? {
  match self {
    :quote if has_code_indent(line) => none
    :quote => (try line.trim_start().strip_prefix(">")).trim_prefix(" ")
    :item(_) if line.is_blank() => ""
    :item(indent) => if has_indent(line, indent) { line[indent..] } else { none }
  }
}

// Returns the quote or the list item that this line begins, and what's inside it. Only an item that
// could begin a list, and isn't empty, may interrupt a paragraph.
fn opening_container(line: Str, interrupts: Bool) -> (Container, Str)? {
  if Container.quote.inside(line) is some(inside) { return (:quote, inside) }
  if has_code_indent(line) or not begins_list_item(line) { return none }

  text = line.trim_start()
  number = text[..text.skip(0, digits)]
  after = text[number.size + 1..]
  if interrupts and (after.is_blank() or number is not "" | "1") { return none }

  marker_end = line.size - after.size
  if after.is_blank() { return (:item(marker_end + 1), "") }

  // Beyond one space and a code indent, the spaces belong to code in the item.
  spaces = after.skip(0, " ")
  gap = if spaces > min_code_indent { 1 } else { spaces }
  (:item(marker_end + gap), after[gap..])
}

// What's still open after the lines so far.
pub type Flow {
  // The lists and quotes as Markdown has them, from the outside in. Go by these in any new rule.
  containers: List<Container> = [],
  pub readonly has_paragraph: Bool = false,
  // Whether the line just passed is indented code, whether or not it's in a list.
  pub readonly is_in_indented_code: Bool = false,
  // A looser idea of a list, which only `is_code_outside_lists` and `margin` go by. It begins at
  // anything that looks like a marker, even in "* * *", and goes on through any indent at all. So
  // it can't be worked out from `containers`.
  is_under_list_marker: Bool = false,
}

pub fn Flow.new() -> Flow { Flow {} }

// Only a paragraph outside every list and quote can become a heading.
pub fn Flow.is_in_outer_paragraph(self) -> Bool { @has_paragraph and @containers.is_empty() }

// Returns the level of the heading that this line would underline, if it came next.
pub fn Flow.underline(self, line: Str) -> Level? {
  if @is_in_outer_paragraph() { underline_level(line) } else { none }
}

// `text` covers headings with hashes too, since those aren't known until their comments are gone.
pub type BlockKind = fenced(Fence) | pre | underline(Level) | text

// The kind of block that this line would begin, if it came next.
pub fn Flow.block_kind(self, line: Str) -> BlockKind {
  if opening_fence(line) is some(fence) { return :fenced(fence) }
  if opens_pre(line) { return :pre }
  if @underline(line) is some(level) { :underline(level) } else { :text }
}

// Moves past a line. Of a code block it needs only the first.
pub fn Flow.pass(edit self, line: Str) {
  expanded = expand_tabs(line)
  var rest: Str = expanded, depth = 0
  for container in @containers {
    rest = container.inside(rest) else break
    depth += 1
  }

  interrupts = @has_paragraph and depth == @containers.size
  if is_rule(rest) or (interrupts and underline_level(rest) is not none) { rest = "" }

  var opened = List<Container>()
  while opening_container(rest, interrupts and opened.is_empty()) is some((container, inside)) {
    opened.push(container)
    rest = inside
  }

  // A paragraph goes on in its list or quote even on a line that lacks the indent or the mark.
  may_go_on = @has_paragraph and opened.is_empty()
  @is_in_indented_code = has_code_indent(rest) and not may_go_on
  is_text = is_paragraph_text(rest) and not opens_pre(line)
  if is_text and may_go_on { return }

  @containers.truncate(depth)
  @containers.append(opened)
  @has_paragraph = is_text and not has_code_indent(rest)
}

// Returns the level of the underline that ends the open paragraph, if these lines come next.
pub fn Flow.underline_ahead(self, lines: [Str]) -> Level? {
  var flow = copy self
  for line in lines {
    if not flow.is_in_outer_paragraph() { break }
    if flow.underline(line) is some(level) { return level }
    if not is_reminder(line) { flow.pass(line) }
  }

  none
}

// Call this with the first line of a paragraph, a heading or a fenced or <pre> block, before that
// line is passed. `pass` leaves `is_under_list_marker` alone.
pub fn Flow.note_list_marker(edit self, line: Str) {
  // An indent before a quote's marks continues only a list that's outside the quote.
  is_list_outermost = @containers.first() is some(:item(_))
  is_indented = (is_list_outermost and has_indent(line, 1)) or has_indent(unquote(line).text, 1)
  @is_under_list_marker = has_list_marker(line) or (@is_under_list_marker and is_indented)
}

// Whether a block that begins with this line is code as far as links go. Anchors and bold go by
// `is_in_indented_code` instead. So in a list item's code, an anchor's words count as uses, and a
// link's address doesn't.
pub fn Flow.is_code_outside_lists(self, line: Str) -> Bool {
  not @is_under_list_marker and (has_code_indent(line) or has_code_indent(unquote(line).text))
}

// The least indent of the list item or indented block that this line is in, or 0 outside them.
pub fn Flow.margin(self, line: Str) -> Size {
  continues_item = @is_under_list_marker and has_indent(line, min_item_indent)
  if continues_item or begins_list_item(line) { return min_item_indent }
  if has_code_indent(line) { min_code_indent } else { 0 }
}
