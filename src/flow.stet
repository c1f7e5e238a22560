// Follows Markdown's paragraphs, lists and block quotes, to tell which lines underline a heading.
part of markdown

const tab_width = 4
const min_rule_size = 3

// Whether the line is a horizontal rule, such as "***" or "- - -".
fn is_rule(line: Str) -> Bool {
  some(mark) = line.trim_start().get(0) else return false
  mark is '-' | '*' | '_'
    and not has_code_indent(line)
    and line.bytes.all(byte => byte == mark or byte.is_space())
    and line.bytes.count(byte => byte == mark) >= min_rule_size
}

fn without_leading_comments(line: Str) -> Str {
  var text: Str = line
  while text.trim_start().starts_with("<!--") { text = text.cut_text("-->").1 else return "" }
  text
}

// Whether the text begins with a table's row, a closing HTML tag or a link's definition.
fn begins_other_markup(text: Str) -> Bool {
  text.starts_with("|") or text.starts_with("</") or links.begins_with_definition(text)
}

// Whether a paragraph could hold this line, which is without the marks of its lists and quotes.
fn is_paragraph_text(line: Str) -> Bool {
  text = without_leading_comments(line)
  is_prose(text) and not is_rule(text) and not begins_other_markup(text.trim_start())
}

fn expand_tabs(line: Str) -> Text {
  var expanded = ""
  for index, piece in line.split('\t').list() {
    if index > 0 {
      expanded.add(" ".repeat(tab_width - expanded.size % tab_width))
    }

    expanded.add(piece)
  }

  expanded
}

// A list item goes on for as long as the lines are indented as far as its text.
type Container = quote | item(indent: Size)

// Returns what's inside the container on this line, or none if the line isn't in it.
fn Container.inside(self, line: Str) -> Str? {
  match self {
    :quote if has_code_indent(line) => none
    :quote => (try line.trim_start().strip_prefix(">")).trim_prefix(" ")
    :item(_) if line.is_blank() => ""
    :item(indent) => if has_indent(line, indent) { line[indent..] } else { none }
  }
}

// Returns the quote or the list item that this line begins, and what's inside it. Only an item that
// could begin a list, and isn't empty, may interrupt a paragraph.
fn opening_container(line: Str, interrupts: Bool) -> (Container, Str)? {
  if Container.quote.inside(line) is some(inside) { return (:quote, inside) }
  if has_code_indent(line) or not begins_list_item(line) { return none }

  text = line.trim_start()
  number = text[..text.skip(0, digits)]
  after = text[number.size + 1..]
  if interrupts and (after.is_blank() or number is not "" | "1") { return none }

  marker_end = line.size - after.size
  if after.is_blank() { return (:item(marker_end + 1), "") }

  // Beyond one space and a code indent, the spaces belong to code in the item.
  spaces = after.skip(0, " ")
  gap = if spaces > min_code_indent { 1 } else { spaces }
  (:item(marker_end + gap), after[gap..])
}

// What's still open after the lines so far. The containers are listed from the outside in.
type Flow {
  containers: List<Container> = [],
  has_paragraph: Bool = false,
  is_in_indented_code: Bool = false,
}

// Only a paragraph outside every list and quote can become a heading.
fn Flow.is_in_outer_paragraph(self) -> Bool { @has_paragraph and @containers.is_empty() }

// Returns the level of the heading that this line would underline, if it came next.
fn Flow.underline(self, line: Str) -> Level? {
  if @is_in_outer_paragraph() { underline_level(line) } else { none }
}

// Moves past a line. Of a code block it needs only the first.
fn Flow.pass(edit self, line: Str) {
  expanded = expand_tabs(line)
  var rest: Str = expanded, depth = 0
  for container in @containers {
    rest = container.inside(rest) else break
    depth += 1
  }

  interrupts = @has_paragraph and depth == @containers.size
  if is_rule(rest) or (interrupts and underline_level(rest) is not none) { rest = "" }

  var opened = List<Container>()
  while opening_container(rest, interrupts and opened.is_empty()) is some((container, inside)) {
    opened.push(container)
    rest = inside
  }

  // A paragraph goes on in its list or quote even on a line that lacks the indent or the mark.
  may_go_on = @has_paragraph and opened.is_empty()
  @is_in_indented_code = has_code_indent(rest) and not may_go_on
  is_text = is_paragraph_text(rest) and not opens_pre(line)
  if is_text and may_go_on { return }

  @containers.truncate(depth)
  @containers.append(opened)
  @has_paragraph = is_text and not has_code_indent(rest)
}

// Follows only the paragraphs that begin outside the block that has this margin.
fn Flow.pass_if_outside(edit self, line: Str, margin: Size) {
  if @has_paragraph or not has_indent(line, margin) { @pass(line) }
}

// Returns the level of the underline that ends the open paragraph, if these lines come next.
fn Flow.underline_ahead(self, lines: [Str]) -> Level? {
  var flow = copy self
  for line in lines {
    if not flow.is_in_outer_paragraph() { break }
    if flow.underline(line) is some(level) { return level }
    if not is_reminder(line) { flow.pass(line) }
  }

  none
}
