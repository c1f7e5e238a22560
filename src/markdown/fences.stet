// Code blocks between fences of backticks or tildes.
import ./margins { Margin }
import ./prefixes { Quoted, has_code_indent, unquote, without_list_markers }

const min_fence_size = 3

// `marks` is a run of backticks or tildes, and `indent` counts the bytes before it in its quote.
pub data Fence { marks: Str, indent: Size, quote_depth: Int }

// Returns the fence with which this line opens a code block, perhaps in a quote or a list item.
pub fn opening_fence(line: Str) -> Fence? {
  claim if result is not none { line.has('`') or line.has('~') }
  claim if line.starts_with("#") { result is none }

  quoted = unquote(line)
  text = without_list_markers(quoted.text)
  size = max(text.skip(0, "`"), text.skip(0, "~"))
  if size < min_fence_size or (text[0] == '`' and text[size..].has('`')) { return none }
  Fence { marks: text[..size], indent: quoted.text.size - text.size, quote_depth: quoted.depth }
}

pub fn closes_fence(line: Str, fence: Fence) -> Bool { is_closer(unquote(line), fence) }

fn is_closer(quoted: Quoted, fence: Fence) -> Bool {
  Quoted { depth, text } = quoted
  marks = text.trim()
  shared_indent = min(fence.indent, text.size - text.trim_start().size)
  depth == fence.quote_depth
    and marks.starts_with(fence.marks)
    and marks.bytes.all(byte => byte == fence.marks[0])
    and not has_code_indent(text[shared_indent..])
}

pub spec fn is_first_closer(lines: [Str], fence: Fence, from: Int, at: Int) -> Bool {
  0 <= from <= at < lines.size
    and closes_fence(lines[at], fence)
    and every earlier in from..at { not closes_fence(lines[earlier], fence) }
}

// Returns the line that closes a block whose code begins at `from`. It has to come before the end
// of the fence's block quote, and before any heading outside its margin.
pub fn find_closer(lines: [Str], from: Size, fence: Fence, margin_width: Size) -> Size? {
  claim if result is some(at) { is_first_closer(lines, fence, from, at) }

  var margin = Margin(margin_width)
  for at in from..lines.size {
    line = lines[at]
    quoted = unquote(line)
    if is_closer(quoted, fence) { return at }
    if quoted.depth < fence.quote_depth or margin.is_heading_outside(line) { return none }
    margin.pass(line)
  }

  none
}

// `lines` are those between the fence and its closer.
pub fn code_in(lines: [Str], fence: Fence) -> Text {
  var code = ""
  for line in lines {
    code.add(if fence.quote_depth > 0 { unquote(line).text } else { line })
    code.push('\n')
  }

  code
}
