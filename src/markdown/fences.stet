// Code blocks between fences of backticks or tildes.
import ./prefixes { Quoted, has_code_indent, unquote, without_list_markers }

const min_fence_size = 3

// `marks` is a run of backticks or tildes, and `indent` counts the bytes before it in its quote.
pub data Fence { marks: Str, indent: Size, quote_depth: Int }

// Returns the fence with which this line opens a code block, perhaps in a quote or a list item.
pub fn opening_fence(line: Str) -> Fence? {
  claim if result is not none { line.has('`') or line.has('~') }
  claim if line.starts_with("#") { result is none }

  quoted = unquote(line)
  text = without_list_markers(quoted.text)
  size = max(text.skip(0, "`"), text.skip(0, "~"))
  if size < min_fence_size or (text[0] == '`' and text[size..].has('`')) { return none }
  Fence { marks: text[..size], indent: quoted.text.size - text.size, quote_depth: quoted.depth }
}

pub fn closes_fence(line: Str, fence: Fence) -> Bool {
  Quoted { depth, text } = unquote(line)
  marks = text.trim()
  shared_indent = min(fence.indent, text.size - text.trim_start().size)
  depth == fence.quote_depth
    and marks.starts_with(fence.marks)
    and marks.bytes.all(byte => byte == fence.marks[0])
    and not has_code_indent(text[shared_indent..])
}

pub spec fn is_first_closer(lines: [Str], fence: Fence, from: Int, at: Int) -> Bool {
  0 <= from <= at < lines.size
    and closes_fence(lines[at], fence)
    and every earlier in from..at { not closes_fence(lines[earlier], fence) }
}
