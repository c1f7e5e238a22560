// What may come before a line's text: an indent, list markers and the marks of block quotes.

pub const min_code_indent = 4
pub const digits = ascii_set("0123456789")

pub fn has_indent(line: Str, width: Size) -> Bool {
  spaces = line.skip(0, " ")
  spaces >= width or line.get(spaces) == '\t'
}

pub fn has_code_indent(line: Str) -> Bool { has_indent(line, min_code_indent) }

pub fn begins_list_item(line: Str) -> Bool {
  claim if line.starts_with("#") { not result }

  marker = line.words().first() else return false
  number_size = marker.skip(0, digits)
  if number_size > 0 { marker[number_size..] is "." | ")" } else { marker is "-" | "*" | "+" }
}

pub fn without_list_markers(line: Str) -> Str {
  claim line.ends_with(result)
  claim if line.starts_with("#") { result == line }

  var text = line.trim_start()
  while begins_list_item(text) { text = text[text.skip(0, digits) + 1..].trim_start() }
  text
}

// How many block quotes a line is in, and what follows their marks.
pub data Quoted { depth: Int, text: Str }

pub fn unquote(line: Str) -> Quoted {
  claim line.ends_with(result.text)
  claim if line.starts_with("#") { result.text == line }

  var depth = 0, text: Str = line
  while without_list_markers(text).strip_prefix(">") is some(rest) {
    depth += 1
    text = rest.trim_prefix(" ")
  }

  Quoted { depth, text }
}

pub fn has_list_marker(line: Str) -> Bool {
  begins_list_item(line) or begins_list_item(unquote(line).text)
}
