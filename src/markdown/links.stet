// Finds the addresses of Markdown's links and images, and the definitions of reference links.

const blank = ascii_set(" \t")

// If a quoted title follows a space at `at`, and ends an address, returns where that ends.
fn end_after_title(text: Str, at: Size) -> Size? {
  quote = try text.get(at + 1)
  if not blank.has(text[at]) or quote is not '"' | '\'' { return none }

  var last = at + 2
  while text.get(last) is some(byte) and byte != quote and byte != '\n' {
    last += if is_escape(text, last) { 2 } else { 1 }
  }

  if text.get(last) != quote { return none }
  closer = text.skip(last + 1, blank)
  if text.get(closer) == ')' { closer + 1 } else { none }
}

// A backslash makes the mark after it an ordinary character.
pub fn is_escape(text: Str, at: Size) -> Bool {
  text[at] == '\\' and text.get(at + 1) is some(mark) and "\\[]()!`\"'".bytes.has(mark)
}

// Whether the line begins with "[name]:".
pub fn begins_with_definition(line: Str) -> Bool {
  if not line.starts_with("[") { return false }

  var end = 1
  while line.get(end) is some(byte) and byte is not '[' | ']' {
    end += if is_escape(line, end) { 2 } else { 1 }
  }

  line[end..].starts_with("]:") and not line[1..end].is_blank()
}

// Returns, for each byte, the size of the address that could begin there, with its round brackets.
// It works backward, so that a line full of unclosed brackets isn't read again for each of them.
pub fn address_sizes(text: Str) -> List<Size?> {
  // Where an address ends, if it's open as each byte is reached.
  var ends: List<Size?> = List.filled(text.size + 1, none)
  var sizes: List<Size?> = List.filled(text.size, none)
  for at in reverse 0..text.size {
    match text[at] {
      '\n' => {}
      ')' => ends[at] = at + 1
      '(' => if ends[at + 1] is some(end) {
        sizes[at] = end - at
        ends[at] = ends[end]
      }
      '\\' if is_escape(text, at) => ends[at] = ends[at + 2]
      else => ends[at] = end_after_title(text, at) else ends[at + 1]
    }
  }

  sizes
}
