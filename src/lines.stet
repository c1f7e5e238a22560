// Splits a file into lines without losing a byte.

const byte_order_mark = "\u{feff}"

// In Markdown, a carriage return ends a line by itself too.
const ending_bytes = ascii_set("\r\n")

// Both count from 0.
pub data Position { line: Size, byte: Size }

// Some tools add a second mark.
pub fn without_mark(source: Str) -> Str {
  source.trim_prefix(byte_order_mark).trim_prefix(byte_order_mark)
}

// Each line keeps its ending.
pub fn split(text: Str) -> List<Str> {
  claim result.flat_map(line => line.bytes) == text.bytes

  var lines = List<Str>(), start = 0
  while start < text.size {
    rest = text[start..]
    size = match rest.find_in(ending_bytes) {
      some(at) => at + if rest[at..].starts_with("\r\n") { 2 } else { 1 }
      none => rest.size
    }

    lines.push(rest[..size])
    start += size
  }

  lines
}

pub fn without_ending(line: Str) -> Str { line.trim_end_chars(ending_bytes) }

pub fn ending_of(line: Str) -> Str { line[without_ending(line).size..] }

expect split("a\r\r\n\nb\n\rc") == ["a\r", "\r\n", "\n", "b\n", "\r", "c"]
expect split("").is_empty()
