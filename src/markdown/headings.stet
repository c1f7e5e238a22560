// The lines that make a heading: one that begins with hashes, or an underline.
import ../outline { Heading, Level }
import ./prefixes { has_code_indent }

const max_heading_indent = 3

// Whether the line begins with just this many hashes and a space, as nearly every heading does.
pub spec fn has_hashes(line: [u8], level: Int) -> Bool {
  line.get(level) == ' ' and every at in 0..level { line.get(at) == '#' }
}

pub fn parse_heading(line: Str) -> Heading? {
  claim every level in 1..=6 {
    if has_hashes(line, level) { result?.level == level }
  }

  claim if result is not none { line.trim_start().starts_with("#") }

  text = line.trim_start()
  indent = line[..line.size - text.size]
  level = try Level.of(text.skip(0, "#"))
  if indent.size > max_heading_indent or indent.has('\t') { return none }
  if text.get(level) is some(next) and not next.is_space() { return none }

  // A heading may end in hashes too, as "## Ships ##" does.
  title = text[level..].trim()
  (start, last_word) = title.cut_last(' ')
  has_closing_hashes = last_word is some(word) and word.bytes.all(byte => byte == '#')
  Heading { level, title: if has_closing_hashes { start.trim() } else { title } }
}

// This goes by the line alone. It underlines something only if a paragraph is open above it.
pub fn underline_level(line: Str) -> Level? {
  claim if result is not none { not line.trim_start().starts_with("#") }

  mark = try line.trim_start().get(0)
  if has_code_indent(line) or not line.trim().bytes.all(byte => byte == mark) { return none }
  match mark {
    '=' => 1
    '-' => 2
    else => none
  }
}
