// The tags that give a place a name for links to lead to.

const blank = ascii_set(" \t")
const not_in_name = ascii_set("\"'<>")

// Returns the size of the anchor that this text begins with.
pub fn anchor_size(text: [u8]) -> Size? {
  value = try (text.strip_prefix("<a name=") else text.strip_prefix("<a id="))
  quote = try value.first()
  if quote is not '"' | '\'' { return none }

  name_size = try value[1..].find_in(not_in_name)
  if name_size == 0 or value[name_size + 1] != quote { return none }
  after = try value[name_size + 2..].strip_prefix("></a>")
  text.size - after.size
}

// Whether this is an anchor line, going by the line alone. In a code block, a comment, front matter
// or a title, it isn't one.
pub fn is_anchor_line(line: Str) -> Bool { anchor_size(line) == line.trim_end_chars(blank).size }
