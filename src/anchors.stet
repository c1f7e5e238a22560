// The lines that give a heading a name for links to lead to.

const blank = ascii_set(" \t")
const not_in_name = ascii_set("\"'<>")

// This goes by the line alone. In a code block, a comment, front matter or a title, it's no anchor.
pub fn is_anchor(line: Str) -> Bool {
  value = line.strip_prefix("<a name=") else line.strip_prefix("<a id=") else return false
  quoted = value.trim_end_chars(blank).strip_suffix("></a>") else return false
  quoted.size > 2
    and quoted[0] is '"' | '\''
    and quoted[quoted.size - 1] == quoted[0]
    and quoted.bytes[1..quoted.size - 1].find_in(not_in_name) is none
}
