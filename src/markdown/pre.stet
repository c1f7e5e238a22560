// Code blocks that are written in HTML, between "<pre>" and "</pre>".
import ./prefixes { min_code_indent }

const pre_closer = "</pre>"

pub fn opens_pre(line: Str) -> Bool {
  claim if line.starts_with("#") { not result }

  indent = line.skip(0, " ")
  tag = line.bytes[indent..].first_items("<pre>".size)
  indent < min_code_indent
    and (tag.equals_no_case_ascii("<pre>") or tag.equals_no_case_ascii("<pre "))
}

// Returns what follows the line's first closing tag, if it has one.
pub fn after_pre(line: Str) -> Str? {
  claim if result is some(rest) { line.ends_with(rest) }

  at = try line.lower_ascii().find_bytes(pre_closer)
  line[at + pre_closer.size..]
}

pub spec fn is_first_pre_closer(lines: [Str], from: Int, at: Int) -> Bool {
  0 <= from <= at < lines.size
    and after_pre(lines[at]) is not none
    and every earlier in from..at { after_pre(lines[earlier]) is none }
}

pub fn find_pre_closer(lines: [Str], from: Size) -> Size? {
  claim if result is some(at) { is_first_pre_closer(lines, from, at) }

  from + (try lines[from..].find_where(line => after_pre(line) is not none))
}
