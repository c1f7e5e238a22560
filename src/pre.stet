// Code blocks that are written in HTML, between "<pre>" and "</pre>".
part of markdown

const pre_closer = "</pre>"

fn opens_pre(line: Str) -> Bool {
  claim if line.starts_with("#") { not result }

  indent = line.skip(0, " ")
  tag = line.bytes[indent..].first_items("<pre>".size)
  indent < min_code_indent
    and (tag.equals_no_case_ascii("<pre>") or tag.equals_no_case_ascii("<pre "))
}

// Returns what follows the line's first closing tag, if it has one.
fn after_pre(line: Str) -> Str? {
  claim if result is some(rest) { line.ends_with(rest) }

  at = try line.lower_ascii().find_bytes(pre_closer)
  line[at + pre_closer.size..]
}

spec fn is_first_pre_closer(lines: [Str], from: Int, at: Int) -> Bool {
  0 <= from <= at < lines.size
    and after_pre(lines[at]) is not none
    and every earlier in from..at { after_pre(lines[earlier]) is none }
}

// The block runs whole to its first closing tag. Only a comment on that line can pin it, or take it
// further.
spec fn is_pre_block(block: Block, lines: [Str], start: Int, end: Int) -> Bool {
  block.heading is none and block.role is :other and any last in start..end {
    is_first_pre_closer(lines, start, last)
      and is_held_open(lines, last + 1, end)
      and (lines[last].contains("<!--") or (end == last + 1 and not block.has_pin))
  }
}
