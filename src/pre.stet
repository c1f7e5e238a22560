// Code blocks that are written in HTML, between "<pre>" and "</pre>".
part of markdown

const pre_closer = "</pre>"

fn opens_pre(line: Str) -> Bool {
  claim if line.starts_with("#") { not result }

  indent = line.skip(0, " ")
  tag = line.bytes[indent..].first_items("<pre>".size)
  indent < min_code_indent
    and (tag.equals_no_case_ascii("<pre>") or tag.equals_no_case_ascii("<pre "))
}

// Returns what follows the line's first closing tag, if it has one.
fn after_pre(line: Str) -> Str? {
  claim if result is some(rest) { line.ends_with(rest) }

  at = try line.lower_ascii().find_bytes(pre_closer)
  line[at + pre_closer.size..]
}

spec fn is_first_pre_closer(lines: [Str], from: Int, at: Int) -> Bool {
  0 <= from <= at < lines.size
    and after_pre(lines[at]) is not none
    and every earlier in from..at { after_pre(lines[earlier]) is none }
}

fn find_pre_closer(lines: [Str], from: Size) -> Size? {
  claim if result is some(at) { is_first_pre_closer(lines, from, at) }

  from + (try lines[from..].find_where(line => after_pre(line) is not none))
}

// The block runs whole to its first closing tag. Only a comment on that line can pin it, or take it
// further.
spec fn is_pre_block(block: Block, lines: [Str], start: Int, end: Int) -> Bool {
  block.heading is none and block.role is :other and any last in start..end {
    is_first_pre_closer(lines, start, last)
      and is_held_open(lines, last + 1, end)
      and (lines[last].contains("<!--") or (end == last + 1 and not block.has_pin))
  }
}

// Reads the block that `opener`, the line just read, begins. The rest of its last line is ordinary
// text, though no part of a paragraph.
fn Reader.read_pre_block(edit self, opener: Str) -> Block {
  claim @lines == old @lines
  claim if succeeds {
    is_pre_block(result, @lines, old @line_number - 1, @line_number)
  }

  start = @line_number - 1
  last = find_pre_closer(@lines, start) else fail Unclosed.code_block(@line_number)
  @track_list(opener)
  @flow.pass(opener)
  @line_number = last + 1

  rest = after_pre(@lines[last]) else panic("that line has the closing tag")
  code = @lines[start..last + 1].join("\n").trim_suffix(rest)
  @asterisks = List.filled(code.count("*"), none)
  @masked_lines = Map()
  @masked_lines[@line_number] = masks.mask(rest)
  after = @strip_comments(rest)
  Block { text: "\n{code}\n\n{after.shown}\n", has_pin: after.has_pin }
}
