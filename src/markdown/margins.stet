// What opens in a list item or an indented block has to close before any heading outside that
// block.
import ./flow { Flow }
import ./headings { parse_heading }
import ./prefixes { has_indent }

pub type Margin {
  // The block's least indent. At 0 no line is outside it.
  width: Size,
  // This follows only the paragraphs that begin outside the block.
  pub readonly outside: Flow,
}

pub fn Margin.new(width: Size) -> Margin { Margin { width, outside: Flow() } }

// Whether this line would be a heading outside the block, or underline one, if it came next.
pub fn Margin.is_heading_outside(self, line: Str) -> Bool {
  (not has_indent(line, @width) and parse_heading(line) is not none)
    or @outside.underline(line) is not none
}

pub fn Margin.pass(edit self, line: Str) {
  if @outside.has_paragraph or not has_indent(line, @width) { @outside.pass(line) }
}
