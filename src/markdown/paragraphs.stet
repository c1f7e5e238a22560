// Masks a paragraph's lines together, because a link's text may wrap, and so may code.
import ../reminders { is_reminder }
import ./flow { Flow, is_prose }
import ./masks { mask }
import ./pre { opens_pre }
import ./prefixes { Quoted, has_list_marker, unquote }

// The masks of the lines from `first` on. Each runs to its line's end, but may leave out its start.
pub type Paragraph { first: Size, masked_lines: List<List<u8>> }

pub fn Paragraph.empty() -> Paragraph { Paragraph { first: 0, masked_lines: [] } }

// Masks `rest`, which ends this line, by itself.
pub fn Paragraph.of_line(line: Size, rest: Str, may_have_links: Bool) -> Paragraph {
  Paragraph { first: line, masked_lines: [mask(rest, may_have_links)] }
}

// Masks `rest`, which ends `lines[first]`, with the lines that continue it. `flow` is as it was
// above them.
pub fn Paragraph.read(lines: [Str], first: Size, rest: Str, flow: Flow) -> Paragraph {
  var masked_lines = List<List<u8>>()
  for below, masked in mask(join_lines(lines[first..], rest, flow)).split('\n').list() {
    line = lines[first + below]
    was_left_out = below > 0 and is_reminder(line)
    masked_lines.push(if was_left_out { mask_after_comment(line) } else { masked })
  }

  Paragraph { first, masked_lines }
}

// `rest` ends the first of these lines.
fn join_lines(lines: [Str], rest: Str, above: Flow) -> Text {
  if not is_prose(lines[0]) { return rest }

  first_depth = unquote(lines[0]).depth
  var joined: Text = rest, flow = copy above
  flow.pass(rest)
  for next in lines[1..] {
    // All that an old reminder can do to the lines around it is to end a comment.
    if is_reminder(next) {
      joined.add("\n-->")
      continue
    }

    Quoted { depth, text } = unquote(next)
    if not is_prose(next) or has_list_marker(next) or depth > first_depth { break }
    if opens_pre(next) or flow.underline(next) is not none { break }
    flow.pass(next)

    // Spaces take the place of a quote's marks, which would split a term that wraps.
    joined.add("\n{" ".repeat(next.size - text.size)}{text}")
  }

  joined
}

fn mask_after_comment(line: Str) -> List<u8> {
  mask(line.cut_text("-->").1 else panic("a comment can end on this line"))
}

pub fn Paragraph.has(self, line: Size) -> Bool { @first <= line < @first + @masked_lines.size }

// Returns the mask of `rest`, which ends this line.
pub fn Paragraph.mask_of(self, line: Size, rest: Str) -> [u8] {
  @masked_lines[line - @first].last_items(rest.size)
}
