// Turns each underlined paragraph into a heading, so that the outline treats both kinds alike.
import ../outline { Block, Heading }

// Whether the block `at` is in a paragraph that the block `end` underlines.
spec fn is_underlined_by(blocks: [Block], at: Int, end: Int) -> Bool {
  0 <= at < end < blocks.size
    and blocks[end].role is :underline(_)
    and every line in at..end { blocks[line].role is :paragraph_line(_) }
}

// Returns, for each block in an underlined paragraph, where its underline is.
fn find_underlines(blocks: [Block]) -> List<Size?> {
  claim result.size == blocks.size
  claim every at in 0..blocks.size {
    every end: Size { (result[at] == end) == is_underlined_by(blocks, at, end) }
  }

  var underlines: List<Size?> = List.filled(blocks.size, none)
  for at in reverse 0..blocks.size {
    invariant every line in 0..blocks.size {
      every end: Size {
        (underlines[line] == end) == (line >= at and is_underlined_by(blocks, line, end))
      }
    }

    if blocks[at].role is :paragraph_line(_) and blocks.get(at + 1) is some(next) {
      underlines[at] = if next.role is :underline(_) { at + 1 } else { underlines[at + 1] }
    }
  }

  underlines
}

// `lines` are a paragraph's blocks, and `underline` is the one below them.
fn as_heading(lines: [Block], underline: Block) -> Block {
  :underline(level) = underline.role else panic("a heading's paragraph is underlined")
  written = lines.map(line => {
    :paragraph_line(text) = line.role else panic("a heading's lines are a paragraph")
    text.trim()
  })

  title = written.join(" ")
  shown = lines.map(line => line.text.trim()).join(" ")
  shown_title: Text? = if shown == title { none } else { shown }
  heading = Heading { level, title, is_underlined: true }
  Block { heading, shown_title, has_pin: lines[0].has_pin }
}

// The first line of each underlined paragraph takes the whole title, and the rest keep only their
// pins.
pub fn make_headings(blocks: [Block]) -> List<Block> {
  claim result.size == blocks.size
  claim every at, block in result {
    block == blocks[at] or any end in 0..blocks.size { is_underlined_by(blocks, at, end) }
  }

  claim every at, block in result {
    every end in 0..blocks.size {
      if is_underlined_by(blocks, at, end) and blocks[end].role is :underline(level) {
        is_first_line = blocks.get(at - 1)?.role is not some(:paragraph_line(_))
        block.has_pin == blocks[at].has_pin
          and block.text == ""
          and if is_first_line { block.heading?.level == level } else { block.heading is none }
      }
    }
  }

  underlines = find_underlines(blocks)
  List.filled_by(blocks.size, at => {
    end = underlines[at] else return blocks[at]
    if at > 0 and underlines[at - 1] is not none { return Block { has_pin: blocks[at].has_pin } }
    as_heading(blocks[at..end], blocks[end])
  })
}
