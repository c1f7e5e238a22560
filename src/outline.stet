// Gathers the blocks of a Markdown file into sections.
import ./rulebook { Rulebook, Section }

pub type Level = Int where 1 <= it <= 6
pub data Heading { level: Level, title: Text, is_underlined: Bool = false }

// The part that a line could play in an underlined heading. A paragraph in a list or a quote has
// none.
pub type Role = paragraph_line(written: Text) | underline(Level) | other

// A line without its comments, or a whole code block.
pub data Block {
  heading: Heading? = none,
  shown_title: Text? = none,
  // What it adds to its section's body.
  text: Text = "",
  is_blank: Bool = false,
  has_pin: Bool = false,
  // Whether it's a comment that's alone on its lines, with a blank line directly above.
  stands_apart: Bool = false,
  role: Role = :other,
}

// A pin in such a block is for the heading below it, and not for the section that it's in.
pub fn leads_heading(blocks: [Block], at: Int) -> Bool {
  blocks.get(at)?.stands_apart == true and blocks.get(at + 1)?.heading is not none
}

// Each heading begins a section, and so does any text that comes before them all.
pub spec fn begins_section(blocks: [Block], at: Int) -> Bool {
  blocks.get(at)?.heading is not none or blocks.find_where(block => not block.is_blank) == at
}

// Whether the book has just one section for each block that begins one, in the same order, and each
// is made of the blocks from there up to the next.
pub spec fn is_outline_of(book: Rulebook, blocks: [Block]) -> Bool {
  starts = range_list(0, blocks.size).filter(at => begins_section(blocks, at))
  levels = starts.map(start => blocks.get(start)?.heading?.level)
  book.size() == starts.size and every index, section in book.sections {
    is_made_of(section, blocks, starts[index], starts.get(index + 1) else blocks.size, index == 0)
      and is_parent(levels, section.parent, index)
  }
}

pub spec fn is_made_of(
  section: Section,
  blocks: [Block],
  start: Int,
  end: Int,
  is_first: Bool,
) -> Bool {
  0 <= start < end <= blocks.size
    and section.title == blocks[start].heading?.title
    and section.shown_title == blocks[start].shown_title
    and section.body == blocks[start..end].flat_map(block => block.text.bytes)
    and section.is_pinned
      == (section.title is none or any at, block in blocks {
        block.has_pin and is_pin_for(blocks, at, start, end, is_first)
      })
}

// Whether a pin in the block `at` is for the section in `start..end`.
pub spec fn is_pin_for(blocks: [Block], at: Int, start: Int, end: Int, is_first: Bool) -> Bool {
  if is_first and at < start { return true }
  leads = blocks.get(at)?.stands_apart == true and blocks.get(at + 1)?.heading is not none
  if leads { start <= at + 1 < end } else { start <= at < end }
}

// A section's parent is the nearest heading above it that has a lower level, if there is one.
pub spec fn is_parent(levels: [Level?], parent: Size?, section: Int) -> Bool {
  match parent {
    some(above) => above < section
      and outranks(levels, above, section)
      and every between in above + 1..section { not outranks(levels, between, section) }
    none => every above in 0..section { not outranks(levels, above, section) }
  }
}

pub spec fn outranks(levels: [Level?], first: Int, second: Int) -> Bool {
  levels.get(first) is some(some(fewer)) and levels.get(second) is some(some(more)) and fewer < more
}

// The opening text has no level, and so no parent and no subsections.
fn find_parents(levels: [Level?]) -> List<Size?> {
  claim result.size == levels.size
  claim every section, parent in result { is_parent(levels, parent, section) }

  var parents = List<Size?>()
  for section, level in levels {
    invariant parents.size == section

    var parent = Size.of(section - 1)
    while parent is some(above) {
      // Going straight to a section's parent passes over no heading that has a lower level.
      invariant every passed in 0..section {
        (parent is some(next) and passed <= next) or not outranks(levels, passed, section)
      }

      if levels[above] is some(fewer) and level is some(more) and fewer < more { break }
      parent = if levels[above] is none { Size.of(above - 1) } else { parents[above] }
    }

    parents.push(parent)
  }

  parents
}

fn make_section(blocks: [Block], start: Int, end: Int, is_first: Bool, parent: Size?) -> Section {
  require 0 <= start < end <= blocks.size
  claim is_made_of(result, blocks, start, end, is_first) and result.parent == parent

  own = blocks[start..end]
  var body = ""
  for block in own { body.add(block.text) }

  pins_start = if is_first {
    0
  } else if leads_heading(blocks, start - 1) {
    start - 1
  } else {
    start
  }

  pins_end = if leads_heading(blocks, end - 1) { end - 1 } else { end }

  // With no heading of its own, the opening text would join any section that was put before it.
  first = own[0]
  is_pinned = first.heading is none or blocks[pins_start..pins_end].any(block => block.has_pin)
  Section { title: first.heading?.title, shown_title: first.shown_title, parent, is_pinned, body }
}

pub fn find_starts(blocks: [Block]) -> List<Int> {
  claim result == range_list(0, blocks.size).filter(at => begins_section(blocks, at))

  first = blocks.find_where(block => not block.is_blank)
  var starts = List<Int>()
  for at, block in blocks {
    if block.heading is not none or first == at { starts.push(at) }
  }

  starts
}

pub fn gather(blocks: [Block]) -> Rulebook {
  claim is_outline_of(result, blocks)

  starts = find_starts(blocks)
  parents = find_parents(starts.map(start => blocks.get(start)?.heading?.level))
  sections = List.filled_by(starts.size, index => {
    end = starts.get(index + 1) else blocks.size
    make_section(blocks, starts[index], end, is_first: index == 0, parent: parents[index])
  })

  Rulebook { sections }
}
