// Gathers the blocks of a Markdown file into sections.
import ./rulebook { Rulebook, Section }

pub type Level = Int where 1 <= it <= 6
pub data Heading { level: Level, title: Text, is_underlined: Bool = false }

// The part that a line could play in an underlined heading. A paragraph in a list or a quote has
// none.
pub type Role = paragraph_line(written: Text) | underline(Level) | other

// What a block holds. A line of comments alone, or an empty code block, is `empty`: it has no text,
// but wasn't written as a blank line.
pub type Content = text | anchor_line | blank_line | empty

// A line without its comments, or a whole code block.
pub data Block {
  heading: Heading? = none,
  shown_title: Text? = none,
  // What it adds to its section's body.
  text: Text = "",
  content: Content = :text,
  has_pin: Bool = false,
  // Whether it's a comment that's alone on its lines, with a blank line above it, anchor lines
  // aside.
  stands_apart: Bool = false,
  role: Role = :other,
} where content is not :anchor_line or not has_pin

// Such a pin is for the heading below it, and not for the section that it's in.
pub spec fn pin_leads_to(blocks: [Block], pin: Int, heading: Int) -> Bool {
  0 <= pin < heading < blocks.size
    and blocks[heading].heading is not none
    and blocks[pin].has_pin
    and blocks[pin].stands_apart
    and are_anchor_lines(blocks, pin + 1, heading)
}

spec fn are_anchor_lines(blocks: [Block], from: Int, end: Int) -> Bool {
  every at in from..end { blocks.get(at)?.content is some(:anchor_line) }
}

// Returns the pin that leads to the block `start`, or else that block.
fn pin_or_heading(blocks: [Block], start: Int) -> Int {
  claim result == start or pin_leads_to(blocks, result, start)
  claim every at in 0..start {
    if pin_leads_to(blocks, at, start) { result == at }
  }

  if blocks.get(start)?.heading is none { return start }
  above =
    blocks[..start].find_last_where(block => block.content is not :anchor_line) else return start
  if blocks[above].has_pin and blocks[above].stands_apart { above } else { start }
}

// An anchor line leads to a heading if all that's between is blank lines, other anchor lines and
// the heading's pin.
pub spec fn anchor_leads_to(blocks: [Block], anchor: Int, heading: Int) -> Bool {
  0 <= anchor < heading < blocks.size
    and blocks[heading].heading is not none
    and blocks[anchor].content is :anchor_line
    and every at in anchor + 1..heading { may_stand_between(blocks, at, heading) }
}

spec fn may_stand_between(blocks: [Block], at: Int, heading: Int) -> Bool {
  block = blocks.get(at) else return false
  block.content is :anchor_line | :blank_line or pin_leads_to(blocks, at, heading)
}

// The topmost anchor line that leads to the block `start`, or else that block. The text of the
// section before ends there.
pub spec fn anchor_or_heading(blocks: [Block], start: Int) -> Int {
  range_list(0, blocks.size).find_where(at => anchor_leads_to(blocks, at, start)) else start
}

fn find_anchor_or_heading(blocks: [Block], start: Int) -> Int {
  claim result == anchor_or_heading(blocks, start)

  if blocks.get(start)?.heading is none { return start }

  pin = pin_or_heading(blocks, start)
  var anchor = start
  for at in reverse 0..start {
    invariant anchor == start or anchor_leads_to(blocks, anchor, start)
    invariant every above in at..anchor { not anchor_leads_to(blocks, above, start) }

    if blocks[at].content is :anchor_line {
      anchor = at
    } else if blocks[at].content is not :blank_line and at != pin {
      break
    }
  }

  anchor
}

// Returns the first block that moves with the section that begins at `start`.
pub fn section_top(blocks: [Block], start: Int) -> Int {
  // No anchor or pin is left behind by its heading.
  claim every at in 0..result {
    not anchor_leads_to(blocks, at, start) and not pin_leads_to(blocks, at, start)
  }

  // A heading takes none of the text of the section before it.
  claim blocks[start].heading is none or every at in result..start {
    blocks[at].content is :anchor_line | :blank_line or pin_leads_to(blocks, at, start)
  }

  if blocks[start].heading is none { return 0 }
  min(find_anchor_or_heading(blocks, start), pin_or_heading(blocks, start))
}

// Whether this is an anchor line with nothing but others between it and a pin.
spec fn is_beside_pin(blocks: [Block], anchor: Int) -> Bool {
  any pin, block in blocks {
    block.has_pin
      and ((pin < anchor and are_anchor_lines(blocks, pin + 1, anchor + 1))
        or (anchor < pin and are_anchor_lines(blocks, anchor, pin)))
  }
}

// An anchor beside a pin doesn't count, since as opening text it would take the first heading's
// pin.
spec fn is_text(blocks: [Block], at: Int) -> Bool {
  blocks.get(at)?.content is some(:text | :anchor_line) and not is_beside_pin(blocks, at)
}

spec fn first_text(blocks: [Block]) -> Int? {
  range_list(0, blocks.size).find_where(at => is_text(blocks, at))
}

fn find_first_text(blocks: [Block]) -> Int? {
  claim result == first_text(blocks)

  var at = 0
  while at < blocks.size {
    invariant every above in 0..at { not is_text(blocks, above) }
    invariant blocks.get(at - 1)?.content is not some(:anchor_line)
      or blocks.get(at)?.content is not some(:anchor_line)

    end = at
      + (blocks[at..].find_where(block => block.content is not :anchor_line)
        else (blocks.size - at))
    if end > at and (blocks.get(at - 1)?.has_pin == true or blocks.get(end)?.has_pin == true) {
      at = end
    } else if blocks[at].content is :blank_line | :empty {
      at += 1
    } else {
      return at
    }
  }

  none
}

// Each heading begins a section, and so does any text that comes before them all and their anchors.
pub spec fn begins_section(blocks: [Block], at: Int) -> Bool {
  first_heading = blocks.find_where(block => block.heading is not none) else blocks.size
  blocks.get(at)?.heading is not none
    or (first_text(blocks) == at and at < anchor_or_heading(blocks, first_heading))
}

// Whether the book has just one section for each block that begins one, in the same order, and each
// is made of the blocks from there up to the next or its anchors.
pub spec fn is_outline_of(book: Rulebook, blocks: [Block]) -> Bool {
  starts = range_list(0, blocks.size).filter(at => begins_section(blocks, at))
  levels = starts.map(start => blocks.get(start)?.heading?.level)
  book.size() == starts.size and every index, section in book.sections {
    is_made_of(section, blocks, starts[index], starts.get(index + 1) else blocks.size, index == 0)
      and is_parent(levels, section.parent, index)
  }
}

pub spec fn is_made_of(
  section: Section,
  blocks: [Block],
  start: Int,
  end: Int,
  is_first: Bool,
) -> Bool {
  text_end = anchor_or_heading(blocks, end)
  0 <= start < text_end <= end <= blocks.size
    and section.title == blocks[start].heading?.title
    and section.shown_title == blocks[start].shown_title
    and section.body == blocks[start..text_end].flat_map(block => block.text.bytes)
    and section.is_pinned
      == (section.title is none or any at, block in blocks {
        block.has_pin and is_pin_for(blocks, at, start, end, is_first)
      })
}

// Whether a pin in the block `at` is for the section in `start..end`.
pub spec fn is_pin_for(blocks: [Block], at: Int, start: Int, end: Int, is_first: Bool) -> Bool {
  if is_first and at < start { return true }
  pin_leads_to(blocks, at, start) or (start <= at < end and not pin_leads_to(blocks, at, end))
}

// A section's parent is the nearest heading above it that has a lower level, if there is one.
pub spec fn is_parent(levels: [Level?], parent: Size?, section: Int) -> Bool {
  match parent {
    some(above) => above < section
      and outranks(levels, above, section)
      and every between in above + 1..section { not outranks(levels, between, section) }
    none => every above in 0..section { not outranks(levels, above, section) }
  }
}

pub spec fn outranks(levels: [Level?], first: Int, second: Int) -> Bool {
  levels.get(first) is some(some(fewer)) and levels.get(second) is some(some(more)) and fewer < more
}

// The opening text has no level, and so no parent and no subsections.
fn find_parents(levels: [Level?]) -> List<Size?> {
  claim result.size == levels.size
  claim every section, parent in result { is_parent(levels, parent, section) }

  var parents = List<Size?>()
  for section, level in levels {
    invariant parents.size == section

    var parent = Size.of(section - 1)
    while parent is some(above) {
      // Going straight to a section's parent passes over no heading that has a lower level.
      invariant every passed in 0..section {
        (parent is some(next) and passed <= next) or not outranks(levels, passed, section)
      }

      if levels[above] is some(fewer) and level is some(more) and fewer < more { break }
      parent = if levels[above] is none { Size.of(above - 1) } else { parents[above] }
    }

    parents.push(parent)
  }

  parents
}

fn text_of(blocks: [Block]) -> Text {
  claim result == blocks.flat_map(block => block.text.bytes)

  var text = ""
  for block in blocks { text.add(block.text) }
  text
}

fn make_section(blocks: [Block], start: Int, end: Int, is_first: Bool, parent: Size?) -> Section {
  require 0 <= start < end <= blocks.size
  claim is_made_of(result, blocks, start, end, is_first) and result.parent == parent

  own = blocks[start..find_anchor_or_heading(blocks, end)]
  pins_start = if is_first { 0 } else { pin_or_heading(blocks, start) }
  pins_end = pin_or_heading(blocks, end)

  // With no heading of its own, the opening text would join any section that was put before it.
  first = own[0]
  is_pinned = first.heading is none or blocks[pins_start..pins_end].any(block => block.has_pin)
  Section {
    title: first.heading?.title,
    shown_title: first.shown_title,
    parent,
    is_pinned,
    body: text_of(own),
  }
}

pub fn find_starts(blocks: [Block]) -> List<Int> {
  claim result == range_list(0, blocks.size).filter(at => begins_section(blocks, at))

  first = find_first_text(blocks)
  first_heading = blocks.find_where(block => block.heading is not none) else blocks.size
  opening_end = find_anchor_or_heading(blocks, first_heading)
  var starts = List<Int>()
  for at, block in blocks {
    if block.heading is not none or (first == at and at < opening_end) { starts.push(at) }
  }

  starts
}

pub fn gather(blocks: [Block]) -> Rulebook {
  claim is_outline_of(result, blocks)

  starts = find_starts(blocks)
  parents = find_parents(starts.map(start => blocks.get(start)?.heading?.level))
  sections = List.filled_by(starts.size, index => {
    end = starts.get(index + 1) else blocks.size
    make_section(blocks, starts[index], end, is_first: index == 0, parent: parents[index])
  })

  Rulebook { sections }
}
