// Puts a manuscript's sections in a new order, with the few edits that moving them calls for.
import ./lines { ending_of, split }
import ./manuscript { Manuscript, Passage }
import ./outline { Level }
import ./rulebook { Rulebook }

// Returns the level at which each section in `order` is printed. A heading that was deeper than the
// sibling before it would become that sibling's subsection.
fn printed_levels(passages: [Passage], book: Rulebook, order: [Size]) -> List<Level?> {
  var levels = List<Level?>(), latest_child = Map<Size?, Level?>()
  for section in order {
    parent = book.sections[section].parent
    var level = passages[section].level
    if level is some(written) and latest_child.get(parent) is some(some(before)) {
      level = min(written, before)
    }

    latest_child[parent] = level
    levels.push(level)
  }

  levels
}

// Returns the line and the byte of a heading's first hash. Comments may come before it.
fn find_first_hash(passage: Passage) -> (Size, Size) {
  var is_in_comment = false
  for line in passage.heading_start..passage.heading_end {
    bytes = passage.lines[line].bytes
    for at, byte in bytes {
      if byte == '#' and not is_in_comment { return (line, at) }
      if bytes[at..].starts_with("<!--") { is_in_comment = true }
      if bytes[at..].starts_with("-->") { is_in_comment = false }
    }
  }

  panic("a heading that isn't underlined has a hash")
}

// Whether `lines` begin with the passage's own, all unchanged but for those of its heading.
spec fn keeps_lines(lines: [Text], passage: Passage) -> Bool {
  lines.size >= passage.lines.size and every at, line in passage.lines {
    lines[at] == line or passage.heading_start <= at < passage.heading_end
  }
}

fn raise_heading(edit passage: Passage, steps: Int) {
  claim keeps_lines(passage.lines, old passage) and passage.lines.size == old passage.lines.size

  for _ in 0..steps {
    if passage.is_underlined {
      underline = passage.heading_end - 1
      passage.lines[underline] = passage.lines[underline].replace("-", "=")
    } else {
      (line, at) = find_first_hash(passage)
      passage.lines[line] = passage.lines[line][..at] + passage.lines[line][at + 1..]
    }
  }
}

// Whether the section at `place` could run on into one that it wasn't written above.
fn needs_blank_line(passage: Passage, order: [Size], place: Size) -> Bool {
  order.get(place + 1) is some(next)
    and next != order[place] + 1
    and passage.lines.last()?.is_blank() == false
}

// Directly after a CR, an LF would only lengthen that line's ending.
fn blank_line_below(passage: Passage, ending: Str) -> Text {
  if ending == "\n" and passage.lines.last()?.ends_with("\r") == true { "\r" } else { ending }
}

// Returns the manuscript with its passages in this order.
pub fn reorder(manuscript: Manuscript, book: Rulebook, order: [Size]) -> Manuscript {
  require every section in order { section < manuscript.passages.size }
  claim result.preamble == manuscript.preamble and result.passages.size == order.size

  // No line is lost or leaves its section, and a section gains one at most.
  claim every place, section in order {
    keeps_lines(result.passages[place].lines, manuscript.passages[section])
      and result.passages[place].lines.size <= manuscript.passages[section].lines.size + 1
  }

  levels = printed_levels(manuscript.passages, book, order)
  passages = List.filled_by(order.size, place => {
    var passage = copy manuscript.passages[order[place]]
    if needs_blank_line(passage, order, place) {
      passage.lines.push(blank_line_below(passage, manuscript.endings[0]))
    }

    if passage.level is some(written) and levels[place] is some(level) {
      raise_heading(edit passage, written - level)
      passage.level = level
    }

    passage
  })

  Manuscript { preamble: manuscript.preamble, passages, endings: manuscript.endings }
}

// A reminder goes below the heading, and any blank lines directly under that.
fn reminder_place(passage: Passage) -> Size {
  claim passage.heading_end <= result <= passage.lines.size
  claim every line in passage.lines[passage.heading_end..result] { line.is_blank() }

  below = passage.lines[passage.heading_end..]
  passage.heading_end + (below.find_where(line => not line.is_blank()) else below.size)
}

spec fn bytes_of(lines: [Text]) -> [u8] { lines.flat_map(line => line.bytes) }

fn joined(lines: [Text]) -> Text {
  claim result.bytes == bytes_of(lines)

  var text = ""
  for line in lines { text.add(line) }
  text
}

fn printed(passage: Passage, reminder: Text?, ending: Str) -> Text {
  // Every line is printed once and in order, and nothing else is but the reminder.
  claim match reminder {
    some(line) => {
      at = reminder_place(passage)
      result.bytes
        == bytes_of(passage.lines[..at])
          + line.bytes
          + ending.bytes
          + ending.bytes
          + bytes_of(passage.lines[at..])
    }
    none => result.bytes == bytes_of(passage.lines)
  }

  line = reminder else return joined(passage.lines)
  at = reminder_place(passage)
  joined(passage.lines[..at]) + line + ending + ending + joined(passage.lines[at..])
}

// `reminders` has each passage's line of reminders, which is to end in `ending`.
pub fn render(manuscript: Manuscript, reminders: [Text?], ending: Str) -> Text {
  require reminders.size == manuscript.passages.size
  claim result.bytes
    == manuscript.preamble.bytes + range_list(0, reminders.size).flat_map(place => {
      printed(manuscript.passages[place], reminders[place], ending).bytes
    })

  var text = copy manuscript.preamble
  for place, passage in manuscript.passages { text.add(printed(passage, reminders[place], ending)) }
  text
}

// Returns which passage has this line of the rendered book. The preamble counts as the first's.
pub fn place_of_line(manuscript: Manuscript, reminders: [Text?], line_number: Int) -> Size {
  var lines_so_far = split(manuscript.preamble).count(line => ending_of(line) != "")
  for place, passage in manuscript.passages {
    lines_so_far += split(printed(passage, reminders[place], manuscript.endings[0])).size
    if line_number <= lines_so_far { return place }
  }

  panic("the book has that line")
}
