// Cuts a rulebook's file into the lines that each section takes with it when it moves.
import ./lines { Position, ending_of, split, without_mark }
import ./markdown { Document }
import ./markdown/reader { Origin }
import ./outline { Block, Level }

// A section as it was written, without its subsections. Each line has its ending.
pub data Passage {
  lines: List<Text>,
  // Any lines above the heading are its anchors and pin. The opening text's heading takes no lines.
  heading_start: Size,
  heading_end: Size,
  level: Level?,
  is_underlined: Bool,
  // Where each asterisk that the old module sees is among `lines`, or none for one in code.
  asterisks: List<Position?>,
  // Where the section begins in the file, for messages.
  line_number: Int,
}
  where heading_start <= heading_end <= lines.size
    and (heading_start < heading_end or not is_underlined)

// All of a file but its old reminders.
pub data Manuscript {
  // Whatever comes before the first section.
  preamble: Text,
  passages: List<Passage>,
  // Each kind of line ending that it has, beginning with the first.
  endings: List<Text>,
} where endings.size > 0

// Returns the block after the heading that begins at `start`.
fn after_heading(blocks: [Block], start: Int) -> Int {
  if blocks[start].heading?.is_underlined != true { return start + 1 }
  title_size = blocks[start..].find_where(block => block.role is :underline(_))
    else panic("the heading is underlined")
  start + title_size + 1
}

fn line_indexes(origins: [Origin]) -> List<Size> {
  var indexes = List<Size>()
  for origin in origins {
    for at in origin.start..origin.end { indexes.push(at) }
  }

  indexes
}

fn count_lines(origins: [Origin]) -> Size { origins.sum(origin => origin.end - origin.start) }

// Numbers the lines from the top of a passage, where the first of these blocks is on `first_line`.
fn collect_asterisks(origins: [Origin], first_line: Size) -> List<Position?> {
  var asterisks = List<Position?>(), lines_above: Int = first_line
  for origin in origins {
    shift = lines_above - origin.start
    for asterisk in origin.asterisks {
      asterisks.push(asterisk.map(at => Position { ..at, line: at.line + shift }))
    }

    lines_above += origin.end - origin.start
  }

  asterisks
}

fn with_ending(line: Str, ending: Str) -> Text {
  if ending_of(line) == "" { line + ending } else { line }
}

// The passage takes the blocks in `first..end`, and its section begins at `start`.
fn Passage.of(
  document: Document,
  take lines: List<Text>,
  first: Int,
  start: Int,
  end: Int,
) -> Passage {
  Document { blocks, origins, .. } = document
  heading = blocks[start].heading
  (from, to) = if heading is none { (first, first) } else { (start, after_heading(blocks, start)) }
  Passage {
    lines,
    heading_start: count_lines(origins[first..from]),
    heading_end: count_lines(origins[first..to]),
    level: heading?.level,
    is_underlined: heading?.is_underlined == true,
    asterisks: collect_asterisks(origins[start..end], count_lines(origins[first..start])),
    line_number: origins[start].start + 1,
  }
}

// `document` is what was read from `source`.
pub fn Manuscript.of(source: Str, document: Document) -> Manuscript {
  Document { front_matter, blocks, origins, .. } = document
  text = without_mark(source)
  lines = split(text)

  var endings = List<Text>()
  for at in front_matter + line_indexes(origins) {
    if ending_of(lines[at]) != "" { endings.push_unique(ending_of(lines[at])) }
  }

  if endings.is_empty() { endings.push("\n") }

  starts = outline.find_starts(blocks)
  cuts = starts.map(start => outline.section_top(blocks, start)) + [blocks.size]
  var preamble: Text = source.trim_suffix(text)
  for at in front_matter + line_indexes(origins[..cuts[0]]) { preamble.add(lines[at]) }

  passages = List.filled_by(starts.size, section => {
    (first, end) = (cuts[section], cuts[section + 1])
    own_lines = line_indexes(origins[first..end]).map(at => with_ending(lines[at], endings[0]))
    Passage.of(document, own_lines, first, starts[section], end)
  })

  Manuscript { preamble, passages, endings }
}
