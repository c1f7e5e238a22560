// Splits a rulebook in Markdown into its sections. Below any front matter, markdown/reader.stet
// turns its lines into blocks, and outline.stet gathers those.
import ./lines { split, without_ending, without_mark }
import ./markdown/front_matter { find_front_matter }
import ./markdown/reader { Origin, Reader, is_reading_of }
import ./markdown/underlines
import ./outline { Block }
import ./reminders { are_reminders, is_reminder }
import ./rulebook { Rulebook }

// There's an origin for each block.
data Reading { front_matter: List<Size>, blocks: List<Block> = [], origins: List<Origin> = [] }

// The line after the front matter and this many blocks.
spec fn end_after(reading: Reading, blocks: Int) -> Int {
  reading.origins.get(blocks - 1)?.end else ((reading.front_matter.last() else -1) + 1)
}

// No line below the front matter is read twice, and only old reminders are passed over.
spec fn covers(reading: Reading, lines: [Str], end: Int) -> Bool {
  reading.origins.size == reading.blocks.size
    and are_reminders(lines, end_after(reading, reading.blocks.size), end)
    and every at, origin in reading.origins {
      are_reminders(lines, end_after(reading, at), origin.start)
        and is_reading_of(reading.blocks[at], lines, origin.start, origin.end)
        and not is_reminder(lines[origin.start])
    }
}

fn read_blocks(lines: [Str]) -> Reading {
  claim if succeeds {
    result.front_matter == find_front_matter(lines) and covers(result, lines, lines.size)
  }

  var reading = Reading { front_matter: find_front_matter(lines) }
  var reader = Reader(lines, top: (reading.front_matter.last() else -1) + 1)
  while not reader.is_at_end() {
    invariant covers(reading, lines, reader.line_number)
    invariant reader.lines == lines and not reader.is_at_reminder()

    (block, origin) = reader.next_block()
    reading.blocks.push(block)
    reading.origins.push(origin)
  }

  reading
}

fn lines_of(source: Str) -> List<Str> { split(without_mark(source)).map(without_ending) }

// A rulebook, and where its parts are in its file. The old reminders are the lines that are neither
// in the front matter nor in a block's origin.
pub data Document {
  book: Rulebook,
  front_matter: List<Size>,
  blocks: List<Block>,
  origins: List<Origin>,
}

pub fn read(source: Str) -> Document {
  claim if succeeds {
    result.blocks == underlines.make_headings(read_blocks(lines_of(source)).blocks)
      and outline.is_outline_of(result.book, result.blocks)
  }

  reading = read_blocks(lines_of(source))
  blocks = underlines.make_headings(reading.blocks)
  book = outline.gather(blocks)
  Document { book, front_matter: reading.front_matter, blocks, origins: reading.origins }
}

pub fn parse(source: Str) -> Rulebook {
  claim if succeeds {
    outline.is_outline_of(result, underlines.make_headings(read_blocks(lines_of(source)).blocks))
  }

  read(source).book
}
