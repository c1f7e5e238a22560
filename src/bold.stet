// Keeps bold text that repeats a term from becoming its definition, by writing it with underscores.
import ./legacy { Repeat }
import ./lines { Position }
import ./manuscript { Manuscript, Passage }
import ./order { Order }
import ./words { begins_with_word, ends_in_word }

// Returns the four asterisks around this bold text, or none where underscores wouldn't show as
// bold.
fn replaceable_marks(passage: Passage, repeat: Repeat) -> List<Position>? {
  var marks = List<Position>()
  for at in [repeat.opener, repeat.opener + 1, repeat.closer, repeat.closer + 1] {
    marks.push(try passage.asterisks[at])
  }

  (first, last) = (marks[0], marks[3])
  is_touched = ends_in_word(passage.lines[first.line][..first.byte])
    or begins_with_word(passage.lines[last.line][last.byte + 1..])
  if is_touched { none } else { marks }
}

spec fn differs_only_by_underscores(edited: [u8], line: [u8]) -> Bool {
  edited.size == line.size
    and every at, byte in line { edited[at] == byte or (byte == '*' and edited[at] == '_') }
}

fn with_underscores(line: Str, marks: [Size]) -> Text {
  require marks.all(at => line.get(at) == '*')
  claim differs_only_by_underscores(result, line)

  var bytes = copy line.bytes
  for at in marks { bytes[at] = '_' }
  bytes.into_text() else panic("an asterisk is a whole character")
}

// Changes each repeat that `order` puts ahead of its term's definition.
pub fn demote_repeats(edit manuscript: Manuscript, repeats: [Repeat], order: Order) {
  // Whatever the old module says, nothing but an asterisk changes.
  claim manuscript.preamble == old manuscript.preamble
  claim manuscript.passages.size == old manuscript.passages.size
  claim every section, passage in old manuscript.passages {
    edited = manuscript.passages[section].lines
    edited.size == passage.lines.size
      and every at, line in passage.lines { differs_only_by_underscores(edited[at], line) }
  }

  // These are kept by section and line, so that a long line is copied only once.
  var marks = Map<(Size, Size), List<Size>>()
  for repeat in repeats {
    if order.places[repeat.section] >= order.places[repeat.defined_in] { continue }
    own = replaceable_marks(manuscript.passages[repeat.section], repeat) else continue
    for mark in own {
      marks.get_or_insert((repeat.section, mark.line), []).push(mark.byte)
    }
  }

  for (section, at), bytes in marks {
    line = with_underscores(manuscript.passages[section].lines[at], bytes)
    manuscript.passages[section].lines[at] = line
  }
}
