// The settings between two lines of "---" at the top of a file, which are no part of its rules.
import unicode
import ../reminders { are_reminders }
import ../words { is_in_word }

fn is_edge(line: Str) -> Bool { line.trim_end() == "---" }

// Whether the line begins with a word and a colon, as in "title:" or "page-size:".
fn begins_with_key(line: Str) -> Bool {
  (key, rest) = unicode.split_prefix_where(line, char => is_in_word(char) or char is '-' | '_')
  key.chars.any(is_in_word) and rest.starts_with(":")
}

// Returns the lines that the front matter takes, if there is any. Old reminders can come only
// before its second line, since until then it isn't known to be front matter.
pub fn find_front_matter(lines: [Str]) -> List<Size> {
  // It stops at its first closing line, so it takes none of the rules below that.
  claim result.is_empty() or is_front_matter(lines, result)

  first = reminders.skip(lines, 0, is_at_top: true)
  if first == lines.size or not is_edge(lines[first]) { return [] }
  second = reminders.skip(lines, first + 1, is_at_top: false)
  if second == lines.size or not begins_with_key(lines[second]) { return [] }
  for last in second + 1..lines.size {
    if is_edge(lines[last]) {
      return [first] + List.filled_by(last + 1 - second, below => second + below)
    }
  }

  []
}

spec fn is_front_matter(lines: [Str], taken: [Size]) -> Bool {
  taken.size >= 3 and every index, at in taken {
    at < lines.size
      and are_reminders(lines, if index == 0 { 0 } else { taken[index - 1] + 1 }, at)
      and (lines[at].trim_end() == "---") == (index == 0 or index == taken.size - 1)
  }
}
