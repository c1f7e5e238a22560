// The lines that tell a reader which terms are explained later.
import printf

const opening = "> Explained later:"
const closing = "<!-- reminder -->"

// A term, and the title of the section that explains it.
pub data Pointer { term: Text, title: Text }

pub fn line_for(pointers: [Pointer]) -> Text {
  listed = pointers.map(pointer => "{pointer.term} (see {pointer.title})").join("; ")
  "{opening} {printf.replace_control_chars(listed)}. {closing}"
}

// This goes by the line alone. In a code block, a comment or front matter, it's ordinary text.
pub fn is_reminder(line: Str) -> Bool {
  line.starts_with(opening) and line.trim_end().ends_with(closing)
}

// Whether each line in `from..end` is a reminder, or a blank line directly under one of those.
pub spec fn are_reminders(lines: [Str], from: Int, end: Int) -> Bool {
  0 <= from <= end <= lines.size and every at in from..end {
    is_reminder(lines[at]) or (at > from and lines[at].is_blank() and is_reminder(lines[at - 1]))
  }
}

// Returns the first line after any reminders that begin at `from`. At the top of a section, where
// they're printed with a blank line, that line goes too.
pub fn skip(lines: [Str], from: Size, is_at_top: Bool) -> Size {
  require from <= lines.size
  claim are_reminders(lines, from, result)
  claim if lines.get(result) is some(next) { not is_reminder(next) }

  var at = from
  while lines.get(at) is some(line) and is_reminder(line) {
    at += 1
    if is_at_top and lines.get(at) is some(below) and below.is_blank() { at += 1 }
  }

  at
}
