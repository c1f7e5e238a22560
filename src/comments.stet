// Tells what a comment is for: a pin, a section that's hidden on purpose, or one that's left open.
part of markdown

fn is_in_word(char: Char) -> Bool { unicode.is_letter(char) or unicode.is_digit(char) }

// `comment` begins with its "<!--".
fn is_pin(comment: Str) -> Bool {
  words = unicode.trim_where(comment.trim_prefix("<!--"), char => char == '-' or char.is_space())
  (first_word, _) = unicode.split_prefix_where(words, is_in_word)
  first_word.equals_no_case_ascii("pinned")
}

fn is_one_comment(text: Str) -> Bool {
  (comment, after) = text.trim().cut_text("-->")
  comment.starts_with("<!--") and after == ""
}

// Whether this is the kind of comment that an author writes to hide a section. `before` is what
// comes before it on its line.
fn may_hide_headings(before: Str, comment: Str) -> Bool {
  before.is_blank() and not comment.trim_prefix("<!--").contains("<!--") and not is_pin(comment)
}

// `open_fence` begins a code block that isn't closed. What follows that is read as text.
data Skimmed { headings: List<Str> = [], open_fence: Fence? = none }

// Finds the headings in the remaining lines, as if no comment hid them.
fn Reader.skim(edit self) -> Skimmed {
  var skimmed = Skimmed {}
  while @next_line() is some(line) {
    if skimmed.open_fence is none and opening_fence(line) is some(fence) {
      opened_at = @line_number
      _ = @read_code_block(line, fence) catch Unclosed(_) {
        skimmed.open_fence = fence
        @line_number = opened_at
      }
    } else if parse_heading(line) is not none {
      skimmed.headings.push(line)
    }
  }

  skimmed
}

// If a comment hides a code block's opening fence, its closing fence opens a block instead. Returns
// the headings in that block. `lines` are those after the comment.
fn headings_after_stray_fence(lines: [Str], hidden: Fence) -> List<Str> {
  stray_at = lines.find_where(line => opening_fence(line) is not none) else return []
  stray = opening_fence(lines[stray_at]) else panic("that line has a fence")
  if not closes_fence(lines[stray_at], hidden) { return [] }

  below = lines[stray_at + 1..]
  size = below.find_where(line => closes_fence(line, stray)) else below.size
  var reader = Reader { lines: below[..size] }
  reader.skim().headings
}

// Returns the headings that are hidden by the comment from line `opened_at` to the line just read.
fn Reader.hidden_headings(self, opened_at: Size) -> List<Str> {
  var inside = Reader { lines: @lines[opened_at..@line_number], is_in_list: @is_in_list }
  Skimmed { headings, open_fence } = inside.skim()
  fence = open_fence else return headings
  headings + headings_after_stray_fence(@lines[@line_number..], fence)
}
