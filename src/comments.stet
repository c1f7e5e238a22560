// Tells what a comment is for: a pin, a section that's hidden on purpose, or one that's left open.
part of markdown

// `comment` may be given with or without its "<!--".
fn is_pin(comment: Str) -> Bool {
  text = unicode.trim_where(comment.trim_prefix("<!--"), char => char == '-' or char.is_space())
  (first_word, _) = unicode.split_prefix_where(text, is_in_word)
  first_word.equals_no_case_ascii("pinned")
}

// Such a comment was left open, and ends at the pin's "-->".
fn swallows_pin(comment: Str) -> Bool {
  comment.trim_prefix("<!--").cut_text("<!--").1 is some(inner)
    and inner.split_text("<!--").any(is_pin)
}

fn is_one_comment(text: Str) -> Bool {
  (comment, after) = text.trim().cut_text("-->")
  comment.starts_with("<!--") and after == ""
}

// Whether this is the kind of comment that an author writes to hide a section. `before` is what
// comes before it on its line.
fn may_hide_headings(before: Str, comment: Str) -> Bool {
  before.is_blank() and not comment.trim_prefix("<!--").contains("<!--") and not is_pin(comment)
}

data Skimmed {
  has_heading: Bool = false,
  // Whether all the lines went on with a paragraph that was already open.
  is_same_paragraph: Bool = true,
  // This begins a code block that isn't closed. What follows it is read as text.
  open_fence: Fence? = none,
}

// Looks through the remaining lines as if no comment hid them.
fn Reader.skim(edit self) -> Skimmed {
  var skimmed = Skimmed {}
  last_pre_closer = @lines.find_last_where(line => after_pre(line) is not none) else -1
  while @next_line() is some(line) {
    if is_reminder(line) { continue }
    if not @flow.is_in_outer_paragraph() { skimmed.is_same_paragraph = false }
    if skimmed.open_fence is none and opening_fence(line) is some(fence) {
      opened_at = @line_number
      _ = @read_code_block(line, fence) catch Unclosed(_) {
        skimmed.open_fence = fence
        @line_number = opened_at
      }
    } else if opens_pre(line) and @line_number - 1 <= last_pre_closer {
      @line_number = 1 + (find_pre_closer(@lines, @line_number - 1) else panic("it's closed"))
    } else if parse_heading(line) is not none or @flow.underline(line) is not none {
      skimmed.has_heading = true
    }

    @flow.pass(line)
  }

  skimmed
}

// If a comment hides a code block's opening fence, its closing fence opens a block instead. `lines`
// are those after the comment.
fn stray_fence_hides_heading(lines: [Str], hidden: Fence) -> Bool {
  stray_at = lines.find_where(line => opening_fence(line) is not none) else return false
  stray = opening_fence(lines[stray_at]) else panic("that line has a fence")
  if not closes_fence(lines[stray_at], hidden) { return false }

  below = lines[stray_at + 1..]
  size = below.find_where(line => closes_fence(line, stray)) else below.size
  var reader = Reader { lines: below[..size] }
  reader.skim().has_heading
}

// Whether a comment that ends on the line just read ends partway through an underlined heading.
// `flow` has passed the comment's lines as text.
fn Reader.ends_in_title(self, flow: Flow) -> Bool {
  (inside, after) = @lines[@line_number - 1].trim().cut_text("-->")
  below = @lines[reminders.skip(@lines, @line_number, is_at_top: false)..]

  // A line that only finishes a comment may well have a rule or a title directly below it.
  only_finishes = after == "" and not inside.contains("<!--")
  if only_finishes {
    flow.underline_ahead(below.first_items(1)) == 1
  } else {
    flow.underline_ahead(below) is not none
  }
}

// Whether the comment from line `opened_at` to the line just read would hide any of a heading.
fn Reader.hides_heading(self, opened_at: Size) -> Bool {
  var inside = Reader { lines: @lines[opened_at..@line_number], flow: @flow }
  inside.flow.pass(@lines[opened_at - 1])
  skimmed = inside.skim()
  skimmed.has_heading
    or (not skimmed.is_same_paragraph and @ends_in_title(inside.flow))
    or (skimmed.open_fence is some(fence)
      and stray_fence_hides_heading(@lines[@line_number..], fence))
}
