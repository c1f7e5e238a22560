// Tells whether a comment of several lines hides a heading, by reading them as if it weren't there.
import ../reminders { is_reminder }
import ./fences { Fence, closes_fence, opening_fence }
import ./flow { Flow }
import ./headings { parse_heading }
import ./pre { find_pre_closer }

data Skimmed {
  // This has passed all the lines.
  flow: Flow,
  has_heading: Bool = false,
  // Whether all the lines went on with a paragraph that was already open.
  is_same_paragraph: Bool = true,
  // The first fence that isn't closed.
  open_fence: Fence? = none,
}

// Looks for headings outside code blocks. A comment may end partway through such a block, so one
// that isn't closed is read as text, and so is each later one of its kind.
fn skim(lines: [Str], take above: Flow) -> Skimmed {
  var skimmed = Skimmed { flow: above }, next = 0

  // Without this, each "<pre>" after the last "</pre>" would search all the remaining lines again.
  var has_open_pre = false
  while lines.get(next) is some(line) {
    next += 1
    if is_reminder(line) { continue }
    if not skimmed.flow.is_in_outer_paragraph() { skimmed.is_same_paragraph = false }

    match skimmed.flow.block_kind(line) {
      :fenced(fence) => if skimmed.open_fence is none {
        skimmed.flow.note_list_marker(line)
        match fences.find_closer(lines, next, fence, skimmed.flow.margin(line)) {
          some(closer) => next = closer + 1
          none => skimmed.open_fence = fence
        }
      }
      :pre => if not has_open_pre {
        match find_pre_closer(lines, next - 1) {
          some(closer) => next = closer + 1
          none => has_open_pre = true
        }
      }
      :underline(_) => skimmed.has_heading = true
      :text => if parse_heading(line) is not none { skimmed.has_heading = true }
    }

    skimmed.flow.pass(line)
  }

  skimmed
}

// If a comment hides a code block's opening fence, its closing fence opens a block instead. `lines`
// are those after the comment.
fn stray_fence_hides_heading(lines: [Str], hidden: Fence) -> Bool {
  stray_at = lines.find_where(line => opening_fence(line) is not none) else return false
  stray = opening_fence(lines[stray_at]) else panic("that line has a fence")
  if not closes_fence(lines[stray_at], hidden) { return false }

  below = lines[stray_at + 1..]
  size = below.find_where(line => closes_fence(line, stray)) else below.size
  skim(below[..size], Flow()).has_heading
}

// Whether a comment that ends on `lines[last]` ends partway through an underlined heading. `flow`
// has passed the comment's lines as text.
pub fn ends_in_title(lines: [Str], last: Size, flow: Flow) -> Bool {
  (inside, after) = lines[last].trim().cut_text("-->")
  below = lines[reminders.skip(lines, last + 1, is_at_top: false)..]

  // A line that only finishes a comment may well have a rule or a title directly below it.
  only_finishes = after == "" and not inside.contains("<!--")
  if only_finishes {
    flow.underline_ahead(below.first_items(1)) == 1
  } else {
    flow.underline_ahead(below) is not none
  }
}

// Whether a comment from `lines[first]` to `lines[last]` would hide any of a heading. `flow` hasn't
// passed the first of them.
pub fn hides_heading(lines: [Str], first: Size, last: Size, take flow: Flow) -> Bool {
  flow.pass(lines[first])
  skimmed = skim(lines[first + 1..last + 1], flow)
  skimmed.has_heading
    or (not skimmed.is_same_paragraph and ends_in_title(lines, last, skimmed.flow))
    or (skimmed.open_fence is some(fence) and stray_fence_hides_heading(lines[last + 1..], fence))
}
