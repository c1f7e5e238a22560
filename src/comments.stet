// Tells what a comment is for: a pin, a section that's hidden on purpose, or one that's left open.
part of markdown

// `comment` may be given with or without its "<!--".
fn is_pin(comment: Str) -> Bool {
  text = unicode.trim_where(comment.trim_prefix("<!--"), char => char == '-' or char.is_space())
  (first_word, _) = unicode.split_prefix_where(text, is_in_word)
  first_word.equals_no_case_ascii("pinned")
}

// Such a comment was left open, and ends at the pin's "-->".
fn swallows_pin(comment: Str) -> Bool {
  comment.trim_prefix("<!--").cut_text("<!--").1 is some(inner)
    and inner.split_text("<!--").any(is_pin)
}

fn is_one_comment(text: Str) -> Bool {
  (comment, after) = text.trim().cut_text("-->")
  comment.starts_with("<!--") and after == ""
}

// Whether this is the kind of comment that an author writes to hide a section. `before` is what
// comes before it on its line.
fn may_hide_headings(before: Str, comment: Str) -> Bool {
  before.is_blank() and not comment.trim_prefix("<!--").contains("<!--") and not is_pin(comment)
}
