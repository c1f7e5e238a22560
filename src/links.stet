// Reads Markdown's links and images as a reader sees them.

// This goes on each side of an image's description, to set it apart from the words around it. It's
// an empty image, which can't be mistaken for an author's prose. The old module has it too.
const image_edge = "![]()"

const blank = ascii_set(" \t")

// If a quoted title follows a space at `at`, and ends an address, returns where that ends.
fn end_after_title(text: Str, at: Size) -> Size? {
  quote = try text.get(at + 1)
  if not blank.has(text[at]) or quote is not '"' | '\'' { return none }

  var last = at + 2
  while text.get(last) is some(byte) and byte != quote and byte != '\n' {
    last += if is_escape(text, last) { 2 } else { 1 }
  }

  if text.get(last) != quote { return none }
  closer = text.skip(last + 1, blank)
  if text.get(closer) == ')' { closer + 1 } else { none }
}

// A backslash makes the mark after it an ordinary character.
fn is_escape(text: Str, at: Size) -> Bool {
  text[at] == '\\' and text.get(at + 1) is some(mark) and "\\[]()!`\"'".bytes.has(mark)
}

// Returns, for each byte, the size of the address that could begin there, with its round brackets.
// It works backward, so that a line full of unclosed brackets isn't read again for each of them.
pub fn address_sizes(text: Str) -> List<Size?> {
  // Where an address ends, if it's open as each byte is reached.
  var ends: List<Size?> = List.filled(text.size + 1, none)
  var sizes: List<Size?> = List.filled(text.size, none)
  for at in reverse 0..text.size {
    match text[at] {
      '\n' => {}
      ')' => ends[at] = at + 1
      '(' => if ends[at + 1] is some(end) {
        sizes[at] = end - at
        ends[at] = ends[end]
      }
      '\\' if is_escape(text, at) => ends[at] = ends[at + 2]
      else => ends[at] = end_after_title(text, at) else ends[at + 1]
    }
  }

  sizes
}

// Code runs from the backticks at `start` to the next run of as many. If there's no such run, this
// returns the end of the backticks themselves.
fn code_end(text: Str, start: Size) -> Size {
  opener_end = text.skip(start, "`")
  var at = opener_end
  while text.bytes[at..].find('`') is some(gap) {
    closer = at + gap
    at = text.skip(closer, "`")
    if at - closer == opener_end - start { return at }
  }

  opener_end
}

// A "[" or a "![" that hasn't been closed yet.
data Opener { piece: Size, is_image: Bool }

// Returns a paragraph or a title with just the text of each link, and the description of each
// image.
pub fn visible_text(text: Str) -> Text {
  if not text.contains("](") { return text }

  addresses = address_sizes(text)
  var pieces = List<Str>(), openers = List<Opener>(), copied = 0, at = 0
  while at < text.size {
    is_image = text.bytes[at..].starts_with("![")
    if is_escape(text, at) {
      at += 2
    } else if text[at] == '`' {
      at = code_end(text, at)
    } else if text[at] == '[' or is_image {
      mark: Str = if is_image { "![" } else { "[" }
      pieces.extend([text[copied..at], mark])
      openers.push(Opener { piece: pieces.size - 1, is_image })
      at += mark.size
      copied = at
    } else if text[at] == ']' {
      at += 1
      opener = openers.pop() else continue
      some(some(size)) = addresses.get(at) else continue
      edge: Str = if opener.is_image { image_edge } else { "" }
      pieces[opener.piece] = edge
      pieces.extend([text[copied..at - 1], edge])
      at += size
      copied = at
    } else {
      at += 1
    }
  }

  pieces.push(text[copied..])
  pieces.join("")
}
