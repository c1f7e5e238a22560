// Reads Markdown's links, images and anchors as a reader sees them.
import ./anchors { anchor_size }

// This goes on each side of an image's description, to set it apart from the words around it. It's
// an empty image, which can't be mistaken for an author's prose. The old module has it too.
const image_edge = "![]()"

// A mask puts these in place of markup. UTF-8 never has these bytes.
const hidden: u8 = 0xff
const hidden_image_edge: u8 = 0xfe
const quoted_angle: u8 = 0xfd
pub const quoted_asterisk: u8 = 0xfc
const hidden_anchor: u8 = 0xfb

const blank = ascii_set(" \t")

// If a quoted title follows a space at `at`, and ends an address, returns where that ends.
fn end_after_title(text: Str, at: Size) -> Size? {
  quote = try text.get(at + 1)
  if not blank.has(text[at]) or quote is not '"' | '\'' { return none }

  var last = at + 2
  while text.get(last) is some(byte) and byte != quote and byte != '\n' {
    last += if is_escape(text, last) { 2 } else { 1 }
  }

  if text.get(last) != quote { return none }
  closer = text.skip(last + 1, blank)
  if text.get(closer) == ')' { closer + 1 } else { none }
}

// A backslash makes the mark after it an ordinary character.
fn is_escape(text: Str, at: Size) -> Bool {
  text[at] == '\\' and text.get(at + 1) is some(mark) and "\\[]()!`\"'".bytes.has(mark)
}

// Whether the line begins with "[name]:".
pub fn begins_with_definition(line: Str) -> Bool {
  if not line.starts_with("[") { return false }

  var end = 1
  while line.get(end) is some(byte) and byte is not '[' | ']' {
    end += if is_escape(line, end) { 2 } else { 1 }
  }

  line[end..].starts_with("]:") and not line[1..end].is_blank()
}

// Returns, for each byte, the size of the address that could begin there, with its round brackets.
// It works backward, so that a line full of unclosed brackets isn't read again for each of them.
fn address_sizes(text: Str) -> List<Size?> {
  // Where an address ends, if it's open as each byte is reached.
  var ends: List<Size?> = List.filled(text.size + 1, none)
  var sizes: List<Size?> = List.filled(text.size, none)
  for at in reverse 0..text.size {
    match text[at] {
      '\n' => {}
      ')' => ends[at] = at + 1
      '(' => if ends[at + 1] is some(end) {
        sizes[at] = end - at
        ends[at] = ends[end]
      }
      '\\' if is_escape(text, at) => ends[at] = ends[at + 2]
      else => ends[at] = end_after_title(text, at) else ends[at + 1]
    }
  }

  sizes
}

// Returns the end of the next run of just `size` backticks, which would close code.
fn code_end(text: Str, from: Size, size: Size) -> Size? {
  var at = from
  loop {
    start = at + (try text.bytes[at..].find('`'))
    at = text.skip(start, "`")
    if at - start == size { return at }
  }
}

// Code that wraps keeps its comments, so that a stray backtick can't hide a pin on a later line.
fn quote_marks(edit code: [u8]) {
  wraps = code.has('\n')
  for at in 0..code.size {
    if code[at] == '<' and not (wraps and code[at..].starts_with("<!--")) {
      code[at] = quoted_angle
    }

    if code[at] == '*' { code[at] = quoted_asterisk }
  }
}

// A "[" or a "![" that hasn't been closed yet.
data Opener { at: Size, is_image: Bool }

// Hides all of each link in a paragraph or a heading, except for its text. Every other byte stays
// where it is, so comments can be found in the result, and no address can affect them. Nor can code
// that's on one line, since each "<" in it is masked. So is each "*" in code.
pub fn mask(text: Str, may_have_links: Bool = true) -> List<u8> {
  var masked = copy text.bytes
  has_links = may_have_links and text.contains("](")
  if not has_links and not text.has('`') { return masked }

  addresses: List<Size?> = if has_links { address_sizes(text) } else { [] }
  var openers = List<Opener>(), unclosed_code_sizes = Set<Size>(), at = 0
  while at < text.size {
    rest = text.bytes[at..]
    if is_escape(text, at) {
      at += 2
    } else if rest.starts_with("<!--") {
      at += rest.find_bytes("-->") else break
    } else if anchor_size(rest) is some(size) {
      at += size
    } else if rest[0] == '`' {
      size = rest.skip(0, "`")
      at += size
      if unclosed_code_sizes.has(size) { continue }
      if code_end(text, at, size) is some(end) {
        quote_marks(edit masked[at..end])
        at = end
      } else {
        unclosed_code_sizes.add(size)
      }
    } else if rest[0] == '[' or rest.starts_with("![") {
      is_image = rest[0] == '!'
      openers.push(Opener { at, is_image })
      at += if is_image { 2 } else { 1 }
    } else if rest[0] == ']' {
      closer = at
      at += 1
      opener = openers.pop() else continue
      some(some(size)) = addresses.get(at) else continue
      at += size
      masked[opener.at] = hidden
      for edit byte in masked[closer..at] { byte = hidden }
      if opener.is_image {
        masked[opener.at + 1] = hidden_image_edge
        masked[closer] = hidden_image_edge
      }
    } else {
      at += 1
    }
  }

  masked
}

// Hides the anchors in one line of masked text too. Those in backticks no longer look like any.
pub fn mask_anchors(line: [u8]) -> List<u8> {
  var masked = copy line
  for at, byte in line {
    if byte == '<' and anchor_size(line[at..]) is some(size) {
      masked[at..at + size].fill(hidden_anchor)
    }
  }

  masked
}

// Returns a line as it was written, but for its anchors outside code.
pub fn without_anchors(line: Str) -> Text {
  var kept = List<u8>()
  for at, byte in mask_anchors(mask(line)) {
    if byte != hidden_anchor { kept.push(line[at]) }
  }

  kept.into_text() else panic("a mask hides only whole characters")
}

// Returns what a reader sees of masked text.
pub fn shown(masked: [u8]) -> Text {
  var bytes = List<u8>()
  for byte in masked {
    if byte == hidden_image_edge {
      bytes.extend(image_edge)
    } else if byte == quoted_angle {
      bytes.push('<')
    } else if byte == quoted_asterisk {
      bytes.push('*')
    } else if byte != hidden and byte != hidden_anchor {
      bytes.push(byte)
    }
  }

  bytes.into_text() else panic("a mask hides only whole characters")
}
