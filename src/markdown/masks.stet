// A mask is a copy of some text in which single bytes are replaced, to hide its links' addresses
// and its anchors, and to quote the marks in its code. Every byte keeps its place.
import ./anchors { anchor_size }
import ./links { address_sizes, is_escape }

// This goes on each side of an image's description, to set it apart from the words around it. It's
// an empty image, which can't be mistaken for an author's prose. The old module has it too.
const image_edge = "![]()"

// A mask puts these in place of markup. UTF-8 never has these bytes.
const hidden: u8 = 0xff
const hidden_image_edge: u8 = 0xfe
const quoted_angle: u8 = 0xfd
pub const quoted_asterisk: u8 = 0xfc
const hidden_anchor: u8 = 0xfb

// Returns the end of the next run of just `size` backticks, which would close code.
fn code_end(text: Str, from: Size, size: Size) -> Size? {
  var at = from
  loop {
    start = at + (try text.bytes[at..].find('`'))
    at = text.skip(start, "`")
    if at - start == size { return at }
  }
}

// Code that wraps keeps its comments, so that a stray backtick can't hide a pin on a later line.
fn quote_marks(edit code: [u8]) {
  wraps = code.has('\n')
  for at in 0..code.size {
    if code[at] == '<' and not (wraps and code[at..].starts_with("<!--")) {
      code[at] = quoted_angle
    }

    if code[at] == '*' { code[at] = quoted_asterisk }
  }
}

// A "[" or a "![" that hasn't been closed yet.
data Opener { at: Size, is_image: Bool }

// Hides all of each link in a paragraph or a heading, except for its text, and quotes each "<" and
// "*" in code. Comments can then be found in the result, where neither an address nor code that's
// on one line can affect them.
pub fn mask(text: Str, may_have_links: Bool = true) -> List<u8> {
  var masked = copy text.bytes
  has_links = may_have_links and text.contains("](")
  if not has_links and not text.has('`') { return masked }

  addresses: List<Size?> = if has_links { address_sizes(text) } else { [] }
  var openers = List<Opener>(), unclosed_code_sizes = Set<Size>(), at = 0
  while at < text.size {
    rest = text.bytes[at..]
    if is_escape(text, at) {
      at += 2
    } else if rest.starts_with("<!--") {
      at += rest.find_bytes("-->") else break
    } else if anchor_size(rest) is some(size) {
      // A backtick or a bracket in its name opens nothing. It's left for `mask_anchors` to hide,
      // because its line may yet turn out to be indented code, which shows its anchors.
      at += size
    } else if rest[0] == '`' {
      size = rest.skip(0, "`")
      at += size
      if unclosed_code_sizes.has(size) { continue }
      if code_end(text, at, size) is some(end) {
        quote_marks(edit masked[at..end])
        at = end
      } else {
        unclosed_code_sizes.add(size)
      }
    } else if rest[0] == '[' or rest.starts_with("![") {
      is_image = rest[0] == '!'
      openers.push(Opener { at, is_image })
      at += if is_image { 2 } else { 1 }
    } else if rest[0] == ']' {
      closer = at
      at += 1
      opener = openers.pop() else continue
      some(some(size)) = addresses.get(at) else continue
      at += size
      masked[opener.at] = hidden
      for edit byte in masked[closer..at] { byte = hidden }
      if opener.is_image {
        masked[opener.at + 1] = hidden_image_edge
        masked[closer] = hidden_image_edge
      }
    } else {
      at += 1
    }
  }

  masked
}

// Hides the anchors in one line of masked text too. Those in backticks no longer look like any.
pub fn mask_anchors(line: [u8]) -> List<u8> {
  var masked = copy line
  for at, byte in line {
    if byte == '<' and anchor_size(line[at..]) is some(size) {
      masked[at..at + size].fill(hidden_anchor)
    }
  }

  masked
}

pub fn has_anchor(masked: [u8]) -> Bool {
  any at in 0..masked.size { anchor_size(masked[at..]) is not none }
}

// Returns a line as it was written, but for its anchors outside code.
pub fn without_anchors(line: Str) -> Text {
  var kept = List<u8>()
  for at, byte in mask_anchors(mask(line)) {
    if byte != hidden_anchor { kept.push(line[at]) }
  }

  kept.into_text() else panic("a mask hides only whole characters")
}

// Returns what a reader sees of masked text.
pub fn shown(masked: [u8]) -> Text {
  var bytes = List<u8>()
  for byte in masked {
    if byte == hidden_image_edge {
      bytes.extend(image_edge)
    } else if byte == quoted_angle {
      bytes.push('<')
    } else if byte == quoted_asterisk {
      bytes.push('*')
    } else if byte != hidden and byte != hidden_anchor {
      bytes.push(byte)
    }
  }

  bytes.into_text() else panic("a mask hides only whole characters")
}
