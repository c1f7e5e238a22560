// What's left of a line without its comments, and what a reader sees of that.
import ../lines { Position }
import ./masks

// Text as a reader sees it, and where each of its asterisks was written, or none for one in code.
pub data Seen { text: Text = "", asterisks: List<Position?> = [] }

pub fn asterisks_in_code(code: Str) -> List<Position?> { List.filled(code.count("*"), none) }

// Some text between comments. Its links are masked, but not yet its anchors.
pub data Span { start: Position, masked: List<u8> }

// A comment that wraps joins its first and last lines into one of these.
pub data VisibleLine {
  // This has its links and anchors as they were written.
  text: Text = "",
  spans: List<Span> = [],
  // Whether one of the comments was a pin.
  has_pin: Bool = false,
}

pub fn VisibleLine.has_anchor(self) -> Bool { @spans.any(span => masks.has_anchor(span.masked)) }

// Its anchors read as nothing.
pub fn VisibleLine.as_prose(self) -> Seen {
  var seen = Seen {}
  for span in @spans {
    masked = masks.mask_anchors(span.masked)
    seen.text.add(masks.shown(masked))
    for at, byte in masked {
      if byte == '*' {
        seen.asterisks.push(Position { ..span.start, byte: span.start.byte + at })
      }

      if byte == masks.quoted_asterisk { seen.asterisks.push(none) }
    }
  }

  seen
}

// Its anchors read as they were written.
pub fn VisibleLine.as_code(self) -> Seen {
  text = @spans.map(span => masks.shown(span.masked)).join("")
  Seen { asterisks: asterisks_in_code(text), text }
}
