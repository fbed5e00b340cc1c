// Turns the bytes of an XML file into text. EPUB allows only UTF-8 and UTF-16.
import ./findings { Findings, Position }

pub table Encoding | label: Str | byte_order_mark: [u8] {
  utf8             | "UTF-8"    | [0xef, 0xbb, 0xbf]
  utf16_be         | "UTF-16"   | [0xfe, 0xff]
  utf16_le         | "UTF-16"   | [0xff, 0xfe]
}

// The lines of `text` end with LF alone, as XML says that they're to be read.
pub data Decoded { text: Text, encoding: Encoding }

pub fn is_xml_char(c: Char) -> Bool {
  c is '\t' | '\n' | '\r' | ' '..='\u{fffd}' | '\u{10000}'..='\u{10ffff}'
}

// Gives U+00A0 for a no-break space.
pub fn code_point(c: Char) -> Text { "U+{Int(c).hex(4).upper_ascii()}" }

fn Encoding.unit_at(self, bytes: [u8], at: Int) -> u32? {
  u32(try if self == :utf16_be { bytes.be16(at) } else { bytes.le16(at) })
}

// Returns the character at `at` and its size in bytes, or none if the bytes there are invalid.
fn Encoding.char_at(self, bytes: [u8], at: Size) -> (Char, Size)? {
  if self == :utf8 {
    (c, size) = try bytes.decode_char(at)
    return (c, size)
  }

  first = try @unit_at(bytes, at)
  if first is not 0xd800..=0xdbff { return (try Char.of(first), 2) }
  second = try @unit_at(bytes, at + 2)
  if second is not 0xdc00..=0xdfff { return none }
  (try Char.of(0x10000 + (first - 0xd800) * 0x400 + (second - 0xdc00)), 4)
}

// Invalid bytes are replaced, so that the rest can still be checked. They tend to come in crowds,
// so only the first is reported, and likewise the first character that XML forbids.
pub fn decode(file: [u8], edit findings: Findings) -> Decoded {
  encoding = Encoding.all.first_where(e => file.starts_with(e.byte_order_mark)) else Encoding.utf8
  bytes = file.strip_prefix(encoding.byte_order_mark) else file
  var text = "", at: Size = 0, position = Position {}
  var follows_return = false, has_invalid_bytes = false, has_forbidden_char = false
  while at < bytes.size {
    found = encoding.char_at(bytes, at)
    if found is none and not has_invalid_bytes {
      findings.error(position, "the bytes here aren't valid {encoding.label}")
      has_invalid_bytes = true
    }

    (c, size) = found else ('\u{fffd}', if encoding == :utf8 { 1 } else { 2 })
    if not is_xml_char(c) and not has_forbidden_char {
      findings.error(position, "XML forbids the character {code_point(c)}")
      has_forbidden_char = true
    }

    if not (follows_return and c == '\n') {
      normal: Char = if c == '\r' { '\n' } else { c }
      text.push_char(normal)
      position.advance(normal)
    }

    follows_return = c == '\r'
    at += size
  }

  Decoded { text, encoding }
}
