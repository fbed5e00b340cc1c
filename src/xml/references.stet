// What references such as &amp; and &#233; stand for.
import ../encoding

table predefined_entity(name: Str) -> Char? {
  "amp"  => '&'
  "lt"   => '<'
  "gt"   => '>'
  "quot" => '"'
  "apos" => '\''
  else   => none
}

// Reads "#233" or "#xe9".
fn numbered_char(reference: Str) -> Char? {
  number = try reference.strip_prefix("#")
  code = try if number.strip_prefix("x") is some(hex) {
    hex.parse_digits(16)
  } else {
    number.parse_digits(10)
  }

  c = try Char.of(try u32.of(code))
  if encoding.is_xml_char(c) { c } else { none }
}

// `name` is what stands between the & and the semicolon.
pub fn char_of(name: Str) -> Char? { predefined_entity(name) else numbered_char(name) }
