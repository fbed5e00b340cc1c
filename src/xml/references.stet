// What references such as &amp; and &#233; stand for.
import scan
import ../encoding
import ./syntax { is_name_char, white_space }

table predefined_entity(name: Str) -> Char? {
  "amp"  => '&'
  "lt"   => '<'
  "gt"   => '>'
  "quot" => '"'
  "apos" => '\''
  else   => none
}

// Reads "#233" or "#xe9".
fn numbered_char(reference: Str) -> Char? {
  number = try reference.strip_prefix("#")
  code = try if number.strip_prefix("x") is some(hex) {
    hex.parse_digits(16)
  } else {
    number.parse_digits(10)
  }

  c = try Char.of(try u32.of(code))
  if encoding.is_xml_char(c) { c } else { none }
}

// Reads what stands between a reference's & and its semicolon, if it has one.
pub fn read_name(edit input: scan.Scanner) -> Text {
  input.eat_chars_while(c => c == '#' or is_name_char(c))
}

pub fn char_of(name: Str) -> Char? { predefined_entity(name) else numbered_char(name) }

const needs_decoding = ascii_set_where(c => c == '&' or white_space.has(c))

// Turns an attribute's value as it's written into what it means. A reference becomes its character,
// unless it's faulty, and each character of white space becomes a space.
pub fn decode_value(edit value: Text) {
  if value.find_in(needs_decoding) is none { return }
  var input = scan.new(value), decoded = ""
  loop {
    decreases input.remaining()

    decoded.add(input.eat_until_one_of(needs_decoding))
    match input.next() {
      none => break
      some('&') => {
        name = read_name(edit input)
        if char_of(name) is some(c) and input.eat(";") {
          decoded.push_char(c)
        } else {
          decoded.add("&{name}")
        }
      }
      some(_) => decoded.push(' ')
    }
  }

  value = decoded
}
