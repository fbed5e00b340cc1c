// What XML counts as white space, a name, a comment and a processing instruction.

// The reader never meets a carriage return, since decoding turns each line's end into LF. But a
// text or a value can have one that's written as &#13;.
pub const white_space = ascii_set(" \t\n\r")

pub fn is_white_space(c: Char) -> Bool { u8.of(Int(c)) is some(byte) and white_space.has(byte) }

fn is_name_start(c: Char) -> Bool { c is 'a'..='z' | 'A'..='Z' | '_' or is_wide_name_start(c) }

fn is_wide_name_start(c: Char) -> Bool {
  c is '\u{c0}'..='\u{d6}' | '\u{d8}'..='\u{f6}' | '\u{f8}'..='\u{2ff}' | '\u{370}'..='\u{37d}'
    or c is '\u{37f}'..='\u{1fff}' | '\u{200c}'..='\u{200d}' | '\u{2070}'..='\u{218f}'
    or c is '\u{2c00}'..='\u{2fef}' | '\u{3001}'..='\u{d7ff}' | '\u{f900}'..='\u{fdcf}'
    or c is '\u{fdf0}'..='\u{fffd}' | '\u{10000}'..='\u{effff}'
}

pub fn is_name_char(c: Char) -> Bool {
  is_name_start(c)
    or c is '0'..='9' | '-' | '.' | '\u{b7}' | '\u{300}'..='\u{36f}' | '\u{203f}'..='\u{2040}'
}

// Whether `text` is an XML name with no colon, as an id has to be.
pub fn is_plain_name(text: Str) -> Bool {
  text.chars.first() is some(first) and is_name_start(first) and text.chars.all(is_name_char)
}

// Whether `text` is a plain name, with or without a prefix.
pub fn is_name(text: Str) -> Bool {
  (first, second) = text.cut(':')
  local = second else return is_plain_name(first)
  is_plain_name(first) and is_plain_name(local)
}

// Whether XML allows `inside` between <!-- and -->.
pub fn is_comment(inside: Str) -> Bool { not inside.contains("--") and not inside.ends_with("-") }

// Whether `inside` makes a processing instruction, between <? and ?>.
pub fn is_instruction(inside: Str) -> Bool {
  name = inside.first_bytes(inside.find_in(white_space) else inside.size)
  is_name(name) and not name.equals_no_case_ascii("xml")
}
