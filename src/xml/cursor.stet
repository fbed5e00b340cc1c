// A place in an XML file's text, and the pieces that all its kinds of markup are made of.
import scan
import ../encoding
import ../findings { Findings, Position }
import ../xml { Attribute }
import ./syntax { is_name, is_name_char, white_space }

// A mistake after which there's no telling what the document means.
pub data Malformed { at: Position, message: Text }

pub type Cursor {
  pub input: scan.Scanner,
  pub findings: Findings,
  counted_bytes: Size = 0,
  counted_position: Position = Position {},
}

pub fn Cursor.new(text: Str, take findings: Findings) -> Cursor {
  Cursor { input: scan.new(text), findings }
}

pub fn Cursor.remaining(self) -> Size { @input.remaining() }

pub fn Cursor.eat(edit self, text: Str) -> Bool { @input.eat(text) }

pub fn Cursor.skip_white_space(edit self) { @input.skip_while(white_space) }

// Returns whether there was any.
pub fn Cursor.eat_white_space(edit self) -> Bool { not @input.eat_while(white_space).is_empty() }

// Counts on from the last call, so that a document on one long line still takes linear time.
pub fn Cursor.position(edit self) -> Position {
  for c in @input.text_since(@counted_bytes).chars { @counted_position.advance(c) }
  @counted_bytes = @input.offset()
  @counted_position
}

pub fn Cursor.stop(edit self, message: Str) -> never { fail Malformed { at: @position(), message } }

pub fn Cursor.read_name(edit self, what: Str) -> Text {
  claim if succeeds { @remaining() < (old self).remaining() }

  at = @position()
  name: Text = @input.eat_chars_while(c => c == ':' or is_name_char(c))
  if not is_name(name) { fail Malformed { at, message: "expected {what}" } }
  name
}

pub fn Cursor.read_through(edit self, end: Str, opened_at: Position, what: Str) -> Text {
  claim if succeeds { @remaining() <= (old self).remaining() }

  inside: Text = @input.eat_until_text(end)
  if not @eat(end) {
    fail Malformed { at: opened_at, message: "{what} is never closed" }
  }

  inside
}

table predefined_entity(name: Str) -> Char? {
  "amp"  => '&'
  "lt"   => '<'
  "gt"   => '>'
  "quot" => '"'
  "apos" => '\''
  else   => none
}

// Reads "#233" or "#xe9".
fn numbered_char(reference: Str) -> Char? {
  number = try reference.strip_prefix("#")
  code = try if number.strip_prefix("x") is some(hex) {
    hex.parse_digits(16)
  } else {
    number.parse_digits(10)
  }

  c = try Char.of(try u32.of(code))
  if encoding.is_xml_char(c) { c } else { none }
}

// Reads what follows the & at `at`. A faulty reference stands for itself.
pub fn Cursor.read_reference(edit self, at: Position) -> Text {
  claim if succeeds { @remaining() <= (old self).remaining() }

  name: Text = @input.eat_chars_while(c => c == '#' or is_name_char(c))
  if name.is_empty() or not @eat(";") {
    @findings.error(at, "a & has to be written as &amp;")
    return "&{name}"
  }

  if (predefined_entity(name) else numbered_char(name)) is some(c) { return "{c}" }
  @findings.error(at, "&{name}; isn't one of XML's five entities, or a character that it allows")
  "&{name};"
}

// With `as_written`, the value is just what's between the quotes.
fn Cursor.read_attribute_value(edit self, as_written: Bool) -> Text {
  claim if succeeds { @remaining() <= (old self).remaining() }

  opened_at = @position()
  quote: Char = if @eat("\"") {
    '"'
  } else if @eat("'") {
    '\''
  } else {
    @stop("expected a value in quotes")
  }

  start = @input.offset()
  var value = ""
  loop {
    at = @position()
    match @input.next() {
      none | some('<') => fail Malformed {
        at: opened_at,
        message: "this quote isn't closed before the next <",
      }
      some(c) if c == quote => break
      some('&') => value.add(@read_reference(at))
      some('\t' | '\n') => value.push(' ')
      some(c) => value.push_char(c)
    }
  }

  if as_written { @input.text_since(start).trim_suffix("{quote}") } else { value }
}

pub fn Cursor.read_attributes(edit self, as_written: Bool = false) -> Map<Text, Attribute> {
  claim if succeeds { @remaining() <= (old self).remaining() }

  var attributes = Map<Text, Attribute>()
  loop {
    decreases @remaining()

    is_spaced = @eat_white_space()
    if @input.peek() is '>' | '/' | '?' { return attributes }
    at = @position()
    name = @read_name("an attribute or the end of the tag")
    if not is_spaced {
      @findings.error(at, "a space is missing before the attribute {name}")
    }

    @skip_white_space()
    if not @eat("=") { @stop("expected = after the attribute {name}") }
    @skip_white_space()
    value = @read_attribute_value(as_written)
    if attributes.has(name) {
      @findings.error(at, "the attribute {name} is given twice")
    } else {
      attributes[name] = Attribute { value, at }
    }
  }
}
