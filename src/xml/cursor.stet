// A place in an XML file's text, and the pieces that all its kinds of markup are made of.
import scan
import ../findings { Findings, Position }
import ../xml { Attribute }
import ./references
import ./syntax { is_name, is_name_char, white_space }

// A mistake after which there's no telling what the document means.
pub data Malformed { at: Position, message: Text }

pub type Cursor {
  pub input: scan.Scanner,
  pub findings: Findings,
  counted_bytes: Size = 0,
  counted_position: Position = Position {},
}

pub fn Cursor.new(text: Str, take findings: Findings) -> Cursor {
  Cursor { input: scan.new(text), findings }
}

pub fn Cursor.remaining(self) -> Size { @input.remaining() }

pub fn Cursor.eat(edit self, text: Str) -> Bool { @input.eat(text) }

pub fn Cursor.skip_white_space(edit self) { @input.skip_while(white_space) }

// Returns whether there was any.
pub fn Cursor.eat_white_space(edit self) -> Bool { not @input.eat_while(white_space).is_empty() }

// Counts on from the last call, so that a document on one long line still takes linear time.
pub fn Cursor.position(edit self) -> Position {
  for c in @input.text_since(@counted_bytes).chars { @counted_position.advance(c) }
  @counted_bytes = @input.offset()
  @counted_position
}

pub fn Cursor.stop(edit self, message: Str) -> never { fail Malformed { at: @position(), message } }

pub fn Cursor.read_name(edit self, what: Str) -> Text {
  claim if succeeds { @remaining() < (old self).remaining() }

  at = @position()
  name: Text = @input.eat_chars_while(c => c == ':' or is_name_char(c))
  if not is_name(name) { fail Malformed { at, message: "expected {what}" } }
  name
}

pub fn Cursor.read_through(edit self, end: Str, opened_at: Position, what: Str) -> Text {
  claim if succeeds { @remaining() <= (old self).remaining() }

  inside: Text = @input.eat_until_text(end)
  if not @eat(end) {
    fail Malformed { at: opened_at, message: "{what} is never closed" }
  }

  inside
}

// Reads what follows the & at `at`. A faulty reference stands for itself.
pub fn Cursor.read_reference(edit self, at: Position) -> Text {
  claim if succeeds { @remaining() <= (old self).remaining() }

  name = references.read_name(edit @input)
  if name.is_empty() or not @eat(";") {
    @findings.error(at, "a & has to be written as &amp;")
    return "&{name}"
  }

  if references.char_of(name) is some(c) { return "{c}" }
  @findings.error(at, "&{name}; isn't one of XML's five entities, or a character that it allows")
  "&{name};"
}

// Returns just what's between the quotes, and reports any faulty reference there.
fn Cursor.read_quoted(edit self) -> Text {
  claim if succeeds { @remaining() <= (old self).remaining() }

  opened_at = @position()
  quote: Char = if @eat("\"") {
    '"'
  } else if @eat("'") {
    '\''
  } else {
    @stop("expected a value in quotes")
  }

  start = @input.offset()
  loop {
    decreases @remaining()

    _ = @input.eat_chars_while(c => c != quote and c is not '&' | '<')
    if @input.peek() != '&' { break }
    at = @position()
    _ = @input.next()
    _ = @read_reference(at)
  }

  written: Text = @input.text_since(start)
  if @input.next() != quote {
    fail Malformed { at: opened_at, message: "this quote isn't closed before the next <" }
  }

  written
}

pub fn Cursor.read_attributes_as_written(edit self) -> Map<Text, Attribute> {
  claim if succeeds { @remaining() <= (old self).remaining() }

  var attributes = Map<Text, Attribute>()
  loop {
    decreases @remaining()

    is_spaced = @eat_white_space()
    if @input.peek() is '>' | '/' | '?' { return attributes }
    at = @position()
    name = @read_name("an attribute or the end of the tag")
    if not is_spaced {
      @findings.error(at, "a space is missing before the attribute {name}")
    }

    @skip_white_space()
    if not @eat("=") { @stop("expected = after the attribute {name}") }
    @skip_white_space()
    value = @read_quoted()
    if attributes.has(name) {
      @findings.error(at, "the attribute {name} is given twice")
    } else {
      attributes[name] = Attribute { value, at }
    }
  }
}

pub fn Cursor.read_attributes(edit self) -> Map<Text, Attribute> {
  claim if succeeds { @remaining() <= (old self).remaining() }

  var attributes = @read_attributes_as_written()
  for _, edit attribute in attributes { references.decode_value(edit attribute.value) }

  attributes
}
