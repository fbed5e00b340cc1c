// A place in an XML file's text, and the pieces that all its kinds of markup are made of.
import scan
import ../findings { Findings, Position }
import ../xml { Attribute }
import ./references
import ./syntax { is_name, is_name_char, is_white_space, white_space }

// A mistake after which there's no telling what the document means.
pub data Malformed { at: Position, message: Text }

pub type Cursor {
  pub input: scan.Scanner,
  pub findings: Findings,
  counted_bytes: Size = 0,
  counted_position: Position = Position {},
}

pub fn Cursor.new(text: Str, take findings: Findings) -> Cursor {
  Cursor { input: scan.new(text), findings }
}

pub fn Cursor.remaining(self) -> Size { @input.remaining() }

pub inline fn Cursor.eat(edit self, text: Str) -> Bool { @input.eat(text) }

pub fn Cursor.skip_white_space(edit self) { @input.skip_while(white_space) }

// Returns whether there was any.
pub fn Cursor.eat_white_space(edit self) -> Bool { not @input.eat_while(white_space).is_empty() }

// Counts on from the last call, so that a document on one long line still takes linear time.
pub fn Cursor.position(edit self) -> Position {
  for c in @input.text_since(@counted_bytes).chars { @counted_position.advance(c) }
  @counted_bytes = @input.offset()
  @counted_position
}

pub fn Cursor.stop(edit self, message: Str) -> never { fail Malformed { at: @position(), message } }

pub fn Cursor.read_name(edit self, what: Str) -> Text {
  claim if succeeds { @remaining() < (old self).remaining() }

  at = @position()
  name: Text = @input.eat_chars_while(c => c == ':' or is_name_char(c))
  if not is_name(name) { fail Malformed { at, message: "expected {what}" } }
  name
}

pub fn Cursor.read_through(edit self, end: Str, opened_at: Position, what: Str) -> Text {
  claim if succeeds { @remaining() <= (old self).remaining() }

  inside: Text = @input.eat_until_text(end)
  if not @eat(end) {
    fail Malformed { at: opened_at, message: "{what} is never closed" }
  }

  inside
}

// Reads what follows the & at `at`. A faulty reference stands for itself.
pub fn Cursor.read_reference(edit self, at: Position) -> Text {
  claim if succeeds { @remaining() <= (old self).remaining() }

  name = @input.eat_chars_while(c => c == '#' or is_name_char(c))
  if name.is_empty() or not @eat(";") {
    @findings.error(at, "a & has to be written as &amp;")
    return "&{name}"
  }

  if references.char_of(name) is some(c) { return "{c}" }
  @findings.error(at, "&{name}; isn't one of XML's five entities, or a character that it allows")
  "&{name};"
}

// The quotation mark that opened a value.
type Quote { mark: Char, at: Position }

fn Cursor.open_quote(edit self) -> Quote {
  at = @position()
  if @eat("\"") { return Quote { mark: '"', at } }
  if @eat("'") { return Quote { mark: '\'', at } }
  @stop("expected a value in quotes")
}

// Reads a value's next character. Returns none if that closes it.
inline fn Cursor.next_in(edit self, quote: Quote) -> Char? {
  claim if succeeds { @remaining() < (old self).remaining() }

  match @input.next() {
    none | some('<') => fail Malformed {
      at: quote.at,
      message: "this quote isn't closed before the next <",
    }
    some(c) => if c == quote.mark { none } else { c }
  }
}

// Reads a value in quotes. References become their characters, and plain white space becomes
// spaces.
pub fn Cursor.read_value(edit self) -> Text {
  claim if succeeds { @remaining() <= (old self).remaining() }

  quote = @open_quote()
  var value = ""
  loop {
    decreases @remaining()

    if @input.peek_byte() == '&' {
      at = @position()
      _ = @eat("&")
      value.add(@read_reference(at))
    } else {
      c = @next_in(quote) else return value
      value.push_char(if is_white_space(c) { ' ' } else { c })
    }
  }
}

// Returns just what's between the quotes. A faulty reference there is reported all the same.
pub fn Cursor.read_value_as_written(edit self) -> Text {
  claim if succeeds { @remaining() <= (old self).remaining() }

  quote = @open_quote()
  start = @input.offset()
  loop {
    decreases @remaining()

    at = @position()
    c = @next_in(quote) else break
    if c == '&' { _ = @read_reference(at) }
  }

  @input.text_since(start).trim_suffix("{quote.mark}")
}

pub fn Cursor.read_attributes(
  edit self,
  read_value: fn(edit Cursor) -> Text fails Malformed,
) -> Map<Text, Attribute> {
  claim if succeeds { @remaining() <= (old self).remaining() }

  var attributes = Map<Text, Attribute>()
  loop {
    decreases @remaining()

    is_spaced = @eat_white_space()
    if @input.peek() is '>' | '/' | '?' { return attributes }
    at = @position()
    name = @read_name("an attribute or the end of the tag")
    if not is_spaced {
      @findings.error(at, "a space is missing before the attribute {name}")
    }

    @skip_white_space()
    if not @eat("=") { @stop("expected = after the attribute {name}") }
    @skip_white_space()
    value = read_value(edit self)
    if attributes.has(name) {
      @findings.error(at, "the attribute {name} is given twice")
    } else {
      attributes[name] = Attribute { value, at }
    }
  }
}
