// Reads a DOCTYPE. Its declarations could change what the document says, and aren't read, so
// they're refused (rule 7).
import ../findings { Position }
import ./cursor { Cursor, Malformed }
import ./syntax { is_comment, is_instruction, is_name, is_white_space, white_space }

// Where a DOCTYPE stands in its file. One that's late comes after the root's start tag.
pub type Place = first | repeated | late

// The worst of what follows a DOCTYPE's name.
type Rest = harmless | junk | declarations

const punctuation = ascii_set("\"'<>[]")
const name_ends = ascii_set_where(c => white_space.has(c) or c is '[' | '<' | '>')

// Skips one piece of the DOCTYPE at `at`: a space, a part whose ] and > close nothing, or other
// text up to any punctuation. Returns whether it was white space, a comment or a processing
// instruction.
fn skip_piece(edit cursor: Cursor, at: Position) -> Bool {
  claim if succeeds { cursor.remaining() < (old cursor).remaining() }

  here = cursor.position()
  if cursor.eat("<!--") {
    return is_comment(cursor.read_through("-->", here, "this comment"))
  }

  if cursor.eat("<?") {
    return is_instruction(cursor.read_through("?>", at, "this DOCTYPE"))
  }

  match cursor.input.next() {
    none => fail Malformed { at, message: "this DOCTYPE is never closed" }
    some('"') => _ = cursor.read_through("\"", here, "this quote")
    some('\'') => _ = cursor.read_through("'", here, "this quote")
    some('<') => if cursor.eat("![") { _ = cursor.read_through("]]>", at, "this DOCTYPE") }
    some(c) if is_white_space(c) => return true
    some(_) => _ = cursor.input.eat_until_one_of(punctuation)
  }

  false
}

// Skips what follows a [ in the DOCTYPE at `at`, through its ]. Returns whether there was anything
// but white space, comments and processing instructions.
fn skip_brackets(edit cursor: Cursor, at: Position) -> Bool {
  claim if succeeds { cursor.remaining() <= (old cursor).remaining() }

  var has_declarations = false
  while not cursor.eat("]") {
    decreases cursor.remaining()

    if not skip_piece(edit cursor, at) { has_declarations = true }
  }

  has_declarations
}

// Returns whether there was white space, and then a valid name.
fn skip_name(edit cursor: Cursor) -> Bool {
  claim cursor.remaining() <= (old cursor).remaining()

  is_spaced = cursor.eat_white_space()
  is_valid = is_name(cursor.input.eat_until_one_of(name_ends))
  cursor.skip_white_space()
  is_spaced and is_valid
}

// Skips through the > of the DOCTYPE at `at`. Anything but one pair of brackets is junk.
fn skip_rest(edit cursor: Cursor, at: Position) -> Rest {
  claim if succeeds { cursor.remaining() <= (old cursor).remaining() }

  var rest = Rest.harmless
  if cursor.eat("[") and skip_brackets(edit cursor, at) { rest = :declarations }
  cursor.skip_white_space()
  while not cursor.eat(">") {
    decreases cursor.remaining()

    if rest == :harmless { rest = :junk }
    if not cursor.eat("[") {
      _ = skip_piece(edit cursor, at)
    } else if skip_brackets(edit cursor, at) {
      rest = :declarations
    }
  }

  rest
}

// A DOCTYPE that's neither late nor external gets just the first of these errors.
table error_of(place: Place, rest: Rest, has_name: Bool) -> Str? {
  :repeated | _             | _    => "a file can have only one DOCTYPE"
  _         | :declarations | _    => "a DOCTYPE's declarations aren't read, so remove them"
  _         | :harmless     | true => none
  _         | _             | _    => "this DOCTYPE is malformed"
}

// Reads what follows the <!DOCTYPE at `at`.
pub fn read(edit cursor: Cursor, at: Position, place: Place) {
  claim if succeeds { cursor.remaining() <= (old cursor).remaining() }

  if place == :late {
    cursor.findings.error(at, "a DOCTYPE has to come before the root element")
  }

  has_name = skip_name(edit cursor)
  is_external = cursor.eat("SYSTEM") or cursor.eat("PUBLIC")
  if is_external {
    cursor.findings.error(at, "EPUB doesn't allow this file's DOCTYPE to name an external DTD")
  }

  rest = skip_rest(edit cursor, at)
  if place == :late or is_external { return }
  if error_of(place, rest, has_name) is some(message) { cursor.findings.error(at, message) }
}
