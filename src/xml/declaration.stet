// Reads the XML declaration, such as <?xml version="1.0" encoding="UTF-8"?>.
import ../encoding { Encoding }
import ../findings { Position }
import ./cursor { Cursor }

const names_in_order: List<Text> = ["version", "encoding", "standalone"]

// Reads what follows the <?xml at `at`, in a file that's read as `encoding`.
pub fn read(edit cursor: Cursor, at: Position, encoding: Encoding) {
  claim if succeeds { cursor.remaining() <= (old cursor).remaining() }

  if at != (Position {}) {
    cursor.findings.error(at, "the XML declaration has to begin the file")
  }

  // These only look like attributes, and XML allows no reference in them.
  attributes = cursor.read_attributes(Cursor.read_value_as_written)
  if not cursor.eat("?>") { cursor.stop("expected ?>") }
  if attributes.get("version")?.value != "1.0" {
    cursor.findings.error(at, "the XML declaration has to say version=\"1.0\"")
  }

  if attributes.keys() != names_in_order.filter(name => attributes.has(name)) {
    cursor.findings.error(
      at,
      "the XML declaration takes only version, encoding and standalone, in order",
    )
  }

  if attributes.get("standalone") is some(standalone) and standalone.value is not "yes" | "no" {
    cursor.findings.error(standalone.at, "standalone has to be yes or no in the XML declaration")
  }

  declared = attributes.get("encoding") else return
  actual = encoding.label
  if not declared.value.equals_no_case_ascii(actual) {
    cursor.findings.error(
      declared.at,
      "the encoding is declared as \"{declared.value}\", but the file is read as {actual}: EPUB allows UTF-8, or UTF-16 with a byte order mark",
    )
  }
}
