// What the checks have to say about one file, and where.

// Both count from 1. A column counts characters, and a tab is one.
pub data Position { line: Int = 1, column: Int = 1 }

pub Position is Shown {
  fn text(self) -> Text { "{@line}:{@column}" }
}

// Moves past one character of a text whose lines end with LF.
pub fn Position.advance(edit self, c: Char) {
  if c == '\n' {
    @line += 1
    @column = 1
  } else {
    @column += 1
  }
}

// An error fails the book, and a warning doesn't.
pub type Severity = error | warning

pub data Finding { at: Position, severity: Severity, message: Text }

pub Finding is Shown {
  fn text(self) -> Text { "{@at}: {@severity.name}: {@message}" }
}

// `found` is private, so that a check can't look at what the others have found.
pub type Findings { found: List<Finding> = [] }

pub spec fn Findings.all(self) -> [Finding] { @found }

// Each check claims this, so that none can withdraw what another has found.
pub spec fn Findings.keeps(self, earlier: Findings) -> Bool { earlier.found.is_prefix_of(@found) }

pub spec fn Findings.has_no_errors(self) -> Bool {
  every finding in @found { finding.severity == :warning }
}

pub spec fn Findings.has_error(self, at: Position) -> Bool {
  any finding in @found { finding.at == at and finding.severity == :error }
}

pub spec fn Findings.has_message(self, at: Position, message: Str) -> Bool {
  any finding in @found {
    finding.at == at and finding.severity == :error and finding.message == message
  }
}

pub spec fn Findings.has_warning(self, at: Position, message: [u8]) -> Bool {
  any finding in @found {
    finding.at == at and finding.severity == :warning and finding.message.bytes == message
  }
}

pub fn Findings.new() -> Findings { Findings {} }

pub fn Findings.error(edit self, at: Position, message: Str) {
  @found.push(Finding { at, severity: :error, message })
}

pub fn Findings.warning(edit self, at: Position, message: Str) {
  @found.push(Finding { at, severity: :warning, message })
}

pub fn Findings.count(self, severity: Severity) -> Int {
  @found.count(finding => finding.severity == severity)
}

// Returns a line for each finding, from the top of the file to the bottom.
pub fn Findings.lines(self) -> List<Text> {
  claim result.size == @all().size
  claim every finding in @all() { result.has("{finding}") }

  @found.sorted_by(finding => (finding.at.line, finding.at.column)).map(finding => "{finding}")
}

const excerpt_bytes = 120

// Shortens a value that many lines may quote, so that the report can't grow with the square of the
// file's size.
pub fn excerpt(text: Str) -> Text {
  start = text.first_bytes(excerpt_bytes)
  if start.size < text.size { "{start}…" } else { start }
}

test "findings are listed in the file's order" {
  var findings = Findings()
  findings.error(Position { line: 10, column: 1 }, "c")
  findings.warning(Position { line: 2, column: 30 }, "b")
  findings.error(Position { line: 2, column: 4 }, "a")
  expect findings.lines() == ["2:4: error: a", "2:30: warning: b", "10:1: error: c"]
  expect findings.count(:error) == 2 and findings.count(:warning) == 1
}
