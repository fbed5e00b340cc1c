// What the checker prints, and its verdict.
import printf
import ./findings { Findings, Severity }
import ./links { Kind, Links }

pub data FileReport { path: Text, findings: Findings, links: Links = Links() }

pub data Report { files: List<FileReport> }

fn Report.count(self, severity: Severity) -> Int {
  @files.sum(file => file.findings.count(severity))
}

pub spec fn Report.has_no_errors(self) -> Bool {
  every file in @files { file.findings.has_no_errors() }
}

pub fn Report.passes(self) -> Bool {
  claim result == @has_no_errors()

  @count(:error) == 0
}

fn Report.summary(self) -> Text {
  errors = @count(:error).with_noun("error", "errors")
  warnings = @count(:warning).with_noun("warning", "warnings")
  "{if @passes() { "Passed" } else { "Failed" }}: {errors}, {warnings}"
}

fn FileReport.link_lines(self) -> List<Text> {
  var lines = List<Text>()
  for kind in Kind.all {
    links = @links.of_kind(kind)
    if links.is_empty() { continue }
    lines.push("{kind.heading} in {@path}")
    lines.append(links.map(link => "  {link}"))
    lines.push("")
  }

  lines
}

// The findings come after the links, so that they're what's left on the screen.
pub fn Report.text(self, shows_links: Bool) -> Text {
  // It would take 2^63 findings to overflow their count.
  claim never panics except [prelude.Slice.sum]

  var lines = List<Text>()
  if shows_links { lines = @files.flat_map(file => file.link_lines()) }
  for file in @files {
    lines.append(file.findings.lines().map(line => "{file.path}:{line}"))
  }

  lines.push(@summary())

  // The lines quote the book, which mustn't be able to forge a line or steer the terminal.
  lines.map(line => printf.replace_control_chars(line) + "\n").join("")
}
