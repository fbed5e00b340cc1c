// What the checker prints, and its verdict.
import printf
import ./findings { Findings, Severity }
import ./resolved { Kind, Links }

pub data FileReport { path: Text, findings: Findings, links: Links = Links() }

pub data Report { files: List<FileReport> }

fn Report.count(self, severity: Severity) -> Int {
  @files.sum(file => file.findings.count(severity))
}

pub spec fn Report.has_no_errors(self) -> Bool {
  every file in @files { file.findings.has_no_errors() }
}

pub fn Report.passes(self) -> Bool {
  claim result == @has_no_errors()

  @count(:error) == 0
}

fn Report.summary(self) -> Text {
  errors = @count(:error).with_noun("error", "errors")
  warnings = @count(:warning).with_noun("warning", "warnings")
  "{if @passes() { "Passed" } else { "Failed" }}: {errors}, {warnings}"
}

fn FileReport.link_lines(self) -> List<Text> {
  var lines = List<Text>()
  for kind in Kind.all {
    links = @links.of_kind(kind)
    if links.is_empty() { continue }
    lines.push("{kind.heading} in {@path}")
    lines.append(links.map(link => "  {link}"))
    lines.push("")
  }

  lines
}

// The lines quote the book, which mustn't be able to forge a line or steer the terminal.
fn printable(line: Str) -> Text { printf.replace_control_chars(line) + "\n" }

fn FileReport.finding_lines(self) -> List<Text> {
  claim result.size == @findings.all().size
  claim every finding in @findings.all() { result.has("{@path}:{finding}") }

  @findings.lines().map(line => "{@path}:{line}")
}

// The findings come after the links, so that they're what's left on the screen.
pub fn Report.text(self, shows_links: Bool) -> Text {
  // It would take 2^63 findings to overflow their count.
  claim never panics except [prelude.Slice.sum]

  claim every file in @files {
    every line in file.finding_lines() { result.contains(printable(line)) }
  }

  var lines = List<Text>()
  if shows_links { lines = @files.flat_map(file => file.link_lines()) }
  for done, file in @files {
    invariant every earlier in @files[..done] {
      every line in earlier.finding_lines() { lines.has(line) }
    }

    lines.append(file.finding_lines())
  }

  lines.push(@summary())
  printed = lines.map(line => printable(line))
  proof joining_keeps_each(printed)
  printed.join("")
}

proof fn joining_keeps_each(parts: [[u8]]) {
  claim every part in parts { parts.join("").contains(part) }

  if parts.size > 0 { joining_keeps_each(parts[..parts.size - 1]) }
}
