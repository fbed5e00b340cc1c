// What the checker prints, and its verdict.
import printf
import ./findings { Findings, Severity }

pub data FileReport { path: Text, findings: Findings }

pub data Report { files: List<FileReport> }

fn Report.count(self, severity: Severity) -> Int {
  @files.sum(file => file.findings.count(severity))
}

pub fn Report.passes(self) -> Bool { @count(:error) == 0 }

fn Report.summary(self) -> Text {
  errors = @count(:error).with_noun("error", "errors")
  warnings = @count(:warning).with_noun("warning", "warnings")
  "{if @passes() { "Passed" } else { "Failed" }}: {errors}, {warnings}"
}

pub fn Report.text(self) -> Text {
  var lines = List<Text>()
  for file in @files {
    lines.append(file.findings.lines().map(line => "{file.path}:{line}"))
  }

  lines.push(@summary())

  // The lines quote the book, which mustn't be able to forge a line or steer the terminal.
  lines.map(line => printf.replace_control_chars(line) + "\n").join("")
}
