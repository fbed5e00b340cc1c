import ./findings { Position }

type Count = Int where 0 <= it <= 300

data Tally { errors: Count, warnings: Count, links: Count }

// Some of the findings are identical, and each of those still has a line.
test "the findings that are printed are those that are counted" (
  tallies: [Tally; 3],
  shows_links: Bool,
) {
  var report = Report { files: [] }, expected = ""
  for number, tally in tallies {
    var file = FileReport { path: "{number}.opf", findings: Findings() }
    for index in 0..tally.errors + tally.warnings {
      at = Position { line: index / 2 + 1 }
      is_error = index < tally.errors
      if is_error { file.findings.error(at, "m") } else { file.findings.warning(at, "m") }
      expected.add("{number}.opf:{at.line}:1: {if is_error { "error" } else { "warning" }}: m\n")
    }

    for _ in 0..tally.links { file.links.add(:other, "a", "b") }
    report.files.push(file)
  }

  errors = tallies.sum(tally => tally.errors)
  warnings = tallies.sum(tally => tally.warnings)
  verdict: Str = if errors == 0 { "Passed" } else { "Failed" }
  expected.add(
    "{verdict}: {errors.with_noun("error", "errors")}, {warnings.with_noun("warning", "warnings")}\n"
  )

  // A blank line ends the links.
  expect report.text(shows_links).split_text("\n\n").last() == expected
}
