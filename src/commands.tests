// Lets any module's tests run the real main on a simulated machine.
import server/scenarios { CommandResult, run_command, write_file }
import ./main
import ./samples { container_of, package_with, rootfile }

// Where `with_book` puts these, unless it's given another folder.
pub const container_path = "book/META-INF/container.xml"
pub const package_path = "book/EPUB/package.opf"

// Runs `scene` on a machine that has a book in "book", which is faultless by default.
//
// The package is package.opf in `folder`, beside nav.xhtml. The default container lists just that
// package. `files` are the paths of any other files, from the book's top.
pub fn with_book(
  package: Text = package_with(),
  container: Text? = none,
  files: [Text] = [],
  folder: Str = "EPUB",
  scene: fn(),
) {
  scenarios.run(main.main, autostart: false, () => {
    write_file(container_path, container else container_of([rootfile("{folder}/package.opf")]))
    write_file("book/{folder}/package.opf", package)
    write_file("book/{folder}/nav.xhtml", "<html/>")
    for file in files { write_file("book/{file}", "x") }

    scene()
  })
}

// Expects the command to print just these findings and their count, and to pass the book unless one
// of them is an error. Each of `pending` is given as a PATH.
pub fn expect_findings(findings: [Text], pending: [Text] = []) {
  errors = findings.count(finding => finding.contains(": error: "))
  warnings = findings.size - errors
  (exit_code, verdict) = if errors == 0 { (0, "Passed") } else { (1, "Failed") }
  counts = "{errors.with_noun("error", "errors")}, {warnings.with_noun("warning", "warnings")}"
  lines = findings.map(finding => "{finding}\n").join("")
  options = pending.map(path => "--pending '{path}' ").join("")
  expect run_command("--quiet {options}book")
    == CommandResult { exit_code, stdout: "{lines}{verdict}: {counts}\n" }
}
