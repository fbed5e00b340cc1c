// These tests run the real main on a simulated machine.
import server/scenarios { CommandResult, remove_file, run_command, start_command, write_file }
import ./samples { container_of, package_with, rootfile }

const container_path = "book/META-INF/container.xml"

// Runs a test's commands on a machine that has a faultless book in the folder "book".
fn with_book(scene: fn()) {
  container = container_of([rootfile("EPUB/package.opf")])
  package = package_with()
  scenarios.run(
    main,
    autostart: false,
    files: [
      (container_path, container),
      ("book/EPUB/package.opf", package),
      ("book/EPUB/nav.xhtml", "<html/>"),
    ],
    scene,
  )
}

fn expect_errors(errors: [Text]) {
  count = errors.size.with_noun("error", "errors")
  expect run_command("--quiet book")
    == CommandResult { exit_code: 1, stdout: "{errors.join("\n")}\nFailed: {count}, 0 warnings\n" }
}

test "a faultless book passes" with scenarios {
  with_book(() => {
    links = """
      Reading order in EPUB/package.opf
        1. nav -> EPUB/nav.xhtml

      Other links in EPUB/package.opf
        unique-identifier -> uid (urn:isbn:9780000000002)
        nav -> nav (application/xhtml+xml, EPUB/nav.xhtml)
      """
    verdict = "Passed: 0 errors, 0 warnings\n"
    expect run_command("book") == CommandResult { stdout: "{links}\n\n{verdict}" }
    expect run_command("-q book") == CommandResult { stdout: verdict }
  })
}

test "a book fails if its container doesn't lead to a package document" with scenarios {
  with_book(() => {
    write_file(container_path, container_of([]))
    expect_errors(["META-INF/container.xml:1:1: error: no <rootfile> names a package document"])
    write_file(container_path, "<container/>")
    expect_errors([
      `META-INF/container.xml:1:1: error: the root element has to be <container xmlns="urn:oasis:names:tc:opendocument:xmlns:container">`,
    ])
    remove_file(container_path)
    expect_errors([
      "META-INF/container.xml:1:1: error: this file doesn't exist, so the package document can't be found",
    ])
  })
}

test "a broken rootfile doesn't hide the faults of another" with scenarios {
  with_book(() => {
    listed = ["epub/package.opf", "../a.opf", "https://example.org/a.opf", "b.opf", "./b.opf"].map(
      path => rootfile(path)
    )
    write_file(container_path, container_of(listed + ["<rootfile/>"]))
    write_file("book/b.opf", "<package>")
    expect_errors([
      "META-INF/container.xml:2:11: error: the package document epub/package.opf doesn't exist, though EPUB/package.opf does, and names have to match exactly",
      `META-INF/container.xml:3:11: error: full-path "../a.opf" leads out of the book's folder`,
      `META-INF/container.xml:4:11: error: full-path "https://example.org/a.opf" has to name a file in the book`,
      `META-INF/container.xml:7:1: error: <rootfile> needs media-type="application/oebps-package+xml"`,
      "META-INF/container.xml:7:1: error: <rootfile> needs a value for full-path",
      "b.opf:1:1: error: <package> is never closed, so this file can't be checked further",
    ])
  })
}

test "a book can't forge a line of the report, or steer the terminal" with scenarios {
  with_book(() => {
    write_file(container_path, container_of([rootfile("a%0APassed%1B")]))
    expect_errors([
      "META-INF/container.xml:2:11: error: the package document a\u{fffd}Passed\u{fffd} doesn't exist",
    ])
  })
}

test "what isn't a folder can't be checked" with scenarios {
  with_book(() => {
    write_file("book.epub", "PK")
    expect run_command("book.epub") == CommandResult {
      exit_code: 2,
      stderr: "opfcheck: \"book.epub\": it isn't a folder (unpack the book first)\n",
    }

    expect run_command("x")
      == CommandResult { exit_code: 2, stderr: "opfcheck: \"x\": no such file or folder\n" }
    expect run_command("").exit_code == 2
  })
}

test "a report that's lost doesn't look like a pass" with scenarios {
  with_book(() => {
    process = start_command("book")
    process.close_output()
    expect process.wait_for_exit(1m) == 3
  })
}
