// Rule 8: only the very file that an href names counts, all the way from the href to the disk.
import server/scenarios { run_command, write_file }
import ./commands { expect_findings, with_book }
import ./samples { chapter, package_with }

const is_unreadable = "is unreadable: its file isn't in the book, and it has no fallback"

test "an entry's file has to be in the book, under its exact name" with scenarios {
  (href, problem) = each(
    ("../../a.xhtml", `href "../../a.xhtml" leads out of the book's folder`),
    ("a.xhtml", "the file EPUB/a.xhtml doesn't exist"),
    ("../META-INF", "the file META-INF is a folder"),
    (
      "Nav.xhtml",
      "the file EPUB/Nav.xhtml doesn't exist, though EPUB/nav.xhtml does, and names have to match exactly",
    ),
  )
  package = package_with(manifest: chapter("a", href), spine: "<itemref idref='a'/>")
  with_book(package, () => {
    write_file("a.xhtml", "<html/>")
    expect_findings([
      "EPUB/package.opf:5:7: error: {problem}",
      "EPUB/package.opf:7:1: error: spine entry \"a\" {is_unreadable}",
    ])
  })
}

// These books are in the folder epub, so that a file's whole path can be in lower case.
test "a file in lower case doesn't stand in for one with a capital" with scenarios {
  package = package_with(manifest: chapter("one", "One.xhtml"), spine: "<itemref idref='one'/>")
  with_book(package, files: ["epub/one.xhtml"], folder: "epub", () => expect_findings([
    "epub/package.opf:5:7: error: the file epub/One.xhtml doesn't exist, though epub/one.xhtml does, and names have to match exactly",
    "epub/package.opf:7:1: error: spine entry \"one\" {is_unreadable}",
  ]))
}

test "an href is decoded once" with scenarios {
  items = chapter("a", "a%2520b.xhtml") + chapter("c", "c%2520d.xhtml")
  package = package_with(manifest: items, spine: "<itemref idref='a'/><itemref idref='c'/>")
  files: List<Text> = ["epub/a b.xhtml", "epub/c%20d.xhtml"]
  with_book(package, files: files, folder: "epub", () => expect_findings([
    "epub/package.opf:5:7: error: the file epub/a%20b.xhtml doesn't exist",
    "epub/package.opf:7:1: error: spine entry \"a\" {is_unreadable}",
  ]))
}

// Different files, each of which some looser way of matching would take for another.
table Lookalike  | href: Str            | path: Text {
  plain          | "one.xhtml"          | "epub/one.xhtml"
  capital        | "One.xhtml"          | "epub/One.xhtml"
  capitals       | "ONE.XHTML"          | "epub/ONE.XHTML"
  no_extension   | "one"                | "epub/one"
  final_space    | "one.xhtml%20"       | "epub/one.xhtml "
  final_dot      | "one.xhtml."         | "epub/one.xhtml."
  hash           | "one.xhtml%23a"      | "epub/one.xhtml#a"
  question_mark  | "one.xhtml%3Fa"      | "epub/one.xhtml?a"
  above          | "../one.xhtml"       | "one.xhtml"
  below          | "text/one.xhtml"     | "epub/text/one.xhtml"
  capital_folder | "Text/one.xhtml"     | "epub/Text/one.xhtml"
  escaped_slash  | "text%252Fone.xhtml" | "epub/text%2Fone.xhtml"
  space          | "a%20b"              | "epub/a b"
  escaped_space  | "a%2520b"            | "epub/a%20b"
  escaped_twice  | "a%252520b"          | "epub/a%2520b"
  plus           | "a+b"                | "epub/a+b"
  composed       | "caf%C3%A9"          | "epub/caf\u{e9}"
  decomposed     | "cafe%CC%81"         | "epub/cafe\u{301}"
  capital_accent | "caf%C3%89"          | "epub/caf\u{c9}"
  no_accent      | "cafe"               | "epub/cafe"
}

test "a file counts just if that very file is there, whichever lookalikes are" with scenarios {
  (odd_one, is_alone) = (each(Lookalike.all), each(true, false))
  present = Lookalike.all.filter(file => (file == odd_one) == is_alone)
  package = package_with(
    metadata: Lookalike.all.map(file => "<link href='{file.href}'/>").join(""),
    manifest: Lookalike.all.map(file => chapter(file.name, file.href)).join(""),
    spine: Lookalike.all.map(file => "<itemref idref='{file.name}'/>").join(""),
  )
  with_book(package, files: present.map(file => file.path), folder: "epub", () => {
    report = run_command("book").stdout
    for file in Lookalike.all {
      (shown, lacks) = if present.has(file) { (file.path[..], 0) } else { ("unreadable", 2) }
      expect report.contains(". {file.name} -> {shown}\n")
      expect report.count("error: the file {file.path} doesn't exist") == lacks
    }
  })
}
