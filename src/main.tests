// These tests run the real main on a simulated machine.
import server/scenarios { CommandResult, run_command, start_command, write_file }
import ./commands { container_path, expect_findings, package_path, with_book }
import ./samples { chapter, container_of, item, package_with, rootfile }

test "a faultless book passes" with scenarios {
  with_book(() => {
    links = """
      Reading order in EPUB/package.opf
        1. nav -> EPUB/nav.xhtml

      Other links in EPUB/package.opf
        unique-identifier -> uid (urn:isbn:9780000000002)
        nav -> nav (application/xhtml+xml, EPUB/nav.xhtml)
      """
    verdict = "Passed: 0 errors, 0 warnings\n"
    expect run_command("book") == CommandResult { stdout: "{links}\n\n{verdict}" }
    expect run_command("-q book") == CommandResult { stdout: verdict }
  })
}

test "a warning doesn't fail the book" with scenarios {
  with_book(() => {
    write_file(package_path, package_with(metadata: "<meta content='x' name='cover'/>"))
    expect_findings([`EPUB/package.opf:3:7: warning: cover "x" names no manifest item`])
  })
}

test "--quiet leaves out no fault, however many there are" with scenarios {
  with_book(() => {
    entries = List.filled_by(101, at => "<itemref idref='p{at + 1}'/>")
    write_file(package_path, package_with(spine: entries.join("\n")))
    expect_findings(
      List.filled_by(
        101,
        at => "EPUB/package.opf:{at + 7}:10: error: idref \"p{at + 1}\" names no manifest item",
      )
    )
  })
}

test "a book can't forge a line of the report, or steer the terminal" with scenarios {
  with_book(() => {
    write_file(container_path, container_of([rootfile("a%0APassed%1B")]))
    expect_findings([
      "META-INF/container.xml:2:11: error: the package document a\u{fffd}Passed\u{fffd} doesn't exist",
    ])
  })
}

test "a DOCTYPE may hold comments and processing instructions" with scenarios {
  with_book(() => {
    doctype = "<!DOCTYPE container [\n  <!-- <!ENTITY a \"]>\"> -->\n] >\n"
    write_file(container_path, doctype + container_of([rootfile("EPUB/package.opf")]))
    write_file(package_path, "<!DOCTYPE package [<?note it's?>]>\n" + package_with())
    expect_findings([])
  })
}

test "a DOCTYPE can't give an item a fallback unseen" with scenarios {
  with_book(() => {
    prolog = """
      <?xml version="1.0" encoding="UTF-8"?>
      <!DOCTYPE package [<!ATTLIST item fallback CDATA "nav">]>
      """
    write_file(package_path, "{prolog}\n{package_with()}")
    expect_findings([
      "EPUB/package.opf:2:1: error: a DOCTYPE's declarations aren't read, so remove them",
    ])
  })
}

test "a malformed or second DOCTYPE is an error, and hides no other" with scenarios {
  with_book(() => {
    container = container_of([rootfile("EPUB/package.opf")])
    write_file(container_path, "<!DOCTYPE container junk>\n{container}")
    prolog = "<!DOCTYPE package>\n<!DOCTYPE package [<!ENTITY a \"b\">]>\n"
    write_file(package_path, prolog + package_with(spine: "<itemref idref='gone'/>"))
    expect_findings([
      "META-INF/container.xml:1:1: error: this DOCTYPE is malformed",
      "EPUB/package.opf:2:1: error: a file can have only one DOCTYPE",
      `EPUB/package.opf:9:10: error: idref "gone" names no manifest item`,
    ])
  })
}

// Writes a package at EPUB/p.opf, with these files beside it.
fn write_book(package: Str, files: [Text]) {
  write_file(container_path, container_of([rootfile("EPUB/p.opf")]))
  write_file("book/EPUB/p.opf", package)
  for file in files { write_file("book/EPUB/{file}", "x") }
}

test "a fixed-layout book with its own prefixes passes" with scenarios {
  with_book(() => {
    package = """
      <package xmlns="http://www.idpf.org/2007/opf" version="3.0" unique-identifier="uid" prefix="ibooks: http://vocabulary.itunes.apple.com/rdf/ibooks/vocabulary-extensions-1.0/
        cc:  urn:cc: rendition: http://www.idpf.org/vocab/rendition/#">
      <metadata xmlns:dc="http://purl.org/dc/elements/1.1/">
      <dc:identifier id="uid">1</dc:identifier>
      <dc:title id="t">T</dc:title>
      <dc:language>en</dc:language>
      <meta property="dcterms:modified">2024-01-01T00:00:00Z</meta>
      <d:creator xmlns:d="http://purl.org/dc/elements/1.1/" id="ann">Ann Lee</d:creator>
      <meta refines="p.opf#ann" property="role" scheme="marc:relators">aut</meta>
      <meta refines="#t" property="title-type">main</meta>
      <meta id="set" property="belongs-to-collection">Tides</meta>
      <meta refines="#set" property="collection-type">series</meta>
      <meta property="ibooks:version">1.0</meta>
      <meta property="schema:accessMode">visual</meta>
      <meta property="rendition:layout"> pre-paginated </meta>
      <meta property="rendition:spread">landscape</meta>
      <meta name="calibre:series" content="Tides"/>
      <link rel="cc:license" href="https://example.org/license"/>
      </metadata>
      <manifest>
      <item id="nav" href="nav.xhtml" media-type="application/xhtml+xml" properties="nav"/>
      <item id="a" href="a.xhtml" media-type="application/xhtml+xml" properties="svg ibooks:anything"/>
      <item id="b" href="b.xhtml" media-type="application/xhtml+xml"/>
      </manifest>
      <spine>
      <itemref idref="nav"/>
      <itemref idref="a" properties="page-spread-left rendition:page-spread-left rendition:spread-none"/>
      <itemref idref="b" properties="rendition:layout-reflowable rendition:flow-scrolled-doc rendition:align-x-center"/>
      </spine>
      </package>
      """
    write_book(package, ["a.xhtml", "b.xhtml"])
    expect_findings([])
  })
}

test "wrong names change no link, and hide no cycle" with scenarios {
  with_book(() => {
    package = """
      <package xmlns="http://www.idpf.org/2007/opf" version="3.0" unique-identifier="uid">
      <metadata xmlns:dc="http://purl.org/dc/elements/1.1/">
      <dc:identifier id="uid">1</dc:identifier>
      <dc:title id="t">T</dc:title>
      <dc:language>en</dc:language>
      <meta property="dcterms:modified">2024-01-01T00:00:00Z</meta>
      <meta id="x" refines="#y" property="fileas">X</meta>
      <meta id="y" refines="#x" property="authority">Y</meta>
      </metadata>
      <manifest>
      <item id="nav" href="nav.xhtml" media-type="application/xhtml+xml" properties="nav"/>
      <item id="a" href="a.csv" media-type="text/csv" fallback="b" properties="table"/>
      <item id="b" href="b.xhtml" media-type="application/xhtml+xml" properties="Scripted"/>
      </manifest>
      <spine>
      <itemref idref="nav"/>
      <itemref idref="a" properties="left"/>
      </spine>
      </package>
      """
    report = """
      Reading order in EPUB/p.opf
        1. nav -> EPUB/nav.xhtml
        2. a -> EPUB/b.xhtml (by fallback)

      Fallbacks in EPUB/p.opf
        a (text/csv, EPUB/a.csv) -> b (application/xhtml+xml, EPUB/b.xhtml)

      Refinements in EPUB/p.opf
        fileas "X" -> #y (authority "Y")
        authority "Y" -> #x (fileas "X")

      Other links in EPUB/p.opf
        unique-identifier -> uid (1)
        nav -> nav (application/xhtml+xml, EPUB/nav.xhtml)

      EPUB/p.opf:7:1: error: refinement cycle: x (7:1) -> y (8:1) -> x
      EPUB/p.opf:7:27: error: "fileas" isn't a property of <meta>
      EPUB/p.opf:8:1: error: authority has to refine dc:subject
      EPUB/p.opf:12:62: error: "table" isn't a property of <item>
      EPUB/p.opf:13:64: error: "Scripted" isn't a property of <item>
      EPUB/p.opf:17:20: error: "left" isn't a property of <itemref>
      Failed: 6 errors, 0 warnings
      """
    write_book(package, ["a.csv", "b.xhtml"])
    expect run_command("book") == CommandResult { exit_code: 1, stdout: "{report}\n" }
  })
}

// A package with an entry on each line. Links begin on line 7, and if there are none, items on 10.
fn spread_package(items: Str, links: Str = "") -> Text {
  """
    <package xmlns="http://www.idpf.org/2007/opf" version="3.0" unique-identifier="uid">
    <metadata xmlns:dc="http://purl.org/dc/elements/1.1/">
    <dc:identifier id="uid">1</dc:identifier>
    <dc:title id="t">T</dc:title>
    <dc:language>en</dc:language>
    <meta property="dcterms:modified">2024-01-01T00:00:00Z</meta>
    {links}</metadata>
    <manifest>
    <item id="nav" href="nav.xhtml" media-type="application/xhtml+xml" properties="nav"/>
    {items}
    </manifest>
    <spine>
    <itemref idref="nav"/>
    </spine>
    </package>
    """
}

test "invisible text between entries is an error that names its first character" with scenarios {
  with_book(() => {
    indented = "\u{a0}\u{a0}" + item("a", "application/xhtml+xml")
    package = spread_package(indented, "\u{3000}<dc:creator>\u{a0}</dc:creator>\n")
      .replace("</spine>", " &#x200B;&#160;<itemref idref='a'>\u{2060}</itemref>\n</spine>")
    write_book(package, ["a"])
    write_file(container_path, container_of([rootfile("EPUB/p.opf"), "\u{feff}"]))
    expect_findings([
      "META-INF/container.xml:1:82: error: <rootfiles> can't hold text, but has U+FEFF",
      "EPUB/p.opf:2:1: error: <metadata> can't hold text, but has U+3000",
      "EPUB/p.opf:7:2: error: <dc:creator> has no value",
      "EPUB/p.opf:9:1: error: <manifest> can't hold text, but has U+00A0",
      "EPUB/p.opf:13:1: error: <spine> can't hold text, but has U+200B",
      "EPUB/p.opf:15:16: error: <itemref> can't hold text, but has U+2060",
    ])
  })
}

test "markup in a value is an error that names its first element" with scenarios {
  with_book(() => {
    entries = """
      <dc:description><p>A novel.</p><br/></dc:description>
      <dc:rights>Some <i>rights</i>.</dc:rights>
      <meta property="dcterms:description"><h:b xmlns:h="http://www.w3.org/1999/xhtml">B</h:b></meta>
      """
    write_book(package_with(metadata: entries, spine: "<itemref idref='gone'/>\nx"), [])
    expect_findings([
      "EPUB/p.opf:3:1: error: <dc:description> can hold only text, but has <p>",
      "EPUB/p.opf:4:1: error: <dc:rights> can hold only text, but has <i>",
      "EPUB/p.opf:5:1: error: <meta> can hold only text, but has <h:b>",
      `EPUB/p.opf:8:12: error: <spine> can't hold text, but has "x"`,
      `EPUB/p.opf:9:10: error: idref "gone" names no manifest item`,
    ])
  })
}

test "an entry that's closed too late is an error, and hides no other" with scenarios {
  with_book(() => {
    creator = """
      <dc:creator>Ann Lee
      <meta property="dcterms:modified">yesterday</meta>
      <meta property="dcterms:description" refines="#gone">v</meta>
      </dc:creator>
      """
    write_book(package_with(metadata: creator), [])
    expect_findings([
      "EPUB/p.opf:3:1: error: <dc:creator> can hold only text, but has <meta>",
      `EPUB/p.opf:5:38: error: refines "#gone" names no element`,
    ])
  })
}

test "a reference in the XML declaration makes its value wrong" with scenarios {
  with_book(() => {
    container = container_of([rootfile("EPUB/package.opf")])
    write_file(container_path, "<?xml version='1&#46;0'?>\n{container}")
    declaration = `<?xml version="1.0" encoding="UTF&#45;8" standalone="&#121;es"?>`
    write_file(package_path, "{declaration}\n{package_with(spine: "<itemref idref='gone'/>")}")
    expect_findings([
      `META-INF/container.xml:1:1: error: the XML declaration has to say version="1.0"`,
      `EPUB/package.opf:1:21: error: the encoding is declared as "UTF&#45;8", but the file is read as UTF-8: EPUB allows UTF-8, or UTF-16 with a byte order mark`,
      "EPUB/package.opf:1:42: error: standalone has to be yes or no in the XML declaration",
      `EPUB/package.opf:8:10: error: idref "gone" names no manifest item`,
    ])
  })
}

test "what only looks like a fault in the XML or the container passes" with scenarios {
  with_book(() => {
    entries = """
      <dc:creator>Ann\u{a0}Lee</dc:creator>
      <dc:description>&lt;p&gt;A novel.&lt;/p&gt;</dc:description>
      <dc:rights><![CDATA[<i>Some</i>]]><!-- <b> --><?note x?></dc:rights>
      """
    items = """
      \t&#32;&#9;&#10;&#13;<!--\u{a0}-->
      <item id="a" href="audio/1.mp3" media-type="audio/mpeg"/>
      """
    declaration = `<?xml version="1.0" encoding="utf-8" standalone="yes"?>`
    write_book("{declaration}\n{spread_package(items, "{entries}\n")}", ["Audio/2.mp3"])
    listed: List<Text> = [rootfile("EPUB/p.opf"), "<x:note xmlns:x='urn:example'/>"]
    extras = "<links><link href='EPUB/nav.xhtml' rel='mapping'/></links><note xmlns='urn:example'/>"
    write_file(container_path, container_of(listed, after_rootfiles: extras))
    warning = "EPUB/p.opf:15:14: warning: the file EPUB/audio/1.mp3 is pending"
    expect_findings([warning], pending: ["EPUB/"])
  })
}

test "what isn't a folder can't be checked" with scenarios {
  with_book(() => {
    write_file("book.epub", "PK")
    expect run_command("book.epub") == CommandResult {
      exit_code: 2,
      stderr: "opfcheck: \"book.epub\": it isn't a folder (unpack the book first)\n",
    }

    expect run_command("x")
      == CommandResult { exit_code: 2, stderr: "opfcheck: \"x\": no such file or folder\n" }
    expect run_command("").exit_code == 2
  })
}

test "a report that's lost doesn't look like a pass" with scenarios {
  with_book(() => {
    process = start_command("book")
    process.close_output()
    expect process.wait_for_exit(1m) == 3
  })
}
