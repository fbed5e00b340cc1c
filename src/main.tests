// These tests run the real main on a simulated machine.
import server/scenarios { CommandResult, run_command, start_command, write_file }
import ./commands { expect_findings, with_book }
import ./samples { container_of, item, package_with, rootfile }

test "a faultless book passes" with scenarios {
  with_book(() => {
    links = """
      Reading order in EPUB/package.opf
        1. nav -> EPUB/nav.xhtml

      Other links in EPUB/package.opf
        unique-identifier -> uid (urn:isbn:9780000000002)
        nav -> nav (application/xhtml+xml, EPUB/nav.xhtml)
      """
    verdict = "Passed: 0 errors, 0 warnings\n"
    expect run_command("book") == CommandResult { stdout: "{links}\n\n{verdict}" }
    expect run_command("-q book") == CommandResult { stdout: verdict }
  })
}

test "a warning doesn't fail the book" with scenarios {
  with_book(package_with(metadata: "<meta content='x' name='cover'/>"), () => expect_findings([
    `EPUB/package.opf:3:7: warning: cover "x" names no manifest item`,
  ]))
}

test "--quiet leaves out no fault, however many there are" with scenarios {
  itemrefs = List.filled_by(101, at => "<itemref idref='p{at + 1}'/>")
  errors = List.filled_by(
    101,
    at => "EPUB/package.opf:{at + 7}:10: error: idref \"p{at + 1}\" names no manifest item",
  )
  with_book(package_with(spine: itemrefs.join("\n")), () => expect_findings(errors))
}

test "a book can't forge a line of the report, or steer the terminal" with scenarios {
  with_book(container: container_of([rootfile("a%0APassed%1B")]), () => expect_findings([
    "META-INF/container.xml:2:11: error: the package document a\u{fffd}Passed\u{fffd} doesn't exist",
  ]))
}

test "a fixed-layout book with its own prefixes passes" with scenarios {
  prefix = """
    prefix='ibooks: http://vocabulary.itunes.apple.com/rdf/ibooks/vocabulary-extensions-1.0/
      cc:  urn:cc: rendition: http://www.idpf.org/vocab/rendition/#'
    """
  entries = """
    <d:creator xmlns:d="http://purl.org/dc/elements/1.1/" id="ann">Ann Lee</d:creator>
    <meta refines="package.opf#ann" property="role" scheme="marc:relators">aut</meta>
    <meta refines="#title" property="title-type">main</meta>
    <meta id="set" property="belongs-to-collection">Tides</meta>
    <meta refines="#set" property="collection-type">series</meta>
    <meta property="ibooks:version">1.0</meta>
    <meta property="schema:accessMode">visual</meta>
    <meta property="rendition:layout"> pre-paginated </meta>
    <meta property="rendition:spread">landscape</meta>
    <meta name="calibre:series" content="Tides"/>
    <link rel="cc:license" href="https://example.org/license"/>
    """
  items = """
    <item id="a" href="a.xhtml" media-type="application/xhtml+xml" properties="svg ibooks:anything"/>
    <item id="b" href="b.xhtml" media-type="application/xhtml+xml"/>
    """
  itemrefs = """
    <itemref idref="a" properties="page-spread-left rendition:page-spread-left rendition:spread-none"/>
    <itemref idref="b" properties="rendition:layout-reflowable rendition:flow-scrolled-doc rendition:align-x-center"/>
    """
  package =
    package_with(metadata: entries, manifest: items, spine: itemrefs, root_attributes: prefix)
  with_book(package, files: ["EPUB/a.xhtml", "EPUB/b.xhtml"], () => expect_findings([]))
}

test "each kind of link is shown, in its own part of the report" with scenarios {
  entries = """
    <dc:creator id="ann">Ann Lee</dc:creator>
    <meta id="r" refines="#ann" property="role">aut</meta>
    <meta refines="#r" property="alternate-script">auteur</meta>
    <meta refines="a.xhtml#p1" property="dcterms:description">Opening</meta>
    <meta name="cover" content="cover.jpg"/>
    <link rel="record" href="onix.xml"/>
    """
  items = """
    <item id="a" href="a.xhtml" media-type="application/xhtml+xml" media-overlay="smil"/>
    <item id="smil" href="a.smil" media-type="application/smil+xml"/>
    <item id="csv" href="t.csv" media-type="text/csv" fallback="png"/>
    <item id="png" href="t.png" media-type="image/png" fallback="svg" properties="cover-image"/>
    <item id="svg" href="t.svg" media-type="Image/SVG+XML; charset=utf-8"/>
    <item id="ncx" href="toc.ncx" media-type="application/x-dtbncx+xml"/>
    """
  itemrefs = """
    <itemref idref="a"/>
    <itemref idref="csv" linear="no"/>
    """
  guide = `<guide><reference type="text" href="a.xhtml#p1"/></guide>`
  package = package_with(
    metadata: entries,
    manifest: items,
    spine: itemrefs,
    after_spine: guide,
    spine_attributes: "toc='ncx'",
  )
  names = ["a.xhtml", "a.smil", "t.csv", "t.png", "t.svg", "toc.ncx", "onix.xml"]
  report = """
    Reading order in EPUB/package.opf
      1. nav -> EPUB/nav.xhtml
      2. a -> EPUB/a.xhtml
      3. csv (not linear) -> EPUB/t.svg (by fallback)

    Fallbacks in EPUB/package.opf
      csv (text/csv, EPUB/t.csv) -> png (image/png, EPUB/t.png)
      png (image/png, EPUB/t.png) -> svg (image/svg+xml, EPUB/t.svg)

    Refinements in EPUB/package.opf
      role "aut" -> #ann (dc:creator "Ann Lee")
      alternate-script "auteur" -> #r (role "aut")
      dcterms:description "Opening" -> a.xhtml#p1 (EPUB/a.xhtml)

    Other links in EPUB/package.opf
      unique-identifier -> uid (urn:isbn:9780000000002)
      nav -> nav (application/xhtml+xml, EPUB/nav.xhtml)
      cover-image -> png (image/png, EPUB/t.png)
      cover -> cover.jpg (no such item)
      toc -> ncx (application/x-dtbncx+xml, EPUB/toc.ncx)
      media-overlay of a -> smil (application/smil+xml, EPUB/a.smil)
      link record -> EPUB/onix.xml
      guide text -> EPUB/a.xhtml

    EPUB/package.opf:7:20: warning: cover "cover.jpg" names no manifest item
    Passed: 0 errors, 1 warning
    """
  with_book(package, files: names.map(name => "EPUB/{name}"), () => {
    expect run_command("book") == CommandResult { stdout: "{report}\n" }
  })
}

test "wrong names change no link, and hide no cycle" with scenarios {
  entries = """
    <meta id="x" refines="#y" property="fileas">X</meta>
    <meta id="y" refines="#x" property="authority">Y</meta>
    """
  items = """
    <item id="a" href="a.csv" media-type="text/csv" fallback="b" properties="table"/>
    <item id="b" href="b.xhtml" media-type="application/xhtml+xml" properties="Scripted"/>
    """
  itemrefs = `<itemref idref="a" properties="left"/>`
  package = package_with(metadata: entries, manifest: items, spine: itemrefs)
  report = """
    Reading order in EPUB/package.opf
      1. nav -> EPUB/nav.xhtml
      2. a -> EPUB/b.xhtml (by fallback)

    Fallbacks in EPUB/package.opf
      a (text/csv, EPUB/a.csv) -> b (application/xhtml+xml, EPUB/b.xhtml)

    Refinements in EPUB/package.opf
      fileas "X" -> #y (authority "Y")
      authority "Y" -> #x (fileas "X")

    Other links in EPUB/package.opf
      unique-identifier -> uid (urn:isbn:9780000000002)
      nav -> nav (application/xhtml+xml, EPUB/nav.xhtml)

    EPUB/package.opf:3:1: error: refinement cycle: x (3:1) -> y (4:1) -> x
    EPUB/package.opf:3:27: error: "fileas" isn't a property of <meta>
    EPUB/package.opf:4:1: error: authority has to refine dc:subject
    EPUB/package.opf:6:62: error: "table" isn't a property of <item>
    EPUB/package.opf:7:64: error: "Scripted" isn't a property of <item>
    EPUB/package.opf:9:20: error: "left" isn't a property of <itemref>
    Failed: 6 errors, 0 warnings
    """
  with_book(package, files: ["EPUB/a.csv", "EPUB/b.xhtml"], () => {
    expect run_command("book") == CommandResult { exit_code: 1, stdout: "{report}\n" }
  })
}

test "invisible text between entries is an error that names its first character" with scenarios {
  package = package_with(
    metadata: "\u{3000}<dc:creator>\u{a0}</dc:creator>",
    manifest: "\u{a0}\u{a0}" + item("a", "application/xhtml+xml"),
    spine: " &#x200B;&#160;<itemref idref='a'>\u{2060}</itemref>",
  )
  container = container_of([rootfile("EPUB/package.opf"), "\u{feff}"])
  with_book(package, container, files: ["EPUB/a"], () => expect_findings([
    "META-INF/container.xml:1:82: error: <rootfiles> can't hold text, but has U+FEFF",
    "EPUB/package.opf:2:1: error: <metadata> can't hold text, but has U+3000",
    "EPUB/package.opf:3:2: error: <dc:creator> has no value",
    "EPUB/package.opf:4:12: error: <manifest> can't hold text, but has U+00A0",
    "EPUB/package.opf:6:12: error: <spine> can't hold text, but has U+200B",
    "EPUB/package.opf:7:16: error: <itemref> can't hold text, but has U+2060",
  ]))
}

test "markup in a value is an error that names its first element" with scenarios {
  entries = """
    <dc:description><p>A novel.</p><br/></dc:description>
    <dc:rights>Some <i>rights</i>.</dc:rights>
    <meta property="dcterms:description"><h:b xmlns:h="http://www.w3.org/1999/xhtml">B</h:b></meta>
    """
  package = package_with(metadata: entries, spine: "<itemref idref='gone'/>\nx")
  with_book(package, () => expect_findings([
    "EPUB/package.opf:3:1: error: <dc:description> can hold only text, but has <p>",
    "EPUB/package.opf:4:1: error: <dc:rights> can hold only text, but has <i>",
    "EPUB/package.opf:5:1: error: <meta> can hold only text, but has <h:b>",
    `EPUB/package.opf:8:12: error: <spine> can't hold text, but has "x"`,
    `EPUB/package.opf:9:10: error: idref "gone" names no manifest item`,
  ]))
}

test "an entry that's closed too late is an error, and hides no other" with scenarios {
  creator = """
    <dc:creator>Ann Lee
    <meta property="dcterms:modified">yesterday</meta>
    <meta property="dcterms:description" refines="#gone">v</meta>
    </dc:creator>
    """
  with_book(package_with(metadata: creator), () => expect_findings([
    "EPUB/package.opf:3:1: error: <dc:creator> can hold only text, but has <meta>",
    `EPUB/package.opf:5:38: error: refines "#gone" names no element`,
  ]))
}

test "a reference in the XML declaration makes its value wrong" with scenarios {
  container = "<?xml version='1&#46;0'?>\n" + container_of([rootfile("EPUB/package.opf")])
  declaration = `<?xml version="1.0" encoding="UTF&#45;8" standalone="&#121;es"?>`
  package = "{declaration}\n{package_with(spine: "<itemref idref='gone'/>")}"
  with_book(package, container, () => expect_findings([
    `META-INF/container.xml:1:1: error: the XML declaration has to say version="1.0"`,
    `EPUB/package.opf:1:21: error: the encoding is declared as "UTF&#45;8", but the file is read as UTF-8: EPUB allows UTF-8, or UTF-16 with a byte order mark`,
    "EPUB/package.opf:1:42: error: standalone has to be yes or no in the XML declaration",
    `EPUB/package.opf:8:10: error: idref "gone" names no manifest item`,
  ]))
}

test "each slip in a file with CR LF is located, even in its declaration" with scenarios {
  entries = """
    <dc:creator>Tom & Jo&nbsp;Lee</dc:creator>
    <!-- a -- b -->
    <dc:subject id="s" id="u"q:a="1">Sea</dc:subject>
    <meta property="dcterms:modified">2023-02-29T00:00:00Z</meta>
    """
  package = "<?xml version='1.0' standalone='y&s'?>\n{package_with(metadata: entries)}\n"
  with_book(package.replace("\n", "\r\n"), () => expect_findings([
    "EPUB/package.opf:1:21: error: standalone has to be yes or no in the XML declaration",
    "EPUB/package.opf:1:34: error: a & has to be written as &amp;",
    "EPUB/package.opf:4:17: error: a & has to be written as &amp;",
    "EPUB/package.opf:4:21: error: &nbsp; isn't one of XML's five entities, or a character that it allows",
    "EPUB/package.opf:5:1: error: a comment can't contain --",
    "EPUB/package.opf:6:20: error: the attribute id is given twice",
    "EPUB/package.opf:6:26: error: a space is missing before the attribute q:a",
    "EPUB/package.opf:6:26: error: the prefix q: isn't declared",
    "EPUB/package.opf:7:1: error: dcterms:modified is already given at 3:183",
    `EPUB/package.opf:7:1: error: dcterms:modified is "2023-02-29T00:00:00Z", but has to be a time such as 2024-02-29T12:00:00Z`,
  ]))
}

test "what only looks like a fault in the XML or the container passes" with scenarios {
  entries = """
    <dc:creator>Ann\u{a0}Lee</dc:creator>
    <dc:description>&lt;p&gt;A novel.&lt;/p&gt;</dc:description>
    <dc:rights><![CDATA[<i>Some</i>]]><!-- <b> --><?note x?></dc:rights>
    """
  items = """
    \t&#32;&#9;&#10;&#13;<!--\u{a0}-->
    <item id="a" href="audio/1.mp3" media-type="audio/mpeg"/>
    """
  declaration = `<?xml version="1.0" encoding="utf-8" standalone="yes"?>`
  package = "{declaration}\n{package_with(metadata: entries, manifest: items)}"
  listed: List<Text> = [rootfile("EPUB/package.opf"), "<x:note xmlns:x='urn:example'/>"]
  extras = "<links><link href='EPUB/nav.xhtml' rel='mapping'/></links><note xmlns='urn:example'/>"
  container = container_of(listed, after_rootfiles: extras)
  with_book(
    package,
    container,
    files: ["EPUB/Audio/2.mp3"],
    () => expect_findings(
      ["EPUB/package.opf:9:14: warning: the file EPUB/audio/1.mp3 is pending"],
      pending: ["EPUB/"],
    ),
  )
}

test "what isn't a folder can't be checked" with scenarios {
  with_book(() => {
    write_file("book.epub", "PK")
    expect run_command("book.epub") == CommandResult {
      exit_code: 2,
      stderr: "opfcheck: \"book.epub\": it isn't a folder (unpack the book first)\n",
    }

    expect run_command("x")
      == CommandResult { exit_code: 2, stderr: "opfcheck: \"x\": no such file or folder\n" }
    expect run_command("").exit_code == 2
  })
}

test "a report that's lost doesn't look like a pass" with scenarios {
  with_book(() => {
    process = start_command("book")
    process.close_output()
    expect process.wait_for_exit(1m) == 3
  })
}
