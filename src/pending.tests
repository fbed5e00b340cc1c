import server/scenarios { CommandResult, remove_file, run_command, write_file }
import ./commands { container_path, expect_findings, package_path, with_book }
import ./samples { container_of, item, package_with, rootfile }

fn is_covered_by(given: [Text], path: Str) -> Bool {
  PendingPaths(given.map(each => copy each.bytes)).covers(path)
}

test "a PATH covers itself, and all that's below it if it ends with a slash" {
  given: Text = each("EPUB/art/a b.jpg", "EPUB/art/", "EPUB/")
  expect is_covered_by([given], "EPUB/art/a b.jpg")
}

test "nothing else in a PATH is special" {
  near_misses: List<Text> = [
    "", "/", ".", "./", "art/", "a b.jpg", "EPUB", "EPUB/art", "EPUB/ar/", "EPUB//", "epub/",
    "/EPUB/", "./EPUB/", "EPUB/art/../", "EPUB/art/*", "EPUB/art/a%20b.jpg", "EPUB/art/a b.jpg/",
  ]
  expect not is_covered_by(near_misses, "EPUB/art/a b.jpg")
}

// With so few characters, one path often begins with another.
table Piece | text: Str {
  letter    | "a"
  accented  | "\u{e9}"
  slash     | "/"
}

fn path_of(pieces: [Piece]) -> Text { pieces.map(piece => piece.text).join("") }

test "any PATHs cover what one of them does" (drawn: List<List<Piece>>, pieces: List<Piece>) {
  (given, path) = (drawn.map(each => path_of(each)), path_of(pieces))
  expect is_covered_by(given, path)
    == given.any(each => if each.ends_with("/") { path.starts_with(each) } else { path == each })
}

test "a pending cover is a warning, and is unavailable until it arrives" with scenarios {
  cover = `<item id="cover" href="cover.jpg" media-type="image/jpeg" properties="cover-image"/>`
  report = """
    Reading order in EPUB/package.opf
      1. nav -> EPUB/nav.xhtml

    Other links in EPUB/package.opf
      unique-identifier -> uid (urn:isbn:9780000000002)
      nav -> nav (application/xhtml+xml, EPUB/nav.xhtml)
      cover-image -> cover (image/jpeg, EPUB/cover.jpg, unavailable)

    EPUB/package.opf:5:18: warning: the file EPUB/cover.jpg is pending
    Passed: 0 errors, 1 warning
    """
  with_book(package_with(manifest: cover), () => {
    expect run_command("--pending EPUB/cover.jpg book") == CommandResult { stdout: "{report}\n" }
    expect_findings(["EPUB/package.opf:5:18: error: the file EPUB/cover.jpg doesn't exist"])

    write_file("book/EPUB/cover.jpg", "x")
    expect_findings([], pending: ["EPUB/cover.jpg"])
  })
}

test "a pending folder covers each missing file below it, once" with scenarios {
  items = """
    <item id="a1" href="audio/1.mp3" media-type="audio/mpeg"/>
    <item id="a2" href="audio/2.mp3" media-type="audio/mpeg"/>
    <item id="a3" href="audio/fr/3.mp3" media-type="audio/mpeg"/>
    <item id="a4" href="audio2/4.mp3" media-type="audio/mpeg"/>
    """
  with_book(
    package_with(manifest: items),
    files: ["EPUB/audio/1.mp3"],
    () => expect_findings(
      [
        "EPUB/package.opf:6:15: warning: the file EPUB/audio/2.mp3 is pending",
        "EPUB/package.opf:7:15: warning: the file EPUB/audio/fr/3.mp3 is pending",
        "EPUB/package.opf:8:15: error: the file EPUB/audio2/4.mp3 doesn't exist",
      ],
      pending: ["EPUB/audio/", "EPUB/audio/2.mp3", "EPUB/video/"],
    ),
  )
}

test "a PATH is compared exactly with the path that an href resolves to" with scenarios {
  items = """
    <item id="a" href="./art/../a%20b.jpg" media-type="image/jpeg"/>
    <item id="c" href="c%20d.jpg" media-type="image/jpeg"/>
    <item id="e" href="e.jpg" media-type="image/jpeg"/>
    <item id="f" href="art/f.jpg" media-type="image/jpeg"/>
    """
  with_book(
    package_with(manifest: items),
    () => expect_findings(
      [
        "EPUB/package.opf:5:14: warning: the file EPUB/a b.jpg is pending",
        "EPUB/package.opf:6:14: error: the file EPUB/c d.jpg doesn't exist",
        "EPUB/package.opf:7:14: error: the file EPUB/e.jpg doesn't exist",
        "EPUB/package.opf:8:14: error: the file EPUB/art/f.jpg doesn't exist",
      ],
      pending: [
        "EPUB/a b.jpg", "EPUB/c%20d.jpg", "EPUB/E.jpg", "e.jpg", "./EPUB/e.jpg", "EPUB/*.jpg",
        "EPUB/art",
      ],
    ),
  )
}

test "--pending excuses no misspelling, folder or mistake in an attribute" with scenarios {
  items = """
    <item id="a" href="art/Map.jpg" media-type="image/jpeg"/>
    <item id="b" href="art/plates" media-type="image/jpeg"/>
    <item id="c" href="art/cover.jpg" media-type="image/jpeg" fallback="gone" properties="cover_image"/>
    """
  files: List<Text> = ["EPUB/art/map.jpg", "EPUB/art/plates/1.jpg"]
  with_book(
    package_with(manifest: items),
    files: files,
    () => expect_findings(
      [
        "EPUB/package.opf:5:14: error: the file EPUB/art/Map.jpg doesn't exist, though EPUB/art/map.jpg does, and names have to match exactly",
        "EPUB/package.opf:6:14: error: the file EPUB/art/plates is a folder",
        "EPUB/package.opf:7:14: warning: the file EPUB/art/cover.jpg is pending",
        `EPUB/package.opf:7:59: error: fallback "gone" names no manifest item`,
        `EPUB/package.opf:7:75: error: "cover_image" isn't a property of <item>`,
      ],
      pending: ["EPUB/art/"],
    ),
  )
}

test "a link's file can be pending, in any package" with scenarios {
  link = `<link id="onix" rel="record" href="../records/onix.xml" media-type="application/xml"/>`
  audio = `<item id="a" href="a.mp3" media-type="audio/mpeg"/>`
  container = container_of([rootfile("EPUB/package.opf"), rootfile("FXL/package.opf")])
  with_book(package_with(metadata: link), container, files: ["FXL/nav.xhtml"], () => {
    write_file("book/FXL/package.opf", package_with(metadata: link, manifest: audio))
    expect_findings(
      [
        "EPUB/package.opf:3:30: warning: the file records/onix.xml is pending",
        "FXL/package.opf:3:30: warning: the file records/onix.xml is pending",
        "FXL/package.opf:5:14: warning: the file FXL/a.mp3 is pending",
      ],
      pending: ["records/onix.xml", "FXL/a.mp3"],
    )
  })
}

test "--pending needs a PATH, though it may cover nothing" with scenarios {
  with_book(() => {
    refused = run_command(each("book --pending", "--pending -q book"))
    expect refused.exit_code == 2 and refused.stdout == "" and refused.stderr.contains("--pending")
    expect run_command("--pending '' --pending / --pending=-a book") == run_command("book")
  })
}

test "a pending chapter's spine entry passes only by a fallback that exists" with scenarios {
  package = package_with(
    manifest: item("a", "image/svg+xml") + "\n" + item("b", "image/svg+xml", "nav"),
    spine: "<itemref idref='a'/><itemref idref='b'/>",
  )
  with_book(
    package,
    () => expect_findings(
      [
        "EPUB/package.opf:5:14: warning: the file EPUB/a is pending",
        "EPUB/package.opf:6:29: warning: the file EPUB/b is pending",
        `EPUB/package.opf:8:1: error: spine entry "a" is unreadable: its file isn't in the book, and it has no fallback`,
      ],
      pending: ["EPUB/"],
    ),
  )
}

test "a package document or a container is never pending" with scenarios {
  with_book(() => {
    remove_file(each(package_path, container_path))
    checked = run_command("--pending EPUB/ --pending META-INF/ book")
    expect checked.exit_code == 1 and checked == run_command("book")
  })
}

test "a PATH covers its file, whatever characters it has" with scenarios {
  name = each("caf\u{e9}", "a,b", "*")
  with_book(
    package_with(metadata: "<link href='{name}'/>"),
    () => expect_findings(
      ["EPUB/package.opf:3:7: warning: the file EPUB/{name} is pending"],
      pending: ["EPUB/{name}"],
    ),
  )
}

test "a file is pending only if no spelling of its folder has it" with scenarios {
  items = """
    <item id="i0" href="audio/1.mp3" media-type="audio/mpeg"/>
    <item id="i1" href="audio/2.mp3" media-type="audio/mpeg"/>
    <item id="i2" href="audio/3.mp3" media-type="audio/mpeg"/>
    <item id="i3" href="audio/4.mp3" media-type="audio/mpeg"/>
    <item id="i4" href="Audio/4.mp3" media-type="audio/mpeg"/>
    <item id="i5" href="video/5.mp3" media-type="audio/mpeg"/>
    """
  files: List<Text> = [
    "EPUB/audio/1.mp3", "EPUB/Audio/2.mp3", "EPUB/audio/4.MP3", "EPUB/Video/6.mp3",
  ]
  with_book(
    package_with(manifest: items),
    files: files,
    () => expect_findings(
      [
        "EPUB/package.opf:6:15: error: the file EPUB/audio/2.mp3 doesn't exist",
        "EPUB/package.opf:7:15: warning: the file EPUB/audio/3.mp3 is pending",
        "EPUB/package.opf:8:15: error: the file EPUB/audio/4.mp3 doesn't exist, though EPUB/audio/4.MP3 does, and names have to match exactly",
        "EPUB/package.opf:9:15: error: the file EPUB/Audio/4.mp3 doesn't exist",
        "EPUB/package.opf:10:15: warning: the file EPUB/video/5.mp3 is pending",
      ],
      pending: ["EPUB/"],
    ),
  )
}
