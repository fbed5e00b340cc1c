import file_details
import system { FakeDisk }

fn disk() -> FakeDisk {
  var disk = FakeDisk.new()
  for path in ["book/text/One.xhtml", "book/cafe\u{301}", "book/locked", "secret"] {
    disk.files[path] = copy "x".bytes
  }

  disk
}

with Fs, Disk, FileInfo, FileControl = disk()

test "a file is found by its exact name" {
  var book = Book.open("book")
  expect book.absence("text/One.xhtml") is none and book.read("text/One.xhtml") == "x".bytes
  expect book.absence("Text/one.xhtml") == :spelled("text/One.xhtml")
  expect book.absence("caf\u{e9}") == :spelled("cafe\u{301}")
  expect book.absence(each("two.xhtml", "text/One.xhtml/a")) == :missing
  expect book.absence("text") == :folder
}

test "a file that can't be opened doesn't count, and spoils no other" {
  Fs.denied = ["book/locked"]
  var book = Book.open("book")
  expect book.absence("locked") == :unreadable(:denied)
  expect book.absence("text/One.xhtml") is none
}

test "no path leads out of the book" {
  var book = Book.open("book")
  expect book.read(each("../secret", "text/../../secret", "/secret")) fails :unreadable(:invalid)
}

test "a link isn't followed" {
  file_details.make_symlink("../secret", "book/file")
  file_details.make_symlink("..", "book/up")
  var book = Book.open("book")
  expect book.read(each("file", "up/secret")) fails :link
}

test "a covered file is pending only if it simply doesn't exist" {
  file_details.make_symlink("gone", "book/dangling")
  file_details.make_symlink("text", "book/linked")
  Fs.denied = ["book/locked"]
  (path, absence) = each(
    ("two.xhtml", Absence.pending),
    ("audio/fr/1.mp3", Absence.pending),
    ("Text/two.xhtml", Absence.pending),
    ("text/One.xhtml/a", Absence.pending),
    ("text/one.xhtml", Absence.spelled("text/One.xhtml")),
    ("caf\u{e9}", Absence.spelled("cafe\u{301}")),
    ("text", Absence.folder),
    ("dangling", Absence.link),
    ("linked/two.xhtml", Absence.link),
    ("locked", Absence.unreadable(:denied)),
  )
  var book = Book.open("book", PendingPaths([copy path.bytes]))
  expect book.absence(path) == absence
}

test "a file that came in a second spelling of its folder isn't pending" {
  Fs.files["book/Text/two.xhtml"] = []
  var book = Book.open("book", PendingPaths([concat(["text/"]), concat(["TEXT/"])]))
  expect book.absence(each("text/two.xhtml", "text/Two.xhtml", "TEXT/two.xhtml")) == :missing
  expect book.absence("TEXT/One.xhtml") == :spelled("text/One.xhtml")
  expect book.absence("text/three.xhtml") == :pending
}

fn expect_missing_though_covered(path: Str) {
  var plain = Book.open("book"), waiting = Book.open("book", PendingPaths([concat(["EPUB/"])]))
  expect plain.absence(path) == :missing and waiting.absence(path) == :missing
}

test "a file behind a link that's spelled another way isn't pending" {
  Fs.files["book/r/1.mp3"] = []
  io.make_folders("book/EPUB")
  file_details.make_symlink("../r", "book/EPUB/Audio")
  expect_missing_though_covered("EPUB/audio/1.mp3")
}

test "a file that's spelled another way in a folder that can't be listed isn't pending" {
  (folder, name, mode) = each(("Audio", "1.mp3", 0), ("audio", "1.MP3", 0o100))
  Fs.files["book/EPUB/{folder}/{name}"] = []
  file_details.chmod("book/EPUB/{folder}", mode)
  expect_missing_though_covered("EPUB/audio/1.mp3")
}

// What can stand where a path has a folder. One with a mode is a folder.
table Kind    | mode: Int? | hides: Bool {
  folder      | 0o755      | false
  nothing     | none       | false
  file        | none       | false
  link        | none       | true
  broken_link | none       | true
  locked      | 0o000      | true
  unlisted    | 0o300      | true
}

fn Kind.make(self, at: Path, fill: fn() fails io.Error) {
  match self {
    :file => io.save(at, "")
    :link => file_details.make_symlink(".", at)
    :broken_link => file_details.make_symlink("gone", at)
    else => if @mode is some(mode) {
      io.make_folders(at)
      fill()
      file_details.chmod(at, mode)
    }
  }
}

// What stands at b or B, and at a or A, on the way to a/b/c.
data Inner { kind: Kind, has_capital_c: Bool }
data Outer { kind: Kind, inner: [Inner; 2] }

fn Inner.make(self, at: Path) {
  name = if @has_capital_c { "C" } else { "d" }
  @kind.make(at, () => io.save("{at}/{name}", ""))
}

fn Outer.make(self, at: Path) {
  @kind.make(at, () => for index, name in ["b", "B"] { @inner[index].make("{at}/{name}") })
}

fn Inner.may_hold_c(self) -> Bool { @kind.hides or (@kind == :folder and @has_capital_c) }

fn Outer.may_hold_c(self) -> Bool {
  @kind.hides or (@kind == :folder and @inner.any(inner => inner.may_hold_c()))
}

test "a file is pending just if every spelling of its path is seen to lack it" (tree: [Outer; 2]) {
  Kind.locked.make("book/elsewhere", () => {})
  for index, name in ["a", "A"] { tree[index].make("book/{name}") }
  may_be_there = tree.any(outer => outer.may_hold_c())
  var plain = Book.open("book"), waiting = Book.open("book", PendingPaths([concat(["a/"])]))
  expect waiting.absence("a/b/c") == if may_be_there { plain.absence("a/b/c") } else { :pending }
}
