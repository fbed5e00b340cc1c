fn from_package(url: Str) -> Target { resolve("EPUB/package.opf", url) }

test "a relative URL starts at the folder of the file that it's in" {
  expect from_package("text/one.xhtml") == Target { place: :local("EPUB/text/one.xhtml") }
  expect from_package("./a/../../caf%C3%A9%20é").place == :local("café é")
  expect from_package("a/b:c").place == :local("EPUB/a/b:c")
  expect resolve("", "EPUB/package.opf").place == :local("EPUB/package.opf")
}

test "a fragment is decoded, and alone it points into the same file" {
  expect from_package("#caf%C3%A9")
    == Target { place: :local("EPUB/package.opf"), fragment: "café" }
  expect from_package("a#b?c") == Target { place: :local("EPUB/a"), fragment: "b?c" }
}

test "a URL with a scheme is remote" {
  expect from_package("https://example.org/a.mp3?b#c")
    == Target { place: :remote("https://example.org/a.mp3?b"), fragment: "c" }
}

test "each kind of bad URL is refused" {
  expect from_package("") fails :empty
  expect from_package(each(`a\b`, `C:\a`)) fails :backslash
  expect from_package(each("data:,a", "FILE:///a")) fails :data_or_file
  expect from_package(each("/a", "//example.org/a")) fails :absolute
  expect from_package("a?b") fails :query
  expect from_package(each("100%", "%ff", "..%2f..%2fa", "%00", "%5c", "#%")) fails :bad_escape
  expect from_package(each("a//b", "a/")) fails :empty_name
  expect from_package(each("../../a", "%2e%2E/.%2e/a", "../../book/EPUB/a")) fails :outside
  expect from_package(each(".", "a/..")) fails :folder
}

table Piece    | text: Str {
  letter       | "a"
  slash        | "/"
  dot          | "."
  up           | "../"
  hidden_dot   | "%2e"
  hidden_slash | "%2F"
  hash         | "#"
}

test "no URL resolves to a path that could leave the book" (pieces: List<Piece>) {
  target = from_package(pieces.map(piece => piece.text).join("")) catch _ { return }
  expect target.place is :local(path) and path.split('/').all(name => name is not "" | "." | "..")
}

table Ending | text: Str {
  plain      | "a"
  percent    | "%"
  utf8       | "%C3%A9"
  latin1     | "%E9"
  slash      | "/"
  backslash  | `\`
  query      | "?"
  hash       | "#"
}

test "no fragment changes where a URL into another file leads" (endings: List<Ending>) {
  url = each("a.xhtml", "../a", "https://example.org", "urn:a")
  target = from_package("{url}#{endings.map(ending => ending.text).join("")}")
  expect target.place == from_package(url).place and target.fragment is not none
}
