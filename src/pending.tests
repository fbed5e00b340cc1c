fn is_covered_by(given: [Text], path: Str) -> Bool {
  PendingPaths(given.map(each => copy each.bytes)).covers(path)
}

test "a PATH covers itself, and all that's below it if it ends with a slash" {
  given: Text = each("EPUB/art/a b.jpg", "EPUB/art/", "EPUB/")
  expect is_covered_by([given], "EPUB/art/a b.jpg")
}

test "nothing else in a PATH is special" {
  near_misses: List<Text> = [
    "", "/", ".", "./", "art/", "a b.jpg", "EPUB", "EPUB/art", "EPUB/ar/", "EPUB//", "epub/",
    "/EPUB/", "./EPUB/", "EPUB/art/../", "EPUB/art/*", "EPUB/art/a%20b.jpg", "EPUB/art/a b.jpg/",
  ]
  expect not is_covered_by(near_misses, "EPUB/art/a b.jpg")
}

// With so few characters, one path often begins with another.
table Piece | text: Str {
  letter    | "a"
  accented  | "\u{e9}"
  slash     | "/"
}

fn path_of(pieces: [Piece]) -> Text { pieces.map(piece => piece.text).join("") }

test "any PATHs cover what one of them does" (drawn: List<List<Piece>>, pieces: List<Piece>) {
  (given, path) = (drawn.map(each => path_of(each)), path_of(pieces))
  expect is_covered_by(given, path)
    == given.any(each => if each.ends_with("/") { path.starts_with(each) } else { path == each })
}
