import ./samples { checked, faults, package_with }

test "a book needs an identifier, a title, a language and a date" {
  source = package_with()
    .replace("purl.org/dc", "example.org")
    .replace("dcterms:modified", "dcterms:created")
  expect faults(source) == [
    `1:61: error: unique-identifier "uid" names no <dc:identifier> in the metadata`,
    "2:1: error: the metadata has no <dc:identifier>",
    "2:1: error: the metadata has no <dc:title>",
    "2:1: error: the metadata has no <dc:language>",
    `2:1: error: the metadata has no <meta property="dcterms:modified">`,
  ]
}

test "the unique identifier is a dc:identifier" {
  expect checked(package_with()).links.of_kind(:other)[0]
    == "unique-identifier -> uid (urn:isbn:9780000000002)"
  expect faults(package_with().replace(`identifier="uid"`, `identifier="title"`))
    == [`1:61: error: unique-identifier "title" names no <dc:identifier> in the metadata`]
}

test "the unique identifier is the first dc:identifier that has its id" {
  entries = "<dc:identifier id='title'>1</dc:identifier><dc:identifier id='title'>2</dc:identifier>"
  report =
    checked(package_with(metadata: entries).replace(`identifier="uid"`, `identifier="title"`))
  expect report.links.of_kind(:other)[0] == "unique-identifier -> title (1)"
  expect report.findings.lines() == [
    `3:16: error: id "title" is already used at 2:117`,
    `3:59: error: id "title" is already used at 2:117`,
  ]
}

test "an entry needs a value, and a meta a property, unless it's EPUB 2's" {
  expect faults(package_with(metadata: """
    <dc:creator> </dc:creator>
    <meta refine="#title">main</meta>
    <meta property="file-as"/>
    <meta name="generator" content="x"/>
    """))
    == [
      "3:1: error: <dc:creator> has no value",
      "4:1: error: <meta> needs a value for property",
      "4:7: error: <meta> has no attribute called refine",
      "5:1: error: <meta> has no value",
    ]
}

test "the book's date is a real time in UTC, to the second" {
  date = each(
    "2023-02-29T12:00:00Z",
    "2024-02-29",
    "2024-02-29T12:00:00+01:00",
    "2024-02-29T12:00:00.5Z",
    "2024-02-29t12:00:00z",
    "2024-02-29T25:00:00Z",
  )
  expect faults(package_with().replace("2024-02-29T12:00:00Z", date)) == [
    "2:183: error: dcterms:modified is \"{date}\", but has to be a time such as 2024-02-29T12:00:00Z",
  ]
}

test "the book has one date, though its parts can have their own" {
  expect faults(package_with(metadata: """
    <meta property="dcterms:modified" refines="#nav">2020</meta>
    <meta property="dcterms:modified"> 2020-01-01T00:00:00Z </meta>
    """))
    == ["4:1: error: dcterms:modified is already given at 2:183"]
}

test "a misspelled refines is reported in a collection, and on a link" {
  collection = """
    <collection role='index'><metadata>
    <meta refine='#nobody' property='file-as'>v</meta></metadata></collection>
    """
  link = "<link refine='#nobody' rel='record' href='r.xml'/>"
  expect faults(package_with(metadata: link, after_spine: collection)) == [
    "3:7: error: <link> has no attribute called refine",
    "9:7: error: <meta> has no attribute called refine",
  ]
}

// The places that a metadata entry can be in.
type Home = package | collection | inner_collection | another_entry

fn messages_about(entry: Str, home: Home) -> List<Text> {
  metadata = "<metadata xmlns:dc='http://purl.org/dc/elements/1.1/'>{entry}</metadata>"
  collection = "<collection role='a'>{metadata}</collection>"
  source = match home {
    :package => package_with(metadata: entry)
    :collection => package_with(after_spine: collection)
    :inner_collection => package_with(after_spine: "<collection role='b'>{collection}</collection>")
    :another_entry => package_with(metadata: "<meta name='a' content='b'>{entry}</meta>")
  }

  faults(source).map(line => "{line.cut(' ').1 else line}")
}

test "each attribute of a meta or a link is accepted, and noticed if it's misspelled" {
  (tag, names, end) = each(
    ("<meta property='file-as'", "refines id scheme dir", ">v</meta>"),
    ("<link href='r.xml'", "refines id rel properties media-type hreflang", "/>"),
  )
  home = each(Home.all)
  for name in names.words() {
    value = if name == "refines" { "#title" } else { "x" }
    expect messages_about("{tag} {name}='{value}'{end}", home) == []
    expect messages_about("{tag} {name}x='{value}'{end}", home)
      == ["error: {tag[..5]}> has no attribute called {name}x"]
  }
}

test "an entry needs its value and property wherever it is" {
  (entry, message) = each(
    ("<dc:creator/>", "error: <dc:creator> has no value"),
    ("<meta property='file-as'/>", "error: <meta> has no value"),
    ("<meta>v</meta>", "error: <meta> needs a value for property"),
  )
  expect messages_about(entry, each(Home.all)) == [message]
}

// What a value can be made of. `tag` is there if it's an element.
table Piece   | source: Str                    | is_text: Bool | tag: Str? {
  word        | "a"                            | true          | none
  space       | " "                            | false         | none
  escaped     | "&lt;p&gt;"                    | true          | none
  cdata       | "<![CDATA[<p>a</p>]]>"         | true          | none
  comment     | "<!-- <p> -->"                 | false         | none
  instruction | "<?note <p>?>"                 | false         | none
  empty       | "<br/>"                        | false         | "br"
  nested      | "<p><i>a</i></p>"              | false         | "p"
  prefixed    | "<h:b xmlns:h='urn:h'>a</h:b>" | false         | "h:b"
  entry       | "<dc:subject>a</dc:subject>"   | false         | "dc:subject"
}

test "a value passes just if it has text and no element" (pieces: List<Piece>, home: Home) {
  (tag, rest) = each(("dc:rights", ""), ("meta", "property='file-as'"))
  expected: List<Text> = if pieces.filter_map(piece => piece.tag).first() is some(inner) {
    ["error: <{tag}> can hold only text, but has <{inner}>"]
  } else if pieces.any(piece => piece.is_text) {
    []
  } else {
    ["error: <{tag}> has no value"]
  }

  value = pieces.map(piece => piece.source).join("")
  expect messages_about("<{tag} {rest}>{value}</{tag}>", home) == expected
}

test "a value that holds an element still has its own text checked" {
  expect faults(package_with(metadata: """
    <meta property="rendition:layout">fixed<br/></meta>
    <meta property="rendition:flow"><b>auto</b></meta>
    <meta name="a" property="file-as">v<br/></meta>
    """))
    == [
      "3:1: error: <meta> can hold only text, but has <br>",
      `3:1: error: rendition:layout is "fixed", but has to be reflowable or pre-paginated`,
      "4:1: error: <meta> can hold only text, but has <b>",
      "5:1: error: <meta> can hold only text, but has <br>",
      "5:7: error: <meta> has no attribute called name",
    ]
}
