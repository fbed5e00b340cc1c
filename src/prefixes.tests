import ./samples { faults, package_with }

const not_pairs = `1:10: error: prefix has to be pairs such as "ex: https://example.org/"`

// The package's `prefix` is at 1:10.
fn faults_with(prefix: Str, metadata: Str = "") -> List<Text> {
  faults(package_with(metadata, root_attributes: "prefix='{prefix}'"))
}

test "the reserved prefixes are declared, whether or not they're declared again" {
  prefix = each("a11y", "dcterms", "marc", "media", "onix", "rendition", "schema", "xsd")
  link = "<link rel='{prefix}:x' href='r.xml'/>"
  expect faults(package_with(metadata: link)) == []
  expect faults_with("{prefix}: urn:other", link) == []
  expect faults_with("{prefix}:", link) == [not_pairs]
}

test "an empty prefix has no word left over" { expect faults_with(each("", " ")) == [] }

test "only the package's prefix declares one" {
  collection = "<collection prefix='dc: urn:a'>\n<meta property='dc:x'>v</meta></collection>"
  expect faults(package_with(after_spine: collection))
    == [`9:7: error: "dc:x" has an undeclared prefix`]
}

// The words that a `prefix` is drawn from. Only the first three are a valid id plus a colon.
table Word   | text: Str         | declares: Str {
  a          | "a:"              | "a"
  capital    | "A:"              | "A"
  accented   | "é-1:"            | "é-1"
  url        | "https://a.test/" | ""
  bare       | "a"               | ""
  joined     | "a:urn:a"         | ""
  two_colons | "urn:a:"          | ""
  digit      | "1:"              | ""
  colon      | ":"               | ""
}

test "the pairs count, and any words that are left over get one error" (words: List<Word>) {
  var declared = List<Text>(), is_left_over = false, at = 0
  while at < words.size {
    if words[at].declares != "" and words.get(at + 1) is some(next) and next.declares == "" {
      declared.push(words[at].declares)
      at += 2
    } else {
      is_left_over = true
      at += 1
    }
  }

  used: List<Text> = ["a", "A", "é-1", "urn", "1", ""]
  var expected: List<Text> = if is_left_over { [not_pairs] } else { [] }
  for prefix in used {
    if not declared.has(prefix) {
      expected.push("3:7: error: \"{prefix}:x\" has an undeclared prefix")
    }
  }

  link = "<link rel='{used.map(prefix => "{prefix}:x").join(" ")}' href='r.xml'/>"
  expect faults_with(words.map(word => "{word.text}").join(each(" ", "&#10;&#9;")), link)
    == expected
}

test "a book with half-written pairs, and a prefix that only xmlns declares" {
  entries = """
    <meta property="ibooks:version">1</meta>
    <meta property="se:subject">Sea</meta>
    <meta property="ex:mood" scheme="ONIX:codelist5">calm</meta>
    <link rel="anything cc:license" href="https://example.org/l" properties="last:word"/>
    """
  attributes = `prefix="se:https://example.org/se cc: ex: https://example.org/ex last:"`
    + ` xmlns:ibooks="https://example.org/i"`
  source = package_with(metadata: entries, root_attributes: attributes)
  expect faults(source) == [
    not_pairs,
    `3:7: error: "ibooks:version" has an undeclared prefix`,
    `4:7: error: "se:subject" has an undeclared prefix`,
    `5:26: error: "ONIX:codelist5" has an undeclared prefix`,
    `6:7: error: "cc:license" has an undeclared prefix`,
    `6:62: error: "last:word" has an undeclared prefix`,
  ]
}
