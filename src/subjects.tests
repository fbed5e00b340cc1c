import ./samples { faults, package_with }

// One of each thing that a meta could refine.
const things = """
  <dc:creator id='creator'>a</dc:creator><dc:contributor id='contributor'>a</dc:contributor>
  <d:publisher id='publisher' xmlns:d='http://purl.org/dc/elements/1.1/'>a</d:publisher>
  <dc:identifier id='identifier'>a</dc:identifier><dc:source id='source'>a</dc:source>
  <dc:subject id='subject'>a</dc:subject><dc:type id='type'>a</dc:type>
  <meta id='collection' property=' belongs-to-collection '>a</meta>
  <dc:creator id='foreign' xmlns:dc='urn:a'>a</dc:creator>
  <meta id='indirect' refines='#creator' property='file-as'>a</meta>
  <meta id='term' property='dcterms:creator'>a</meta>
  <dc:type id='not-a-meta' property='belongs-to-collection'>a</dc:type>
  """

table Rule        | property: Str     | ids: Str                        | subjects: Str {
  role            | "role"            | "creator contributor publisher" | "dc:creator or dc:contributor or dc:publisher"
  title_type      | "title-type"      | "title"                         | "dc:title"
  identifier_type | "identifier-type" | "identifier source"             | "dc:identifier or dc:source"
  authority       | "authority"       | "subject"                       | "dc:subject"
  term            | "term"            | "subject"                       | "dc:subject"
  source_of       | "source-of"       | "source"                        | "dc:source"
  collection_type | "collection-type" | "collection"                    | "belongs-to-collection"
}

fn faults_of(property: Str, refines: Str) -> List<Text> {
  faults(package_with(metadata: "<meta {refines} property='{property}'>v</meta>{things}"))
}

test "each of these metas can refine just its own subjects" {
  rule = each(Rule.all)
  error = "3:1: error: {rule.property} has to refine {rule.subjects}"
  ids = "creator contributor publisher title identifier source subject type collection foreign"
    + " indirect term not-a-meta nav"
  for id in ids.words() {
    expected: List<Text> = if rule.ids.words().has(id) { [] } else { [error] }
    expect faults_of(rule.property, "refines='#{id}'") == expected
    expect faults_of(rule.property, "refines='../EPUB/package.opf#{id}'") == expected
    expect faults_of(rule.property, "refines='nav.xhtml#{id}'") == [error]
    expect faults_of("file-as", "refines='#{id}'") == []
  }

  expect faults_of(rule.property, "") == [error]
}

test "a refines that leads nowhere gets only the error for that" {
  (url, problem) = each(
    ("#x", "names no element"),
    ("x.xhtml", "names no file in the manifest"),
    ("package.opf", "names no file in the manifest"),
    ("https://a.test/", "names no file in the manifest"),
    ("/nav.xhtml", "begins with /, but has to be relative"),
    ("", "is empty"),
  )
  expect faults_of(each(Rule.all).property, "refines='{url}'")
    == ["3:7: error: refines \"{url}\" {problem}"]
}

test "with two of an id, the subject is the first" {
  entries = "<meta refines='#title' property='role'>v</meta>\n<dc:creator id='title'>a</dc:creator>"
  expect faults(package_with(metadata: entries)) == [
    "3:1: error: role has to refine dc:creator or dc:contributor or dc:publisher",
    `4:13: error: id "title" is already used at 2:117`,
  ]
}

test "a collection's meta can refine the package's entries, and needs a subject too" {
  collection = """
    <collection><metadata><meta refines='#title' property='title-type'>main</meta>
    <meta property='title-type'>main</meta></metadata></collection>
    """
  expect faults(package_with(after_spine: collection))
    == ["9:1: error: title-type has to refine dc:title"]
}

test "a book whose metas refine the wrong things" {
  entries = """
    <dc:creator id="ann">Ann Lee</dc:creator>
    <meta refines="#title" property="role">aut</meta>
    <meta property="title-type">main</meta>
    <meta id="sort" refines="#ann" property="file-as">Lee, Ann</meta>
    <meta refines="#sort" property="role">ill</meta>
    <meta refines="nav.xhtml" property="identifier-type">15</meta>
    <meta refines="#sort" property="collection-type">set</meta>
    <meta refines="#gone" property="term">FIC</meta>
    """
  expect faults(package_with(metadata: entries)) == [
    `4:1: error: role has to refine dc:creator or dc:contributor or dc:publisher`,
    `5:1: error: title-type has to refine dc:title`,
    `7:1: error: role has to refine dc:creator or dc:contributor or dc:publisher`,
    `8:1: error: identifier-type has to refine dc:identifier or dc:source`,
    `9:1: error: collection-type has to refine belongs-to-collection`,
    `10:7: error: refines "#gone" names no element`,
  ]
}
