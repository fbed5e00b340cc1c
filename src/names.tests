import ./samples { faults, package_with }

test "a prefix has to be declared wherever a name stands" {
  source = package_with(
    metadata: "<meta property='a:x' scheme='b:x c:x'>v</meta><link rel='d:x' properties='e:x' href='r'/>",
    manifest: "<item properties='f:x svg g:x:y' id='a' href='a' media-type='image/svg+xml'/>",
    spine: "<itemref properties=':x :x' idref='a'/>",
  )
  expect faults(source) == [
    `3:7: error: "a:x" has an undeclared prefix`,
    `3:22: error: "b:x c:x" has an undeclared prefix`,
    `3:53: error: "d:x" has an undeclared prefix`,
    `3:63: error: "e:x" has an undeclared prefix`,
    `5:7: error: "f:x" has an undeclared prefix`,
    `5:7: error: "g:x:y" has an undeclared prefix`,
    `7:10: error: ":x" has an undeclared prefix`,
    `7:10: error: ":x" has an undeclared prefix`,
  ]
}

test "EPUB 2's meta has its scheme checked, but not its name" {
  expect faults(package_with(metadata: "<meta scheme='a:x' name='b:x' content='c:x'/>"))
    == [`3:7: error: "a:x" has an undeclared prefix`]
}

test "another namespace's elements have no names" {
  tag = each("meta", "item", "itemref", "link")
  element = "<{tag} xmlns='urn:a' property='a:x' properties='a:x' scheme='a:x' rel='a:x'/>"
  expect faults(package_with(metadata: element)) == []
}

const item_names = "cover-image mathml nav remote-resources scripted svg switch"

const itemref_names = """
  page-spread-left page-spread-right rendition:page-spread-left rendition:page-spread-right
  rendition:page-spread-center rendition:align-x-center
  rendition:layout-reflowable rendition:layout-pre-paginated
  rendition:orientation-auto rendition:orientation-landscape rendition:orientation-portrait
  rendition:spread-auto rendition:spread-both rendition:spread-landscape rendition:spread-none
  rendition:spread-portrait rendition:flow-auto rendition:flow-paginated
  rendition:flow-scrolled-continuous rendition:flow-scrolled-doc
  """

const meta_names = """
  alternate-script authority belongs-to-collection collection-type display-seq file-as
  group-position identifier-type meta-auth role source-of term title-type rendition:viewport
  rendition:layout rendition:orientation rendition:spread rendition:flow
  """

// Returns what's said at the attribute that holds `name`.
fn faults_of(tag: Str, name: Str) -> List<Text> {
  attribute = if tag == "meta" { "property" } else { "properties" }
  faults(package_with(metadata: "<{tag}\n{attribute}='{name}'/>"))
    .filter(line => line.starts_with("4:1: "))
}

test "each element knows its own names, and no other's, nor any that's nearly one" {
  (tag, known) = each(("item", item_names), ("itemref", itemref_names), ("meta", meta_names))
  for listed in "{item_names} {itemref_names} {meta_names}".words() {
    bare = listed.trim_prefix("rendition:")
    names: List<Text> = [
      bare,
      "rendition:{bare}",
      "rendition:{bare.upper_ascii()}",
      bare.upper_ascii(),
      "{listed}s",
      "{listed}-auto",
      listed[..listed.size - 1],
      listed.replace("-", ""),
    ]
    for name in names {
      if known.words().has(name) {
        expect faults_of(tag, name) == []
      } else {
        expect faults_of(tag, name) == ["4:1: error: \"{name}\" isn't a property of <{tag}>"]
      }
    }
  }
}

test "another vocabulary can have any name that doesn't end with a colon" {
  tag = each("item", "itemref", "meta")
  expect faults_of(tag, each("schema:x", " media:a:b ", "xsd:rendition:x", "marc:a&#160;b")) == []
  name = each("schema:", "schema:x:", "rendition:")
  expect faults_of(tag, name) == ["4:1: error: \"{name}\" isn't a property of <{tag}>"]
  expect faults_of(tag, "a:") == [`4:1: error: "a:" has an undeclared prefix`]
}

test "a meta's property is one name, so it can't hold white space" {
  (written, space) = each((" ", " "), ("&#9;", "\t"), ("&#10;", "\n"), ("&#13;", "\r"))
  expect faults_of("meta", "schema:a{written}b")
    == ["4:1: error: \"schema:a{space}b\" isn't a property of <meta>"]
  expect faults_of("meta", "role{written}schema:a")
    == ["4:1: error: \"role{space}schema:a\" has an undeclared prefix"]
  expect faults_of("meta", written) == ["4:1: error: <meta> needs a value for property"]
}

test "a scheme, and a link's words, need nothing but a declared prefix" {
  name = each("x", "rendition:x", "media:", "a b", "")
  entries = "<meta property='file-as' scheme='{name}'>v</meta>"
    + "<link rel='{name}' properties='{name}' href='r.xml'/>"
  expect faults(package_with(metadata: entries)) == []
}

test "declaring rendition again doesn't let in other names" {
  source = package_with(
    metadata: "<meta property='rendition:x'>v</meta>",
    root_attributes: "prefix='rendition: urn:other'",
  )
  expect faults(source) == [`3:7: error: "rendition:x" isn't a property of <meta>`]
}

test "a book with misspelled names, and names from another element's list" {
  entries = """
    <meta refines="#title" property="file_as">T</meta>
    <meta property="schema: accessMode">visual</meta>
    <meta property="rendition:layout-reflowable">yes</meta>
    """
  items = """
    <item id="cover" href="cover.jpg" media-type="image/jpeg" properties="cover_image"/>
    <item id="a" href="a.xhtml" media-type="application/xhtml+xml" properties="SVG x:y mathml page-spread-left media:"/>
    """
  itemrefs = """
    <itemref idref="a" properties="page-spread-center rendition:layout-fixed"/>
    """
  source = package_with(metadata: entries, manifest: items, spine: itemrefs)
  expect faults(source) == [
    `3:24: error: "file_as" isn't a property of <meta>`,
    `4:7: error: "schema: accessMode" isn't a property of <meta>`,
    `5:7: error: "rendition:layout-reflowable" isn't a property of <meta>`,
    `7:59: error: "cover_image" isn't a property of <item>`,
    `8:64: error: "SVG" isn't a property of <item>`,
    `8:64: error: "x:y" has an undeclared prefix`,
    `8:64: error: "page-spread-left" isn't a property of <item>`,
    `8:64: error: "media:" isn't a property of <item>`,
    `10:20: error: "page-spread-center" isn't a property of <itemref>`,
    `10:20: error: "rendition:layout-fixed" isn't a property of <itemref>`,
  ]
}
