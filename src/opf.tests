import ./samples { faults, least_metadata, nav_item, package_with }

test "the root has to be an EPUB 3 package" {
  expect faults(package_with()) == []
  expect faults(package_with().replace(`"3.0"`, `"2.0"`))
    == [`1:47: error: version is "2.0", but EPUB 3.3 needs "3.0"`]
  expect faults("<package version='3.0'/>")
    == [`1:1: error: the root element has to be <package xmlns="http://www.idpf.org/2007/opf">`]
}

test "the sections come once each, in order, under any prefix" {
  source = """
    <o:package xmlns:o="http://www.idpf.org/2007/opf" version="3.0">
    <o:spine/><o:manifest/><o:guide/>
    <o:spine/>
    <metadata/></o:package>
    """
  expect faults(source) == [
    "1:1: error: the package has no <metadata>",
    "1:1: error: the order has to be <metadata>, <manifest>, <spine>, <guide>",
    "2:1: error: the spine needs at least one linear <itemref>",
    "2:11: error: no item has the property nav, which marks the navigation document",
    "3:1: error: a package can have only one <spine>",
    "4:1: error: <metadata> doesn't belong in <package>",
  ]
}

test "an id is a name that nothing else in the document has" {
  expect faults(package_with(metadata: "<a id='é-1'/><a id='1'/>", spine: "<a id=' é-1 '/>")) == [
    `3:17: error: id "1" isn't a valid XML name`,
    "7:1: error: <a> doesn't belong in <spine>",
    `7:4: error: id "é-1" is already used at 3:1`,
  ]
}

test "an unwanted element in a section is reported and left out" {
  var findings = Findings()
  package = read("a.opf", package_with(spine: "<itemRef/>"), edit findings) else panic("it's read")
  expect package.entries("spine", "itemref").size == 1
  package.report_unwanted("spine", "itemref", edit findings)
  expect findings.lines() == ["7:1: error: <itemRef> doesn't belong in <spine>"]
}

test "an entry that's inside another, or in the wrong section, is reported" {
  source = package_with(
    metadata: "<itemref idref='lost'/>",
    manifest: "<item id='a' href='a' media-type='image/svg+xml'>\n<item id='b' fallback='b'/></item>",
    spine: "<itemref idref='a'>\n<itemref idref='lost'/></itemref>",
  )
  expect faults(source) == [
    "3:1: error: <itemref> has to be directly inside the package's <spine>",
    "6:1: error: <item> has to be directly inside the package's <manifest>",
    "9:1: error: <itemref> has to be directly inside the package's <spine>",
  ]
}

test "an entry that has lost its < is reported" {
  expect faults(package_with(spine: "itemref idref='two'/>"))
    == [`6:12: error: <spine> can't hold text, but has "itemref idref='two'/>"`]
}

test "a guide comes after the spine, and only once" {
  expect faults(package_with().replace("<spine>", "<guide/><spine>"))
    == ["1:1: error: the order has to be <metadata>, <manifest>, <spine>, <guide>"]
  expect faults(package_with(after_spine: "<guide/>\n<guide/>"))
    == ["9:1: error: a package can have only one <guide>"]
}

table Tag    | contents: Text {
  metadata   | least_metadata
  manifest   | nav_item
  spine      | "<itemref idref='nav'/>"
  guide      | ""
  bindings   | ""
  collection | ""
}

// A section that's repeated is empty, so that only the choice and order of `tags` can be at fault.
fn package_of(tags: [Tag]) -> Text {
  var source = "<package xmlns='{namespace}' version='3.0' unique-identifier='uid'"
    + " xmlns:dc='http://purl.org/dc/elements/1.1/'>"
  for at, tag in tags {
    source.add("<{tag.name}>{if tags[..at].has(tag) { "" } else { tag.contents }}</{tag.name}>")
  }

  source + "</package>"
}

// EPUB 3.3's grammar: metadata, manifest, spine, guide?, bindings?, collection*
fn is_grammatical(tags: [Tag]) -> Bool {
  [:metadata, :manifest, :spine, ..] = tags else return false
  var at = 3
  if tags.get(at) == :guide { at += 1 }
  if tags.get(at) == :bindings { at += 1 }
  tags[at..].all(tag => tag == :collection)
}

test "a package's sections pass exactly when EPUB's grammar allows them" {
  set_time_limit(120s)  // It runs every check on some 27,000 packages.
  sound: List<Tag> = [:metadata, :manifest, :spine]
  var tags = copy sound
  for _ in 0..each(0..=3) { tags.insert(each(0..=tags.size), each(Tag.all)) }
  expect faults(package_of(tags)).is_empty() == is_grammatical(tags)
}

test "an entry in the wrong section is both out of its place and unwanted there" {
  entries = `<itemref idref="m"/>`
  items = """
    <Item id="b"/>
    <itemref idref="n"/>
    """
  itemrefs = `<item id="c"/>`
  sections = """
    <extras/>
    <guide><x:note xmlns:x="urn:x"/></guide>
    <guide/>
    """
  source = package_with(metadata: entries, manifest: items, spine: itemrefs, after_spine: sections)
  expect faults(source) == [
    "3:1: error: <itemref> has to be directly inside the package's <spine>",
    "5:1: error: <Item> doesn't belong in <manifest>",
    "6:1: error: <itemref> has to be directly inside the package's <spine>",
    "6:1: error: <itemref> doesn't belong in <manifest>",
    "8:1: error: <item> has to be directly inside the package's <manifest>",
    "8:1: error: <item> doesn't belong in <spine>",
    "9:9: error: <extras> doesn't belong in <package>",
    "10:8: error: <x:note> doesn't belong in <guide>",
    "11:1: error: a package can have only one <guide>",
  ]
}
