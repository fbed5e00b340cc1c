import ./samples { checked, faults, item, package_with }

const xhtml = "application/xhtml+xml"

fn itemrefs(ids: [Str]) -> Text { ids.map(id => "<itemref idref='{id}'/>").join("\n") }

test "an entry is shown as the first existing content document along its chain" {
  items = [
    item("photo", "image/png", "gone"),
    item("gone", xhtml, "drawing"),
    item("drawing", "Image/SVG+xml; charset=utf-8", "nav"),
  ]
  source = package_with(
    manifest: items.join(""),
    spine: "<itemref idref='photo'/><itemref idref='drawing' linear='no'/>",
  )
  expect checked(source).links.of_kind(:spine) == [
    "1. nav -> EPUB/nav.xhtml",
    "2. photo -> EPUB/drawing (by fallback)",
    "3. drawing (not linear) -> EPUB/drawing",
  ]
  expect faults(source) == ["5:106: error: the file EPUB/gone doesn't exist"]
}

test "an unreadable entry says why" {
  items = [
    item("gone", xhtml),
    item("page.xhtml", "text/html"),
    item("photo", "image/png", "far"),
    "<item href='https://example.org/a' id='far' media-type='{xhtml}'/>",
  ]
  source = package_with(manifest: items.join("\n"), spine: itemrefs([
    "gone", "page.xhtml", "photo", "lost",
  ]))
  expect faults(source) == [
    "5:17: error: the file EPUB/gone doesn't exist",
    "8:7: error: https://example.org/a is remote, which is only for audio, video, fonts and what scripts fetch, and no item is marked scripted",
    `10:1: error: spine entry "gone" is unreadable: its file isn't in the book, and it has no fallback`,
    `11:1: error: spine entry "page.xhtml" is unreadable: it isn't XHTML or SVG, and it has no fallback`,
    `12:1: error: spine entry "photo" is unreadable: it isn't XHTML or SVG, and no fallback along its chain is an existing XHTML or SVG document`,
    `13:10: error: idref "lost" names no manifest item`,
  ]
  expect checked(source).links.of_kind(:spine)[3..]
    == ["4. photo -> unreadable", "5. lost -> no such item"]
}

test "an item whose href names no file isn't in the book, for itself or as a fallback" {
  href =
    each("../../a.xhtml", "%2e%2e/%2e%2e/a", "/a", `a\b`, "a?b", "a%", "a//b", ".", "data:,a", "")
  items = [item("photo", "image/png", "a"), "<item href='{href}' id='a' media-type='{xhtml}'/>"]
  source = package_with(manifest: items.join("\n"), spine: itemrefs(["a", "photo"]))
  found = faults(source)
  expect found[0].starts_with("6:7: error: ")
  expect found[1..] == [
    `8:1: error: spine entry "a" is unreadable: its file isn't in the book, and it has no fallback`,
    `9:1: error: spine entry "photo" is unreadable: it isn't XHTML or SVG, and no fallback along its chain is an existing XHTML or SVG document`,
  ]
  expect checked(source).links.of_kind(:spine)[1..]
    == ["2. a -> unreadable", "3. photo -> unreadable"]
}

test "only the declared media type makes a content document" {
  (media_type, shown) = each(
    (" APPLICATION/xhtml+xml ;a=b", "EPUB/a.xhtml"),
    ("image/svg+xml", "EPUB/a.xhtml"),
    ("text/html", "unreadable"),
    ("application/xml", "unreadable"),
    ("application/xhtml+xml2", "unreadable"),
    ("text/plain; a=application/xhtml+xml", "unreadable"),
    ("", "unreadable"),
  )
  source = package_with(manifest: item("a.xhtml", media_type), spine: itemrefs(["a.xhtml"]))
  expect checked(source).links.of_kind(:spine)[1] == "2. a.xhtml -> {shown}"
}

test "an entry passes if its chain reaches a document, even one that's in a cycle" {
  items = [item("photo", "image/png", "page"), item("page", xhtml, "photo")]
  source = package_with(manifest: items.join("\n"), spine: itemrefs(["photo"]))
  expect faults(source) == ["5:1: error: fallback cycle: photo (5:1) -> page (6:1) -> photo"]
  expect checked(source).links.of_kind(:spine)[1] == "2. photo -> EPUB/page (by fallback)"
}

test "an entry names an item once, and is linear or not" {
  expect faults(package_with(spine: "<itemref idref='nav' linear='false'/>\n<itemref ref='nav'/>"))
    == [
      `7:1: error: "nav" is already in the spine at 6:19`,
      `7:22: error: linear is "false", but has to be yes or no`,
      "8:1: error: <itemref> needs a value for idref",
      "8:10: error: <itemref> has no attribute called ref",
    ]
}

test "the spine needs a linear entry" {
  source =
    package_with().replace(`<itemref idref="nav"/>`, each("", "<itemref idref='nav' linear='no'/>"))
  expect faults(source) == ["6:12: error: the spine needs at least one linear <itemref>"]
}

test "a book whose entries lead into cycles, repeat and name no item" {
  items = """
    <item id="tail" href="t.csv" media-type="text/csv" fallback="x"/>
    <item id="x" href="x.txt" media-type="text/plain" fallback="y"/>
    <item id="y" href="y.txt" media-type="text/plain" fallback="x"/>
    <item id="photo" href="p.png" media-type="image/png" fallback="page"/>
    <item id="page" href="p.xhtml" media-type="application/xhtml+xml" fallback="photo"/>
    <item id="old" href="o.html" media-type="text/html"/>
    """
  itemrefs = """
    <itemref idref="tail"/>
    <itemref idref="photo"/>
    <itemref idref="old"/>
    <itemref idref="photo" linear="false"/>
    <itemref idref="title"/>
    """
  source = package_with(manifest: items, spine: itemrefs)
  expect faults(source) == [
    "6:1: error: fallback cycle: x (6:1) -> y (7:1) -> x",
    "8:1: error: fallback cycle: photo (8:1) -> page (9:1) -> photo",
    `12:1: error: spine entry "tail" is unreadable: it isn't XHTML or SVG, and no fallback along its chain is an existing XHTML or SVG document`,
    `14:1: error: spine entry "old" is unreadable: it isn't XHTML or SVG, and it has no fallback`,
    `15:1: error: "photo" is already in the spine at 13:1`,
    `15:24: error: linear is "false", but has to be yes or no`,
    `16:10: error: idref "title" names no manifest item: that's the id of the <dc:title> at 2:117`,
  ]
}
