import ./samples { checked, faults, item, package_with }

fn with_items(items: [Text]) -> Text { package_with(manifest: items.join("\n")) }

test "each fallback is shown with what it resolves to" {
  source = with_items([item("a", "image/heic", "gone"), item("gone", "image/png", "b")])
  expect checked(source).links.of_kind(:fallback) == [
    "a (image/heic, EPUB/a) -> gone (image/png, EPUB/gone, unavailable)",
    "gone (image/png, EPUB/gone, unavailable) -> b (no such item)",
  ]
}

test "each cycle is reported once, without the items that lead into it" {
  links = [("tail", "b"), ("a", "b"), ("b", "c"), ("c", "a"), ("own", "own"), ("late", "a")]
  expect faults(with_items(links.map(((id, to)) => item(id, "image/png", to)))) == [
    "7:1: error: fallback cycle: b (7:1) -> c (8:1) -> a (6:1) -> b",
    "9:1: error: fallback cycle: own (9:1) -> own",
  ]
}

test "a cycle is rejected even among content documents, or items with other faults" {
  expect faults(with_items([item("a", "image/svg+xml", "b"), "<item id='b' fallback='a'/>"])) == [
    "5:1: error: fallback cycle: a (5:1) -> b (6:1) -> a",
    "6:1: error: <item> needs a value for media-type",
    "6:1: error: <item> needs a value for href",
  ]
}

test "a fallback has to name a manifest item" {
  expect faults(with_items([
    item("a", "a/a", "A"),
    item("b", "a/a", "title"),
    item("c", "a/a", " "),
  ]))
    == [
      `5:7: error: fallback "A" names no manifest item`,
      `6:7: error: fallback "title" names no manifest item: that's the id of the <dc:title> at 2:117`,
      `7:7: error: fallback "" names no manifest item`,
    ]
}
