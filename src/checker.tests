// Compares all that's found in generated books with a model that's written from SPEC.md, and calls
// none of the checker's code. Most of these books have several faults, so one that hid another
// would show.
import ./samples { checked, faults, package_with }

// Four things have ids, and 4 is an id that nothing has.
type Id = Int where 0 <= it <= 4

table Format | media_type: Str {
  xhtml      | "application/xhtml+xml"
  svg        | "image/svg+xml"
  png        | "image/png"
}

// The ways that an item can fail to be in the book, and some words of what's said about each.
table Lack | href: Str                    | finding: Str {
  missing  | "href='gone"                 | "error: the file EPUB/gone"
  pending  | "href='awaited"              | "warning: the file EPUB/awaited"
  outside  | "href='../../a"              | "leads out of the book's folder"
  absolute | "href='/a"                   | "begins with /, but has to be relative"
  remote   | "href='https://example.org/" | ": https://example.org/"
  no_href  | "xml:lang='p"                | "error: <item> needs a value for href"
}

data ModelItem { format: Format, lack: Lack?, fallback: Id?, is_scripted: Bool }

data ModelEntry { is_link: Bool, refines: Id? }

data ModelBook { items: [ModelItem; 4], metadata: [ModelEntry; 4], is_in_spine: [Bool; 5] }

// With four metadata entries from line 3, the items begin on line 8 and the spine on line 13.
const first_meta_line = 3
const first_item_line = 8
const first_spine_line = 13

fn ModelBook.source(self) -> Text {
  var metas = List<Text>(), items = List<Text>(), entries = List<Text>()
  for id, item in @items {
    entry = @metadata[id]
    refines: Text = if entry.refines is some(to) { "refines='#m{to}'" } else { "" }
    metas.push(
      if entry.is_link {
        "<link {refines} id='m{id}' rel='record' href='record.xml'/>"
      } else {
        "<meta {refines} id='m{id}' property='file-as'>v</meta>"
      }
    )

    fallback: Text = if item.fallback is some(to) { "fallback='i{to}'" } else { "" }
    href = "{item.lack?.href else "href='here"}{id}'"
    properties: Text = if item.is_scripted { "properties='scripted'" } else { "" }
    items.push(
      "<item {fallback} id='i{id}' {href} media-type='{item.format.media_type}' {properties}/>"
    )
  }

  for id, is_listed in @is_in_spine {
    entries.push(if is_listed { "<itemref idref='i{id}'/>" } else { "" })
  }

  package_with(metas.join("\n"), items.join("\n"), entries.join("\n"))
}

// Returns `start` and what follows it, until the chain ends, breaks or is about to repeat.
fn chain_from(start: Int, links: [Id?]) -> List<Int> {
  var chain: List<Int> = [start]
  while links[chain[chain.size - 1]] is some(next) and next < 4 and not chain.has(next) {
    chain.push(next)
  }

  chain
}

// Returns the item that a reader is shown for the item `id`.
fn ModelBook.shown_for(self, id: Int) -> Int? {
  chain_from(id, @items.map(item => item.fallback))
    .first_where(each => @items[each].lack is none and @items[each].format != :png)
}

// A fault is its line and some words of its message.
type Fault = (Int, Text)

fn link_faults(
  kind: Str,
  prefix: Str,
  first_line: Int,
  links: [Id?],
  found: [Text],
) -> List<Fault> {
  var expected = List<Fault>()
  for id, link in links {
    if link == 4 { expected.push((first_line + id, "{prefix}4\" names no")) }
    chain = chain_from(id, links)
    if links[chain[chain.size - 1]] != id or chain.min() != id { continue }

    // The report may start a cycle at any of its members.
    spellings = List.filled_by(chain.size, turn => {
      members = chain[turn..] + chain[..turn]
      steps = members.map(member => "{prefix}{member} ({first_line + member}:1) -> ").join("")
      (first_line + members[0], "error: {kind} cycle: {steps}{prefix}{members[0]}")
    })

    expected.push(
      spellings.first_where(((_, words)) => found.any(line => line.ends_with(words)))
        else spellings[0]
    )
  }

  expected
}

test "every fault that the model finds is reported, and no other" (model: ModelBook) {
  found = faults(model.source())
  refines_links = model.metadata.map(entry => entry.refines)
  fallback_links = model.items.map(item => item.fallback)
  var expected = link_faults("refinement", "m", first_meta_line, refines_links, found)
    + link_faults("fallback", "i", first_item_line, fallback_links, found)
  for id, item in model.items {
    if item.lack is some(lack) { expected.push((first_item_line + id, lack.finding)) }
    if model.is_in_spine[id] and model.shown_for(id) is none {
      expected.push((first_spine_line + id, "\"i{id}\" is unreadable"))
    }
  }

  if model.is_in_spine[4] { expected.push((first_spine_line + 4, "\"i4\" names no")) }
  expect found.size == expected.size
  for (line, words) in expected {
    expect found.any(each => each.starts_with("{line}:") and each.contains(words))
  }

  // A pending item is a warning, as is a remote one if any item is scripted. All else is an error.
  has_script = model.items.any(item => item.is_scripted)
  warnings = found.filter(each => not each.contains(": error: "))
  remote_count = model.items.count(item => has_script and item.lack == :remote)
  expect warnings.size == remote_count + model.items.count(item => item.lack == :pending)
  expect warnings.count(each => each.contains(": warning: https://example.org/")) == remote_count
}

test "the reading order shows the documents that the model finds" (model: ModelBook) {
  var expected: List<Text> = ["1. nav -> EPUB/nav.xhtml"]
  for id, is_listed in model.is_in_spine {
    if not is_listed { continue }
    shown: Text = if id == 4 {
      "no such item"
    } else if model.shown_for(id) is some(document) {
      "EPUB/here{document}{if document == id { "" } else { " (by fallback)" }}"
    } else {
      "unreadable"
    }

    expected.push("{expected.size + 1}. i{id} -> {shown}")
  }

  expect checked(model.source()).links.of_kind(:spine) == expected
}

test "a slip in the XML hides no other fault" {
  expect faults(
    package_with(metadata: "<dc:creator>Tom & Jo</dc:creator>", spine: "<itemref idref='a'/>")
  )
    == [
      "3:17: error: a & has to be written as &amp;",
      `7:10: error: idref "a" names no manifest item`,
    ]
}

test "with two of an id, a reference means the first, and only the id is at fault" {
  items = """
    <item id='title' href='a' media-type='application/xhtml+xml'/>
    <item id='title' href='b' media-type='image/png'/>
    """
  expect faults(package_with(manifest: items, spine: "<itemref idref='title'/>")) == [
    `5:7: error: id "title" is already used at 2:117`,
    `6:7: error: id "title" is already used at 2:117`,
  ]
}

test "a package with no sections is reported, and not crashed on" {
  expect faults(`<package xmlns="http://www.idpf.org/2007/opf" version="3.0"/>`) == [
    "1:1: error: the package has no <metadata>",
    "1:1: error: the package has no <manifest>",
    "1:1: error: the package has no <spine>",
  ]
}
