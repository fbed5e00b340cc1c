// The reading order, and whether a reader can be shown each entry in it.
import ./attributes
import ./chains { Chains }
import ./findings { Findings, Position }
import ./manifest { Item, Manifest, item_named }
import ./opf { Package }
import ./resolved { Links }
import ./xml { Element }

// SPEC.md's words, kept apart from the code that they judge.
spec fn is_existing_content_document(item: Item) -> Bool {
  item.is_in_book and item.media_type is "application/xhtml+xml" | "image/svg+xml"
}

spec fn is_readable(items: [Item], fallbacks: Chains, entry: Int) -> Bool {
  any document, item in items {
    is_existing_content_document(item) and fallbacks.leads_to(entry, document)
  }
}

// Rule 1: an <itemref> names an item that's readable, or else an error says what's wrong.
spec fn is_checked(
  package: Package,
  items: [Item],
  fallbacks: Chains,
  itemref: Element,
  findings: Findings,
) -> Bool {
  idref = itemref.attribute("idref") else return findings.has_error(itemref.at)
  entry = item_named(items, idref.value) else return findings.has_error(idref.at)
  is_readable(items, fallbacks, entry)
    or is_called_unreadable(package, items[entry], itemref.at, findings)
}

spec fn is_called_unreadable(
  package: Package,
  item: Item,
  at: Position,
  findings: Findings,
) -> Bool {
  why_unreadable(package, item) returns _
    and findings.has_message(at, why_unreadable(package, item))
}

pub spec fn entries_are_checked(
  package: Package,
  manifest: Manifest,
  fallbacks: Chains,
  findings: Findings,
) -> Bool {
  every index in package.listed("spine", "itemref") {
    is_checked(package, manifest.items, fallbacks, package.document.elements[index], findings)
  }
}

pub spec fn can_be_read_through(package: Package, manifest: Manifest, fallbacks: Chains) -> Bool {
  every index in package.listed("spine", "itemref") {
    package.document.elements[index].attribute("idref") is some(idref)
      and item_named(manifest.items, idref.value) is some(entry)
      and is_readable(manifest.items, fallbacks, entry)
  }
}

// Returns, for each item, the first existing content document along its fallback chain.
fn documents_shown(items: [Item], fallbacks: Chains) -> List<Size?> {
  require fallbacks.next.size == items.size
  claim result.size == items.size

  // A reader is never sent to a missing file, one it can't display, or one that's off the chain.
  claim every entry, shown in result {
    if shown is some(document) {
      document < items.size
        and is_existing_content_document(items[document])
        and fallbacks.leads_to(entry, document)
    }
  }

  // No entry is refused that has such a document along its chain.
  claim every entry, shown in result {
    every document, item in items {
      if is_existing_content_document(item) and fallbacks.leads_to(entry, document) {
        shown is not none
      }
    }
  }

  fallbacks.first_goals(items.map(item => item.is_in_book and item.is_content_document()))
}

fn why_unreadable(package: Package, item: Item) -> Text {
  reason = if item.is_content_document() {
    "its file isn't in the book"
  } else {
    "it isn't XHTML or SVG"
  }

  rest = if package.element(item.element).attributes.has("fallback") {
    "no fallback along its chain is an existing XHTML or SVG document"
  } else {
    "it has no fallback"
  }

  "spine entry \"{item.id}\" is unreadable: {reason}, and {rest}"
}

// This is a function so that a claim in `check` can name its calls, and say that no readable entry
// gets this error.
fn report_unreadable(
  package: Package,
  items: [Item],
  entry: Size,
  at: Position,
  edit findings: Findings,
) {
  findings.error(at, why_unreadable(package, items[entry]))
}

fn describe_entry(items: [Item], entry: Size, shown: Size?) -> Text {
  document = shown else return "unreadable"
  place = items[document].place else panic("an item that's in the book has a place")
  if document == entry { "{place}" } else { "{place} (by fallback)" }
}

pub fn check(
  package: Package,
  manifest: Manifest,
  fallbacks: Chains,
  edit links: Links,
  edit findings: Findings,
) {
  proved require manifest.is_of(package) and fallbacks.next.size == manifest.items.size
  claim terminates
  claim never panics
  claim findings.keeps(old findings)
  claim entries_are_checked(package, manifest, fallbacks, findings)

  // An entry is only called unreadable if the item that it names is.
  claim before report_unreadable(_, _, entry, at, _) {
    not is_readable(manifest.items, fallbacks, entry)
      and any index in package.listed("spine", "itemref") {
        itemref = package.document.elements[index]
        itemref.at == at
          and itemref.attribute("idref") is some(idref)
          and item_named(manifest.items, idref.value) == entry
      }
  }

  package.report_unwanted("spine", "itemref", edit findings)
  shown = documents_shown(manifest.items, fallbacks)
  var first_uses = Map<Size, Position>(), has_linear_entry = false
  itemrefs = package.entries("spine", "itemref")
  for number, index in itemrefs {
    invariant every earlier in itemrefs[..number] {
      is_checked(package, manifest.items, fallbacks, package.document.elements[earlier], findings)
    }

    element = package.element(index)
    attributes.allow_only(element, ["id", "idref", "linear", "properties"], edit findings)
    attributes.check_choice(element, "linear", ["yes", "no"], edit findings)
    is_linear = element.attribute("linear")?.value != "no"
    if is_linear { has_linear_entry = true }

    idref = attributes.required(element, "idref", edit findings)
    label =
      "{number + 1}. {idref?.value else "(no idref)"}{if is_linear { "" } else { " (not linear)" }}"
    if idref is some(reference)
        and manifest.find(package, "idref", reference, edit findings) is some(entry) {
      item = manifest.items[entry]
      links.add(:spine, label, describe_entry(manifest.items, entry, shown[entry]))
      if shown[entry] is none {
        report_unreadable(package, manifest.items, entry, element.at, edit findings)
      }

      if first_uses.get(entry) is some(first) {
        findings.error(element.at, "\"{item.id}\" is already in the spine at {first}")
      } else {
        first_uses[entry] = element.at
      }
    } else {
      links.add(:spine, label, "no such item")
    }
  }

  if not has_linear_entry and package.sections("spine").first() is some(spine) {
    findings.error(package.element(spine).at, "the spine needs at least one linear <itemref>")
  }
}
