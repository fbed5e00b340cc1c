// The metadata that every book needs.
import time
import ./attributes
import ./findings { Findings, Position, excerpt }
import ./opf { Package }
import ./resolved { Links }
import ./xml { Element }

pub const dublin_core = "http://purl.org/dc/elements/1.1/"

// EPUB takes just this one of the forms of a timestamp: 2024-02-29T12:00:00Z.
fn is_utc_timestamp(text: Str) -> Bool {
  text.size == 20 and text[10] == 'T' and text[19] == 'Z' and time.parse(text) is not none
}

// EPUB 2's <meta name="…" content="…"/> is still allowed.
fn is_legacy_meta(element: Element) -> Bool {
  element.attributes.has("name") and not element.attributes.has("property")
}

// Returns none unless the element is a <meta> that has a property.
pub fn property_of(element: Element) -> Text? {
  if element.is_named(opf.namespace, "meta") { element.attribute("property")?.value } else { none }
}

// Rule 11: a Dublin Core element, or any <meta> but EPUB 2's, holds no element, or is an error.
pub spec fn markup_is_refused(package: Package, findings: Findings) -> Bool {
  every element in package.document.elements {
    if element.namespace[..] == dublin_core
        or (element.is_named(opf.namespace, "meta")
          and (element.attributes.has("property") or not element.attributes.has("name"))) {
      element.children.is_empty() or findings.has_error(element.at)
    }
  }
}

fn check_entry(package: Package, element: Element, edit findings: Findings) {
  if element.is_named(opf.namespace, "meta") {
    if is_legacy_meta(element) { return }
    attributes.allow_only(element, ["property", "refines", "id", "scheme", "dir"], edit findings)
    _ = attributes.required(element, "property", edit findings)
  } else if element.namespace[..] != dublin_core {
    return
  }

  if element.children.first() is some(child) {
    inner = package.element(child).tag
    findings.error(element.at, "<{element.tag}> can hold only text, but has <{inner}>")
  } else if element.text.is_blank() {
    findings.error(element.at, "<{element.tag}> has no value")
  }
}

// One that refines something is the date of that thing, and not of the book.
fn is_modified_date(element: Element) -> Bool {
  property_of(element) == "dcterms:modified" and not element.attributes.has("refines")
}

fn check_modified_date(
  package: Package,
  entries: [Size],
  section_at: Position,
  edit findings: Findings,
) {
  dates = entries.filter(index => is_modified_date(package.element(index)))
  if dates.is_empty() {
    findings.error(section_at, "the metadata has no <meta property=\"dcterms:modified\">")
  }

  for number, index in dates {
    element = package.element(index)
    date = element.text.trim()
    if number > 0 {
      findings.error(
        element.at,
        "dcterms:modified is already given at {package.element(dates[0]).at}",
      )
    }

    if not date.is_empty() and not is_utc_timestamp(date) {
      findings.error(
        element.at,
        "dcterms:modified is \"{date}\", but has to be a time such as 2024-02-29T12:00:00Z",
      )
    }
  }
}

spec fn names_identifier(package: Package, entries: [Size], id: Str) -> Bool {
  any index in entries {
    package.document.elements.get(index) is some(element)
      and element.is_named(dublin_core, "identifier")
      and element.attribute("id") is some(given)
      and given.value == id
  }
}

// A unique-identifier that names no <dc:identifier> is an error. It isn't looked at if there's no
// <metadata>, which is reported instead.
pub spec fn identifier_is_checked(package: Package, findings: Findings) -> Bool {
  elements = package.document.elements
  if (any child in elements[0].children { elements[child].is_named(opf.namespace, "metadata") })
      and elements[0].attribute("unique-identifier") is some(reference) {
    names_identifier(package, package.contents("metadata"), reference.value)
      or findings.has_error(reference.at)
  }
}

fn check_unique_identifier(
  package: Package,
  entries: [Size],
  edit links: Links,
  edit findings: Findings,
) {
  proved require every entry in entries { entry < package.document.elements.size }
  claim findings.keeps(old findings)
  claim if package.document.elements[0].attribute("unique-identifier") is some(reference) {
    names_identifier(package, entries, reference.value) or findings.has_error(reference.at)
  }

  reference =
    attributes.required(package.element(0), "unique-identifier", edit findings) else return
  for index in entries {
    element = package.element(index)
    if element.is_named(dublin_core, "identifier")
        and element.attribute("id")?.value == reference.value {
      links.add(:other, "unique-identifier", "{reference.value} ({excerpt(element.text.trim())})")
      return
    }
  }

  findings.error(
    reference.at,
    "unique-identifier \"{reference.value}\" names no <dc:identifier> in the metadata",
  )
}

pub fn check(package: Package, edit links: Links, edit findings: Findings) {
  claim never panics
  claim findings.keeps(old findings)
  claim identifier_is_checked(package, findings)
  claim markup_is_refused(package, findings)

  // Collections have metadata too, and can nest.
  for element in package.document.elements { check_entry(package, element, edit findings) }

  section_at = package.element(package.sections("metadata").first() else return).at
  entries = package.children_of("metadata")
  for name in ["identifier", "title", "language"] {
    if not entries.any(index => package.element(index).is_named(dublin_core, name)) {
      findings.error(section_at, "the metadata has no <dc:{name}>")
    }
  }

  check_modified_date(package, entries, section_at, edit findings)
  check_unique_identifier(package, entries, edit links, edit findings)
}
