// The items that a package picks out for a job: navigation, the cover and narration.
import ./attributes
import ./findings { Findings }
import ./manifest { Item, Manifest, item_named, xhtml }
import ./opf { Package }
import ./resolved { Links }
import ./xml { Attribute }

// Returns the items that have a property which at most one may have.
fn items_marked(
  package: Package,
  manifest: Manifest,
  property: Str,
  edit links: Links,
  edit findings: Findings,
) -> List<Item> {
  proved require manifest.is_of(package)
  claim never panics
  claim every item in result { item.element < package.document.elements.size }

  marked =
    manifest.items.filter(item => attributes.has_property(package.element(item.element), property))
  for number, item in marked {
    links.add(:other, property, item.label())
    if number > 0 {
      first_at = package.element(marked[0].element).at
      findings.error(
        package.element(item.element).at,
        "the item at {first_at} already has the property {property}",
      )
    }
  }

  marked
}

fn check_navigation(
  package: Package,
  manifest: Manifest,
  edit links: Links,
  edit findings: Findings,
) {
  proved require manifest.is_of(package)

  marked = items_marked(package, manifest, "nav", edit links, edit findings)
  if marked.is_empty() and package.sections("manifest").first() is some(section) {
    findings.error(
      package.element(section).at,
      "no item has the property nav, which marks the navigation document",
    )
  }

  for item in marked {
    if item.media_type != xhtml or item.place is some(:remote(_)) {
      findings.error(
        package.element(item.element).at,
        "the navigation document has to be XHTML, and in the book",
      )
    }
  }
}

fn check_cover(package: Package, manifest: Manifest, edit links: Links, edit findings: Findings) {
  proved require manifest.is_of(package)

  for item in items_marked(package, manifest, "cover-image", edit links, edit findings) {
    if not item.media_type.starts_with("image/") {
      findings.error(package.element(item.element).at, "the cover-image has to be an image")
    }
  }

  // EPUB 3 readers ignore EPUB 2's way of naming the cover, but some stores still look for it.
  for section in package.sections("metadata") {
    for index in package.document.children_named(section, opf.namespace, "meta") {
      element = package.element(index)
      if element.attribute("name")?.value != "cover" { continue }
      content = element.attribute("content") else continue
      found: Size? = manifest.by_id.get(content.value)
      links.add(:other, "cover", manifest.label_of(found, content))
      if found is none {
        findings.warning(content.at, "cover \"{content.value}\" names no manifest item")
      }
    }
  }
}

// An attribute that has to name an item of one media type.
table Reference | attribute: Str  | media_type: Str {
  overlay       | "media-overlay" | "application/smil+xml"
  ncx           | "toc"           | "application/x-dtbncx+xml"
}

fn follow(
  package: Package,
  manifest: Manifest,
  kind: Reference,
  reference: Attribute,
  edit findings: Findings,
) -> Text {
  proved require manifest.is_of(package)
  claim findings.keeps(old findings)
  claim item_named(manifest.items, reference.value) is not none or findings.has_error(reference.at)

  found = manifest.find(package, kind.attribute, reference, edit findings)
  if found is some(item) and manifest.items[item].media_type != kind.media_type {
    findings.error(
      reference.at,
      "{kind.attribute} \"{reference.value}\" has to name an item of type {kind.media_type}",
    )
  }

  manifest.label_of(found, reference)
}

// A spine's toc or an item's media-overlay is an error if it names no item.
pub spec fn are_checked(package: Package, manifest: Manifest, findings: Findings) -> Bool {
  elements = package.document.elements
  (every child in elements[0].children {
    if elements[child].is_named(opf.namespace, "spine") {
      manifest.has_checked(elements[child], "toc", findings)
    }
  })
    and every item in manifest.items {
      if elements.get(item.element) is some(element) {
        manifest.has_checked(element, "media-overlay", findings)
      }
    }
}

pub fn check(package: Package, manifest: Manifest, edit links: Links, edit findings: Findings) {
  proved require manifest.is_of(package)
  claim never panics
  claim findings.keeps(old findings)
  claim are_checked(package, manifest, findings)

  check_navigation(package, manifest, edit links, edit findings)
  check_cover(package, manifest, edit links, edit findings)
  spines = package.sections("spine")
  for done, spine in spines {
    invariant every earlier in spines[..done] {
      manifest.has_checked(package.document.elements[earlier], "toc", findings)
    }

    toc = package.element(spine).attribute("toc") else continue
    links.add(:other, "toc", follow(package, manifest, :ncx, toc, edit findings))
  }

  spec after_spines = findings
  for done, item in manifest.items {
    invariant findings.keeps(after_spines)
    invariant every earlier in manifest.items[..done] {
      if package.document.elements.get(earlier.element) is some(element) {
        manifest.has_checked(element, "media-overlay", findings)
      }
    }

    overlay = package.element(item.element).attribute("media-overlay") else continue
    links.add(
      :other,
      "media-overlay of {item.id}",
      follow(package, manifest, :overlay, overlay, edit findings),
    )
    if not item.is_content_document() {
      findings.error(overlay.at, "only an XHTML or SVG document can have a media-overlay")
    }
  }
}
