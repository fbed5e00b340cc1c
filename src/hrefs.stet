// The hrefs outside the manifest: those of <link>s, and of the references in EPUB 2's <guide>.
import ./absence { Absence, absence_is_reported, look_up }
import ./attributes
import ./findings { Findings }
import ./manifest { Manifest }
import ./opf { Package }
import ./resolved { Links }
import ./xml { Attribute, Element }

// It can't be resolved, or it asks for an element that this document doesn't have.
spec fn is_broken(package: Package, href: Attribute) -> Bool {
  target = attributes.target_of(package.path, href) else return true
  target.place is :local(path)
    and path == package.path
    and target.fragment is some(id)
    and opf.first_with_id(package.document.elements, id) is none
}

spec fn local_path(package: Package, href: Attribute) -> Text? {
  target = try attributes.target_of(package.path, href)
  if target.place is :local(path) { path } else { none }
}

spec fn link_href(element: Element) -> Attribute? {
  if element.is_named(opf.namespace, "link") { element.attribute("href") } else { none }
}

// A link's href is an error if it's broken.
spec fn link_is_checked(package: Package, element: Element, findings: Findings) -> Bool {
  if link_href(element) is some(href) and is_broken(package, href) { findings.has_error(href.at) }
}

// It's also an error if it names a local file that the disk doesn't have, unless that's pending.
spec fn link_was_looked_up(package: Package, element: Element, findings: Findings) -> Bool {
  if link_href(element) is some(href) and local_path(package, href) is some(path) {
    look_up(path) returned none or absence_is_reported(path, href.at, findings)
  }
}

// A guide's href is an error unless it names a file in the manifest.
spec fn guide_reference_is_checked(
  package: Package,
  manifest: Manifest,
  reference: Element,
  findings: Findings,
) -> Bool {
  href = reference.attribute("href") else return true
  findings.has_error(href.at)
    or (attributes.target_of(package.path, href) is some(target) and manifest.lists(target.place))
}

pub spec fn links_are_checked(package: Package, findings: Findings) -> Bool {
  every element in package.document.elements { link_is_checked(package, element, findings) }
}

pub spec fn links_were_looked_up(package: Package, findings: Findings) -> Bool {
  every element in package.document.elements { link_was_looked_up(package, element, findings) }
}

pub spec fn guide_is_checked(package: Package, manifest: Manifest, findings: Findings) -> Bool {
  every index in package.listed("guide", "reference") {
    guide_reference_is_checked(package, manifest, package.document.elements[index], findings)
  }
}

// A link may lead to a file that the manifest doesn't list, such as an ONIX record.
fn check_link(
  package: Package,
  link: Element,
  absence_of: fn(Str) -> Absence?,
  edit links: Links,
  edit findings: Findings,
) {
  claim findings.keeps(old findings)
  claim link_is_checked(package, link, findings)
  claim link_was_looked_up(package, link, findings)

  // Rule 10: all that's reported of a file is the book's answer for this href, once.
  claim Absence.report.calls.size <= 1
  claim before Absence.report(absence, path, at, _) {
    look_up(path) returned some(absence)
      and link.attribute("href") is some(href)
      and href.at == at
      and local_path(package, href) == path
  }

  attributes.allow_only(
    link,
    ["href", "hreflang", "id", "media-type", "properties", "refines", "rel"],
    edit findings,
  )
  href = attributes.required(link, "href", edit findings) else return
  target = attributes.resolve_url(package.path, "href", href, edit findings) else return
  links.add(:other, "link {link.attribute("rel")?.value else "(no rel)"}", "{target.place}")
  :local(path) = target.place else return
  if look_up(path, absence_of) is some(absence) { absence.report(path, href.at, edit findings) }

  if path == package.path and target.fragment is some(id) and not package.ids.has(id) {
    findings.error(href.at, "href \"{href.value}\" names no element")
  }
}

fn check_guide_reference(
  package: Package,
  manifest: Manifest,
  reference: Element,
  edit links: Links,
  edit findings: Findings,
) {
  claim findings.keeps(old findings)
  claim guide_reference_is_checked(package, manifest, reference, findings)

  href = attributes.required(reference, "href", edit findings) else return
  target = attributes.resolve_url(package.path, "href", href, edit findings) else return
  links.add(:other, "guide {reference.attribute("type")?.value else "reference"}", "{target.place}")
  if not manifest.by_place.has(target.place) {
    findings.error(href.at, "href \"{href.value}\" names no file in the manifest")
  }
}

pub fn check(
  package: Package,
  manifest: Manifest,
  absence_of: fn(Str) -> Absence?,
  edit links: Links,
  edit findings: Findings,
) {
  claim never panics
  claim findings.keeps(old findings)
  claim links_are_checked(package, findings)
  claim links_were_looked_up(package, findings)
  claim guide_is_checked(package, manifest, findings)

  for done, element in package.document.elements {
    invariant every earlier in package.document.elements[..done] {
      link_is_checked(package, earlier, findings)
    }

    if element.is_named(opf.namespace, "link") {
      check_link(package, element, absence_of, edit links, edit findings)
    }
  }

  package.report_unwanted("guide", "reference", edit findings)
  for index in package.entries("guide", "reference") {
    check_guide_reference(package, manifest, package.element(index), edit links, edit findings)
  }
}
