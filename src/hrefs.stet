// The hrefs outside the manifest: those of <link>s, and of the references in EPUB 2's <guide>.
import ./attributes
import ./book { Absence }
import ./findings { Findings }
import ./links { Links }
import ./manifest { Manifest }
import ./opf { Package }
import ./xml { Element }

// A link may lead to a file that the manifest doesn't list, such as an ONIX record.
fn check_link(
  package: Package,
  link: Element,
  absence_of: fn(Str) -> Absence?,
  edit links: Links,
  edit findings: Findings,
) {
  href = attributes.required(link, "href", edit findings) else return
  target = attributes.resolve_url(package.path, "href", href, edit findings) else return
  links.add(:other, "link {link.attribute("rel")?.value else "(no rel)"}", "{target.place}")
  :local(path) = target.place else return
  if absence_of(path) is some(absence) { findings.error(href.at, "the file {path} {absence}") }
  if path == package.path and target.fragment is some(id) and not package.ids.has(id) {
    findings.error(href.at, "href \"{href.value}\" names no element")
  }
}

fn check_guide_reference(
  package: Package,
  manifest: Manifest,
  reference: Element,
  edit links: Links,
  edit findings: Findings,
) {
  href = attributes.required(reference, "href", edit findings) else return
  target = attributes.resolve_url(package.path, "href", href, edit findings) else return
  links.add(:other, "guide {reference.attribute("type")?.value else "reference"}", "{target.place}")
  if not manifest.by_place.has(target.place) {
    findings.error(href.at, "href \"{href.value}\" names no file in the manifest")
  }
}

pub fn check(
  package: Package,
  manifest: Manifest,
  absence_of: fn(Str) -> Absence?,
  edit links: Links,
  edit findings: Findings,
) {
  claim findings.keeps(old findings)

  for element in package.document.elements {
    if element.is_named(opf.namespace, "link") {
      check_link(package, element, absence_of, edit links, edit findings)
    }
  }

  for index in package.entries("guide", "reference", edit findings) {
    check_guide_reference(package, manifest, package.element(index), edit links, edit findings)
  }
}
