// Follows each metadata entry's `refines`, in the package's metadata and in its collections'.
import ./attributes
import ./chains { Chains }
import ./findings { Findings, excerpt }
import ./links { Links }
import ./manifest { Manifest }
import ./opf { Package }
import ./urls { Place }
import ./xml { Attribute, Element }

// An entry refines an element of the package document, or else a file that the manifest lists.
type Subject = element(Size) | resource(Place)

fn find_subject(
  package: Package,
  manifest: Manifest,
  refines: Attribute,
  edit findings: Findings,
) -> Subject? {
  target = try attributes.resolve_url(package.path, "refines", refines, edit findings)
  if target.place == :local(package.path) and target.fragment is some(id) {
    if package.ids.get(id) is some(index) { return :element(index) }
    findings.error(refines.at, "refines \"{refines.value}\" names no element")
    return none
  }

  if manifest.by_place.has(target.place) { return :resource(target.place) }
  var message = "refines \"{refines.value}\" names no file in the manifest"
  if package.ids.has(refines.value) {
    message.add(": to name the element, write \"#{refines.value}\"")
  }

  findings.error(refines.at, message)
  none
}

// Gives `role "aut"` for a <meta>, and `dc:creator "Ann"` or `item "one.xhtml"` for other elements.
fn describe(element: Element) -> Text {
  name = excerpt(element.attribute("property")?.value else element.tag)
  value = excerpt(element.attribute("href")?.value else element.text.words().list().join(" "))
  if value.is_empty() { name } else { "{name} \"{value}\"" }
}

pub fn follow(package: Package, manifest: Manifest, edit links: Links, edit findings: Findings) {
  claim terminates
  claim findings.keeps(old findings)

  elements = package.document.elements
  descriptions = elements.map(describe)
  var next = List<Size?>.filled(elements.size, none)
  for index, element in elements {
    refines = element.attribute("refines") else continue
    if not element.is_one_of(opf.namespace, ["meta", "link"]) {
      findings.error(refines.at, "only a <meta> or a <link> can refine something")
    }

    var subject = "not found"
    match find_subject(package, manifest, refines, edit findings) {
      some(:element(refined)) => {
        next[index] = refined
        subject = descriptions[refined]
      }
      some(:resource(place)) => subject = "{place}"
      none => {}
    }

    links.add(:refinement, descriptions[index], "{refines.value} ({subject})")
  }

  for cycle in (Chains { next }).cycles() {
    package.report_cycle("refinement", cycle, edit findings)
  }
}
