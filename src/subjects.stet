// The metas that only make sense as refinements of certain elements.
import ./findings { Findings }
import ./manifest { Manifest }
import ./metadata { dublin_core, property_of }
import ./opf { Package }
import ./refinements
import ./xml { Element }

// Each subject is a Dublin Core element, or else the property of a meta.
table subjects_of(property: Str) -> List<Text>? {
  "role"                => ["dc:creator", "dc:contributor", "dc:publisher"]
  "title-type"          => ["dc:title"]
  "identifier-type"     => ["dc:identifier", "dc:source"]
  "authority" or "term" => ["dc:subject"]
  "source-of"           => ["dc:source"]
  "collection-type"     => ["belongs-to-collection"]
  else                  => none
}

fn is_subject(element: Element, subject: Str) -> Bool {
  name = subject.strip_prefix("dc:") else return property_of(element) == subject
  element.is_named(dublin_core, name)
}

fn lacks_subject(package: Package, manifest: Manifest, meta: Element, subjects: [Text]) -> Bool {
  refines = meta.attribute("refines") else return true
  match refinements.subject_of(package, manifest, refines) {
    some(:element(index)) =>
      not subjects.any(subject => is_subject(package.element(index), subject))
    some(:resource(_)) => true
    none => false  // That's an error of its own.
  }
}

pub fn check(package: Package, manifest: Manifest, edit findings: Findings) {
  for element in package.document.elements {
    property = property_of(element) else continue
    subjects = subjects_of(property) else continue
    if lacks_subject(package, manifest, element, subjects) {
      findings.error(element.at, "{property} has to refine {subjects.join(" or ")}")
    }
  }
}
