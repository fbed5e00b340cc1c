// The metas that only make sense as refinements of certain elements.
import ./findings { Findings }
import ./manifest { Manifest }
import ./metadata { dublin_core, property_of }
import ./opf { Package }
import ./refinements
import ./xml { Element }

// Each subject is a Dublin Core element, or else the property of a meta.
table subjects_of(property: Str) -> List<Text>? {
  "role"                => ["dc:creator", "dc:contributor", "dc:publisher"]
  "title-type"          => ["dc:title"]
  "identifier-type"     => ["dc:identifier", "dc:source"]
  "authority" or "term" => ["dc:subject"]
  "source-of"           => ["dc:source"]
  "collection-type"     => ["belongs-to-collection"]
  else                  => none
}

fn is_one_of(subjects: [Text], element: Element, property: Text?) -> Bool {
  subjects.any(subject => if subject.strip_prefix("dc:") is some(name) {
    element.is_named(dublin_core, name)
  } else {
    property == subject
  })
}

pub fn check(package: Package, manifest: Manifest, edit findings: Findings) {
  claim never panics
  claim findings.keeps(old findings)

  elements = package.document.elements

  // Each is read once, as it's copied, and many metas may refine one whose property is long.
  properties = elements.map(property_of)
  for index, element in elements {
    property = properties[index] else continue
    subjects = subjects_of(property) else continue
    if element.attribute("refines") is some(refines) {
      // One that leads nowhere is an error of its own.
      subject = refinements.subject_of(package, manifest, refines) else continue
      if subject is :element(refined)
          and is_one_of(subjects, elements[refined], properties[refined]) {
        continue
      }
    }

    findings.error(element.at, "{property} has to refine {subjects.join(" or ")}")
  }
}
