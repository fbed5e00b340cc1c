// The names that metas, items, itemrefs and links take from vocabularies.
import ./findings { Findings, Position }
import ./opf { Package }
import ./prefixes
import ./xml { Element }

// Returns whether the name has a declared prefix or none, and reports it otherwise.
fn check_prefix(name: Str, at: Position, declared: Set<Text>, edit findings: Findings) -> Bool {
  (prefix, some(_)) = name.cut(':') else return true
  if declared.has(prefix) { return true }
  findings.error(at, "\"{name}\" has an undeclared prefix")
  false
}

fn check_prefixes(element: Element, attribute: Str, declared: Set<Text>, edit findings: Findings) {
  given = element.attribute(attribute) else return
  for word in given.value.words() { _ = check_prefix(word, given.at, declared, edit findings) }
}

fn check_meta(meta: Element, declared: Set<Text>, edit findings: Findings) {
  if meta.attribute("property") is some(property) {
    _ = check_prefix(property.value, property.at, declared, edit findings)
  }

  if meta.attribute("scheme") is some(scheme) {
    _ = check_prefix(scheme.value, scheme.at, declared, edit findings)
  }
}

pub fn check(package: Package, edit findings: Findings) {
  declared = prefixes.read(package, edit findings)
  for element in package.document.elements {
    if element.namespace[..] != opf.namespace { continue }
    match element.name {
      "meta" => check_meta(element, declared, edit findings)
      "item" | "itemref" => check_prefixes(element, "properties", declared, edit findings)
      "link" => {
        check_prefixes(element, "rel", declared, edit findings)
        check_prefixes(element, "properties", declared, edit findings)
      }
      else => {}
    }
  }
}
