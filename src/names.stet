// The names that metas, items, itemrefs and links take from vocabularies.
import ./findings { Findings, Position }
import ./opf { Package }
import ./prefixes
import ./settings { Choices, Setting }
import ./xml { Element }

// The elements that have a list of names. The other attributes' names only need their prefixes.
type Holder = item | itemref | meta

fn Holder.lists(self, name: Str) -> Bool {
  match self {
    :item =>
      name is "cover-image" | "mathml" | "nav" | "remote-resources" | "scripted" | "svg" | "switch"
    :itemref => name == "rendition:align-x-center" or settings.choice_of(name) is not none
    :meta => name is "alternate-script" | "authority" | "belongs-to-collection" | "collection-type"
        | "display-seq" | "file-as" | "group-position" | "identifier-type" | "meta-auth" | "role"
        | "source-of" | "term" | "title-type" | "rendition:viewport"
      or Setting.all.any(setting => setting.property == name)
  }
}

// Other vocabularies aren't known here, so they may have any name that's well formed.
fn Holder.knows(self, name: Str) -> Bool {
  if name.bytes.any(byte => byte.is_space()) or name.ends_with(":") { return false }
  (name.cut(':') is (prefix, some(_)) and prefix != "rendition") or @lists(name)
}

// Returns whether the name has a declared prefix or none, and reports it otherwise.
fn check_prefix(name: Str, at: Position, declared: Set<Text>, edit findings: Findings) -> Bool {
  (prefix, some(_)) = name.cut(':') else return true
  if declared.has(prefix) { return true }
  findings.error(at, "\"{name}\" has an undeclared prefix")
  false
}

fn check_name(
  holder: Holder,
  name: Str,
  at: Position,
  declared: Set<Text>,
  edit findings: Findings,
) {
  if check_prefix(name, at, declared, edit findings) and not holder.knows(name) {
    findings.error(at, "\"{name}\" isn't a property of <{holder.name}>")
  }
}

fn check_prefixes(link: Element, attribute: Str, declared: Set<Text>, edit findings: Findings) {
  given = link.attribute(attribute) else return
  for word in given.value.words() { _ = check_prefix(word, given.at, declared, edit findings) }
}

fn check_properties(
  holder: Holder,
  element: Element,
  declared: Set<Text>,
  edit findings: Findings,
) {
  given = element.attribute("properties") else return
  var choices = Choices()
  for word in given.value.words() {
    check_name(holder, word, given.at, declared, edit findings)
    if holder == :itemref { choices.add(word, given.at, edit findings) }
  }
}

fn check_meta(meta: Element, declared: Set<Text>, edit findings: Findings) {
  if meta.attribute("property") is some(property) and not property.value.is_empty() {
    check_name(:meta, property.value, property.at, declared, edit findings)
  }

  if meta.attribute("scheme") is some(scheme) {
    _ = check_prefix(scheme.value, scheme.at, declared, edit findings)
  }
}

pub fn check(package: Package, edit findings: Findings) {
  declared = prefixes.read(package, edit findings)
  for element in package.document.elements {
    if element.namespace[..] != opf.namespace { continue }
    match element.name {
      "meta" => check_meta(element, declared, edit findings)
      "item" => check_properties(:item, element, declared, edit findings)
      "itemref" => check_properties(:itemref, element, declared, edit findings)
      "link" => {
        check_prefixes(element, "rel", declared, edit findings)
        check_prefixes(element, "properties", declared, edit findings)
      }
      else => {}
    }
  }
}
