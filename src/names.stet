// The names that metas, items, itemrefs and links take from vocabularies.
import ./findings { Findings, Position }
import ./opf { Package }
import ./settings { Choices, Setting }
import ./xml { Element }

// The elements that have a list of names. The other attributes' names only need their prefixes.
type Holder = item | itemref | meta

spec fn is_undeclared(declared: Set<Text>, name: Str) -> Bool {
  name.find(':') is some(colon) and not declared.has(name[..colon])
}

// EPUB's lists, written out in full and kept apart from the code that they judge.
spec fn is_listed(holder: Holder, name: Str) -> Bool {
  match holder {
    :item =>
      name is "cover-image" | "mathml" | "nav" | "remote-resources" | "scripted" | "svg" | "switch"
    :itemref => name is "page-spread-left" | "page-spread-right" | "rendition:page-spread-left"
      | "rendition:page-spread-right" | "rendition:page-spread-center" | "rendition:align-x-center"
      | "rendition:layout-reflowable" | "rendition:layout-pre-paginated"
      | "rendition:orientation-auto" | "rendition:orientation-landscape"
      | "rendition:orientation-portrait" | "rendition:spread-auto" | "rendition:spread-both"
      | "rendition:spread-landscape" | "rendition:spread-none" | "rendition:spread-portrait"
      | "rendition:flow-auto" | "rendition:flow-paginated" | "rendition:flow-scrolled-continuous"
      | "rendition:flow-scrolled-doc"
    :meta => name is "alternate-script" | "authority" | "belongs-to-collection" | "collection-type"
      | "display-seq" | "file-as" | "group-position" | "identifier-type" | "meta-auth" | "role"
      | "source-of" | "term" | "title-type" | "rendition:viewport" | "rendition:layout"
      | "rendition:orientation" | "rendition:spread" | "rendition:flow"
  }
}

spec fn is_unknown(holder: Holder, name: Str) -> Bool {
  (any byte in name.bytes { byte.is_space() })
    or name.ends_with(":")
    or ((not name.has(':') or name.starts_with("rendition:")) and not is_listed(holder, name))
}

spec fn is_refused(declared: Set<Text>, holder: Holder, name: Str) -> Bool {
  is_undeclared(declared, name) or is_unknown(holder, name)
}

spec fn properties_are_checked(
  declared: Set<Text>,
  holder: Holder,
  element: Element,
  findings: Findings,
) -> Bool {
  given = element.attribute("properties") else return true
  every word in given.value.words().list() {
    if is_refused(declared, holder, word) { findings.has_error(given.at) }
  }
}

spec fn prefixes_are_checked(
  declared: Set<Text>,
  link: Element,
  attribute: Str,
  findings: Findings,
) -> Bool {
  given = link.attribute(attribute) else return true
  every word in given.value.words().list() {
    if is_undeclared(declared, word) { findings.has_error(given.at) }
  }
}

spec fn meta_is_checked(declared: Set<Text>, meta: Element, findings: Findings) -> Bool {
  (if meta.attribute("property") is some(property)
      and not property.value.is_empty()
      and is_refused(declared, :meta, property.value) {
    findings.has_error(property.at)
  })
    and (if meta.attribute("scheme") is some(scheme) and is_undeclared(declared, scheme.value) {
      findings.has_error(scheme.at)
    })
}

spec fn is_checked(declared: Set<Text>, element: Element, findings: Findings) -> Bool {
  (if element.is_named(opf.namespace, "meta") { meta_is_checked(declared, element, findings) })
    and (if element.is_named(opf.namespace, "item") {
      properties_are_checked(declared, :item, element, findings)
    })
    and (if element.is_named(opf.namespace, "itemref") {
      properties_are_checked(declared, :itemref, element, findings)
    })
    and (if element.is_named(opf.namespace, "link") {
      prefixes_are_checked(declared, element, "rel", findings)
        and prefixes_are_checked(declared, element, "properties", findings)
    })
}

// Rule 9: each name that's undeclared, or unknown where it stands, has an error at its attribute.
pub spec fn are_checked(package: Package, declared: Set<Text>, findings: Findings) -> Bool {
  every element in package.document.elements { is_checked(declared, element, findings) }
}

fn Holder.lists(self, name: Str) -> Bool {
  claim result == is_listed(self, name)

  match self {
    :item =>
      name is "cover-image" | "mathml" | "nav" | "remote-resources" | "scripted" | "svg" | "switch"
    :itemref => name == "rendition:align-x-center" or settings.choice_of(name) is not none
    :meta => name is "alternate-script" | "authority" | "belongs-to-collection" | "collection-type"
        | "display-seq" | "file-as" | "group-position" | "identifier-type" | "meta-auth" | "role"
        | "source-of" | "term" | "title-type" | "rendition:viewport"
      or Setting.all.any(setting => setting.property == name)
  }
}

// Other vocabularies aren't known here, so they may have any name that's well formed.
fn Holder.knows(self, name: Str) -> Bool {
  claim result == not is_unknown(self, name)

  if name.bytes.any(byte => byte.is_space()) or name.ends_with(":") { return false }
  (name.cut(':') is (prefix, some(_)) and prefix != "rendition") or @lists(name)
}

// Returns whether the name has a declared prefix or none, and reports it otherwise.
fn check_prefix(name: Str, at: Position, declared: Set<Text>, edit findings: Findings) -> Bool {
  claim result == not is_undeclared(declared, name)
  claim findings.keeps(old findings)
  claim if result { identical(findings, old findings) } else { findings.has_error(at) }

  (prefix, some(_)) = name.cut(':') else return true
  if declared.has(prefix) { return true }
  findings.error(at, "\"{name}\" has an undeclared prefix")
  false
}

fn check_name(
  holder: Holder,
  name: Str,
  at: Position,
  declared: Set<Text>,
  edit findings: Findings,
) {
  claim findings.keeps(old findings)
  claim if is_refused(declared, holder, name) {
    findings.has_error(at) and findings.all().size == (old findings).all().size + 1
  } else {
    identical(findings, old findings)
  }

  if check_prefix(name, at, declared, edit findings) and not holder.knows(name) {
    findings.error(at, "\"{name}\" isn't a property of <{holder.name}>")
  }
}

fn check_prefixes(link: Element, attribute: Str, declared: Set<Text>, edit findings: Findings) {
  claim findings.keeps(old findings)
  claim prefixes_are_checked(declared, link, attribute, findings)

  given = link.attribute(attribute) else return
  for word in given.value.words().list() {
    _ = check_prefix(word, given.at, declared, edit findings)
  }
}

fn check_properties(
  holder: Holder,
  element: Element,
  declared: Set<Text>,
  edit findings: Findings,
) {
  claim findings.keeps(old findings)
  claim properties_are_checked(declared, holder, element, findings)

  given = element.attribute("properties") else return
  var choices = Choices()
  for word in given.value.words().list() {
    check_name(holder, word, given.at, declared, edit findings)
    if holder == :itemref { choices.add(word, given.at, edit findings) }
  }
}

fn check_meta(meta: Element, declared: Set<Text>, edit findings: Findings) {
  claim findings.keeps(old findings)
  claim meta_is_checked(declared, meta, findings)

  if meta.attribute("property") is some(property) and not property.value.is_empty() {
    check_name(:meta, property.value, property.at, declared, edit findings)
  }

  if meta.attribute("scheme") is some(scheme) {
    _ = check_prefix(scheme.value, scheme.at, declared, edit findings)
  }
}

fn check_element(element: Element, declared: Set<Text>, edit findings: Findings) {
  claim findings.keeps(old findings)
  claim is_checked(declared, element, findings)

  // A name is only judged by the list of the element that it stands in.
  claim before check_name(holder, _, _, _, _) { element.is_named(opf.namespace, holder.name) }

  if element.namespace[..] != opf.namespace { return }
  match element.name {
    "meta" => check_meta(element, declared, edit findings)
    "item" => check_properties(:item, element, declared, edit findings)
    "itemref" => check_properties(:itemref, element, declared, edit findings)
    "link" => {
      check_prefixes(element, "rel", declared, edit findings)
      check_prefixes(element, "properties", declared, edit findings)
    }
    else => {}
  }
}

pub fn check(package: Package, declared: Set<Text>, edit findings: Findings) {
  claim never panics
  claim findings.keeps(old findings)
  claim are_checked(package, declared, findings)

  for element in package.document.elements { check_element(element, declared, edit findings) }
}
