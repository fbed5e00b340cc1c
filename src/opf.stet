// A package document's root, its sections and its ids.
import ./attributes
import ./findings { Findings }
import ./placement
import ./xml { Element }
import ./xml/syntax

pub const namespace = "http://www.idpf.org/2007/opf"

// What a reference to `id` means: the first of these elements that has it.
pub spec fn first_with_id(elements: [Element], id: Str) -> Int? {
  elements.find_where(element => element.attribute("id") is some(given) and given.value == id)
}

pub type Package {
  pub readonly path: Text,
  pub readonly document: xml.Document,
  pub readonly ids: Map<Text, Size>,
}
  claim every id: Text { @ids.get(id) == first_with_id(@document.elements, id) }

// These are in the order that they have to come in.
table Section | is_required: Bool | can_repeat: Bool {
  metadata    | true              | false
  manifest    | true              | false
  spine       | true              | false
  guide       | false             | false
  bindings    | false             | false
  collection  | false             | true
}

const textless: List<Text> = [
  "package", "metadata", "link", "manifest", "item", "spine", "itemref", "guide", "reference",
  "collection",
]

fn index_ids(elements: [Element], edit findings: Findings) -> Map<Text, Size> {
  claim every id: Text { result.get(id) == first_with_id(elements, id) }

  var ids = Map<Text, Size>()
  for index, element in elements {
    invariant every id: Text { ids.get(id) == first_with_id(elements[..index], id) }

    id = element.attribute("id") else continue
    if not syntax.is_plain_name(id.value) {
      findings.error(id.at, "id \"{id.value}\" isn't a valid XML name")
    }

    if ids.get(id.value) is some(first) {
      findings.error(id.at, "id \"{id.value}\" is already used at {elements[first].at}")
    } else {
      ids[id.value] = index
    }
  }

  ids
}

fn section_of(element: Element) -> Section? {
  Section.all.first_where(section => element.is_named(namespace, section.name))
}

fn check_sections(document: xml.Document, edit findings: Findings) {
  root = document.elements[0]
  placement.report_unwanted(document, root, child => section_of(child) is none, edit findings)

  var seen = List<Section>()
  for index in root.children {
    element = document.elements[index]
    section = section_of(element) else continue
    if not seen.has(section) {
      seen.push(section)
    } else if not section.can_repeat {
      findings.error(element.at, "a package can have only one <{section.name}>")
    }
  }

  wanted = Section.all.filter(section => section.is_required or seen.has(section))
  for section in wanted {
    if not seen.has(section) {
      findings.error(root.at, "the package has no <{section.name}>")
    }
  }

  if seen != wanted.filter(section => seen.has(section)) {
    order = wanted.map(section => "<{section.name}>").join(", ")
    findings.error(root.at, "the order has to be {order}")
  }
}

// Returns none, having reported why, if the file can't be read as a package document.
pub fn read(path: Str, file: [u8], edit findings: Findings) -> Package? {
  claim terminates
  claim if result is some(package) { package.path == path }
  claim result is not none or not findings.has_no_errors()
  claim if result is some(package) { package.overlooks_no_entry(findings) }
  claim if result is some(package) {
    placement.text_is_refused(package.document, namespace, textless, findings)
  }

  document = try xml.parse(file, edit findings)
  root = document.elements[0]
  if not root.is_named(namespace, "package") {
    findings.error(root.at, "the root element has to be <package xmlns=\"{namespace}\">")
    return none
  }

  if attributes.required(root, "version", edit findings) is some(version)
      and version.value != "3.0" {
    findings.error(version.at, "version is \"{version.value}\", but EPUB 3.3 needs \"3.0\"")
  }

  check_sections(document, edit findings)
  placement.report_text(document, namespace, textless, edit findings)
  ids = index_ids(document.elements, edit findings)
  package = Package { path, document, ids }
  package.report_strays("manifest", "item", edit findings)
  package.report_strays("spine", "itemref", edit findings)
  package.report_strays("guide", "reference", edit findings)
  package
}

pub fn Package.element(self, index: Size) -> read Element { @document.elements[index] }

// There should be one, but any others are checked too.
pub fn Package.sections(self, name: Str) -> List<Size> {
  @document.children_named(0, namespace, name)
}

// The elements in every section that's called `section`, in order.
pub spec fn Package.contents(self, section: Str) -> [Size] {
  elements = @document.elements
  elements[0].children
    .filter(child => elements[child].is_named(namespace, section))
    .flat_map(parent => elements[parent].children)
}

pub fn Package.children_of(self, section: Str) -> List<Size> {
  claim result == @contents(section)
  claim every child in result { child < @document.elements.size }

  @sections(section).flat_map(parent => @element(parent).children)
}

// Those of them that are called `name`.
pub spec fn Package.listed(self, section: Str, name: Str) -> [Size] {
  @contents(section).filter(child => @document.elements[child].is_named(namespace, name))
}

pub fn Package.entries(self, section: Str, name: Str) -> List<Size> {
  claim result == @listed(section, name)
  claim every entry in result { entry < @document.elements.size }

  @children_of(section).filter(child => @element(child).is_named(namespace, name))
}

// The other claims speak of the entries that are `listed`. Any other, anywhere, is an error.
pub spec fn Package.overlooks_no_entry(self, findings: Findings) -> Bool {
  @accounts_for("manifest", "item", findings)
    and @accounts_for("spine", "itemref", findings)
    and @accounts_for("guide", "reference", findings)
}

spec fn Package.accounts_for(self, section: Str, name: Str, findings: Findings) -> Bool {
  every index, element in @document.elements {
    if element.is_named(namespace, name) {
      @listed(section, name).has(index) or findings.has_error(element.at)
    }
  }
}

fn Package.report_strays(self, section: Str, name: Str, edit findings: Findings) {
  claim findings.keeps(old findings) and @accounts_for(section, name, findings)

  home = "the package's <{section}>"
  placement.report_strays(@document, namespace, name, @entries(section, name), home, edit findings)
}

// Reports whatever is in `section` but isn't called `name`. Each section's check calls this, and
// not `read`, since the errors at one position are listed in the order that they're found.
pub fn Package.report_unwanted(self, section: Str, name: Str, edit findings: Findings) {
  claim never panics
  claim findings.keeps(old findings)

  for parent in @sections(section) {
    placement.report_unwanted(
      @document,
      @element(parent),
      child => not child.is_named(namespace, name),
      edit findings,
    )
  }
}

// Every member of a cycle has an id, since another member names it.
pub fn Package.cycle_message(self, kind: Str, members: [Size]) -> Text {
  elements = members.map(member => @element(member))
  ids = elements.map(
    element => (element.attribute("id") else panic("it was found by its id")).value
  )
  steps = List.filled_by(ids.size, at => "{ids[at]} ({elements[at].at})")
  "{kind} cycle: {steps.join(" -> ")} -> {ids[0]}"
}

// There's an error at the cycle's first member, whose message is made from just these members.
pub spec fn Package.rejects_cycle(self, kind: Str, members: [Size], findings: Findings) -> Bool {
  members.first() is some(first)
    and @document.elements.get(first) is some(element)
    and @cycle_message(kind, members) returns _
    and findings.has_message(element.at, @cycle_message(kind, members))
}

pub fn Package.report_cycle(self, kind: Str, members: [Size], edit findings: Findings) {
  proved require not members.is_empty()
  proved require every member in members {
    member < @document.elements.size and @document.elements[member].attributes.has("id")
  }

  claim findings.keeps(old findings) and findings.all().size == (old findings).all().size + 1
  claim @rejects_cycle(kind, members, findings)

  findings.error(@element(members[0]).at, @cycle_message(kind, members))
}
