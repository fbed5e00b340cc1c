// Reads META-INF/container.xml, which says where a book's package documents are.
import ./attributes
import ./findings { Findings, Position }
import ./placement
import ./xml

pub const path = "META-INF/container.xml"

const namespace = "urn:oasis:names:tc:opendocument:xmlns:container"
const package_media_type = "application/oebps-package+xml"
const textless: List<Text> = ["container", "rootfiles", "rootfile"]

pub data Rootfile { path: Text, at: Position }

fn read_rootfile(element: xml.Element, edit findings: Findings) -> Rootfile? {
  claim findings.keeps(old findings) and (result is not none or not findings.has_no_errors())

  if element.attribute("media-type")?.value != package_media_type {
    findings.error(element.at, "<{element.tag}> needs media-type=\"{package_media_type}\"")
  }

  url = try attributes.required(element, "full-path", edit findings)
  target = try attributes.resolve_url("", "full-path", url, edit findings)
  if target.place is :local(found) and target.fragment is none {
    return Rootfile { path: found, at: url.at }
  }

  findings.error(url.at, "full-path \"{url.value}\" has to name a file in the book")
  none
}

// Whether `child` is where an entry, or the list of them, could have been meant.
spec fn could_be_entry(child: xml.Element, parent: xml.Element) -> Bool {
  (child.namespace[..] == namespace or child.namespace[..] == "")
    and (parent.is_named(namespace, "rootfiles")
      or (parent.is_named(namespace, "rootfile") and child.attributes.has("full-path"))
      or (parent.is_named(namespace, "container")
        and not child.is_one_of(namespace, ["rootfiles", "links"])))
}

spec fn misspellings_are_refused(document: xml.Document, findings: Findings) -> Bool {
  every parent in document.elements {
    every index in parent.children {
      child = document.elements[index]
      if could_be_entry(child, parent) {
        child.is_named(namespace, "rootfile") or findings.has_error(child.at)
      }
    }
  }
}

// Rule 11: whatever could be meant as a <rootfile> is one of those `listed`, or is an error.
spec fn overlooks_no_entry(document: xml.Document, listed: [Size], findings: Findings) -> Bool {
  misspellings_are_refused(document, findings) and every index, element in document.elements {
    if element.is_named(namespace, "rootfile") {
      listed.has(index) or findings.has_error(element.at)
    }
  }
}

fn belongs_in(parent: Str, child: xml.Element) -> Bool {
  match parent {
    "container" => child.is_one_of(namespace, ["rootfiles", "links"])
    "rootfiles" => child.is_named(namespace, "rootfile")
    // One that's closed too late swallows the entries after it.
    "rootfile" => not child.attributes.has("full-path")
    else => true
  }
}

// An extension may stand anywhere. A <rootfile> that's out of place is left to `report_strays`, so
// that it gets just one error.
fn is_unwanted_in(parent: Str, child: xml.Element) -> Bool {
  is_extension = not child.namespace.is_empty() and child.namespace[..] != namespace
  not (is_extension or child.is_named(namespace, "rootfile") or belongs_in(parent, child))
}

fn report_unwanted(document: xml.Document, edit findings: Findings) {
  claim findings.keeps(old findings) and misspellings_are_refused(document, findings)

  for parent in document.elements {
    if parent.namespace[..] != namespace { continue }
    placement.report_unwanted(
      document,
      parent,
      child => is_unwanted_in(parent.name, child),
      edit findings,
    )
  }
}

// Returns the <rootfile>s that are in their place, and reports all that's out of place.
fn check_placement(document: xml.Document, edit findings: Findings) -> List<Size> {
  claim never panics
  claim every entry in result { entry < document.elements.size }
  claim placement.text_is_refused(document, namespace, textless, findings)
  claim overlooks_no_entry(document, result, findings)

  listed = document.children_named(0, namespace, "rootfiles")
    .flat_map(list => document.children_named(list, namespace, "rootfile"))
  home = "the container's <rootfiles>"
  placement.report_strays(document, namespace, "rootfile", listed, home, edit findings)
  report_unwanted(document, edit findings)
  placement.report_text(document, namespace, textless, edit findings)
  listed
}

// Returns each package document once. If there are none, an error says why.
pub fn rootfiles(file: [u8], edit findings: Findings) -> List<Rootfile> {
  claim not result.is_empty() or not findings.has_no_errors()

  // Rule 11: a container that passes has no text between its entries, and none is misspelled.
  claim if findings.has_no_errors() {
    any xml.parse returned some(document) {
      placement.text_is_refused(document, namespace, textless, findings)
        and any check_placement returned listed { overlooks_no_entry(document, listed, findings) }
    }
  }

  document = xml.parse(file, edit findings) else return []
  root = document.elements[0]
  if not root.is_named(namespace, "container") {
    findings.error(root.at, "the root element has to be <container xmlns=\"{namespace}\">")
    return []
  }

  listed = check_placement(document, edit findings)
  if listed.is_empty() {
    findings.error(root.at, "no <rootfile> names a package document")
  }

  var by_path = Map<Text, Rootfile>()
  for done, index in listed {
    invariant if done > 0 or listed.is_empty() {
      not by_path.is_empty() or not findings.has_no_errors()
    }

    rootfile = read_rootfile(document.elements[index], edit findings) else continue
    if not by_path.has(rootfile.path) { by_path[rootfile.path] = rootfile }
  }

  by_path.values()
}
