// Reads META-INF/container.xml, which says where a book's package documents are.
import ./attributes
import ./findings { Findings, Position }
import ./layout
import ./xml

pub const path = "META-INF/container.xml"

const namespace = "urn:oasis:names:tc:opendocument:xmlns:container"
const package_media_type = "application/oebps-package+xml"
const textless: List<Text> = ["container", "rootfiles", "rootfile"]

pub data Rootfile { path: Text, at: Position }

fn read_rootfile(element: xml.Element, edit findings: Findings) -> Rootfile? {
  claim findings.keeps(old findings) and (result is not none or not findings.has_no_errors())

  if element.attribute("media-type")?.value != package_media_type {
    findings.error(element.at, "<{element.tag}> needs media-type=\"{package_media_type}\"")
  }

  url = try attributes.required(element, "full-path", edit findings)
  target = try attributes.resolve_url("", "full-path", url, edit findings)
  if target.place is :local(found) and target.fragment is none {
    return Rootfile { path: found, at: url.at }
  }

  findings.error(url.at, "full-path \"{url.value}\" has to name a file in the book")
  none
}

// Returns the <rootfile>s that are in their place, and reports any others.
fn entries(document: xml.Document, edit findings: Findings) -> List<Size> {
  claim never panics
  claim every entry in result { entry < document.elements.size }
  claim layout.text_is_refused(document, namespace, textless, findings)

  listed = document.children_named(0, namespace, "rootfiles")
    .flat_map(list => document.children_named(list, namespace, "rootfile"))
  home = "the container's <rootfiles>"
  layout.report_strays(document, namespace, "rootfile", listed, home, edit findings)
  layout.report_text(document, namespace, textless, edit findings)
  listed
}

// Returns each package document once. If there are none, an error says why.
pub fn rootfiles(file: [u8], edit findings: Findings) -> List<Rootfile> {
  claim not result.is_empty() or not findings.has_no_errors()

  // Rule 13: a container that passes has no text between its entries.
  claim if findings.has_no_errors() {
    any xml.parse returned some(document) {
      layout.text_is_refused(document, namespace, textless, findings)
    }
  }

  document = xml.parse(file, edit findings) else return []
  root = document.elements[0]
  if not root.is_named(namespace, "container") {
    findings.error(root.at, "the root element has to be <container xmlns=\"{namespace}\">")
    return []
  }

  listed = entries(document, edit findings)
  if listed.is_empty() {
    findings.error(root.at, "no <rootfile> names a package document")
  }

  var by_path = Map<Text, Rootfile>()
  for done, index in listed {
    invariant if done > 0 or listed.is_empty() {
      not by_path.is_empty() or not findings.has_no_errors()
    }

    rootfile = read_rootfile(document.elements[index], edit findings) else continue
    if not by_path.has(rootfile.path) { by_path[rootfile.path] = rootfile }
  }

  by_path.values()
}
