// The checks look for entries directly inside their sections. These report what they'd pass over.
import ./findings { Findings, excerpt }
import ./xml { Document }

// Reports each element called `name` that isn't one of `entries`. `home` says where those are.
pub fn report_strays(
  document: Document,
  namespace: Str,
  name: Str,
  entries: [Size],
  home: Str,
  edit findings: Findings,
) {
  claim findings.keeps(old findings)
  claim every index, element in document.elements {
    if element.is_named(namespace, name) { entries.has(index) or findings.has_error(element.at) }
  }

  known = Set.of(entries)
  for index, element in document.elements {
    if element.is_named(namespace, name) and not known.has(index) {
      findings.error(element.at, "<{element.tag}> has to be directly inside {home}")
    }
  }
}

// Reports text in any element that has one of `names`. A tag that has lost its < is still
// well-formed XML, as text.
pub fn report_text(document: Document, namespace: Str, names: [Text], edit findings: Findings) {
  claim findings.keeps(old findings)

  for element in document.elements {
    if element.is_one_of(namespace, names) and not element.text.is_blank() {
      text = excerpt(element.text.words().list().join(" "))
      findings.error(element.at, "<{element.tag}> can't hold text, but has \"{text}\"")
    }
  }
}
