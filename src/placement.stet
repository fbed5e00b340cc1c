// What may stand where. The checks look for entries directly inside their sections, and these
// report what they'd pass over: an unwanted element, an entry that has strayed, and text.
import ./encoding
import ./findings { Findings, excerpt }
import ./xml { Document, Element }
import ./xml/syntax { white_space }

// Reports each element directly inside `parent` that `is_unwanted` picks.
pub fn report_unwanted(
  document: Document,
  parent: Element,
  is_unwanted: pure fn(Element) -> Bool,
  edit findings: Findings,
) {
  proved require every index in parent.children { index < document.elements.size }
  claim findings.keeps(old findings)
  claim every index in parent.children {
    child = document.elements[index]
    if is_unwanted(child) { findings.has_error(child.at) }
  }

  for index in parent.children {
    child = document.elements[index]
    if is_unwanted(child) {
      findings.error(child.at, "<{child.tag}> doesn't belong in <{parent.name}>")
    }
  }
}

// Reports each element called `name` that isn't one of `entries`. `home` says where those are.
pub fn report_strays(
  document: Document,
  namespace: Str,
  name: Str,
  entries: [Size],
  home: Str,
  edit findings: Findings,
) {
  claim findings.keeps(old findings)
  claim every index, element in document.elements {
    if element.is_named(namespace, name) { entries.has(index) or findings.has_error(element.at) }
  }

  known = Set.of(entries)
  for index, element in document.elements {
    if element.is_named(namespace, name) and not known.has(index) {
      findings.error(element.at, "<{element.tag}> has to be directly inside {home}")
    }
  }
}

// Rule 11: an element that has one of `names` holds no text but XML's white space, or is an error.
pub spec fn text_is_refused(
  document: Document,
  namespace: Str,
  names: [Text],
  findings: Findings,
) -> Bool {
  every element in document.elements {
    if element.is_one_of(namespace, names) {
      findings.has_error(element.at)
        or every byte in element.text.bytes { byte is ' ' | '\t' | '\n' | '\r' }
    }
  }
}

// Reports text in any element that has one of `names`. A tag that has lost its < is still
// well-formed XML, as text.
pub fn report_text(document: Document, namespace: Str, names: [Text], edit findings: Findings) {
  claim findings.keeps(old findings)
  claim text_is_refused(document, namespace, names, findings)

  for element in document.elements {
    if not element.is_one_of(namespace, names) { continue }
    first = element.text.trim_start_chars(white_space).chars.first() else continue

    // Quoting text that can't be seen would give the editor nothing to search for.
    shown = if element.text.is_blank() {
      encoding.code_point(first)
    } else {
      "\"{excerpt(element.text.words().list().join(" "))}\""
    }

    findings.error(element.at, "<{element.tag}> can't hold text, but has {shown}")
  }
}
