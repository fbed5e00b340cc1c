// The checks that attributes of many elements need. Each reports what's wrong, and returns what can
// still be used.
import ./findings { Findings }
import ./urls
import ./xml { Attribute, Element }

pub fn required(element: Element, name: Str, edit findings: Findings) -> Attribute? {
  claim findings.keeps(old findings)
  claim if element.attribute(name) is some(given) {
    if given.value.is_empty() {
      result is none and findings.has_error(given.at)
    } else {
      result == given
    }
  } else {
    result is none and findings.has_error(element.at)
  }

  found = element.attribute(name)
  if found is some(attribute) and not attribute.value.is_empty() { return attribute }
  findings.error(found?.at else element.at, "<{element.tag}> needs a value for {name}")
  none
}

pub fn has_property(element: Element, property: Str) -> Bool {
  claim result
    == (element.attribute("properties") is some(given) and given.value.word_list().has(property))

  element.attribute("properties") is some(properties) and properties.value.words().has(property)
}

// Where `url` leads from the file at `base`, or none if it can't be resolved.
pub spec fn target_of(base: Str, url: Attribute) -> urls.Target? {
  if urls.resolve(base, url.value) returns target { target } else { none }
}

// Resolves the URL in the attribute `name`, as if it were in the file at `base`.
pub fn resolve_url(base: Str, name: Str, url: Attribute, edit findings: Findings) -> urls.Target? {
  claim result == target_of(base, url)
  claim findings.keeps(old findings) and (result is not none or findings.has_error(url.at))

  target = urls.resolve(base, url.value) catch problem {
    findings.error(url.at, "{name} \"{url.value}\" {problem.reason}")
    return none
  }

  if url.value.has(' ') {
    findings.error(url.at, "{name} \"{url.value}\" has a space, which a URL has to write as %20")
  }

  target
}

// A misspelled attribute, such as fallbak, would otherwise drop a link without a word. Prefixed
// attributes belong to other vocabularies, and are let through.
pub fn allow_only(element: Element, names: [Str], edit findings: Findings) {
  claim findings.keeps(old findings)

  for name, attribute in element.attributes {
    if not (names.has(name) or name == "xmlns" or name.has(':')) {
      findings.error(attribute.at, "<{element.name}> has no attribute called {name}")
    }
  }
}

pub fn check_choice(element: Element, name: Str, choices: [Str], edit findings: Findings) {
  if element.attribute(name) is some(given) and not choices.has(given.value) {
    findings.error(given.at, "{name} is \"{given.value}\", but has to be {choices.join(" or ")}")
  }
}
