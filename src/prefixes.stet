// The prefixes that a package's names may have.
import ./findings { Findings }
import ./opf { Package }
import ./xml/syntax

const reserved: List<Text> = [
  "a11y", "dcterms", "marc", "media", "onix", "rendition", "schema", "xsd",
]

spec fn is_label(word: Str) -> Bool {
  word.strip_suffix(":") is some(id) and syntax.is_plain_name(id)
}

spec fn has_pair(words: [Str], prefix: Str) -> Bool {
  any at in 1..words.size {
    is_label(words[at - 1])
      and words[at - 1].strip_suffix(":") == prefix
      and not is_label(words[at])
  }
}

spec fn declares(package: Package, prefix: Str) -> Bool {
  prefix is "a11y" | "dcterms" | "marc" | "media" | "onix" | "rendition" | "schema" | "xsd"
    or (package.document.elements[0].attribute("prefix") is some(given)
      and has_pair(given.value.words().list(), prefix))
}

pub spec fn are_of(package: Package, declared: Set<Text>) -> Bool {
  every prefix: Text { declared.has(prefix) == declares(package, prefix) }
}

// Reads a word such as "ex:". A word of any other form can be a URL.
fn label_of(word: Str) -> Str? {
  prefix = try word.strip_suffix(":")
  if syntax.is_plain_name(prefix) { prefix } else { none }
}

// Returns the reserved prefixes, and those that the package's `prefix` declares.
pub fn read(package: Package, edit findings: Findings) -> Set<Text> {
  claim never panics
  claim findings.keeps(old findings)
  claim are_of(package, result)

  var declared = Set.of(reserved), pairs = 0
  given = package.element(0).attribute("prefix") else return declared
  words = given.value.words().list()
  for at in 1..words.size {
    invariant every prefix: Text {
      declared.has(prefix)
        == (reserved.has(prefix) or has_pair(words[..min(at, words.size)], prefix))
    }

    if label_of(words[at - 1]) is some(prefix) and label_of(words[at]) is none {
      declared.add(prefix)
      pairs += 1
    }
  }

  if 2 * pairs < words.size {
    findings.error(given.at, `prefix has to be pairs such as "ex: https://example.org/"`)
  }

  declared
}
