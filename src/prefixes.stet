// The prefixes that a package's names may have.
import ./findings { Findings }
import ./opf { Package }
import ./xml

const reserved: List<Text> = [
  "a11y", "dcterms", "marc", "media", "onix", "rendition", "schema", "xsd",
]

// Reads a word such as "ex:". A word of any other form can be a URL.
fn label_of(word: Str) -> Str? {
  prefix = try word.strip_suffix(":")
  if xml.is_plain_name(prefix) { prefix } else { none }
}

// Returns the reserved prefixes, and those that the package's `prefix` declares.
pub fn read(package: Package, edit findings: Findings) -> Set<Text> {
  var declared = Set.of(reserved), pairs = 0
  given = package.element(0).attribute("prefix") else return declared
  words = given.value.words().list()
  for at in 1..words.size {
    if label_of(words[at - 1]) is some(prefix) and label_of(words[at]) is none {
      declared.add(prefix)
      pairs += 1
    }
  }

  if 2 * pairs < words.size {
    findings.error(given.at, `prefix has to be pairs such as "ex: https://example.org/"`)
  }

  declared
}
