// Draws DOCTYPEs from the parts that XML gives them, and reads each before the same root.
import server/scenarios
import ../commands { expect_findings, with_book }
import ../findings { Findings }
import ../samples { container_of, package_with, rootfile }
import ../xml

// It has a slip of its own, which shows whether it was checked, and quotes for a stray one to meet.
const root = `<a b='"' b="'"/>`

// Returns what's found in a prolog, and expects the rest to be checked as usual.
fn faults_in(prolog: Str) -> List<Text> {
  var findings = Findings()
  document = xml.parse("{prolog}\n{root}", edit findings)
  var lines = findings.lines()
  expect lines.pop() == "{prolog.count("\n") + 2}:10: error: the attribute b is given twice"
  expect document?.elements.size == 1
  lines
}

// What would mean something in a DOCTYPE, if it weren't in a comment, an instruction or quotes.
const marks: List<Text> = [
  "'", "\"", "[", "]", ">", "]>", "<", "<!", "<?", "? >", "- ->", "%e;", "<!ENTITY e ", "é",
]

type Mark = Int where 0 <= it < 14

fn spelled(drawn: [Mark]) -> Text { drawn.map(mark => marks[mark]).join(" ") }

// All that a DOCTYPE's brackets may hold.
type Remark = space | tab | line_break | comment(List<Mark>) | instruction(List<Mark>)

fn Remark.source(self) -> Text {
  match self {
    :space => " "
    :tab => "\t"
    :line_break => "\r\n"
    :comment(inside) => "<!--{spelled(inside)}-->"
    :instruction(inside) => "<?note {spelled(inside)}?>"
  }
}

fn written(remarks: [Remark]) -> Text { remarks.map(remark => remark.source()).join("") }

test "a DOCTYPE passes, whatever its comments and instructions say" (remarks: List<Remark>) {
  expect faults_in("<!DOCTYPE a [{written(remarks)}]>") == []
}

// Whatever isn't a remark: XML's declarations, what only looks like a remark, and plain junk. Each
// @ stands for some marks.
const others: List<Text> = [
  "<!ATTLIST item fallback CDATA '@'>",
  "<!ENTITY e '@'>",
  "<!ENTITY % e '@'>",
  "%e;",
  "<!ELEMENT a ANY>",
  "<!NOTATION n SYSTEM '@'>",
  "<![INCLUDE[<!ELEMENT a ANY>]]>",
  "<!-- @ -- -->",
  "<!-- @ --->",
  "<?xml @?>",
  "<?XML?>",
  "<? @?>",
  "<??>",
  "<?a#b @?>",
  "<?1 @?>",
  "'@'",
  "<a/>",
  "junk",
  ">",
  "[",
  "\u{a0}",
]

const has_declarations = "error: a DOCTYPE's declarations aren't read, so remove them"

test "a DOCTYPE whose brackets hold anything else is refused, once" (
  before: List<Remark>,
  inside: List<Mark>,
  after: List<Remark>,
) {
  for other in others {
    filled = other.replace("@", spelled(inside).replace("'", ""))
    contents = written(before) + filled + written(after)
    expect faults_in("<!DOCTYPE a [{contents}]>") == ["1:1: {has_declarations}"]
    expect faults_in("<!DOCTYPE a [{contents}{contents}]>") == ["1:1: {has_declarations}"]
  }
}

const is_malformed = "error: this DOCTYPE is malformed"

// What a DOCTYPE can have after its name.
table Part        | source: Str {
  nothing         | ""
  space           | " \n"
  brackets        | "[ ]"
  declarations    | "[<!ELEMENT a ANY>]"
  words           | " b c"
  closing_bracket | "]"
  slash           | "/"
  quotes          | " b '>'"
  comment         | "<!--c-->"
  instruction     | "<?c?>"
}

test "a DOCTYPE passes just if it's a space, a name, and at most one pair of brackets" {
  good_starts: List<Text> = [" a", "\n\tp:é-1.b"]
  for start in good_starts + ["", " ", "a", " 1a", " a:", " a#b", " it's"] {
    for first in Part.all {
      for second in Part.all {
        for third in Part.all {
          parts = [first, second, third]
          marked = parts.filter(part => part is not :nothing | :space)
          expected: List<Text> = if parts.has(:declarations) {
            ["1:1: {has_declarations}"]
          } else if good_starts.has(start) and (marked == [] or marked == [:brackets]) {
            []
          } else {
            ["1:1: {is_malformed}"]
          }

          expect faults_in("<!DOCTYPE{start}{parts.map(part => part.source).join("")}>") == expected
        }
      }
    }
  }
}

table Doctype | source: Str                             | is_external: Bool | finding_if_first: Str? {
  plain       | "<!DOCTYPE a>"                          | false             | none
  declaring   | "<!DOCTYPE a [%e;]>"                    | false             | has_declarations
  malformed   | "<!DOCTYPE a junk>"                     | false             | is_malformed
  system      | "<!DOCTYPE a SYSTEM 'a.dtd'>"           | true              | none
  public      | "<!DOCTYPE 1 PUBLIC 'p' 'a.dtd' [%e;]>" | true              | none
}

test "only a file's first DOCTYPE can pass, and only before the root" (
  before: List<Doctype>,
  inside: List<Doctype>,
  after: List<Doctype>,
) {
  var source = "", expected = List<Text>()
  for index, doctype in before + inside + after {
    if index == before.size { source.add("<a>") }
    if index == before.size + inside.size { source.add("</a>") }
    source.add("\n{doctype.source}")
    at = "{index + 2}:1"
    is_late = index >= before.size
    if is_late {
      expected.push("{at}: error: a DOCTYPE has to come before the root element")
    }

    if doctype.is_external {
      expected.push("{at}: error: EPUB doesn't allow this file's DOCTYPE to name an external DTD")
    }

    if is_late or doctype.is_external { continue }
    if index > 0 {
      expected.push("{at}: error: a file can have only one DOCTYPE")
    } else if doctype.finding_if_first is some(finding) {
      expected.push("{at}: {finding}")
    }
  }

  if inside.is_empty() and after.is_empty() { source.add("<a>") }
  if after.is_empty() { source.add("</a>") }
  var findings = Findings()
  expect xml.parse(source, edit findings) is not none
  expect findings.lines() == expected
}

test "a DOCTYPE may hold comments and processing instructions" with scenarios {
  doctype = "<!DOCTYPE container [\n  <!-- <!ENTITY a \"]>\"> -->\n] >\n"
  container = doctype + container_of([rootfile("EPUB/package.opf")])
  package = "<!DOCTYPE package [<?note it's?>]>\n" + package_with()
  with_book(package, container, () => expect_findings([]))
}

test "a DOCTYPE can't give an item a fallback unseen" with scenarios {
  prolog = """
    <?xml version="1.0" encoding="UTF-8"?>
    <!DOCTYPE package [<!ATTLIST item fallback CDATA "nav">]>
    """
  with_book("{prolog}\n{package_with()}", () => expect_findings([
    "EPUB/package.opf:2:1: error: a DOCTYPE's declarations aren't read, so remove them",
  ]))
}

test "a malformed or second DOCTYPE is an error, and hides no other" with scenarios {
  container = "<!DOCTYPE container junk>\n" + container_of([rootfile("EPUB/package.opf")])
  prolog = "<!DOCTYPE package>\n<!DOCTYPE package [<!ENTITY a \"b\">]>\n"
  package = prolog + package_with(spine: "<itemref idref='gone'/>")
  with_book(package, container, () => expect_findings([
    "META-INF/container.xml:1:1: error: this DOCTYPE is malformed",
    "EPUB/package.opf:2:1: error: a file can have only one DOCTYPE",
    `EPUB/package.opf:9:10: error: idref "gone" names no manifest item`,
  ]))
}
