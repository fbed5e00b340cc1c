// Draws DOCTYPEs from the parts that XML gives them, and reads each before the same root.
import ./findings { Findings }
import ./xml

// It has a slip of its own, which shows whether it was checked, and quotes for a stray one to meet.
const root = `<a b='"' b="'"/>`

// Returns what's found in a prolog, and expects the rest to be checked as usual.
fn faults_in(prolog: Str) -> List<Text> {
  var findings = Findings()
  document = xml.parse("{prolog}\n{root}", edit findings)
  var lines = findings.lines()
  expect lines.pop() == "{prolog.count("\n") + 2}:10: error: the attribute b is given twice"
  expect document?.elements.size == 1
  lines
}

// What would mean something in a DOCTYPE, if it weren't in a comment, an instruction or quotes.
const marks: List<Text> = [
  "'", "\"", "[", "]", ">", "]>", "<", "<!", "<?", "? >", "- ->", "%e;", "<!ENTITY e ", "é",
]

type Mark = Int where 0 <= it < 14

fn spelled(drawn: [Mark]) -> Text { drawn.map(mark => marks[mark]).join(" ") }

// All that a DOCTYPE's brackets may hold.
type Remark = space | tab | line_break | comment(List<Mark>) | instruction(List<Mark>)

fn Remark.source(self) -> Text {
  match self {
    :space => " "
    :tab => "\t"
    :line_break => "\r\n"
    :comment(inside) => "<!--{spelled(inside)}-->"
    :instruction(inside) => "<?note {spelled(inside)}?>"
  }
}

fn written(remarks: [Remark]) -> Text { remarks.map(remark => remark.source()).join("") }

test "a DOCTYPE passes, whatever its comments and instructions say" (remarks: List<Remark>) {
  expect faults_in("<!DOCTYPE a [{written(remarks)}]>") == []
}

// Whatever isn't a remark: XML's declarations, what only looks like a remark, and plain junk. Each
// @ stands for some marks.
const others: List<Text> = [
  "<!ATTLIST item fallback CDATA '@'>",
  "<!ENTITY e '@'>",
  "<!ENTITY % e '@'>",
  "%e;",
  "<!ELEMENT a ANY>",
  "<!NOTATION n SYSTEM '@'>",
  "<![INCLUDE[<!ELEMENT a ANY>]]>",
  "<!-- @ -- -->",
  "<!-- @ --->",
  "<?xml @?>",
  "<?XML?>",
  "<? @?>",
  "<??>",
  "<?a#b @?>",
  "<?1 @?>",
  "'@'",
  "<a/>",
  "junk",
  ">",
  "[",
  "\u{a0}",
]

const has_declarations = "error: a DOCTYPE's declarations aren't read, so remove them"

test "a DOCTYPE whose brackets hold anything else is refused, once" (
  before: List<Remark>,
  inside: List<Mark>,
  after: List<Remark>,
) {
  for other in others {
    filled = other.replace("@", spelled(inside).replace("'", ""))
    contents = written(before) + filled + written(after)
    expect faults_in("<!DOCTYPE a [{contents}]>") == ["1:1: {has_declarations}"]
    expect faults_in("<!DOCTYPE a [{contents}{contents}]>") == ["1:1: {has_declarations}"]
  }
}
