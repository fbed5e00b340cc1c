fn parsed(source: Str) -> Document {
  var findings = Findings()
  document = parse(source, edit findings)
  expect findings.lines() == []
  document else panic("a document that isn't read has a finding")
}

// Returns the findings in a document that can still be read.
fn slips(source: Str) -> List<Text> {
  var findings = Findings()
  expect parse(source, edit findings) is not none
  findings.lines()
}

// Returns the one finding in a document that can't be read, without its fixed ending.
fn refusal(source: Str) -> Text {
  var findings = Findings()
  expect parse(source, edit findings) is none
  [line] = findings.lines() else panic("expected one finding")
  line.strip_suffix(", so this file can't be checked further") else panic("it has the ending")
}

test "elements keep their children, text and positions" {
  elements =
    parsed("<a>é<b x = '1'\n  y=\" 2\t3 \"/><!-- <c/> -->&lt;<![CDATA[&<]]><c></c ></a>\n").elements
  expect elements.map(element => "{element.tag} {element.at}") == ["a 1:1", "b 1:5", "c 2:45"]
  expect elements[0].children == [1, 2] and elements[0].text == "é<&<"
  expect elements[1].attribute("y")
    == Attribute { value: "2 3", at: Position { line: 2, column: 3 } }
  expect elements[1].attribute("z") is none
}

table Filler | text: Str          | breaks: Int | columns: Int {
  letter     | "a"                | 0           | 1
  wide       | "é𝄞"               | 0           | 2
  tab        | "\t"               | 0           | 1
  entity     | "&amp;"            | 0           | 5
  lf         | " \n"              | 1           | 0
  cr         | "\r"               | 1           | 0
  crlf       | "\r\n"             | 1           | 0
  comment    | "<!--\n-->"        | 1           | 3
  cdata      | "<![CDATA[\n\n]]>" | 2           | 3
  element    | "<c d='\né'/>"     | 1           | 4
}

test "a position is where an editor shows it, whatever comes before" (fillers: List<Filler>) {
  var line = 1, column = 4
  for filler in fillers {
    line += filler.breaks
    column = filler.columns + if filler.breaks > 0 { 1 } else { column }
  }

  before = fillers.map(filler => filler.text).join("")
  elements = parsed("<a>{before}<b id='1'/></a>").elements
  last = elements[elements.size - 1]
  expect last.at == Position { line, column }
  expect last.attributes["id"].at == Position { line, column: column + 3 }
  expect refusal("<a>{before}</b>") == "{line}:{column}: error: </b> doesn't match <a> at 1:1"
}

test "XML's five entities stand for their characters" {
  root = parsed("<a b='&amp;&lt;&gt;&quot;&apos;'>&amp;amp;</a>").elements[0]
  expect root.attributes["b"].value == `&<>"'` and root.text == "&amp;"
}

test "in a value, a faulty reference stands for itself, and plain white space for a space" {
  var findings = Findings()
  document = try parse("<a b='R&D&amp &x;&&lt;\t\r\n&#9;&#13;'/>", edit findings)
  expect document.elements[0].attributes["b"].value == "R&D&amp &x;&<  \t\r"
  expect findings.count(:error) == 4
}

test "a namespace lasts until the end of the element that declares it" {
  document =
    parsed(`<a xmlns="1" xmlns:p="2"><p:b xmlns:p="3"><p:c/></p:b><p:b/><b xmlns=""/><b/></a>`)
  expect document.elements.map(element => "{element.namespace} {element.name}")
    == ["1 a", "3 b", "3 c", "2 b", " b", "1 b"]
  expect document.children_named(0, "2", "b") == [3]
}

test "escaped text reads back as it was" (text: Text) {
  allowed = text.char_list().filter(encoding.is_xml_char)
  escaped =
    allowed.map(c => if Int(c) % 2 == 0 { "&#{Int(c)};" } else { "&#x{Int(c).hex(1)};" }).join("")
  expected = allowed.map(c => "{c}").join("")
  root = parsed("<a b='{escaped}'>{escaped}</a>").elements[0]
  expect root.text == expected and root.attributes["b"].value == expected
}

test "reading goes on past a slip that leaves the nesting clear" {
  expect slips("<a x='R&D' x=''y=''>\n&nbsp; &#0; &#x110000;\n<p:b q:c=''/>]]><!-- -- --></a> z")
    == [
      "1:8: error: a & has to be written as &amp;",
      "1:12: error: the attribute x is given twice",
      "1:16: error: a space is missing before the attribute y",
      "2:1: error: &nbsp; isn't one of XML's five entities, or a character that it allows",
      "2:8: error: &#0; isn't one of XML's five entities, or a character that it allows",
      "2:13: error: &#x110000; isn't one of XML's five entities, or a character that it allows",
      "3:1: error: the prefix p: isn't declared",
      "3:6: error: the prefix q: isn't declared",
      "3:14: error: ]]> has to be written as ]]&gt;",
      "3:17: error: a comment can't contain --",
      "3:33: error: there's text outside the root element",
    ]
}

test "broken structure is located" {
  expect refusal("") == "1:1: error: there's no root element"
  expect refusal("<a>\n<b></a>") == "2:4: error: </a> doesn't match <b> at 2:1"
  expect refusal("<a><b/>") == "1:1: error: <a> is never closed"
  expect refusal("<a/></a>") == "1:5: error: </a> has no start tag"
  expect refusal("<a/><b/>") == "1:5: error: <b> comes after the end of the root element"
  expect refusal("<a>1 < 2</a>") == "1:7: error: expected an element's name after <"
  expect refusal("<a b=c/>") == "1:6: error: expected a value in quotes"
  expect refusal("<a b/>") == "1:5: error: expected = after the attribute b"
  expect refusal("<a b='c></a>") == "1:6: error: this quote isn't closed before the next <"
  expect refusal("<a <b>") == "1:4: error: expected an attribute or the end of the tag"
  expect refusal("<a / >") == "1:4: error: expected > or />"
  expect refusal("<a><!-- </a>") == "1:4: error: this comment is never closed"
}

test "deep nesting needs no stack" {
  expect parsed("<a>".repeat(20_000) + "</a>".repeat(20_000)).elements.size == 20_000
}

test "a declaration, a DOCTYPE and processing instructions are passed over" {
  source = """
    <?xml version="1.0" encoding="utf-8" standalone="yes"?>
    <?xml-model href="a>b"?>
    <!DOCTYPE a [ <!-- it's ]> --> <?entity e "]>"?> ]>
    <a><?note?></a>
    """
  expect parsed(source).elements.map(element => "{element.tag} {element.at}") == ["a 4:1"]
}

test "a prolog that EPUB doesn't allow is reported" {
  expect slips("\n<?xml version='1.1' encoding='ISO-8859-1'?>\n<!DOCTYPE a SYSTEM 'a.dtd'><a/>")
    == [
      "2:1: error: the XML declaration has to begin the file",
      `2:1: error: the XML declaration has to say version="1.0"`,
      `2:21: error: the encoding is declared as "ISO-8859-1", but the file is read as UTF-8: EPUB allows UTF-8, or UTF-16 with a byte order mark`,
      "3:1: error: EPUB doesn't allow this file's DOCTYPE to name an external DTD",
    ]
  expect slips("<a/><!DOCTYPE a>") == ["1:5: error: a DOCTYPE has to come before the root element"]
  expect refusal("<!DOCTYPE a [<a/>") == "1:1: error: this DOCTYPE is never closed"
  expect refusal("<!DOCTYPE a [<?b ]><a/>") == "1:1: error: this DOCTYPE is never closed"
  expect refusal("<!DOCTYPE a [<!-- ]><a/>") == "1:14: error: this comment is never closed"
  expect refusal("<!DOCTYPE a [<!ENTITY e 'x>]><a/>") == "1:25: error: this quote is never closed"
}

// These were found by comparing the reader with expat, on damaged documents.
test "a mistyped declaration, instruction or prefix is reported" {
  expect slips(
    "<?xml version='1.0' xncoding='UTF-8' standalone='1'?>\n<?XML ?>\n<?x#l ?>\n<a xmlns:b=''/>"
  )
    == [
      "1:1: error: the XML declaration takes only version, encoding and standalone, in order",
      "1:38: error: standalone has to be yes or no in the XML declaration",
      "2:1: error: the XML declaration begins with <?xml, in lower case",
      "3:1: error: a space is missing after <?x",
      "4:4: error: xmlns:b needs a namespace",
    ]
}

// A way to write one character in quotes.
type Spelling = itself | decimal | hexadecimal

// XML's grammar gives a declaration's values letter by letter.
test "a declaration passes only if it's written plainly" (spellings: List<Spelling>) {
  (before, value) = each(
    ("version=", "1.0"),
    ("version='1.0' encoding=", "UTF-8"),
    ("version='1.0' standalone=", "yes"),
    ("version='1.0' encoding='utf-8' standalone=", "no"),
  )
  written = List
    .filled_by(value.size, at => match spellings.get(at) {
      none | some(:itself) => "{Char(value[at])}"
      some(:decimal) => "&#{value[at]};"
      some(:hexadecimal) => "&#x{Int(value[at]).hex(2)};"
    })
    .join("")
  quote = each("'", "\"")
  found = slips("<?xml {before}{quote}{written}{quote}?><a/>")
  expect found.size == if written == value { 0 } else { 1 }
}

test "a declared entity is reported, and never expanded" {
  expect slips("<!DOCTYPE a [<!ENTITY e '&e;&e;'>]>\n<a>&e;</a>") == [
    "1:1: error: a DOCTYPE's declarations aren't read, so remove them",
    "2:4: error: &e; isn't one of XML's five entities, or a character that it allows",
  ]
}

const sample = `<?xml version="1.0"?><!DOCTYPE a [<!-- c -->]><a xmlns:p='u' p:b="&#xe9;"><p:c/>&lt;é<![CDATA[x]]></a>`

test "a damaged document is either read or refused with an error" (position: u8, new_byte: u8?) {
  var bytes = copy sample.bytes, findings = Findings()
  at = Int(position) % bytes.size
  if new_byte is some(byte) { bytes[at] = byte } else { bytes.truncate(at) }
  document = parse(bytes, edit findings)
  expect document is not none or findings.count(:error) > 0
  expect new_byte is not none or document is none
}
