// Reads XML with namespaces, and keeps the position of every element and attribute.
//
// It reads on past any mistake that leaves the nesting clear, such as a bare ampersand. It doesn't
// recurse or expand declared entities, so a hostile file can't exhaust the stack or the memory.
import scan
import ./encoding
import ./findings { Findings, Position }
import ./xml/syntax { is_comment, is_instruction, is_name, is_name_char, white_space }

pub data Attribute { value: Text, at: Position }

pub data Element {
  namespace: Frozen<Text>,
  name: Text,  // without its prefix
  tag: Text,   // as it's written
  at: Position,
  attributes: Map<Text, Attribute>,
  text: Text = "",  // the text that's directly inside it
  children: List<Size> = [],
}

// The elements are in the order of their start tags, so the root is first. A child is an index.
pub type Document { pub readonly elements: List<Element> }
  claim not @elements.is_empty() and has_every_child(@elements)

spec fn has_every_child(elements: [Element]) -> Bool {
  every element in elements {
    every child in element.children { child < elements.size }
  }
}

pub fn Element.is_named(self, namespace: Str, name: Str) -> Bool {
  @name == name and @namespace[..] == namespace
}

pub fn Element.is_one_of(self, namespace: Str, names: [Text]) -> Bool {
  names.any(name => @is_named(namespace, name))
}

// Trims the value, as the types of all the attributes that EPUB defines require.
pub fn Element.attribute(self, name: Str) -> Attribute? {
  claim (result is not none) == @attributes.has(name)
  claim if result is some(found) {
    found.value == @attributes[name].value.trim() and found.at == @attributes[name].at
  }

  found = try @attributes.get(name)
  Attribute { value: found.value.trim(), at: found.at }
}

pub fn Document.children_named(self, parent: Size, namespace: Str, name: Str) -> List<Size> {
  proved require parent < @elements.size
  claim never panics
  claim every child in result { child < @elements.size }

  @elements[parent].children.filter(child => @elements[child].is_named(namespace, name))
}

// A mistake after which there's no telling what the document means.
type Malformed { at: Position, message: Text }

type Reader {
  input: scan.Scanner,
  encoding: encoding.Encoding,
  findings: Findings,
  elements: List<Element> = [],
  open: List<Size> = [],  // the elements whose end tags are still to come
  namespaces: Map<Text, List<Frozen<Text>>> = Map(),  // each prefix's bindings, the innermost last
  has_doctype: Bool = false,
  counted_bytes: Size = 0,
  counted_position: Position = Position {},
}
  claim has_every_child(@elements)
  claim every index in @open { index < @elements.size }
  claim every element in @elements { has_every_prefix(@namespaces, element.attributes) }

spec fn has_every_prefix(
  namespaces: Map<Text, List<Frozen<Text>>>,
  attributes: Map<Text, Attribute>,
) -> Bool {
  every name, _ in attributes {
    if declared_prefix(name) is some(prefix) { namespaces.has(prefix) }
  }
}

const declaration_attributes: List<Text> = ["version", "encoding", "standalone"]
const text_ends = ascii_set("<&")
const doctype_name_ends = ascii_set_where(c => white_space.has(c) or c is '[' | '<' | '>')

// Counts on from the last call, so that a document on one long line still takes linear time.
fn Reader.position(edit self) -> Position {
  for c in @input.text_since(@counted_bytes).chars { @counted_position.advance(c) }
  @counted_bytes = @input.offset()
  @counted_position
}

fn Reader.stop(edit self, message: Str) -> never { fail Malformed { at: @position(), message } }

fn Reader.read_name(edit self, what: Str) -> Text {
  claim if succeeds { @input.remaining() < (old @input).remaining() }

  at = @position()
  name: Text = @input.eat_chars_while(c => c == ':' or is_name_char(c))
  if not is_name(name) { fail Malformed { at, message: "expected {what}" } }
  name
}

fn Reader.read_through(edit self, end: Str, opened_at: Position, what: Str) -> Text {
  claim if succeeds { @input.remaining() <= (old @input).remaining() }

  inside: Text = @input.eat_until_text(end)
  if not @input.eat(end) {
    fail Malformed { at: opened_at, message: "{what} is never closed" }
  }

  inside
}

table predefined_entity(name: Str) -> Char? {
  "amp"  => '&'
  "lt"   => '<'
  "gt"   => '>'
  "quot" => '"'
  "apos" => '\''
  else   => none
}

// Reads "#233" or "#xe9".
fn numbered_char(reference: Str) -> Char? {
  number = try reference.strip_prefix("#")
  code = try if number.strip_prefix("x") is some(hex) {
    hex.parse_digits(16)
  } else {
    number.parse_digits(10)
  }

  c = try Char.of(try u32.of(code))
  if encoding.is_xml_char(c) { c } else { none }
}

// Reads what follows the & at `at`. A faulty reference stands for itself.
fn Reader.read_reference(edit self, at: Position) -> Text {
  claim if succeeds { @input.remaining() <= (old @input).remaining() }

  name: Text = @input.eat_chars_while(c => c == '#' or is_name_char(c))
  if name.is_empty() or not @input.eat(";") {
    @findings.error(at, "a & has to be written as &amp;")
    return "&{name}"
  }

  if (predefined_entity(name) else numbered_char(name)) is some(c) { return "{c}" }
  @findings.error(at, "&{name}; isn't one of XML's five entities, or a character that it allows")
  "&{name};"
}

// With `as_written`, the value is just what's between the quotes.
fn Reader.read_attribute_value(edit self, as_written: Bool) -> Text {
  claim if succeeds { @input.remaining() <= (old @input).remaining() }

  opened_at = @position()
  quote: Char = if @input.eat("\"") {
    '"'
  } else if @input.eat("'") {
    '\''
  } else {
    @stop("expected a value in quotes")
  }

  start = @input.offset()
  var value = ""
  loop {
    at = @position()
    match @input.next() {
      none | some('<') => fail Malformed {
        at: opened_at,
        message: "this quote isn't closed before the next <",
      }
      some(c) if c == quote => break
      some('&') => value.add(@read_reference(at))
      some('\t' | '\n') => value.push(' ')
      some(c) => value.push_char(c)
    }
  }

  if as_written { @input.text_since(start).trim_suffix("{quote}") } else { value }
}

fn Reader.read_attributes(edit self, as_written: Bool = false) -> Map<Text, Attribute> {
  claim if succeeds { @input.remaining() <= (old @input).remaining() }

  var attributes = Map<Text, Attribute>()
  loop {
    decreases @input.remaining()

    is_spaced = not @input.eat_while(white_space).is_empty()
    if @input.peek() is '>' | '/' | '?' { return attributes }
    at = @position()
    name = @read_name("an attribute or the end of the tag")
    if not is_spaced {
      @findings.error(at, "a space is missing before the attribute {name}")
    }

    @input.skip_while(white_space)
    if not @input.eat("=") { @stop("expected = after the attribute {name}") }
    @input.skip_while(white_space)
    value = @read_attribute_value(as_written)
    if attributes.has(name) {
      @findings.error(at, "the attribute {name} is given twice")
    } else {
      attributes[name] = Attribute { value, at }
    }
  }
}

// Returns the prefix that an attribute declares, which is empty for the default namespace.
fn declared_prefix(attribute: Str) -> Str? {
  if attribute == "xmlns" { "" } else { attribute.strip_prefix("xmlns:") }
}

fn Reader.namespace_of(edit self, prefix: Str, at: Position) -> Frozen<Text> {
  if @namespaces.get(prefix) is some(bindings) and bindings.last() is some(bound) { return bound }
  if prefix == "xml" { return Frozen.of("http://www.w3.org/XML/1998/namespace") }
  if prefix is not "" | "xmlns" { @findings.error(at, "the prefix {prefix}: isn't declared") }

  Frozen.of("")
}

// Reads what follows the < at `at`.
fn Reader.read_start_tag(edit self, at: Position) {
  claim if succeeds { @input.remaining() <= (old @input).remaining() }

  tag = @read_name("an element's name after <")
  if @open.is_empty() and not @elements.is_empty() {
    fail Malformed { at, message: "<{tag}> comes after the end of the root element" }
  }

  attributes = @read_attributes()
  for name, attribute in attributes {
    prefix = declared_prefix(name) else continue
    if attribute.value.is_empty() and not prefix.is_empty() {
      @findings.error(attribute.at, "{name} needs a namespace")
    }

    @namespaces.get_or_insert(prefix, []).push(Frozen.of(attribute.value))
  }

  for name, attribute in attributes {
    if name.cut(':') is (prefix, some(_)) { _ = @namespace_of(prefix, attribute.at) }
  }

  (prefix, name) = if tag.cut(':') is (before, some(after)) {
    (before, after)
  } else {
    ("", tag[..])
  }

  namespace = @namespace_of(prefix, at)
  if @open.last() is some(parent) { @elements[parent].children.push(@elements.size) }
  @open.push(@elements.size)
  @elements.push(Element { namespace, name, tag, at, attributes })
  if @input.eat("/>") { @close_element() } else if not @input.eat(">") { @stop("expected > or />") }
}

fn Reader.close_element(edit self) {
  proved require not @open.is_empty()

  closed = @open.pop() else panic("an element is open")
  for name, _ in @elements[closed].attributes {
    if declared_prefix(name) is some(prefix) { _ = @namespaces[prefix].pop() }
  }
}

// Reads what follows the </ at `at`.
fn Reader.read_end_tag(edit self, at: Position) {
  claim if succeeds { @input.remaining() <= (old @input).remaining() }

  tag = @read_name("an element's name after </")
  @input.skip_while(white_space)
  if not @input.eat(">") { @stop("expected >") }
  innermost = @open.last() else fail Malformed { at, message: "</{tag}> has no start tag" }
  element = @elements[innermost]
  if element.tag != tag {
    fail Malformed { at, message: "</{tag}> doesn't match <{element.tag}> at {element.at}" }
  }

  @close_element()
}

fn Reader.add_text(edit self, text: Str, at: Position) {
  if @open.last() is some(innermost) {
    @elements[innermost].text.add(text)
  } else {
    @findings.error(at, "there's text outside the root element")
  }
}

// Reads what follows the <?xml at `at`.
fn Reader.read_declaration(edit self, at: Position) {
  claim if succeeds { @input.remaining() <= (old @input).remaining() }

  if at != (Position {}) {
    @findings.error(at, "the XML declaration has to begin the file")
  }

  // These only look like attributes, and XML allows no reference in them.
  attributes = @read_attributes(as_written: true)
  if not @input.eat("?>") { @stop("expected ?>") }
  if attributes.get("version")?.value != "1.0" {
    @findings.error(at, "the XML declaration has to say version=\"1.0\"")
  }

  if attributes.keys() != declaration_attributes.filter(name => attributes.has(name)) {
    @findings.error(at, "the XML declaration takes only version, encoding and standalone, in order")
  }

  if attributes.get("standalone") is some(standalone) and standalone.value is not "yes" | "no" {
    @findings.error(standalone.at, "standalone has to be yes or no in the XML declaration")
  }

  declared = attributes.get("encoding") else return
  actual = @encoding.label
  if not declared.value.equals_no_case_ascii(actual) {
    @findings.error(
      declared.at,
      "the encoding is declared as \"{declared.value}\", but the file is read as {actual}: EPUB allows UTF-8, or UTF-16 with a byte order mark",
    )
  }
}

// Reads what follows the <? at `at`.
fn Reader.read_instruction(edit self, at: Position) {
  claim if succeeds { @input.remaining() <= (old @input).remaining() }

  name = @read_name("a name after <?")
  if name == "xml" { return @read_declaration(at) }
  if name.equals_no_case_ascii("xml") {
    @findings.error(at, "the XML declaration begins with <?xml, in lower case")
  }

  rest = @read_through("?>", at, "this processing instruction")
  if rest.get(0) is some(first) and not white_space.has(first) {
    @findings.error(at, "a space is missing after <?{name}")
  }
}

// Skips one piece of the DOCTYPE at `at`: white space, a part whose ] and > close nothing, or else
// a character. Returns whether it was white space, a comment or a processing instruction.
fn Reader.skip_doctype_piece(edit self, at: Position) -> Bool {
  claim if succeeds { @input.remaining() < (old @input).remaining() }

  if not @input.eat_while(white_space).is_empty() { return true }
  here = @position()
  if @input.eat("<!--") {
    return is_comment(@read_through("-->", here, "this comment"))
  }

  if @input.eat("<?") {
    return is_instruction(@read_through("?>", at, "this DOCTYPE"))
  }

  match @input.next() {
    none => fail Malformed { at, message: "this DOCTYPE is never closed" }
    some('"') => _ = @read_through("\"", here, "this quote")
    some('\'') => _ = @read_through("'", here, "this quote")
    some('<') => if @input.eat("![") { _ = @read_through("]]>", at, "this DOCTYPE") }
    some(_) => {}
  }

  false
}

// Skips what follows a [ in the DOCTYPE at `at`, through its ]. Returns whether there was anything
// but white space, comments and processing instructions.
fn Reader.skip_brackets(edit self, at: Position) -> Bool {
  claim if succeeds { @input.remaining() <= (old @input).remaining() }

  var has_declarations = false
  while not @input.eat("]") {
    decreases @input.remaining()

    if not @skip_doctype_piece(at) { has_declarations = true }
  }

  has_declarations
}

// Reads what follows the <!DOCTYPE at `at`. Declarations could change what the document says, and
// aren't read, so they're refused.
fn Reader.read_doctype(edit self, at: Position) {
  claim if succeeds { @input.remaining() <= (old @input).remaining() }

  is_repeated = replace(edit @has_doctype, true)
  is_late = not @elements.is_empty()
  if is_late {
    @findings.error(at, "a DOCTYPE has to come before the root element")
  }

  is_spaced = not @input.eat_while(white_space).is_empty()
  has_name = is_name(@input.eat_until_one_of(doctype_name_ends))
  @input.skip_while(white_space)
  is_external = @input.eat("SYSTEM") or @input.eat("PUBLIC")
  if is_external {
    @findings.error(at, "EPUB doesn't allow this file's DOCTYPE to name an external DTD")
  }

  var has_declarations = @input.eat("[") and @skip_brackets(at), has_junk = false
  @input.skip_while(white_space)
  while not @input.eat(">") {
    decreases @input.remaining()

    has_junk = true
    if not @input.eat("[") {
      _ = @skip_doctype_piece(at)
    } else if @skip_brackets(at) {
      has_declarations = true
    }
  }

  if is_late or is_external { return }
  if is_repeated {
    @findings.error(at, "a file can have only one DOCTYPE")
  } else if has_declarations {
    @findings.error(at, "a DOCTYPE's declarations aren't read, so remove them")
  } else if has_junk or not (is_spaced and has_name) {
    @findings.error(at, "this DOCTYPE is malformed")
  }
}

// Reads one tag, comment, reference or run of text.
fn Reader.read_piece(edit self) {
  claim if succeeds and not (old @input).is_at_end() {
    @input.remaining() < (old @input).remaining()
  }

  at = @position()
  if @input.eat("<!--") {
    if not is_comment(@read_through("-->", at, "this comment")) {
      @findings.error(at, "a comment can't contain --")
    }
  } else if @input.eat("<![CDATA[") {
    @add_text(@read_through("]]>", at, "this CDATA section"), at)
  } else if @input.eat("<!DOCTYPE") {
    @read_doctype(at)
  } else if @input.eat("<?") {
    @read_instruction(at)
  } else if @input.eat("</") {
    @read_end_tag(at)
  } else if @input.eat("<") {
    @read_start_tag(at)
  } else if @input.eat("&") {
    @add_text(@read_reference(at), at)
  } else if @open.is_empty() and @input.peek_byte() is some(byte) and white_space.has(byte) {
    @input.skip_while(white_space)
  } else {
    text: Text = @input.eat_until_one_of(text_ends)
    if text.contains("]]>") { @findings.error(at, "]]> has to be written as ]]&gt;") }
    @add_text(text, at)
  }
}

fn Reader.read_document(edit self) {
  while not @input.is_at_end() {
    decreases @input.remaining()

    @read_piece()
  }

  if @open.last() is some(innermost) {
    element = @elements[innermost]
    fail Malformed { at: element.at, message: "<{element.tag}> is never closed" }
  }

  if @elements.is_empty() { @stop("there's no root element") }
}

// Returns none, having reported why, if the file's structure can't be made out.
pub fn parse(file: [u8], edit findings: Findings) -> Document? {
  claim result is not none or not findings.has_no_errors()

  decoded = encoding.decode(file, edit findings)
  var reader = Reader {
    input: scan.new(decoded.text),
    encoding: decoded.encoding,
    findings: replace(edit findings, Findings()),
  }

  var is_complete = true
  reader.read_document() catch malformed {
    reader.findings.error(
      malformed.at,
      "{malformed.message}, so this file can't be checked further",
    )
    is_complete = false
  }

  findings = take reader.findings
  if is_complete { Document { elements: take reader.elements } } else { none }
}
