// Reads XML with namespaces, and keeps the position of every element and attribute.
//
// It reads on past any mistake that leaves the nesting clear, such as a bare ampersand. It doesn't
// recurse or expand declared entities, so a hostile file can't exhaust the stack or the memory.
part of xml

type Reader {
  cursor: Cursor,
  encoding: encoding.Encoding,
  elements: List<Element> = [],
  open: List<Size> = [],  // the elements whose end tags are still to come
  namespaces: Map<Text, List<Frozen<Text>>> = Map(),  // each prefix's bindings, the innermost last
  has_doctype: Bool = false,
}
  claim has_every_child(@elements)
  claim every index in @open { index < @elements.size }
  claim every element in @elements { has_every_prefix(@namespaces, element.attributes) }

spec fn has_every_prefix(
  namespaces: Map<Text, List<Frozen<Text>>>,
  attributes: Map<Text, Attribute>,
) -> Bool {
  every name, _ in attributes {
    if declared_prefix(name) is some(prefix) { namespaces.has(prefix) }
  }
}

const text_ends = ascii_set("<&")

// Returns the prefix that an attribute declares, which is empty for the default namespace.
fn declared_prefix(attribute: Str) -> Str? {
  if attribute == "xmlns" { "" } else { attribute.strip_prefix("xmlns:") }
}

fn Reader.namespace_of(edit self, prefix: Str, at: Position) -> Frozen<Text> {
  if @namespaces.get(prefix) is some(bindings) and bindings.last() is some(bound) { return bound }
  if prefix == "xml" { return Frozen.of("http://www.w3.org/XML/1998/namespace") }
  if prefix is not "" | "xmlns" {
    @cursor.findings.error(at, "the prefix {prefix}: isn't declared")
  }

  Frozen.of("")
}

// Reads what follows the < at `at`.
fn Reader.read_start_tag(edit self, at: Position) {
  claim if succeeds { @cursor.remaining() <= (old @cursor).remaining() }

  tag = @cursor.read_name("an element's name after <")
  if @open.is_empty() and not @elements.is_empty() {
    fail Malformed { at, message: "<{tag}> comes after the end of the root element" }
  }

  attributes = @cursor.read_attributes(Cursor.read_value)
  for name, attribute in attributes {
    prefix = declared_prefix(name) else continue
    if attribute.value.is_empty() and not prefix.is_empty() {
      @cursor.findings.error(attribute.at, "{name} needs a namespace")
    }

    @namespaces.get_or_insert(prefix, []).push(Frozen.of(attribute.value))
  }

  for name, attribute in attributes {
    if name.cut(':') is (prefix, some(_)) { _ = @namespace_of(prefix, attribute.at) }
  }

  (prefix, name) = if tag.cut(':') is (before, some(after)) {
    (before, after)
  } else {
    ("", tag[..])
  }

  namespace = @namespace_of(prefix, at)
  prove has_every_prefix(@namespaces, attributes)
  if @open.last() is some(parent) { @elements[parent].children.push(@elements.size) }
  @open.push(@elements.size)
  @elements.push(Element { namespace, name, tag, at, attributes })
  if @cursor.eat("/>") {
    @close_element()
  } else if not @cursor.eat(">") {
    @cursor.stop("expected > or />")
  }
}

fn Reader.close_element(edit self) {
  proved require not @open.is_empty()

  closed = @open.pop() else panic("an element is open")
  for name, _ in @elements[closed].attributes {
    if declared_prefix(name) is some(prefix) { _ = @namespaces[prefix].pop() }
  }
}

// Reads what follows the </ at `at`.
fn Reader.read_end_tag(edit self, at: Position) {
  claim if succeeds { @cursor.remaining() <= (old @cursor).remaining() }

  tag = @cursor.read_name("an element's name after </")
  @cursor.skip_white_space()
  if not @cursor.eat(">") { @cursor.stop("expected >") }
  innermost = @open.last() else fail Malformed { at, message: "</{tag}> has no start tag" }
  element = @elements[innermost]
  if element.tag != tag {
    fail Malformed { at, message: "</{tag}> doesn't match <{element.tag}> at {element.at}" }
  }

  @close_element()
}

fn Reader.add_text(edit self, text: Str, at: Position) {
  if @open.last() is some(innermost) {
    @elements[innermost].text.add(text)
  } else {
    @cursor.findings.error(at, "there's text outside the root element")
  }
}

// Reads what follows the <? at `at`.
fn Reader.read_instruction(edit self, at: Position) {
  claim if succeeds { @cursor.remaining() <= (old @cursor).remaining() }

  name = @cursor.read_name("a name after <?")
  if name == "xml" { return declaration.read(edit @cursor, at, @encoding) }
  if name.equals_no_case_ascii("xml") {
    @cursor.findings.error(at, "the XML declaration begins with <?xml, in lower case")
  }

  rest = @cursor.read_through("?>", at, "this processing instruction")
  if rest.get(0) is some(first) and not white_space.has(first) {
    @cursor.findings.error(at, "a space is missing after <?{name}")
  }
}

// Reads what follows the <!DOCTYPE at `at`.
fn Reader.read_doctype(edit self, at: Position) {
  claim if succeeds { @cursor.remaining() <= (old @cursor).remaining() }

  place: doctype.Place = if not @elements.is_empty() {
    :late
  } else if @has_doctype {
    :repeated
  } else {
    :first
  }

  @has_doctype = true
  doctype.read(edit @cursor, at, place)
}

// Reads one tag, comment, reference or run of text.
fn Reader.read_piece(edit self) {
  claim if succeeds and not (old @cursor.input).is_at_end() {
    @cursor.remaining() < (old @cursor).remaining()
  }

  at = @cursor.position()
  if @cursor.eat("<!--") {
    if not is_comment(@cursor.read_through("-->", at, "this comment")) {
      @cursor.findings.error(at, "a comment can't contain --")
    }
  } else if @cursor.eat("<![CDATA[") {
    @add_text(@cursor.read_through("]]>", at, "this CDATA section"), at)
  } else if @cursor.eat("<!DOCTYPE") {
    @read_doctype(at)
  } else if @cursor.eat("<?") {
    @read_instruction(at)
  } else if @cursor.eat("</") {
    @read_end_tag(at)
  } else if @cursor.eat("<") {
    @read_start_tag(at)
  } else if @cursor.eat("&") {
    @add_text(@cursor.read_reference(at), at)
  } else if @open.is_empty() and @cursor.input.peek_byte() is some(byte) and white_space.has(byte) {
    @cursor.skip_white_space()
  } else {
    text: Text = @cursor.input.eat_until_one_of(text_ends)
    if text.contains("]]>") {
      @cursor.findings.error(at, "]]> has to be written as ]]&gt;")
    }

    @add_text(text, at)
  }
}

fn Reader.read_document(edit self) {
  while not @cursor.input.is_at_end() {
    decreases @cursor.remaining()

    @read_piece()
  }

  if @open.last() is some(innermost) {
    element = @elements[innermost]
    fail Malformed { at: element.at, message: "<{element.tag}> is never closed" }
  }

  if @elements.is_empty() { @cursor.stop("there's no root element") }
}

// Returns none, having reported why, if the file's structure can't be made out.
pub fn parse(file: [u8], edit findings: Findings) -> Document? {
  claim result is not none or not findings.has_no_errors()

  decoded = encoding.decode(file, edit findings)
  var reader = Reader {
    cursor: Cursor(decoded.text, replace(edit findings, Findings())),
    encoding: decoded.encoding,
  }

  var is_complete = true
  reader.read_document() catch malformed {
    reader.cursor.findings.error(
      malformed.at,
      "{malformed.message}, so this file can't be checked further",
    )
    is_complete = false
  }

  findings = take reader.cursor.findings
  if is_complete { Document { elements: take reader.elements } } else { none }
}
