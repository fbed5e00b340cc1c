import ./samples { faults, package_with }

fn meta(setting: Str, value: Str, refines: Str = "") -> Text {
  "<meta {refines} property='rendition:{setting}'>{value}</meta>"
}

test "each setting takes just its own values" {
  (setting, choices) = each(
    ("layout", "reflowable or pre-paginated"),
    ("orientation", "auto or landscape or portrait"),
    ("spread", "auto or both or landscape or none or portrait"),
    ("flow", "auto or paginated or scrolled-continuous or scrolled-doc"),
  )
  values = "reflowable pre-paginated auto landscape portrait both none paginated"
    + " scrolled-continuous scrolled-doc Auto scrolled prepaginated"
  for value in values.words() {
    found = faults(package_with(metadata: meta(setting, "\n {value}\t")))
    if choices.words().has(value) {
      expect found == []
    } else {
      expect found == ["3:1: error: rendition:{setting} is \"{value}\", but has to be {choices}"]
    }
  }
}

test "a blank setting only has no value, and still counts as given" {
  metas = [meta("flow", each("", " ", "&#160;")), meta("flow", "auto"), meta("flow", "")]
  expect faults(package_with(metadata: metas.join("\n"))) == [
    "3:1: error: <meta> has no value",
    "4:1: error: rendition:flow is already given at 3:1",
    "5:1: error: <meta> has no value",
    "5:1: error: rendition:flow is already given at 3:1",
  ]
}

test "a setting can't have even a broken refines, and with one it isn't a repeat" {
  metas = [meta("flow", "auto"), meta("flow", "auto", "refines='#x'")]
  expect faults(package_with(metadata: metas.join("\n"))) == [
    "4:1: error: rendition:flow can't refine anything",
    `4:7: error: refines "#x" names no element`,
  ]
}

test "each metadata has its own settings, however deep in it they are" {
  flow = meta("flow", "auto")
  collections = """
    <collection><metadata>
    {flow}</metadata><collection><metadata>
    {flow}
    {flow}</metadata></collection></collection>
    """
  source = package_with(metadata: "<meta name='a' content='b'>{flow}</meta>{flow}")
  expect faults(source.replace("</spine>", "</spine>{collections}")) == [
    "3:{35 + flow.size}: error: rendition:flow is already given at 3:28",
    "11:1: error: rendition:flow is already given at 10:1",
  ]
}

test "only a meta gives a setting" {
  other = "<meta xmlns='urn:a' property='rendition:flow' >x</meta>"
  expect faults(package_with(metadata: other + meta("flow", "auto"))) == []
}

test "a book whose settings refine, repeat and have wrong values" {
  source = """
    <package xmlns="http://www.idpf.org/2007/opf" version="3.0" unique-identifier="uid">
    <metadata xmlns:dc="http://purl.org/dc/elements/1.1/">
    <dc:identifier id="uid">1</dc:identifier>
    <dc:title id="t">T</dc:title>
    <dc:language>en</dc:language>
    <meta property="dcterms:modified">2024-01-01T00:00:00Z</meta>
    <meta refines="#nav" property="rendition:layout">fixed</meta>
    <meta property="rendition:layout">reflowable</meta>
    <meta property="rendition:layout"> prepaginated </meta>
    <meta property="rendition:orientation">Landscape</meta>
    <meta property="rendition:flow"> </meta>
    </metadata>
    <manifest>
    <item id="nav" href="nav.xhtml" media-type="application/xhtml+xml" properties="nav"/>
    </manifest>
    <spine>
    <itemref idref="nav"/>
    </spine>
    <collection role="preview">
    <metadata>
    <meta property="rendition:layout">pre-paginated</meta>
    <meta property="rendition:spread">two</meta>
    </metadata>
    <link href="nav.xhtml"/>
    </collection>
    </package>
    """
  expect faults(source) == [
    `7:1: error: rendition:layout can't refine anything`,
    `7:1: error: rendition:layout is "fixed", but has to be reflowable or pre-paginated`,
    `9:1: error: rendition:layout is already given at 8:1`,
    `9:1: error: rendition:layout is "prepaginated", but has to be reflowable or pre-paginated`,
    `10:1: error: rendition:orientation is "Landscape", but has to be auto or landscape or portrait`,
    `11:1: error: <meta> has no value`,
    `22:1: error: rendition:spread is "two", but has to be auto or both or landscape or none or portrait`,
  ]
}
