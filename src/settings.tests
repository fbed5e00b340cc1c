import ./samples { faults, item, package_with }

fn meta(setting: Str, value: Str, refines: Str = "") -> Text {
  "<meta {refines} property='rendition:{setting}'>{value}</meta>"
}

test "each setting takes just its own values" {
  (setting, choices) = each(
    ("layout", "reflowable or pre-paginated"),
    ("orientation", "auto or landscape or portrait"),
    ("spread", "auto or both or landscape or none or portrait"),
    ("flow", "auto or paginated or scrolled-continuous or scrolled-doc"),
  )
  values = "reflowable pre-paginated auto landscape portrait both none paginated"
    + " scrolled-continuous scrolled-doc Auto scrolled prepaginated"
  for value in values.words() {
    found = faults(package_with(metadata: meta(setting, "\n {value}\t")))
    if choices.words().has(value) {
      expect found == []
    } else {
      expect found == ["3:1: error: rendition:{setting} is \"{value}\", but has to be {choices}"]
    }
  }
}

test "a blank setting only has no value, and still counts as given" {
  metas = [meta("flow", each("", " ", "&#160;")), meta("flow", "auto"), meta("flow", "")]
  expect faults(package_with(metadata: metas.join("\n"))) == [
    "3:1: error: <meta> has no value",
    "4:1: error: rendition:flow is already given at 3:1",
    "5:1: error: <meta> has no value",
    "5:1: error: rendition:flow is already given at 3:1",
  ]
}

test "a setting can't have even a broken refines, and with one it isn't a repeat" {
  metas = [meta("flow", "auto"), meta("flow", "auto", "refines='#x'")]
  expect faults(package_with(metadata: metas.join("\n"))) == [
    "4:1: error: rendition:flow can't refine anything",
    `4:7: error: refines "#x" names no element`,
  ]
}

test "each metadata has its own settings, however deep in it they are" {
  flow = meta("flow", "auto")
  collections = """
    <collection><metadata>
    {flow}</metadata><collection><metadata>
    {flow}
    {flow}</metadata></collection></collection>
    """
  metas = "<meta name='a' content='b'>{flow}</meta>{flow}"
  expect faults(package_with(metadata: metas, after_spine: collections)) == [
    "3:{35 + flow.size}: error: rendition:flow is already given at 3:28",
    "11:1: error: rendition:flow is already given at 10:1",
  ]
}

test "only a meta gives a setting" {
  other = "<meta xmlns='urn:a' property='rendition:flow' >x</meta>"
  expect faults(package_with(metadata: other + meta("flow", "auto"))) == []
}

test "a book whose settings refine, repeat and have wrong values" {
  entries = """
    <meta refines="#nav" property="rendition:layout">fixed</meta>
    <meta property="rendition:layout">reflowable</meta>
    <meta property="rendition:layout"> prepaginated </meta>
    <meta property="rendition:orientation">Landscape</meta>
    <meta property="rendition:flow"> </meta>
    """
  collection = """
    <collection role="preview">
    <metadata>
    <meta property="rendition:layout">pre-paginated</meta>
    <meta property="rendition:spread">two</meta>
    </metadata>
    <link href="nav.xhtml"/>
    </collection>
    """
  source = package_with(metadata: entries, after_spine: collection)
  expect faults(source) == [
    `3:1: error: rendition:layout can't refine anything`,
    `3:1: error: rendition:layout is "fixed", but has to be reflowable or pre-paginated`,
    `5:1: error: rendition:layout is already given at 4:1`,
    `5:1: error: rendition:layout is "prepaginated", but has to be reflowable or pre-paginated`,
    `6:1: error: rendition:orientation is "Landscape", but has to be auto or landscape or portrait`,
    `7:1: error: <meta> has no value`,
    `15:1: error: rendition:spread is "two", but has to be auto or both or landscape or none or portrait`,
  ]
}

// The words that an itemref is drawn from. One that gives no value has no topic.
table Word    | text: Str                            | topic: Str    | value: Str      | error: Str {
  left        | "page-spread-left"                   | "side"        | "left"          | ""
  also_left   | "rendition:page-spread-left"         | "side"        | "left"          | ""
  right       | "page-spread-right"                  | "side"        | "right"         | ""
  also_right  | "rendition:page-spread-right"        | "side"        | "right"         | ""
  center      | "rendition:page-spread-center"       | "side"        | "center"        | ""
  reflowable  | "rendition:layout-reflowable"        | "layout"      | "reflowable"    | ""
  paged       | "rendition:layout-pre-paginated"     | "layout"      | "pre-paginated" | ""
  upright     | "rendition:orientation-portrait"     | "orientation" | "portrait"      | ""
  any_way     | "rendition:orientation-auto"         | "orientation" | "auto"          | ""
  any_spread  | "rendition:spread-auto"              | "spread"      | "auto"          | ""
  no_spread   | "rendition:spread-none"              | "spread"      | "none"          | ""
  scrolled    | "rendition:flow-scrolled-doc"        | "flow"        | "doc"           | ""
  continuous  | "rendition:flow-scrolled-continuous" | "flow"        | "continuous"    | ""
  aligned     | "rendition:align-x-center"           | ""            | ""              | ""
  foreign     | "schema:page-spread-right"           | ""            | ""              | ""
  fixed       | "rendition:layout-fixed"             | ""            | ""              | "isn't a property of <itemref>"
  bare_center | "page-spread-center"                 | ""            | ""              | "isn't a property of <itemref>"
  undeclared  | "a:page-spread-right"                | ""            | ""              | "has an undeclared prefix"
}

fn expect_the_models_errors(words: [Word]) {
  var expected = List<Text>()
  for at, word in words {
    if word.error != "" { expected.push("7:10: error: \"{word.text}\" {word.error}") }
    if words[..at].first_where(each => each.topic == word.topic and each.value != word.value)
        is some(earlier) {
      expected.push("7:10: error: \"{word.text}\" conflicts with \"{earlier.text}\"")
    }
  }

  // Neither the book's settings nor another itemref's words count.
  source = package_with(
    metadata: meta("layout", "reflowable") + meta("spread", "both"),
    manifest: item("a", "image/svg+xml"),
    spine: "<itemref properties='{words.map(word => "{word.text}").join(" ")}' idref='a'/>",
  )
  expect faults(source.replace(`idref="nav"`, `idref="nav" properties="page-spread-left"`))
    == expected
}

test "a word conflicts with the first earlier one that gave another value" (words: List<Word>) {
  expect_the_models_errors(words)
}

test "any two words conflict just if they differ on one topic" {
  for first in Word.all {
    for second in Word.all { expect_the_models_errors([first, second]) }
  }
}

test "a word that's repeated keeps its first place" {
  expect_the_models_errors([:left, :right, :left, :center, :center, :also_left])
}

test "an item's words don't conflict" {
  source = package_with(
    manifest: "<item properties='page-spread-left page-spread-right' id='a' href='a' media-type='a/b'/>"
  )
  expect faults(source) == [
    `5:7: error: "page-spread-left" isn't a property of <item>`,
    `5:7: error: "page-spread-right" isn't a property of <item>`,
  ]
}

test "a book whose itemrefs conflict with themselves" {
  itemrefs = """
    <itemref idref="a" properties="page-spread-left rendition:spread-none rendition:page-spread-center wide rendition:page-spread-left rendition:spread-none"/>
    <itemref idref="gone" properties="rendition:layout-reflowable rendition:orientation-portrait rendition:layout-pre-paginated"/>
    """
  source = package_with(manifest: item("a", "application/xhtml+xml"), spine: itemrefs)
  expect faults(source) == [
    `7:20: error: "rendition:page-spread-center" conflicts with "page-spread-left"`,
    `7:20: error: "wide" isn't a property of <itemref>`,
    `7:20: error: "rendition:page-spread-left" conflicts with "rendition:page-spread-center"`,
    `8:10: error: idref "gone" names no manifest item`,
    `8:23: error: "rendition:layout-pre-paginated" conflicts with "rendition:layout-reflowable"`,
  ]
}
