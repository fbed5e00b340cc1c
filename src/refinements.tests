import ./samples { checked, faults, package_with }

// Its `refines` is at column 7.
fn meta(id: Str, refines: Str) -> Text {
  "<meta refines='{refines}' id='{id}' property='file-as'>{id}</meta>"
}

test "a refinement is shown with the element or file that it refines" {
  source = package_with(metadata: """
    <meta refines="#role" property="alternate-script">auteur</meta>
    <meta refines="#ann" property="role" id="role">aut</meta>
    <dc:creator id="ann"> Ann
      Lee </dc:creator>
    <link refines="#nav" rel="record" href="https://example.org/r"/>
    {meta("a", "./nav.xhtml#toc")}
    {meta("b", "#long")}<dc:description id="long">{"é".repeat(61)}</dc:description>
    """)
  expect faults(source) == []
  expect checked(source).links.of_kind(:refinement) == [
    `alternate-script "auteur" -> #role (role "aut")`,
    `role "aut" -> #ann (dc:creator "Ann Lee")`,
    `link "https://example.org/r" -> #nav (item "nav.xhtml")`,
    `file-as "a" -> ./nav.xhtml#toc (EPUB/nav.xhtml)`,
    "file-as \"b\" -> #long (dc:description \"{"é".repeat(60)}…\")",
  ]
}

test "a broken refinement is located" {
  entries = [
    meta("a", "#nobody"),
    meta("b", "title"),
    meta("c", "other.opf#a"),
    meta("d", ""),
    "<dc:creator refines='#a'>Ann</dc:creator>",
  ]
  source = package_with(metadata: entries.join("\n"))
  expect faults(source) == [
    `3:7: error: refines "#nobody" names no element`,
    `4:7: error: refines "title" names no file in the manifest: to name the element, write "#title"`,
    `5:7: error: refines "other.opf#a" names no file in the manifest`,
    `6:7: error: refines "" is empty`,
    "7:13: error: only a <meta> or a <link> can refine something",
  ]
  expect checked(source).links.of_kind(:refinement)[0] == `file-as "a" -> #nobody (not found)`
}

test "a cycle is found however its references are spelled" {
  entries = [
    meta("tail", "#a"),
    meta("a", "package.opf#b"),
    meta("b", "../EPUB/package.opf#%61"),
    meta("own", "#own"),
  ]
  expect faults(package_with(metadata: entries.join("\n"))) == [
    "4:1: error: refinement cycle: a (4:1) -> b (5:1) -> a",
    "6:1: error: refinement cycle: own (6:1) -> own",
  ]
}

test "a cycle is found through a link, and through an element that may not refine" {
  entries = [
    meta("a", "#b"),
    "<link refines='#a' id='b' rel='record' href='record.xml'/>",
    "<link refines='#own' id='own' rel='record' href='record.xml'/>",
    meta("c", "#ann"),
    "<dc:creator refines='#c' id='ann'>Ann</dc:creator>",
  ]
  expect faults(package_with(metadata: entries.join("\n"))) == [
    "3:1: error: refinement cycle: a (3:1) -> b (4:1) -> a",
    "5:1: error: refinement cycle: own (5:1) -> own",
    "6:1: error: refinement cycle: c (6:1) -> ann (7:1) -> c",
    "7:13: error: only a <meta> or a <link> can refine something",
  ]
}

test "with two of an id, a cycle goes through the first, and spaces around an id don't count" {
  expect faults(package_with(metadata: "{meta(" a ", " #a ")}\n{meta("a", "#title")}"))
    == ["3:1: error: refinement cycle: a (3:1) -> a", `4:24: error: id "a" is already used at 3:1`]
}

test "a cycle is found in a collection's metadata" {
  collection = "<collection role='index'><metadata>\n{meta("a", "#a")}</metadata></collection>"
  expect faults(package_with(after_spine: collection))
    == ["9:1: error: refinement cycle: a (9:1) -> a"]
}
