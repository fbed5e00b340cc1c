import ./samples { checked, faults, package_with }

test "a link's file has to exist, unless it's remote" {
  source = package_with(metadata: """
    <link href="../onix.xml" rel="record" media-type="application/xml"/>
    <link href="https://example.org/gone" rel="dcterms:conformsTo"/>
    <link href="gone.xml" rel="record" media-type="application/xml"/>
    <link href="#nobody" rel="record" media-type="application/xml"/>
    <link rel="record"/>
    """)
  expect faults(source) == [
    "5:7: error: the file EPUB/gone.xml doesn't exist",
    `6:7: error: href "#nobody" names no element`,
    "7:1: error: <link> needs a value for href",
  ]
  expect checked(source).links.of_kind(:other).has("link record -> onix.xml")
}

test "a guide leads to files in the manifest" {
  guide = """
    <guide><reference href="nav.xhtml#toc" type="toc"/>
    <reference href="cover.xhtml" type="cover"/></guide></package>
    """
  source = package_with().replace("</package>", guide)
  expect faults(source) == [`9:12: error: href "cover.xhtml" names no file in the manifest`]
  expect checked(source).links.of_kind(:other).has("guide toc -> EPUB/nav.xhtml")
}
