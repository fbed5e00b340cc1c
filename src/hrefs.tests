import ./samples { checked, faults, package_with }

test "a link's file has to exist, unless it's remote" {
  source = package_with(metadata: """
    <link href="../onix.xml" rel="record" media-type="application/xml"/>
    <link href="https://example.org/gone" rel="dcterms:conformsTo"/>
    <link href="gone.xml" rel="record" media-type="application/xml"/>
    <link href="#nobody" rel="record" media-type="application/xml"/>
    <link rel="record"/>
    """)
  expect faults(source) == [
    "5:7: error: the file EPUB/gone.xml doesn't exist",
    `6:7: error: href "#nobody" names no element`,
    "7:1: error: <link> needs a value for href",
  ]
  expect checked(source).links.of_kind(:other).has("link record -> onix.xml")
}

test "a guide leads to files in the manifest" {
  guide = """
    <guide><reference href="nav.xhtml#toc" type="toc"/>
    <reference href="cover.xhtml" type="cover"/></guide>
    """
  source = package_with(after_spine: guide)
  expect faults(source) == [`9:12: error: href "cover.xhtml" names no file in the manifest`]
  expect checked(source).links.of_kind(:other).has("guide toc -> EPUB/nav.xhtml")
}

// A URL is drawn as a scheme, some slashes and the rest. A browser would mend too few slashes or
// too many, but the URL isn't valid.
table Scheme | text: Str | is_drive: Bool | is_web: Bool {
  drive      | "C"       | true           | false
  low_drive  | "d"       | true           | false
  http       | "http"    | false          | true
  https      | "HTTPS"   | false          | true
  ftp        | "ftp"     | false          | false
  urn        | "urn"     | false          | false
}

table Rest  | text: Str             | begins_with_name: Bool {
  nothing   | ""                    | false
  query     | "?a"                  | false
  port_only | ":80/a"               | false
  user_only | "ann@/a"              | false
  name      | "example.org"         | true
  path      | "example.org/a.mp3"   | true
  whole     | "ann@[::1]:80/a//b?c" | true
}

test "an href leaves the book only for a host, or a link's for a name such as a URN" {
  (scheme, slashes, rest) = (each(Scheme.all), each(0..=3), each(Rest.all))
  href = "{scheme.text}:{"/".repeat(slashes)}{rest.text}"
  is_on_host = not scheme.is_drive and slashes == 2 and rest.begins_with_name
  is_name = not scheme.is_drive and not scheme.is_web

  item = "<item id='a' href='{href}' media-type='audio/mpeg'/>"
  expect checked(package_with(manifest: item)).findings.count(:error)
    == if is_on_host { 0 } else { 1 }
  expect checked(package_with(metadata: "<link href='{href}'/>")).findings.count(:error)
    == if is_on_host or is_name { 0 } else { 1 }
}

test "an odd fragment doesn't fail a sound link, or hide a missing file" {
  source = package_with(metadata: """
    <link href="https://example.org/report#caf%E9" rel="a11y:certifierReport"/>
    <link href="gone.xml#caf%E9" rel="record"/>
    """)
  expect faults(source) == ["4:7: error: the file EPUB/gone.xml doesn't exist"]
}
