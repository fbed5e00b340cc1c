import ./samples { faults, package_with }

fn item_faults(items: [Str]) -> List<Text> { faults(package_with(manifest: items.join("\n"))) }

test "an item needs an id, an href and a media type, and nothing unknown" {
  expect item_faults(["<item href='' fallbak='nav'/>", "<item id='a' href='a' media-type='png'/>"])
    == [
      "5:1: error: <item> needs a value for id",
      "5:1: error: <item> needs a value for media-type",
      "5:7: error: <item> needs a value for href",
      "5:15: error: <item> has no attribute called fallbak",
      `6:23: error: media-type "png" isn't of the form type/subtype`,
    ]
}

test "an href names one whole file that's in the book, and that no other item names" {
  hrefs = [
    "gone.css", "../../a.css", "a.css#b", "a b.css", "./a%20b.css", "package.opf", "../mimetype",
    "../META-INF/a",
  ]
  items =
    List.filled_by(hrefs.size, at => "<item href='{hrefs[at]}' id='i{at}' media-type='text/css'/>")
  expect faults(package_with(manifest: items.join("\n"))) == [
    "5:7: error: the file EPUB/gone.css doesn't exist",
    `6:7: error: href "../../a.css" leads out of the book's folder`,
    `7:7: error: href "a.css#b" has a fragment, but an item is a whole file`,
    `8:7: error: href "a b.css" has a space, which a URL has to write as %20`,
    "9:1: error: EPUB/a b.css is already listed at 8:1",
    "10:7: error: the manifest can't list EPUB/package.opf, which is part of the packaging",
    "11:7: error: the manifest can't list mimetype, which is part of the packaging",
    "12:7: error: the manifest can't list META-INF/a, which is part of the packaging",
  ]
}

test "only audio, video and fonts can always be remote" {
  expect item_faults([
    "<item href='https://example.org/a' id='a' media-type='Audio/MP4; codecs=aac'/>",
    "<item href='https://example.org/b' id='b' media-type='application/font-woff'/>",
    "<item href='https://example.org/c' id='c' media-type='image/png'/>",
  ])
    == [
      "7:7: error: https://example.org/c is remote, which is only for audio, video, fonts and what scripts fetch, and no item is marked scripted",
    ]
}

const remote_map = `<item id="map" href="https://example.org/map.jpg" media-type="image/jpeg"/>`
const is_remote = "is remote, which is only for audio, video, fonts and what scripts fetch"

test "a remote image is an error in a book that has no script to fetch it" {
  song = `<item id="song" href="https://example.org/song.mp3" media-type="audio/mpeg"/>`
  expect item_faults([remote_map, song])
    == ["5:16: error: https://example.org/map.jpg {is_remote}, and no item is marked scripted"]
}

test "a scripted item makes that a warning, even if its own file is missing" {
  quiz = `<item id="quiz" href="gone.xhtml" media-type="application/xhtml+xml" properties="remote-resources scripted"/>`
  expect item_faults([remote_map, quiz]) == [
    "5:16: warning: https://example.org/map.jpg {is_remote}",
    "6:17: error: the file EPUB/gone.xhtml doesn't exist",
  ]
}

// Some lines that a manifest can have. Each @ stands for a name of the line's own.
table Entry     | source: Str                                    | needs_script: Bool                | is_scripted: Bool {
  image         | "<item href='https://a.test/@' id='@' media-type='image/png'/>" | true             | false
  style         | "<item href='https://a.test/@' id='@' media-type='text/css'/>" | true              | false
  untyped       | "<item href='https://a.test/@' id='@'/>"       | true                              | false
  remote_script | "<item href='https://a.test/@' id='@' properties='scripted'/>" | true              | true
  audio         | "<item href='https://a.test/@' id='@' media-type='audio/mpeg'/>" | false           | false
  video         | "<item href='https://a.test/@' id='@' media-type='video/mp4'/>" | false            | false
  font          | "<item href='https://a.test/@' id='@' media-type='font/woff2'/>" | false           | false
  script        | "<item href='@' id='@' media-type='image/svg+xml' properties='scripted'/>" | false | true
  bare_script   | "<item properties=' svg&#9;scripted mathml'/>" | false                             | true
  near_miss     | "<item href='@' id='@' properties='unscripted Scripted a:scripted'/>" | false      | false
  script_file   | "<item href='scripted' id='scripted' media-type='text/javascript'/>" | false       | false
  not_an_item   | "<itemref properties='scripted'/>"             | false                             | false
}

test "what only a script could fetch is an error, or a warning if any item is scripted" (
  entries: List<Entry>,
) {
  var items = List<Text>(), expected = List<Text>()
  for index, entry in entries {
    items.push(entry.source.replace("@", "i{index}"))
    if not entry.needs_script { continue }
    url = "https://a.test/i{index}"
    expected.push(
      if entries.any(other => other.is_scripted) {
        "{index + 5}:7: warning: {url} {is_remote}"
      } else {
        "{index + 5}:7: error: {url} {is_remote}, and no item is marked scripted"
      }
    )
  }

  found = faults(package_with(manifest: items.join("\n")))
  expect found.filter(line => line.contains(is_remote)) == expected
}

test "a file on the author's disk, or a URL with no host, isn't a remote resource" {
  expect item_faults([
    "<item href='C:/Users/ann/cover.jpg' id='a' media-type='image/jpeg'/>",
    "<item href='https:/example.org/b.mp3' id='b' media-type='audio/mpeg'/>",
    "<item href='track:1.mp3' id='c' media-type='audio/mpeg'/>",
  ])
    == [
      `5:7: error: href "C:/Users/ann/cover.jpg" begins with a drive letter, but has to be relative`,
      `6:7: error: href "https:/example.org/b.mp3" needs // and a host after its scheme`,
      `7:7: error: href "track:1.mp3" names neither a file in the book nor a host`,
    ]
}

test "a pending file's warning stands where its error would, among the href's other faults" {
  (name, finding) = each(
    ("gone", "error: the file META-INF/gone a doesn't exist"),
    ("awaited", "warning: the file META-INF/awaited a is pending"),
  )
  items = """
    <item href='../META-INF/{name} a#top' id='a' media-type='text/css'/>
    <item href='../META-INF/{name}%20a' id='b' media-type='text/css'/>
    """
  packaging = "error: the manifest can't list META-INF/{name} a, which is part of the packaging"
  expect faults(package_with(manifest: items)) == [
    "5:7: error: href \"../META-INF/{name} a#top\" has a space, which a URL has to write as %20",
    "5:7: error: href \"../META-INF/{name} a#top\" has a fragment, but an item is a whole file",
    "5:7: {packaging}",
    "5:7: {finding}",
    "6:1: error: META-INF/{name} a is already listed at 5:1",
    "6:7: {packaging}",
    "6:7: {finding}",
  ]
}

test "a book whose items each have a fault of another kind" {
  items = """
    <item id="i0" href="../../a.css" media-type="text/css"/>
    <item id="i1" href="/b.css" media-type="text/css"/>
    <item id="i2" href="c\\d.css" media-type="text/css"/>
    <item id="i3" href="e.css?v=1" media-type="text/css"/>
    <item id="i4" href="f g.css#top" media-type="text/css"/>
    <item id="i5" href="./f%20g.css" media-type="text/css"/>
    <item id="i6" href="../META-INF/container.xml" media-type="text/css"/>
    <item id="i7" href="track:1.mp3" media-type="text/css"/>
    <item id="j" href="j.png" media-type="png" fallbak="nav"/>
    """
  source = package_with(manifest: items)
  expect faults(source) == [
    `5:15: error: href "../../a.css" leads out of the book's folder`,
    `6:15: error: href "/b.css" begins with /, but has to be relative`,
    `7:15: error: href "c\d.css" has a backslash, where a URL needs /`,
    `8:15: error: href "e.css?v=1" has a query, which a file in the book can't take`,
    `9:15: error: href "f g.css#top" has a space, which a URL has to write as %20`,
    `9:15: error: href "f g.css#top" has a fragment, but an item is a whole file`,
    "10:1: error: EPUB/f g.css is already listed at 9:1",
    "11:15: error: the manifest can't list META-INF/container.xml, which is part of the packaging",
    `12:15: error: href "track:1.mp3" names neither a file in the book nor a host`,
    `13:27: error: media-type "png" isn't of the form type/subtype`,
    "13:44: error: <item> has no attribute called fallbak",
  ]
}
