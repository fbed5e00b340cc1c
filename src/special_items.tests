import ./samples { checked, faults, item, package_with }

test "one XHTML item is the navigation document" {
  expect faults(package_with().replace(`properties="nav"`, `properties="navigation"`)) == [
    "4:12: error: no item has the property nav, which marks the navigation document",
    `4:89: error: "navigation" isn't a property of <item>`,
  ]
  expect faults(
    package_with(
      manifest: "<item id='a' href='a' media-type='image/svg+xml' properties='scripted nav'/>"
    )
  )
    == [
      "5:1: error: the item at 4:22 already has the property nav",
      "5:1: error: the navigation document has to be XHTML, and in the book",
    ]
}

test "at most one image is the cover, and EPUB 2's broken cover is only a warning" {
  covers = """
    <item id='a' href='a' media-type='image/png' properties='cover-image'/>
    <item id='b' href='b' media-type='text/css' properties='cover-image'/>
    """
  expect faults(
    package_with(
      metadata: "<meta content='a.png' name='cover'/><meta content='a' name='cover'/>",
      manifest: covers,
    )
  )
    == [
      `3:7: warning: cover "a.png" names no manifest item`,
      "6:1: error: the item at 5:1 already has the property cover-image",
      "6:1: error: the cover-image has to be an image",
    ]
}

test "a content document's overlay is a SMIL item" {
  items = """
    {item("smil", "application/smil+xml")}
    <item media-overlay='smil' id='a' href='a' media-type='{xhtml}'/>
    <item media-overlay='nav' id='b' href='b' media-type='{xhtml}'/>
    <item media-overlay='lost' id='c' href='c' media-type='image/png'/>
    """
  source = package_with(manifest: items)
  expect faults(source) == [
    `7:7: error: media-overlay "nav" has to name an item of type application/smil+xml`,
    `8:7: error: media-overlay "lost" names no manifest item`,
    "8:7: error: only an XHTML or SVG document can have a media-overlay",
  ]
  expect checked(source).links
    .of_kind(:other)
    .has("media-overlay of a -> smil (application/smil+xml, EPUB/smil)")
}

test "the spine's toc is an NCX item" {
  ncx = item("ncx", "application/x-dtbncx+xml")
  expect faults(package_with(manifest: ncx, spine_attributes: "toc='ncx'")) == []
  expect faults(package_with(manifest: ncx, spine_attributes: "toc='nav'"))
    == [`6:19: error: toc "nav" has to name an item of type application/x-dtbncx+xml`]
}
