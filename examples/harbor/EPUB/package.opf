<?xml version="1.0" encoding="UTF-8"?>
<package xmlns="http://www.idpf.org/2007/opf" version="3.0" unique-identifier="isbn">
  <metadata xmlns:dc="http://purl.org/dc/elements/1.1/">
    <dc:identifier id="isbn">urn:isbn:9780000000019</dc:identifier>
    <dc:title>Harbor</dc:title>
    <dc:language>en</dc:language>
    <meta property="dcterms:modified">2024-02-29T12:00:00Z</meta>
  </metadata>
  <manifest>
    <item id="nav" href="nav.xhtml" media-type="application/xhtml+xml" properties="nav"/>
    <item id="cover" href="cover.jpg" media-type="image/jpeg" properties="cover-image"/>
    <item id="gulls" href="audio/gulls.mp3" media-type="audio/mpeg"/>
  </manifest>
  <spine>
    <itemref idref="nav"/>
  </spine>
</package>
