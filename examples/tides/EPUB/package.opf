<?xml version="1.0" encoding="UTF-8"?>
<package xmlns="http://www.idpf.org/2007/opf" version="3.0" unique-identifier="isbn">
  <metadata xmlns:dc="http://purl.org/dc/elements/1.1/">
    <dc:identifier id="isbn">urn:isbn:9780000000002</dc:identifier>
    <dc:title>Tides &amp; Currents</dc:title>
    <dc:language>en</dc:language>
    <dc:creator id="author">Ann Lee</dc:creator>
    <meta refines="#author" property="role" scheme="marc:relators">aut</meta>
    <meta refines="#editor" property="role" scheme="marc:relators">edt</meta>
    <meta property="dcterms:modified">2024-02-29T12:00:00Z</meta>
  </metadata>
  <manifest>
    <item id="nav" href="nav.xhtml" media-type="application/xhtml+xml" properties="nav"/>
    <item id="one" href="Chapter1.xhtml" media-type="application/xhtml+xml"/>
    <item id="data" href="tides.csv" media-type="text/csv" fallback="chart"/>
    <item id="chart" href="chart.svg" media-type="image/svg+xml"/>
    <item id="notes" href="notes.txt" media-type="text/plain" fallback="draft"/>
    <item id="draft" href="notes.md" media-type="text/markdown" fallback="notes"/>
  </manifest>
  <spine>
    <itemref idref="nav"/>
    <itemref idref="one"/>
    <itemref idref="data"/>
    <itemref idref="notes" linear="no"/>
  </spine>
</package>
