Reading order in EPUB/package.opf
  1. nav -> EPUB/nav.xhtml
  2. one -> unreadable
  3. data -> EPUB/chart.svg (by fallback)
  4. notes (not linear) -> unreadable

Fallbacks in EPUB/package.opf
  data (text/csv, EPUB/tides.csv) -> chart (image/svg+xml, EPUB/chart.svg)
  notes (text/plain, EPUB/notes.txt) -> draft (text/markdown, EPUB/notes.md)
  draft (text/markdown, EPUB/notes.md) -> notes (text/plain, EPUB/notes.txt)

Refinements in EPUB/package.opf
  role "aut" -> #author (dc:creator "Ann Lee")
  role "edt" -> #editor (not found)

Other links in EPUB/package.opf
  unique-identifier -> isbn (urn:isbn:9780000000002)
  nav -> nav (application/xhtml+xml, EPUB/nav.xhtml)

EPUB/package.opf:9:11: error: refines "#editor" names no element
EPUB/package.opf:14:20: error: the file EPUB/Chapter1.xhtml doesn't exist, though EPUB/chapter1.xhtml does, and names have to match exactly
EPUB/package.opf:17:5: error: fallback cycle: notes (17:5) -> draft (18:5) -> notes
EPUB/package.opf:22:5: error: spine entry "one" is unreadable: its file isn't in the book, and it has no fallback
EPUB/package.opf:24:5: error: spine entry "notes" is unreadable: it isn't XHTML or SVG, and no fallback along its chain is an existing XHTML or SVG document
Failed: 5 errors, 0 warnings
