// Builds the files that tests check.
import ./checker
import ./report { FileReport }

// Checks a package document in a book that has every file but those with "gone" in their names,
// which are missing, and those with "awaited", which are pending.
pub fn checked(source: Str) -> FileReport {
  checker.check_package("EPUB/package.opf", source, path => if path.contains("gone") {
    :missing
  } else if path.contains("awaited") {
    :pending
  } else {
    none
  })
}

pub fn faults(source: Str) -> List<Text> { checked(source).findings.lines() }

pub fn rootfile(path: Str) -> Text {
  "<rootfile full-path='{path}' media-type='application/oebps-package+xml'/>"
}

// The rootfiles begin on line 2.
pub fn container_of(rootfiles: [Text], after_rootfiles: Str = "") -> Text {
  """
    <container version="1.0" xmlns="urn:oasis:names:tc:opendocument:xmlns:container"><rootfiles>
    {rootfiles.join("\n")}
    </rootfiles>{after_rootfiles}</container>
    """
}

// A package document with no faults, if nav.xhtml is beside it. Its ids are uid, title and nav.
//
// The added metadata begins at 3:1. If each addition is one line, the manifest's is at 5:1, the
// spine's at 7:1, and what comes after the spine, such as a guide or a collection, at 8:9. The
// root's added attributes, such as a prefix, begin at 1:10.
pub fn package_with(
  metadata: Str = "",
  manifest: Str = "",
  spine: Str = "",
  after_spine: Str = "",
  root_attributes: Str = "",
  spine_attributes: Str = "",
) -> Text {
  root_tag = with_attributes("package", root_attributes)
  spine_tag = with_attributes("spine", spine_attributes)
  """
    <{root_tag} xmlns="http://www.idpf.org/2007/opf" version="3.0" unique-identifier="uid">
    <metadata xmlns:dc="http://purl.org/dc/elements/1.1/">{least_metadata}
    {metadata}
    </metadata><manifest>{nav_item}
    {manifest}
    </manifest><{spine_tag}><itemref idref="nav"/>
    {spine}
    </spine>{after_spine}</package>
    """
}

fn with_attributes(name: Str, attributes: Str) -> Text {
  if attributes.is_empty() { name } else { "{name} {attributes}" }
}

pub const least_metadata: Text = `<dc:identifier id="uid">urn:isbn:9780000000002</dc:identifier>`
  + `<dc:title id="title">Tides</dc:title><dc:language>en</dc:language>`
  + `<meta property="dcterms:modified">2024-02-29T12:00:00Z</meta>`

pub const nav_item =
  `<item id="nav" href="nav.xhtml" media-type="application/xhtml+xml" properties="nav"/>`

// The item's href is its id. Its `fallback`, if it has one, is at column 7.
pub fn item(id: Str, media_type: Str, fallback: Str = "") -> Text {
  link: Text = if fallback.is_empty() { "" } else { "fallback='{fallback}' " }
  "<item {link}id='{id}' href='{id}' media-type='{media_type}'/>"
}

// An XHTML item, whose `href` is at column 7.
pub fn chapter(id: Str, href: Str) -> Text {
  "<item href='{href}' id='{id}' media-type='application/xhtml+xml'/>"
}
