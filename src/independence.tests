// Rule 4: no fault hides another. Each line of one package document is either sound or has a fault
// of its own, and the report has to list just the faulty lines' findings, whichever they are.
import random
import ./samples { faults, item, package_with }

// A line of the document has a choice, written [sound|faulty]. Below it is the faulty form's
// finding, from its column on. LINE stands for the line's own number.
const catalog = """
  <?xml version='[1.0|1.1]'?>
    1: error: the XML declaration has to say version="1.0"
  <package version='[3.0|2.0]' xmlns='http://www.idpf.org/2007/opf'
    10: error: version is "2.0", but EPUB 3.3 needs "3.0"
  prefix='ex: urn:ex[| more:]'
    1: error: prefix has to be pairs such as "ex: https://example.org/"
  unique-identifier='[uid|x]' xmlns:dc='http://purl.org/dc/elements/1.1/'>
    1: error: unique-identifier "x" names no <dc:identifier> in the metadata
  <metadata><dc:identifier id='uid'>1</dc:identifier>[<dc:language>en</dc:language>|]
    1: error: the metadata has no <dc:language>
  <dc:title>[Tides|]</dc:title>
    1: error: <dc:title> has no value
  <meta property='dcterms:modified'>2024[-02-29T12:00:00Z|]</meta>
    1: error: dcterms:modified is "2024", but has to be a time such as 2024-02-29T12:00:00Z
  <dc:rights>[Some|<i>Some</i>]</dc:rights>
    1: error: <dc:rights> can hold only text, but has <i>
  <dc:creator>Tom [&amp;|&] Jo</dc:creator>
    17: error: a & has to be written as &amp;
  <dc:source>[a|\u{1}]</dc:source>
    12: error: XML forbids the character U+0001
  <dc:type id='a'>t</dc:type><dc:type id='[b|a]'>t</dc:type>
    37: error: id "a" is already used at LINE:1
  <meta refines='#[uid|x]' property='file-as'>v</meta>
    7: error: refines "#x" names no element
  <meta refines='[|/]nav' property='file-as'>v</meta>
    7: error: refines "/nav" begins with /, but has to be relative
  <meta refines='#[uid|m]' id='m' property='file-as'>v</meta>
    1: error: refinement cycle: m (LINE:1) -> m
  <link refines='[nav|x]' href='r.xml'/>
    7: error: refines "x" names no file in the manifest
  <link refines='#[uid|l]' id='l' href='r.xml'/>
    1: error: refinement cycle: l (LINE:1) -> l
  <link href='[|../../]r.xml'/>
    7: error: href "../../r.xml" leads out of the book's folder
  <link href='[r|gone].xml'/>
    7: error: the file EPUB/gone.xml doesn't exist
  <link href='[r|awaited].xml'/>
    7: warning: the file EPUB/awaited.xml is pending
  <link href='#[uid|x]'/>
    7: error: href "#x" names no element
  <meta property='[ex|xe]:a'>v</meta>
    7: error: "xe:a" has an undeclared prefix
  <meta property='file[-|_]as'>v</meta>
    7: error: "file_as" isn't a property of <meta>
  <link rel='[ex|xe]:a' href='r.xml'/>
    7: error: "xe:a" has an undeclared prefix
  <meta [|refines='#uid' ]property='rendition:flow'>auto</meta>
    1: error: rendition:flow can't refine anything
  <meta property='rendition:spread'>none</meta>[|<meta property='rendition:spread'>none</meta>]
    46: error: rendition:spread is already given at LINE:1
  <meta property='rendition:layout'>[reflowable|fixed]</meta>
    1: error: rendition:layout is "fixed", but has to be reflowable or pre-paginated
  <meta refines='#uid' property='[identifier|title]-type'>v</meta>
    1: error: title-type has to refine dc:title
  <meta content='[cover|x]' name='cover'/></metadata>
    7: warning: cover "x" names no manifest item
  <manifest><item id='nav' href='nav' media-type='application/xhtml+xml'[ properties='nav'|]/>
    1: error: no item has the property nav, which marks the navigation document
  <item id='cover' href='cover' media-type='[image/png|text/css]' properties='cover-image'/>
    1: error: the cover-image has to be an image
  <[item|itme] id='c' href='c' media-type='text/css'/>
    1: error: <itme> doesn't belong in <manifest>
  <item href='[|../../]d' id='d' media-type='text/css'/>
    7: error: href "../../d" leads out of the book's folder
  <item href='[e|gone]' id='e' media-type='text/css'/>
    7: error: the file EPUB/gone doesn't exist
  <item href='[q|awaited]' id='q' media-type='text/css'/>
    7: warning: the file EPUB/awaited is pending
  <item [id='f' |]href='f' media-type='text/css'/>
    1: error: <item> needs a value for id
  <item fallback='[nav|x]' id='g' href='g' media-type='text/css'/>
    7: error: fallback "x" names no manifest item
  <item fallback='[nav|h]' id='h' href='h' media-type='text/css'/>
    1: error: fallback cycle: h (LINE:1) -> h
  <item media-overlay='[smil|x]' id='i' href='i' media-type='application/xhtml+xml'/>
    7: error: media-overlay "x" names no manifest item
  <item id='smil' href='[smil|nav]' media-type='application/smil+xml'/>
    1: error: EPUB/nav is already listed at 29:11
  <item [xml:|]lang='en' id='ncx' href='ncx' media-type='application/x-dtbncx+xml'/>
    7: error: <item> has no attribute called lang
  <item href='j[|#top]' id='j' media-type='image/svg+xml'/>
    7: error: href "j#top" has a fragment, but an item is a whole file
  <item href='k[%20| ]k' id='k' media-type='image/svg+xml'/>
    7: error: href "k k" has a space, which a URL has to write as %20
  <item id='o' href='o' media-type='image/svg+xml'>[|<item/>]</item>
    50: error: <item> has to be directly inside the package's <manifest>
  <item properties='[svg|SVG]' id='p' href='p' media-type='image/svg+xml'/>
    7: error: "SVG" isn't a property of <item>
  <item href='[|https://example.org/]n' id='n' media-type='image/png' fallback='nav'/></manifest>
    7: error: https://example.org/n is remote, which is only for audio, video, fonts and what scripts fetch, and no item is marked scripted
  <spine toc='[ncx|x]'><itemref idref='nav'/>
    8: error: toc "x" names no manifest item
  <itemref idref='[i|x]'/>
    10: error: idref "x" names no manifest item
  <itemref idref='[j|e]'/>
    1: error: spine entry "e" is unreadable: it isn't XHTML or SVG, and it has no fallback
  <itemref[ idref='k'|]/>
    1: error: <itemref> needs a value for idref
  <itemref idref='o'>[|<itemref idref='x'/>]</itemref>
    20: error: <itemref> has to be directly inside the package's <spine>
  <itemref properties='page-spread-left page-spread-[left|right]' idref='p'/>
    10: error: "page-spread-right" conflicts with "page-spread-left"
  <itemref linear='[no|x]' idref='n'/></spine>
    10: error: linear is "x", but has to be yes or no
  <guide><reference[ href='nav'|]/>
    8: error: <reference> needs a value for href
  <reference href='[nav|a//b]'/>
    12: error: href "a//b" has an empty name in its path
  <reference href='[nav|x]'/></guide>
    12: error: href "x" names no file in the manifest
  <[bindings|extras]/></package>
    1: error: <extras> doesn't belong in <package>
  """

data Line { sound: Text, faulty: Text, finding: Text }

fn read_line(written: Str, finding: Str) -> Line {
  (start, some(rest)) = written.cut('[') else panic("each line has a choice")
  (choice, some(end)) = rest.cut(']') else panic("each choice is closed")
  (sound, some(faulty)) = choice.cut('|') else panic("each choice has two forms")
  Line { sound: "{start}{sound}{end}", faulty: "{start}{faulty}{end}", finding: finding.trim() }
}

const lines: List<Line> = catalog.lines().chunks(2).map(pair => read_line(pair[0], pair[1]))

fn expect_just_the_faults_of(is_faulty: fn(Int) -> Bool) {
  var source = "", expected = List<Text>()
  for index, line in lines {
    number = "{index + 1}"
    if is_faulty(index) {
      source.add("{line.faulty}\n")
      expected.push("{number}:{line.finding.replace("LINE", number)}")
    } else {
      source.add("{line.sound}\n")
    }
  }

  expect faults(source) == expected
}

test "the sound lines make a faultless package" { expect_just_the_faults_of(_ => false) }

test "no tag can lose its < unnoticed" {
  source = lines.map(line => line.sound).join("\n")
  for at, byte in source.bytes {
    if byte == '<' { expect faults(source[..at] + source[at + 1..]) != [] }
  }
}

test "each fault is reported alone, and beside each other one" {
  for first in 0..lines.size {
    for second in first..lines.size {
      expect_just_the_faults_of(index => index == first or index == second)
    }
  }
}

test "all the faults are reported at once" { expect_just_the_faults_of(_ => true) }

test "any mix of the faults is reported" (seed: u64) {
  var rng = random.new(seed)
  is_faulty = lines.map(_ => rng.below(2) == 1)
  expect_just_the_faults_of(index => is_faulty[index])
}

test "a section that's missing hides no fault in the others" {
  section = each("metadata", "manifest", "spine")
  source = package_with(
    metadata: "<link href='gone' refines='#l' id='l'/>",
    manifest: item("a", "text/css", "a"),
    spine: "<itemref idref='x'/>",
  )
  found = faults(source.replace("<{section}", "<other").replace("</{section}", "</other"))
  expect found.has("1:1: error: the package has no <{section}>")
  expect found.has("3:1: error: refinement cycle: l (3:1) -> l")
  expect found.has("3:7: error: the file EPUB/gone doesn't exist")
  expect found.has("5:1: error: fallback cycle: a (5:1) -> a") == (section != "manifest")
  expect found.has(`7:10: error: idref "x" names no manifest item`) == (section != "spine")
}

test "at one position, the errors about names, settings and subjects come last" {
  guide = """
    <guide>
    <meta id='a' refines='#a' property='title-type'/>
    <meta id='b' refines='#b' property='rendition:flow'/>
    <meta id='c'property='x'>v</meta></guide>
    """
  expect faults(package_with(after_spine: guide)) == [
    "9:1: error: <meta> has no value",
    "9:1: error: refinement cycle: a (9:1) -> a",
    "9:1: error: <meta> doesn't belong in <guide>",
    "9:1: error: title-type has to refine dc:title",
    "10:1: error: <meta> has no value",
    "10:1: error: refinement cycle: b (10:1) -> b",
    "10:1: error: <meta> doesn't belong in <guide>",
    "10:1: error: rendition:flow can't refine anything",
    "11:1: error: <meta> doesn't belong in <guide>",
    "11:13: error: a space is missing before the attribute property",
    `11:13: error: "x" isn't a property of <meta>`,
  ]
}
