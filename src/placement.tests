// Puts text in each place of a package and a container that can't hold any.
import ./container
import ./samples { container_of, faults, package_with, rootfile }

// Returns the messages about a sound file that has `text` directly in an element called `name`.
fn messages_about(text: Str, name: Str) -> List<Text> {
  package = package_with(
    metadata: "<link href='r.xml'></link>",
    manifest: "<item id='a' href='a' media-type='image/svg+xml'></item>",
    spine: "<itemref idref='a'></itemref>",
    after_spine: "<guide><reference href='a'></reference></guide><collection role='a'></collection>",
  )
  listing = container_of([rootfile("a.opf").replace("/>", "></rootfile>")])
  end = "</{name}>"
  var findings = Findings()
  _ = container.rootfiles(listing.replace(end, text + end), edit findings)
  lines = findings.lines() + faults(package.replace(end, text + end))
  lines.map(line => "{line.cut_text(": error: ").1 else line}")
}

const places: List<Text> = [
  "container", "rootfiles", "rootfile", "package", "metadata", "link", "manifest", "item", "spine",
  "itemref", "guide", "reference", "collection",
]

test "white space may stand between entries, however it's written" {
  expect messages_about(" \t\r\n&#32;&#9;&#10;&#13;<![CDATA[ ]]><!--\u{a0}-->", each(places)) == []
}

test "text that can be seen is quoted, with any that can't" {
  name = each(places)
  expect messages_about("\u{a0}x\n y", name) == ["<{name}> can't hold text, but has \"\u{a0}x y\""]
}

test "each character that looks blank is refused in each place, however it's written" {
  blanks = List
    .filled_by(0x10000, code => u32(code))
    .filter_map(code => Char.of(code))
    .filter(c => c > ' ' and "{c}".is_blank())
  expect blanks.size == 24
  name = each(places)
  for c in blanks {
    message = "<{name}> can't hold text, but has U+{Int(c).hex(4).upper_ascii()}"
    for written in ["{c}", "&#13;&#{Int(c)};\u{a0}", "<![CDATA[\t{c}]]>"] {
      expect messages_about(written, name) == [message]
    }
  }
}

test "a form feed isn't white space in XML" {
  expect messages_about("\u{c}", "spine")
    == ["<spine> can't hold text, but has U+000C", "XML forbids the character U+000C"]
}
