// The manifest's items, and whether their files are there.
import ./attributes
import ./book { Absence }
import ./findings { Findings, excerpt }
import ./opf { Package }
import ./urls { Place }
import ./xml { Attribute, Element }

pub data Item {
  element: Size,
  id: Text,          // empty if it has none
  media_type: Text,  // in lower case, without parameters
  place: Place?,     // none if it has no usable href
  is_in_book: Bool,  // its file was opened
}

// The maps give the first item that has each id and each place.
pub data Manifest { items: List<Item>, by_id: Map<Text, Size>, by_place: Map<Place, Size> }

pub const xhtml = "application/xhtml+xml"
pub const svg = "image/svg+xml"

pub fn Item.is_content_document(self) -> Bool { @media_type == xhtml or @media_type == svg }

const token_chars = ascii_set_where(
  c => c is 'a'..='z' | '0'..='9' | '!' | '#' | '$' | '&' | '-' | '^' | '_' | '.' | '+'
)

fn is_token(text: Str) -> Bool {
  not text.is_empty() and text.skip(0, token_chars) == text.size
}

fn read_media_type(element: Element, edit findings: Findings) -> Text {
  declared = attributes.required(element, "media-type", edit findings) else return ""
  essence = declared.value.cut(';').0.trim().lower_ascii()
  if not (essence.cut('/') is (kind, some(subtype)) and is_token(kind) and is_token(subtype)) {
    findings.error(declared.at, "media-type \"{declared.value}\" isn't of the form type/subtype")
  }

  essence
}

// Audio, video and fonts can always be remote. Other data can only if a script fetches it.
fn can_be_remote(media_type: Str) -> Bool {
  media_type.cut('/').0 is "audio" | "video" | "font"
    or media_type is "application/font-sfnt" | "application/font-woff"
      | "application/vnd.ms-opentype"
}

fn read_item(
  package: Package,
  index: Size,
  absence_of: fn(Str) -> Absence?,
  edit findings: Findings,
) -> Item {
  element = package.element(index)
  attributes.allow_only(
    element,
    ["id", "href", "media-type", "fallback", "media-overlay", "properties"],
    edit findings,
  )
  id = attributes.required(element, "id", edit findings)?.value else ""
  media_type = read_media_type(element, edit findings)
  var item = Item { element: index, id, media_type, place: none, is_in_book: false }
  href = attributes.required(element, "href", edit findings) else return item
  target = attributes.resolve_url(package.path, "href", href, edit findings) else return item
  if target.fragment is not none {
    findings.error(href.at, "href \"{href.value}\" has a fragment, but an item is a whole file")
  }

  match target.place {
    :local(path) => {
      if path == package.path or path == "mimetype" or path.starts_with("META-INF/") {
        findings.error(href.at, "the manifest can't list {path}, which is part of the packaging")
      }

      if absence_of(path) is some(absence) {
        findings.error(href.at, "the file {path} {absence}")
      } else {
        item.is_in_book = true
      }
    }
    :remote(url) => if not can_be_remote(media_type) {
      findings.warning(
        href.at,
        "{url} is remote, which is only for audio, video, fonts and what scripts fetch",
      )
    }
  }

  item.place = target.place
  item
}

// `absence_of` says why a path isn't a readable file in the book, or returns none if it is one.
pub fn read(
  package: Package,
  absence_of: fn(Str) -> Absence?,
  edit findings: Findings,
) -> Manifest {
  claim findings.keeps(old findings)

  var items = List<Item>(), by_id = Map<Text, Size>(), by_place = Map<Place, Size>()
  for index in package.entries("manifest", "item", edit findings) {
    item = read_item(package, index, absence_of, edit findings)
    if not item.id.is_empty() and not by_id.has(item.id) { by_id[item.id] = items.size }
    if item.place is some(place) {
      if by_place.get(place) is some(first) {
        first_at = package.element(items[first].element).at
        findings.error(package.element(index).at, "{place} is already listed at {first_at}")
      } else {
        by_place[place] = items.size
      }
    }

    items.push(item)
  }

  Manifest { items, by_id, by_place }
}

// Returns the item that the attribute `name` refers to, or reports that there's none.
pub fn Manifest.find(
  self,
  package: Package,
  name: Str,
  reference: Attribute,
  edit findings: Findings,
) -> Size? {
  if @by_id.get(reference.value) is some(item) { return item }
  var message = "{name} \"{reference.value}\" names no manifest item"
  if package.ids.get(reference.value) is some(other) {
    element = package.element(other)
    message.add(": that's the id of the <{excerpt(element.tag)}> at {element.at}")
  }

  findings.error(reference.at, message)
  none
}

pub fn Item.label(self) -> Text {
  id: Str = if @id.is_empty() { "(no id)" } else { @id }
  media_type = excerpt(@media_type)
  place = @place else return "{id} ({media_type}, no file)"
  note = if place is :local(_) and not @is_in_book { ", unavailable" } else { "" }
  "{id} ({media_type}, {excerpt(place.address())}{note})"
}

// Describes what `find` returned for `reference`.
pub fn Manifest.label_of(self, found: Size?, reference: Attribute) -> Text {
  if found is some(item) { @items[item].label() } else { "{reference.value} (no such item)" }
}
