// The manifest's items, and whether their files are there.
import ./absence { Absence, absence_is_reported, look_up }
import ./attributes
import ./findings { Findings, Position, excerpt }
import ./opf { Package }
import ./urls { Place }
import ./xml { Attribute, Element }

pub data Item {
  element: Size,
  id: Text,          // empty if it has none
  media_type: Text,  // in lower case, without parameters
  place: Place?,     // none if it has no usable href
  is_in_book: Bool,  // its file was opened
}

// What a reference to an item means: the first one that has the id.
pub spec fn item_named(items: [Item], id: Str) -> Int? {
  if id.is_empty() { none } else { items.find_where(item => item.id == id) }
}

// The maps give the first item that has each id and each place.
pub type Manifest {
  pub readonly items: List<Item>,
  pub readonly by_id: Map<Text, Size>,
  pub readonly by_place: Map<Place, Size>,
}
  claim every id: Text { @by_id.get(id) == item_named(@items, id) }
  claim every place: Place {
    @by_place.get(place) == @items.find_where(item => item.place == place)
  }

pub spec fn Manifest.lists(self, place: Place) -> Bool {
  any item in @items { item.place == place }
}

// The item says what its element's attributes do, and only a local file can be in the book.
pub spec fn Item.is_of(self, package: Package) -> Bool {
  package.document.elements.get(@element) is some(element)
    and @id == (element.attribute("id")?.value else "")
    and @media_type == essence_of(element.attribute("media-type")?.value else "")
    and @place == href_place(package, element)
    and (if @is_in_book { @place is some(:local(_)) })
}

spec fn href_place(package: Package, element: Element) -> Place? {
  href = try element.attribute("href")
  if href.value.is_empty() { none } else { attributes.target_of(package.path, href)?.place }
}

// There's an item for each <item> in the package's manifest, in order, and for nothing else.
pub spec fn Manifest.is_of(self, package: Package) -> Bool {
  @items.map(item => item.element) == package.listed("manifest", "item")
    and every item in @items { item.is_of(package) }
}

// Whether a local file counts as in the book is what the disk answered for its path.
pub spec fn Item.was_looked_up(self) -> Bool {
  if @place is some(:local(path)) {
    if @is_in_book { look_up(path) returned none } else { look_up(path) returned some(_) }
  }
}

// Some <item> in the manifest is marked scripted, whatever else is wrong with it.
spec fn lists_a_script(package: Package) -> Bool {
  any index in package.listed("manifest", "item") {
    package.document.elements.get(index) is some(element)
      and element.attribute("properties") is some(properties)
      and properties.value.word_list().has("scripted")
  }
}

// An href is an error unless its file is in the book, is pending, or is remote and something could
// fetch it.
pub spec fn Item.has_href_checked(self, package: Package, findings: Findings) -> Bool {
  if package.document.elements.get(@element) is some(element)
      and element.attribute("href") is some(href) {
    if @place is some(:local(path)) {
      @is_in_book or absence_is_reported(path, href.at, findings)
    } else {
      (@place is some(:remote(_)) and (can_be_remote(@media_type) or lists_a_script(package)))
        or findings.has_error(href.at)
    }
  }
}

pub const xhtml = "application/xhtml+xml"
pub const svg = "image/svg+xml"

pub fn Item.is_content_document(self) -> Bool { @media_type == xhtml or @media_type == svg }

const token_chars = ascii_set_where(
  c => c is 'a'..='z' | '0'..='9' | '!' | '#' | '$' | '&' | '-' | '^' | '_' | '.' | '+'
)

fn is_token(text: Str) -> Bool {
  not text.is_empty() and text.skip(0, token_chars) == text.size
}

fn essence_of(media_type: Str) -> Text { media_type.cut(';').0.trim().lower_ascii() }

fn read_media_type(element: Element, edit findings: Findings) -> Text {
  declared = attributes.required(element, "media-type", edit findings) else return ""
  essence = essence_of(declared.value)
  if not (essence.cut('/') is (kind, some(subtype)) and is_token(kind) and is_token(subtype)) {
    findings.error(declared.at, "media-type \"{declared.value}\" isn't of the form type/subtype")
  }

  essence
}

// Audio, video and fonts can always be remote. Other data can only if a script fetches it.
fn can_be_remote(media_type: Str) -> Bool {
  media_type.cut('/').0 is "audio" | "video" | "font"
    or media_type is "application/font-sfnt" | "application/font-woff"
      | "application/vnd.ms-opentype"
}

fn has_scripted_item(package: Package) -> Bool {
  claim never panics
  claim result == lists_a_script(package)

  package.children_of("manifest").any(index => {
    element = package.element(index)
    element.is_named(opf.namespace, "item") and attributes.has_property(element, "scripted")
  })
}

fn read_place(package: Package, href: Attribute, edit findings: Findings) -> Place? {
  claim result == attributes.target_of(package.path, href)?.place
  claim findings.keeps(old findings) and (result is not none or findings.has_error(href.at))

  target = try attributes.resolve_url(package.path, "href", href, edit findings)
  if target.fragment is not none {
    findings.error(href.at, "href \"{href.value}\" has a fragment, but an item is a whole file")
  }

  target.place
}

fn check_packaging(package: Package, path: Str, at: Position, edit findings: Findings) {
  claim findings.keeps(old findings)

  if path == package.path or path == "mimetype" or path.starts_with("META-INF/") {
    findings.error(at, "the manifest can't list {path}, which is part of the packaging")
  }
}

// Returns whether the book has the file, and reports it otherwise.
fn check_presence(
  path: Str,
  at: Position,
  absence_of: fn(Str) -> Absence?,
  edit findings: Findings,
) -> Bool {
  absence = look_up(path, absence_of) else return true
  absence.report(path, at, edit findings)
  false
}

fn check_remote(
  url: Str,
  href: Attribute,
  media_type: Str,
  has_script: Bool,
  edit findings: Findings,
) {
  claim findings.keeps(old findings)
  claim can_be_remote(media_type) or has_script or findings.has_error(href.at)

  if not urls.has_host(url) {
    findings.error(href.at, "href \"{href.value}\" names neither a file in the book nor a host")
  } else if not can_be_remote(media_type) {
    message = "{url} is remote, which is only for audio, video, fonts and what scripts fetch"
    if has_script {
      findings.warning(href.at, message)
    } else {
      findings.error(href.at, "{message}, and no item is marked scripted")
    }
  }
}

fn read_item(
  package: Package,
  index: Size,
  has_script: Bool,
  absence_of: fn(Str) -> Absence?,
  edit findings: Findings,
) -> Item {
  proved require index < package.document.elements.size
  proved require has_script == lists_a_script(package)
  claim result.element == index and result.is_of(package)
  claim result.was_looked_up()
  claim findings.keeps(old findings) and result.has_href_checked(package, findings)

  // Rule 10: all that's reported of a file is the book's answer for this href, once.
  claim Absence.report.calls.size <= 1
  claim before Absence.report(absence, path, at, _) {
    element = package.document.elements[index]
    look_up(path) returned some(absence)
      and element.attribute("href")?.at == at
      and href_place(package, element) is some(:local(named))
      and named == path
  }

  element = package.element(index)
  attributes.allow_only(
    element,
    ["id", "href", "media-type", "fallback", "media-overlay", "properties"],
    edit findings,
  )
  id = attributes.required(element, "id", edit findings)?.value else ""
  media_type = read_media_type(element, edit findings)
  var item = Item { element: index, id, media_type, place: none, is_in_book: false }
  href = attributes.required(element, "href", edit findings) else return item
  place = read_place(package, href, edit findings) else return item
  match place {
    :local(path) => {
      check_packaging(package, path, href.at, edit findings)
      item.is_in_book = check_presence(path, href.at, absence_of, edit findings)
    }
    :remote(url) => check_remote(url, href, media_type, has_script, edit findings)
  }

  item.place = place
  item
}

// `absence_of` says why a path isn't a readable file in the book, or returns none if it is one.
pub fn read(
  package: Package,
  absence_of: fn(Str) -> Absence?,
  edit findings: Findings,
) -> Manifest {
  claim never panics
  claim findings.keeps(old findings)
  claim result.is_of(package)
  claim every item in result.items { item.was_looked_up() }
  claim every item in result.items { item.has_href_checked(package, findings) }

  package.report_unwanted("manifest", "item", edit findings)
  has_script = has_scripted_item(package)
  var items = List<Item>(), by_id = Map<Text, Size>(), by_place = Map<Place, Size>()
  for index in package.entries("manifest", "item") {
    item = read_item(package, index, has_script, absence_of, edit findings)
    if not item.id.is_empty() and not by_id.has(item.id) { by_id[item.id] = items.size }
    if item.place is some(place) {
      if by_place.get(place) is some(first) {
        first_at = package.element(items[first].element).at
        findings.error(package.element(index).at, "{place} is already listed at {first_at}")
      } else {
        by_place[place] = items.size
      }
    }

    items.push(item)
  }

  Manifest { items, by_id, by_place }
}

// If the element has the attribute `name`, that names an item or is an error.
pub spec fn Manifest.has_checked(self, element: Element, name: Str, findings: Findings) -> Bool {
  reference = element.attribute(name) else return true
  item_named(@items, reference.value) is not none or findings.has_error(reference.at)
}

// Returns the item that the attribute `name` refers to, or reports that there's none.
pub fn Manifest.find(
  self,
  package: Package,
  name: Str,
  reference: Attribute,
  edit findings: Findings,
) -> Size? {
  claim result == item_named(@items, reference.value)
  claim findings.keeps(old findings) and (result is not none or findings.has_error(reference.at))

  if @by_id.get(reference.value) is some(item) { return item }
  var message = "{name} \"{reference.value}\" names no manifest item"
  if package.ids.get(reference.value) is some(other) {
    element = package.element(other)
    message.add(": that's the id of the <{excerpt(element.tag)}> at {element.at}")
  }

  findings.error(reference.at, message)
  none
}

pub fn Manifest.elements_of(self, items: [Size]) -> List<Size> {
  claim result.size == items.size
  claim every at, item in items { result[at] == @items[item].element }

  items.map(item => @items[item].element)
}

pub fn Item.label(self) -> Text {
  id: Str = if @id.is_empty() { "(no id)" } else { @id }
  media_type = excerpt(@media_type)
  place = @place else return "{id} ({media_type}, no file)"
  note = if place is :local(_) and not @is_in_book { ", unavailable" } else { "" }
  "{id} ({media_type}, {excerpt(place.address())}{note})"
}

// Describes what `find` returned for `reference`.
pub fn Manifest.label_of(self, found: Size?, reference: Attribute) -> Text {
  if found is some(item) { @items[item].label() } else { "{reference.value} (no such item)" }
}
