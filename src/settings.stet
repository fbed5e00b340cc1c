// The settings for fixed layout and the like, which a meta gives for the whole book, and an itemref
// for one entry.
import ./findings { Findings, Position }
import ./metadata { property_of }
import ./opf { Package }
import ./xml { Element }

pub table Setting | property: Str           | values: List<Text> {
  layout          | "rendition:layout"      | ["reflowable", "pre-paginated"]
  orientation     | "rendition:orientation" | ["auto", "landscape", "portrait"]
  spread          | "rendition:spread"      | ["auto", "both", "landscape", "none", "portrait"]
  flow            | "rendition:flow"        | ["auto", "paginated", "scrolled-continuous", "scrolled-doc"]
}

// What a word in an itemref's `properties` can give a value for.
type Topic = setting(Setting) | page_side

pub type Choice { topic: Topic, value: Text }

table side_of(word: Str) -> Str? {
  "page-spread-left" or "rendition:page-spread-left" => "left"
  "page-spread-right" or "rendition:page-spread-right" => "right"
  "rendition:page-spread-center" => "center"
  else                           => none
}

// Reads a page side, or a setting that's joined to one of its values, as in rendition:spread-none.
pub fn choice_of(word: Str) -> Choice? {
  if side_of(word) is some(side) { return Choice { topic: :page_side, value: side } }
  for setting in Setting.all {
    if word.strip_prefix(setting.property) is some(rest)
        and rest.strip_prefix("-") is some(value)
        and setting.values.has(value) {
      return Choice { topic: :setting(setting), value }
    }
  }

  none
}

// The words of one itemref that have made a choice. Each is kept once, so there are few.
pub type Choices { by_word: Map<Text, Choice> = Map() }

pub fn Choices.new() -> Choices { Choices {} }

// Adds the itemref's next word, and reports the first earlier one that it conflicts with.
pub fn Choices.add(edit self, word: Str, at: Position, edit findings: Findings) {
  claim findings.keeps(old findings)

  choice = choice_of(word) else return
  for earlier, made in @by_word {
    if made.topic == choice.topic and made.value != choice.value {
      findings.error(at, "\"{word}\" conflicts with \"{earlier}\"")
      break
    }
  }

  @by_word[word] = choice
}

fn setting_of(element: Element) -> Setting? {
  property = try property_of(element)
  Setting.all.first_where(setting => setting.property == property)
}

// Returns, for each element, the nearest <metadata> around it.
fn metadata_around(package: Package) -> List<Size?> {
  elements = package.document.elements
  var around = List<Size?>.filled(elements.size, none)
  for index, element in elements {
    nearest: Size? = if element.is_named(opf.namespace, "metadata") { index } else { around[index] }
    for child in element.children { around[child] = nearest }
  }

  around
}

fn check_value(meta: Element, setting: Setting, edit findings: Findings) {
  value = meta.text.trim()

  // A blank one is reported as having no value, or as holding an element.
  if not meta.text.is_blank() and not setting.values.has(value) {
    findings.error(
      meta.at,
      "{setting.property} is \"{value}\", but has to be {setting.values.join(" or ")}",
    )
  }
}

pub fn check(package: Package, edit findings: Findings) {
  claim never panics
  claim findings.keeps(old findings)

  around = metadata_around(package)
  var firsts = Map<(Size, Setting), Position>()
  for index, element in package.document.elements {
    setting = setting_of(element) else continue
    if element.attributes.has("refines") {
      findings.error(element.at, "{setting.property} can't refine anything")
    } else if around[index] is some(metadata) {
      if firsts.get((metadata, setting)) is some(first) {
        findings.error(element.at, "{setting.property} is already given at {first}")
      } else {
        firsts[(metadata, setting)] = element.at
      }
    }

    check_value(element, setting, edit findings)
  }
}
