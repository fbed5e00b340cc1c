// The links that the checks resolved in one package document, as they're shown. A link here is any
// reference, such as a fallback. The <link> element is checked in hrefs.stet.

pub table Kind | heading: Str {
  spine        | "Reading order"
  fallback     | "Fallbacks"
  refinement   | "Refinements"
  other        | "Other links"
}

pub type Links { lines: Map<Kind, List<Text>> = Map() }

pub fn Links.new() -> Links { Links {} }

pub fn Links.add(edit self, kind: Kind, from: Str, to: Str) {
  @lines.get_or_insert(kind, []).push("{from} -> {to}")
}

pub fn Links.of_kind(self, kind: Kind) -> List<Text> { @lines.get(kind) else [] }
