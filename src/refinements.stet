// Follows each metadata entry's `refines`, in the package's metadata and in its collections'.
import ./attributes
import ./chains { Chains }
import ./findings { Findings, excerpt }
import ./manifest { Manifest }
import ./opf { Package }
import ./resolved { Links }
import ./urls { Place, Target }
import ./xml { Attribute, Element }

// The id that `refines` names, if it's a URL into the package document itself.
spec fn id_named(package: Package, refines: Attribute) -> Text? {
  target = try attributes.target_of(package.path, refines)
  if target.place is :local(path) and path == package.path { target.fragment } else { none }
}

// Each element, of whatever kind, leads to the one that its `refines` names, and otherwise nowhere.
pub spec fn are_given(package: Package, chains: Chains) -> Bool {
  elements = package.document.elements
  chains.next.size == elements.size and every index, element in elements {
    if element.attribute("refines") is some(refines) and id_named(package, refines) is some(id) {
      chains.next[index] == opf.first_with_id(elements, id)
    } else {
      chains.next[index] is none
    }
  }
}

spec fn is_broken(package: Package, manifest: Manifest, refines: Attribute) -> Bool {
  target = attributes.target_of(package.path, refines) else return true
  if id_named(package, refines) is some(id) {
    opf.first_with_id(package.document.elements, id) is none
  } else {
    not manifest.lists(target.place)
  }
}

// A `refines` that names neither an element nor a file in the manifest is an error.
pub spec fn are_checked(package: Package, manifest: Manifest, findings: Findings) -> Bool {
  every element in package.document.elements {
    if element.attribute("refines") is some(refines) and is_broken(package, manifest, refines) {
      findings.has_error(refines.at)
    }
  }
}

pub spec fn cycles_are_rejected(package: Package, chains: Chains, findings: Findings) -> Bool {
  chains.cycles() returns _
    and every cycle in chains.cycles() { package.rejects_cycle("refinement", cycle, findings) }
}

// An entry refines an element of the package document, or else a file that the manifest lists.
pub type Subject = element(Size) | resource(Place)

// Returns the id that `target` asks for, if it's in the package document itself.
fn id_in(package: Package, target: Target) -> Str? {
  if target.place == :local(package.path) and target.fragment is some(id) { id } else { none }
}

fn subject_at(package: Package, manifest: Manifest, target: Target) -> Subject? {
  if id_in(package, target) is some(id) { return :element(try package.ids.get(id)) }
  if manifest.by_place.has(target.place) { :resource(target.place) } else { none }
}

// Returns none if `refines` leads nowhere, which is for `follow` to report.
pub fn subject_of(package: Package, manifest: Manifest, refines: Attribute) -> Subject? {
  target = urls.resolve(package.path, refines.value) catch _ { return none }
  subject_at(package, manifest, target)
}

fn why_not_found(package: Package, url: Str, target: Target) -> Text {
  if id_in(package, target) is not none { return "refines \"{url}\" names no element" }
  var message = "refines \"{url}\" names no file in the manifest"
  if package.ids.has(url) { message.add(": to name the element, write \"#{url}\"") }

  message
}

// Returns what `subject_of` does, and reports whatever is wrong with `refines`.
fn check_subject(
  package: Package,
  manifest: Manifest,
  refines: Attribute,
  edit findings: Findings,
) -> Subject? {
  claim findings.keeps(old findings)
  claim if is_broken(package, manifest, refines) { findings.has_error(refines.at) }
  claim if id_named(package, refines) is some(id)
      and opf.first_with_id(package.document.elements, id) is some(named) {
    result is some(:element(index)) and index == named
  } else {
    result is not some(:element(_))
  }

  target = try attributes.resolve_url(package.path, "refines", refines, edit findings)
  subject = subject_at(package, manifest, target)
  if subject is none {
    findings.error(refines.at, why_not_found(package, refines.value, target))
  }

  subject
}

// Gives `role "aut"` for a <meta>, and `dc:creator "Ann"` or `item "one.xhtml"` for other elements.
fn describe(element: Element) -> Text {
  name = excerpt(element.attribute("property")?.value else element.tag)
  value = excerpt(element.attribute("href")?.value else element.text.words().list().join(" "))
  if value.is_empty() { name } else { "{name} \"{value}\"" }
}

// Returns the chains, whose nodes are the document's elements.
pub fn follow(
  package: Package,
  manifest: Manifest,
  edit links: Links,
  edit findings: Findings,
) -> Chains {
  claim terminates
  claim never panics
  claim findings.keeps(old findings)
  claim are_given(package, result)
  claim are_checked(package, manifest, findings)

  // Rule 2: each cycle is reported, and there are no other reports of one.
  claim cycles_are_rejected(package, result, findings)
  claim Package.report_cycle.calls.size == result.cycles().size

  elements = package.document.elements
  descriptions = elements.map(describe)
  var next = List<Size?>.filled(elements.size, none)
  for index, element in elements {
    invariant every earlier in elements[..index] {
      if earlier.attribute("refines") is some(given) and is_broken(package, manifest, given) {
        findings.has_error(given.at)
      }
    }

    refines = element.attribute("refines") else continue
    if not element.is_one_of(opf.namespace, ["meta", "link"]) {
      findings.error(refines.at, "only a <meta> or a <link> can refine something")
    }

    var subject = "not found"
    match check_subject(package, manifest, refines, edit findings) {
      some(:element(refined)) => {
        next[index] = refined
        subject = descriptions[refined]
      }
      some(:resource(place)) => subject = "{place}"
      none => {}
    }

    links.add(:refinement, descriptions[index], "{refines.value} ({subject})")
  }

  prove every link in next {
    if link is some(named) {
      named < elements.size and elements[named].attributes.has("id")
    }
  }

  chains = Chains { next }
  for cycle in chains.cycles() { package.report_cycle("refinement", cycle, edit findings) }

  chains
}
