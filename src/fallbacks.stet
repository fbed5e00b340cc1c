// Follows each manifest item's fallback.
import ./chains { Chains }
import ./findings { Findings }
import ./manifest { Item, Manifest, item_named }
import ./opf { Package }
import ./resolved { Links }
import ./xml { Attribute }

spec fn fallback_of(package: Package, item: Item) -> Attribute? {
  (try package.document.elements.get(item.element)).attribute("fallback")
}

// Each item leads to the one that its `fallback` names, and otherwise nowhere.
pub spec fn are_given(package: Package, manifest: Manifest, chains: Chains) -> Bool {
  chains.next.size == manifest.items.size and every index, item in manifest.items {
    if fallback_of(package, item) is some(fallback) {
      chains.next[index] == item_named(manifest.items, fallback.value)
    } else {
      chains.next[index] is none
    }
  }
}

// A fallback that names no item is an error.
pub spec fn are_checked(package: Package, manifest: Manifest, findings: Findings) -> Bool {
  every item in manifest.items {
    if package.document.elements.get(item.element) is some(element) {
      manifest.has_checked(element, "fallback", findings)
    }
  }
}

pub spec fn cycles_are_rejected(
  package: Package,
  manifest: Manifest,
  chains: Chains,
  findings: Findings,
) -> Bool {
  chains.cycles() returns _ and every cycle in chains.cycles() {
    manifest.elements_of(cycle) returns _
      and package.rejects_cycle("fallback", manifest.elements_of(cycle), findings)
  }
}

// Returns the chains, whose nodes are the manifest's items. A broken fallback ends its chain.
pub fn follow(
  package: Package,
  manifest: Manifest,
  edit links: Links,
  edit findings: Findings,
) -> Chains {
  proved require manifest.is_of(package)
  claim terminates
  claim never panics
  claim findings.keeps(old findings)
  claim are_given(package, manifest, result)
  claim are_checked(package, manifest, findings)

  // Rule 2: each cycle is reported, and there are no other reports of one.
  claim cycles_are_rejected(package, manifest, result, findings)
  claim Package.report_cycle.calls.size == result.cycles().size

  var next = List<Size?>.filled(manifest.items.size, none)
  for index, item in manifest.items {
    fallback = package.element(item.element).attribute("fallback") else continue
    next[index] = manifest.find(package, "fallback", fallback, edit findings)
    links.add(:fallback, item.label(), manifest.label_of(next[index], fallback))
  }

  prove every link in next {
    if link is some(named) {
      named < manifest.items.size
        and package.document.elements[manifest.items[named].element].attributes.has("id")
    }
  }

  chains = Chains { next }
  for cycle in chains.cycles() {
    package.report_cycle("fallback", manifest.elements_of(cycle), edit findings)
  }

  chains
}
