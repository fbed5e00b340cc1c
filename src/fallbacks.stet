// Follows each manifest item's fallback.
import ./chains { Chains }
import ./findings { Findings }
import ./links { Links }
import ./manifest { Manifest }
import ./opf { Package }

// Returns the chains, whose nodes are the manifest's items. A broken fallback ends its chain.
pub fn follow(
  package: Package,
  manifest: Manifest,
  edit links: Links,
  edit findings: Findings,
) -> Chains {
  claim terminates
  claim findings.keeps(old findings)

  var next = List<Size?>.filled(manifest.items.size, none)
  for index, item in manifest.items {
    fallback = package.element(item.element).attribute("fallback") else continue
    next[index] = manifest.find(package, "fallback", fallback, edit findings)
    links.add(:fallback, item.label(), manifest.label_of(next[index], fallback))
  }

  chains = Chains { next }
  for cycle in chains.cycles() {
    package.report_cycle(
      "fallback",
      cycle.map(member => manifest.items[member].element),
      edit findings,
    )
  }

  chains
}
