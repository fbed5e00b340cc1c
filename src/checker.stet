// Runs every check on a book.
import ./absence { Absence }
import ./book { Book }
import ./container
import ./fallbacks
import ./findings { Findings, Position }
import ./hrefs
import ./manifest { Manifest }
import ./metadata
import ./names
import ./opf { Package }
import ./prefixes
import ./refinements
import ./report { FileReport, Report }
import ./resolved { Links }
import ./settings
import ./special_items
import ./spine
import ./subjects

// The items are those that the package lists, and they're in the book if the disk said so.
spec fn are_items_of(package: Package, items: Manifest) -> Bool {
  items.is_of(package) and every item in items.items { item.was_looked_up() }
}

// Rule 4: each broken reference has an error at its attribute, whatever else is wrong. One to a
// pending file has a warning.
spec fn references_are_checked(package: Package, items: Manifest, findings: Findings) -> Bool {
  metadata.identifier_is_checked(package, findings)
    and (every item in items.items { item.has_href_checked(package, findings) })
    and fallbacks.are_checked(package, items, findings)
    and refinements.are_checked(package, items, findings)
    and special_items.are_checked(package, items, findings)
    and hrefs.links_are_checked(package, findings)
    and hrefs.links_were_looked_up(package, findings)
    and hrefs.guide_is_checked(package, items, findings)
}

// Rule 4: it only adds findings, and isn't given the links.
fn check_vocabularies(package: Package, items: Manifest, edit findings: Findings) {
  claim never panics
  claim findings.keeps(old findings)

  // Rule 9: a name that's undeclared or unknown is an error.
  claim any prefixes.read returned declared {
    prefixes.are_of(package, declared) and names.are_checked(package, declared, findings)
  }

  declared = prefixes.read(package, edit findings)
  names.check(package, declared, edit findings)
  settings.check(package, edit findings)
  subjects.check(package, items, edit findings)
}

fn check_contents(
  package: Package,
  absence_of: fn(Str) -> Absence?,
  edit links: Links,
  edit findings: Findings,
) {
  claim findings.keeps(old findings)

  // There's one manifest, so the claims below are all about the same items.
  claim manifest.read.calls.size == 1
  claim any manifest.read returned items {
    are_items_of(package, items) and references_are_checked(package, items, findings)
  }

  // Rules 1 and 2: the chains are those that the attributes give, and each unreadable entry and
  // each cycle has an error.
  claim any manifest.read returned items {
    any fallbacks.follow returned chains {
      fallbacks.are_given(package, items, chains)
        and spine.entries_are_checked(package, items, chains, findings)
        and fallbacks.cycles_are_rejected(package, items, chains, findings)
    }
  }

  claim any refinements.follow returned chains {
    refinements.are_given(package, chains)
      and refinements.cycles_are_rejected(package, chains, findings)
  }

  // The harm: a package with no error never leaves a reader with nothing to show, or going round in
  // circles.
  claim any manifest.read returned items {
    any fallbacks.follow returned chains {
      fallbacks.are_given(package, items, chains)
        and (if findings.has_no_errors() {
          spine.can_be_read_through(package, items, chains) and chains.has_no_cycle()
        })
    }
  }

  claim any refinements.follow returned chains {
    refinements.are_given(package, chains)
      and (if findings.has_no_errors() { chains.has_no_cycle() })
  }

  // Rule 9: the names are checked, and what's found there is kept.
  claim any check_vocabularies(checked, _, found) returned _ {
    identical(checked, package) and findings.keeps(found)
  }

  // Rule 11: an element inside a value is an error.
  claim metadata.markup_is_refused(package, findings)

  metadata.check(package, edit links, edit findings)
  items = manifest.read(package, absence_of, edit findings)
  chains = fallbacks.follow(package, items, edit links, edit findings)
  spine.check(package, items, chains, edit links, edit findings)
  refined = refinements.follow(package, items, edit links, edit findings)
  special_items.check(package, items, edit links, edit findings)
  hrefs.check(package, items, absence_of, edit links, edit findings)

  // Rule 4: this has to stay last, as errors at one position are listed in this order.
  check_vocabularies(package, items, edit findings)

  // What each check found is still there after the later ones.
  prove are_items_of(package, items)
  prove metadata.identifier_is_checked(package, findings)
  prove every item in items.items { item.has_href_checked(package, findings) }
  prove fallbacks.are_checked(package, items, findings)
  prove refinements.are_checked(package, items, findings)
  prove special_items.are_checked(package, items, findings)
  prove spine.entries_are_checked(package, items, chains, findings)
  prove fallbacks.cycles_are_rejected(package, items, chains, findings)
  prove refinements.cycles_are_rejected(package, refined, findings)
  prove metadata.markup_is_refused(package, findings)
  prove if findings.has_no_errors() { spine.can_be_read_through(package, items, chains) }
  prove if findings.has_no_errors() { chains.has_no_cycle() }
}

// `absence_of` says why a path isn't a readable file in the book, or returns none if it is one.
pub fn check_package(path: Str, file: [u8], absence_of: fn(Str) -> Absence?) -> FileReport {
  // Unless the file can't be read as a package, which is an error, all of it is checked.
  claim any opf.read(base, bytes, after_reading) returned read {
    base == path
      and bytes == file
      and result.path == path
      and result.findings.keeps(after_reading)
      and if read is some(package) {
        any check_contents(checked, _, _, found) returned _ {
          identical(checked, package) and result.findings.keeps(found)
        }
      } else {
        not result.findings.has_no_errors()
      }
  }

  claim every opf.read returned read {
    if read is some(package) { package.overlooks_no_entry(result.findings) }
  }

  var findings = Findings(), links = Links()
  package = opf.read(path, file, edit findings) else return FileReport { path, findings }
  check_contents(package, absence_of, edit links, edit findings)
  FileReport { path, findings, links }
}

pub fn check_book(edit book: Book) -> Report {
  // Rule 2: cycles are reported only by the two checks whose claims count those reports.
  claim never uses Package.report_cycle except [fallbacks.follow, refinements.follow]

  // Rule 10: only an item's or a link's href is reported as pending.
  claim never uses Absence.report except [manifest.read_item, hrefs.check_link]

  // Rule 3. It would take a file of 2^63 characters to overflow a line or a column.
  claim never panics except [Position.advance]

  // Rule 4: no check asks what has been found so far, so none can stop or skip because of it.
  claim never uses Findings.count
  claim never uses Findings.lines

  // Rule 5: what's found in each package is in the report, and a book passes only if every package
  // document that its container lists was checked, and there was one.
  claim every check_package returned checked {
    any file in result.files { identical(file, checked) }
  }

  claim if result.has_no_errors() {
    any container.rootfiles returned rootfiles {
      not rootfiles.is_empty()
        and every rootfile in rootfiles { check_package(rootfile.path) returned _ }
    }
  }

  // Each is checked on the bytes that were read from its own path.
  claim before check_package(path, file, _) { Book.read(_, path) returned file }

  claim every container.rootfiles(_, found) returned _ { result.files[0].findings.keeps(found) }

  var findings = Findings(), packages = List<FileReport>()
  rootfiles = container.rootfiles(book.read(container.path), edit findings) catch absence {
    findings.error(Position {}, "this file {absence}, so the package document can't be found")
    []
  }

  for done, rootfile in rootfiles {
    invariant every check_package returned checked {
      any file in packages { identical(file, checked) }
    }

    invariant every earlier in rootfiles[..done] {
      check_package(earlier.path) returned _ or not findings.has_no_errors()
    }

    file = book.read(rootfile.path) catch absence {
      findings.error(rootfile.at, "the package document {rootfile.path} {absence}")
      continue
    }

    packages.push(check_package(rootfile.path, file, path => {
      // Rule 8: the checks are told just what the book says of that very path.
      claim any Book.absence(_, asked) returned answer { asked == path and answer == result }

      book.absence(path)
    }))
  }

  packages.insert(0, FileReport { path: container.path, findings })
  Report { files: packages }
}
