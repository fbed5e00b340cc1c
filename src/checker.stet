// Runs every check on a book.
import ./book { Absence, Book }
import ./container
import ./fallbacks
import ./findings { Findings, Position }
import ./hrefs
import ./links { Links }
import ./manifest
import ./metadata
import ./opf
import ./refinements
import ./report { FileReport, Report }
import ./roles
import ./spine

// `absence_of` says why a path isn't a readable file in the book, or returns none if it is one.
pub fn check_package(path: Str, file: [u8], absence_of: fn(Str) -> Absence?) -> FileReport {
  var findings = Findings(), links = Links()
  package = opf.read(path, file, edit findings) else return FileReport { path, findings }
  metadata.check(package, edit links, edit findings)
  items = manifest.read(package, absence_of, edit findings)
  chains = fallbacks.follow(package, items, edit links, edit findings)
  spine.check(package, items, chains, edit links, edit findings)
  _ = refinements.follow(package, items, edit links, edit findings)
  roles.check(package, items, edit links, edit findings)
  hrefs.check(package, items, absence_of, edit links, edit findings)
  FileReport { path, findings, links }
}

pub fn check_book(edit book: Book) -> Report {
  // Rule 4: no check asks what has been found so far, so none can stop or skip because of it.
  claim never uses Findings.count
  claim never uses Findings.lines

  var findings = Findings(), packages = List<FileReport>()
  rootfiles = container.rootfiles(book.read(container.path), edit findings) catch absence {
    findings.error(Position {}, "this file {absence}, so the package document can't be found")
    []
  }

  for rootfile in rootfiles {
    file = book.read(rootfile.path) catch absence {
      findings.error(rootfile.at, "the package document {rootfile.path} {absence}")
      continue
    }

    packages.push(check_package(rootfile.path, file, path => book.absence(path)))
  }

  packages.insert(0, FileReport { path: container.path, findings })
  Report { files: packages }
}
