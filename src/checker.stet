// Runs every check on a book.
import ./book { Book }
import ./container
import ./findings { Findings, Position }
import ./opf
import ./report { FileReport, Report }

pub fn check_package(path: Str, file: [u8]) -> FileReport {
  var findings = Findings()
  _ = opf.read(path, file, edit findings)
  FileReport { path, findings }
}

pub fn check_book(edit book: Book) -> Report {
  var findings = Findings(), packages = List<FileReport>()
  rootfiles = container.rootfiles(book.read(container.path), edit findings) catch absence {
    findings.error(Position {}, "this file {absence}, so the package document can't be found")
    []
  }

  for rootfile in rootfiles {
    file = book.read(rootfile.path) catch absence {
      findings.error(rootfile.at, "the package document {rootfile.path} {absence}")
      continue
    }

    packages.push(check_package(rootfile.path, file))
  }

  packages.insert(0, FileReport { path: container.path, findings })
  Report { files: packages }
}
