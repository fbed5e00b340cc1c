// opfcheck [--quiet] [--pending PATH]... BOOK
//
// Checks the package document of the EPUB 3.3 book that's unpacked in the folder BOOK.
must terminate  // Rule 3: no book can keep a loop running.

import cli
import io
import system
import ./book { Book }
import ./checker
import ./pending { PendingPaths }
import ./report { Report }

// Checks the package document of an unpacked EPUB 3.3 book.
data Options {
  book: cli.File,  // the folder that holds META-INF
  quiet: Bool,     // print only the faults, and not the resolved links
  // only warn if this file doesn't exist yet. PATH starts at BOOK,
  // as in EPUB/cover.jpg, and one that ends with / covers every
  // file below it
  pending: List<Text>,
}

Options is cli.Cli {
  book as "BOOK", quiet as "-q --quiet", pending as "--pending PATH"
}

pub fn main() -> u8 {
  // Rule 5: once a book has been checked, the exit code is its verdict, unless the report was lost.
  claim every checker.check_book returned report {
    if io.write_stdout failed {
      result == 3
    } else if report.has_no_errors() {
      result == 0
    } else {
      result == 1
    }
  }

  // Rule 5: the report of a book that was checked is written, and all of its text.
  claim checker.check_book never called or io.write_stdout called
  claim before io.write_stdout(output) {
    any checker.check_book returned checked {
      any Report.text(shown, _) returned text { identical(shown, checked) and text.bytes == output }
    }
  }

  // `cli.read` also fails for --help, which exits with 0.
  claim if result == 0 { checker.check_book called or cli.read failed }

  options = cli.read<Options>("opfcheck") catch e { return cli.report(e) }
  pending = PendingPaths(options.pending.map(path => system.raw_name_bytes(path)))
  var book = Book.open(options.book.path(), pending) catch e {
    if e.reason is :not_folder { return io.report(2, "opfcheck: {e} (unpack the book first)") }
    return io.report(2, "opfcheck: {e}")
  }

  report = checker.check_book(edit book)
  io.write_stdout(report.text(shows_links: not options.quiet)) catch e {
    return io.report(3, "opfcheck: output was lost: {e}")
  }

  if report.passes() { 0 } else { 1 }
}
