// Why a book lacks a file, and how the checks report that. Nothing here reads the disk.
import system
import ./findings { Findings, Position }

// Why a path isn't a file that would reach a reader.
pub type Absence =
  | missing
  | pending  // missing, but the editor is waiting for it
  | spelled(actual: Text)
  | folder
  | link
  | special
  | unreadable(system.FsError)

pub Absence is Shown {
  fn text(self) -> Text {
    match self {
      :missing => "doesn't exist"
      :pending => "is pending"
      :spelled(actual) => "doesn't exist, though {actual} does, and names have to match exactly"
      :folder => "is a folder"
      :link => "is reached by a symbolic link, which isn't followed"
      :special => "isn't a regular file"
      :unreadable(:denied) => "can't be read: permission is denied"
      :unreadable(reason) => "can't be read ({reason})"
    }
  }
}

spec fn Absence.is_reported(self, path: Str, at: Position, findings: Findings) -> Bool {
  if self is :pending {
    findings.has_warning(at, "the file ".bytes + path.bytes + " is pending".bytes)
  } else {
    findings.has_error(at)
  }
}

// Reports that the href at `at` names a file that isn't in the book.
pub fn Absence.report(self, path: Str, at: Position, edit findings: Findings) {
  claim findings.keeps(old findings) and findings.all().size == (old findings).all().size + 1
  claim @is_reported(path, at, findings)

  message = "the file {path} {self}"
  if self is :pending { findings.warning(at, message) } else { findings.error(at, message) }
}

// The checks call `absence_of` through this, so that their claims can say what it answered.
pub fn look_up(path: Str, absence_of: fn(Str) -> Absence?) -> Absence? { absence_of(path) }

// Rule 10: the book lacks `path`, which is a warning at `at` if it's pending, and else an error.
pub spec fn absence_is_reported(path: Str, at: Position, findings: Findings) -> Bool {
  any look_up(asked) returned some(absence) {
    asked == path and absence.is_reported(path, at, findings)
  }
}
