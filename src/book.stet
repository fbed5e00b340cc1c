// The unpacked book's folder. It's only read, and no symbolic link in it is followed.
import io
import system
import unicode
import ./absence { Absence }
import ./pending { PendingPaths }

// The names in one folder.
type Listing { names: Set<Text>, by_loose_key: Map<Text, List<Text>> }

pub type Book { folder: io.Folder, pending: PendingPaths, listings: Map<Text, Listing> = Map() }

pub fn Book.open(path: Path, take pending: PendingPaths = PendingPaths([])) -> Book {
  Book { folder: io.Folder.open_to_read(path), pending }
}

// Some disks take names to be the same if they differ only in case or in how accents are composed.
fn loose_key(name: Str) -> Text { unicode.nfc(unicode.fold_full(unicode.nfd(name))) }

fn path_in(folder: Str, name: Str) -> Text {
  if folder.is_empty() { name } else { "{folder}/{name}" }
}

// Fails if the folder can't be listed, as when it's a link.
fn Book.listing(edit self, folder: Str) -> edit Listing fails io.Error {
  if not @listings.has(folder) {
    names = @folder.list_names(folder)
    by_loose_key = names.group_by(name => loose_key(name))
    @listings[folder] = Listing { names: Set.of(names), by_loose_key }
  }

  @listings[folder]
}

// Which names a search follows, where a folder has several that are alike, such as audio and Audio.
type Search =
  | closest     // just one: the exact name if it's there, and otherwise the last
  | exhaustive  // each of them

fn Listing.for_each_match(self, name: Str, search: Search, follow: fn(Str)) {
  if search == :closest and @names.has(name) { return follow(name) }
  alike = @by_loose_key.get(loose_key(name)) else return
  match search {
    :closest => if alike.last() is some(found) { follow(found) }
    :exhaustive => for found in alike { follow(found) }
  }
}

// Returns the ways that the disk spells `path`, as far as `search` looks. Fails at a link or a
// folder that can't be listed, since that could hold anything.
fn Book.spellings(edit self, path: Str, search: Search) -> List<Text> fails io.Error {
  claim if succeeds {
    every io.Folder.list_names failed error { error.reason is :not_folder }
  }

  var spellings: List<Text> = [""]
  for name in system.decode_file_name(path.bytes).split('/') {
    var below = List<Text>()
    for folder in spellings {
      // A file holds nothing.
      listing = @listing(folder) catch io.Error { reason: :not_folder, .. } { continue }
      listing.for_each_match(name, search, found => below.push(path_in(folder, found)))
    }

    spellings = below
    if spellings.is_empty() { break }
  }

  spellings
}

// A folder that can't be listed gives none, and opening the file then tells whether it's there.
fn Book.actual_spelling(edit self, path: Str) -> Text? {
  var spellings = @spellings(path, :closest) catch _ { return none }
  spellings.pop()
}

// A folder that can't be listed gives true.
fn Book.may_have_any_spelling(edit self, path: Str) -> Bool {
  // Rule 10: it never says no if there was a folder that it couldn't see into.
  claim if not result {
    every io.Folder.list_names failed error { error.reason is :not_folder }
  }

  spellings = @spellings(path, :exhaustive) catch _ { return true }
  not spellings.is_empty()
}

fn absence_for(reason: system.FsError) -> Absence {
  match reason {
    :missing | :not_folder => :missing
    :is_folder => :folder
    :link => :link
    :not_file => :special
    else => :unreadable(reason)
  }
}

// A reading system matches names exactly, so this does too, even on a disk that doesn't.
fn Book.open_file(edit self, path: Str) -> io.File {
  claim if succeeds {
    any io.Folder.open(_, name) returned _ { name == system.decode_file_name(path.bytes) }
  }

  name = system.decode_file_name(path.bytes)
  if @actual_spelling(path) is some(actual) and actual != name { fail Absence.spelled(actual) }

  @folder.open(name) catch e { fail absence_for(e.reason) }
}

pub fn Book.read(edit self, path: Str) -> List<u8> {
  file = @open_file(path)
  file.read_all() catch e { fail absence_for(e.reason) }
}

// Returns none if `path` is a regular file that can be opened. Only this says `:pending`.
pub fn Book.absence(edit self, path: Str) -> Absence? {
  claim if result is none { Book.open_file(_, path) returned _ }

  // Rule 10: a file is pending just if a PATH covers it, and it's known not to be there in any
  // form.
  claim (result is some(:pending))
    == (@pending.has_one_covering(path)
      and Book.open_file(_, path) failed :missing
      and Book.may_have_any_spelling(_, path) returned false)

  // The harm: a file that nobody said to wait for never gets another answer than the disk's.
  claim if result is some(absence) and not (old @pending).has_one_covering(path) {
    any Book.open_file(_, opened) failed reason { opened == path and reason == absence }
  }

  _ = @open_file(path) catch absence {
    is_pending = absence is :missing and @pending.covers(path) and not @may_have_any_spelling(path)
    return if is_pending { :pending } else { absence }
  }

  none
}
