// The PATHs that were given with --pending, and which of a book's paths they cover.

// A PATH is bytes, as a command line needn't be UTF-8.
pub type PendingPaths { given: Set<List<u8>>, sizes: Set<Int> }
  claim every each in @given { @sizes.has(each.size) }

pub fn PendingPaths.new(given: [List<u8>]) -> PendingPaths {
  PendingPaths { given: Set.of(given), sizes: Set.of(given.map(each => Int(each.size))) }
}

pub fn PendingPaths.covers(self, path: [u8]) -> Bool {
  for at, byte in path {
    // Looking up every folder above a very deep path would take quadratic time.
    if byte == '/' and @sizes.has(at + 1) and @given.has(path[..at + 1]) { return true }
  }

  @given.has(path)
}
