// The PATHs that were given with --pending, and which of a book's paths they cover.

// A PATH is bytes, as a command line needn't be UTF-8.
pub type PendingPaths { given: Set<List<u8>>, sizes: Set<Int> }
  claim every each in @given { @sizes.has(each.size) }

// The rule as it's worded, kept apart from the code that it judges.
pub spec fn PendingPaths.has_one_covering(self, path: [u8]) -> Bool {
  any each in @given {
    if each.last() == '/' { path.starts_with(each) } else { path == each }
  }
}

pub fn PendingPaths.new(given: [List<u8>]) -> PendingPaths {
  claim every each: List<u8> { result.given.has(each) == given.has(each) }

  PendingPaths { given: Set.of(given), sizes: Set.of(given.map(each => Int(each.size))) }
}

pub fn PendingPaths.covers(self, path: [u8]) -> Bool {
  claim result == @has_one_covering(path)

  for at, byte in path {
    // Looking up every folder above a very deep path would take quadratic time.
    if byte == '/' and @sizes.has(at + 1) and @given.has(path[..at + 1]) { return true }
  }

  @given.has(path)
}
