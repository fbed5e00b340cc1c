// Works out what a URL in a package document points to. Paths start at the book's top folder.
//
// The url library isn't used, since it rejects the non-ASCII names that EPUB allows, and resolves
// a ../ that leaves the book as if it stopped at the top.

pub type Place = local(path: Text) | remote(url: Text)

pub fn Place.address(self) -> Str {
  match self {
    :local(path) => path
    :remote(url) => url
  }
}

pub Place is Shown {
  fn text(self) -> Text { @address() }
}

// A fragment is decoded only if it's an id in the same file. Other files' aren't looked into.
pub data Target { place: Place, fragment: Text? = none }

pub table Problem | reason: Str {
  empty           | "is empty"
  backslash       | "has a backslash, where a URL needs /"
  data_or_file    | "is a data: or file: URL, which EPUB doesn't allow here"
  absolute        | "begins with /, but has to be relative"
  drive           | "begins with a drive letter, but has to be relative"
  no_host         | "needs // and a host after its scheme"
  query           | "has a query, which a file in the book can't take"
  bad_escape      | "has a % that doesn't begin the escape of a character that a name can have"
  empty_name      | "has an empty name in its path"
  outside         | "leads out of the book's folder"
  folder          | "names a folder"
}

const scheme_chars = ascii_set_where(c => c is 'a'..='z' | 'A'..='Z' | '0'..='9' | '+' | '-' | '.')

fn scheme_of(url: Str) -> Text? {
  (scheme, some(_)) = url.cut(':') else return none
  if not (try scheme.get(0)).is_letter() or scheme.skip(0, scheme_chars) < scheme.size {
    return none
  }

  scheme.lower_ascii()
}

const authority_ends = ascii_set("/?")

// Whether a URL that has a scheme, and no fragment, goes on with // and a host.
pub fn has_host(url: Str) -> Bool {
  (_, some(rest)) = url.cut(':') else return false
  after_slashes = rest.strip_prefix("//") else return false
  authority =
    after_slashes.first_bytes(after_slashes.find_in(authority_ends) else after_slashes.size)
  host_and_port = authority.cut_last('@').1 else authority
  not host_and_port.is_empty() and not host_and_port.starts_with(":")
}

// Each name is decoded before it's looked at, since %2e%2e climbs just as .. does.
fn resolve_path(base: Str, relative: Str) -> Text {
  if relative.is_empty() { return base }
  if relative.starts_with("/") { fail Problem.absolute }
  if relative.has('?') { fail Problem.query }
  var names: List<Text> = base.split('/').map(name => "{name}"), ends_in_folder = false
  _ = names.pop()
  for written in relative.split('/') {
    name = written.percent_decode() else fail Problem.bad_escape
    if name.has('/') or name.has('\\') or name.has('\0') { fail Problem.bad_escape }
    ends_in_folder = name is "." | ".."
    match name {
      "" => fail Problem.empty_name
      "." => {}
      ".." => if names.pop() is none { fail Problem.outside }
      else => names.push(name)
    }
  }

  if ends_in_folder { fail Problem.folder }
  names.join("/")
}

// `address` is a URL without its fragment.
fn resolve_address(base: Str, address: Str) -> Place {
  if address.has('\\') { fail Problem.backslash }
  scheme = scheme_of(address) else return :local(resolve_path(base, address))
  if scheme is "data" | "file" { fail Problem.data_or_file }
  if scheme.size == 1 { fail Problem.drive }
  if scheme is "http" | "https" and not has_host(address) { fail Problem.no_host }
  :remote(address)
}

// `base` is the path of the file that the URL is in, or empty to start at the book's top.
pub fn resolve(base: Str, url: Str) -> Target {
  if url.is_empty() { fail Problem.empty }
  (address, fragment) = url.cut('#')
  place = resolve_address(base, address)
  written = fragment else return Target { place }
  if place != :local(base) { return Target { place, fragment: written } }
  Target { place, fragment: written.percent_decode() else fail Problem.bad_escape }
}
