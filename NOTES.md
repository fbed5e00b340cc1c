# Notes

## Rules that must always hold
Comments in src/ cite these by number.

1. A spine entry passes exactly when its item, or one along its fallback chain, is declared as XHTML or
   SVG and its file is in the book. Whatever else is wrong with the chain is an error of its own.
2. Every cycle of fallbacks or refinements is rejected, once, naming its members and nothing else.
3. No book hangs or crashes the checker, however long its chains or damaged its XML.
4. One broken reference never hides an unrelated fault. The errors about prefixes, names, settings and what
   refines what hide no other fault either. They change no resolved link, and at one position they come last.
5. Every fault that's counted in the last line is printed, with or without `-q`, and says where it is. A book
   with an error never exits with 0.
6. The checker changes nothing, and reads nothing outside the book's folder.
7. No book passes with a DOCTYPE that could change what its container or package says.
8. An item counts as in the book only if the very file that its href names is there. The name has to match in
   case and in Unicode form, even on a disk that doesn't care.
9. No book passes with a name that's undeclared or unknown where it stands, and a known name is never
   called unknown.
10. A file is pending only if a `--pending` PATH covers it, and it's known to be absent under every spelling of
    its path. Each item or link whose file is pending gets the warning that says so, and no other does.
11. No book passes with text between its entries, an element inside a value, or a misspelled entry among its
    rootfiles.

## Other rules
### The container
- Every rootfile is checked. If none can be found, the checker doesn't guess at one.
- The package of a misspelled or misplaced rootfile isn't checked, and a misplaced one gets just one error.
- A rootfile's media type has to be exact, in case and with no parameter.

### Ids and references
- If an id is used twice, a reference means the first element that has it. A reference to an item means the
  first such item, and `unique-identifier` the first such `<dc:identifier>` in the metadata.
- A broken fallback ends its chain.
- `refines` is a URL: `#id` and `package.opf#id` name an element, and anything else has to be a file in
  the manifest.
- Spaces around an attribute's value are ignored. A space inside a URL is an error, but the URL is
  still followed.
- A `<meta name="cover">` that names no item is only a warning. No other fault is, but for a pending file and
  a remote item that a script could fetch.

### Files
- No symbolic link in the book is followed, even if it stays inside, so none counts as an existing file.
- A missing container or rootfile is an error even if a `--pending` PATH covers it.
- A file can be pending though a folder above it is spelled another way, or is a file. But `Audio/2.mp3` is
  another spelling of `audio/2.mp3`, even when both folders exist.
- An empty PATH covers nothing, and nor does `/`. One that looks like an option is written `--pending=-a.jpg`.
  A control character in a PATH is written as itself, and not as the U+FFFD that the report shows.

### Entries
- An item's media type is compared without its case and parameters. `text/html` isn't a content document.
- A remote item needs a host, as in `https://example.org/a.mp3`. A link may also be a name, such as
  `urn:…` or `mailto:…`. A drive's path (`C:/…`) is an error anywhere, as is `http:` or `https:` with no host.
- For remote items, a package has a script if an `<item>` that's directly in its manifest has `scripted` among
  its `properties`, whatever else is wrong with that item. A font is `font/…`, `application/font-sfnt`,
  `application/font-woff` or `application/vnd.ms-opentype`, and no unofficial type, such as
  `application/x-font-ttf`.
- A `<meta>` is EPUB 2's if it has a `name` and no `property`.
- A value that holds an element gets one error at its `<`, which names the first, in place of "has no value".
  Its own text, and the elements inside it, are checked all the same.
- An unknown attribute with no prefix is an error on `<item>`, `<itemref>`, `<link>` and EPUB 3's `<meta>`.
- Text between entries is quoted, unless it's all Unicode spaces and zero-width characters. Then the error
  names the first that isn't XML's white space, as in `U+00A0`. A value that has only those is blank.
  Text in `<bindings>` or in EPUB 2's `<meta>` isn't looked at.

### Names and settings
- In the package's `prefix`, a valid id plus a colon declares a prefix if a word of any other form follows.
  Words that are left over get one error, and the pairs still count. `a11y dcterms marc media onix
  rendition schema xsd` are always declared, and redeclaring one changes nothing. `xmlns` declares none.
- A name is a meta's `property`, unless that's empty, or a word in an item's or itemref's `properties`. Its
  prefix is what precedes its first colon. It gets one error, at its attribute: for an undeclared prefix,
  or else for being unknown. Only the first applies to a meta's `scheme`, even on EPUB 2's `<meta>`, and
  to the words in a link's `rel` and `properties`. Case matters.
- The white space that a name can't hold is XML's, so it may hold a no-break space.
- An entry that's out of place still has its names checked.
- A setting's meta, such as `rendition:layout`, gets an error for each of these, in order: having `refines`,
  even a broken one; repeating an earlier meta in the same metadata, where neither has `refines`; and a
  trimmed value that the setting doesn't have. A blank value isn't compared. A meta's metadata is the nearest
  `<metadata>` around it, if there is one.
- An itemref may differ from the book's setting. But a word that gives another value for a setting, or
  another page side, than an earlier word did conflicts with the first such word. An unknown word gives no
  value. Errors at one attribute follow its words' order.
- A `role` has to refine `dc:creator`, `dc:contributor` or `dc:publisher` directly; a `title-type`, `dc:title`;
  an `identifier-type`, `dc:identifier` or `dc:source`; an `authority` or `term`, `dc:subject`; a `source-of`,
  `dc:source`; and a `collection-type`, a `belongs-to-collection` meta. A `refines` that names neither an
  element nor a file in the manifest gets only the error for that.

### XML
- Only a file's first invalid byte and first forbidden character are reported.
- The XML declaration's values count as written, so one with a reference, such as `1&#46;0`, is wrong.
- In a DOCTYPE's brackets, a comment that contains `--`, or a `<?…?>` whose name is missing, invalid or
  `xml`, is neither a comment nor an instruction, so it gets the error about declarations.
- After a DOCTYPE's name, a `]` or a `>` closes nothing if it's in quotes, a comment, `<?…?>` or `<![…]]>`.
  If one of those is never closed, neither is the DOCTYPE, and that ends the check of the file.
- A DOCTYPE's name is spelled like an element's, with at most one colon, but needn't be the root's.
- A DOCTYPE that's after the root's start tag, names an external DTD or is never closed gets an error for
  each of those. Any other that doesn't pass gets just one, at its `<`: for not being the file's first, or
  else for its declarations, or else for being malformed.

### The report
- Paths start at the book's folder. Lines and columns count from 1, in characters.
- A `--` in a comment that's outside a DOCTYPE, or a `]]>` in text, is located at the start of that comment
  or text. Text between entries is located at the element that holds it.
- In the list of links, a long value that's quoted from an element is cut at 120 bytes, but the reference
  itself is shown whole. Control characters are shown as U+FFFD.
