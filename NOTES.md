# Notes

## Rules that must always hold
1. A spine entry passes exactly when its item, or one along its fallback chain, is declared as XHTML or
   SVG and its file is in the book.
2. Every cycle of fallbacks or refinements is rejected, once, naming its members and nothing else.
3. No book hangs or crashes the checker, however long its chains or damaged its XML.
4. One broken reference never hides an unrelated fault.
5. Every fault says where it is, and a book with an error never exits with 0.
6. The checker changes nothing, and reads nothing outside the book's folder.
7. No book passes with a DOCTYPE that could change what its container or package says.
8. An item counts as in the book only if the very file that its href names is there.
9. Every fault that's counted in the last line is printed, with or without `-q`.
10. No book passes with a name that's undeclared or unknown where it stands, and a known name is never
    called unknown.
11. The errors about prefixes, names, settings and what refines what hide no other fault, and change no
    resolved link. At one position, they come after all other errors.
12. Each item or link whose file is pending gets the warning that says so, and no other does. Without
    `--pending`, no file is pending.
13. No book passes with text between its entries, or with an element inside a value.
14. No book passes with a misspelled entry among its rootfiles.
15. A file is called pending only if it's known to be absent under every spelling of its path.

## Other rules
- A spine entry passes if its chain reaches a content document, whatever else is wrong with the chain.
  Those faults are errors of their own, so the book still fails.
- A spine entry whose only document is pending is unreadable, and fails the book.
- A remote XHTML or SVG document doesn't exist, as far as the spine is concerned.
- A mistake in a tag or in the nesting ends the check of that file.
- If an id is used twice, that's an error, and a reference means the first (for a reference to an item,
  the first item). A broken fallback ends its chain.
- `unique-identifier` means the first `<dc:identifier>` in the metadata that has that id.
- A file's name has to match exactly, in case and in Unicode form, even on a disk that doesn't care.
- No symbolic link in the book is followed, even if it stays inside, so none counts as an existing file.
- A missing container or rootfile is an error even if a `--pending` PATH covers it.
- A file can be pending though a folder above it is spelled another way, or is a file. It can't if it's there
  under any other spelling of its path, as `Audio/2.mp3` is for `audio/2.mp3` even when both folders exist.
  Nor can it if a folder on its path, under any spelling, is a symbolic link or can't be listed.
- An empty PATH covers nothing, and nor does `/`. One that looks like an option is written `--pending=-a.jpg`.
  A control character in a PATH is written as itself, and not as the U+FFFD that the report shows.
- An item's media type is compared without its case and parameters. `text/html` isn't a content document.
- A rootfile's media type has to be exact, in case and with no parameter.
- Spaces around an attribute's value are ignored. A space inside a URL is an error, but the URL is
  still followed.
- A remote item needs a host, as in `https://example.org/a.mp3`. A link may also be a name, such as
  `urn:…` or `mailto:…`. A drive's path (`C:/…`) is an error anywhere, as is `http:` or `https:` with no host.
- `refines` is a URL: `#id` and `package.opf#id` name an element, and anything else has to be a file in
  the manifest. The fragment of a URL into another file isn't checked.
- A Dublin Core element needs a value, as does any `<meta>` but EPUB 2's, which has a `name` and no `property`.
  If one holds an element, it gets one error at its `<`, which names the first, in place of "has no value".
  Its own text, and the elements inside it, are checked all the same.
- An unknown attribute with no prefix is an error on `<item>`, `<itemref>`, `<link>` and EPUB 3's `<meta>`.
- A remote item that isn't audio, video or a font is an error at its `href`, unless an `<item>` that's
  directly in the same package's manifest has `scripted` among its `properties`, whatever else is wrong
  with that item. Then it's a warning. A font is `font/…`, `application/font-sfnt`, `application/font-woff`
  or `application/vnd.ms-opentype`, and no unofficial type, such as `application/x-font-ttf`.
- The only other warning is for a `<meta name="cover">` that names no item.
- In the package's `prefix`, a valid id plus a colon declares a prefix if a word of any other form follows.
  Words that are left over get one error, and the pairs still count. `a11y dcterms marc media onix
  rendition schema xsd` are always declared, and redeclaring one changes nothing. `xmlns` declares none.
- A name is a meta's `property`, unless that's empty, or a word in an item's or itemref's `properties`. Its
  prefix is what precedes its first colon. It gets one error, at its attribute: for an undeclared prefix,
  or else for being unknown. Only the first applies to a meta's `scheme`, even on EPUB 2's `<meta>`, and
  to the words in a link's `rel` and `properties`. Case matters.
- A name is unknown if it holds white space or ends with a colon, or if it has no prefix or the prefix
  `rendition` and EPUB 3.3 doesn't list it for that element. White space is XML's, so a no-break space
  isn't. An entry that's out of place still has its names checked.
- The settings are `rendition:layout`, `orientation`, `spread` and `flow`. A setting's meta gets an error for
  each of these, in order: having `refines`, even a broken one; repeating an earlier meta in the same
  metadata, where neither has `refines`; and a trimmed value that the setting doesn't have. A blank value
  isn't compared. A meta's metadata is the nearest `<metadata>` around it, if there is one.
- An itemref may differ from the book's setting. But a word that gives another value for a setting, or
  another page side, than an earlier word did conflicts with the first such word. An unknown word gives no
  value. Errors at one attribute follow its words' order.
- A `role` has to refine `dc:creator`, `dc:contributor` or `dc:publisher` directly; a `title-type`, `dc:title`;
  an `identifier-type`, `dc:identifier` or `dc:source`; an `authority` or `term`, `dc:subject`; a `source-of`,
  `dc:source`; and a `collection-type`, a `belongs-to-collection` meta. A `refines` that names neither an
  element nor a file in the manifest gets only the error for that.
- Every rootfile in the container is checked. If none can be found, the checker doesn't guess at one.
  The package of a misspelled or misplaced rootfile isn't checked, and a misplaced one gets just one error.
  An element directly inside a `<rootfile>` counts as a misspelled one if it has a `full-path`, and isn't
  in another namespace.
- Paths in the report start at the book's folder. Lines and columns count from 1, in characters.
- Only a file's first invalid byte and first forbidden character are reported.
- The XML declaration's values count as written, so one with a reference, such as `1&#46;0`, is wrong.
- In a DOCTYPE's brackets, a comment that contains `--`, or a `<?…?>` whose name is missing, invalid or
  `xml`, is neither a comment nor an instruction, so it gets the error about declarations.
- After a DOCTYPE's name, a `]` or a `>` closes nothing if it's in quotes, a comment, `<?…?>` or `<![…]]>`.
  If one of those is never closed, neither is the DOCTYPE, and that ends the check of the file.
- A DOCTYPE's name is spelled like an element's, with at most one colon, but needn't be the root's.
- A DOCTYPE that's after the root's start tag, names an external DTD or is never closed gets an error for
  each of those. Any other that doesn't pass gets just one, at its `<`: for not being the file's first, or
  else for its declarations, or else for being malformed.
- A `--` in any other comment, or a `]]>` in text, is located at the start of that comment or text. Text
  between entries is located at the element that holds it.
- Text between entries is quoted, unless it's all Unicode spaces and zero-width characters. Then the error
  names the first that isn't XML's white space, as in `U+00A0`. A value that has only those is blank.
  Text in `<bindings>`, in EPUB 2's `<meta>` or in the container's `<links>` isn't looked at.
- In the list of links, a long value that's quoted from an element is cut at 120 bytes, but the reference
  itself is shown whole. Control characters are shown as U+FFFD.
