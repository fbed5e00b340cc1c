# opfcheck

Checks the package document of an unpacked EPUB 3.3 book. It shows where the spine, the fallbacks and
the metadata refinements lead, and reports cycles, broken references and unreadable spine entries,
each with its file, line and column.

    stet build                  # writes the program to tmp/main
    tmp/main examples/tides     # the folder that holds META-INF
    tmp/main -q examples/tides  # only the faults

That example has three mistakes, and prints:

    Reading order in EPUB/package.opf
      1. nav -> EPUB/nav.xhtml
      2. one -> unreadable
      3. data -> EPUB/chart.svg (by fallback)
      4. notes (not linear) -> unreadable

    Fallbacks in EPUB/package.opf
      data (text/csv, EPUB/tides.csv) -> chart (image/svg+xml, EPUB/chart.svg)
      notes (text/plain, EPUB/notes.txt) -> draft (text/markdown, EPUB/notes.md)
      draft (text/markdown, EPUB/notes.md) -> notes (text/plain, EPUB/notes.txt)

    Refinements in EPUB/package.opf
      role "aut" -> #author (dc:creator "Ann Lee")
      role "edt" -> #editor (not found)

    Other links in EPUB/package.opf
      unique-identifier -> isbn (urn:isbn:9780000000002)
      nav -> nav (application/xhtml+xml, EPUB/nav.xhtml)

    EPUB/package.opf:9:11: error: refines "#editor" names no element
    EPUB/package.opf:14:20: error: the file EPUB/Chapter1.xhtml doesn't exist, though EPUB/chapter1.xhtml does, and names have to match exactly
    EPUB/package.opf:17:5: error: fallback cycle: notes (17:5) -> draft (18:5) -> notes
    EPUB/package.opf:22:5: error: spine entry "one" is unreadable: its file isn't in the book, and it has no fallback
    EPUB/package.opf:24:5: error: spine entry "notes" is unreadable: it isn't XHTML or SVG, and no fallback along its chain is an existing XHTML or SVG document
    Failed: 5 errors, 0 warnings

It exits with 0 if there are no errors (warnings are allowed), 1 if there are, 2 if the command line
is wrong or the folder can't be opened, and 3 if the report couldn't be written.

## Files that haven't arrived yet
`--pending PATH` names a file that you're waiting for, and may be given any number of times. If an item's or
a link's `href` names that file and it doesn't exist, the error becomes a warning. The book in
examples/harbor still lacks its cover and a recording:

    tmp/main -q --pending EPUB/cover.jpg --pending EPUB/audio/ examples/harbor

That prints:

    EPUB/package.opf:11:22: warning: the file EPUB/cover.jpg is pending
    EPUB/package.opf:12:22: warning: the file EPUB/audio/gulls.mp3 is pending
    Passed: 0 errors, 2 warnings

These are the option's rules:
- Write PATH as the report does, from the book's folder. It's compared exactly, so case matters, and escapes,
  `*`, `.` and `..` mean nothing special. One that ends with `/` covers every path below it, at any depth.
- A PATH that covers nothing, or only files that have arrived, changes nothing.
- A file keeps its error if it's there under another spelling, is a folder, is reached by a symbolic link,
  isn't a regular file or can't be read.
- A file isn't pending if a folder on its path, under any spelling, is a symbolic link or can't be listed,
  whatever that folder holds. The checker can't see into it, so the file keeps its error.
- A pending item's attributes are still checked, and the list of links marks it `unavailable`.
- **A pending chapter still fails the book if it's in the spine,** unless a fallback can be shown in its place,
  since a spine entry needs a document that exists.

## What it checks
- **Container:** META-INF/container.xml leads to each package document. `<container>` may directly hold only
  `<rootfiles>` and `<links>`, and `<rootfiles>` only `<rootfile>`. An element in another namespace is
  allowed too, but one in no namespace isn't.
- **XML:** well-formedness, in UTF-8 or UTF-16. It reads on past slips such as a bare `&`, but a
  mistake in a tag or in the nesting ends the check of that file.
- **DOCTYPE:** at most one in a file, before the root. It can have only a name, and then optionally `[ ]`
  that holds white space, comments and processing instructions.
- **Package:** the version, the sections and their order, valid and unique ids, and `unique-identifier`.
  An `<item>`, `<itemref>` or `<reference>` outside its place is an error, and so is text between entries,
  here or in the container. Only spaces, tabs and line ends may stand there, so a no-break space can't.
- **Metadata:** an identifier, a title, a language and one `dcterms:modified`. In collections too: no
  empty values, no element inside a value (write `&lt;p&gt;`, or use CDATA), `refines` and its cycles, and
  the files that `<link>`s name.
- **Manifest:** each item's attributes, and that its file is readable, in the book and listed once;
  `fallback` and its cycles; `media-overlay`; the `nav` and `cover-image` items. A remote item that isn't
  audio, video or a font is an error, or just a warning if some item is marked `scripted`.
- **Spine:** each entry's item, or one along its fallback chain, is an existing XHTML or SVG document
  by its declared media type; no item is repeated; at least one entry is linear.
- **Prefixes:** the package's `prefix` is pairs such as `ex: https://example.org/`. Any prefix in a
  `property`, `properties`, `scheme` or `rel` is declared there, or is one that EPUB reserves.
- **Names:** a meta's, item's or itemref's property that has no prefix, or the prefix `rendition`, is one
  that EPUB 3.3 lists for that element. None holds white space or ends with a colon.
- **Fixed layout:** `rendition:layout`, `orientation`, `spread` and `flow` have one of their values, refine
  nothing, and are given at most once in each metadata. An itemref doesn't give two values for one of
  them, or two page sides.
- **What refines what:** a `role`, `title-type`, `identifier-type`, `authority`, `term`, `source-of` or
  `collection-type` directly refines an element of the kind that it's for.
- **Left over from EPUB 2:** the spine's `toc`, the `<guide>` and `<meta name="cover">`.

## What's left out
- Archives: unpack the book first. Nor are `mimetype`, encryption.xml, signatures or the characters in
  file names checked.
- The chapters' own markup, and the contents of every other resource. So it doesn't notice a file that
  isn't of its declared type, an image that needs a fallback, or a file that the manifest doesn't list.
- Remote resources, which are never fetched.
- EPUB's extensions, such as dictionaries. **Their names are refused,** as in `properties="dictionary"`.
- Other vocabularies: which names a prefix other than `rendition` has, the URLs in `prefix`, the values of
  other properties (viewports, durations, roles), which words a link's `rel` and `properties` may have, a
  link's media type, language tags, text and page direction, and the syntax of identifiers.
- The rules of `<collection>`, `<bindings>` and the container's `<links>`, the rest of the package's schema,
  and EPUB 2 packages.
- DTDs. A DOCTYPE's declarations aren't read, so they're an error, and so is using an entity that they
  declare. **This refuses some books that EPUB allows.** To have one pass, remove the declarations, and
  write out their entities and default attributes.
- XML's finer rules on namespaces, such as that the reserved ones can't be bound again.

## What's proved, and what's only tested
The proofs take one package document at a time, once its XML has been read. `check_contents` in
src/checker.stet states the main ones. They share these limits:
- They trust the answer to "is this file there, and if not, why?". Getting that answer right for each `href`
  is only tested.
- They cover only EPUB's own elements and attributes. An `<item>` in another namespace isn't an item, and
  `opf:fallback` isn't a fallback.
- A `#fragment` in another file isn't followed, so a cycle that runs through two packages isn't found.

Proved:
- **Chains.** The fallbacks and refinements that are followed are just those that the attributes give,
  `<link>`s included. If an id is repeated, a fallback leads to the first item that has it, and a refinement
  to the first element.
- **No entry is skipped.** Each `<item>`, `<itemref>` and `<reference>` is either directly inside its
  section, where the rules below apply to it, or is an error.
- **No stray text or markup.** An element that can't hold text is an error if it has any but spaces, tabs and
  line ends, in a package or the container. Which elements those are is only tested. A Dublin Core element,
  or any `<meta>` but EPUB 2's, is an error if it holds an element.
- **No misspelled rootfile.** A container has an error if its `<container>` or a `<rootfiles>` directly holds
  an element that doesn't belong there, or a `<rootfile>` directly holds one that has a `full-path`. Elements
  in other namespaces are let through. That a sound container gets no error is only tested.
- **The spine.** An entry that names an item is reported as unreadable exactly when neither that item nor
  any along its chain is declared as XHTML or SVG and has its file in the book. A remote file doesn't count.
- **The very file.** A file counts as in the book only under the exact path that its `href` gives. It's proved
  that the search of the book's folder finds a file only by opening the path that it was given. That it's
  given the right path, and stays exact on a disk that ignores case, isn't proved.
- **Cycles.** Each one is reported as an error, once, at one of its members, with a message that's made
  from exactly its members, in order. Nothing else is reported as a cycle.
- **Broken references.** Whatever else is wrong in the package, there's an error at each of these, and it
  removes no other finding:
  - an `idref`, `fallback`, `refines`, `media-overlay` or `toc` that names nothing
  - an item's or link's `href` that can't be resolved, or whose local file is lacking and isn't pending
  - an `href` in the guide that names no file in the manifest
  - a `unique-identifier` that no `<dc:identifier>` has as its id, if there's a `<metadata>`
- **Pending files.** A file is pending exactly when a PATH covers it, it was found to be missing, and the
  search for other spellings ruled them out. It never does if it tried a folder and couldn't list it. That it
  tries every spelling, and can't list a link, is only tested. Each item's or link's `href` that names a pending
  file gets the warning. That the warning replaces the error, so that the book can pass, is only tested.
- **Remote items.** Unless an item in the same manifest is marked `scripted`, there's an error at the `href`
  of each remote item that isn't audio, video or a font. Which media types those are is only tested.
- **Names.** The prefixes that count as declared are just the reserved ones and those that `prefix` pairs
  with a URL. Each name that's undeclared, or unknown where it stands, has an error at its attribute. The
  check of a name reports nothing if it's declared and known. Which characters a prefix may have is only tested.
- **Names, settings and what refines what** are checked without removing any other finding.
- **The verdict.** Once the report is written, the exit code is 0 if it holds no error, and 1 otherwise. With 0,
  every package document that was found in the container was checked, and there was at least one. None has
  a cycle or an unreadable spine entry.
- **Every fault is shown.** Each finding that reaches the report is printed, with or without `-q`. The errors
  above do reach it. That those in the XML, the version, the sections and the ids do is only tested.
- **No hangs or crashes.** Checking a book and building the report never panic. Every loop that doesn't wait
  for the disk comes to an end. Those that do aren't proved, but each just goes through a list or a path's
  names. This supposes that the disk answers and memory doesn't run out, and sets no limit on the time.

Only tested:
- What the proofs start from: reading the XML and its positions, finding the container's rootfiles,
  resolving a URL and telling whether it's remote, and dropping a media type's case and parameters.
- Looking a file up: asking for the right path, finding other spellings, and telling why it can't be opened.
  Twenty names that differ in case, escapes, accents or folder are each tried as the only file, and as the
  only one that's missing. Generated trees of files, links and locked folders are compared with a plain model.
- What's printed: each finding's line and column, that it has a whole line to itself, the count in the last
  line, and the messages' words, including the names in a cycle.
- The list of links, including that the document shown for an entry is the first along its chain.
- That the PATHs are those on the command line, and a pending file's place in the report.
- The rules on DOCTYPEs. Generated ones are compared with the grammar above.
- That the XML declaration's values count as written.
- The error for words left over in `prefix`, the settings' metas, an itemref's conflicts, what has to refine
  what, and the order of errors at one position. Generated prefixes and itemrefs are compared with plain
  models. Every listed name, and names that are nearly one, are tried on each kind of element.
- That a sound reference gets no error, and that a scripted item makes a remote image just a warning.
  Generated books are compared with a plain model.
- Every other check above. To see that none of their faults hides another, 56 faults are tried alone, in
  every pair, all at once and in random mixes.
- Speed: a chain of 100,000 links takes about half a second.

Checked by the compiler: no check asks for the count or the list of what has been found so far, and only
the checks of fallbacks and refinements report cycles. Those of names, settings and what refines what
aren't given the list of links, so they can't change it.

Enforced at run time, by the limits in package.stet: it writes no file, uses no network, and reads only
the folder that it's given.
