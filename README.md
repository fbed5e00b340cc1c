# opfcheck

opfcheck is a command that a production editor runs on an unpacked EPUB 3.3 book, before sending it to stores.
It reads the book's package document, which is the XML file that holds the metadata, lists the book's files
(the manifest) and gives their reading order (the spine). It shows where the spine, the fallbacks and the
metadata refinements lead. Then it reports cycles, broken references, unreadable spine entries and other
faults, each with its file, line and column.

## Checking a book
Build the program, and give it the folder that holds the book's META-INF. With `-q`, it prints only the faults.

    stet build
    tmp/main examples/tides
    tmp/main -q examples/tides

That book has three mistakes. Without `-q`, the checker prints:

    Reading order in EPUB/package.opf
      1. nav -> EPUB/nav.xhtml
      2. one -> unreadable
      3. data -> EPUB/chart.svg (by fallback)
      4. notes (not linear) -> unreadable

    Fallbacks in EPUB/package.opf
      data (text/csv, EPUB/tides.csv) -> chart (image/svg+xml, EPUB/chart.svg)
      notes (text/plain, EPUB/notes.txt) -> draft (text/markdown, EPUB/notes.md)
      draft (text/markdown, EPUB/notes.md) -> notes (text/plain, EPUB/notes.txt)

    Refinements in EPUB/package.opf
      role "aut" -> #author (dc:creator "Ann Lee")
      role "edt" -> #editor (not found)

    Other links in EPUB/package.opf
      unique-identifier -> isbn (urn:isbn:9780000000002)
      nav -> nav (application/xhtml+xml, EPUB/nav.xhtml)

    EPUB/package.opf:9:11: error: refines "#editor" names no element
    EPUB/package.opf:14:20: error: the file EPUB/Chapter1.xhtml doesn't exist, though EPUB/chapter1.xhtml does, and names have to match exactly
    EPUB/package.opf:17:5: error: fallback cycle: notes (17:5) -> draft (18:5) -> notes
    EPUB/package.opf:22:5: error: spine entry "one" is unreadable: its file isn't in the book, and it has no fallback
    EPUB/package.opf:24:5: error: spine entry "notes" is unreadable: it isn't XHTML or SVG, and no fallback along its chain is an existing XHTML or SVG document
    Failed: 5 errors, 0 warnings

It exits with 0 if there are no errors (warnings are allowed), 1 if there are, 2 if the command line
is wrong or the folder can't be opened, and 3 if the report couldn't be written.

## Files that haven't arrived yet
`--pending PATH` names a file that you're waiting for, and may be given any number of times. If an item's or
a link's `href` names that file and it doesn't exist, the error becomes a warning. The book in
examples/harbor still lacks its cover and a recording:

    tmp/main -q --pending EPUB/cover.jpg --pending EPUB/audio/ examples/harbor

That prints:

    EPUB/package.opf:11:22: warning: the file EPUB/cover.jpg is pending
    EPUB/package.opf:12:22: warning: the file EPUB/audio/gulls.mp3 is pending
    Passed: 0 errors, 2 warnings

These are the option's rules:
- Write PATH as the report does, from the book's folder. It's compared exactly, so case matters, and escapes,
  `*`, `.` and `..` mean nothing special. One that ends with `/` covers every path below it, at any depth.
- A PATH that covers nothing, or only files that have arrived, changes nothing.
- A file keeps its error if it's there under another spelling, is a folder, is reached by a symbolic link,
  isn't a regular file or can't be read.
- A file isn't pending if a folder on its path, under any spelling, is a symbolic link or can't be listed,
  whatever that folder holds. The checker can't see into it, so the file keeps its error.
- A pending item's attributes are still checked, and the list of links marks it `unavailable`.
- **A pending chapter still fails the book if it's in the spine,** unless a fallback can be shown in its place,
  since a spine entry needs a document that exists.

## What it checks
- **Container:** META-INF/container.xml leads to each package document. `<container>` may directly hold only
  `<rootfiles>` and `<links>`, and `<rootfiles>` only `<rootfile>`. An element in another namespace is
  allowed too, but one in no namespace isn't.
- **XML:** Each file is well formed, and in UTF-8 or UTF-16. The checker reads on past slips such as a bare `&`,
  but a mistake in a tag or in the nesting ends the check of that file.
- **DOCTYPE:** A file has at most one, before the root. It can have only a name, and then optionally `[ ]`
  that holds white space, comments and processing instructions.
- **Package:** The version is 3.0, the sections are there and in order, the ids are valid and unique, and
  `unique-identifier` names an identifier.
  An `<item>`, `<itemref>` or `<reference>` outside its place is an error, and so is text between entries,
  here or in the container. Only spaces, tabs and line ends may stand there, so a no-break space can't.
- **Metadata:** There's an identifier, a title, a language and one `dcterms:modified`. Each Dublin Core element,
  and each `<meta>` but EPUB 2's, has a value with no element inside it (write `&lt;p&gt;`, or use CDATA).
  Each `refines` names something and is in no cycle, and each `<link>`'s file exists. The rules on values,
  `refines` and links hold in collections too.
- **Manifest:** Each item has the attributes that it needs, and its file is readable, in the book and listed
  once. Each `fallback` and `media-overlay` names an item, and no fallback is in a cycle. One item is the `nav`,
  and at most one is the `cover-image`. A remote item that isn't audio, video or a font is an error, or just a
  warning if some item is marked `scripted`.
- **Spine:** Each entry's item, or one along its fallback chain, is an existing XHTML or SVG document
  by its declared media type. No item is repeated, and at least one entry is linear.
- **Prefixes:** The package's `prefix` is pairs such as `ex: https://example.org/`. Any prefix in a
  `property`, `properties`, `scheme` or `rel` is declared there, or is one that EPUB reserves.
- **Names:** A meta's, item's or itemref's property that has no prefix, or the prefix `rendition`, is one
  that EPUB 3.3 lists for that element. None holds white space or ends with a colon.
- **Fixed layout:** `rendition:layout`, `orientation`, `spread` and `flow` have one of their values, refine
  nothing, and are given at most once in each metadata. An itemref doesn't give two values for one of
  them, or two page sides.
- **What refines what:** A `role`, `title-type`, `identifier-type`, `authority`, `term`, `source-of` or
  `collection-type` directly refines an element of the kind that it's for.
- **Left over from EPUB 2:** The spine's `toc`, the `<guide>` and `<meta name="cover">` lead to items.

## What's left out
- It doesn't read archives, so unpack the book first. Nor does it check `mimetype`, encryption.xml, signatures
  or the characters in file names.
- It doesn't read the chapters' own markup, or the contents of any other resource. So it doesn't notice a file
  that isn't of its declared type, an image that needs a fallback, or a file that the manifest doesn't list.
- It never fetches a remote resource.
- It doesn't know EPUB's extensions, such as dictionaries. **Their names are refused,** as in
  `properties="dictionary"`.
- It doesn't know other vocabularies. So it doesn't check which names a prefix other than `rendition` has, the
  URLs in `prefix`, the values of other properties (viewports, durations, roles), which words a link's `rel` and
  `properties` may have, a link's media type, language tags, text and page direction, or identifiers' syntax.
- It doesn't check the rules of `<collection>`, `<bindings>` and the container's `<links>`, the rest of the
  package's schema, or EPUB 2 packages.
- It doesn't read DTDs. So a DOCTYPE's declarations are an error, and so is using an entity that they
  declare. **This refuses some books that EPUB allows.** To have one pass, remove the declarations, and
  write out their entities and default attributes.
- It doesn't check XML's finer rules on namespaces, such as that the reserved ones can't be bound again.

A book can also pass with these faults, so look out for them yourself:
- An empty chapter file counts as existing.
- Two items whose files differ only in case both pass, though some disks can hold only one of the files.
- A file that came under a mangled name, such as `a%20b.mp3` on the disk for `href="a%20b.mp3"`, stays pending.
  That `href` names `a b.mp3`.
- A remote item's host may be any text, as in `https://{{host}}/a.mp3`.
- Text, a broken `href` or a misspelled rootfile inside the container's `<links>` isn't noticed.
- EPUB 2's `<meta>` needs no value, so one that's closed too late can hide a second `dcterms:modified`.

## What's proved
A proof covers every book, while a test covers only the books that were tried. `stet prove --thorough` checks
the proofs, and `check_contents` in src/checker.stet states the main ones.

The proofs take one document at a time, once its XML has been read. They rely on the steps under
[What's only tested](#whats-only-tested), such as finding out whether a file is there. They cover only EPUB's
own elements and attributes, so an `<item>` in another namespace isn't an item, and `opf:fallback` isn't a
fallback. A `#fragment` in another file isn't followed, so a cycle that runs through two packages isn't found.

### The spine and cycles
- An entry that names an item is reported as unreadable exactly when neither that item nor any along its chain
  is declared as XHTML or SVG and has its file in the book. A remote file doesn't count.
- The fallbacks and refinements that are followed are just those that the attributes give, `<link>`s included.
  If an id is repeated, a fallback leads to the first item that has it, and a refinement to the first element.
- Each cycle is reported as an error, once, at one of its members, with a message that's made from exactly its
  members, in order. Nothing else is reported as a cycle.

### Broken references
Whatever else is wrong in the package, each of these gets an error, which removes no other finding:
- An `idref`, `fallback`, `refines`, `media-overlay` or `toc` names nothing.
- An item's or link's `href` can't be resolved, or its local file is lacking and isn't pending.
- An `href` in the guide names no file in the manifest.
- There's a `<metadata>`, but no `<dc:identifier>` has the id that `unique-identifier` gives.

### Files
- The search of the book's folder finds a file only by opening the exact path that it was given.
- A file is pending exactly when a PATH covers it, it was found to be missing, and the search for other
  spellings ruled them out. That search never rules them out if it tried a folder and couldn't list it.
- Each item's or link's `href` that names a pending file gets the warning.
- Unless an item in the same manifest is marked `scripted`, there's an error at the `href` of each remote item
  that isn't audio, video or a font.

### What stands where
- Each `<item>`, `<itemref>` and `<reference>` is either directly inside its section, where the other rules
  apply to it, or is an error.
- An element that can't hold text is an error if it has any but spaces, tabs and line ends, in a package or
  the container.
- A Dublin Core element, or any `<meta>` but EPUB 2's, is an error if it holds an element.
- A container has an error if its `<container>` or a `<rootfiles>` directly holds an element that doesn't belong
  there, or a `<rootfile>` directly holds one that has a `full-path`. Elements in other namespaces are let through.

### Names
- The prefixes that count as declared are just the reserved ones and those that `prefix` pairs with a URL.
- Each name that's undeclared, or unknown where it stands, has an error at its attribute. The check of a name
  reports nothing if it's declared and known.
- The checks of names, settings and what refines what remove no other finding.

### The report and the verdict
- Once the report is written, the exit code is 0 if it holds no error, and 1 otherwise.
- With 0, every package document that was found in the container was checked, and there was at least one. None
  has a cycle or an unreadable spine entry.
- Each finding that reaches the report is printed, with or without `-q`. The errors above do reach it.

### No hangs or crashes
Checking a book and building the report never panic, and every loop that doesn't wait for the disk comes to an
end. This supposes that the disk answers and memory doesn't run out, and sets no limit on the time.

## What's only tested
`stet test --thorough --scripts` runs the tests.

### Steps that the proofs rely on
- The XML is read correctly, with its positions, and the container's rootfiles are found.
- A URL is resolved correctly, and is found to be local or remote. A media type loses its case and parameters.
- Each file is looked up by the right path, and the right reason is given if it can't be opened. Twenty names
  that differ in case, escapes, accents or folder are each tried as the only file, and as the only one that's
  missing. That the lookup stays exact on a disk that ignores case isn't proved, and no such disk is tried.
- The search for other spellings tries every one, and can't list a link. Generated trees of files, links and
  locked folders are compared with a plain model.
- The checker knows which elements can't hold text, which media types are audio, video or fonts, and which
  characters a prefix may have.

### Sound books pass
- A sound container or reference gets no error, and a scripted item makes a remote image just a warning.
  Generated books are compared with a plain model.
- The PATHs are those on the command line. A pending file's warning replaces its error, and stands in its place
  in the report, so that the book can pass.

### What's printed
- Errors in the XML, the version, the sections and the ids reach the report.
- Each finding has a whole line to itself, with the right position and words, including the names in a cycle.
  The count in the last line is right.
- The list of links is right, and the document shown for an entry is the first along its chain.

### The other checks
- DOCTYPEs are held to the grammar above, which generated ones are compared with. The XML declaration's values
  count as written.
- There are errors for words left over in `prefix`, faulty settings, an itemref's conflicts and a meta that
  refines the wrong thing, and the errors at one position come in order. Generated prefixes and itemrefs are
  compared with plain models. Every listed name, and names that are nearly one, are tried on each kind of element.
- Every other check under "What it checks" is only tested too. To see that none of their faults hides another,
  56 faults are tried alone, in every pair, all at once and in random mixes.

### Time
- The loops that wait for the disk come to an end. Each just goes through a list or a path's names.
- A chain of 100,000 links takes about half a second.

## What Stet enforces
The compiler checks that no check asks for the count or the list of what has been found so far, and that only
the checks of fallbacks and refinements report cycles. Those of names, settings and what refines what
aren't given the list of links, so they can't change it.

At run time, the limits in package.stet ensure that the checker writes no file, uses no network, and reads only
the folder that it's given.
