# Reviews

## 2027-01-06, at 51634e9
Tried on the built program:
- About 120 books and command lines made by hand: `--pending` with links, pipes, other spellings and odd
  names; encodings, dates and URLs; markup in comments and CDATA; a book inside a book; and a full disk.
- 5,000 random books, against a separate model of the spine, both kinds of cycle and pending files. All agreed.
- A package cut short at each byte, and 15,000 damaged ones. None that's cut short, or that expat refuses, passed.
- A cycle of 100,000 items, half of them pending (2 s), and 10,000 packages (0.4 s). Nothing hung or crashed.

Not tried: files without read permission, a disk that ignores case, and a book that changes during the check.

### Bugs, worst first
Each input is a change to a book that passes, whose package is EPUB/package.opf.

1. **Text between entries passes if it's invisible.**
   - Input: indent an `<item>` with two no-break spaces (U+00A0), as pasting from a web page can. The same
     goes for `&#160;`, U+3000, U+200B and U+FEFF, and in `<metadata>`, `<spine>` and `<rootfiles>`.
   - Right: `<manifest> can't hold text`, and exit 1, as for an `x` there. README.md says that text between
     entries is an error, and these aren't white space in XML. The program itself calls a no-break space
     text when it's before the root.
   - Seen: `Passed: 0 errors, 0 warnings`, and exit 0.
2. **A file is called pending if it's both spelled another way and behind a symbolic link.**
   - Input: an item with `href="audio/2.mp3"`, the file r/2.mp3, a link `EPUB/Audio -> ../r`, and
     `--pending EPUB/`.
   - Right: it keeps its error, and exit 1. README.md says so of a file that's there under another spelling
     or is reached by a link. Either alone does fail: a real folder `Audio`, or a link called `audio`.
   - Seen: `warning: the file EPUB/audio/2.mp3 is pending`, and exit 0.
3. **A rootfile's media type is refused for its case or a parameter.** Minor.
   - Input: `media-type="Application/OEBPS-Package+XML"` or `"application/oebps-package+xml; charset=utf-8"`
     on the `<rootfile>`.
   - Right: it passes, as NOTES.md says that media types are compared without their case and parameters.
   - Seen: `error: <rootfile> needs media-type="application/oebps-package+xml"`, and exit 1.
4. **`unique-identifier` can mean the second holder of an id.** Minor, as the book fails anyway.
   - Input: `<dc:title id="uid">Ti</dc:title>` before `<dc:identifier id="uid">1</dc:identifier>`, with
     `unique-identifier="uid"`.
   - Right: NOTES.md says that a reference means the first, so it gets the error `names no <dc:identifier>`.
   - Seen: only the error for the repeated id. The links show `unique-identifier -> uid (1)`, while a
     `refines="#uid"` in the same report leads to the title.

### For the owner to decide
These follow from what README.md or NOTES.md says, but could hurt an editor. Each was tried.

A faulty book passes:
- **A cycle of refinements through two packages.** Each lists the other in its manifest, and has a meta `m`
  that refines the other's, as in `refines="b.opf#m"`. Fragments in other files aren't checked, though SPEC.md
  wants cycles rejected. `refines="nav.xhtml#nope"` passes too.
- **A reference that isn't recognized as one:** an item that names itself by `opf:fallback`, a meta that does
  by `opf:refines`, `<spine Toc="gone">`, or `<Link href="gone.xml"/>` or `<item xmlns="" …/>` in the metadata.
- **A pending file whose folder is already wrong.** `audio/2.mp3` is pending when `audio` is a regular file or
  a pipe, or when the folder was delivered as `Audio` and doesn't hold it yet.
- **Two items whose files differ only in case,** as `a.xhtml` and `A.xhtml`. Some disks can hold only one.
- **An empty chapter file,** as a failed copy may leave, counts as readable.

A book fails, or a fault is held back:
- **A pending chapter in the spine fails the book,** though the ticket says that waiting for a file shouldn't.
  This is the open question in NOTES.md, and the one here that an editor is likeliest to meet.
- **A PATH copied from the report covers nothing if the name has a direction mark,** such as U+200F, since the
  report shows that as U+FFFD. NOTES.md says this only of control characters.
- **Some valid books are refused:** those with `properties="dictionary"`, or an entity of their own.
- **A bare `<` in a value,** as in `a < b`, ends the check of that file, so a missing file goes unreported.

## 2027-01-06, second review, at 02bbea0
The code hasn't changed since the review above, so its bugs and gaps stand, and aren't repeated. Tried on the
built program:
- Files and folders without permission to be read, listed or entered, with `--pending`.
- 3,000 checks while a file was being swapped for a pipe or a link, or the package was being rewritten. None
  hung or crashed, and no half-written package passed.
- 3,000 random faulty books, each written plainly and then with other prefixes, encodings, line ends,
  character references and CDATA. The links, the faults and the places that they point at all agreed.
- 130,000 characters in file names, plain and escaped, present and pending, and 15,000 other spellings of them.
- 50,000 files in one folder with only 16 open files allowed (1 s), and 300 MB of noise as the package (5 s).
- About 90 books and command lines made by hand: the container, nested elements, remote URLs, odd names for
  BOOK, and a closed output.

Not tried: a disk that ignores case.

### Bugs, worst first
Each input is a change to a book that passes, whose package is EPUB/package.opf.

1. **A file that's there under another spelling is called pending if its folder can't be listed.**
   - Input: an item with `href="audio/1.mp3"`, the file EPUB/Audio/1.mp3, `chmod 000 EPUB/Audio`, and
     `--pending EPUB/`. Or the file EPUB/audio/1.MP3, and `chmod 100 EPUB/audio`. Permissions have to apply
     to whoever runs it, which they normally don't for root.
   - Right: it keeps its error, and exit 1. The ticket and README.md say so of a file that's there under another
     spelling or can't be read. Either alone does fail: a readable `Audio`, or an `audio` with mode 000.
   - Seen: `warning: the file EPUB/audio/1.mp3 is pending`, and exit 0.
2. **A character reference in the XML declaration passes.** Minor, as few tools would write one.
   - Input: begin the package with `<?xml version="1&#46;0"?>`. The same goes for `encoding="UTF&#45;8"` and
     `standalone="&#121;es"`.
   - Right: an error, and exit 1. README.md says that well-formedness is checked, and XML allows no reference
     there. expat refuses all three.
   - Seen: `Passed: 0 errors, 0 warnings`, and exit 0.

### For the owner to decide
README.md and NOTES.md leave these out or allow them, but they could hurt an editor. Each was tried.

A faulty book passes:
- **A second package goes unchecked if its entry is misspelled,** as `<rootFile …/>` or `<rootfile xmlns="" …/>`
  beside a sound one. Its fallback cycle isn't reported. An unknown element in `<manifest>` would be an error.
- **A file that came under a mangled name is pending for good:** `a%20b.mp3` on the disk for `href="a%20b.mp3"`,
  a name with a space at its end, or `audio\1.mp3` as one name, which a zip from Windows can leave. So is
  `Işık.mp3` for `ışık.mp3`, or `İzmir.mp3` for `izmir.mp3`, which differ only in case in Turkish.
- **A remote item's host can be any text,** as in `https://{{host}}/a.mp3` or `https://https://a.org/a.mp3`. The
  same remote file can also be listed twice, as `https://a.org/a.mp3` and `HTTPS://A.org/x/../a.mp3`.
- **A second `dcterms:modified` isn't seen if it's inside another entry,** such as a `<dc:creator>` that's closed
  too late, even if its value isn't a date.
- **Other broken references:** a `<link href="gone.xhtml">` in the container's `<links>`, and a `handler` in
  `<bindings>` that names no item. A link to `onix:1.xml` counts as remote, so no file is looked for.
- **A `<link>` with no `rel`,** and a `<meta name="cover"/>` with no `content`.

A book fails, with a message that could mislead:
- **`<dc:description><p>A novel.</p></dc:description>` "has no value",** while `A <i>novel</i>.` there passes.
  The markup is the mistake in both.
- **A covered file that's removed during the check** can get `doesn't exist` in place of `is pending`.
