# Reviews

## 2027-01-06, at 51634e9
Tried on the built program:
- About 120 books and command lines made by hand: `--pending` with links, pipes, other spellings and odd
  names; encodings, dates and URLs; markup in comments and CDATA; a book inside a book; and a full disk.
- 5,000 random books, against a separate model of the spine, both kinds of cycle and pending files. All agreed.
- A package cut short at each byte, and 15,000 damaged ones. None that's cut short, or that expat refuses, passed.
- A cycle of 100,000 items, half of them pending (2 s), and 10,000 packages (0.4 s). Nothing hung or crashed.

Not tried: files without read permission, a disk that ignores case, and a book that changes during the check.

### Bugs, worst first
Each input is a change to a book that passes, whose package is EPUB/package.opf.

1. **Text between entries passes if it's invisible.**
   - Input: indent an `<item>` with two no-break spaces (U+00A0), as pasting from a web page can. The same
     goes for `&#160;`, U+3000, U+200B and U+FEFF, and in `<metadata>`, `<spine>` and `<rootfiles>`.
   - Right: `<manifest> can't hold text`, and exit 1, as for an `x` there. README.md says that text between
     entries is an error, and these aren't white space in XML. The program itself calls a no-break space
     text when it's before the root.
   - Seen: `Passed: 0 errors, 0 warnings`, and exit 0.
2. **A file is called pending if it's both spelled another way and behind a symbolic link.**
   - Input: an item with `href="audio/2.mp3"`, the file r/2.mp3, a link `EPUB/Audio -> ../r`, and
     `--pending EPUB/`.
   - Right: it keeps its error, and exit 1. README.md says so of a file that's there under another spelling
     or is reached by a link. Either alone does fail: a real folder `Audio`, or a link called `audio`.
   - Seen: `warning: the file EPUB/audio/2.mp3 is pending`, and exit 0.
3. **A rootfile's media type is refused for its case or a parameter.** Minor.
   - Input: `media-type="Application/OEBPS-Package+XML"` or `"application/oebps-package+xml; charset=utf-8"`
     on the `<rootfile>`.
   - Right: it passes, as NOTES.md says that media types are compared without their case and parameters.
   - Seen: `error: <rootfile> needs media-type="application/oebps-package+xml"`, and exit 1.
4. **`unique-identifier` can mean the second holder of an id.** Minor, as the book fails anyway.
   - Input: `<dc:title id="uid">Ti</dc:title>` before `<dc:identifier id="uid">1</dc:identifier>`, with
     `unique-identifier="uid"`.
   - Right: NOTES.md says that a reference means the first, so it gets the error `names no <dc:identifier>`.
   - Seen: only the error for the repeated id. The links show `unique-identifier -> uid (1)`, while a
     `refines="#uid"` in the same report leads to the title.

### For the owner to decide
These follow from what README.md or NOTES.md says, but could hurt an editor. Each was tried.

A faulty book passes:
- **A cycle of refinements through two packages.** Each lists the other in its manifest, and has a meta `m`
  that refines the other's, as in `refines="b.opf#m"`. Fragments in other files aren't checked, though SPEC.md
  wants cycles rejected. `refines="nav.xhtml#nope"` passes too.
- **A reference that isn't recognized as one:** an item that names itself by `opf:fallback`, a meta that does
  by `opf:refines`, `<spine Toc="gone">`, or `<Link href="gone.xml"/>` or `<item xmlns="" …/>` in the metadata.
- **A pending file whose folder is already wrong.** `audio/2.mp3` is pending when `audio` is a regular file or
  a pipe, or when the folder was delivered as `Audio` and doesn't hold it yet.
- **Two items whose files differ only in case,** as `a.xhtml` and `A.xhtml`. Some disks can hold only one.
- **An empty chapter file,** as a failed copy may leave, counts as readable.

A book fails, or a fault is held back:
- **A pending chapter in the spine fails the book,** though the ticket says that waiting for a file shouldn't.
  This is the open question in NOTES.md, and the one here that an editor is likeliest to meet.
- **A PATH copied from the report covers nothing if the name has a direction mark,** such as U+200F, since the
  report shows that as U+FFFD. NOTES.md says this only of control characters.
- **Some valid books are refused:** those with `properties="dictionary"`, or an entity of their own.
- **A bare `<` in a value,** as in `a < b`, ends the check of that file, so a missing file goes unreported.
