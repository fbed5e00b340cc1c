import server/scenarios { remove_file, write_file }
import ./commands { container_path, expect_findings, with_book }
import ./samples { chapter, container_of, item, package_with, rootfile }

// The ways that a <rootfile> can be written, of which only the first is right.
type Form =
  | closed
  | around_the_rest
  | without_bracket
  | misspelled
  | in_no_namespace
  | in_misspelled_list

test "every rootfile is found, or else there's an error" (forms: [Form; 3]) {
  var written = List<Text>(), end_tags = List<Text>()
  for number, form in forms {
    tag = rootfile("{number}.opf")
    written.push(match form {
      :closed => tag
      :around_the_rest => tag.replace("/>", ">")
      :without_bracket => tag.replace("<", "")
      :misspelled => tag.replace("rootfile", "rootFile")
      :in_no_namespace => tag.replace("rootfile", "rootfile xmlns=''")
      :in_misspelled_list => "</rootfiles><rootFiles xmlns=''>{tag}</rootFiles><rootfiles>"
    })

    if form == :around_the_rest { end_tags.push("</rootfile>") }
  }

  var findings = Findings()
  found = rootfiles(container_of(written + end_tags), edit findings).map(each => each.path)
  expect (found == ["0.opf", "1.opf", "2.opf"]) == (findings.count(:error) == 0)
}

// Returns what's found in a sound container that has `added` on line 4, at the end of `parent`.
fn faults_with(added: Str, parent: Str) -> List<Text> {
  source = container_of([rootfile("a.opf")]).replace("</{parent}>", "\n{added}</{parent}>")
  var findings = Findings()
  expect rootfiles(source, edit findings).map(each => each.path) == ["a.opf"]
  findings.lines()
}

test "an element in another namespace may stand among the entries" {
  added = each("<x:note xmlns:x='urn:x'/>", "<rootfile xmlns='urn:x'><a/></rootfile>", "<xml:a/>")
  expect faults_with(added, each("container", "rootfiles")) == []
}

test "links belong in the container, and not among its rootfiles" {
  links = "<links><link href='a.xhtml' rel='mapping'/></links>"
  expect faults_with(links, "container") == []
  expect faults_with(links, "rootfiles") == ["4:1: error: <links> doesn't belong in <rootfiles>"]
}

test "an element that doesn't belong is named as it's written" {
  parent = each("container", "rootfiles")
  (tag, rest) = each(("links", "xmlns=''"), ("c:file", "xmlns:c='{namespace}'"), ("container", ""))
  expect faults_with("<{tag} {rest}/>", parent)
    == ["4:1: error: <{tag}> doesn't belong in <{parent}>"]
}

test "a misspelled rootfile is reported in a list that's out of place" {
  expect faults_with("<links><rootfiles><rootFile/></rootfiles></links>", "container")
    == ["4:19: error: <rootFile> doesn't belong in <rootfiles>"]
}

test "a rootfile that's closed too late hides no misspelled one" {
  outer = rootfile("a.opf").replace("/>", ">")
  inner = rootfile("b.opf").replace("rootfile", "rootFile")
  var findings = Findings()
  _ = rootfiles(container_of([outer, inner, "<note/></rootfile>"]), edit findings)
  expect findings.lines() == ["3:1: error: <rootFile> doesn't belong in <rootfile>"]
}

test "each package is checked in full, whatever is wrong with the others" with scenarios {
  listed = ["a", "b", "c", "package"].map(name => rootfile("EPUB/{name}.opf"))
  with_book(container: container_of(listed), () => {
    write_file("book/EPUB/a.opf", "")
    write_file("book/EPUB/c.opf", package_with(metadata: "<link href='r.xml'/>"))
    expect_findings([
      "META-INF/container.xml:3:11: error: the package document EPUB/b.opf doesn't exist",
      "EPUB/a.opf:1:1: error: there's no root element, so this file can't be checked further",
      "EPUB/c.opf:3:7: error: the file EPUB/r.xml doesn't exist",
    ])
  })
}

test "a book fails if its container doesn't lead to a package document" with scenarios {
  with_book(() => {
    write_file(container_path, container_of([]))
    expect_findings(["META-INF/container.xml:1:1: error: no <rootfile> names a package document"])
    write_file(container_path, "<container/>")
    expect_findings([
      `META-INF/container.xml:1:1: error: the root element has to be <container xmlns="urn:oasis:names:tc:opendocument:xmlns:container">`,
    ])
    write_file(container_path, "<container>")
    expect_findings([
      "META-INF/container.xml:1:1: error: <container> is never closed, so this file can't be checked further",
    ])
    remove_file(container_path)
    expect_findings([
      "META-INF/container.xml:1:1: error: this file doesn't exist, so the package document can't be found",
    ])
  })
}

test "a broken rootfile doesn't hide the faults of another" with scenarios {
  listed = ["epub/package.opf", "../a.opf", "https://example.org/a.opf", "b.opf", "./b.opf"].map(
    url => rootfile(url)
  )
  with_book(container: container_of(listed + ["<rootfile/>"]), () => {
    write_file("book/b.opf", "<package>")
    expect_findings([
      "META-INF/container.xml:2:11: error: the package document epub/package.opf doesn't exist, though EPUB/package.opf does, and names have to match exactly",
      `META-INF/container.xml:3:11: error: full-path "../a.opf" leads out of the book's folder`,
      `META-INF/container.xml:4:11: error: full-path "https://example.org/a.opf" has to name a file in the book`,
      `META-INF/container.xml:7:1: error: <rootfile> needs media-type="application/oebps-package+xml"`,
      "META-INF/container.xml:7:1: error: <rootfile> needs a value for full-path",
      "b.opf:1:1: error: <package> is never closed, so this file can't be checked further",
    ])
  })
}

test "a rootfile inside another is reported" with scenarios {
  outer = rootfile("EPUB/package.opf").replace("/>", ">")
  source = container_of([outer, rootfile("gone.opf"), "</rootfile>"])
  with_book(container: source, () => expect_findings([
    "META-INF/container.xml:3:1: error: <rootfile> has to be directly inside the container's <rootfiles>",
  ]))
}

test "a misspelled rootfile is an error, and its package isn't checked" with scenarios {
  second = rootfile("EPUB/b.opf")
  source = container_of(
    [
      rootfile("EPUB/package.opf"),
      second.replace("rootfile", "rootFile"),
      second.replace("rootfile", "rootfile xmlns=''"),
    ],
    after_rootfiles: "\n{second.replace("rootfile", "Rootfile")}\n{second}",
  )
  with_book(package_with(spine: "<itemref idref='gone'/>"), container: source, () => {
    write_file("book/EPUB/b.opf", package_with(manifest: item("a", "text/css", "a")))
    expect_findings([
      "META-INF/container.xml:3:1: error: <rootFile> doesn't belong in <rootfiles>",
      "META-INF/container.xml:4:1: error: <rootfile> doesn't belong in <rootfiles>",
      "META-INF/container.xml:6:1: error: <Rootfile> doesn't belong in <container>",
      "META-INF/container.xml:7:1: error: <rootfile> has to be directly inside the container's <rootfiles>",
      `EPUB/package.opf:7:10: error: idref "gone" names no manifest item`,
    ])
  })
}

test "a rootfile's media type has to be exact, but its package is still checked" with scenarios {
  exact = "application/oebps-package+xml"
  written = each("Application/OEBPS-Package+XML", "application/oebps-package+xml; charset=utf-8")
  package = package_with(manifest: chapter("a", "a.xhtml"), spine: "<itemref idref='a'/>")
  source = container_of([rootfile("EPUB/package.opf").replace(exact, written)])
  with_book(
    package,
    container: source,
    () => expect_findings(
      [
        "META-INF/container.xml:2:1: error: <rootfile> needs media-type=\"{exact}\"",
        "EPUB/package.opf:5:7: warning: the file EPUB/a.xhtml is pending",
        `EPUB/package.opf:7:1: error: spine entry "a" is unreadable: its file isn't in the book, and it has no fallback`,
      ],
      pending: ["EPUB/"],
    ),
  )
}

test "a rootfile that swallows others hides no fault, and is checked once" with scenarios {
  source = container_of([
    rootfile("EPUB/package.opf").replace("/>", ">"),
    rootfile("EPUB/b.opf").replace("rootfile", "rootFile"),
    rootfile("EPUB/c.opf"),
    "<note/>",
    "</rootfile>",
    rootfile("./EPUB/package.opf"),
    rootfile("EPUB/gone.opf"),
    "<xml:a/>",
  ])
  package = package_with(metadata: "<dc:creator id='title'>Ann Lee</dc:creator>")
  with_book(package, container: source, () => expect_findings([
    "META-INF/container.xml:3:1: error: <rootFile> doesn't belong in <rootfile>",
    "META-INF/container.xml:4:1: error: <rootfile> has to be directly inside the container's <rootfiles>",
    "META-INF/container.xml:8:11: error: the package document EPUB/gone.opf doesn't exist",
    `EPUB/package.opf:3:13: error: id "title" is already used at 2:117`,
  ]))
}
