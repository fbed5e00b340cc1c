import ./samples { container_of, rootfile }

// The ways that a <rootfile> can be written, of which only the first is right.
type Form =
  | closed
  | around_the_rest
  | without_bracket
  | misspelled
  | in_no_namespace
  | in_misspelled_list

test "every rootfile is found, or else there's an error" (forms: [Form; 3]) {
  var written = List<Text>(), end_tags = List<Text>()
  for number, form in forms {
    tag = rootfile("{number}.opf")
    written.push(match form {
      :closed => tag
      :around_the_rest => tag.replace("/>", ">")
      :without_bracket => tag.replace("<", "")
      :misspelled => tag.replace("rootfile", "rootFile")
      :in_no_namespace => tag.replace("rootfile", "rootfile xmlns=''")
      :in_misspelled_list => "</rootfiles><rootFiles xmlns=''>{tag}</rootFiles><rootfiles>"
    })

    if form == :around_the_rest { end_tags.push("</rootfile>") }
  }

  var findings = Findings()
  found = rootfiles(container_of(written + end_tags), edit findings).map(each => each.path)
  expect (found == ["0.opf", "1.opf", "2.opf"]) == (findings.count(:error) == 0)
}

// Returns what's found in a sound container that has `added` on line 4, at the end of `parent`.
fn faults_with(added: Str, parent: Str) -> List<Text> {
  source = container_of([rootfile("a.opf")]).replace("</{parent}>", "\n{added}</{parent}>")
  var findings = Findings()
  expect rootfiles(source, edit findings).map(each => each.path) == ["a.opf"]
  findings.lines()
}

test "an element in another namespace may stand among the entries" {
  added = each("<x:note xmlns:x='urn:x'/>", "<rootfile xmlns='urn:x'><a/></rootfile>", "<xml:a/>")
  expect faults_with(added, each("container", "rootfiles")) == []
}

test "links belong in the container, and not among its rootfiles" {
  links = "<links><link href='a.xhtml' rel='mapping'/></links>"
  expect faults_with(links, "container") == []
  expect faults_with(links, "rootfiles") == ["4:1: error: <links> doesn't belong in <rootfiles>"]
}

test "an element that doesn't belong is named as it's written" {
  parent = each("container", "rootfiles")
  (tag, rest) = each(("links", "xmlns=''"), ("c:file", "xmlns:c='{namespace}'"), ("container", ""))
  expect faults_with("<{tag} {rest}/>", parent)
    == ["4:1: error: <{tag}> doesn't belong in <{parent}>"]
}

test "a misspelled rootfile is reported in a list that's out of place" {
  expect faults_with("<links><rootfiles><rootFile/></rootfiles></links>", "container")
    == ["4:19: error: <rootFile> doesn't belong in <rootfiles>"]
}

test "a rootfile that's closed too late hides no misspelled one" {
  outer = rootfile("a.opf").replace("/>", ">")
  inner = rootfile("b.opf").replace("rootfile", "rootFile")
  var findings = Findings()
  _ = rootfiles(container_of([outer, inner, "<note/></rootfile>"]), edit findings)
  expect findings.lines() == ["3:1: error: <rootFile> doesn't belong in <rootfile>"]
}
