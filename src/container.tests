import ./samples { container_of, rootfile }

// The ways that a <rootfile> can be written, of which only the first is right.
type Form =
  | closed
  | around_the_rest
  | without_bracket
  | misspelled
  | in_no_namespace
  | in_misspelled_list

test "every rootfile is found, or else there's an error" (forms: [Form; 3]) {
  var written = List<Text>(), end_tags = List<Text>()
  for number, form in forms {
    tag = rootfile("{number}.opf")
    written.push(match form {
      :closed => tag
      :around_the_rest => tag.replace("/>", ">")
      :without_bracket => tag.replace("<", "")
      :misspelled => tag.replace("rootfile", "rootFile")
      :in_no_namespace => tag.replace("rootfile", "rootfile xmlns=''")
      :in_misspelled_list => "</rootfiles><rootFiles xmlns=''>{tag}</rootFiles><rootfiles>"
    })

    if form == :around_the_rest { end_tags.push("</rootfile>") }
  }

  var findings = Findings()
  found = rootfiles(container_of(written + end_tags), edit findings).map(each => each.path)
  expect (found == ["0.opf", "1.opf", "2.opf"]) == (findings.count(:error) == 0)
}
