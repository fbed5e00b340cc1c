import ./samples { faults, package_with }

test "a prefix has to be declared wherever a name stands" {
  source = package_with(
    metadata: "<meta property='a:x' scheme='b:x c:x'>v</meta><link rel='d:x' properties='e:x' href='r'/>",
    manifest: "<item properties='f:x svg g:x:y' id='a' href='a' media-type='image/svg+xml'/>",
    spine: "<itemref properties=':x :x' idref='a'/>",
  )
  expect faults(source) == [
    `3:7: error: "a:x" has an undeclared prefix`,
    `3:22: error: "b:x c:x" has an undeclared prefix`,
    `3:53: error: "d:x" has an undeclared prefix`,
    `3:63: error: "e:x" has an undeclared prefix`,
    `5:7: error: "f:x" has an undeclared prefix`,
    `5:7: error: "g:x:y" has an undeclared prefix`,
    `7:10: error: ":x" has an undeclared prefix`,
    `7:10: error: ":x" has an undeclared prefix`,
  ]
}

test "EPUB 2's meta has its scheme checked, but not its name" {
  expect faults(package_with(metadata: "<meta scheme='a:x' name='b:x' content='c:x'/>"))
    == [`3:7: error: "a:x" has an undeclared prefix`]
}

test "another namespace's elements have no names" {
  tag = each("meta", "item", "itemref", "link")
  element = "<{tag} xmlns='urn:a' property='a:x' properties='a:x' scheme='a:x' rel='a:x'/>"
  expect faults(package_with(metadata: element)) == []
}
