fn decoded(bytes: [u8]) -> (Text, List<Text>) {
  var findings = Findings()
  text = decode(bytes, edit findings).text
  (text, findings.lines())
}

test "a byte order mark is dropped, and every kind of line break becomes LF" {
  expect decoded("\u{feff}a\r\nb\rc\n\r\né") == ("a\nb\nc\n\né", [])
  expect decoded("") == ("", [])
}

test "UTF-16 reads the same as UTF-8" (text: Text, is_big_endian: Bool) {
  marked = "\u{feff}{text}𝄞"
  var units = List<u16>(), bytes = List<u8>()
  units.extend_utf16(marked)
  for unit in units {
    if is_big_endian { bytes.put_be16(unit) } else { bytes.put_le16(unit) }
  }

  expect decoded(bytes) == decoded(marked)
}

test "the first invalid byte is located, and the rest is still read" {
  expect decoded(concat(["é\ncaf", [0xe9], " ", [0xff], "!"]))
    == ("é\ncaf\u{fffd} \u{fffd}!", ["2:4: error: the bytes here aren't valid UTF-8"])
}

test "half of a UTF-16 pair or unit is invalid" {
  invalid: List<Text> = ["1:1: error: the bytes here aren't valid UTF-16"]
  expect decoded([0xfe, 0xff, 0xd8, 0x00, 0x00, 'a']) == ("\u{fffd}a", invalid)
  expect decoded([0xfe, 0xff, 0xdc, 0x00, 0x00, 'a']) == ("\u{fffd}a", invalid)
  expect decoded([0xff, 0xfe, 'a']) == ("\u{fffd}", invalid)
}

test "a control character is reported" {
  expect decoded("a\u{b}\u{1}").1 == ["1:2: error: XML forbids the character U+000B"]
}
