fn packed(starts: [Int], bytes: [u8]) -> List<u8> {
  var out = List<u8>()
  column_writer.write(starts, edit out)
  cursor.put_length_prefixed(edit out, bytes)
  out
}

fn strings_in(bytes: [u8]) -> Strings {
  var input = cursor.new(bytes)
  Strings.read(edit input) else panic("it was just written")
}

test "each string is read back, as bytes or as text" {
  bytes = packed([0, 2, 2, 5], "éabc")
  strings = strings_in(bytes)
  expect strings.count() == 3 and strings.is_sound() and strings.is_sound_text()
  for i, text in ["é", "", "abc"] { expect strings.at(i) == text and strings.text_at(i) == text }
}

test "strings that aren't UTF-8, or that part inside a character, are bytes but not text" {
  bytes = each(packed([0, 1, 2], [0x61, 0xff]), packed([0, 1, 2], "é"))
  expect strings_in(bytes).is_sound() and not strings_in(bytes).is_sound_text()
}

test "strings that run backward or past the end are neither bytes nor text" {
  bytes = packed(each([0, 2, 1, 2], [0, 1, 1, 3]), "ab")
  expect not strings_in(bytes).is_sound() and not strings_in(bytes).is_sound_text()
}
