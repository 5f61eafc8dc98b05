import cursor
import ./names { Names }

// Reads back what a `Numbering` has written.
pub fn names_in(bytes: [u8], has_prefixes: Bool = false) -> Names {
  var input = cursor.new(bytes)
  sheet_names = Names.read(edit input, has_prefixes) else panic("it was just written")
  expect input.is_at_end() and sheet_names.is_sound()
  sheet_names
}
