// A packed list of strings that's read in place.
//
//   starts  a column with the offset of each string in the bytes, and then the number of bytes
//   bytes   a length, and the strings end to end
//
// Reading the list doesn't check that they're text, which would make each new resolver read them
// all. A string is only decoded when it's asked for as text.

import cursor { Cursor }
import ./column { Column }
import ./column_writer
import ./vocabulary { Vocabulary }

pub type Strings { starts: Column, bytes: [u8] } where starts.size >= 1

pub fn write(words: Vocabulary, edit out: List<u8>) {
  column_writer.write(words.starts, edit out)
  cursor.put_length_prefixed(edit out, words.bytes)
}

pub fn Strings.read(edit input: Cursor) -> Strings? {
  starts = try Column.read(edit input)
  bytes = input.length_prefixed() catch _ { return none }
  if starts.size >= 1 { Strings { starts, bytes } } else { none }
}

// Whether `at` works for every number below the count.
pub spec fn Strings.is_valid(self) -> Bool {
  opaque

  @starts.divides(@count(), @bytes.size)
}

pub fn Strings.is_sound(self) -> Bool {
  claim result == @is_valid()

  @starts.is_partition(@count(), @bytes.size)
}

// Whether `text_at` works for every number below the count.
pub spec fn Strings.is_valid_text(self) -> Bool {
  opaque

  @bytes.utf8() is some(text) and every number in 0..@count() {
    text.slice(@starts.item(number), @starts.item(number + 1)) is not none
  }
}

pub fn Strings.is_sound_text(self) -> Bool {
  claim result == @is_valid_text()

  text = @bytes.utf8() else return false
  for number in 0..@count() {
    (start, end) = @starts.range(number)
    if text.slice(start, end) is none { return false }
  }

  true
}

pub fn Strings.count(self) -> Size { Int(@starts.size) - 1 }

pub spec fn Strings.item(self, number: Int) -> [u8] {
  opaque

  @bytes.slice(@starts.item(number), @starts.item(number + 1)) else []
}

pub inline fn Strings.at(self, number: Int) -> [u8] {
  claim result == @item(number)

  (start, end) = @starts.range(number)
  @bytes[start..end]
}

pub fn Strings.text_at(self, number: Int) -> Str {
  proved require @is_valid_text(), 0 <= number < @count()
  claim never panics
  claim result == @item(number)

  @at(number).utf8() else panic("each string was checked when the sheet was loaded")
}
