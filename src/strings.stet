// A packed list of strings that's read in place.
//
//   starts  a column with the offset of each string in the text, and then the text's size
//   text    a length, and the strings end to end

import cursor { Cursor }
import ./column { Column }
import ./column_writer
import ./vocabulary { Vocabulary }

pub type Strings { starts: Column, text: Str } where starts.size >= 1

pub fn write(words: Vocabulary, edit out: List<u8>) {
  column_writer.write(words.starts, edit out)
  cursor.put_length_prefixed(edit out, words.bytes)
}

pub fn Strings.read(edit input: Cursor) -> Strings? {
  starts = try Column.read(edit input)
  text = try (input.length_prefixed() catch _ { return none }).utf8()
  if starts.size >= 1 { Strings { starts, text } } else { none }
}

// Whether `at` works for every number below the count.
pub spec fn Strings.is_valid(self) -> Bool {
  opaque

  every number in 0..@count() {
    @text.slice(@starts.item(number), @starts.item(number + 1)) is not none
  }
}

pub fn Strings.is_sound(self) -> Bool {
  claim result == @is_valid()

  for number in 0..@count() {
    (start, end) = @starts.range(number)
    if @text.slice(start, end) is none { return false }
  }

  true
}

pub fn Strings.count(self) -> Size { Int(@starts.size) - 1 }

pub spec fn Strings.item(self, number: Int) -> [u8] {
  opaque

  @text.bytes.slice(@starts.item(number), @starts.item(number + 1)) else []
}

pub inline fn Strings.at(self, number: Int) -> Str {
  claim result == @item(number)

  (start, end) = @starts.range(number)
  @text[start..end]
}

// Strings that are only compared as bytes. Reading them doesn't check that they're text, which
// would make each new resolver read them all.
pub type Words { starts: Column, bytes: [u8] } where starts.size >= 1

pub fn Words.read(edit input: Cursor) -> Words? {
  starts = try Column.read(edit input)
  bytes = input.length_prefixed() catch _ { return none }
  if starts.size >= 1 { Words { starts, bytes } } else { none }
}

// Whether `at` works for every number below the count.
pub spec fn Words.is_valid(self) -> Bool {
  opaque

  @starts.divides(@count(), @bytes.size)
}

pub fn Words.is_sound(self) -> Bool {
  claim result == @is_valid()

  @starts.is_partition(@count(), @bytes.size)
}

pub fn Words.count(self) -> Size { Int(@starts.size) - 1 }

pub spec fn Words.item(self, number: Int) -> [u8] {
  opaque

  @bytes.slice(@starts.item(number), @starts.item(number + 1)) else []
}

pub inline fn Words.at(self, number: Int) -> [u8] {
  claim result == @item(number)

  (start, end) = @starts.range(number)
  @bytes[start..end]
}
