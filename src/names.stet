// Numbers the kinds and classes that selectors mention, so that matching never compares text.
//
//   words  each distinct word, as strings. Word 0 is "*"
//   index  a hash index of the words
//
// Word n is name 2n when it's a kind, and name 2n + 1 when it's a class.

import cursor { Cursor }
import ./hash_index { HashIndex }
import ./strings { Strings }
import ./vocabulary { Vocabulary }

// Every element has this name, which "*" asks for.
pub const universal = 0

pub type Role = kind | class

// Gives out numbers while a sheet is compiled.
pub type Numbering { words: Vocabulary }

pub fn Numbering.new() -> Numbering {
  var words = Vocabulary.new()
  _ = words.number_of("*")
  Numbering { words }
}

pub inline fn Numbering.name(edit self, role: Role, word: [u8]) -> Int {
  name_of(role, @words.number_of(word))
}

// Adds the words of another numbering, and returns the number that each of them has here.
pub fn Numbering.merge(edit self, other: Numbering) -> List<u32> { @words.merge(other.words) }

// Converts one of that numbering's names.
pub inline fn renumbered(name: Int, numbers: [u32]) -> Int { 2 * Int(numbers[name / 2]) + name % 2 }

pub fn Numbering.write(self, edit out: List<u8>) {
  strings.write(@words, edit out)
  hash_index.write(List.filled_by(@words.count(), i => (hash(@words.at(i)), i)), edit out)
}

// Finds those numbers again in the packed bytes.
pub type Names { words: Strings, index: HashIndex }

pub fn Names.read(edit input: Cursor) -> Names? {
  Names { words: try Strings.read(edit input), index: try HashIndex.read(edit input) }
}

// A resolver keeps names in 32 bits.
const most_names = (1 << 32) - 1

pub spec fn Names.is_valid(self) -> Bool {
  universal < @count() <= most_names
    and @words.is_valid()
    and @index.items.stays_below(@words.count())
}

pub fn Names.is_sound(self) -> Bool {
  claim result == @is_valid()

  universal < @count() <= most_names and @words.is_sound() and @index.items.is_below(@words.count())
}

// Every name is less than this.
pub fn Names.count(self) -> Size { 2 * @words.count() }

// Returns none for a word that no selector mentions.
pub fn Names.find(self, role: Role, word: [u8]) -> Int? {
  proved require @is_valid()
  claim never panics
  claim terminates

  // A word is never taken for another, or a kind for a class, whatever their hashes are.
  claim if result is some(name) {
    0 <= name < @count() and @words.item(name / 2) == word and is_class(name) == (role == :class)
  }

  name_of(role, try @index.find(hash(word), number => @words.at(number).bytes == word))
}

// Replaces `found` with an element's names, apart from the universal one.
pub fn Names.list(self, kind: [u8], classes: [u8], edit found: List<u32>) {
  proved require @is_valid()
  claim never panics
  claim found == @of(kind, classes)

  found.clear()
  @add_name(:kind, kind, edit found)
  for class in classes.words() {
    invariant found + _rest.remaining().flat_map(word => @of_word(:class, word))
      == @of(kind, classes)

    @add_name(:class, class, edit found)
  }
}

inline fn Names.add_name(self, role: Role, word: [u8], edit found: List<u32>) {
  proved require @is_valid()
  claim never panics
  claim found == old found + @of_word(role, word)

  if @find(role, word) is some(name) and name != universal { found.push(u32(name)) }
}

pub spec fn Names.of(self, kind: [u8], classes: [u8]) -> [u32] {
  opaque

  claim every name in result { universal < name < @count() }

  @of_word(:kind, kind) + classes.word_list().flat_map(word => @of_word(:class, word))
}

spec fn Names.of_word(self, role: Role, word: [u8]) -> [u32] {
  opaque

  claim every name in result { universal < name < @count() }

  // Code can't hold a longer word.
  if not @is_valid() or word.size > 1 << 48 { return [] }
  if @find(role, word) is some(name) and name != universal { [u32(name)] } else { [] }
}

// Whether an element has a name. The path has the names of each element, outermost first.
pub spec fn is_at(path: [List<u32>], depth: Int, name: Int) -> Bool {
  0 <= depth < path.size and (name == universal or any own in path[depth] { own == name })
}

pub inline fn is_class(name: Int) -> Bool { name % 2 == Int(Role.class) }

inline fn name_of(role: Role, word_number: Int) -> Int { 2 * word_number + Int(role) }

// Most words are short, so this takes eight bytes at a step and has no setup.
inline fn hash(word: [u8]) -> u64 {
  var state = hash_index.mix(u64(word.size)), offset = 0
  while word.size - offset > 8 {
    state = hash_index.mix(state ^ word.load_le64(offset))
    offset += 8
  }

  hash_index.mix(state ^ word[offset..].load_le64_padded())
}
