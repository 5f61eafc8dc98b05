// Numbers the kinds, classes and marks that selectors mention, so that matching never compares
// text.
//
//   words     each distinct word, as strings. Word 0 is "*"
//   index     a hash index of the words
//   prefixes  see prefixes.stet. Only if there are any
//
// Word n is name 2n when it's a kind, and name 2n + 1 when it's a class.
//
// A mark is an id, a state, an attribute or an attribute's value. It's numbered as a class, with a
// word that no class can have: a space, a qualifier, another space and its own text. So "#save" has
// the word " # save", and "[type=text]" has " type text".
//
// A prefix is a mark whose word begins with "^" instead, so "[lang^=de]" has "^lang de".

import cursor { Cursor }
import ./hash_index { HashIndex }
import ./prefixes { Nest, Prefix, Prefixes }
import ./strings { Strings }
import ./vocabulary { Vocabulary }

// Every element has this name, which "*" asks for.
pub const universal = 0

pub type Role = kind | class

// A value's qualifier is the name of its attribute, which a selector can't spell as one of these.
pub const id_qualifier = "#"
pub const state_qualifier = ":"
pub const attribute_qualifier = "["

// Gives out numbers while a sheet is compiled.
pub type Numbering {
  words: Vocabulary,
  // The mark of the attribute of each prefix that a value could begin with.
  attribute_of: Map<Int, Int>,
}

pub fn Numbering.new() -> Numbering {
  var words = Vocabulary.new()
  _ = words.number_of("*")
  Numbering { words, attribute_of: Map() }
}

pub inline fn Numbering.name(edit self, role: Role, word: [u8]) -> Int {
  name_of(role, @words.number_of(word))
}

// The qualifier mustn't have a space.
pub fn Numbering.mark(edit self, qualifier: [u8], text: [u8]) -> Int {
  @name(:class, concat([" ", qualifier, " ", text]))
}

// The attribute's name mustn't have a space. An empty start is left out of the index, so no element
// ever has its mark.
pub fn Numbering.prefix(edit self, attribute: [u8], start: [u8]) -> Int {
  mark = @name(:class, concat(["^", attribute, " ", start]))
  if not start.is_empty() { @attribute_of[mark] = @mark(attribute_qualifier, attribute) }
  mark
}

// Every name is less than this.
pub fn Numbering.count(self) -> Size { 2 * @words.count() }

pub inline fn Numbering.is_mark(self, word: Int) -> Bool { is_of_mark(@words.at(word)) }

pub fn Numbering.has_prefixes(self) -> Bool { not @attribute_of.is_empty() }

// Adds the words of another numbering, and returns the number that each of them has here.
pub fn Numbering.merge(edit self, other: Numbering) -> List<u32> {
  numbers = @words.merge(other.words)
  for mark, attribute in other.attribute_of {
    @attribute_of[renumbered(mark, numbers)] = renumbered(attribute, numbers)
  }

  numbers
}

// Converts one of that numbering's names.
pub inline fn renumbered(name: Int, numbers: [u32]) -> Int { 2 * Int(numbers[name / 2]) + name % 2 }

pub fn Numbering.write(self, edit out: List<u8>) -> List<Nest> {
  strings.write(@words, edit out)
  hash_index.write(List.filled_by(@words.count(), i => (hash(@words.at(i)), i)), edit out)
  if not @has_prefixes() { return [] }
  numbered = @attribute_of.map((mark, attribute) => {
    word = @words.at(mark / 2)
    Prefix { attribute, start: word[word.find_or_end(' ') + 1..], mark }
  })

  prefixes.write(numbered, edit out)
}

// Finds those numbers again in the packed bytes.
pub type Names { words: Strings, index: HashIndex, prefixes: Prefixes? }

pub fn Names.read(edit input: Cursor, has_prefixes: Bool = false) -> Names? {
  Names {
    words: try Strings.read(edit input),
    index: try HashIndex.read(edit input),
    prefixes: if has_prefixes { some(try Prefixes.read(edit input)) } else { none },
  }
}

// A resolver keeps names in 32 bits.
const most_names = (1 << 32) - 1

pub spec fn Names.is_valid(self) -> Bool {
  universal < @count() <= most_names
    and @words.is_valid()
    and @index.items.stays_below(@words.count())
    and if @prefixes is some(sheet_prefixes) { sheet_prefixes.is_valid(@count()) }
}

pub fn Names.is_sound(self) -> Bool {
  claim result == @is_valid()

  universal < @count() <= most_names
    and @words.is_sound()
    and @index.items.is_below(@words.count())
    and (@prefixes?.is_sound(@count()) else true)
}

// Every name is less than this.
pub fn Names.count(self) -> Size { 2 * @words.count() }

// Returns none for a word that no selector mentions.
pub fn Names.find(self, role: Role, word: [u8]) -> Int? {
  proved require @is_valid()
  claim never panics
  claim terminates

  // A word is never taken for another, or a kind for a class, whatever their hashes are.
  claim if result is some(name) {
    0 <= name < @count() and @words.item(name / 2) == word and is_class(name) == (role == :class)
  }

  name_of(role, try @index.find(hash(word), number => @words.at(number) == word))
}

// Returns none for a mark that no selector mentions. It's inline so that a constant qualifier is
// hashed when the program is built.
pub inline fn Names.find_mark(self, qualifier: [u8], text: [u8]) -> u32? {
  proved require @is_valid()
  claim never panics
  claim terminates

  // A mark is never taken for another, whatever their hashes are.
  claim if result is some(name) {
    universal < name < @count()
      and is_class(name)
      and @words.item(name / 2) == [' '] + qualifier + [' '] + text
  }

  number = try @index.find(hash_of_mark(qualifier, text), candidate => {
    spells_mark(@words.at(candidate), qualifier, text)
  })

  u32(name_of(:class, number))
}

inline fn spells_mark(word: [u8], qualifier: [u8], text: [u8]) -> Bool {
  claim result == (word == [' '] + qualifier + [' '] + text)

  text_start = qualifier.size + 2
  word.size == text_start + text.size
    and word[0] == ' '
    and word[1..text_start - 1] == qualifier
    and word[text_start - 1] == ' '
    and word[text_start..] == text
}

// Adds the prefixes that an attribute's value begins with to `found`. It takes the attribute's mark
// and its name.
pub inline fn Names.list_prefixes(
  self,
  attribute: u32,
  name: [u8],
  value: [u8],
  edit found: List<u32>,
) {
  proved require @is_valid()
  claim never panics
  claim terminates
  claim found == old found + @prefixes_of(attribute, name, value)

  if @prefixes is some(sheet_prefixes) {
    sheet_prefixes.list(self, attribute, name, value, edit found)
  }
}

pub spec fn Names.prefixes_of(self, attribute: u32, name: [u8], value: [u8]) -> [u32] {
  opaque

  claim every mark in result {
    universal < mark < @count() and @is_start_of(mark, name, value)
  }

  if @prefixes is some(sheet_prefixes) {
    sheet_prefixes.below(self, attribute, 0, name, value)
  } else {
    []
  }
}

// What's found for a start is found for every value that begins with it.
pub proof fn ignores_the_rest(
  sheet_names: Names,
  attribute: u32,
  name: [u8],
  start: [u8],
  value: [u8],
) {
  require start.is_prefix_of(value)
  claim every mark in sheet_names.prefixes_of(attribute, name, start) {
    sheet_names.prefixes_of(attribute, name, value).has(mark)
  }

  if sheet_names.prefixes is some(sheet_prefixes) {
    prefixes.finds_more(sheet_prefixes, sheet_names, attribute, 0, name, start, value)
  }
}

// A start that's found for a value is found for any of its beginnings that has room for it.
pub proof fn needs_only_the_start(
  sheet_names: Names,
  attribute: u32,
  name: [u8],
  short: [u8],
  value: [u8],
) {
  require short.is_prefix_of(value)
  claim every mark in sheet_names.prefixes_of(attribute, name, value) {
    sheet_names.start(mark, name).size > short.size
      or sheet_names.prefixes_of(attribute, name, short).has(mark)
  }

  if sheet_names.prefixes is some(sheet_prefixes) {
    prefixes.finds_the_short_ones(sheet_prefixes, sheet_names, attribute, 0, name, short, value)
  }
}

// Whether a mark is one of this attribute's prefixes, and a value begins with its start.
pub spec fn Names.is_start_of(self, mark: u32, attribute: [u8], value: [u8]) -> Bool {
  start = @start(mark, attribute)
  not start.is_empty() and start.is_prefix_of(value)
}

pub spec fn Names.start(self, mark: u32, attribute: [u8]) -> [u8] {
  opaque

  claim result.is_empty() or @is_prefix(mark, attribute, result)

  start = @word_of(mark).slice(attribute.size + 2, @word_of(mark).size) else []
  if @is_prefix(mark, attribute, start) { start } else { [] }
}

// Whether a mark is that of "[attribute^=start]".
pub spec fn Names.is_prefix(self, mark: u32, attribute: [u8], start: [u8]) -> Bool {
  is_class(mark) and @word_of(mark) == ['^'] + attribute + [' '] + start and not attribute.has(' ')
}

pub spec fn Names.word_of(self, name: Int) -> [u8] { @words.item(name / 2) }

// Returns the start of one of this attribute's prefixes, and nothing for any other name.
pub inline fn Names.start_of(self, mark: u32, attribute: [u8]) -> [u8] {
  from self
  proved require @is_valid(), mark < @count()
  claim never panics
  claim result == @start(mark, attribute)

  word = @words.at(mark / 2)
  if not is_class(mark) or word.get(0) != '^' { return [] }
  (own, start) = word[1..].cut(' ')
  if own == attribute { start else [] } else { [] }
}

// Returns the name of the attribute that has this mark.
pub fn Names.attribute_named(self, mark: u32) -> [u8] {
  proved require @is_valid(), mark < @count()
  claim never panics
  claim result == @attribute_of(mark)

  word = @words.at(mark / 2)
  word.slice(attribute_qualifier.size + 2, word.size) else []
}

pub spec fn Names.attribute_of(self, mark: u32) -> [u8] {
  @word_of(mark).slice(attribute_qualifier.size + 2, @word_of(mark).size) else []
}

pub fn Names.is_mark(self, name: u32) -> Bool {
  proved require @is_valid()
  claim never panics
  claim result == @names_a_mark(name)

  name < @count() and is_of_mark(@words.at(name / 2))
}

pub spec fn Names.names_a_mark(self, name: u32) -> Bool {
  name < @count() and @word_of(name).first() is some(' ' | '^')
}

inline fn is_of_mark(word: [u8]) -> Bool { word.first() is some(' ' | '^') }

// Adds the names of an element's kind and classes to `found`, apart from the universal one.
pub fn Names.list(self, kind: [u8], classes: [u8], edit found: List<u32>) {
  proved require @is_valid()
  claim never panics
  claim found == old found + @of(kind, classes)

  @add_name(:kind, kind, edit found)
  for class in classes.words() {
    invariant found + _rest.remaining().flat_map(word => @of_word(:class, word))
      == old found + @of(kind, classes)

    @add_name(:class, class, edit found)
  }
}

inline fn Names.add_name(self, role: Role, word: [u8], edit found: List<u32>) {
  proved require @is_valid()
  claim never panics
  claim found == old found + @of_word(role, word)

  if @find(role, word) is some(name) and name != universal { found.push(u32(name)) }
}

pub spec fn Names.of(self, kind: [u8], classes: [u8]) -> [u32] {
  opaque

  claim every name in result { universal < name < @count() }

  @of_word(:kind, kind) + classes.word_list().flat_map(word => @of_word(:class, word))
}

spec fn Names.of_word(self, role: Role, word: [u8]) -> [u32] {
  opaque

  claim every name in result { universal < name < @count() }

  // Code can't hold a longer word.
  if not @is_valid() or word.size > 1 << 48 { return [] }
  if @find(role, word) is some(name) and name != universal { [u32(name)] } else { [] }
}

// Whether an element has a name. The path has the names of each element, outermost first.
pub spec fn is_at(path: [List<u32>], depth: Int, name: Int) -> Bool {
  0 <= depth < path.size and (name == universal or any own in path[depth] { own == name })
}

pub spec fn is_among(its_names: [u32], name: u32) -> Bool {
  name == universal or its_names.has(name)
}

pub inline fn is_class(name: Int) -> Bool { name % 2 == Int(Role.class) }

inline fn name_of(role: Role, word_number: Int) -> Int { 2 * word_number + Int(role) }

inline fn hash(word: [u8]) -> u64 {
  if word.get(0) != ' ' { return hash_of_text(word, 0) }
  (qualifier, text) = word[1..].cut(' ')
  hash_of_mark(qualifier, text else [])
}

// The two parts are hashed in turn, so an element's text is looked up without being copied.
inline fn hash_of_mark(qualifier: [u8], text: [u8]) -> u64 {
  hash_of_text(text, hash_of_text(qualifier, 0))
}

// Most words are short, so this takes eight bytes at a step and has no setup.
inline fn hash_of_text(word: [u8], seed: u64) -> u64 {
  var state = hash_index.mix(seed ^ u64(word.size)), offset = 0
  while word.size - offset > 8 {
    state = hash_index.mix(state ^ word.load_le64(offset))
    offset += 8
  }

  hash_index.mix(state ^ word[offset..].load_le64_padded())
}
