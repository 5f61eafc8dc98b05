// Numbers distinct strings of bytes from 0, in the order that they're first seen.

import ./column_writer { TooLarge }
import ./short_text

pub type Vocabulary {
  // The words end to end, and the offset of each followed by their total size.
  pub readonly bytes: List<u8>,
  pub readonly starts: List<Int>,
  // A hash table that's at most half full. A slot is 0, or has 1 more than a word's number in the
  // bits of `mask`, and the word's hash in the others.
  slots: List<u32>,
  mask: u32,
}

pub fn Vocabulary.new() -> Vocabulary {
  Vocabulary { bytes: [], starts: [0], slots: List.filled(16, 0), mask: 15 }
}

// Makes room for that many words, with that many bytes in all.
pub fn Vocabulary.reserve(edit self, count: Size, size: Size) {
  @bytes.reserve_exact(size)
  @starts.reserve_exact(count)
  while @slots.size < min(2 * count, 1 << 32) { @grow() }
}

pub inline fn Vocabulary.count(self) -> Int { @starts.size - 1 }

pub inline fn Vocabulary.at(self, number: Int) -> [u8] {
  @bytes[@starts[number]..@starts[number + 1]]
}

pub inline fn Vocabulary.number_of(edit self, word: [u8]) -> u32 fails TooLarge {
  hash = hash_of(word)
  var index = hash & @mask
  while @slots[index] != 0 {
    number = (@slots[index] ^ (hash & ~@mask)) -% 1
    if number < @mask and short_text.is_same(@at(number), word) { return number }
    index = (index +% 1) & @mask
  }

  @add(word, hash)
}

// Adds the words of another vocabulary, and returns the number that each of them has here.
pub fn Vocabulary.merge(edit self, other: Vocabulary) -> List<u32> fails TooLarge {
  List.filled_by(other.count(), number => @number_of(other.at(number)))
}

// Half of 2^32 distinct words would have far more than 2^32 bytes.
fn Vocabulary.add(edit self, word: [u8], hash: u32) -> u32 fails TooLarge {
  if @count() == 1 << 31 { fail TooLarge {} }
  if 2 * @count() == @slots.size { @grow() }
  number = u32(@count())
  @bytes.extend(word)
  @starts.push(@bytes.size)
  @put(hash, number)
  number
}

fn Vocabulary.grow(edit self) {
  @slots = List.filled(2 * @slots.size, 0)
  @mask = u32(@slots.size - 1)
  for number in 0..@count() { @put(hash_of(@at(number)), u32(number)) }
}

inline fn Vocabulary.put(edit self, hash: u32, number: u32) {
  var index = hash & @mask
  while @slots[index] != 0 { index = (index +% 1) & @mask }
  @slots[index] = (hash & ~@mask) | (number + 1)
}

inline fn hash_of(word: [u8]) -> u32 { u32.wrap(short_text.hash(word)) }
