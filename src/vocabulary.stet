// Numbers distinct strings of bytes from 0, in the order that they're first seen.

import ./column_writer { TooLarge }
import ./short_text

pub type Vocabulary {
  // The words end to end, and the offset of each followed by their total size.
  pub readonly bytes: List<u8>,
  pub readonly starts: List<Int>,
  // A hash table that's at most half full. A slot is 0, or has 1 more than a word's number in the
  // bits of `mask`, and the word's hash in the others.
  slots: List<u32>,
  mask: u32,
} where starts.size >= 1, slots.size == Int(mask) + 1, 2 * (starts.size - 1) <= slots.size, mask > 0
  claim is_mask(@mask)
  claim every start in @starts { 0 <= start <= @bytes.size } and @starts.last() == @bytes.size
  claim every i in 1..@starts.size { @starts[i - 1] <= @starts[i] }
  claim every slot in @slots { slot == 0 or 0 < (slot & @mask) < @starts.size }
  claim used(@slots) < @starts.size

pub fn Vocabulary.new() -> Vocabulary {
  Vocabulary { bytes: [], starts: [0], slots: List.filled(16, 0), mask: 15 }
}

// Makes room for that many words, with that many bytes in all.
pub fn Vocabulary.reserve(edit self, count: Size, size: Size) {
  @bytes.reserve_exact(size)
  @starts.reserve_exact(count)
  while @slots.size < min(2 * count, 1 << 32) {
    decreases (1 << 32) - @slots.size

    @grow()
  }
}

pub inline fn Vocabulary.count(self) -> Size { @starts.size - 1 }

pub inline fn Vocabulary.at(self, number: Int) -> [u8] {
  @bytes[@starts[number]..@starts[number + 1]]
}

pub spec fn Vocabulary.has_at(self, number: Int, word: [u8]) -> Bool {
  0 <= number < @starts.size - 1 and @bytes[@starts[number]..@starts[number + 1]] == word
}

pub inline fn Vocabulary.number_of(edit self, word: [u8]) -> u32 fails TooLarge {
  claim never panics
  claim terminates

  // A word never gets another's number, and the words that are there stay as they are.
  claim if succeeds { @has_at(result, word) }
  claim (old @bytes).is_prefix_of(@bytes) and (old @starts).is_prefix_of(@starts)

  hash = hash_of(word)
  spec free = first_free(@slots)
  var index = hash & @mask
  while @slots[index] != 0 {
    decreases steps_between(index, free, @mask)

    number = (@slots[index] ^ (hash & ~@mask)) -% 1
    prove if number < @mask { number + 1 == @slots[index] & @mask } by bits
    if number < @mask and short_text.is_same(@at(number), word) { return number }
    index = next_slot(index, @mask)
  }

  @add(word, hash)
}

// Adds the words of another vocabulary, and returns the number that each of them has here.
pub fn Vocabulary.merge(edit self, other: Vocabulary) -> List<u32> fails TooLarge {
  List.filled_by(other.count(), number => @number_of(other.at(number)))
}

// Half of 2^32 distinct words would have far more than 2^32 bytes.
fn Vocabulary.add(edit self, word: [u8], hash: u32) -> u32 fails TooLarge {
  claim never panics
  claim terminates
  claim if succeeds { @has_at(result, word) }
  claim (old @bytes).is_prefix_of(@bytes) and (old @starts).is_prefix_of(@starts)

  if @count() == 1 << 31 { fail TooLarge {} }
  if 2 * (@count() + 1) > @slots.size { @grow() }
  number = u32(@count())
  @bytes.extend(word)
  @starts.push(@bytes.size)
  put(edit @slots, @mask, hash, number)
  number
}

fn Vocabulary.grow(edit self) {
  proved require @slots.size < 1 << 32
  claim never panics
  claim terminates
  claim @slots.size == 2 * old @slots.size

  mask = 2 * @mask + 1
  var slots = List.filled(Int(mask) + 1, u32(0))
  for number in 0..@count() {
    invariant used(slots) <= number
      and every slot in slots { slot == 0 or 0 < (slot & mask) <= number }

    put(edit slots, mask, hash_of(@at(number)), u32(number))
  }

  (@slots, @mask) = (slots, mask)
}

inline fn put(edit slots: [u32], mask: u32, hash: u32, number: u32) {
  require slots.size == Int(mask) + 1, number < mask
  proved require is_mask(mask), used(slots) < slots.size
  claim terminates
  claim used(slots) <= used(old slots) + 1
  claim every i, slot in slots { slot == (old slots)[i] or slot & mask == number + 1 }

  spec free = first_free(slots)
  var index = hash & mask
  while slots[index] != 0 {
    decreases steps_between(index, free, mask)

    index = next_slot(index, mask)
  }

  slots[index] = (hash & ~mask) | (number + 1)
}

inline fn next_slot(index: u32, mask: u32) -> u32 {
  claim if is_mask(mask) and index <= mask {
    result == if index == mask { 0 } else { index + 1 }
  }

  (index +% 1) & mask
}

inline fn hash_of(word: [u8]) -> u32 { u32.wrap(short_text.hash(word)) }

spec fn is_mask(mask: u32) -> Bool { mask & (mask +% 1) == 0 }

spec fn used(slots: [u32]) -> Int { slots.count(slot => slot != 0) }

spec fn first_free(slots: [u32]) -> Int {
  claim if used(slots) < slots.size { slots.get(result) == 0 }

  slots.find_where(slot => slot == 0) else 0
}

spec fn steps_between(index: Int, later: Int, mask: u32) -> Int {
  if index <= later { later - index } else { later + mask + 1 - index }
}
