// Numbers distinct strings of bytes from 0, in the order that they're first seen.

import ./column { TooLarge }
import ./short_text

// A slot is empty if its hash is 0, so every word's hash has its top bit set.
data Slot { hash: u32, number: u32 }

const empty = Slot { hash: 0, number: 0 }

pub type Vocabulary {
  // The words end to end, and the offset of each followed by their total size.
  pub readonly bytes: List<u8>,
  pub readonly starts: List<Int>,
  slots: List<Slot>,
}

pub fn Vocabulary.new() -> Vocabulary {
  Vocabulary { bytes: [], starts: [0], slots: List.filled(16, empty) }
}

pub inline fn Vocabulary.count(self) -> Int { @starts.size - 1 }

pub inline fn Vocabulary.at(self, number: Int) -> [u8] {
  @bytes[@starts[number]..@starts[number + 1]]
}

pub inline fn Vocabulary.number_of(edit self, word: [u8]) -> u32 fails TooLarge {
  hash = u32.wrap(short_text.hash(word)) | (1 << 31)
  var index = @wrapped(hash)
  while @slots[index].hash != empty.hash {
    slot = @slots[index]
    if slot.hash == hash and short_text.is_same(@at(slot.number), word) { return slot.number }
    index = @wrapped(index + 1)
  }

  @add(word, hash, index)
}

fn Vocabulary.add(edit self, word: [u8], hash: u32, index: Int) -> u32 fails TooLarge {
  number = u32.of(@count()) else fail TooLarge {}
  @bytes.extend(word)
  @starts.push(@bytes.size)
  @slots[index] = Slot { hash, number }
  if 2 * @count() > @slots.size { @grow() }
  number
}

fn Vocabulary.grow(edit self) {
  larger = List.filled(4 * @slots.size, empty)
  for slot in replace(edit @slots, larger) {
    if slot.hash == empty.hash { continue }
    var index = @wrapped(slot.hash)
    while @slots[index].hash != empty.hash { index = @wrapped(index + 1) }
    @slots[index] = slot
  }
}

// The number of slots is a power of two.
inline fn Vocabulary.wrapped(self, index: Int) -> Int { index & (@slots.size - 1) }
