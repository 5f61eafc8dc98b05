// Hashes and compares text that's usually a few dozen bytes long.
//
// At that size the main cost is a mispredicted branch on the length. So both take 32 bytes at a
// step, and where there are fewer, they read the last eight again. No hash from here is ever saved.

must not panic

const step = 32

const keys: [u64; 4] = [
  0xa076_1d64_78bd_642f, 0xe703_7ed1_a0b4_28db, 0x8ebc_6af0_9c88_c6e3, 0x5899_65cc_7537_4cc3,
]

pub inline fn hash(text: [u8]) -> u64 {
  if text.size < 8 {
    return fold(text.load_le64_padded() ^ keys[0], u64(text.size) ^ keys[1])
  }

  var state = u64(text.size)
  for at in 0..text.size by step {
    state = fold(word_near(text, at) ^ keys[0] ^ state, word_near(text, at + 8) ^ keys[1])
      ^ fold(word_near(text, at + 16) ^ keys[2], word_near(text, at + 24) ^ keys[3])
  }

  state
}

// Makes one hash from two numbers, whose order matters.
pub inline fn combine(first: u64, second: u64) -> u64 { fold(first ^ keys[2], second ^ keys[3]) }

pub inline fn is_same(a: [u8], b: [u8]) -> Bool {
  claim result == (a == b)

  if a.size != b.size { return false }
  if a.size < 8 { return a.load_le64_padded() == b.load_le64_padded() }

  var difference = u64(0), at = 0
  while at < a.size {
    invariant at >= 0 and (difference == 0) == (every i in 0..min(at, a.size) { a[i] == b[i] })

    difference |= difference_near(a, b, at)
      | difference_near(a, b, at + 8)
      | difference_near(a, b, at + 16)
      | difference_near(a, b, at + 24)
    at += step
  }

  difference == 0
}

inline fn difference_near(a: [u8], b: [u8], at: Int) -> u64 {
  require a.size == b.size, a.size >= 8, at >= 0
  spec start = min(at, a.size - 8)
  claim (result == 0) == (every i in start..start + 8 { a[i] == b[i] })

  word_near(a, at) ^ word_near(b, at)
}

// Returns the eight bytes at an offset, or the last eight if there aren't that many left.
inline fn word_near(text: [u8], at: Int) -> u64 {
  require text.size >= 8, at >= 0

  text.load_le64(min(at, text.size - 8))
}

inline fn fold(a: u64, b: u64) -> u64 { (a *% b) ^ a.mul_high(b) }
