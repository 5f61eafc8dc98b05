// Writes the columns that column.stet describes and reads.

must not panic

import ./column

// A number, or the count of them, doesn't fit in 32 bits.
pub data TooLarge {}

pub fn write(numbers: [Int], edit out: List<u8>) fails TooLarge {
  write_each(numbers.size, i => numbers[i], edit out)
}

pub fn write_u32s(numbers: [u32], edit out: List<u8>) fails TooLarge {
  write_each(numbers.size, i => numbers[i], edit out)
}

// Takes pairs of 4-byte numbers. Writes a column of the first of each, and then one of the second.
pub fn write_pairs(pairs: [u8], edit out: List<u8>) fails TooLarge {
  write_each(pairs.size / 8, i => pairs.load_le32(8 * i), edit out)
  write_each(pairs.size / 8, i => pairs.load_le32(8 * i + 4), edit out)
}

// Each number is asked for twice.
inline fn write_each(count: Size, number_at: fn(Int) -> Int, edit out: List<u8>) fails TooLarge {
  size = u32.of(count) else fail TooLarge {}
  var all_bits = 0
  for i in 0..count { all_bits |= number_at(i) }
  width = column.width_of(u32.of(all_bits) else fail TooLarge {})
  out.put_le32(size)
  out.push(u8(width))

  // Each store ends in zeros, which the next one covers or which are the padding.
  start = out.size
  out.grow_by(count * width + column.padding, 0)
  for i in 0..count { out.store_le32(start + i * width, u32.wrap(number_at(i))) }
}
