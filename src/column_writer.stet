// Writes the columns that column.stet describes and reads.

must not panic

import ./column

// A number, or the count of them, doesn't fit in 32 bits.
pub data TooLarge {}

pub fn write(numbers: [Int], edit out: List<u8>) fails TooLarge {
  claim if succeeds { column.is_written(out, old out.size, numbers) }

  write_each(numbers.size, i => numbers[i], edit out)
}

pub fn write_u32s(numbers: [u32], edit out: List<u8>) fails TooLarge {
  claim if succeeds {
    column.is_written(out, old out.size, numbers.map(number => Int(number)))
  }

  write_each(numbers.size, i => numbers[i], edit out)
}

// Takes pairs of 4-byte numbers. Writes a column of the first of each, and then one of the second.
pub fn write_pairs(pairs: [u8], edit out: List<u8>) fails TooLarge {
  write_each(pairs.size / 8, i => pairs.load_le32(8 * i), edit out)
  write_each(pairs.size / 8, i => pairs.load_le32(8 * i + 4), edit out)
}

// Each number is asked for twice.
inline fn write_each(count: Size, number_at: fn(Int) -> Int, edit out: List<u8>) fails TooLarge {
  claim (old out).is_prefix_of(out)
  claim if succeeds {
    column.is_written(out, old out.size, range_list(0, count).map(i => number_at(i)))
  }

  size = u32.of(count) else fail TooLarge {}
  var all_bits = 0
  for i in 0..count {
    invariant all_bits < 0 or every k in 0..i { 0 <= number_at(k) <= all_bits }

    all_bits |= number_at(i)
  }

  width = column.width_of(u32.of(all_bits) else fail TooLarge {})
  out.put_le32(size)
  out.push(u8(width))
  spec with_header = out

  // Each store ends in zeros, which the next one covers or which are the padding.
  start = out.size
  out.grow_by(count * width + column.padding, 0)
  for i in 0..count {
    invariant with_header.is_prefix_of(out) and out.size == start + count * width + column.padding

    spec before = out
    out.store_le32(start + i * width, u32.wrap(number_at(i)))
    prove column.stored(out, start + i * width, width) == number_at(i)
    prove every k in 0..i { column.stored(out, start + k * width, width) == number_at(k) } by {
      column.ignores_later_bytes(before, out, start + k * width, width)
    }
  }
}
