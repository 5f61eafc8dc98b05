// A packed list of numbers that's read in place. Each takes as many bytes as the largest needs.
//
//   4 bytes   how many numbers there are
//   1 byte    the width of each in bytes, from 1 to 4
//   the rest  the numbers, and then three zeros, so that any of them can be read by one 4-byte load
//
// Everything is little-endian.

must not panic

import cursor { Cursor }

const padding = 3

type Width = Int where 1 <= it <= 4

pub type Column { pub readonly size: u32, width: Width, mask: u32, bytes: [u8] }
  where bytes.size == Int(size) * width + padding

// A number, or the count of them, doesn't fit in 32 bits.
pub data TooLarge {}

pub fn write(numbers: [Int], edit out: List<u8>) fails TooLarge {
  write_each(numbers.size, i => numbers[i], edit out)
}

// Each number is asked for twice.
pub inline fn write_each(count: Size, number_at: fn(Int) -> Int, edit out: List<u8>)
    fails TooLarge {
  size = u32.of(count) else fail TooLarge {}
  var all_bits = 0
  for i in 0..count { all_bits |= number_at(i) }
  width = width_of(u32.of(all_bits) else fail TooLarge {})
  out.put_le32(size)
  out.push(u8(width))

  // Each store ends in zeros, which the next one covers or which are the padding.
  start = out.size
  out.grow_by(count * width + padding, 0)
  for i in 0..count { out.store_le32(start + i * width, u32.wrap(number_at(i))) }
}

// Returns none if the input is cut short, or has an impossible width.
pub fn Column.read(edit input: Cursor) -> Column? {
  size = input.le32() catch _ { return none }
  width = try Width.of(input.u8() catch _ { return none })
  bytes = input.bytes(Int(size) * width + padding) catch _ { return none }
  Column { size, width, mask: mask_of(width), bytes }
}

pub inline fn Column.at(self, index: Int) -> u32 {
  require 0 <= index < @size

  @bytes.load_le32(index * @width) & @mask
}

pub inline fn Column.prefetch(self, index: u32) { @bytes.prefetch(Int(index) * @width) }

// Reads items `index` and `index + 1`, for a column that says where each run of something starts.
pub inline fn Column.range(self, index: Int) -> (Int, Int) {
  require 0 <= index < Int(@size) - 1

  (Int(@at(index)), Int(@at(index + 1)))
}

pub fn Column.is_below(self, limit: Int) -> Bool {
  for index in 0..@size {
    if @at(index) >= limit { return false }
  }

  true
}

// Whether this can say where each of `count` runs starts, in something that has `total` items.
pub fn Column.is_partition(self, count: Size, total: Int) -> Bool {
  if @size != count + 1 or @at(count) != total { return false }
  for index in 0..count {
    if @at(index) > @at(index + 1) { return false }
  }

  true
}

fn width_of(largest: u32) -> Width {
  // No number loses a bit by being stored at this width.
  claim every number: u32 {
    if number <= largest { number & mask_of(result) == number }
  }

  match largest {
    0..=0xff => 1
    0x100..=0xffff => 2
    0x1_0000..=0xff_ffff => 3
    else => 4
  }
}

table mask_of(width: Width) -> u32 {
  1    => 0xff
  2    => 0xffff
  3    => 0xff_ffff
  else => 0xffff_ffff
}
