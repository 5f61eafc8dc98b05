// A packed list of numbers that's read in place. Each takes as many bytes as the largest needs.
//
//   4 bytes   how many numbers there are
//   1 byte    the width of each in bytes, from 1 to 4
//   the rest  the numbers, and then three zeros, so that any of them can be read by one 4-byte load
//
// Everything is little-endian.

must not panic

import cursor { Cursor }

const header_size = 5
pub const padding = 3

pub type Width = Int where 1 <= it <= 4

pub type Column { pub readonly size: u32, width: Width, mask: u32, bytes: [u8] }
  where bytes.size == Int(size) * width + padding

const only_padding: [u8] = [0, 0, 0]

pub fn Column.empty() -> Column {
  Column { size: 0, width: 1, mask: mask_of(1), bytes: only_padding }
}

// Returns none if the input is cut short, or has an impossible width.
pub fn Column.read(edit input: Cursor) -> Column? {
  size = input.le32() catch _ { return none }
  width = try Width.of(input.u8() catch _ { return none })
  bytes = input.bytes(Int(size) * width + padding) catch _ { return none }
  Column { size, width, mask: mask_of(width), bytes }
}

// The number at an index, for claims, which needn't know how it's packed.
pub spec fn Column.item(self, index: Int) -> u32 {
  opaque

  if 0 <= index < @size { @bytes.load_le32(index * @width) & @mask } else { 0 }
}

pub inline fn Column.at(self, index: Int) -> u32 {
  require 0 <= index < @size
  claim result == @item(index)

  @bytes.load_le32(index * @width) & @mask
}

pub inline fn Column.prefetch(self, index: u32) { @bytes.prefetch(Int(index) * @width) }

// Reads items `index` and `index + 1`, for a column that says where each run of something starts.
pub inline fn Column.range(self, index: Int) -> (Int, Int) {
  require 0 <= index < Int(@size) - 1

  (Int(@at(index)), Int(@at(index + 1)))
}

pub fn Column.is_below(self, limit: Int) -> Bool {
  claim result == @stays_below(limit)

  for index in 0..@size {
    if @at(index) >= limit { return false }
  }

  true
}

// Whether this can say where each of `count` runs starts, in something that has `total` items.
pub fn Column.is_partition(self, count: Size, total: Int) -> Bool {
  claim result == @divides(count, total)

  if @size != count + 1 or @at(count) != total { return false }
  for index in 0..count {
    invariant every j in 0..=index {
      every i in 0..=j { @item(i) <= @item(j) }
    }

    if @at(index) > @at(index + 1) { return false }
  }

  true
}

pub spec fn Column.stays_below(self, limit: Int) -> Bool {
  every index in 0..@size { @item(index) < limit }
}

pub spec fn Column.divides(self, count: Int, total: Int) -> Bool {
  @size == count + 1
    and @item(count) == total
    and (every j in 0..=count {
      every i in 0..=j { @item(i) <= @item(j) }
    })
}

pub fn width_of(largest: u32) -> Width {
  // No number loses a bit by being stored at this width.
  claim every number: u32 {
    if number <= largest { number & mask_of(result) == number }
  }

  match largest {
    0..=0xff => 1
    0x100..=0xffff => 2
    0x1_0000..=0xff_ffff => 3
    else => 4
  }
}

pub table mask_of(width: Width) -> u32 {
  1    => 0xff
  2    => 0xffff
  3    => 0xff_ffff
  else => 0xffff_ffff
}

// Whether the bytes from `start` to the end are a column of these numbers.
pub spec fn is_written(bytes: [u8], start: Int, numbers: [Int]) -> Bool {
  0 <= start <= bytes.size - header_size
    and bytes.load_le32(start) == numbers.size
    and Width.of(bytes[start + 4]) is some(width)
    and bytes.size == start + header_size + numbers.size * width + padding
    and every i, number in numbers {
      stored(bytes, start + header_size + i * width, width) == number
    }
}

pub spec fn stored(bytes: [u8], at: Int, width: Width) -> u32 {
  opaque

  if 0 <= at <= bytes.size - 4 { bytes.load_le32(at) & mask_of(width) } else { 0 }
}

pub proof fn ignores_later_bytes(a: [u8], b: [u8], at: Int, width: Width) {
  require a.size == b.size, 0 <= at <= a.size - 4, every i in at..at + width { a[i] == b[i] }
  claim stored(a, at, width) == stored(b, at, width)
}

fn read_from(bytes: [u8], start: Size) -> Column? {
  require start <= bytes.size

  var input = cursor.new(bytes[start..])
  Column.read(edit input)
}

// A column gives back just the numbers that it was written with, whatever is written after it.
pub proof fn reads_back(written: [u8], bytes: [u8], start: Size, numbers: [Int]) {
  require is_written(written, start, numbers), written.is_prefix_of(bytes)
  claim read_from(bytes, start) is some(column)
    and column.size == numbers.size
    and every i, number in numbers { column.item(i) == number }
}
