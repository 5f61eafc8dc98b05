// A packed hash table that's searched in place. It maps a hash to the numbers of items that may
// have it. The items themselves are kept elsewhere.
//
//   tags   a length, and a byte for each slot: 0 if it's empty, or else 0x80 and 7 bits of the hash
//   items  a column with the number in each slot
//
// Slots come in groups of eight, which fill from the front and overflow into the next group. One
// load tests a whole group, so most searches for something absent never touch an item.

import cursor { Cursor }
import ./column { Column }
import ./column_writer { TooLarge }

const group_size = 8
const low_bits: u64 = 0x0101_0101_0101_0101
const high_bits: u64 = 0x8080_8080_8080_8080

pub type HashIndex { tags: [u8], pub readonly items: Column } where tags.size == items.size

// Each entry is a hash and its item.
pub fn write(entries: [(u64, Int)], edit out: List<u8>) {
  // The table is at most half full, so that few groups overflow.
  groups = (2 * entries.size).ceil_div(group_size)
  var tags = List.filled(groups * group_size, u8(0)), items = List.filled(tags.size, u32(0))
  for (hash, item) in entries {
    var group = home_group(hash, groups)
    while tags[group * group_size + group_size - 1] != 0 { group = (group + 1) % groups }

    // Each slot that's taken has its top bit set.
    slot = group * group_size + (tags.load_le64(group * group_size) & high_bits).count_ones()
    tags[slot] = tag_of(hash)
    items[slot] = u32.of(item) else fail TooLarge {}
  }

  cursor.put_length_prefixed(edit out, tags)
  column_writer.write_u32s(items, edit out)
}

pub fn HashIndex.read(edit input: Cursor) -> HashIndex? {
  tags = input.length_prefixed() catch _ { return none }
  items = try Column.read(edit input)
  if tags.size == items.size { HashIndex { tags, items } } else { none }
}

// Returns an item that was stored with this hash and passes the test. The test may be asked about
// other items too.
pub inline fn HashIndex.find(self, hash: u64, is_wanted: fn(u32) -> Bool) -> u32? {
  groups = @tags.size / group_size
  wanted_tags = u64(tag_of(hash)) * low_bits
  var group = home_group(hash, groups)
  for _ in 0..groups {
    tags = @tags.load_le64(group * group_size)
    var candidates = zero_bytes(tags ^ wanted_tags)
    while candidates != 0 {
      item = @items.at(group * group_size + candidates.trailing_zeros() / 8)
      if is_wanted(item) { return item }
      candidates &= candidates - 1
    }

    // Nothing has overflowed from a group whose last slot is empty.
    if tags >> 56 == 0 { break }
    group = if group + 1 == groups { 0 } else { group + 1 }
  }

  none
}

// Spreads each bit of a number over the whole result. Changing this changes the format.
pub inline fn mix(number: u64) -> u64 {
  odd: u64 = 0x9e37_79b9_7f4a_7c15
  (number *% odd) ^ number.mul_high(odd)
}

inline fn home_group(hash: u64, groups: Size) -> Int {
  claim never panics
  claim 0 <= result < max(groups, 1)

  Int(hash.mul_high(u64(groups)))
}

inline fn tag_of(hash: u64) -> u8 { u8.wrap(hash) | 0x80 }

// Sets the top bit of each byte that's zero. A borrow may set it in a byte that's 1 as well.
inline fn zero_bytes(word: u64) -> u64 {
  claim every k in 0..8 {
    if u8.wrap(word >> (8 * k)) == 0 { (result >> (8 * k + 7)) & 1 == 1 }
  }

  (word -% low_bits) & ~word & high_bits
}
