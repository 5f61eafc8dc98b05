// Elements that match the same nodes of the tree look the same, so this lets them share a look.

import ./short_text
import ./slots { Slots }

const header_size = 2

pub type Matches {
  // For each list of nodes, its look, its size and then its nodes. It's known by its offset, and
  // none starts at 0.
  numbers: List<u32>,
  slots: Slots,
}

pub fn Matches.new() -> Matches { Matches { numbers: [0], slots: Slots.new() } }

pub fn Matches.bytes_used(self) -> Int { 4 * @numbers.size + @slots.bytes_used() }

// Returns the look of these nodes, and calls `make` for it if they haven't been seen together.
pub inline fn Matches.look_of(edit self, nodes: [u32], make: fn() -> u32) -> u32 {
  hash = hash_of(nodes)
  if @slots.find(hash, start => nodes_at(@numbers, start) == nodes) is some(start) {
    return @numbers[start]
  }

  look = make()
  start = @numbers.size
  if start < slots.item_limit {
    @numbers.extend([look, u32(nodes.size)])
    @numbers.extend(nodes)
    @slots.add(hash, start, earlier => hash_of(nodes_at(@numbers, earlier)))
  }

  look
}

inline fn nodes_at(numbers: [u32], start: Int) -> [u32] {
  numbers[start + header_size..][..numbers[start + 1]]
}

inline fn hash_of(nodes: [u32]) -> u32 {
  var hash = u64(0)
  for node in nodes { hash = short_text.combine(hash, node) }
  u32.wrap(hash)
}
