// Elements that match the same nodes of the tree look the same, so this lets them share a look.

import ./room
import ./short_text
import ./slots { Slots }

const header_size = 2

pub spec data Shared { nodes: List<u32>, look: u32 }

pub type Matches {
  // For each list of nodes, its look, its size and then its nodes. It's known by its offset, and
  // none starts at 0.
  numbers: List<u32>,
  slots: Slots,
  // What was stored at each offset.
  pub readonly lists: ProofOnly<SpecMap<Int, Shared>>,
} where numbers.size > 0
  claim every start in @slots.items { @lists.has(start) }
  claim every start, list in @lists {
    0 < start
      and start + header_size + list.nodes.size <= @numbers.size
      and @numbers[start] == list.look
      and @numbers[start + 1] == list.nodes.size
      and @numbers[start + header_size..start + header_size + list.nodes.size] == list.nodes
  }

pub fn Matches.new() -> Matches {
  Matches { numbers: [0], slots: Slots.new(), lists: proof_only(SpecMap()) }
}

pub fn Matches.bytes_used(self) -> Int { 4 * @numbers.size + @slots.bytes_used() }

// Returns the look of these nodes, if they've been seen together.
pub inline fn Matches.find(self, nodes: [u32]) -> u32? {
  claim never panics

  // A look is only shared with the very nodes that it was added for, whatever their hash is.
  claim if result is some(look) {
    any _, list in @lists { list.nodes == nodes and list.look == look }
  }

  @numbers[try @slots.find(hash_of(nodes), start => nodes_at(@numbers, start) == nodes)]
}

pub inline fn Matches.add(edit self, nodes: [u32], look: u32) {
  claim never panics except [room.exhausted]
  claim every start, list in @lists {
    (old @lists).get(start) == list or (list.nodes == nodes and list.look == look)
  }

  start = @numbers.size
  if start >= slots.item_limit { return }
  @numbers.extend([look, room.to_u32(nodes.size)])
  @numbers.extend(nodes)
  @lists = proof_only(@lists.with_entry(start, Shared { nodes, look }))
  @slots.add(hash_of(nodes), start, earlier => hash_of(nodes_at(@numbers, earlier)))
}

inline fn nodes_at(numbers: [u32], start: Int) -> [u32] {
  numbers[start + header_size..][..numbers[start + 1]]
}

inline fn hash_of(nodes: [u32]) -> u32 {
  var hash = u64(0)
  for node in nodes { hash = short_text.combine(hash, node) }
  u32.wrap(hash)
}
