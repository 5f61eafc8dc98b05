// The hash table of a cache. It maps a hash to the numbers of items that may have it, and the items
// themselves are kept elsewhere. A slot has an item's number, below a few bits of its hash.

const item_bits = 26
const item_mask: u32 = (1 << item_bits) - 1

// Items are numbered from 1, and their numbers are less than this.
pub const item_limit = 1 << item_bits

// An item that would lie further than this from its home is left out. That only costs the cache a
// miss, and it means that input with chosen hashes can't make a search slow.
const most_probes = 64

pub type Slots {
  entries: List<u32>,
  count: Size,
  // Every item that has been added, even if it was left out.
  pub readonly items: ProofOnly<List<Int>>,
} where entries.size >= 2, 2 * count <= entries.size
  claim every entry in @entries { entry == 0 or @items.has(entry & item_mask) }

pub fn Slots.new() -> Slots {
  Slots { entries: List.filled(16, 0), count: 0, items: proof_only([]) }
}

pub fn Slots.bytes_used(self) -> Int { 4 * @entries.size }

// Returns an item that was added with this hash and passes the test. The test may be asked about
// other items too.
pub inline fn Slots.find(self, hash: u32, is_wanted: fn(Int) -> Bool) -> Int? {
  claim if result is some(item) { @items.has(item) and is_wanted(item) }

  for probe in 0..most_probes {
    entry = @entries[@slot(hash, probe)]
    if entry == 0 { break }
    item = Int(entry & item_mask)
    if (entry ^ hash) <= item_mask and is_wanted(item) { return item }
  }

  none
}

pub inline fn Slots.prefetch(self, hash: u32) { @entries.prefetch(@slot(hash, 0)) }

// When the table grows, it asks for the hash of each item that was added before.
pub inline fn Slots.add(edit self, hash: u32, item: Int, hash_of: fn(Int) -> u32) {
  require 0 < item < item_limit
  claim @items == old @items + [item]

  if 2 * (@count + 1) > @entries.size {
    larger = List.filled(2 * @entries.size, u32(0))
    for entry in replace(edit @entries, larger) {
      if entry != 0 { @put(hash_of(entry & item_mask), entry & item_mask) }
    }
  }

  @count += 1
  @items = proof_only(@items + [item])
  @put(hash, u32(item))
}

inline fn Slots.put(edit self, hash: u32, item: u32) {
  proved require item <= item_mask and @items.has(item)
  claim never panics
  claim @entries.size == old @entries.size

  for probe in 0..most_probes {
    slot = @slot(hash, probe)
    if @entries[slot] == 0 {
      @entries[slot] = (hash & ~item_mask) | item
      return
    }
  }
}

inline fn Slots.slot(self, hash: u32, probe: Int) -> Int {
  (Int(hash) + probe) & (@entries.size - 1)
}
