// Sets of elements along one path through a document, as bits. The outermost element has depth 0,
// and depth d is bit d % 64 of word d / 64.
//
// Matching keeps every depth at which a part of a selector fits, and not just the nearest, so it
// never has to go back and try another ancestor.

pub inline fn words_for(depth_count: Size) -> Size { depth_count.ceil_div(64) }

pub spec fn holds(set: [u64], depth: Int) -> Bool {
  opaque

  claim if result { 0 <= depth < 64 * set.size }

  0 <= depth < 64 * set.size and has_bit(set[depth / 64], depth % 64)
}

pub inline fn add(edit set: [u64], depth: Size) {
  set[depth / 64] = with_bit(set[depth / 64], depth % 64)
}

pub inline fn remove(edit set: [u64], depth: Size) {
  set[depth / 64] = without_bit(set[depth / 64], depth % 64)
}

pub inline fn has(set: [u64], depth: Size) -> Bool { has_bit(set[depth / 64], depth % 64) }

pub inline fn deepest(set: [u64]) -> Size? {
  claim never panics
  claim if result is some(depth) { holds(set, depth) }
  claim every other: Int {
    if holds(set, other) { result is some(depth) and other <= depth }
  }

  index = try set.find_last_where(word => word != 0)
  64 * index + top_bit(set[index])
}

// Whether a set has nothing but its deepest depth.
pub inline fn is_single(set: [u64], last: Size) -> Bool {
  proved require holds(set, last)
  claim never panics
  claim if result {
    every depth in 0..last { not holds(set, depth) }
  }

  without_bit(set[last / 64], last % 64) == 0 and set[..last / 64].all(word => word == 0)
}

// Returns one word of the set of these elements' parents.
pub inline fn parents(set: [u64], index: Size) -> u64 {
  require index < set.size

  // A depth is in it exactly when the very next one is in the set, even across two words.
  claim every bit in 0..63 { has_bit(result, bit) == has_bit(set[index], bit + 1) }
  claim has_bit(result, 63) == (index + 1 < set.size and has_bit(set[index + 1], 0))

  next = if index + 1 < set.size { set[index + 1] } else { 0 }
  (set[index] >> 1) | (next <<% 63)
}

pub proof fn parents_are_one_up(set: [u64], depth: Size) {
  require depth < 64 * set.size
  claim has_bit(parents(set, depth / 64), depth % 64) == holds(set, depth + 1)
}

pub inline fn overlap(a: [u64], b: [u64]) -> Bool {
  require a.size == b.size
  claim result == any depth: Int { holds(a, depth) and holds(b, depth) }

  var common = u64(0)
  for i in 0..a.size {
    invariant (common != 0) == any k in 0..i { both(a[k], b[k]) != 0 }

    common |= both(a[i], b[i])
  }

  prove every k in 0..a.size {
    if both(a[k], b[k]) != 0 {
      holds(a, 64 * k + top_bit(both(a[k], b[k]))) and holds(b, 64 * k + top_bit(both(a[k], b[k])))
    }
  }

  common != 0
}

pub inline fn both(a: u64, b: u64) -> u64 {
  claim every bit in 0..64 {
    has_bit(result, bit) == (has_bit(a, bit) and has_bit(b, bit))
  }

  a & b
}

pub inline fn without(word: u64, unwanted: u64) -> u64 {
  claim every bit in 0..64 {
    has_bit(result, bit) == (has_bit(word, bit) and not has_bit(unwanted, bit))
  }

  word & ~unwanted
}

// Returns one word of the set of an element's ancestors.
pub inline fn ancestors(depth: Size, index: Size) -> u64 {
  // It has every depth above the element's, and not the element's own.
  claim every bit in 0..64 { has_bit(result, bit) == (64 * index + bit < depth) }

  count = depth - 64 * index
  if count >= 64 { u64.max_value() } else if count <= 0 { 0 } else { (u64(1) << count) - 1 }
}

pub inline fn has_bit(word: u64, bit: Int) -> Bool {
  require 0 <= bit < 64

  (word >> bit) & 1 == 1
}

inline fn with_bit(word: u64, bit: Int) -> u64 {
  require 0 <= bit < 64
  claim every k in 0..64 { has_bit(result, k) == (has_bit(word, k) or k == bit) }

  word | (u64(1) << bit)
}

inline fn without_bit(word: u64, bit: Int) -> u64 {
  require 0 <= bit < 64
  claim every k in 0..64 { has_bit(result, k) == (has_bit(word, k) and k != bit) }

  word & ~(u64(1) << bit)
}

inline fn top_bit(word: u64) -> Int {
  require word != 0
  claim 0 <= result < 64 and has_bit(word, result)
  claim every k in 0..64 { k <= result or not has_bit(word, k) }

  word.bit_width() - 1
}
