// Several sets of depths in one list. Each is a row of the same number of words.

import ./depths

pub spec fn holds(rows: [u64], words: Int, row: Int, depth: Int) -> Bool {
  opaque

  claim if result { 0 <= row and 0 <= depth < 64 * words }

  0 <= row
    and 0 <= depth < 64 * words
    and depths.has_bit(rows.get(row * words + depth / 64) else 0, depth % 64)
}

pub spec fn has_row(rows: [u64], words: Int, row: Int) -> Bool {
  0 <= row and 0 < words and row * words + words <= rows.size
}

pub inline fn has(rows: [u64], words: Size, row: Int, depth: Size) -> Bool {
  proved require has_row(rows, words, row), depth < 64 * words
  claim never panics
  claim result == holds(rows, words, row, depth)

  depths.has(rows[row * words..], depth)
}

pub inline fn add(edit rows: [u64], words: Size, row: Int, depth: Size) {
  proved require has_row(rows, words, row), depth < 64 * words
  claim never panics
  claim every r: Int, d: Int {
    holds(rows, words, r, d) == (holds(old rows, words, r, d) or (r == row and d == depth))
  }

  depths.add(edit rows[row * words..], depth)
}

pub inline fn remove(edit rows: [u64], words: Size, row: Int, depth: Size) {
  proved require has_row(rows, words, row), depth < 64 * words
  claim never panics
  claim every r: Int, d: Int {
    holds(rows, words, r, d) == (holds(old rows, words, r, d) and not (r == row and d == depth))
  }

  depths.remove(edit rows[row * words..], depth)
}

// Returns the first `count` words of a row.
pub inline fn set_of(rows: [u64], words: Size, row: Int, count: Size) -> [u64] {
  proved require has_row(rows, words, row), count <= words
  claim never panics
  claim result.size == count
  claim every depth: Int {
    depths.holds(result, depth) == (depth < 64 * count and holds(rows, words, row, depth))
  }

  rows[row * words..row * words + count]
}

// Adds a row that's empty.
pub inline fn grow(edit rows: List<u64>, words: Size) {
  claim rows.size == old rows.size + words
  claim every r: Int, d: Int { holds(rows, words, r, d) == holds(old rows, words, r, d) }

  rows.grow_by(words, 0)
}

// Adds a row after the `count` that there are, with the depths that are in both sets.
pub inline fn add_common(edit rows: List<u64>, a: [u64], b: [u64], count: ProofOnly<Size>) {
  require a.size == b.size
  proved require rows.size == count * a.size
  claim rows.size == old rows.size + a.size
  claim every d: Int {
    holds(rows, a.size, count, d) == (depths.holds(a, d) and depths.holds(b, d))
  }

  claim every r: Int, d: Int {
    if r < count { holds(rows, a.size, r, d) == holds(old rows, a.size, r, d) }
  }

  for i in 0..a.size {
    invariant (old rows).is_prefix_of(rows) and rows.size == old rows.size + i
    invariant every k in 0..i { rows[old rows.size + k] == depths.both(a[k], b[k]) }

    rows.push(depths.both(a[i], b[i]))
  }
}

pub inline fn truncate(edit rows: List<u64>, words: Size, count: Size) {
  proved require count * words <= rows.size
  claim never panics
  claim rows.size == count * words
  claim every r: Int, d: Int {
    holds(rows, words, r, d) == (r < count and holds(old rows, words, r, d))
  }

  rows.truncate(count * words)
}

// Returns the same sets in rows of another number of words, without any depths that don't fit.
pub fn resized(rows: [u64], words: Size, new_words: Size, count: Size) -> List<u64> {
  proved require rows.size == count * words
  claim never panics
  claim result.size == count * new_words
  claim every r: Int, d: Int {
    holds(result, new_words, r, d) == (d < 64 * new_words and holds(rows, words, r, d))
  }

  kept = min(words, new_words)
  var new_rows = List<u64>()
  for row in 0..count {
    invariant new_rows.size == row * new_words
    invariant every r: Int, d: Int {
      holds(new_rows, new_words, r, d)
        == (r < row and d < 64 * new_words and holds(rows, words, r, d))
    }

    new_rows.extend(rows[row * words..row * words + kept])
    new_rows.grow_by(new_words - kept, 0)
  }

  new_rows
}

pub proof fn are_apart(words: Int, a: Int, b: Int) {
  require words >= 0
  claim if a < b { a * words + words <= b * words }
  claim if b < a { b * words + words <= a * words }
}
