test "depths are added, found and removed on both sides of a word's edge" {
  var set = List.filled(words_for(129), u64(0))
  expect set.size == 3 and deepest(set) is none
  for depth in [0, 63, 64, 128] {
    add(edit set, depth)
    expect has(set, depth) and not has(set, depth + 1) and deepest(set) == depth
  }

  remove(edit set, 128)
  expect set == [(1 << 63) | 1, 1, 0]
}

test "the parent of depth 64 is in the word before, and depth 0 has none" {
  expect parents([1, 1], 0) == 1 << 63 and parents([1, 1], 1) == 0
}

test ancestors {
  0, 0  => 0
  3, 0  => 0b111
  64, 0 => u64.max_value()
  64, 1 => 0
  66, 1 => 0b11
}
