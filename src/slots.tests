// Adds item i + 1 under hashes[i], and returns how many of the items are then found.
fn found_among(hashes: [u32]) -> Int {
  var slots = Slots.new(), found = 0
  for i, hash in hashes { slots.add(hash, i + 1, item => hashes[item - 1]) }
  for i, hash in hashes {
    expect slots.find(hash, _ => false) is none
    if slots.find(hash, item => item == i + 1) == i + 1 { found += 1 }
  }

  found
}

test "items are found as the table grows" {
  expect found_among(List.filled_by(3000, i => u32(i) *% 0x9e37_79b9)) == 3000
}

test "items with one hash wrap around the table, and only so many are kept" {
  hash = each(0, u32.max_value())
  expect found_among(List.filled(most_probes, hash)) == most_probes
  expect found_among(List.filled(1000, hash)) == most_probes
}

test "the table's bytes are counted as it grows" {
  var slots = Slots.new()
  for item in 1..=1000 { slots.add(u32(item), item, earlier => u32(earlier)) }
  expect slots.bytes_used() == 4 * 2048
}
