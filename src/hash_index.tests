// Stores item i under hashes[i], and expects to find each of them and nothing else.
fn expect_all_found(hashes: [u64]) {
  var bytes = List<u8>()
  write(List.filled_by(hashes.size, i => (hashes[i], i)), edit bytes)
  var input = cursor.new(bytes)
  index = HashIndex.read(edit input) else panic("it was just written")
  expect input.is_at_end()
  for i, hash in hashes {
    expect index.find(hash, item => item == i) == u32(i)
    expect index.find(hash, item => item == hashes.size) is none
  }

  expect index.find(12345, _ => false) is none
}

test "every item is found under its hash" (hashes: List<u64>) { expect_all_found(hashes) }

test "every item of a large table is found" {
  expect_all_found(List.filled_by(3000, i => mix(u64(i))))
}

test "items with one hash overflow their group, and wrap around the end of the table" {
  expect_all_found(List.filled(each(0, 8, 9, 50), each(0, u64.max_value())))
}
