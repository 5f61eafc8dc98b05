test "every byte counts, at every size" {
  for size in 0..100 {
    text = List.filled_by(size, i => u8(i))
    expect is_same(text, copy text) and not is_same(text, text + [0])
    expect hash(text) != hash(text + [0])
    for at in 0..size {
      var changed = copy text
      changed[at] ^= 0x80
      expect not is_same(text, changed) and hash(text) != hash(changed)
    }
  }
}
