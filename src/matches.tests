test "only equal lists of nodes share a look" (lists: List<List<Bool>>) {
  var matches = Matches.new()
  for i, list in lists {
    look = matches.look_of(list.map(bit => u32(Int(bit))), () => u32(i))
    expect lists.find(list) == Int(look)
  }
}
