// Does as a resolver does, and calls `make` if the nodes have no look yet.
fn Matches.look_of(edit self, nodes: [u32], make: fn() -> u32) -> u32 {
  if @find(nodes) is some(known) { return known }
  look = make()
  @add(nodes, look)
  look
}

test "only equal lists of nodes share a look" (lists: List<List<Bool>>) {
  var matches = Matches.new()
  for i, list in lists {
    look = matches.look_of(list.map(bit => u32(Int(bit))), () => u32(i))
    expect lists.find(list) == Int(look)
  }
}

test "a list that would lie past what a slot can number gets its look, and isn't kept" {
  start = each(slots.item_limit - 1, slots.item_limit)
  var matches = Matches.new()
  matches.numbers = List.filled(start, 0)
  expect matches.look_of([5, 6], () => 1) == 1
  expect matches.look_of([5, 6], () => 2) == if start < slots.item_limit { 1 } else { 2 }
}
