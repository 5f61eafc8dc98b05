fn spelled(kind: Str, classes: Str = "", marks: [u32] = []) -> Spelling {
  Spelling { kind, classes, marks }
}

// Hashes seldom collide, so this asks for the comparison that would then tell two elements apart.
test "a record is only that of its own text, under its own parent" {
  var history = History.new(name_count: 2)
  spelling = spelled("ab", "a-class-with-a-long-name")
  history.enter_new(spelling, [])
  record = history.current
  expect not history.is_child(record, spelling)
  history.leave()
  expect history.is_child(record, spelling)
  expect not history.is_child(record, spelled("ac", "a-class-with-a-long-name"))
  expect not history.is_child(record, spelled("ab", "a-class-with-a-lone-name"))
  expect not history.is_child(record, spelled("a", "ba-class-with-a-long-name"))
  expect not history.is_child(outside, spelled(""))
}

test "a record is only that of its own marks, even after the rest are forgotten" {
  largest: u32 = each(9, 65_536)
  var history = History.new(name_count: largest + 1)
  own = [3, largest]
  history.enter_new(spelled("a", "b", own), [3, largest, 5])
  if each(false, true) { history.forget_closed() }
  record = history.current
  history.leave()
  expect history.is_child(record, spelled("a", "b", own))
  others: List<u32> = each([], [3], [3, 7], [7, largest], [3, largest, 5])
  expect not history.is_child(record, spelled("a", "b", others))
  history.latest = record
  expect history.enter_known(spelled("a", "b", own))
}

fn History.names_at(self, depth: Int) -> List<u32> {
  var found = List<u32>()
  @records.list_names(@record_at(depth), edit found)
  found
}

test "the open elements keep their names when the rest are forgotten" {
  largest: u32 = each(9, 65_534, 65_535, 65_536)
  var history = History.new(name_count: largest + 1)
  history.enter_new(spelled("closed"), [2])
  history.leave()
  history.enter_new(spelled("ul"), [largest, 3])
  history.enter_new(spelled("li"), [])
  history.set_look(7)
  history.forget_closed()
  expect history.depth() == 2 and history.look() == looks.unknown
  expect history.names_at(0) == [largest, 3] and history.names_at(1).is_empty()
  history.leave_all()
  expect not history.enter_known(spelled("closed"))
  expect history.enter_known(spelled("ul"))
}

test "a walk that repeats needs no lookups, even where a row has two things after it" {
  var history = History.new(name_count: 2)
  for pass in 0..3 {
    // Without its table, the history can only guess.
    if pass == 2 { history.slots = Slots.new() }
    for kind in ["head", "row", "row", "row", "foot"] {
      is_known = history.enter_known(spelled(kind))
      expect is_known or pass == 0
      if not is_known { history.enter_new(spelled(kind), []) }
      history.leave()
    }
  }
}

test "a record that lies past what a slot can number is used while it's open, and never again" {
  start = each(most_bytes - alignment, most_bytes)
  var history = History.new(name_count: 4)
  records.pad_to(edit history.records, start)
  history.enter_new(spelled("ul"), [2])
  history.enter_new(spelled("li"), [3])
  history.set_look(7)
  expect history.names_at(0) == [2] and history.names_at(1) == [3] and history.look() == 7
  history.leave()
  expect not history.enter_known(spelled("li"))
  history.leave()
  expect history.enter_known(spelled("ul")) == (start < most_bytes)
}
