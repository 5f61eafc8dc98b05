// Hashes seldom collide, so this asks for the comparison that would then tell two elements apart.
test "a record is only that of its own text, under its own parent" {
  var history = History.new(name_count: 2)
  element = Element { kind: "ab", classes: "a-class-with-a-long-name" }
  history.enter_new(element, [])
  record = history.current
  expect not history.is_child(record, element, [])
  history.leave()
  expect history.is_child(record, element, [])
  expect not history.is_child(record, Element { ..element, kind: "ac" }, [])
  expect not history.is_child(
    record,
    Element { ..element, classes: "a-class-with-a-lone-name" },
    [],
  )
  expect not history.is_child(
    record,
    Element { kind: "a", classes: "ba-class-with-a-long-name" },
    [],
  )
  expect not history.is_child(outside, Element { kind: "" }, [])
}

test "and of its own marks, even after the rest are forgotten" {
  largest: u32 = each(9, 65_536)
  var history = History.new(name_count: largest + 1)
  element = Element { kind: "a", classes: "b" }
  history.enter_new(element, [3, largest, 5], mark_count: 2)
  if each(false, true) { history.forget_closed() }
  record = history.current
  history.leave()
  expect history.is_child(record, element, [3, largest])
  expect not history.is_child(record, element, each([], [3], [3, 7], [7, largest], [3, largest, 5]))
  history.latest = record
  expect history.enter_known(element, [3, largest])
}

fn History.names_at(self, depth: Int) -> List<u32> {
  var found = List<u32>()
  @list_names(@record_at(depth), edit found)
  found
}

test "the open elements keep their names when the rest are forgotten" {
  largest: u32 = each(9, 65_534, 65_535, 65_536)
  var history = History.new(name_count: largest + 1)
  history.enter_new(Element { kind: "closed" }, [2])
  history.leave()
  history.enter_new(Element { kind: "ul" }, [largest, 3])
  history.enter_new(Element { kind: "li" }, [])
  history.set_look(7)
  history.forget_closed()
  expect history.depth() == 2 and history.look() == looks.unknown
  expect history.names_at(0) == [largest, 3] and history.names_at(1).is_empty()
  history.leave_all()
  expect not history.enter_known(Element { kind: "closed" }, [])
  expect history.enter_known(Element { kind: "ul" }, [])
}

test "a walk that repeats needs no lookups, even where a row has two things after it" {
  var history = History.new(name_count: 2)
  for pass in 0..3 {
    // Without its table, the history can only guess.
    if pass == 2 { history.slots = Slots.new() }
    for kind in ["head", "row", "row", "row", "foot"] {
      is_known = history.enter_known(Element { kind }, [])
      expect is_known or pass == 0
      if not is_known { history.enter_new(Element { kind }, []) }
      history.leave()
    }
  }
}

test "a record that lies past what a slot can number is used while it's open, and never again" {
  start = each(most_bytes - alignment, most_bytes)
  var history = History.new(name_count: 4)
  history.records.grow_to(start, 0)
  history.enter_new(Element { kind: "ul" }, [2])
  history.enter_new(Element { kind: "li" }, [3])
  history.set_look(7)
  expect history.names_at(0) == [2] and history.names_at(1) == [3] and history.look() == 7
  history.leave()
  expect not history.enter_known(Element { kind: "li" }, [])
  history.leave()
  expect history.enter_known(Element { kind: "ul" }, []) == (start < most_bytes)
}
