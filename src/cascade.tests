import cursor
import ./looks { Looks }
import ./property_lists { Packer }
import ./selector { Specificity }
import ./styles { Entry, Rule }

// Gives each rule one entry, with that many classes and kinds.
fn packed(rows: [(Int, Int, List<(Text, Text)>)]) -> List<u8> {
  var rules = List<Rule>(), entries = List<Entry>(), bytes = List<u8>()
  for i, (classes, kinds, properties) in rows {
    rules.push(Rule { selector: "", properties })
    entries.push(Entry { specificity: Specificity { classes, kinds }, rule: i })
  }

  var packer = Packer.new(rules)
  packer.pack(rules)
  styles.write(packer.finish(), entries, edit bytes)
  bytes
}

fn winners_among(bytes: [u8], entries: [Int]) -> List<Winner> {
  from bytes

  var input = cursor.new(bytes)
  packed_styles = Styles.read(edit input) else panic("it was just written")
  if not packed_styles.is_sound() { panic("it was just written") }
  var cascade = Cascade.new(packed_styles)
  for entry in entries { cascade.add(packed_styles, entry) }
  var taken = Looks.new(packed_styles), bids = List<Bid>()
  cascade.take_winners(edit bids)
  look = taken.add(bids)
  cascade.take_winners(edit bids)
  look_of_the_rest = taken.add(bids)
  expect taken.winners(look_of_the_rest).is_empty()
  taken.winners(look)
}

test "the more specific rule wins each property, whichever is found first" {
  bytes = packed([(1, 0, [("color", "red")]), (0, 9, [("width", "1"), ("color", "blue")])])
  expect winners_among(bytes, each([0, 1], [1, 0])) == [
    Winner { property: "color", value: "red", rule: 0 },
    Winner { property: "width", value: "1", rule: 1 },
  ]
}

test "the later rule wins a tie, even though both share a list" {
  bytes = packed([(1, 1, [("color", "red")]), (1, 1, [("color", "red")])])
  expect winners_among(bytes, each([0, 1], [1, 0]))
    == [Winner { property: "color", value: "red", rule: 1 }]
}

test "a rule that sets a property twice keeps the later value" {
  bytes = packed([(0, 0, [("top", "1"), ("top", "2"), ("top", "1")])])
  expect winners_among(bytes, [0]) == [Winner { property: "top", value: "1", rule: 0 }]
}

test "a rule keeps each property's last value, however many settings it has" (drawn: List<u8>) {
  settings = List.filled_by(drawn.size, i => ("p{drawn[i] % 10}", "{i}"))
  bytes = packed([(0, 0, settings)])
  expect winners_among(bytes, [0]).map(winner => (copy winner.property, copy winner.value))
    == Map.of_pairs(settings).into_list().sorted()
}

test "rules that set the same things share a list, in any order" {
  settings = List.filled_by(200, i => ("property-{i}", "value-{i}"))
  one = packed([(0, 0, settings)])
  two = packed([(0, 0, settings), (0, 0, settings.reversed())])
  expect two.size == one.size + 3
  expect winners_among(two, [1]).map(winner => copy winner.property)
    == settings.map(s => s.0).sorted()
}
