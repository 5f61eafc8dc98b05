import ./sheet
import ../tests/sheets { numbered, sheet_of }

const mentioned: List<(Text, Text)> = [
  (names.id_qualifier, "a"),
  (names.state_qualifier, "a"),
  (names.state_qualifier, "b"),
  (names.attribute_qualifier, "a"),
  ("a", "1"),
  ("a", "2"),
]

// Returns each element's marks, as indexes in `mentioned`.
fn marks_of(elements: [Element]) -> List<List<Int>> {
  compiled = sheet_of(["#a", ":a", ":b", "[a]", "[a=1]", "[a=2]"])
  parts = sheet.parts_of(compiled)
  given = mentioned.filter_map(((qualifier, text)) => parts.names.find_mark(qualifier, text))

  // Once they've all been put back, none is left out.
  is_put_back = List.filled(parts.uses.word_count(), true)
  var marks = Marks.new(parts.names.count())
  marks.read(parts, is_put_back, [Element { kind: "earlier", id: "a", attributes: [("a", "1")] }])
  marks.read(parts, is_put_back, elements)
  List.filled_by(elements.size, i => {
    marks.at(i).kept.map(mark => given.find(mark) else panic("only those were numbered"))
  })
}

test "each element has the marks of its own id, states and attributes" {
  expect marks_of([
    Element { kind: "p", id: "a", states: " b\ta ", attributes: [("a", "2")] },
    Element { kind: "a", classes: "a" },
    Element { kind: "p", attributes: [("a", "1")] },
  ]) == [[0, 2, 1, 3, 5], [], [3, 4]]
}

test "what no selector mentions leaves no mark" {
  expect marks_of([
    Element { kind: "p", id: "b", states: "c 1", attributes: [("b", "1"), ("#", "a"), ("", "")] },
    Element { kind: "p", id: " a", attributes: [("a", "3")] },
  ]) == [[], [3]]
}

test "the first of an attribute's values counts, even if no selector mentions it" {
  expect marks_of([
    Element { kind: "p", attributes: [("a", "2"), ("b", ""), ("a", "1")] },
    Element { kind: "p", attributes: [("a", "3"), ("a", "1")] },
  ]) == [[3, 5], [3]]
}

test "a mark that's left out knows its place, and an element with too many leaves none out" {
  compiled = sheet_of(numbered(":sN", most_left_out + 1))
  parts = sheet.parts_of(compiled)
  states = numbered("sN", most_left_out + 1)
  given = states.filter_map(state => parts.names.find_mark(names.state_qualifier, state))
  texts = [3, most_left_out, most_left_out + 1].map(count => states[..count].join(" "))
  var marks = Marks.new(parts.names.count()), elements = List<Element>()
  for text in texts { elements.push(Element { kind: "p", states: text }) }
  is_put_back = List.filled_by(parts.uses.word_count(), word => word != given[1] / 2)
  marks.read(parts, is_put_back, elements)
  expect marks.at(0).kept == [given[0], given[2]]
  for i in 0..2 {
    expect marks.at(i).left_out == [LeftOut { mark: given[1], place: 1 }]
  }

  expect marks.at(2).kept == given and marks.at(2).left_out.is_empty()
}
