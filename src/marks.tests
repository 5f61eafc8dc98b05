import ./helpers { names_in }
import ./names { Numbering }

const mentioned: List<(Text, Text)> = [
  (names.id_qualifier, "a"),
  (names.state_qualifier, "a"),
  (names.state_qualifier, "b"),
  (names.attribute_qualifier, "a"),
  ("a", "1"),
  ("a", "2"),
]

// Returns each element's marks, as indexes in `mentioned`.
fn marks_of(elements: [Element]) -> List<List<Int>> {
  var numbering = Numbering.new(), bytes = List<u8>()
  given = mentioned.map(((qualifier, text)) => u32(numbering.mark(qualifier, text)))
  _ = numbering.write(edit bytes)
  sheet_names = names_in(bytes)
  var marks = Marks.new(sheet_names.count())
  marks.read(sheet_names, Gates.empty(), [
    Element { kind: "earlier", id: "a", attributes: [("a", "1")] },
  ])
  marks.read(sheet_names, Gates.empty(), elements)
  List.filled_by(elements.size, i => {
    marks.at(i).map(mark => given.find(mark) else panic("only those were numbered"))
  })
}

test "each element has the marks of its own id, states and attributes" {
  expect marks_of([
    Element { kind: "p", id: "a", states: " b\ta ", attributes: [("a", "2")] },
    Element { kind: "a", classes: "a" },
    Element { kind: "p", attributes: [("a", "1")] },
  ]) == [[0, 2, 1, 3, 5], [], [3, 4]]
}

test "what no selector mentions leaves no mark" {
  expect marks_of([
    Element { kind: "p", id: "b", states: "c 1", attributes: [("b", "1"), ("#", "a"), ("", "")] },
    Element { kind: "p", id: " a", attributes: [("a", "3")] },
  ]) == [[], [3]]
}

test "the first of an attribute's values counts, even if no selector mentions it" {
  expect marks_of([
    Element { kind: "p", attributes: [("a", "2"), ("b", ""), ("a", "1")] },
    Element { kind: "p", attributes: [("a", "3"), ("a", "1")] },
  ]) == [[3, 5], [3]]
}
