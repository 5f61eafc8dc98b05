import ../tests/sheets { rules_of }

test "a route runs from the element outward" {
  var found = of(rules_of(["* ul > li.done"])), expected = Routes.new()
  for branch in [
    Branch { relation: :same, name: found.numbering.name(:kind, "li") },
    Branch { relation: :same, name: found.numbering.name(:class, "done") },
    Branch { relation: :parent, name: found.numbering.name(:kind, "ul") },
    Branch { relation: :ancestor, name: names.universal },
  ] {
    expected.add_branch(branch)
  }

  expected.end_route()
  expect found.routes == expected
}

test "an element is asked for its kind, its rarest class, and then the commonest" {
  var found = of(rules_of(["ul.a.b.c.c > li.c.b.a.a", ".b, .b, .c, .c, .c"]))
  var expected = Routes.new()
  for i, word in ["li", "a", "c", "b", "a", "ul", "c", "b"] {
    name = found.numbering.name(if word.size == 1 { :class } else { :kind }, word)
    expected.add_branch(Branch { relation: if i == 4 { :parent } else { :same }, name })
  }

  expected.end_route()
  expect found.routes.keys.starts_with(expected.keys)
}
