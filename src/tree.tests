fn tree_in(bytes: [u8]) -> Tree {
  var input = cursor.new(bytes)
  Tree.read(edit input) else panic("it was just written")
}

fn node_count_for(selectors: [Str]) -> Int {
  var numbering = Numbering.new(), bytes = List<u8>()
  _ = write(selectors.map(text => route_of(selector.parse(text)[0], edit numbering)), edit bytes)
  tree_in(bytes).node_count()
}

test "a route runs from the element outward" {
  var numbering = Numbering.new()
  expect route_of(selector.parse("* ul > li.done")[0], edit numbering) == [
    Branch { relation: :same, name: numbering.name(:class, "done") },
    Branch { relation: :same, name: numbering.name(:kind, "li") },
    Branch { relation: :parent, name: numbering.name(:kind, "ul") },
    Branch { relation: :ancestor, name: names.universal },
  ]
}

test "selectors share the nodes of their common right-hand end" {
  expect node_count_for([]) == 1
  expect node_count_for(["nav ul > li", "main ul > li", "li"]) == 5
  expect node_count_for([".a.b", ".b.a", "*.a.b.a"]) == 3
}

test "a parent and an ancestor never share a branch" {
  expect node_count_for(["ul > li", "ul li"]) == 4
}

// With only two names, routes often overlap.
test "each route leads to its own entry" (drawn: List<List<(Relation, Bool)>>) {
  routes = drawn.map(route => route.map(((relation, bit)) => Branch { relation, name: Int(bit) }))
  var bytes = List<u8>()
  entries = write(routes, edit bytes)
  tree = tree_in(bytes)
  expect entries.size == routes.size
  for i, route in routes {
    var node = root
    for branch in route {
      (first, end) = tree.children(node)
      children = List.filled_by(end - first, k => first + k)
      [only] = children.filter(child => tree.branch_to(child) == branch) else {
        panic("a node has exactly one child for each branch")
      }

      node = only
    }

    (first, end) = tree.entries(node)
    expect entries[first..end].has(i)
  }
}
