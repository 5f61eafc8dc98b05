import ./routes
import ./styles { Rule }

fn tree_in(bytes: [u8]) -> Tree {
  var input = cursor.new(bytes)
  Tree.read(edit input) else panic("it was just written")
}

fn routes_for(selectors: [Str]) -> routes.Selectors {
  routes.of(selectors.map(selector => Rule { selector, properties: [] }))
}

fn node_count_for(selectors: [Str]) -> Int {
  var bytes = List<u8>()
  _ = write(routes_for(selectors).routes, edit bytes)
  tree_in(bytes).node_count()
}

test "a route runs from the element outward" {
  var found = routes_for(["* ul > li.done"]), expected = Routes.new()
  for branch in [
    Branch { relation: :same, name: found.numbering.name(:class, "done") },
    Branch { relation: :same, name: found.numbering.name(:kind, "li") },
    Branch { relation: :parent, name: found.numbering.name(:kind, "ul") },
    Branch { relation: :ancestor, name: names.universal },
  ] {
    expected.add_branch(branch)
  }

  expected.end_route()
  expect found.routes == expected
}

test "selectors share the nodes of their common right-hand end" {
  expect node_count_for([]) == 1
  expect node_count_for(["nav ul > li", "main ul > li", "li"]) == 5
  expect node_count_for([".a.b", ".b.a", "*.a.b.a"]) == 3
}

test "a parent and an ancestor never share a branch" {
  expect node_count_for(["ul > li", "ul li"]) == 4
}

// With only two names, routes often overlap.
test "each route leads to its own entry" (drawn: List<List<(Relation, Bool)>>) {
  all = drawn.map(route => route.map(((relation, bit)) => Branch { relation, name: Int(bit) }))
  var flat = Routes.new(), bytes = List<u8>()
  for route in all {
    for branch in route { flat.add_branch(branch) }
    flat.end_route()
  }

  entries = write(flat, edit bytes)
  tree = tree_in(bytes)
  expect entries.size == all.size
  for i, route in all {
    var node = root
    for branch in route {
      (first, end) = tree.children(node)
      children = List.filled_by(end - first, k => first + k)
      [only] = children.filter(child => tree.branch_to(child) == branch) else {
        panic("a node has exactly one child for each branch")
      }

      node = only
    }

    (first, end) = tree.entries(node)
    expect entries[first..end].has(u32(i))
  }
}
