import random
import ../tests/sheets { rules_of }

fn tree_in(bytes: [u8]) -> Tree {
  var input = cursor.new(bytes)
  Tree.read(edit input) else panic("it was just written")
}

fn node_count_for(selectors: [Text]) -> Int {
  var bytes = List<u8>()
  _ = write(routes.of(rules_of(selectors)).routes, edit bytes)
  tree_in(bytes).node_count()
}

test "selectors share the nodes of their common right-hand end" {
  expect node_count_for([]) == 1
  expect node_count_for(["nav ul > li", "main ul > li", "li"]) == 5
  expect node_count_for([".a.b", ".b.a", "*.a.b.a"]) == 3
}

test "a parent and an ancestor never share a branch" {
  expect node_count_for(["ul > li", "ul li"]) == 4
}

// With only two names, routes often overlap.
test "each route leads to its own entry" (drawn: List<List<(Relation, Bool)>>) {
  all = drawn.map(route => route.map(((relation, bit)) => Branch { relation, name: Int(bit) }))
  var flat = Routes.new(), bytes = List<u8>()
  for route in all {
    for branch in route { flat.add_branch(branch) }
    flat.end_route()
  }

  entries = write(flat, edit bytes).entries
  tree = tree_in(bytes)
  expect entries.size == all.size
  for i, route in all {
    var node = root
    for branch in route {
      (first, end) = tree.children(node)
      children = List.filled_by(end - first, k => first + k)
      [only] = children.filter(child => tree.branch_to(child) == branch) else {
        panic("a node has exactly one child for each branch")
      }

      node = only
    }

    (first, end) = tree.entries(node)
    expect entries[first..end].has(u32(i))
  }
}

test "forks part routes that are otherwise alike, and always fit" {
  count = each(2, 25)
  var flat = Routes.new(), bytes = List<u8>()
  for i in 0..2 * count {
    var route = Routes.new()
    route.add_branch(Branch { relation: :same, name: 2 })
    route.add_fork(names.universal)
    route.add_fork(1 + i % count)
    route.end_route()
    flat.append(route, name => 2 * name)
  }

  _ = write(flat, edit bytes)
  tree = tree_in(bytes)
  expect tree.is_sound(name_count: 5, entry_count: 2 * count) and tree.node_count() == 3 + count
  expect tree.children(2) == (3, 3 + count) and not tree.is_wide(3, 3 + count)
  for node in 2..tree.node_count() {
    expect tree.branch_to(node) == Branch { relation: :same, name: names.universal }
  }
}

// The proof that a search misses no match takes this as given, as `Tree.is_indexed`.
fn expect_indexed(selectors: [Text]) -> Int {
  var bytes = List<u8>(), wide_count = 0
  _ = write(routes.of(rules_of(selectors)).routes, edit bytes)
  tree = tree_in(bytes)
  for node in 0..tree.node_count() {
    (first, end) = tree.children(node)
    if not tree.is_wide(first, end) { continue }
    wide_count += 1
    branches = List.filled_by(end - first, i => tree.branch_to(first + i))
    expect branches.map(branch => Int(branch.relation)).is_sorted()
    for i, branch in branches { expect tree.wide_child(u32(node), branch) == u32(first + i) }
  }

  wide_count
}

const joints = [".", " > .", " ."]

test "a node's children are in the index as soon as it's wide" {
  count = each(24, 25, 26, 3_000)
  selectors = List.filled_by(count, i => ".c{i / 2}{joints[1 + i % 2]}last")
  expect expect_indexed(selectors) == Int(count > 24)
}

test "every wide node's children are in the index, whatever their relations" (seed: u64) {
  var rng = random.new(seed)
  selectors = List.filled_by(600, _ => {
    ending = ["a", "b", "a > .a", "b .a"][rng.below(4)]
    ".c{rng.below(40)}{joints[rng.below(3)]}{ending}"
  })

  expect expect_indexed(selectors) >= 4
}
