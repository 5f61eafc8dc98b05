// What it means for a selector in the tree to match, with no sets, indexes or memory. The search is
// proved against this. A path has the names of each element, outermost first.

import ./names
import ./selector { Relation }
import ./tree { Tree }

// Whether the route from the root to a node fits a path, starting at its last element.
pub spec fn matches(selectors: Tree, path: [List<u32>], node: Int) -> Bool {
  path.size > 0 and leads(selectors, path, tree.root, path.size - 1, node)
}

// Whether the route from `node` down to `target` fits, starting at the element at a depth.
pub spec fn leads(selectors: Tree, path: [List<u32>], node: Int, depth: Int, target: Int) -> Bool {
  opaque

  decreases max(selectors.node_count() - node, 0)

  node == target or any child in node + 1..selectors.node_count() {
    any next in 0..=depth {
      selectors.is_child(node, child)
        and can_step(selectors, path, child, depth, next)
        and leads(selectors, path, child, next, target)
    }
  }
}

// Whether the branch to a node can go from the element at one depth to the one at another.
pub spec fn can_step(selectors: Tree, path: [List<u32>], node: Int, depth: Int, next: Int) -> Bool {
  is_related(selectors.relation_of(node), depth, next)
    and names.is_at(path, next, selectors.name_of(node))
}

pub spec fn is_related(relation: Relation, depth: Int, next: Int) -> Bool {
  match relation {
    :same => next == depth
    :parent => next == depth - 1
    :ancestor => next < depth
  }
}

// Whether whatever fits from this node and depth on is a match.
pub spec fn is_reached(selectors: Tree, path: [List<u32>], node: Int, depth: Int) -> Bool {
  opaque

  claim if result { 0 <= depth < path.size }

  0 <= depth < path.size and every target in 0..selectors.node_count() {
    if leads(selectors, path, node, depth, target) { matches(selectors, path, target) }
  }
}

pub proof fn a_step_reaches(
  selectors: Tree,
  path: [List<u32>],
  node: Int,
  depth: Int,
  child: Int,
  next: Int,
) {
  require is_reached(selectors, path, node, depth)
  require selectors.is_child(node, child), can_step(selectors, path, child, depth, next)
  claim is_reached(selectors, path, child, next)
}

pub proof fn what_is_reached_matches(selectors: Tree, path: [List<u32>], node: Int) {
  require 0 <= node < selectors.node_count()
  claim every depth: Int {
    if is_reached(selectors, path, node, depth) { matches(selectors, path, node) }
  }
}

// Whether some selector's route fits from this node and depth on.
pub spec fn is_alive(selectors: Tree, path: [List<u32>], node: Int, depth: Int) -> Bool {
  opaque

  any target in 0..selectors.node_count() {
    selectors.has_entries(target) and leads(selectors, path, node, depth, target)
  }
}

pub proof fn a_live_node_has_a_live_child(
  selectors: Tree,
  path: [List<u32>],
  node: Int,
  depth: Int,
) {
  require is_alive(selectors, path, node, depth), not selectors.has_entries(node)

  spec has_one = any child in node + 1..selectors.node_count() {
    any next in 0..=depth {
      selectors.is_child(node, child)
        and can_step(selectors, path, child, depth, next)
        and is_alive(selectors, path, child, next)
    }
  }

  claim has_one
}

// Whether `b` has all the names that `a` has, down to a depth.
pub spec fn keeps_down_to(a: [List<u32>], b: [List<u32>], last: Int) -> Bool {
  every depth in 0..=last {
    every name: Int {
      if names.is_at(a, depth, name) { names.is_at(b, depth, name) }
    }
  }
}

// A route only goes outward, so the elements below its start make no difference to it.
pub proof fn ignores_what_is_below(
  selectors: Tree,
  a: [List<u32>],
  b: [List<u32>],
  node: Int,
  depth: Int,
) {
  require keeps_down_to(a, b, depth), is_alive(selectors, a, node, depth)
  claim is_alive(selectors, b, node, depth)

  prove every target in 0..selectors.node_count() {
    if leads(selectors, a, node, depth, target) { leads(selectors, b, node, depth, target) }
  } by {
    leads_alike(selectors, a, b, node, depth, target)
  }
}

pub proof fn leads_alike(
  selectors: Tree,
  a: [List<u32>],
  b: [List<u32>],
  node: Int,
  depth: Int,
  target: Int,
) {
  require keeps_down_to(a, b, depth), leads(selectors, a, node, depth, target)
  decreases max(selectors.node_count() - node, 0)
  claim leads(selectors, b, node, depth, target)

  prove every child in node + 1..selectors.node_count() {
    every next in 0..=depth {
      if leads(selectors, a, child, next, target) { leads(selectors, b, child, next, target) }
    }
  } by {
    leads_alike(selectors, a, b, child, next, target)
  }
}

// A branch that asks for a parent fits just when the parent has its name, whatever is further up.
pub proof fn a_parent_is_never_further_up(
  selectors: Tree,
  path: [List<u32>],
  node: Int,
  depth: Size,
  child: Int,
) {
  require selectors.is_whole(),
    selectors.is_child(node, child),
    selectors.relation_of(child) == :parent
  claim leads(selectors, path, node, depth, child)
    == names.is_at(path, depth - 1, selectors.name_of(child))

  unfold leads(selectors, path, node, depth, child)
  prove every other in node + 1..selectors.node_count() {
    every next in 0..=depth {
      if other != child { not leads(selectors, path, other, next, child) }
    }
  } by {
    has_no_way_around(selectors, path, node, child, other, next)
  }
}

proof fn has_no_way_around(
  selectors: Tree,
  path: [List<u32>],
  node: Int,
  child: Int,
  other: Int,
  depth: Int,
) {
  require selectors.is_whole(), selectors.is_child(node, child), other > node, other != child
  decreases max(selectors.node_count() - other, 0)
  claim not leads(selectors, path, other, depth, child)

  prove every later in other + 1..selectors.node_count() {
    every next in 0..=depth {
      if later != child { not leads(selectors, path, later, next, child) }
    }
  } by {
    has_no_way_around(selectors, path, node, child, later, next)
  }
}
