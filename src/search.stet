// Finds the nodes of the tree whose selectors match an element.
//
// Each node that's found has the set of depths at which its route can end. A branch takes that set
// to the same elements, their parents or their ancestors, and keeps those that have its name. If
// none is left, nothing below the branch is looked at. No node is visited twice.

import ./depths
import ./lineage { Lineage }
import ./selector { Relation }
import ./tree { Branch, Tree }

// The lists are kept from one search to the next, to save allocating them.
pub type Search {
  pub readonly found: List<Int> = [],
  // The set of depths of each node in `found`.
  found_depths: List<u64> = [],
  // For each relation, the set of depths that it leads to from the node being visited.
  reach: List<u64> = [],
  // How many branches the latest search read or looked up.
  pub readonly branches_tried: Int = 0,
}

pub fn Search.new() -> Search { Search {} }

pub fn Search.run(edit self, selectors: Tree, lineage: Lineage) {
  @found.clear()
  @found_depths.clear()
  @branches_tried = 0
  words = depths.words_for(lineage.size())

  // The copy for one word has no loops over sets, and nearly every document only needs that one.
  if words == 1 {
    @walk(selectors, lineage, 1)
  } else if words > 1 {
    @walk(selectors, lineage, words)
  }
}

inline fn Search.walk(edit self, selectors: Tree, lineage: Lineage, words: Size) {
  @reach.grow_to(Relation.all.size * words, 0)
  @found.push(tree.root)
  @found_depths.grow_by(words, 0)
  depths.add(edit @found_depths, lineage.size() - 1)

  var visited = 0
  while visited < @found.size {
    node = @found[visited]
    (first, end) = selectors.children(node)
    if first < end {
      @set_reach(visited, words)
      if tree.is_wide(end - first) and end - first > lineage.distinct_count() {
        @look_up_children(selectors, lineage, node, words)
      } else {
        @branches_tried += end - first
        for child in first..end {
          @try_branch(lineage, child, selectors.branch_to(child), words)
        }
      }
    }

    visited += 1
  }
}

inline fn Search.set_reach(edit self, index: Int, words: Size) {
  set = @found_depths[index * words..(index + 1) * words]

  // The deepest element's ancestors include those of all the others.
  deepest = depths.deepest(set) else panic("a node is only found at some depth")
  for i in 0..words {
    @reach[Int(Relation.same) * words + i] = set[i]
    @reach[Int(Relation.parent) * words + i] = depths.parents(set, i)
    @reach[Int(Relation.ancestor) * words + i] = depths.ancestors(deepest, i)
  }
}

// A wide node may have thousands of children, so this starts from the few names that are in reach.
inline fn Search.look_up_children(
  edit self,
  selectors: Tree,
  lineage: Lineage,
  node: Int,
  words: Size,
) {
  (first, end) = selectors.children(node)
  for i in Int(selectors.branch_to(first).relation)..=Int(selectors.branch_to(end - 1).relation) {
    in_reach = lineage.names_covering(@reach[i * words..(i + 1) * words])
    @branches_tried += in_reach.size
    for name in in_reach {
      branch = Branch { relation: Relation.all[i], name }
      if selectors.wide_child(node, branch) is some(child) {
        @try_branch(lineage, child, branch, words)
      }
    }
  }
}

inline fn Search.try_branch(edit self, lineage: Lineage, child: Int, branch: Branch, words: Size) {
  if not lineage.has_name(branch.name) { return }

  named = lineage.depths_with(branch.name, words)
  start = Int(branch.relation) * words
  var overlap = u64(0)
  for i in 0..words { overlap |= @reach[start + i] & named[i] }
  if overlap == 0 { return }

  @found.push(child)
  for i in 0..words { @found_depths.push(@reach[start + i] & named[i]) }
}
