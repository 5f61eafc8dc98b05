// Finds the nodes of the tree whose selectors match an element.
//
// Each node that's visited has the set of depths at which its route can end. A branch takes that
// set to the same elements, their parents or their ancestors, and keeps those that have its name.
// If none is left, nothing below the branch is looked at. No node is visited twice.

import ./depths
import ./lineage { Lineage }
import ./selector { Relation }
import ./tree { Branch, Tree }

// A node that the search has got to, from the visit at index `parent`. If its branch asks for an
// ancestor of a wide node, `memo` is the index of that node's memo, and otherwise it's 0.
data Visit { node: u32, parent: u32, memo: u32 = 0 }

// What came of a wide node's branches to ancestors, the last time that they were searched. The
// search was at `time` on the lineage's clock, and took in the first `depth` elements. Only the
// children in `leads` led to a match, so the others needn't be tried on those elements again.
data Memo { time: Int = 0, depth: Size = 0, leads: List<u32> = [] }

// The lists are kept from one search to the next, to save allocating them.
pub type Search {
  // The nodes that matched and have entries, in order.
  pub readonly found: List<u32> = [],
  visits: List<Visit> = [],
  // The set of depths of each visit.
  visit_depths: List<u64> = [],
  // Whether each visit has led to a node with entries.
  has_led: List<Bool> = [],
  // For each relation, the set of depths that it leads to from the node being visited.
  reach: List<u64> = [],
  memos: List<Memo> = [Memo {}],
  memo_of: Map<Int, u32> = Map(),
  // For each of the lineage's rows, the latest turn in which its name was tried as an ancestor's.
  tried_in: List<Int> = [],
  turn: Int = 0,
  // How many branches the latest search read or looked up.
  pub readonly branches_tried: Int = 0,
}

pub fn Search.new() -> Search { Search {} }

// It has to be given the same tree and the same lineage each time.
pub fn Search.run(edit self, selectors: Tree, lineage: Lineage) {
  @visits.clear()
  @visit_depths.clear()
  @branches_tried = 0
  words = depths.words_for(lineage.size())

  // The copy for one word has no loops over sets, and nearly every document only needs that one.
  if words == 1 {
    @walk(selectors, lineage, 1)
  } else if words > 1 {
    @walk(selectors, lineage, words)
  }

  @collect(selectors)
}

inline fn Search.walk(edit self, selectors: Tree, lineage: Lineage, words: Size) {
  @reach.grow_to(Relation.all.size * words, 0)
  @tried_in.grow_to(lineage.distinct_count() + 1, 0)
  @visits.push(Visit { node: tree.root, parent: 0 })
  @visit_depths.grow_by(words, 0)
  depths.add(edit @visit_depths, lineage.size() - 1)

  var visited = 0
  while visited < @visits.size {
    node = @visits[visited].node
    (first, end) = selectors.children(node)
    if first < end {
      deepest = @set_reach(visited, words)
      if tree.is_wide(end - first) and end - first > lineage.distinct_count() {
        @look_up_children(selectors, lineage, u32(visited), deepest, words)
      } else {
        @branches_tried += end - first
        for child in first..end {
          visit = Visit { node: u32(child), parent: u32(visited) }
          @try_branch(selectors, lineage, visit, selectors.branch_to(child), words)
        }
      }
    }

    visited += 1
  }
}

// Returns the visit's greatest depth.
inline fn Search.set_reach(edit self, index: Int, words: Size) -> Size {
  set = @visit_depths[index * words..(index + 1) * words]

  // The deepest element's ancestors include those of all the others.
  deepest = depths.deepest(set) else panic("a node is only found at some depth")
  for i in 0..words {
    @reach[Int(Relation.same) * words + i] = set[i]
    @reach[Int(Relation.parent) * words + i] = depths.parents(set, i)
    @reach[Int(Relation.ancestor) * words + i] = depths.ancestors(deepest, i)
  }

  deepest
}

// A wide node may have thousands of children, so this starts from the few names that are in reach.
inline fn Search.look_up_children(
  edit self,
  selectors: Tree,
  lineage: Lineage,
  parent: u32,
  deepest: Size,
  words: Size,
) {
  node = @visits[parent].node
  (first, end) = selectors.children(node)
  for i in Int(selectors.branch_to(first).relation)..=Int(selectors.branch_to(end - 1).relation) {
    if Relation.all[i] == :ancestor {
      @look_up_ancestors(selectors, lineage, parent, deepest, words)
      break
    }

    in_reach = lineage.names_covering(@reach[i * words..(i + 1) * words])
    @branches_tried += in_reach.size
    for name in in_reach {
      branch = Branch { relation: Relation.all[i], name }
      if selectors.wide_child(node, branch) is some(child) {
        @try_branch(selectors, lineage, Visit { node: child, parent }, branch, words)
      }
    }
  }
}

// An element shares most of its ancestors with the last one that got to this node. Among those,
// only the branches that led to a match then can do so now.
inline fn Search.look_up_ancestors(
  edit self,
  selectors: Tree,
  lineage: Lineage,
  parent: u32,
  deepest: Size,
  words: Size,
) {
  node = @visits[parent].node
  memo = @memo_of.get_or_insert(node, u32(@memos.size))
  @memos.grow_to(Int(memo) + 1, Memo {})
  known = min(deepest, min(@memos[memo].depth, lineage.unchanged_since(@memos[memo].time)))
  @memos[memo].time = lineage.time
  @memos[memo].depth = deepest
  @turn += 1
  @branches_tried += @memos[memo].leads.size
  while @memos[memo].leads.pop() is some(child) {
    branch = selectors.branch_to(child)
    @tried_in[lineage.row(branch.name)] = @turn
    @try_branch(selectors, lineage, Visit { node: child, parent, memo }, branch, words)
  }

  for i in 0..words {
    @reach[Int(Relation.ancestor) * words + i] &= ~depths.ancestors(known, i)
  }

  in_reach = lineage.names_between(known, deepest)
  @branches_tried += in_reach.size
  for name in in_reach {
    if replace(edit @tried_in[lineage.row(name)], @turn) == @turn { continue }
    branch = Branch { relation: :ancestor, name }
    if selectors.wide_child(node, branch) is some(child) {
      @try_branch(selectors, lineage, Visit { node: child, parent, memo }, branch, words)
    }
  }
}

inline fn Search.try_branch(
  edit self,
  selectors: Tree,
  lineage: Lineage,
  visit: Visit,
  branch: Branch,
  words: Size,
) {
  if not lineage.has_name(branch.name) { return }

  named = lineage.depths_with(branch.name, words)
  start = Int(branch.relation) * words
  var overlap = u64(0)
  for i in 0..words { overlap |= @reach[start + i] & named[i] }
  if overlap == 0 { return }

  selectors.prefetch(visit.node)
  @visits.push(visit)
  for i in 0..words { @visit_depths.push(@reach[start + i] & named[i]) }
}

// Lists the nodes that have entries, and notes in the memos which branches led to them.
fn Search.collect(edit self, selectors: Tree) {
  @found.clear()
  @has_led.clear()
  @has_led.grow_by(@visits.size, false)
  for index, visit in reverse @visits {
    (first, end) = selectors.entries(visit.node)
    if (first < end) | @has_led[index] {
      if first < end { @found.push(visit.node) }
      if visit.memo != 0 { @memos[visit.memo].leads.push(visit.node) }
      @has_led[visit.parent] = true
    }
  }

  @found.sort()
}
