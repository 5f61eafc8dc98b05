// The nodes that a search has got to, each with the set of depths at which its route can end.
//
// A branch takes that set to the same elements, their parents or their ancestors, and keeps those
// that have its name. Methods take the number of words in a set, so that it can be a constant.

import ./depth_rows
import ./depths
import ./lineage { Lineage }
import ./selector { Relation }
import ./tree { Branch }

// A node that the search has got to, from the visit at index `parent`. If its branch asks for an
// ancestor of a wide node, `memo` is the index of that node's memo, and otherwise it's 0.
pub data Visit { node: u32, parent: u32, memo: u32 = 0 }

pub type Visits {
  pub readonly list: List<Visit>,
  // The set of depths of each visit.
  sets: List<u64>,
  // For each relation, the set of depths that it leads to from the node being visited.
  reach: List<u64>,
  pub readonly words: ProofOnly<Size>,
}
  claim @sets.size == @list.size * @words and @reach.size >= Relation.all.size * @words
  claim every index in 0..@list.size {
    any depth: Int { @has(index, depth) }
  }

pub fn Visits.new() -> Visits {
  Visits { list: [], sets: [], reach: [], words: proof_only(0) }
}

pub spec fn Visits.has(self, index: Int, depth: Int) -> Bool {
  index < @list.size and depth_rows.holds(@sets, @words, index, depth)
}

pub spec fn Visits.reaches(self, relation: Relation, depth: Int) -> Bool {
  depth_rows.holds(@reach, @words, Int(relation), depth)
}

pub inline fn Visits.clear(edit self) {
  claim @list.is_empty()

  @list.clear()
  @sets.clear()
}

// Visits the root, at the element that's being styled.
pub inline fn Visits.start(edit self, last: Size, words: Size) {
  proved require @list.is_empty(), last < 64 * words
  claim never panics
  claim @list == [Visit { node: tree.root, parent: 0 }] and @words == words
  claim every depth: Int { @has(0, depth) == (depth == last) }

  @words = proof_only(words)
  @reach.grow_to(Relation.all.size * words, 0)
  @list.push(Visit { node: tree.root, parent: 0 })
  @sets.grow_by(words, 0)
  depth_rows.add(edit @sets, words, 0, last)
}

// Works out where each relation leads from a visit, and returns the visit's greatest depth.
pub inline fn Visits.set_reach(edit self, index: Int, words: Size) -> Size {
  proved require 0 <= index < @list.size, words == @words
  claim never panics
  claim @has(index, result) and every depth: Int {
    if @has(index, depth) { depth <= result }
  }

  claim every depth: Int { @reaches(:same, depth) == @has(index, depth) }
  claim every depth: Int {
    @reaches(:parent, depth) == (depth >= 0 and @has(index, depth + 1))
  }

  claim every depth: Int { @reaches(:ancestor, depth) == (0 <= depth < result) }

  prove any depth: Int { @has(index, depth) }
  proof depth_rows.are_apart(words, index, @list.size)
  set = depth_rows.set_of(@sets, words, index, words)
  prove any depth: Int { depths.holds(set, depth) }

  // The deepest element's ancestors include those of all the others.
  deepest = depths.deepest(set) else panic("a node is only found at some depth")
  for i in 0..words {
    invariant @reach.size == old @reach.size
    invariant every k in 0..i {
      @reach[k] == set[k]
        and @reach[words + k] == depths.parents(set, k)
        and @reach[2 * words + k] == depths.ancestors(deepest, k)
    }

    @reach[Int(Relation.same) * words + i] = set[i]
    @reach[Int(Relation.parent) * words + i] = depths.parents(set, i)
    @reach[Int(Relation.ancestor) * words + i] = depths.ancestors(deepest, i)
  }

  prove every depth in 0..64 * words { @reaches(:same, depth) == depths.holds(set, depth) }
  prove every depth in 0..64 * words {
    @reaches(:parent, depth) == depths.holds(set, depth + 1)
  } by {
    prove @reach[words + depth / 64] == depths.parents(set, depth / 64)
    depths.parents_are_one_up(set, depth)
  }

  prove every depth in 0..64 * words { @reaches(:ancestor, depth) == (depth < deepest) } by {
    prove @reach[2 * words + depth / 64] == depths.ancestors(deepest, depth / 64)
  }

  deepest
}

pub inline fn Visits.reach_of(self, relation: Relation, words: Size) -> [u64] {
  proved require words == @words, words > 0
  claim never panics
  claim every depth: Int { depths.holds(result, depth) == @reaches(relation, depth) }

  depth_rows.set_of(@reach, words, Int(relation), words)
}

// Takes the outermost `count` elements out of the reach of :ancestor.
pub inline fn Visits.skip_ancestors(edit self, count: Size, words: Size) {
  proved require words == @words
  claim never panics
  claim every depth: Int {
    @reaches(:ancestor, depth) == ((old self).reaches(:ancestor, depth) and depth >= count)
  }

  start = Int(Relation.ancestor) * words
  for i in 0..words {
    @reach[start + i] = depths.without(@reach[start + i], depths.ancestors(count, i))
  }

  prove every depth in 0..64 * words {
    @reaches(:ancestor, depth) == ((old self).reaches(:ancestor, depth) and depth >= count)
  }
}

// Adds a visit at the depths in reach that have its branch's name. Returns false if there are none.
pub inline fn Visits.try_branch(
  edit self,
  lineage: Lineage,
  visit: Visit,
  branch: Branch,
  words: Size,
) -> Bool {
  proved require words == @words, words == depths.words_for(lineage.size()), words > 0
  proved require 0 <= branch.name < lineage.name_count()
  claim never panics
  claim @list == if result { old @list + [visit] } else { old @list }
  claim every index in 0..old @list.size {
    every depth: Int { @has(index, depth) == (old self).has(index, depth) }
  }

  claim every depth: Int {
    @has(old @list.size, depth)
      == (@reaches(branch.relation, depth) and lineage.has(depth, branch.name))
  }

  if not lineage.has_name(branch.name) { return false }

  named = lineage.depths_with(branch.name, words)
  in_reach = depth_rows.set_of(@reach, words, Int(branch.relation), words)
  if not depths.overlap(in_reach, named) { return false }

  depth_rows.add_common(edit @sets, in_reach, named, proof_only(@list.size))
  @list.push(visit)
  true
}
