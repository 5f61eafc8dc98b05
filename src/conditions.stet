// The whole of each selector that has a ":not". The tree only asks for what elements have, so a
// search gets to such a selector's node if the rest of it matches. Only then is it tested in full,
// and so a ":not" costs nothing in a rule that wouldn't have matched without it.
//
//   first_steps  a column with each node's first step, and then the number of steps
//   names        a column with the name that each step is about
//   moves        a column with each step's relation, doubled, and 1 more if it's negated
//
// A node's steps run from the element being styled outward. Most nodes have none.

part proofs/conditions

import cursor { Cursor }
import ./column { Column }
import ./column_writer
import ./depths
import ./lineage { Lineage }
import ./matching
import ./names
import ./selector { Relation }
import ./tree { Written }

// Goes to the same element, its parent or an ancestor, which has to have a name, or to lack it.
pub data Step { relation: Relation, name: Int, is_negated: Bool }

// Takes the steps of each route that has any. The entries of a node mean the same, so its first
// stands for them all.
pub fn write(steps_of: Map<Int, List<Step>>, written: Written, edit out: List<u8>) {
  var first_steps: List<Int> = [0], steps = List<Step>()
  for node in 0..written.first_entries.size - 1 {
    if written.first_route(node) is some(route) and steps_of.get(route) is some(own) {
      steps.extend(own)
    }

    first_steps.push(steps.size)
  }

  column_writer.write(first_steps, edit out)
  column_writer.write(steps.map(step => step.name), edit out)
  column_writer.write(steps.map(step => 2 * Int(step.relation) + Int(step.is_negated)), edit out)
}

pub type Conditions { first_steps: Column, names: Column, moves: Column }

pub fn Conditions.read(edit input: Cursor) -> Conditions? {
  Conditions {
    first_steps: try Column.read(edit input),
    names: try Column.read(edit input),
    moves: try Column.read(edit input),
  }
}

// Whether every number in it refers to something that's there.
pub spec fn Conditions.is_valid(self, node_count: Int, name_count: Int) -> Bool {
  @first_steps.divides(node_count, @names.size)
    and @moves.size == @names.size
    and @names.stays_below(name_count)
    and @moves.stays_below(2 * Relation.all.size)
}

pub fn Conditions.is_sound(self, node_count: Size, name_count: Int) -> Bool {
  claim result == @is_valid(node_count, name_count)

  @first_steps.is_partition(node_count, @names.size)
    and @moves.size == @names.size
    and @names.is_below(name_count)
    and @moves.is_below(2 * Relation.all.size)
}

// Whether a node's steps can all be taken, starting at a path's last element.
pub spec fn Conditions.allow(self, node: Int, path: [List<u32>]) -> Bool {
  opaque

  (first, end) = (@first_steps.item(node), @first_steps.item(node + 1))
  first == end or any depth: Int { @can_end_at(first, end, path, depth) }
}

// Whether the steps at first..end can lead from a path's last element to the one at a depth. Each
// has to lead to an element that's there, even if it's negated.
spec fn Conditions.can_end_at(self, first: Int, end: Int, path: [List<u32>], depth: Int) -> Bool {
  opaque

  decreases max(end - first, 0)
  claim if result { 0 <= depth < path.size }

  if not (0 <= depth < path.size) { return false }
  if end <= first { return depth == path.size - 1 }
  step = @step(end - 1)
  names.is_at(path, depth, step.name) != step.is_negated and any before in 0..path.size {
    @can_end_at(first, end - 1, path, before) and matching.is_related(step.relation, before, depth)
  }
}

spec fn Conditions.step(self, index: Int) -> Step {
  move = @moves.item(index)
  Step {
    relation: Relation.all.get(move / 2) else :same,
    name: @names.item(index),
    is_negated: move % 2 == 1,
  }
}

pub spec fn Conditions.first_step(self, node: Int) -> Int { @first_steps.item(node) }

pub spec fn Conditions.name_of(self, step: Int) -> u32 { @names.item(step) }

pub spec fn Conditions.is_whole(self, node_count: Int) -> Bool {
  @first_steps.divides(node_count, @names.size)
    and @moves.size == @names.size
    and @moves.stays_below(2 * Relation.all.size)
}

// Returns a node's first step, and the one after its last.
pub inline fn Conditions.range(self, node: Int) -> (Int, Int) { @first_steps.range(node) }

pub inline fn Conditions.name(self, step: Int) -> u32 { @names.at(step) }

// Returns the names that a node's steps need on the element that one of them is about.
pub fn Conditions.wanted_beside(self, node: u32, step: Int) -> List<u32> {
  proved require @is_whole(Int(@first_steps.size) - 1), node + 1 < @first_steps.size
  proved require @first_step(node) <= step < @first_step(node + 1)
  claim never panics
  claim every name: u32 { result.has(name) == @wants_beside(node, step, name) }

  (first, end) = @range(node)
  var wanted = List<u32>()
  for other in first..end {
    invariant every name: u32 {
      wanted.has(name) == any i in first..other { @is_beside(i, step) and @name_of(i) == name }
    }

    is_beside = @moves.at(other) % 2 == 0 and @stay_together(min(step, other), max(step, other))
    if is_beside { wanted.push(@names.at(other)) }
  }

  wanted
}

inline fn Conditions.stay_together(self, earlier: Int, later: Int) -> Bool {
  proved require @moves.stays_below(2 * Relation.all.size), 0 <= earlier <= later < @moves.size
  claim never panics
  claim result == @are_together(earlier, later)

  for step in earlier + 1..later + 1 {
    if Relation.all[@moves.at(step) / 2] != :same { return false }
  }

  true
}

pub spec fn Conditions.wants_beside(self, node: Int, step: Int, name: u32) -> Bool {
  opaque

  any other in @first_step(node)..@first_step(node + 1) {
    @is_beside(other, step) and @name_of(other) == name
  }
}

// Whether the element at a depth has all those names.
pub spec fn Conditions.fits_beside(
  self,
  node: Int,
  step: Int,
  path: [List<u32>],
  depth: Int,
) -> Bool {
  every name: u32 {
    if @wants_beside(node, step, name) { names.is_at(path, depth, name) }
  }
}

// Whether one step needs a name on the element that another is about.
spec fn Conditions.is_beside(self, other: Int, step: Int) -> Bool {
  not @step(other).is_negated and @are_together(min(step, other), max(step, other))
}

spec fn Conditions.are_together(self, earlier: Int, later: Int) -> Bool {
  every step in earlier + 1..later + 1 { @step(step).relation == :same }
}

// Tests a node's steps on a lineage. Like the search, it keeps every depth at which they fit so
// far, and `set` is only room for those.
pub fn Conditions.are_met(
  self,
  node: u32,
  lineage: Lineage,
  path: ProofOnly<List<List<u32>>>,
  edit set: List<u64>,
) -> Bool {
  proved require @is_valid(Int(@first_steps.size) - 1, lineage.name_count()),
    node + 1 < @first_steps.size
  proved require lineage.shows(path), lineage.size() > 0
  claim never panics
  claim terminates
  claim result == @allow(node, path)

  (first, end) = @first_steps.range(node)
  if first == end { return true }

  words = depths.words_for(lineage.size())
  set.clear()
  set.grow_by(words, 0)
  depths.add(edit set, lineage.size() - 1)
  for index in first..end {
    invariant every depth: Int {
      depths.holds(set, depth) == @can_end_at(first, index, path, depth)
    }

    move = @moves.at(index)
    follow(Relation.all[move / 2], edit set)
    keep(lineage.depths_with(@names.at(index), words), move % 2 == 1, edit set)
  }

  depths.deepest(set) is not none
}

// Replaces a set of depths with those that a relation leads to.
inline fn follow(relation: Relation, edit set: [u64]) {
  claim never panics
  claim every next: Int {
    depths.holds(set, next)
      == (next >= 0 and any depth: Int {
        depths.holds(old set, depth) and matching.is_related(relation, depth, next)
      })
  }

  match relation {
    :same => {}
    :parent => {
      for i in 0..set.size { set[i] = depths.parents(set, i) }

      prove every depth in 0..64 * set.size {
        depths.holds(set, depth) == depths.holds(old set, depth + 1)
      }
    }
    :ancestor => {
      deepest = depths.deepest(set) else return
      for i in 0..set.size { set[i] = depths.ancestors(deepest, i) }
    }
  }
}

// Keeps the depths that are among those with a name, or else those that aren't.
inline fn keep(named: [u64], is_negated: Bool, edit set: [u64]) {
  proved require named.size == set.size
  claim never panics
  claim every depth: Int {
    depths.holds(set, depth)
      == (depths.holds(old set, depth) and depths.holds(named, depth) != is_negated)
  }

  for i in 0..set.size {
    set[i] = if is_negated {
      depths.without(set[i], named[i])
    } else {
      depths.both(set[i], named[i])
    }
  }
}
