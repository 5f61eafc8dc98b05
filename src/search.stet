// Finds the nodes of the tree whose selectors match an element.
//
// Each node that's visited has the set of depths at which its route can end. If a branch leaves
// none, nothing below it is looked at. No node is visited twice.

part proofs/search

import ./depths
import ./lineage { Lineage }
import ./matching
import ./names
import ./room
import ./selector { Relation }
import ./tree { Branch, Tree }
import ./visits { Visit, Visits }

// What came of a wide node's branches to ancestors, the last time that they were searched. The
// search was at `time` on the lineage's clock, and took in the first `depth` elements. Only the
// children in `leads` led to a match, so the others needn't be tried on those elements again.
data Memo { node: u32, time: Int = 0, depth: Size = 0, leads: List<u32> = [] }

// The lists are kept from one search to the next, to save allocating them.
pub type Search {
  // The nodes that matched and have entries, in order.
  pub readonly found: List<u32> = [],
  visits: Visits = Visits.new(),
  // Whether each visit has led to a node with entries.
  has_led: List<Bool> = [],
  memos: List<Memo> = [Memo { node: 0 }],
  memo_of: Map<Int, u32> = Map(),
  // For each of the lineage's rows, the latest turn in which its name was tried as an ancestor's.
  tried_in: List<Int> = [],
  turn: Int = 0,
  // How many branches the latest search read or looked up.
  pub readonly branches_tried: Int = 0,
  // What the latest search was given.
  pub readonly tree: ProofOnly<Tree>,
  path: ProofOnly<List<List<u32>>> = proof_only([]),
  pub readonly lineage: ProofOnly<Lineage>,
}
  claim @lineage.shows(@path)
  claim @tree.is_whole() and @memos.size > 0 and @memos[0].depth == 0
  claim @turn >= 0 and every turn in @tried_in { turn <= @turn }
  claim is_a_subtree(@visits.list, @tree)
  // A visit has only depths at which its route really can end.
  claim every index, visit in @visits.list {
    every depth: Int {
      if @visits.has(index, depth) { matching.is_reached(@tree, @path, visit.node, depth) }
    }
  }
  claim every node, memo in @memo_of { 0 < memo < @memos.size and @memos[memo].node == node }
  claim every memo in @memos {
    memo.leads.all_distinct(lead => lead)
      and every lead in memo.leads { asks_for_ancestor(@tree, memo.node, lead) }
  }
  claim every visit in @visits.list { @can_be_noted(visit) }
  // A memo never rules out a branch that leads to a match.
  claim every memo in @memos { memo.time <= @lineage.time }
  claim if @tree.is_indexed() {
    every index, memo in @memos {
      every child: u32, depth: Int {
        if @is_remembered(memo, child, depth) {
          memo.leads.has(child) or @will_note(index, child, depth)
        }
      }
    }
  }

pub fn Search.new(selectors: Tree, lineage: Lineage) -> Search {
  proved require selectors.is_whole(), lineage.size() == 0, lineage.time >= 0

  Search { tree: proof_only(selectors), lineage: proof_only(lineage) }
}

pub spec fn Search.is_idle(self) -> Bool { @visits.list.is_empty() }

pub spec fn has_every_match(nodes: [u32], selectors: Tree, path: [List<u32>]) -> Bool {
  every node: u32 {
    if node < selectors.node_count()
        and selectors.has_entries(node)
        and matching.matches(selectors, path, node) {
      nodes.has(node)
    }
  }
}

pub fn Search.run(edit self, selectors: Tree, lineage: Lineage, path: ProofOnly<List<List<u32>>>) {
  proved require @is_idle(), identical(selectors, @tree), lineage.follows(@lineage)
  proved require lineage.shows(path), selectors.has_names_below(lineage.name_count())
  claim never panics except [room.exhausted]
  claim terminates
  claim @is_idle()
  claim identical(@lineage, lineage)

  // It finds every node that matches and has entries, whatever it has searched before.
  claim if selectors.is_indexed() { has_every_match(@found, selectors, path) }

  // It finds only nodes that match.
  claim every node in @found {
    node < selectors.node_count() and matching.matches(selectors, path, node)
  }

  proof memos_still_apply(self, lineage, path)
  (@path, @lineage) = (path, proof_only(lineage))
  @branches_tried = 0
  words = depths.words_for(lineage.size())

  // The copy for one word has no loops over sets, and nearly every document only needs that one.
  if words == 1 {
    @walk(selectors, lineage, 1)
  } else if words > 1 {
    @walk(selectors, lineage, words)
  }

  @collect(selectors)
}

inline fn Search.walk(edit self, selectors: Tree, lineage: Lineage, words: Size) {
  proved require @is_idle(), @is_given(selectors, lineage, words)
  claim never panics except [room.exhausted]
  claim terminates
  claim @visits.has(0, @path.size - 1) and @are_done(@visits.list.size)

  @tried_in.grow_to(lineage.distinct_count() + 1, 0)
  @visits.start(lineage.size() - 1, words)

  var visited = 0
  while visited < @visits.list.size {
    // Every step that leads to a match has been taken from the visits before `visited`, and no step
    // has been taken from the others.
    invariant @are_done(visited)
      and every index in 1..@visits.list.size { @visits.list[index].parent < visited }
    decreases selectors.node_count() - visited

    proof has_no_children_yet(@visits.list, @tree, visited)
    spec before = self
    @visit_children(selectors, lineage, u32(visited), words)
    proof one_more_is_done(before, self, u32(visited))
    visited += 1
  }
}

inline fn Search.visit_children(
  edit self,
  selectors: Tree,
  lineage: Lineage,
  parent: u32,
  words: Size,
) {
  proved require @is_walking(selectors, lineage, words), parent < @visits.list.size
  proved require every visit in @visits.list { not @tree.is_child(@node_at(parent), visit.node) }
  claim never panics except [room.exhausted]
  claim terminates
  claim @extends(old self, parent)
  claim if @tree.is_indexed() {
    every relation: Relation { @covers(parent, relation) }
  }

  (first, end) = selectors.children(@visits.list[parent].node)
  if first == end { return }

  deepest = @visits.set_reach(parent, words)
  proof reach_is_right(@visits, parent, deepest)
  if selectors.is_wide(first, end)
      and end - first > @nearby_count(lineage, proof_only(parent), words) {
    @look_up_children(selectors, lineage, parent, deepest, words)
    return
  }

  @branches_tried = room.add(@branches_tried, end - first)
  for child in first..end {
    invariant @extends(old self, parent) and @has_full_reach(parent)
    invariant every tried: u32, depth: Int {
      if first <= tried < child
          and @visits.reaches(@tree.relation_of(tried), depth)
          and @fits(tried, depth) {
        @has_visited(tried, depth)
      }
    }

    invariant every visit in @visits.list { not (child <= visit.node < end) }

    visit = Visit { node: u32(child), parent }
    @try_branch(selectors, lineage, visit, selectors.branch_to(child), words)
  }
}

// How many names there are to look up for the same element and its parent. Those of the other
// ancestors don't count, since a memo saves looking them up again.
inline fn Search.nearby_count(self, lineage: Lineage, parent: ProofOnly<u32>, words: Size) -> Int {
  proved require @is_walking(@tree, lineage, words), @has_full_reach(parent)
  claim never panics

  lineage.names_covering(@visits.reach_of(:same, words)).size
    + lineage.names_covering(@visits.reach_of(:parent, words)).size
}

// A wide node may have thousands of children, so this starts from the few names that are in reach.
inline fn Search.look_up_children(
  edit self,
  selectors: Tree,
  lineage: Lineage,
  parent: u32,
  deepest: Size,
  words: Size,
) {
  spec node = (old self).node_at(parent)
  proved require @is_walking(selectors, lineage, words),
    @has_full_reach(parent),
    is_deepest(@visits, parent, deepest)
  proved require @tree.first_child(node) < @tree.first_child(node + 1)
  proved require every visit in @visits.list { not @tree.is_child(node, visit.node) }
  proved require if @tree.is_indexed() { @tree.has_indexed(node) }
  claim never panics except [room.exhausted]
  claim terminates
  claim @extends(old self, parent)
  claim if @tree.is_indexed() {
    every relation: Relation { @covers(parent, relation) }
  }

  (first, end) = selectors.children(@visits.list[parent].node)
  (least, most) = (selectors.branch_to(first).relation, selectors.branch_to(end - 1).relation)
  prove if @tree.is_indexed() {
    every child: u32 {
      if @tree.is_child(node, child) { @tree.is_in_order(node, child) }
    }
  }

  for i in Int(least)..min(Int(most) + 1, Int(Relation.ancestor)) {
    invariant @extends(old self, parent) and @has_full_reach(parent)
    invariant if @tree.is_indexed() {
      every relation: Relation {
        if Int(relation) < i { @covers(parent, relation) }
      }
    }

    invariant every visit in @visits.list {
      if @tree.is_child(node, visit.node) { Int(@tree.relation_of(visit.node)) < i }
    }

    @look_up_nearby(selectors, lineage, parent, Relation.all[i], words)
  }

  if most == :ancestor {
    @look_up_ancestors(selectors, lineage, parent, deepest, words)
  }
}

// Tries the branches that ask for the same element, or those that ask for its parent.
inline fn Search.look_up_nearby(
  edit self,
  selectors: Tree,
  lineage: Lineage,
  parent: u32,
  relation: Relation,
  words: Size,
) {
  spec node = (old self).node_at(parent)
  proved require @is_walking(selectors, lineage, words), @has_full_reach(parent)
  proved require every visit in @visits.list { not asks_for(relation, @tree, node, visit.node) }
  proved require if @tree.is_indexed() { @tree.has_indexed(node) }
  claim never panics except [room.exhausted]
  claim terminates
  claim @extends(old self, parent) and @has_full_reach(parent)
  claim every index in old @visits.list.size..@visits.list.size {
    @tree.relation_of(@visits.list[index].node) == relation
  }

  claim if @tree.is_indexed() { @covers(parent, relation) }
  claim every other: Relation {
    if (old self).covers(parent, other) { @covers(parent, other) }
  }

  in_reach = lineage.names_covering(@visits.reach_of(relation, words))
  @branches_tried = room.add(@branches_tried, in_reach.size)
  for done, name in in_reach {
    invariant @extends(old self, parent) and @has_full_reach(parent)
    invariant every child: u32, depth: Int {
      if @tree.is_indexed()
          and asks_for(relation, @tree, node, child)
          and in_reach[..done].has(@tree.name_of(child))
          and @visits.reaches(relation, depth)
          and @fits(child, depth) {
        @has_visited(child, depth)
      }
    }

    invariant every index in old @visits.list.size..@visits.list.size {
      @tree.relation_of(@visits.list[index].node) == relation
        and in_reach[..done].has(@tree.name_of(@visits.list[index].node))
    }

    prove not in_reach[..done].has(name)
    branch = Branch { relation, name }
    if selectors.wide_child(@visits.list[parent].node, branch) is some(child) {
      @try_branch(selectors, lineage, Visit { node: child, parent }, branch, words)
    }
  }
}

// An element shares most of its ancestors with the last one that got to this node. Among those,
// only the branches that led to a match then can do so now.
inline fn Search.look_up_ancestors(
  edit self,
  selectors: Tree,
  lineage: Lineage,
  parent: u32,
  deepest: Size,
  words: Size,
) {
  spec node = (old self).node_at(parent)
  proved require @is_walking(selectors, lineage, words),
    @has_full_reach(parent),
    is_deepest(@visits, parent, deepest)
  proved require every visit in @visits.list { not asks_for_ancestor(@tree, node, visit.node) }
  proved require if @tree.is_indexed() { @tree.has_indexed(node) }
  claim never panics except [room.exhausted]
  claim terminates
  claim @extends(old self, parent)
  claim if @tree.is_indexed() { @covers(parent, :ancestor) }
  claim every other: Relation {
    if (old self).covers(parent, other) { @covers(parent, other) }
  }

  proof reaches_all_above(self, parent, deepest)
  memo = @open_memo(@visits.list[parent].node, lineage, deepest)
  @retry_leads(selectors, lineage, parent, memo, proof_only(deepest), words)
  @visits.skip_ancestors(@memos[memo].depth, words)
  @try_new_ancestors(selectors, lineage, parent, memo, deepest, words)
  proof can_still_reach(old @visits, @visits, parent)
}

// Returns the index of a node's memo, cut back to the ancestors that it still knows about.
inline fn Search.open_memo(edit self, node: u32, lineage: Lineage, deepest: Size) -> u32 {
  proved require identical(lineage, @lineage)
  claim never panics except [room.exhausted]
  claim 0 < result < @memos.size and @memos[result].node == node and @memos[result].depth <= deepest
  claim @memos[result].time == lineage.time

  memo = @memo_of.get_or_insert(node, room.to_u32(@memos.size))
  if memo == @memos.size { @memos.push(Memo { node }) }
  unchanged = lineage.unchanged_since(@memos[memo].time)
  @memos[memo].depth = min(deepest, min(@memos[memo].depth, unchanged))
  @memos[memo].time = lineage.time
  memo
}

// Starts a turn, and tries each of a memo's leads on all the ancestors.
inline fn Search.retry_leads(
  edit self,
  selectors: Tree,
  lineage: Lineage,
  parent: u32,
  memo: u32,
  deepest: ProofOnly<Size>,
  words: Size,
) {
  spec node = (old self).node_at(parent)
  proved require @is_walking(selectors, lineage, words), @is_at_memo(parent, memo, 0, deepest)
  proved require every visit in @visits.list { not asks_for_ancestor(@tree, node, visit.node) }
  proved require if @tree.is_indexed() { @tree.has_indexed(node) }
  claim never panics except [room.exhausted]
  claim terminates
  claim @extends(old self, parent)
    and @is_at_memo(parent, memo, 0, deepest)
    and @has_marked(node, lineage)
  claim @memos[memo].leads.is_empty()
  claim @has_tried_marked(node, memo, 0, deepest)

  @turn = room.add(@turn, 1)
  @branches_tried = room.add(@branches_tried, @memos[memo].leads.size)

  // The memo vouches for nothing while its leads are being taken out.
  known = replace(edit @memos[memo].depth, 0)
  while @memos[memo].leads.pop() is some(child) {
    invariant @extends(old self, parent)
      and @is_at_memo(parent, memo, 0, deepest)
      and @has_marked(node, lineage)
    invariant @memos[memo].depth == 0
    invariant every other: u32, depth: Int {
      if @tree.is_indexed() and @is_remembered((old @memos)[memo], other, depth) {
        @memos[memo].leads.has(other) or @will_note(memo, other, depth)
      }
    }

    invariant @has_tried_marked(node, memo, 0, deepest)
    invariant every visit in @visits.list { not @memos[memo].leads.has(visit.node) }
    decreases @memos[memo].leads.size

    branch = selectors.branch_to(child)
    proof tree.has_its_own_branch(@tree, node, child)
    proof rows_differ(lineage, branch.name)
    @tried_in[lineage.row(branch.name)] = @turn
    proof can_reach_all_above(@visits, parent, deepest)
    @try_branch(selectors, lineage, Visit { node: child, parent, memo }, branch, words)
  }

  @memos[memo].depth = known
}

// Tries the other branches, on the ancestors that a memo doesn't know about.
inline fn Search.try_new_ancestors(
  edit self,
  selectors: Tree,
  lineage: Lineage,
  parent: u32,
  memo: u32,
  deepest: Size,
  words: Size,
) {
  spec node = (old self).node_at(parent)
  proved require @is_walking(selectors, lineage, words), @has_marked(node, lineage)
  proved require memo < @memos.size and @is_at_memo(parent, memo, @memos[memo].depth, deepest)
  proved require @memos[memo].leads.is_empty()
  proved require if @tree.is_indexed() { @tree.has_indexed(node) }
  proved require @has_tried_marked(node, memo, @memos[memo].depth, deepest)
  claim never panics except [room.exhausted]
  claim terminates
  claim @extends(old self, parent)
  claim every child: u32, depth: Int {
    if @tree.is_indexed()
        and asks_for_ancestor(@tree, node, child)
        and depth < deepest
        and @is_wanted(child, depth) {
      @has_visited(child, depth)
    }
  }

  wide_node = @visits.list[parent].node
  in_reach = lineage.names_between(@memos[memo].depth, deepest)
  @branches_tried = room.add(@branches_tried, in_reach.size)
  for done, name in in_reach {
    invariant @extends(old self, parent) and @has_marked(node, lineage)
    invariant @has_tried_marked(node, memo, @memos[memo].depth, deepest)
    invariant every i in 0..done { @is_marked(in_reach[i], lineage) }

    proof rows_differ(lineage, name)
    if replace(edit @tried_in[lineage.row(name)], @turn) == @turn { continue }
    branch = Branch { relation: :ancestor, name }
    if selectors.wide_child(wide_node, branch) is some(child) {
      proof can_reach_all_above(@visits, parent, deepest)
      @try_branch(selectors, lineage, Visit { node: child, parent, memo }, branch, words)
    }
  }

  prove every depth in 0..deepest { lineage.time_at(depth) < lineage.time }
  prove every child: u32, depth: Int {
    if @tree.is_indexed()
        and asks_for_ancestor(@tree, node, child)
        and depth < deepest
        and @is_wanted(child, depth) {
      @will_note(memo, child, depth)
    }
  }

  @memos[memo].depth = deepest
}

inline fn Search.try_branch(
  edit self,
  selectors: Tree,
  lineage: Lineage,
  visit: Visit,
  branch: Branch,
  words: Size,
) {
  proved require @is_walking(selectors, lineage, words),
    visit.parent < @visits.list.size,
    @can_be_noted(visit)
  proved require @tree.is_child(@node_at(visit.parent), visit.node),
    @tree.is_branch_to(visit.node, branch)
  proved require every earlier in @visits.list { earlier.node != visit.node }
  proved require every depth: Int {
    if @visits.reaches(branch.relation, depth) {
      can_reach(@visits, visit.parent, branch.relation, depth)
    }
  }

  claim every memo: Int, child: u32, depth: Int {
    if (old self).will_note(memo, child, depth) { @will_note(memo, child, depth) }
  }

  claim every depth: Int {
    if @visits.reaches(branch.relation, depth) and @fits(visit.node, depth) {
      @has_visited(visit.node, depth) and @will_note(visit.memo, visit.node, depth)
    }
  }

  claim never panics
  claim @has_tried(old self, visit, branch.relation)
  claim if (old self).has_full_reach(visit.parent) { @has_full_reach(visit.parent) }

  proof what_fits_is_reached(self, visit)
  if @visits.try_branch(lineage, visit, branch, words) { selectors.prefetch(visit.node) }
  proof can_still_reach(old @visits, @visits, visit.parent)
}

// Lists the nodes that have entries, and notes in the memos which branches led to them.
fn Search.collect(edit self, selectors: Tree) {
  proved require identical(selectors, @tree)
  proved require @are_done(@visits.list.size), @path.is_empty() or @visits.has(0, @path.size - 1)
  claim never panics
  claim @is_idle()
  claim every node in @found {
    node < @tree.node_count() and matching.matches(@tree, @path, node)
  }

  claim if @tree.is_indexed() { has_every_match(@found, @tree, @path) }

  spec list = @visits.list
  prove every i, visit in list { matching.matches(@tree, @path, visit.node) } by {
    prove any depth: Int { @visits.has(i, depth) }
    matching.what_is_reached_matches(@tree, @path, visit.node)
  }

  proof every_match_is_visited(self)
  proof live_visits_lead_on(self)
  @found.clear()
  @has_led.clear()
  @has_led.grow_by(@visits.list.size, false)
  for index, visit in reverse @visits.list {
    invariant every i in index..list.size {
      if @tree.has_entries(list[i].node) { @found.has(list[i].node) }
    }

    invariant every m, memo in old @memos {
      every lead in memo.leads { @memos[m].leads.has(lead) }
    }

    invariant every i in index..list.size {
      if @tree.is_indexed() and (old self).is_live(i) {
        @has_led[list[i].parent]
          and (list[i].memo == 0 or @memos[list[i].memo].leads.has(list[i].node))
      }
    }

    invariant every i in 0..index {
      list[i].memo == 0 or not @memos[list[i].memo].leads.has(list[i].node)
    }

    (first, end) = selectors.entries(visit.node)
    if (first < end) | @has_led[index] {
      if first < end { @found.push(visit.node) }
      if visit.memo != 0 { @memos[visit.memo].leads.push(visit.node) }
      @has_led[visit.parent] = true
    }
  }

  prove every m: Int, child: u32, depth: Int {
    if @tree.is_indexed()
        and m > 0
        and (old self).will_note(m, child, depth)
        and (old self).is_wanted(child, depth) {
      m < @memos.size and @memos[m].leads.has(child)
    }
  }

  spec unsorted = @found
  @found.sort()
  prove every node: u32 { @found.has(node) == unsorted.has(node) }
  @visits.clear()
}
