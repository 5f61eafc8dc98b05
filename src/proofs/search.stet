// The terms and lemmas of the search's proof.

part of search

// The visits start at the root, each of the others is to a child of an earlier one, and no node has
// two.
spec fn is_a_subtree(list: [Visit], selectors: Tree) -> Bool {
  every index, visit in list {
    visit.node < selectors.node_count()
      and (every earlier in 0..index { list[earlier].node != visit.node })
      and if index == 0 {
        visit.node == tree.root and visit.parent == 0
      } else {
        visit.parent < index and selectors.is_child(list[visit.parent].node, visit.node)
      }
  }
}

spec fn asks_for(relation: Relation, selectors: Tree, node: Int, child: Int) -> Bool {
  selectors.is_child(node, child) and selectors.relation_of(child) == relation
}

spec fn asks_for_ancestor(selectors: Tree, node: Int, child: Int) -> Bool {
  asks_for(:ancestor, selectors, node, child)
}

spec fn Search.node_at(self, index: u32) -> u32 {
  if index < @visits.list.size { @visits.list[index].node } else { 0 }
}

spec fn Search.is_given(self, selectors: Tree, lineage: Lineage, words: Int) -> Bool {
  identical(selectors, @tree)
    and identical(lineage, @lineage)
    and selectors.has_names_below(lineage.name_count())
    and words == depths.words_for(lineage.size())
    and words > 0
}

spec fn Search.is_walking(self, selectors: Tree, lineage: Lineage, words: Int) -> Bool {
  @is_given(selectors, lineage, words)
    and words == @visits.words
    and @tried_in.size > lineage.distinct_count()
}

// The earlier visits are as they were, and any new ones are from `parent`.
spec fn Search.extends(self, before: Search, parent: u32) -> Bool {
  count = before.visits.list.size
  @tried_in.size == before.tried_in.size
    and count <= @visits.list.size
    and (every index in 0..count { @visits.list[index] == before.visits.list[index] })
    and (every index: Int, depth: Int {
      if index < count { @visits.has(index, depth) == before.visits.has(index, depth) }
    })
    and (every index in count..@visits.list.size { @visits.list[index].parent == parent })
    and (every node: u32, depth: Int {
      if before.has_visited(node, depth) { @has_visited(node, depth) }
    })
}

// Whether a relation leads to this depth from one of a visit's.
spec fn can_reach(made: Visits, index: Int, relation: Relation, next: Int) -> Bool {
  opaque

  next >= 0 and any depth: Int {
    made.has(index, depth) and matching.is_related(relation, depth, next)
  }
}

spec fn Search.has_full_reach(self, parent: u32) -> Bool {
  parent < @visits.list.size and every relation: Relation, depth: Int {
    @visits.reaches(relation, depth) == can_reach(@visits, parent, relation, depth)
  }
}

spec fn is_deepest(made: Visits, index: Int, deepest: Int) -> Bool {
  made.has(index, deepest) and every depth: Int {
    if made.has(index, depth) { depth <= deepest }
  }
}

// The memo is that of the visit's node, and the ancestors in reach are those at start..deepest.
spec fn Search.is_at_memo(self, parent: u32, memo: u32, start: Int, deepest: Int) -> Bool {
  @visits.has(parent, deepest)
    and 0 < memo < @memos.size
    and @memos[memo].node == @node_at(parent)
    and @memos[memo].depth <= deepest
    and @memos[memo].time == @lineage.time
    and every depth: Int {
      @visits.reaches(:ancestor, depth) == (start <= depth < deepest)
    }
}

// Each of the node's branches to an ancestor that has been taken has its name marked as tried.
spec fn Search.has_marked(self, node: Int, lineage: Lineage) -> Bool {
  every visit in @visits.list {
    if asks_for_ancestor(@tree, node, visit.node) { @is_marked(@tree.name_of(visit.node), lineage) }
  }
}

spec fn Search.is_marked(self, name: Int, lineage: Lineage) -> Bool {
  @tried_in.get(lineage.row_number(name)) == @turn
}

// If a visit has a memo, its node can be added to that memo's leads.
spec fn Search.can_be_noted(self, visit: Visit) -> Bool {
  visit.memo == 0
    or (visit.memo < @memos.size
      and asks_for_ancestor(@tree, @memos[visit.memo].node, visit.node)
      and not @memos[visit.memo].leads.has(visit.node))
}

// The visit has been added with the depths in reach that have its name, unless there are none.
spec fn Search.has_tried(self, before: Search, visit: Visit, relation: Relation) -> Bool {
  count = before.visits.list.size
  @extends(before, visit.parent)
    and (@visits.list.size == count
      or (@visits.list.size == count + 1 and @visits.list[count] == visit))
    and every depth: Int {
      @visits.has(count, depth)
        == (@visits.reaches(relation, depth)
          and names.is_at(@path, depth, @tree.name_of(visit.node)))
    }
}

spec fn Search.fits(self, node: Int, depth: Int) -> Bool {
  names.is_at(@path, depth, @tree.name_of(node))
}

// Whether a visit to this node at this depth would lead to a match.
spec fn Search.is_wanted(self, node: Int, depth: Int) -> Bool {
  @fits(node, depth) and matching.is_alive(@tree, @path, node, depth)
}

// Whether a memo has to know that a branch leads to a match from this depth.
spec fn Search.is_remembered(self, memo: Memo, child: u32, depth: Int) -> Bool {
  asks_for_ancestor(@tree, memo.node, child)
    and depth < memo.depth
    and @lineage.time_at(depth) < memo.time
    and @is_wanted(child, depth)
}

spec fn Search.has_visited(self, node: u32, depth: Int) -> Bool { is_visited(@visits, node, depth) }

spec fn is_visited(made: Visits, node: u32, depth: Int) -> Bool {
  opaque

  any index, visit in made.list { visit.node == node and made.has(index, depth) }
}

// Whether `collect` will add a child to a memo's leads, if it leads to a match from this depth.
spec fn Search.will_note(self, memo: Int, child: u32, depth: Int) -> Bool {
  is_visited_for(memo, @visits, child, depth)
}

spec fn is_visited_for(memo: Int, made: Visits, node: u32, depth: Int) -> Bool {
  opaque

  any index, visit in made.list {
    visit.memo == memo and visit.node == node and made.has(index, depth)
  }
}

// Each branch whose name is marked has been tried on the ancestors at start..end.
spec fn Search.has_tried_marked(self, node: u32, memo: u32, start: Int, end: Int) -> Bool {
  every child: u32, depth: Int {
    if @tree.is_indexed()
        and asks_for_ancestor(@tree, node, child)
        and @is_marked(@tree.name_of(child), @lineage)
        and start <= depth < end
        and @fits(child, depth) {
      @will_note(memo, child, depth)
    }
  }
}

// Every step with this relation from a visit has been taken, unless it leads to no match.
spec fn Search.covers(self, parent: u32, relation: Relation) -> Bool {
  every child: u32, depth: Int {
    if asks_for(relation, @tree, @node_at(parent), child)
        and can_reach(@visits, parent, relation, depth)
        and @is_wanted(child, depth) {
      @has_visited(child, depth)
    }
  }
}

spec fn Search.are_done(self, count: Int) -> Bool {
  every index: u32, relation: Relation {
    if @tree.is_indexed() and index < count { @covers(index, relation) }
  }
}

spec fn Search.is_live(self, index: Int) -> Bool {
  opaque

  @visits.list.get(index) is some(visit) and any depth: Int {
    @visits.has(index, depth) and matching.is_alive(@tree, @path, visit.node, depth)
  }
}

proof fn has_no_children_yet(list: [Visit], selectors: Tree, index: Int) {
  require selectors.is_whole(), is_a_subtree(list, selectors), 0 <= index < list.size
  require every later in 1..list.size { list[later].parent < index }
  claim every visit in list { not selectors.is_child(list[index].node, visit.node) }
  claim list.size <= selectors.node_count()

  pigeonhole_in_range(list, visit => Int(visit.node), 0, selectors.node_count())
}

proof fn reach_is_right(made: Visits, index: u32, deepest: Size) {
  require is_deepest(made, index, deepest)
  require every depth: Int { made.reaches(:same, depth) == made.has(index, depth) }
  require every depth: Int {
    made.reaches(:parent, depth) == (depth >= 0 and made.has(index, depth + 1))
  }

  require every depth: Int { made.reaches(:ancestor, depth) == (0 <= depth < deepest) }
  claim every relation: Relation, depth: Int {
    made.reaches(relation, depth) == can_reach(made, index, relation, depth)
  }
}

proof fn can_still_reach(before: Visits, after: Visits, index: u32) {
  require every depth: Int { after.has(index, depth) == before.has(index, depth) }
  claim every relation: Relation, depth: Int {
    can_reach(after, index, relation, depth) == can_reach(before, index, relation, depth)
  }
}

proof fn can_reach_all_above(made: Visits, index: u32, deepest: Size) {
  require made.has(index, deepest)
  claim every depth in 0..deepest { can_reach(made, index, :ancestor, depth) }
}

proof fn reaches_all_above(search: Search, parent: u32, deepest: Size) {
  require search.has_full_reach(parent), is_deepest(search.visits, parent, deepest)
  claim every depth: Int {
    search.visits.reaches(:ancestor, depth) == (0 <= depth < deepest)
  }
}

proof fn what_fits_is_reached(search: Search, visit: Visit) {
  spec node = search.node_at(visit.parent)

  require search.tree.is_child(node, visit.node)

  claim every next: Int {
    if can_reach(search.visits, visit.parent, search.tree.relation_of(visit.node), next)
        and names.is_at(search.path, next, search.tree.name_of(visit.node)) {
      matching.is_reached(search.tree, search.path, visit.node, next)
    }
  }

  prove every depth: Int, next: Int {
    if search.visits.has(visit.parent, depth)
        and matching.can_step(search.tree, search.path, visit.node, depth, next) {
      matching.is_reached(search.tree, search.path, visit.node, next)
    }
  } by {
    matching.a_step_reaches(search.tree, search.path, node, depth, visit.node, next)
  }
}

proof fn rows_differ(open: Lineage, name: Int) {
  claim every depth: Int, other: Int {
    if open.has(depth, other) and other != name { open.row_number(other) != open.row_number(name) }
  }
}

// What's old enough for a memo is as it was, and so is everything above it.
proof fn memos_still_apply(search: Search, now: Lineage, path: [List<u32>]) {
  require now.follows(search.lineage), now.shows(path)
  claim every child: u32, depth: Int {
    if now.time_at(depth) < search.lineage.time
        and names.is_at(path, depth, search.tree.name_of(child))
        and matching.is_alive(search.tree, path, child, depth) {
      search.is_wanted(child, depth) and search.lineage.time_at(depth) == now.time_at(depth)
    }
  } by {
    prove every above in 0..=depth { now.time_at(above) <= now.time_at(depth) }
    matching.ignores_what_is_below(search.tree, path, search.path, child, depth)
  }
}

proof fn one_more_is_done(before: Search, after: Search, parent: u32) {
  require before.are_done(parent), after.extends(before, parent), parent < before.visits.list.size
  require identical(after.tree, before.tree), after.path == before.path
  require if after.tree.is_indexed() {
    every relation: Relation { after.covers(parent, relation) }
  }

  claim after.are_done(parent + 1)

  prove every index: u32, relation: Relation {
    if after.tree.is_indexed() and index < parent { after.covers(index, relation) }
  } by {
    can_still_reach(before.visits, after.visits, index)
    prove before.covers(index, relation)
  }
}

proof fn a_wanted_step_is_taken(search: Search, index: Int, depth: Int, child: Int, next: Int) {
  spec list = search.visits.list

  require search.are_done(list.size), search.tree.is_indexed()
  require 0 <= index < list.size, search.visits.has(index, depth)
  require search.tree.is_child(list[index].node, child)
  require matching.can_step(search.tree, search.path, child, depth, next)
  require matching.is_alive(search.tree, search.path, child, next)

  claim any later in index + 1..list.size {
    list[later].node == child and list[later].parent == index and search.visits.has(later, next)
  }

  pigeonhole_in_range(list, visit => Int(visit.node), 0, search.tree.node_count())
  tree.has_one_parent(search.tree, list[index].node)
  prove search.has_visited(u32(child), next)
}

// A visit that leads to a match has entries, or else a later visit from it leads to one.
proof fn live_visits_lead_on(search: Search) {
  spec list = search.visits.list

  require search.are_done(list.size)

  claim every index, visit in list {
    if search.tree.is_indexed()
        and search.is_live(index)
        and not search.tree.has_entries(visit.node) {
      search.has_live_child(index)
    }
  } by {
    prove every depth: Int {
      if search.visits.has(index, depth)
          and matching.is_alive(search.tree, search.path, visit.node, depth) {
        search.has_live_child(index)
      }
    } by {
      leads_on(search, index, depth)
    }
  }
}

spec fn Search.has_live_child(self, index: Int) -> Bool {
  any later, visit in @visits.list { later > index and visit.parent == index and @is_live(later) }
}

proof fn leads_on(search: Search, index: Int, depth: Int) {
  spec list = search.visits.list

  require search.are_done(list.size), search.tree.is_indexed()
  require 0 <= index < list.size, search.visits.has(index, depth)
  require matching.is_alive(search.tree, search.path, list[index].node, depth)
  require not search.tree.has_entries(list[index].node)

  claim search.has_live_child(index)

  matching.a_live_node_has_a_live_child(search.tree, search.path, list[index].node, depth)
  prove every child: Int, next: Int {
    if search.tree.is_child(list[index].node, child)
        and matching.can_step(search.tree, search.path, child, depth, next)
        and matching.is_alive(search.tree, search.path, child, next) {
      search.has_live_child(index)
    }
  } by {
    a_wanted_step_is_taken(search, index, depth, child, next)
  }
}

proof fn every_match_is_visited(search: Search) {
  spec list = search.visits.list

  require search.are_done(list.size)
  require search.path.is_empty() or search.visits.has(0, search.path.size - 1)

  claim every target: u32 {
    if search.tree.is_indexed()
        and target < search.tree.node_count()
        and search.tree.has_entries(target)
        and matching.matches(search.tree, search.path, target) {
      any visit in list { visit.node == target }
    }
  } by {
    gets_to(search, 0, search.path.size - 1, target)
  }
}

proof fn gets_to(search: Search, index: Int, depth: Int, target: u32) {
  spec list = search.visits.list
  spec is_there = any visit in list { visit.node == target }

  require search.are_done(list.size), search.tree.is_indexed()
  require 0 <= index < list.size, search.visits.has(index, depth)
  require target < search.tree.node_count(), search.tree.has_entries(target)
  require matching.leads(search.tree, search.path, list[index].node, depth, target)
  decreases list.size - index

  claim is_there

  prove every later: Int, next: Int {
    if index < later < list.size
        and search.visits.has(later, next)
        and matching.leads(search.tree, search.path, list[later].node, next, target) {
      is_there
    }
  } by {
    gets_to(search, later, next, target)
  }

  prove every child: Int, next: Int {
    if search.tree.is_child(list[index].node, child)
        and matching.can_step(search.tree, search.path, child, depth, next)
        and matching.leads(search.tree, search.path, child, next, target) {
      is_there
    }
  } by {
    a_wanted_step_is_taken(search, index, depth, child, next)
  }
}
