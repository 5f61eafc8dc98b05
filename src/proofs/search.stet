// The terms and lemmas of the search's proof.

part of search

// The visits start at the root, each of the others is to a child of an earlier one, and no node has
// two.
spec fn is_a_subtree(list: [Visit], selectors: Tree) -> Bool {
  every index, visit in list {
    visit.node < selectors.node_count()
      and (every earlier in 0..index { list[earlier].node != visit.node })
      and if index == 0 {
        visit.node == tree.root and visit.parent == 0
      } else {
        visit.parent < index and selectors.is_child(list[visit.parent].node, visit.node)
      }
  }
}

spec fn asks_for(relation: Relation, selectors: Tree, node: Int, child: Int) -> Bool {
  selectors.is_child(node, child) and selectors.relation_of(child) == relation
}

spec fn asks_for_ancestor(selectors: Tree, node: Int, child: Int) -> Bool {
  asks_for(:ancestor, selectors, node, child)
}

spec fn Search.node_at(self, index: u32) -> u32 {
  if index < @visits.list.size { @visits.list[index].node } else { 0 }
}

spec fn Search.is_given(self, selectors: Tree, lineage: Lineage, words: Int) -> Bool {
  identical(selectors, @tree)
    and lineage.shows(@path)
    and selectors.has_names_below(lineage.name_count())
    and words == depths.words_for(lineage.size())
    and words > 0
}

spec fn Search.is_walking(self, selectors: Tree, lineage: Lineage, words: Int) -> Bool {
  @is_given(selectors, lineage, words)
    and words == @visits.words
    and @tried_in.size > lineage.distinct_count()
}

// The earlier visits are as they were, and any new ones are from `parent`.
spec fn Search.extends(self, before: Search, parent: u32) -> Bool {
  count = before.visits.list.size
  @tried_in.size == before.tried_in.size
    and count <= @visits.list.size
    and (every index in 0..count { @visits.list[index] == before.visits.list[index] })
    and (every index: Int, depth: Int {
      if index < count { @visits.has(index, depth) == before.visits.has(index, depth) }
    })
    and (every index in count..@visits.list.size { @visits.list[index].parent == parent })
}

// Whether a relation leads to this depth from one of a visit's.
spec fn can_reach(made: Visits, index: Int, relation: Relation, next: Int) -> Bool {
  opaque

  next >= 0 and any depth: Int {
    made.has(index, depth) and matching.is_related(relation, depth, next)
  }
}

spec fn Search.has_full_reach(self, parent: u32) -> Bool {
  parent < @visits.list.size and every relation: Relation, depth: Int {
    @visits.reaches(relation, depth) == can_reach(@visits, parent, relation, depth)
  }
}

spec fn is_deepest(made: Visits, index: Int, deepest: Int) -> Bool {
  made.has(index, deepest) and every depth: Int {
    if made.has(index, depth) { depth <= deepest }
  }
}

// The memo is that of the visit's node, and the ancestors in reach are those at start..deepest.
spec fn Search.is_at_memo(self, parent: u32, memo: u32, start: Int, deepest: Int) -> Bool {
  @visits.has(parent, deepest)
    and 0 < memo < @memos.size
    and @memos[memo].node == @node_at(parent)
    and @memos[memo].depth <= deepest
    and every depth: Int {
      @visits.reaches(:ancestor, depth) == (start <= depth < deepest)
    }
}

// Each of the node's branches to an ancestor that has been taken has its name marked as tried.
spec fn Search.has_marked(self, node: Int, lineage: Lineage) -> Bool {
  every visit in @visits.list {
    if asks_for_ancestor(@tree, node, visit.node) { @is_marked(@tree.name_of(visit.node), lineage) }
  }
}

spec fn Search.is_marked(self, name: Int, lineage: Lineage) -> Bool {
  @tried_in.get(lineage.row_number(name)) == @turn
}

// If a visit has a memo, its node can be added to that memo's leads.
spec fn Search.can_be_noted(self, visit: Visit) -> Bool {
  visit.memo == 0
    or (visit.memo < @memos.size
      and asks_for_ancestor(@tree, @memos[visit.memo].node, visit.node)
      and not @memos[visit.memo].leads.has(visit.node))
}

// The visit has been added with the depths in reach that have its name, unless there are none.
spec fn Search.has_tried(self, before: Search, visit: Visit, relation: Relation) -> Bool {
  count = before.visits.list.size
  @extends(before, visit.parent)
    and (@visits.list.size == count
      or (@visits.list.size == count + 1 and @visits.list[count] == visit))
    and every depth: Int {
      @visits.has(count, depth)
        == (@visits.reaches(relation, depth)
          and names.is_at(@path, depth, @tree.name_of(visit.node)))
    }
}

proof fn has_no_children_yet(list: [Visit], selectors: Tree, index: Int) {
  require selectors.is_whole(), is_a_subtree(list, selectors), 0 <= index < list.size
  require every later in 1..list.size { list[later].parent < index }
  claim every visit in list { not selectors.is_child(list[index].node, visit.node) }
  claim list.size <= selectors.node_count()

  tree.has_one_parent(selectors, list[index].node)
  pigeonhole_in_range(list, visit => Int(visit.node), 0, selectors.node_count())
}

proof fn reach_is_right(made: Visits, index: u32, deepest: Size) {
  require is_deepest(made, index, deepest)
  require every depth: Int { made.reaches(:same, depth) == made.has(index, depth) }
  require every depth: Int {
    made.reaches(:parent, depth) == (depth >= 0 and made.has(index, depth + 1))
  }

  require every depth: Int { made.reaches(:ancestor, depth) == (0 <= depth < deepest) }
  claim every relation: Relation, depth: Int {
    made.reaches(relation, depth) == can_reach(made, index, relation, depth)
  } by {
    cases relation
  }
}

proof fn can_still_reach(before: Visits, after: Visits, index: u32) {
  require every depth: Int { after.has(index, depth) == before.has(index, depth) }
  claim every relation: Relation, depth: Int {
    can_reach(after, index, relation, depth) == can_reach(before, index, relation, depth)
  }
}

proof fn can_reach_all_above(made: Visits, index: u32, deepest: Size) {
  require made.has(index, deepest)
  claim every depth in 0..deepest { can_reach(made, index, :ancestor, depth) }
}

proof fn stays_in_path(search: Search, parent: u32, relation: Relation) {
  require search.has_full_reach(parent)
  claim every depth: Int {
    if search.visits.reaches(relation, depth) { depth < search.path.size }
  }
}

proof fn reaches_all_above(search: Search, parent: u32, deepest: Size) {
  require search.has_full_reach(parent), is_deepest(search.visits, parent, deepest)
  claim every depth: Int {
    search.visits.reaches(:ancestor, depth) == (0 <= depth < deepest)
  } by {
    prove search.visits.reaches(:ancestor, depth)
      == can_reach(search.visits, parent, :ancestor, depth)
  }
}

proof fn what_fits_is_reached(search: Search, visit: Visit) {
  spec node = search.node_at(visit.parent)

  require search.tree.is_child(node, visit.node)

  claim every next: Int {
    if can_reach(search.visits, visit.parent, search.tree.relation_of(visit.node), next)
        and names.is_at(search.path, next, search.tree.name_of(visit.node)) {
      matching.is_reached(search.tree, search.path, visit.node, next)
    }
  }

  prove every depth: Int, next: Int {
    if search.visits.has(visit.parent, depth)
        and matching.can_step(search.tree, search.path, visit.node, depth, next) {
      matching.is_reached(search.tree, search.path, visit.node, next)
    }
  } by {
    matching.a_step_reaches(search.tree, search.path, node, depth, visit.node, next)
  }
}
