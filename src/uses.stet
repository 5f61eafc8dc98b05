// Where the tree uses each mark that only a few selectors mention. With this, a resolver can tell
// that an element's id, say, makes no difference, and treat the element like those that lack it.
//
// A route asks each element for a run of names, and a use is the node at which such a run ends. A
// mark can only matter on an element that has all the names in one of its uses' runs, and only
// while the element being styled has all those in that route's first run. The node where the first
// run ends is the use's subject.
//
//   is_listed   a column with 1 for each word that's such a mark, and 0 for the others
//   first_uses  a column with each word's first use, and then the number of uses
//   nodes       a column with the node of each use
//   parents     a column with each node's parent
//
// A mark in a ":not" is in no run. Its use is the run that's about the same element.
//
// This file reads the uses and says what has to be true of them. uses_writer.stet finds them for
// the compiler, and uses_check.stet checks them for `load`.

part uses_check

import cursor { Cursor }
import ./column { Column }
import ./conditions { Conditions }
import ./names
import ./tree { Tree }

pub type Uses { is_listed: Column, first_uses: Column, nodes: Column, parents: Column }

// For a sheet that lists no marks.
pub fn Uses.empty() -> Uses {
  Uses {
    is_listed: Column.empty(),
    first_uses: Column.empty(),
    nodes: Column.empty(),
    parents: Column.empty(),
  }
}

pub fn Uses.read(edit input: Cursor) -> Uses? {
  Uses {
    is_listed: try Column.read(edit input),
    first_uses: try Column.read(edit input),
    nodes: try Column.read(edit input),
    parents: try Column.read(edit input),
  }
}

// How many words it has an answer for.
pub inline fn Uses.word_count(self) -> Size { @is_listed.size }

pub inline fn Uses.lists(self, name: u32) -> Bool {
  claim never panics
  claim result == @has_listed(name)

  name / 2 < @is_listed.size and @is_listed.at(name / 2) != 0
}

pub spec fn Uses.has_listed(self, name: u32) -> Bool { @is_listed.item(name / 2) != 0 }

// Returns a listed mark's first use, and the one after its last.
pub inline fn Uses.of(self, selectors: ProofOnly<Tree>, mark: u32) -> (Int, Int) {
  proved require @is_whole(selectors), @has_listed(mark)
  claim never panics
  claim 0 <= result.0 <= result.1 <= @nodes.size
  claim every node: u32 {
    @has_use(mark, node) == any index in result.0..result.1 { @node_of(index) == node }
  }

  @first_uses.range(mark / 2)
}

pub inline fn Uses.node(self, index: Int) -> u32 { @nodes.at(index) }

pub spec fn Uses.node_of(self, index: Int) -> u32 { @nodes.item(index) }

pub spec fn Uses.has_use(self, mark: u32, node: u32) -> Bool {
  opaque

  any index in @first_uses.item(mark / 2)..@first_uses.item(mark / 2 + 1) {
    @node_of(index) == node
  }
}

// Whether the run that leads to a node asks for a name.
pub spec fn Uses.asks(self, selectors: Tree, node: Int, name: u32) -> Bool {
  opaque

  decreases max(node, 0)

  parent = @parents.item(node)
  parent < node
    and (selectors.name_of(node) == name
      or (selectors.relation_of(node) == :same and @asks(selectors, parent, name)))
}

// Whether an element has all the names in that run.
pub spec fn Uses.fits(self, selectors: Tree, node: Int, its_names: [u32]) -> Bool {
  opaque

  every name: u32 {
    if @asks(selectors, node, name) { names.is_among(its_names, name) }
  }
}

pub inline fn Uses.is_met(self, selectors: Tree, end: u32, its_names: [u32]) -> Bool {
  proved require @has_parents(selectors), end < selectors.node_count()
  claim never panics
  claim terminates
  claim result == @fits(selectors, end, its_names)

  var node = end
  while node != tree.root {
    invariant node <= end and @fits(selectors, node, its_names) == @fits(selectors, end, its_names)
    decreases node

    proof @follow(selectors, @parents.item(node), node, its_names)
    branch = selectors.branch_to(node)
    if branch.name != names.universal and not its_names.has(u32(branch.name)) { return false }
    if branch.relation != :same { return true }
    node = @parents.at(node)
  }

  true
}

// Replaces `run` with the names in the run that leads to a node.
pub inline fn Uses.list_run(self, selectors: Tree, end: u32, edit run: List<u32>) {
  proved require @has_parents(selectors), end < selectors.node_count()
  claim never panics
  claim terminates
  claim every name: u32 { run.has(name) == @asks(selectors, end, name) }

  run.clear()
  var node = end
  while node != tree.root {
    invariant node <= end and every name: u32 {
      @asks(selectors, end, name) == (run.has(name) or @asks(selectors, node, name))
    }

    decreases node

    proof @follow(selectors, @parents.item(node), node, [])
    branch = selectors.branch_to(node)
    run.push(u32(branch.name))
    if branch.relation != :same { return }
    node = @parents.at(node)
  }
}

// The node where the first run on the way to a node ends, so far.
pub spec fn Uses.subject(self, selectors: Tree, node: Int) -> Int {
  opaque

  decreases max(node, 0)
  claim 0 <= result <= max(node, 0)

  parent = @parents.item(node)
  if parent >= node { return tree.root }
  above = @subject(selectors, parent)
  if above == parent and selectors.relation_of(node) == :same { node } else { above }
}

pub inline fn Uses.find_subject(self, selectors: Tree, end: u32) -> u32 {
  proved require @has_parents(selectors), end < selectors.node_count()
  claim never panics
  claim terminates
  claim result == @subject(selectors, end)

  var node = end, found = end
  while node != tree.root {
    invariant node <= end
      and @subject(selectors, end)
        == if @subject(selectors, node) == node { found } else { @subject(selectors, node) }
    decreases node

    parent = @parents.at(node)
    if selectors.branch_to(node).relation != :same { found = parent }
    node = parent
  }

  found
}

// What a child's run and subject are, given its parent's.
pub proof fn Uses.follow(self, selectors: Tree, node: Int, child: Int, its_names: [u32]) {
  spec is_same = selectors.relation_of(child) == :same
  spec own = u32(selectors.name_of(child))

  require @has_parents(selectors), selectors.is_child(node, child)

  claim every name: u32 {
    @asks(selectors, child, name) == (name == own or (is_same and @asks(selectors, node, name)))
  }

  claim @fits(selectors, child, its_names)
    == (names.is_among(its_names, own) and (not is_same or @fits(selectors, node, its_names)))
  claim @subject(selectors, child)
    == if is_same and @subject(selectors, node) == node { child } else { @subject(selectors, node) }
  claim is_same or selectors.is_end(node)

  tree.has_one_parent(selectors, node)
}

// Unlike the sheet's other indexes, this one is checked when it's loaded, so that no bytes can make
// a resolver overlook a mark that matters.
pub spec fn Uses.is_valid(self, selectors: Tree, conditions: Conditions?) -> Bool {
  @is_listed.size == 0 or @is_complete(selectors, conditions)
}

pub spec fn Uses.is_complete(self, selectors: Tree, conditions: Conditions?) -> Bool {
  @is_whole(selectors)
    and @covers_runs(selectors)
    and if conditions is some(steps) { @covers_steps(selectors, steps) }
}

pub spec fn Uses.is_whole(self, selectors: Tree) -> Bool {
  @first_uses.divides(@is_listed.size, @nodes.size)
    and @nodes.stays_below(selectors.node_count())
    and @has_parents(selectors)
}

pub spec fn Uses.has_parents(self, selectors: Tree) -> Bool {
  selectors.is_whole()
    and @parents.size == selectors.node_count()
    and every node in 1..selectors.node_count() { selectors.is_child(@parents.item(node), node) }
}

// Each run is a use of each listed mark in it.
pub spec fn Uses.covers_runs(self, selectors: Tree) -> Bool {
  opaque

  every end: u32 {
    if selectors.is_end(end) { @covers_run(selectors, end) }
  }
}

spec fn Uses.covers_run(self, selectors: Tree, end: u32) -> Bool {
  every mark: u32 {
    if @asks(selectors, end, mark) and @has_listed(mark) { @has_use(mark, end) }
  }
}

// Each step that's about a listed mark has a use that stands for it.
pub spec fn Uses.covers_steps(self, selectors: Tree, steps: Conditions) -> Bool {
  opaque

  every node in 0..selectors.node_count() {
    every step in steps.first_step(node)..steps.first_step(node + 1) {
      @covers_step(selectors, steps, node, step)
    }
  }
}

pub spec fn Uses.covers_step(
  self,
  selectors: Tree,
  steps: Conditions,
  node: Int,
  step: Int,
) -> Bool {
  opaque

  not @has_listed(steps.name_of(step)) or any use: u32 {
    @has_use(steps.name_of(step), use) and @stands_for(selectors, steps, use, node, step)
  }
}

// Whether a use has the same subject as a node, and asks no more than is wanted beside a step.
pub spec fn Uses.stands_for(
  self,
  selectors: Tree,
  steps: Conditions,
  use: u32,
  node: Int,
  step: Int,
) -> Bool {
  selectors.is_end(use)
    and @subject(selectors, use) == @subject(selectors, node)
    and every name: u32 {
      if @asks(selectors, use, name) {
        name == names.universal or steps.wants_beside(node, step, name)
      }
    }
}
