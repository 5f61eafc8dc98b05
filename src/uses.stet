// Where the tree uses each mark that only a few selectors mention. With this, a resolver can tell
// that an element's id, say, makes no difference, and treat the element like those that lack it.
//
// A route asks each element for a run of names, and a use is the node at which such a run ends. A
// mark can only matter on an element that has all the names in one of its uses' runs, and only
// while the element being styled has all those in that route's first run. The node where the first
// run ends is the use's subject.
//
//   is_listed   a column with 1 for each word that's such a mark, and 0 for the others
//   first_uses  a column with each word's first use, and then the number of uses
//   nodes       a column with the node of each use
//   parents     a column with each node's parent
//
// A mark in a ":not" is in no run. Its use is the run that's about the same element.

import cursor { Cursor }
import ./column { Column }
import ./column_writer { TooLarge }
import ./conditions { Conditions, Step }
import ./names { Numbering }
import ./tree { Tree, Written }

// A resolver reads all of a mark's uses, and their routes, each time that it meets the mark. One
// that has more than these, or longer, isn't listed, and is taken to matter wherever it's found.
const most_uses = 8
const longest_route = 64

// The columns, before they're packed.
pub data Listing {
  is_listed: List<u32>,
  first_uses: List<u32>,
  nodes: List<u32>,
  parents: List<u32>,
}

// Returns none if there's no mark to list.
pub fn list(numbering: Numbering, written: Written, steps_of: Map<Int, List<Step>>) -> Listing? {
  is_listed = List.filled_by(numbering.count() / 2, word => u32(numbering.is_mark(word)))
  if not is_listed.has(1) { return none }

  counts = List.filled(is_listed.size, u32(0))
  var finder = Finder { written, parents: written.parents(), is_listed, counts, found: [] }
  finder.add_runs()
  if not steps_of.is_empty() {
    for node in 0..written.labels.size {
      if written.first_route(node) is some(route) and steps_of.get(route) is some(steps) {
        finder.add_negations(node, steps)
      }
    }
  }

  finder.finish()
}

data Use { word: u32, node: u32 }

type Finder {
  written: read Written,
  parents: List<u32>,
  // For each word, whether it can still be listed, and how many uses have been found.
  is_listed: List<u32>,
  counts: List<u32>,
  found: List<Use>,
}

fn Finder.add_runs(edit self) {
  // Whether the run that leads to each node has a mark. Most don't, and are passed over cheaply.
  var has_mark = List.filled(@parents.size, false), run = List<Int>()
  for end in 1..@parents.size {
    last = @written.branch_to(end)
    has_mark[end] =
      (@is_listed[last.name / 2] == 1) | ((last.relation == :same) & has_mark[@parents[end]])
    if not has_mark[end] or not @written.ends_run(end) { continue }
    is_short = @is_short(end)
    @written.list_run(@parents, end, edit run)
    for name in run { @add(name, end, is_short) }
  }
}

// Takes the steps of the route that ends at a node.
fn Finder.add_negations(edit self, last: Int, steps: [Step]) {
  is_short = steps.size <= longest_route and @is_short(last)
  var end = last
  for step in reverse steps {
    if step.is_negated or not is_short { @add(step.name, end, is_short) }
    if step.relation != :same {
      while @written.branch_to(end).relation == :same { end = @parents[end] }
      end = @parents[end]
    }
  }
}

inline fn Finder.is_short(self, end: Int) -> Bool {
  var node = end
  for _ in 0..longest_route {
    node = @parents[node]
    if node == tree.root { return true }
  }

  false
}

inline fn Finder.add(edit self, name: Int, end: Int, is_short: Bool) {
  word = name / 2
  if @counts[word] == most_uses or not is_short { @is_listed[word] = 0 }
  if @is_listed[word] == 0 { return }
  @counts[word] += 1
  @found.push(Use { word: u32(word), node: u32(end) })
}

fn Finder.finish(take self) -> Listing? {
  if not @is_listed.has(1) { return none }
  var first_uses: List<u32> = [0]
  for word, count in @counts { first_uses.push(first_uses[word] + count * @is_listed[word]) }
  var nodes = List.filled(first_uses[@counts.size], u32(0)), next = copy first_uses
  for use in @found {
    if @is_listed[use.word] == 0 { continue }
    nodes[next[use.word]] = use.node
    next[use.word] += 1
  }

  Listing { is_listed: take @is_listed, first_uses, nodes, parents: take @parents }
}

// Returns none for a mark that isn't listed.
pub fn Listing.uses_of(self, mark: Int) -> [u32]? {
  if @is_listed[mark / 2] == 0 { return none }
  @nodes[@first_uses[mark / 2]..@first_uses[mark / 2 + 1]]
}

pub fn Listing.write(self, edit out: List<u8>) fails TooLarge {
  column_writer.write_u32s(@is_listed, edit out)
  column_writer.write_u32s(@first_uses, edit out)
  column_writer.write_u32s(@nodes, edit out)
  column_writer.write_u32s(@parents, edit out)
}

pub type Uses { is_listed: Column, first_uses: Column, nodes: Column, parents: Column }

// For a sheet that lists no marks.
pub fn Uses.empty() -> Uses {
  Uses {
    is_listed: Column.empty(),
    first_uses: Column.empty(),
    nodes: Column.empty(),
    parents: Column.empty(),
  }
}

pub fn Uses.read(edit input: Cursor) -> Uses? {
  Uses {
    is_listed: try Column.read(edit input),
    first_uses: try Column.read(edit input),
    nodes: try Column.read(edit input),
    parents: try Column.read(edit input),
  }
}

// How many words it has an answer for.
pub inline fn Uses.word_count(self) -> Size { @is_listed.size }

pub inline fn Uses.lists(self, name: u32) -> Bool {
  claim never panics
  claim result == @has_listed(name)

  name / 2 < @is_listed.size and @is_listed.at(name / 2) != 0
}

pub spec fn Uses.has_listed(self, name: u32) -> Bool { @is_listed.item(name / 2) != 0 }

// Returns a listed mark's first use, and the one after its last.
pub inline fn Uses.of(self, selectors: ProofOnly<Tree>, mark: u32) -> (Int, Int) {
  proved require @is_whole(selectors), @has_listed(mark)
  claim never panics
  claim 0 <= result.0 <= result.1 <= @nodes.size
  claim every node: u32 {
    @has_use(mark, node) == any index in result.0..result.1 { @node_of(index) == node }
  }

  @first_uses.range(mark / 2)
}

pub inline fn Uses.node(self, index: Int) -> u32 { @nodes.at(index) }

pub spec fn Uses.node_of(self, index: Int) -> u32 { @nodes.item(index) }

pub spec fn Uses.has_use(self, mark: u32, node: u32) -> Bool {
  opaque

  any index in @first_uses.item(mark / 2)..@first_uses.item(mark / 2 + 1) {
    @node_of(index) == node
  }
}

// Whether the run that leads to a node asks for a name.
pub spec fn Uses.asks(self, selectors: Tree, node: Int, name: u32) -> Bool {
  opaque

  decreases max(node, 0)

  parent = @parents.item(node)
  parent < node
    and (selectors.name_of(node) == name
      or (selectors.relation_of(node) == :same and @asks(selectors, parent, name)))
}

// Whether an element has all the names in that run.
pub spec fn Uses.fits(self, selectors: Tree, node: Int, its_names: [u32]) -> Bool {
  opaque

  every name: u32 {
    if @asks(selectors, node, name) { names.is_among(its_names, name) }
  }
}

pub inline fn Uses.is_met(self, selectors: Tree, end: u32, its_names: [u32]) -> Bool {
  proved require @has_parents(selectors), end < selectors.node_count()
  claim never panics
  claim terminates
  claim result == @fits(selectors, end, its_names)

  var node = end
  while node != tree.root {
    invariant node <= end and @fits(selectors, node, its_names) == @fits(selectors, end, its_names)
    decreases node

    proof @follow(selectors, @parents.item(node), node, its_names)
    branch = selectors.branch_to(node)
    if branch.name != names.universal and not its_names.has(u32(branch.name)) { return false }
    if branch.relation != :same { return true }
    node = @parents.at(node)
  }

  true
}

// Replaces `run` with the names in the run that leads to a node.
pub inline fn Uses.list_run(self, selectors: Tree, end: u32, edit run: List<u32>) {
  proved require @has_parents(selectors), end < selectors.node_count()
  claim never panics
  claim terminates
  claim every name: u32 { run.has(name) == @asks(selectors, end, name) }

  run.clear()
  var node = end
  while node != tree.root {
    invariant node <= end and every name: u32 {
      @asks(selectors, end, name) == (run.has(name) or @asks(selectors, node, name))
    }

    decreases node

    proof @follow(selectors, @parents.item(node), node, [])
    branch = selectors.branch_to(node)
    run.push(u32(branch.name))
    if branch.relation != :same { return }
    node = @parents.at(node)
  }
}

// The node where the first run on the way to a node ends, so far.
pub spec fn Uses.subject(self, selectors: Tree, node: Int) -> Int {
  opaque

  decreases max(node, 0)
  claim 0 <= result <= max(node, 0)

  parent = @parents.item(node)
  if parent >= node { return tree.root }
  above = @subject(selectors, parent)
  if above == parent and selectors.relation_of(node) == :same { node } else { above }
}

pub inline fn Uses.find_subject(self, selectors: Tree, end: u32) -> u32 {
  proved require @has_parents(selectors), end < selectors.node_count()
  claim never panics
  claim terminates
  claim result == @subject(selectors, end)

  var node = end, found = end
  while node != tree.root {
    invariant node <= end
      and @subject(selectors, end)
        == if @subject(selectors, node) == node { found } else { @subject(selectors, node) }
    decreases node

    parent = @parents.at(node)
    if selectors.branch_to(node).relation != :same { found = parent }
    node = parent
  }

  found
}

// What a child's run and subject are, given its parent's.
pub proof fn Uses.follow(self, selectors: Tree, node: Int, child: Int, its_names: [u32]) {
  spec is_same = selectors.relation_of(child) == :same
  spec own = u32(selectors.name_of(child))

  require @has_parents(selectors), selectors.is_child(node, child)

  claim every name: u32 {
    @asks(selectors, child, name) == (name == own or (is_same and @asks(selectors, node, name)))
  }

  claim @fits(selectors, child, its_names)
    == (names.is_among(its_names, own) and (not is_same or @fits(selectors, node, its_names)))
  claim @subject(selectors, child)
    == if is_same and @subject(selectors, node) == node { child } else { @subject(selectors, node) }
  claim is_same or selectors.is_end(node)

  tree.has_one_parent(selectors, node)
}

// Unlike the sheet's other indexes, this one is checked when it's loaded, so that no bytes can make
// a resolver overlook a mark that matters.
pub spec fn Uses.is_valid(self, selectors: Tree, conditions: Conditions?) -> Bool {
  @is_listed.size == 0 or @is_complete(selectors, conditions)
}

pub spec fn Uses.is_complete(self, selectors: Tree, conditions: Conditions?) -> Bool {
  @is_whole(selectors)
    and @covers_runs(selectors)
    and if conditions is some(steps) { @covers_steps(selectors, steps) }
}

pub spec fn Uses.is_whole(self, selectors: Tree) -> Bool {
  @first_uses.divides(@is_listed.size, @nodes.size)
    and @nodes.stays_below(selectors.node_count())
    and @has_parents(selectors)
}

pub spec fn Uses.has_parents(self, selectors: Tree) -> Bool {
  selectors.is_whole()
    and @parents.size == selectors.node_count()
    and every node in 1..selectors.node_count() { selectors.is_child(@parents.item(node), node) }
}

// Each run is a use of each listed mark in it.
pub spec fn Uses.covers_runs(self, selectors: Tree) -> Bool {
  opaque

  every end: u32 {
    if selectors.is_end(end) { @covers_run(selectors, end) }
  }
}

spec fn Uses.covers_run(self, selectors: Tree, end: u32) -> Bool {
  every mark: u32 {
    if @asks(selectors, end, mark) and @has_listed(mark) { @has_use(mark, end) }
  }
}

// Each step that's about a listed mark has a use that stands for it.
pub spec fn Uses.covers_steps(self, selectors: Tree, steps: Conditions) -> Bool {
  opaque

  every node in 0..selectors.node_count() {
    every step in steps.first_step(node)..steps.first_step(node + 1) {
      @covers_step(selectors, steps, node, step)
    }
  }
}

pub spec fn Uses.covers_step(
  self,
  selectors: Tree,
  steps: Conditions,
  node: Int,
  step: Int,
) -> Bool {
  opaque

  not @has_listed(steps.name_of(step)) or any use: u32 {
    @has_use(steps.name_of(step), use) and @stands_for(selectors, steps, use, node, step)
  }
}

// Whether a use has the same subject as a node, and asks no more than is wanted beside a step.
pub spec fn Uses.stands_for(
  self,
  selectors: Tree,
  steps: Conditions,
  use: u32,
  node: Int,
  step: Int,
) -> Bool {
  selectors.is_end(use)
    and @subject(selectors, use) == @subject(selectors, node)
    and every name: u32 {
      if @asks(selectors, use, name) {
        name == names.universal or steps.wants_beside(node, step, name)
      }
    }
}

pub fn Uses.is_sound(self, selectors: Tree, conditions: Conditions?) -> Bool {
  proved require selectors.is_whole(),
    if conditions is some(steps) { steps.is_whole(selectors.node_count()) }
  claim never panics
  claim terminates
  claim result == @is_valid(selectors, conditions)

  @is_listed.size == 0
    or (@first_uses.is_partition(@is_listed.size, @nodes.size)
      and @nodes.is_below(selectors.node_count())
      and @are_parents(selectors)
      and @lists_runs(selectors)
      and if conditions is some(steps) { @lists_steps(selectors, steps) } else { true })
}

fn Uses.are_parents(self, selectors: Tree) -> Bool {
  proved require selectors.is_whole()
  claim never panics
  claim result == @has_parents(selectors)

  if @parents.size != selectors.node_count() { return false }
  for node in 1..@parents.size {
    parent = @parents.at(node)
    if parent >= node { return false }
    (first, end) = selectors.children(parent)
    if not (first <= node < end) { return false }
  }

  true
}

fn Uses.lists_runs(self, selectors: Tree) -> Bool {
  proved require @is_whole(selectors)
  claim never panics
  claim terminates
  claim result == @covers_runs(selectors)

  // Whether the run that leads to each node has a listed mark. Most don't, and are passed over.
  var has_mark = List.filled(selectors.node_count(), false), run = List<u32>()
  for node in 1..selectors.node_count() {
    invariant every i in 0..node { has_mark[i] or @has_no_mark(selectors, i) }
    invariant every end: u32 {
      if end < node and selectors.is_end(end) { @covers_run(selectors, end) }
    }

    proof @follow(selectors, @parents.item(node), node, [])
    branch = selectors.branch_to(node)
    has_mark[node] =
      @lists(u32(branch.name)) | ((branch.relation == :same) & has_mark[@parents.at(node)])
    if has_mark[node]
        and selectors.ends_run(node)
        and not @lists_run(selectors, u32(node), edit run) {
      return false
    }
  }

  true
}

spec fn Uses.has_no_mark(self, selectors: Tree, node: Int) -> Bool {
  every mark: u32 { not (@asks(selectors, node, mark) and @has_listed(mark)) }
}

inline fn Uses.lists_run(self, selectors: Tree, end: u32, edit run: List<u32>) -> Bool {
  proved require @is_whole(selectors), end < selectors.node_count()
  claim never panics
  claim terminates
  claim result == @covers_run(selectors, end)

  @list_run(selectors, end, edit run)
  for mark in run {
    if @lists(mark) and not @lists_use(selectors, mark, end) { return false }
  }

  true
}

inline fn Uses.lists_use(self, selectors: Tree, mark: u32, node: u32) -> Bool {
  proved require @is_whole(selectors), @has_listed(mark)
  claim never panics
  claim result == @has_use(mark, node)

  (first, end) = @of(proof_only(selectors), mark)
  for index in first..end {
    if @node(index) == node { return true }
  }

  false
}

fn Uses.lists_steps(self, selectors: Tree, steps: Conditions) -> Bool {
  proved require @is_whole(selectors), steps.is_whole(selectors.node_count())
  claim never panics
  claim terminates
  claim result == @covers_steps(selectors, steps)

  for node in 0..selectors.node_count() {
    (first, end) = steps.range(node)
    for step in first..end {
      if not @lists_step(selectors, steps, u32(node), step) { return false }
    }
  }

  true
}

inline fn Uses.lists_step(self, selectors: Tree, steps: Conditions, node: u32, step: Int) -> Bool {
  proved require @is_whole(selectors), steps.is_whole(selectors.node_count())
  proved require node < selectors.node_count(),
    steps.first_step(node) <= step < steps.first_step(node + 1)
  claim never panics
  claim terminates
  claim result == @covers_step(selectors, steps, node, step)

  mark = steps.name(step)
  if not @lists(mark) { return true }
  wanted = steps.wanted_beside(node, step)
  subject = @find_subject(selectors, node)
  (first, end) = @of(proof_only(selectors), mark)
  for index in first..end {
    invariant every i in first..index { not @stands_for(selectors, steps, @node_of(i), node, step) }

    use = @node(index)
    is_right = selectors.ends_run(use)
      and @find_subject(selectors, use) == subject
      and @is_met(selectors, use, wanted)
    prove is_right == @stands_for(selectors, steps, use, node, step)
    prove @has_use(mark, use)
    if is_right { return true }
  }

  false
}
