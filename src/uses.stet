// Where the tree uses each mark that only a few selectors mention. With this, a resolver can tell
// that an element's id, say, makes no difference, and treat the element like those that lack it.
//
// A route asks each element for a run of names, and a use is the node at which such a run ends. A
// mark can only matter on an element that has all the names in one of its uses' runs, and only
// while the element being styled has all those in that route's first run. The node where the first
// run ends is the use's subject.
//
//   is_listed   a column with 1 for each word that's such a mark, and 0 for the others
//   first_uses  a column with each word's first use, and then the number of uses
//   nodes       a column with the node of each use
//   parents     a column with each node's parent
//
// A mark in a ":not" is in no run. Its use is the run that's about the same element.

import cursor { Cursor }
import ./column { Column }
import ./column_writer { TooLarge }
import ./conditions { Conditions, Step }
import ./names { Numbering }
import ./tree { Tree, Written }

// A resolver reads all of a mark's uses, and their routes, each time that it meets the mark. One
// that has more than these, or longer, isn't listed, and is taken to matter wherever it's found.
const most_uses = 16
const longest_route = 64

// The columns, before they're packed.
pub data Listing {
  is_listed: List<u32>,
  first_uses: List<u32>,
  nodes: List<u32>,
  parents: List<u32>,
}

// Returns none if there's no mark to list.
pub fn list(numbering: Numbering, written: Written, steps_of: Map<Int, List<Step>>) -> Listing? {
  is_listed = List.filled_by(numbering.count() / 2, word => u32(numbering.is_mark(word)))
  if not is_listed.has(1) { return none }

  counts = List.filled(is_listed.size, u32(0))
  var finder = Finder { written, parents: written.parents(), is_listed, counts, found: [] }
  finder.add_runs()
  if not steps_of.is_empty() {
    for node in 0..written.labels.size {
      if written.first_route(node) is some(route) and steps_of.get(route) is some(steps) {
        finder.add_negations(node, steps)
      }
    }
  }

  finder.finish()
}

data Use { word: u32, node: u32 }

type Finder {
  written: read Written,
  parents: List<u32>,
  // For each word, whether it can still be listed, and how many uses have been found.
  is_listed: List<u32>,
  counts: List<u32>,
  found: List<Use>,
}

fn Finder.add_runs(edit self) {
  // Whether the run that leads to each node has a mark. Most don't, and that takes no branch to
  // see.
  var has_mark = List.filled(@parents.size, false), run = List<Int>()
  for end in 1..@parents.size {
    last = @written.branch_to(end)
    has_mark[end] =
      (@is_listed[last.name / 2] == 1) | ((last.relation == :same) & has_mark[@parents[end]])
    if not has_mark[end] or not @written.ends_run(end) { continue }
    is_short = @is_short(end)
    @written.list_run(@parents, end, edit run)
    for name in run { @add(name, end, is_short) }
  }
}

// Takes the steps of the route that ends at a node.
fn Finder.add_negations(edit self, last: Int, steps: [Step]) {
  is_short = steps.size <= longest_route and @is_short(last)
  var end = last
  for step in reverse steps {
    if step.is_negated or not is_short { @add(step.name, end, is_short) }
    if step.relation != :same {
      while @written.branch_to(end).relation == :same { end = @parents[end] }
      end = @parents[end]
    }
  }
}

inline fn Finder.is_short(self, end: Int) -> Bool {
  var node = end
  for _ in 0..longest_route {
    node = @parents[node]
    if node == tree.root { return true }
  }

  false
}

inline fn Finder.add(edit self, name: Int, end: Int, is_short: Bool) {
  word = name / 2
  if @counts[word] == most_uses or not is_short { @is_listed[word] = 0 }
  if @is_listed[word] == 0 { return }
  @counts[word] += 1
  @found.push(Use { word: u32(word), node: u32(end) })
}

fn Finder.finish(take self) -> Listing? {
  if not @is_listed.has(1) { return none }
  var first_uses: List<u32> = [0]
  for word, count in @counts { first_uses.push(first_uses[word] + count * @is_listed[word]) }
  var nodes = List.filled(first_uses[@counts.size], u32(0)), next = copy first_uses
  for use in @found {
    if @is_listed[use.word] == 0 { continue }
    nodes[next[use.word]] = use.node
    next[use.word] += 1
  }

  Listing { is_listed: take @is_listed, first_uses, nodes, parents: take @parents }
}

// Returns none for a mark that isn't listed.
pub fn Listing.uses_of(self, mark: Int) -> [u32]? {
  if @is_listed[mark / 2] == 0 { return none }
  @nodes[@first_uses[mark / 2]..@first_uses[mark / 2 + 1]]
}

pub fn Listing.write(self, edit out: List<u8>) fails TooLarge {
  column_writer.write_u32s(@is_listed, edit out)
  column_writer.write_u32s(@first_uses, edit out)
  column_writer.write_u32s(@nodes, edit out)
  column_writer.write_u32s(@parents, edit out)
}

pub type Uses { is_listed: Column, first_uses: Column, nodes: Column, parents: Column }

// For a sheet that lists no marks.
pub fn Uses.empty() -> Uses {
  Uses {
    is_listed: Column.empty(),
    first_uses: Column.empty(),
    nodes: Column.empty(),
    parents: Column.empty(),
  }
}

pub fn Uses.read(edit input: Cursor) -> Uses? {
  Uses {
    is_listed: try Column.read(edit input),
    first_uses: try Column.read(edit input),
    nodes: try Column.read(edit input),
    parents: try Column.read(edit input),
  }
}

// How many words it has an answer for.
pub inline fn Uses.word_count(self) -> Size { @is_listed.size }

pub inline fn Uses.lists(self, name: u32) -> Bool {
  claim never panics
  claim result == @has_listed(name)

  name / 2 < @is_listed.size and @is_listed.at(name / 2) != 0
}

pub spec fn Uses.has_listed(self, name: Int) -> Bool { @is_listed.item(name / 2) != 0 }

// Returns a listed mark's first use, and the one after its last.
pub inline fn Uses.of(self, mark: u32) -> (Int, Int) { @first_uses.range(mark / 2) }

pub inline fn Uses.node(self, use: Int) -> u32 { @nodes.at(use) }

pub spec fn Uses.has_use(self, mark: Int, node: Int) -> Bool {
  opaque

  any use in @first_uses.item(mark / 2)..@first_uses.item(mark / 2 + 1) { @nodes.item(use) == node }
}

// Whether the run that ends at a node asks for a name.
pub spec fn Uses.asks(self, selectors: Tree, node: Int, name: Int) -> Bool {
  opaque

  decreases max(node, 0)

  parent = @parents.item(node)
  parent < node
    and (selectors.name_of(node) == name
      or (selectors.relation_of(node) == :same and @asks(selectors, parent, name)))
}

// Whether an element has all the names in that run.
pub spec fn Uses.fits(self, selectors: Tree, node: Int, its_names: [u32]) -> Bool {
  opaque

  every name: Int {
    if @asks(selectors, node, name) { names.is_among(its_names, name) }
  }
}

pub inline fn Uses.is_met(self, selectors: Tree, end: u32, its_names: [u32]) -> Bool {
  not @asks_any(selectors, end, name => name != names.universal and not its_names.has(name))
}

// Whether any name in the run that ends at a node passes a test.
pub inline fn Uses.asks_any(self, selectors: Tree, end: u32, is_wanted: fn(u32) -> Bool) -> Bool {
  var node = end
  while node != tree.root {
    branch = selectors.branch_to(node)
    if is_wanted(u32(branch.name)) { return true }
    if branch.relation != :same { break }
    node = @parents.at(node)
  }

  false
}

// The node where the first run on the way to a node ends.
pub spec fn Uses.subject(self, selectors: Tree, node: Int) -> Int {
  opaque

  decreases max(node, 0)
  claim 0 <= result <= max(node, 0)

  parent = @parents.item(node)
  if parent >= node { return tree.root }
  above = @subject(selectors, parent)
  if above == parent and selectors.relation_of(node) == :same { node } else { above }
}

pub inline fn Uses.find_subject(self, selectors: Tree, end: u32) -> u32 {
  var node = end, found = end
  while node != tree.root {
    parent = @parents.at(node)
    if selectors.branch_to(node).relation != :same { found = parent }
    node = parent
  }

  found
}

// Unlike the sheet's other indexes, this one is checked when it's loaded, so that no bytes can make
// a resolver overlook a mark that matters.
pub fn Uses.is_sound(self, selectors: Tree, all: Conditions?) -> Bool {
  if @is_listed.size == 0 { return true }
  count = selectors.node_count()
  if not @first_uses.is_partition(@is_listed.size, @nodes.size)
      or not @nodes.is_below(count)
      or not @are_parents(selectors) {
    return false
  }

  if not @lists_runs(selectors) { return false }
  steps = all else return true
  for node in 0..count {
    (first, end) = steps.range(node)
    for step in first..end {
      if not @lists_step(selectors, steps, u32(node), step) { return false }
    }
  }

  true
}

fn Uses.are_parents(self, selectors: Tree) -> Bool {
  if @parents.size != selectors.node_count() { return false }
  for node in 1..@parents.size {
    parent = @parents.at(node)
    if parent >= node { return false }
    (first, end) = selectors.children(parent)
    if not (first <= node < end) { return false }
  }

  true
}

fn Uses.lists_runs(self, selectors: Tree) -> Bool {
  // Whether the run that leads to each node has a listed mark. Most don't, and that takes no branch
  // to see.
  var has_mark = List.filled(selectors.node_count(), false)
  for node in 1..has_mark.size {
    branch = selectors.branch_to(node)
    has_mark[node] =
      @lists(u32(branch.name)) | ((branch.relation == :same) & has_mark[@parents.at(node)])
    if has_mark[node] and selectors.ends_run(node) and not @lists_run(selectors, u32(node)) {
      return false
    }
  }

  true
}

// Whether the run that ends at a node is a use of each listed mark in it.
inline fn Uses.lists_run(self, selectors: Tree, end: u32) -> Bool {
  not @asks_any(selectors, end, mark => @lists(mark) and not @any_use(mark, use => use == end))
}

// If a step is about a listed mark, it needs a use that asks no more than the steps do.
inline fn Uses.lists_step(self, selectors: Tree, steps: Conditions, node: u32, step: Int) -> Bool {
  mark = steps.name(step)
  if not @lists(mark) { return true }
  wanted = steps.wanted_beside(node, step)
  subject = @find_subject(selectors, node)
  @any_use(mark, use => {
    selectors.ends_run(use)
      and @find_subject(selectors, use) == subject
      and @is_met(selectors, use, wanted)
  })
}

pub inline fn Uses.any_use(self, mark: u32, is_wanted: fn(u32) -> Bool) -> Bool {
  (first, end) = @first_uses.range(mark / 2)
  for use in first..end {
    if is_wanted(@nodes.at(use)) { return true }
  }

  false
}
