// The tree that all the selectors share. It runs from right to left: the root stands at the element
// being styled, and each branch asks for one name, on the same element, its parent or an ancestor.
// So "ul > li.done" is the route (same, .done), (same, li), (parent, ul).
//
// Nodes are numbered breadth first, which puts a node's children side by side, so there are no
// pointers. Each selector is an entry of the node where its route ends.
//
//   labels          a column with the branch that leads to each node, as 4 * name + relation
//   first_children  a column with each node's first child, and then the number of nodes
//   first_entries   a column with each node's first entry, and then the number of entries
//   wide_children   a hash index of the children of wide nodes, by parent and label

import cursor { Cursor }
import ./column { Column }
import ./hash_index { HashIndex }
import ./names { Numbering }
import ./selector { Relation, Selector }

pub const root = 0

// A node with more children than this is wide. Reading fewer is as quick as looking them up.
const most_narrow_children = 24

pub data Branch { relation: Relation, name: Int }

// Returns the branches that lead from the root to a selector's node.
pub fn route_of(selector: Selector, edit numbering: Numbering) -> List<Branch> {
  var route = List<Branch>()
  for compound in reverse selector.compounds {
    // Sorting lets ".a.b" and ".b.a" share a node. The kind goes last, since it rules out least.
    var wanted = compound.classes.map(class => numbering.name(:class, class)).sorted()
    wanted.dedup()
    if compound.kind is some(kind) { wanted.push(numbering.name(:kind, kind)) }
    if wanted.is_empty() { wanted.push(names.universal) }
    for i, name in wanted {
      route.push(Branch { relation: if i == 0 { compound.relation } else { :same }, name })
    }
  }

  route
}

// The routes that pass through one node, which are those that share their first `length` branches.
data Bundle { start: Int, end: Int, length: Int }

// Merges the routes into a tree, and returns the index in `routes` of each of its entries.
pub fn write(routes: [List<Branch>], edit out: List<u8>) -> List<Int> {
  keys = routes.map(route => route.map(branch => (Int(branch.relation), branch.name)))
  order = keys.sorted_indexes((a, b) => a < b)
  var nodes: List<Bundle> = [Bundle { start: 0, end: routes.size, length: 0 }]
  var labels: List<Int> = [0], first_children = List<Int>(), first_entries = List<Int>()
  var entries = List<Int>()
  while nodes.get(first_children.size) is some(next) {
    Bundle { start, end, length } = next
    first_children.push(nodes.size)
    first_entries.push(entries.size)

    // The routes that end here are the shortest, so they were sorted to the front.
    var at = start + order[start..end].partition_point(i => routes[i].size == length)
    entries.extend(order[start..at])
    while at < end {
      branch = routes[order[at]][length]
      sharing = order[at..end].partition_point(i => routes[i][length] == branch)
      nodes.push(Bundle { start: at, end: at + sharing, length: length + 1 })
      labels.push(branch.label())
      at += sharing
    }
  }

  first_children.push(nodes.size)
  first_entries.push(entries.size)
  column.write(labels, edit out)
  column.write(first_children, edit out)
  column.write(first_entries, edit out)
  write_wide_children(labels, first_children, edit out)
  entries
}

fn write_wide_children(labels: [Int], first_children: [Int], edit out: List<u8>) {
  var indexed = List<(u64, Int)>()
  for node in 0..labels.size {
    (first, end) = (first_children[node], first_children[node + 1])
    if is_wide(end - first) {
      for child in first..end { indexed.push((child_hash(node, labels[child]), child)) }
    }
  }

  hash_index.write(indexed, edit out)
}

pub inline fn is_wide(child_count: Int) -> Bool { child_count > most_narrow_children }

inline fn child_hash(parent: Int, label: Int) -> u64 {
  hash_index.mix((u64(parent) << 32) ^ u64(label))
}

inline fn Branch.label(self) -> Int { 4 * @name + Int(@relation) }

pub type Tree {
  labels: Column,
  first_children: Column,
  first_entries: Column,
  wide_children: HashIndex,
}

pub fn Tree.read(edit input: Cursor) -> Tree? {
  Tree {
    labels: try Column.read(edit input),
    first_children: try Column.read(edit input),
    first_entries: try Column.read(edit input),
    wide_children: try HashIndex.read(edit input),
  }
}

// Whether a walk from the root stays in bounds, and reaches no node twice.
pub fn Tree.is_sound(self, name_count: Int, entry_count: Int) -> Bool {
  count = @node_count()
  if count == 0 or not @first_children.is_partition(count, count) { return false }
  for node in 0..count {
    if @first_children.at(node) <= node or @labels.at(node) % 4 >= Relation.all.size {
      return false
    }

    if @branch_to(node).name >= name_count { return false }
  }

  @first_entries.is_partition(count, entry_count)
}

pub fn Tree.node_count(self) -> Size { @labels.size }

// Returns a node's first child, and the one after its last. They're sorted by relation.
pub inline fn Tree.children(self, node: Int) -> (Int, Int) { @first_children.range(node) }

// Returns a node's first entry, and the one after its last.
pub inline fn Tree.entries(self, node: Int) -> (Int, Int) { @first_entries.range(node) }

// Starts to fetch what `children` and `entries` read.
pub inline fn Tree.prefetch(self, node: u32) {
  @first_children.prefetch(node)
  @first_entries.prefetch(node)
}

pub inline fn Tree.branch_to(self, node: Int) -> Branch {
  label = Int(@labels.at(node))
  Branch { relation: Relation.all[label % 4], name: label / 4 }
}

// Looks up a wide node's child, in a time that doesn't depend on how many it has.
pub inline fn Tree.wide_child(self, node: Int, branch: Branch) -> u32? {
  label = branch.label()
  @wide_children.find(child_hash(node, label), child => {
    (first, end) = @children(node)
    first <= child < end and @labels.at(child) == label
  })
}
