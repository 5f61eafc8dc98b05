// The tree that all the selectors share. It runs from right to left: the root stands at the element
// being styled, and each branch asks for one name, on the same element, its parent or an ancestor.
// So "ul > li.done" is the route (same, .done), (same, li), (parent, ul).
//
// Nodes are numbered breadth first, which puts a node's children side by side, so there are no
// pointers. Each selector is an entry of the node where its route ends.
//
//   labels          a column with the branch that leads to each node, as 4 * name + relation
//   first_children  a column with each node's first child, and then the number of nodes
//   first_entries   a column with each node's first entry, and then the number of entries
//   wide_children   a hash index of the children of wide nodes, by parent and label

import cursor { Cursor }
import sorted/numbers
import ./column { Column, TooLarge }
import ./hash_index { HashIndex }
import ./selector { Relation }

pub const root = 0

// A node with more children than this is wide. Reading fewer is as quick as looking them up.
const most_narrow_children = 24

pub data Branch { relation: Relation, name: Int }

// The branches that lead from the root to each selector's node.
pub type Routes {
  // Each route in turn, as a key for each of its branches and then `route_end`.
  keys: List<u32>,
  // Where each route's keys start, and then where the next one's will.
  starts: List<Int>,
}

// It's less than any branch's key.
const route_end: u32 = 0

pub fn Routes.new() -> Routes { Routes { keys: [], starts: [0] } }

pub inline fn Routes.add_branch(edit self, branch: Branch) fails TooLarge {
  @keys.push(key_of(u32.of(branch.label()) else fail TooLarge {}))
}

pub inline fn Routes.end_route(edit self) {
  @keys.push(route_end)
  @starts.push(@keys.size)
}

// Keys sort as a node's children do, by relation and then by name.
inline fn key_of(label: u32) -> u32 { label.rotate_right(2) + 1 }

inline fn label_of(key: u32) -> u32 { (key - 1).rotate_left(2) }

// Merges the routes into a tree, and returns the index of the route of each of its entries.
pub fn write(routes: Routes, edit out: List<u8>) -> List<u32> fails TooLarge {
  merged = merge(routes)
  column.write_each(merged.keys.size, i => label_of(merged.keys[i]), edit out)
  column.write_each(merged.first_children.size, i => merged.first_children[i], edit out)
  column.write_each(merged.first_entries.size, i => merged.first_entries[i], edit out)
  write_wide_children(merged.keys, merged.first_children, edit out)
  merged.entries
}

// The tree's columns, with keys in place of labels, and the route of each entry.
data Merged {
  keys: List<u32>,
  first_children: List<u32>,
  first_entries: List<u32>,
  entries: List<u32>,
}

fn merge(routes: Routes) -> Merged fails TooLarge {
  route_count = Int(u32.of(routes.starts.size - 1) else fail TooLarge {})

  // There's room for the root, a node for each branch, and one more.
  room = routes.keys.size - route_count + 2
  var keys = zeros(room), first_children = zeros(room), first_entries = zeros(room)
  var entries = zeros(route_count + 1)
  keys[root] = key_of(0)
  var node = root, node_count = 1, entry_count = 0, depth = 0

  // The tree grows a level at a time. These are the routes that get to the level, grouped by node,
  // and where each group starts. Each is its index, with its next key put above that for sorting.
  var passing = List.filled_by(route_count, i => u64(i))
  var groups = zeros(route_count + 2), next_groups = zeros(route_count + 2)
  groups[1] = u32(route_count)
  while node < node_count {
    for edit item in passing {
      item |= u64(routes.keys[routes.starts[Int(item)] + depth]) << 32
    }

    level_end = node_count
    var kept = 0
    for group in 0..level_end - node {
      first_children[node] = u32.of(node_count) else fail TooLarge {}
      first_entries[node] = u32(entry_count)
      node += 1
      (start, end) = (groups[group], groups[group + 1])
      if end - start > 1 { numbers.sort_u64s(edit passing[start..end]) }

      // Whether a route ends, starts a child or joins one can't be predicted. So this stores what
      // each case needs, and the counts decide which of the stores are kept.
      var previous = route_end
      for i in start..end {
        (key, route) = (u32(passing[i] >> 32), u32.wrap(passing[i]))
        entries[entry_count] = route
        keys[node_count] = key
        next_groups[node_count - level_end] = u32(kept)
        passing[kept] = route
        entry_count += Int(key == route_end)
        kept += Int(key != route_end)
        node_count += Int(key != previous)
        previous = key
      }
    }

    next_groups[node_count - level_end] = u32(kept)
    swap(edit groups, edit next_groups)
    passing.truncate(kept)
    depth += 1
  }

  first_children[node_count] = u32(node_count)
  first_entries[node_count] = u32(entry_count)
  keys.truncate(node_count)
  first_children.truncate(node_count + 1)
  first_entries.truncate(node_count + 1)
  entries.truncate(route_count)
  Merged { keys, first_children, first_entries, entries }
}

fn zeros(count: Size) -> List<u32> { List.filled(count, 0) }

fn write_wide_children(keys: [u32], first_children: [u32], edit out: List<u8>) {
  var indexed = List<(u64, Int)>()
  for node in 0..keys.size {
    (first, end) = (Int(first_children[node]), Int(first_children[node + 1]))
    if is_wide(end - first) {
      for child in first..end {
        indexed.push((child_hash(node, label_of(keys[child])), child))
      }
    }
  }

  hash_index.write(indexed, edit out)
}

pub inline fn is_wide(child_count: Int) -> Bool { child_count > most_narrow_children }

inline fn child_hash(parent: Int, label: Int) -> u64 {
  hash_index.mix((u64(parent) << 32) ^ u64(label))
}

inline fn Branch.label(self) -> Int { 4 * @name + Int(@relation) }

pub type Tree {
  labels: Column,
  first_children: Column,
  first_entries: Column,
  wide_children: HashIndex,
}

pub fn Tree.read(edit input: Cursor) -> Tree? {
  Tree {
    labels: try Column.read(edit input),
    first_children: try Column.read(edit input),
    first_entries: try Column.read(edit input),
    wide_children: try HashIndex.read(edit input),
  }
}

// Whether a walk from the root stays in bounds, and reaches no node twice.
pub fn Tree.is_sound(self, name_count: Int, entry_count: Int) -> Bool {
  count = @node_count()
  if count == 0 or not @first_children.is_partition(count, count) { return false }
  for node in 0..count {
    if @first_children.at(node) <= node or @labels.at(node) % 4 >= Relation.all.size {
      return false
    }

    if @branch_to(node).name >= name_count { return false }
  }

  @first_entries.is_partition(count, entry_count)
}

pub fn Tree.node_count(self) -> Size { @labels.size }

// Returns a node's first child, and the one after its last. They're sorted by relation.
pub inline fn Tree.children(self, node: Int) -> (Int, Int) { @first_children.range(node) }

// Returns a node's first entry, and the one after its last.
pub inline fn Tree.entries(self, node: Int) -> (Int, Int) { @first_entries.range(node) }

// Starts to fetch what `children` and `entries` read.
pub inline fn Tree.prefetch(self, node: u32) {
  @first_children.prefetch(node)
  @first_entries.prefetch(node)
}

pub inline fn Tree.branch_to(self, node: Int) -> Branch {
  label = Int(@labels.at(node))
  Branch { relation: Relation.all[label % 4], name: label / 4 }
}

// Looks up a wide node's child, in a time that doesn't depend on how many it has.
pub inline fn Tree.wide_child(self, node: Int, branch: Branch) -> u32? {
  label = branch.label()
  @wide_children.find(child_hash(node, label), child => {
    (first, end) = @children(node)
    first <= child < end and @labels.at(child) == label
  })
}
