// The tree that all the selectors share. It runs from right to left: the root stands at the element
// being styled, and each branch asks for one name, on the same element, its parent or an ancestor.
// So "ul > li.done" is the route (same, li), (same, .done), (parent, ul).
//
// Nodes are numbered breadth first, which puts a node's children side by side, so there are no
// pointers. Each selector is an entry of the node where its route ends.
//
// A route leaves out what a selector's ":not" asks, which conditions.stet tests. It ends in forks
// instead, so that only selectors that negate the same things share a node. A fork is written as
// the branch (same, *), which always fits, so a node whose children are forks has them all alike.
//
//   labels          a column with the branch that leads to each node, as 4 * name + relation
//   first_children  a column with each node's first child, and then the number of nodes
//   first_entries   a column with each node's first entry, and then the number of entries
//   wide_children   a hash index of the children of wide nodes, by parent and label

import cursor { Cursor }
import sorted/numbers
import ./column { Column }
import ./column_writer { TooLarge }
import ./hash_index { HashIndex }
import ./names
import ./route_keys
import ./routes { Routes }
import ./selector { Relation }

pub const root = 0

// A node with more children than this is wide, unless they're forks, which all have to be taken.
// Reading fewer is as quick as looking them up.
const most_narrow_children = 24

pub data Branch { relation: Relation, name: Int }

// A tree's columns, and the index of the route of each of its entries.
pub data Written {
  labels: List<u32>,
  first_children: List<u32>,
  first_entries: List<u32>,
  entries: List<u32>,
}

pub inline fn Written.branch_to(self, node: Int) -> Branch { branch_of(@labels[node]) }

pub inline fn Written.first_route(self, node: Int) -> u32? {
  @entries[@first_entries[node]..@first_entries[node + 1]].first()
}

// Returns each node's parent. The root is its own.
pub fn Written.parents(self) -> List<u32> {
  // Of the nodes whose children start at one place, only the last has any.
  var parents = zeros(@labels.size + 1)
  for node in 0..@labels.size { parents[@first_children[node]] = u32(node) }
  parents.pop()
  for node in 1..parents.size { parents[node] = max(parents[node], parents[node - 1]) }
  parents
}

// Replaces `run` with the names that a route asks of one element, from a node back to the first.
pub inline fn Written.list_run(self, parents: [u32], end: Int, edit run: List<Int>) {
  run.clear()
  var node = end
  while node != root {
    branch = @branch_to(node)
    run.push(branch.name)
    if branch.relation != :same { break }
    node = parents[node]
  }
}

// Whether a route ends at a node, or goes on from it to another element.
pub inline fn Written.ends_run(self, node: Int) -> Bool {
  (first, end) = (@first_children[node], @first_children[node + 1])
  @first_route(node) is not none or (first < end and @branch_to(end - 1).relation != :same)
}

// Merges the routes into a tree.
pub fn write(take routes: Routes, edit out: List<u8>) -> Written fails TooLarge {
  Merged { keys, first_children, first_entries, entries } = merge(routes)
  labels = keys.map(key => u32(route_keys.branch_of(key).label()))
  column_writer.write_u32s(labels, edit out)
  column_writer.write_u32s(first_children, edit out)
  column_writer.write_u32s(first_entries, edit out)
  write_wide_children(labels, first_children, edit out)
  Written { labels, first_children, first_entries, entries }
}

// The tree's columns, with keys in place of labels, and the route of each entry.
data Merged {
  keys: List<u32>,
  first_children: List<u32>,
  first_entries: List<u32>,
  entries: List<u32>,
}

fn merge(take routes: Routes) -> Merged fails TooLarge {
  route_count = Int(u32.of(routes.count) else fail TooLarge {})
  starts = routes.starts()

  // There's room for the root, a node for each branch, and one more.
  room = routes.keys.size - route_count + 2
  var keys = zeros(room), first_children = zeros(room), first_entries = zeros(room)
  var entries = zeros(route_count + 1)
  keys[root] = route_keys.of_branch(Branch { relation: :same, name: names.universal })
  var node = root, node_count = 1, entry_count = 0, depth = 0

  // The tree grows a level at a time. These are the routes that get to the level, grouped by node,
  // and where each group starts. Each is its index, with its next key put above that for sorting.
  var passing = List.filled_by(route_count, i => u64(i))
  var groups = zeros(route_count + 2), next_groups = zeros(route_count + 2)
  groups[1] = u32(route_count)
  while node < node_count {
    for edit item in passing { item |= u64(routes.keys[starts[Int(item)] + depth]) << 32 }

    level_end = node_count
    var kept = 0
    for group in 0..level_end - node {
      first_children[node] = u32.of(node_count) else fail TooLarge {}
      first_entries[node] = u32(entry_count)
      node += 1
      (start, end) = (groups[group], groups[group + 1])
      if end - start > 1 { numbers.sort_u64s(edit passing[start..end]) }

      // Whether a route ends, starts a child or joins one can't be predicted. So this stores what
      // each case needs, and the counts decide which of the stores are kept.
      var previous = route_keys.end
      for i in start..end {
        (key, route) = (u32(passing[i] >> 32), u32.wrap(passing[i]))
        entries[entry_count] = route
        keys[node_count] = key
        next_groups[node_count - level_end] = u32(kept)
        passing[kept] = route
        entry_count += Int(key == route_keys.end)
        kept += Int(key != route_keys.end)
        node_count += Int(key != previous)
        previous = key
      }
    }

    next_groups[node_count - level_end] = u32(kept)
    swap(edit groups, edit next_groups)
    passing.truncate(kept)
    depth += 1
  }

  first_children[node_count] = u32(node_count)
  first_entries[node_count] = u32(entry_count)
  keys.truncate(node_count)
  first_children.truncate(node_count + 1)
  first_entries.truncate(node_count + 1)
  entries.truncate(route_count)
  Merged { keys, first_children, first_entries, entries }
}

fn zeros(count: Size) -> List<u32> { List.filled(count, 0) }

fn write_wide_children(labels: [u32], first_children: [u32], edit out: List<u8>) {
  var indexed = List<(u64, Int)>()
  for node in 0..labels.size {
    (first, end) = (Int(first_children[node]), Int(first_children[node + 1]))
    if end - first > most_narrow_children and labels[first] != labels[end - 1] {
      for child in first..end { indexed.push((child_hash(node, labels[child]), child)) }
    }
  }

  hash_index.write(indexed, edit out)
}

inline fn child_hash(parent: Int, label: Int) -> u64 {
  hash_index.mix((u64(parent) << 32) ^ u64(label))
}

inline fn Branch.label(self) -> Int { 4 * @name + Int(@relation) }

inline fn branch_of(label: Int) -> Branch {
  Branch { relation: Relation.all[label % 4], name: label / 4 }
}

pub type Tree {
  labels: Column,
  first_children: Column,
  first_entries: Column,
  wide_children: HashIndex,
}

pub fn Tree.read(edit input: Cursor) -> Tree? {
  Tree {
    labels: try Column.read(edit input),
    first_children: try Column.read(edit input),
    first_entries: try Column.read(edit input),
    wide_children: try HashIndex.read(edit input),
  }
}

// Whether a walk from the root stays in bounds, and reaches no node twice.
pub spec fn Tree.is_valid(self, name_count: Int, entry_count: Int) -> Bool {
  @is_whole() and @has_names_below(name_count) and @first_entry(@node_count()) == entry_count
}

pub spec fn Tree.is_whole(self) -> Bool {
  count = @node_count()
  count > 0
    and @first_children.divides(count, count)
    and @first_entries.divides(count, @first_entry(count))
    and (every node in 0..count {
      @first_child(node) > node and @labels.item(node) % 4 < Relation.all.size
    })
}

pub spec fn Tree.has_names_below(self, name_count: Int) -> Bool {
  every node in 0..@node_count() { @name_of(node) < name_count }
}

pub fn Tree.is_sound(self, name_count: Int, entry_count: Int) -> Bool {
  claim result == @is_valid(name_count, entry_count)

  count = @node_count()
  if count == 0 or not @first_children.is_partition(count, count) { return false }
  for node in 0..count {
    if @first_children.at(node) <= node or @labels.at(node) % 4 >= Relation.all.size {
      return false
    }

    if @labels.at(node) / 4 >= name_count { return false }
  }

  @first_entries.is_partition(count, entry_count)
}

pub fn Tree.node_count(self) -> Size { @labels.size }

// Returns a node's first child, and the one after its last. They're sorted by relation.
pub inline fn Tree.children(self, node: Int) -> (Int, Int) {
  proved require @is_whole(), 0 <= node < @node_count()
  claim never panics
  claim result.0 == @first_child(node) and result.1 == @first_child(node + 1)
  claim node < result.0 <= result.1 <= @node_count()
  claim every child: Int { @is_child(node, child) == (result.0 <= child < result.1) }

  @first_children.range(node)
}

// Whether the node that has these children is wide.
pub inline fn Tree.is_wide(self, first: Int, end: Int) -> Bool {
  proved require 0 <= first <= end <= @node_count()
  claim never panics
  claim result == @has_wide_children(first, end)

  end - first > most_narrow_children and @labels.at(first) != @labels.at(end - 1)
}

pub spec fn Tree.has_wide_children(self, first: Int, end: Int) -> Bool {
  end - first > most_narrow_children and @labels.item(first) != @labels.item(end - 1)
}

// Returns a node's first entry, and the one after its last.
pub inline fn Tree.entries(self, node: Int) -> (Int, Int) { @first_entries.range(node) }

pub spec fn Tree.first_entry(self, node: Int) -> Int { @first_entries.item(node) }

// Starts to fetch what `children` and `entries` read.
pub inline fn Tree.prefetch(self, node: u32) {
  @first_children.prefetch(node)
  @first_entries.prefetch(node)
}

pub inline fn Tree.branch_to(self, node: Int) -> Branch {
  proved require @is_whole(), 0 <= node < @node_count()
  claim never panics
  claim @is_branch_to(node, result)

  branch_of(@labels.at(node))
}

// Whether a route ends at a node, or goes on from it to another element.
pub inline fn Tree.ends_run(self, node: Int) -> Bool {
  proved require @is_whole(), 0 <= node < @node_count()
  claim never panics
  claim result == @is_end(node)

  (first, end) = @entries(node)
  if first < end { return true }
  (first_child, child_end) = @children(node)
  for child in reverse first_child..child_end {
    if @branch_to(child).relation != :same { return true }
  }

  false
}

// Looks up a wide node's child, in a time that doesn't depend on how many it has.
pub inline fn Tree.wide_child(self, node: u32, branch: Branch) -> u32? {
  proved require @is_whole(), node < @node_count(), 0 <= branch.name <= 1 << 56
  claim never panics
  claim terminates
  claim if result is some(child) { @is_child(node, child) and @is_branch_to(child, branch) }
  claim if @has_indexed(node) {
    every child: u32 {
      if @is_child(node, child) and @is_branch_to(child, branch) { result == child }
    }
  }

  @look_up(node, branch.label())
}

inline fn Tree.look_up(self, node: u32, label: Int) -> u32? {
  proved require @is_whole(), node < @node_count(), label >= 0
  claim never panics
  claim terminates
  claim if result is some(child) { @is_child(node, child) and @labels.item(child) == label }

  @wide_children.find(child_hash(node, label), child => {
    (first, end) = @first_children.range(node)
    first <= child < end and @labels.at(child) == label
  })
}

// Whether the children of every wide node can be looked up. Loading doesn't spend the time to test
// this, since a forged sheet that lacks it can only lose some of its own matches.
pub spec fn Tree.is_indexed(self) -> Bool {
  opaque

  every node in 0..@node_count() {
    if @has_wide_children(@first_child(node), @first_child(node + 1)) { @has_indexed(u32(node)) }
  }
}

// Each child is in the index, and its relation is between those of the first and the last.
pub spec fn Tree.has_indexed(self, node: u32) -> Bool {
  opaque

  @is_whole()
    and node < @node_count()
    and every child in @first_child(node)..@first_child(node + 1) {
      @look_up(node, @labels.item(child)) is some(found)
        and found == child
        and @is_in_order(node, child)
    }
}

pub spec fn Tree.is_in_order(self, node: Int, child: Int) -> Bool {
  Int(@relation_of(@first_child(node)))
    <= Int(@relation_of(child))
    <= Int(@relation_of(@first_child(node + 1) - 1))
}

pub spec fn Tree.has_entries(self, node: Int) -> Bool {
  @first_entry(node) < @first_entry(node + 1)
}

pub spec fn Tree.is_end(self, node: Int) -> Bool {
  opaque

  claim if result { 0 <= node < @node_count() }

  0 <= node < @node_count()
    and (@has_entries(node)
      or any child in @first_child(node)..@first_child(node + 1) { @relation_of(child) != :same })
}

pub spec fn Tree.first_child(self, node: Int) -> Int { @first_children.item(node) }

pub spec fn Tree.is_child(self, node: Int, child: Int) -> Bool {
  opaque

  claim if result { 0 <= node < child < @node_count() }

  0 <= node < child < @node_count() and @first_child(node) <= child < @first_child(node + 1)
}

pub spec fn Tree.name_of(self, node: Int) -> Int { @labels.item(node) / 4 }

pub spec fn Tree.relation_of(self, node: Int) -> Relation {
  opaque

  match @labels.item(node) % 4 {
    0 => :same
    1 => :parent
    else => :ancestor
  }
}

pub spec fn Tree.is_branch_to(self, node: Int, branch: Branch) -> Bool {
  branch.relation == @relation_of(node) and branch.name == @name_of(node)
}

pub proof fn has_one_parent(tree: Tree, node: Int) {
  require tree.is_whole()
  claim every other: Int, child: Int {
    if tree.is_child(node, child) and tree.is_child(other, child) { other == node }
  }
}

pub proof fn has_its_own_branch(tree: Tree, node: u32, child: u32) {
  require tree.is_child(node, child)
  claim every other: u32 {
    if tree.has_indexed(node)
        and tree.is_child(node, other)
        and tree.relation_of(other) == tree.relation_of(child)
        and tree.name_of(other) == tree.name_of(child) {
      other == child
    }
  }
}
