// Finds the prefixes that a value begins with. A prefix is the mark of a test such as
// "[href^=/a/]", and its start is the text that the test asks for.
//
// The prefixes of each attribute make a tree, with one at each node. A value is compared with a
// node's start, and the offset and the byte at which it parts from that lead to the next node. Each
// node has the middle one of the starts that could get to it. So a lookup takes a step only for
// starts that begin as the value does, and each step rules out at least half of those.
//
//   marks          a column with each node's prefix
//   parents        a column with its parent's prefix, or at the top, the mark of its attribute
//   offsets,       a column each, with where its start parts from its parent's, and its byte there
//   bytes
//   first_shorter  a column with each node's first shorter prefix, and then the number of those
//   shorter        a column with the prefixes that end inside each node's start, shortest first
//   children       a hash index of the nodes, by parent, offset and byte

part proofs/prefixes

import cursor { Cursor }
import ./column { Column }
import ./column_writer { TooLarge }
import ./hash_index { HashIndex }
import ./names { Names }

// The attribute is the mark of its name.
pub data Prefix { attribute: Int, start: [u8], mark: Int } where start.size > 0

// What leads to a node.
data Edge { parent: Int, offset: Int, byte: u8 }

// The prefixes that an edge leads to, in order.
data Subtree { edge: Edge, prefixes: [Prefix] } where prefixes.size > 0

// An attribute whose value could have many prefixes at once, and the size and mark of each start.
pub data Nest { attribute: Int, starts: List<(Int, Int)> }

// A value that can't have more prefixes than this is searched in full, with no gate.
const most_ungated = 4

// No prefix may be given twice.
pub fn write(take given: List<Prefix>, edit out: List<u8>) -> List<Nest> fails TooLarge {
  given.sort_by(prefix => (prefix.attribute, prefix.start))
  var nodes = given
    .chunks_by(prefix => (prefix.attribute, prefix.start[0]))
    .map(run => subtree(run[0].attribute, 0, run))

  var marks = List<Int>(), first_shorter: List<Int> = [0], shorter = List<Int>()
  while marks.size < nodes.size {
    prefixes = nodes[marks.size].prefixes
    middle = prefixes[prefixes.size / 2]
    for run in prefixes.chunks_by(prefix => parting(prefix.start, middle.start)) {
      (offset, byte) = parting(run[0].start, middle.start)
      if byte is not none {
        nodes.push(subtree(middle.mark, offset, run))
      } else if offset < middle.start.size {
        shorter.push(run[0].mark)
      }
    }

    marks.push(middle.mark)
    first_shorter.push(shorter.size)
  }

  edges = nodes.map(node => node.edge)
  column_writer.write(marks, edit out)
  column_writer.write(edges.map(edge => edge.parent), edit out)
  column_writer.write(edges.map(edge => edge.offset), edit out)
  column_writer.write(edges.map(edge => Int(edge.byte)), edit out)
  column_writer.write(first_shorter, edit out)
  column_writer.write(shorter, edit out)
  hash_index.write(List.filled_by(edges.size, node => (edges[node].hash(), node)), edit out)
  given.chunks_by(prefix => prefix.attribute).filter(own => is_nested(own)).map(own => Nest {
    attribute: own[0].attribute,
    starts: own.map(prefix => (prefix.start.size, prefix.mark)),
  })
}

// The prefixes have to be in order.
fn is_nested(prefixes: [Prefix]) -> Bool {
  // The starts that the latest one begins with.
  var open = List<[u8]>()
  for prefix in prefixes {
    while open.last() is some(last) and not prefix.start.starts_with(last) { open.pop() }
    open.push(prefix.start)
    if open.size > most_ungated { return true }
  }

  false
}

fn subtree(parent: Int, offset: Int, prefixes: [Prefix]) -> Subtree {
  Subtree { edge: Edge { parent, offset, byte: prefixes[0].start[offset] }, prefixes }
}

// Returns the offset at which a start parts from another, and its byte there, unless it has ended.
fn parting(start: [u8], other: [u8]) -> (Int, u8?) {
  offset = start.common_prefix(other).size
  (offset, start.get(offset))
}

inline fn Edge.hash(self) -> u64 {
  hash_index.mix((u64.wrap(@parent) <<% 32) ^ (u64.wrap(@offset) <<% 8) ^ u64(@byte))
}

pub type Prefixes {
  marks: Column,
  parents: Column,
  offsets: Column,
  bytes: Column,
  first_shorter: Column,
  shorter: Column,
  children: HashIndex,
}

pub fn Prefixes.read(edit input: Cursor) -> Prefixes? {
  Prefixes {
    marks: try Column.read(edit input),
    parents: try Column.read(edit input),
    offsets: try Column.read(edit input),
    bytes: try Column.read(edit input),
    first_shorter: try Column.read(edit input),
    shorter: try Column.read(edit input),
    children: try HashIndex.read(edit input),
  }
}

// Whether every number in it refers to something that's there.
pub spec fn Prefixes.is_valid(self, name_count: Int) -> Bool {
  opaque

  @is_whole() and @marks.stays_below(name_count) and @shorter.stays_below(name_count)
}

spec fn Prefixes.is_whole(self) -> Bool {
  @marks.size == @parents.size == @offsets.size == @bytes.size
    and @first_shorter.divides(@marks.size, @shorter.size)
    and @children.items.stays_below(@marks.size)
}

pub fn Prefixes.is_sound(self, name_count: Int) -> Bool {
  claim result == @is_valid(name_count)

  @marks.size == @parents.size == @offsets.size == @bytes.size
    and @marks.is_below(name_count)
    and @first_shorter.is_partition(@marks.size, @shorter.size)
    and @shorter.is_below(name_count)
    and @children.items.is_below(@marks.size)
}

// Adds the prefixes that an attribute's value begins with to `found`. It takes the attribute's mark
// and its name. A `simd fn` isn't inlined, which would slow the reading of attributes even in a
// sheet that has no prefixes.
pub simd fn Prefixes.list(
  self,
  sheet_names: Names,
  attribute: u32,
  name: [u8],
  value: [u8],
  edit found: List<u32>,
) {
  proved require sheet_names.is_valid(), @is_valid(sheet_names.count())
  claim never panics
  claim terminates
  claim found == old found + @below(sheet_names, attribute, 0, name, value)

  var parent = attribute, offset = 0
  while offset < value.size {
    invariant found + @below(sheet_names, parent, offset, name, value)
      == old found + @below(sheet_names, attribute, 0, name, value)
    decreases value.size - offset

    node = @child(Edge { parent, offset, byte: value[offset] }) else return
    mark = @marks.at(node)
    start = sheet_names.start_of(mark, name)
    shared = start.common_prefix(value).size

    // Only a forged sheet leads to a start that lacks the edge's byte.
    if shared <= offset { return }
    @list_shorter(sheet_names, node, offset, name, value, edit found)
    if shared == start.size { found.push(mark) }
    (parent, offset) = (mark, shared)
  }
}

inline fn Prefixes.child(self, edge: Edge) -> u32? {
  proved require @is_whole()
  claim never panics
  claim terminates
  claim if result is some(node) { node < @marks.size }

  @children.find(edge.hash(), node => @is_led_to(node, edge))
}

inline fn Prefixes.is_led_to(self, node: u32, edge: Edge) -> Bool {
  @parents.at(node) == edge.parent
    and @offsets.at(node) == edge.offset
    and @bytes.at(node) == edge.byte
}

// Each of a node's shorter prefixes begins with the one before, so none after a mismatch is read.
inline fn Prefixes.list_shorter(
  self,
  sheet_names: Names,
  node: u32,
  offset: Int,
  name: [u8],
  value: [u8],
  edit found: List<u32>,
) {
  proved require sheet_names.is_valid(),
    @is_valid(sheet_names.count()),
    node < @marks.size,
    offset >= 0
  claim never panics
  claim found
    == old found + @shorter_from(sheet_names, node, @first_shorter.item(node), offset, name, value)

  (first, end) = @first_shorter.range(node)
  var previous = offset
  for index in first..end {
    invariant previous >= 0
    invariant found + @shorter_from(sheet_names, node, index, previous, name, value)
      == old found + @shorter_from(sheet_names, node, first, offset, name, value)

    mark = @shorter.at(index)
    start = sheet_names.start_of(mark, name)

    // Only a forged sheet has them out of order.
    if start.size <= previous or not value.starts_with(start) { return }
    found.push(mark)
    previous = start.size
  }
}

// The prefixes that a lookup finds once a value has parted from a parent at an offset.
pub spec fn Prefixes.below(
  self,
  sheet_names: Names,
  parent: u32,
  offset: Int,
  name: [u8],
  value: [u8],
) -> [u32] {
  opaque

  decreases max(value.size - offset, 0)
  claim every mark in result {
    mark < sheet_names.count() and sheet_names.is_start_of(mark, name, value)
  }

  claim every mark in result { sheet_names.start(mark, name).size > offset }

  // Code can't hold a longer value.
  if not @is_valid(sheet_names.count()) or not (0 <= offset < min(value.size, 1 << 48)) {
    return []
  }

  node = @child(Edge { parent, offset, byte: value[offset] }) else return []
  mark = @marks.item(node)
  start = sheet_names.start(mark, name)
  shared = shared_size(start, value)
  if shared <= offset { return [] }
  @shorter_from(sheet_names, node, @first_shorter.item(node), offset, name, value)
    + (if shared == start.size { [mark] } else { [] })
    + @below(sheet_names, mark, shared, name, value)
}

spec fn Prefixes.shorter_from(
  self,
  sheet_names: Names,
  node: u32,
  index: Int,
  previous: Int,
  name: [u8],
  value: [u8],
) -> [u32] {
  opaque

  decreases max(@first_shorter.item(node + 1) - index, 0)
  claim every mark in result {
    mark < sheet_names.count() and sheet_names.is_start_of(mark, name, value)
  }

  claim every mark in result { sheet_names.start(mark, name).size > previous }

  mark = @shorter.item(index)
  size = sheet_names.start(mark, name).size
  if index >= @first_shorter.item(node + 1)
      or mark >= sheet_names.count()
      or size <= previous
      or not sheet_names.is_start_of(mark, name, value) {
    return []
  }

  [mark] + @shorter_from(sheet_names, node, index + 1, size, name, value)
}

spec fn shared_size(a: [u8], b: [u8]) -> Int {
  opaque

  claim 0 <= result <= min(a.size, b.size) and every i in 0..result { a[i] == b[i] }
  claim result == min(a.size, b.size) or a[result] != b[result]

  if a.is_empty() or b.is_empty() or a[0] != b[0] { 0 } else { 1 + shared_size(a[1..], b[1..]) }
}
