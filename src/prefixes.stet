// Finds the prefixes that a value begins with. A prefix is the mark of a test such as
// "[href^=/a/]", and its start is the text that the test asks for.
//
// The prefixes of each attribute make a tree, with one at each node. A value is compared with a
// node's start, and the offset and the byte at which it parts from that lead to the next node. Each
// node has the middle one of the starts that could get to it. So a lookup takes a step only for
// starts that begin as the value does, and each step rules out at least half of those.
//
//   marks          a column with each node's prefix
//   parents        a column with its parent's prefix, or at the top, the mark of its attribute
//   offsets,       a column each, with where its start parts from its parent's, and its byte there
//   bytes
//   first_shorter  a column with each node's first shorter prefix, and then the number of those
//   shorter        a column with the prefixes that end inside each node's start, shortest first
//   children       a hash index of the nodes, by parent, offset and byte

import cursor { Cursor }
import ./column { Column }
import ./column_writer { TooLarge }
import ./hash_index { HashIndex }
import ./names { Names }

// The attribute is the mark of its name.
pub data Prefix { attribute: Int, start: [u8], mark: Int } where start.size > 0

// What leads to a node.
data Fork { parent: Int, offset: Int, byte: u8 }

// The prefixes that a fork leads to, in order.
data Subtree { fork: Fork, prefixes: [Prefix] } where prefixes.size > 0

// No prefix may be given twice.
pub fn write(take all: List<Prefix>, edit out: List<u8>) fails TooLarge {
  all.sort_by(prefix => (prefix.attribute, prefix.start))
  var nodes = all
    .chunks_by(prefix => (prefix.attribute, prefix.start[0]))
    .map(run => subtree(run[0].attribute, 0, run))

  var marks = List<Int>(), first_shorter: List<Int> = [0], shorter = List<Int>()
  while marks.size < nodes.size {
    prefixes = nodes[marks.size].prefixes
    middle = prefixes[prefixes.size / 2]
    for run in prefixes.chunks_by(prefix => parting(prefix.start, middle.start)) {
      (offset, byte) = parting(run[0].start, middle.start)
      if byte is not none {
        nodes.push(subtree(middle.mark, offset, run))
      } else if offset < middle.start.size {
        shorter.push(run[0].mark)
      }
    }

    marks.push(middle.mark)
    first_shorter.push(shorter.size)
  }

  forks = nodes.map(node => node.fork)
  column_writer.write(marks, edit out)
  column_writer.write(forks.map(fork => fork.parent), edit out)
  column_writer.write(forks.map(fork => fork.offset), edit out)
  column_writer.write(forks.map(fork => Int(fork.byte)), edit out)
  column_writer.write(first_shorter, edit out)
  column_writer.write(shorter, edit out)
  hash_index.write(List.filled_by(forks.size, node => (forks[node].hash(), node)), edit out)
}

fn subtree(parent: Int, offset: Int, prefixes: [Prefix]) -> Subtree {
  Subtree { fork: Fork { parent, offset, byte: prefixes[0].start[offset] }, prefixes }
}

// Returns the offset at which a start parts from another, and its byte there, unless it has ended.
fn parting(start: [u8], other: [u8]) -> (Int, u8?) {
  offset = start.common_prefix(other).size
  (offset, start.get(offset))
}

inline fn Fork.hash(self) -> u64 {
  hash_index.mix((u64.wrap(@parent) <<% 32) ^ (u64.wrap(@offset) <<% 8) ^ u64(@byte))
}

pub type Prefixes {
  marks: Column,
  parents: Column,
  offsets: Column,
  bytes: Column,
  first_shorter: Column,
  shorter: Column,
  children: HashIndex,
}

pub fn Prefixes.read(edit input: Cursor) -> Prefixes? {
  Prefixes {
    marks: try Column.read(edit input),
    parents: try Column.read(edit input),
    offsets: try Column.read(edit input),
    bytes: try Column.read(edit input),
    first_shorter: try Column.read(edit input),
    shorter: try Column.read(edit input),
    children: try HashIndex.read(edit input),
  }
}

// Whether every number in it refers to something that's there.
pub spec fn Prefixes.is_valid(self, name_count: Int) -> Bool {
  opaque

  @marks.size == @parents.size == @offsets.size == @bytes.size
    and @marks.stays_below(name_count)
    and @first_shorter.divides(@marks.size, @shorter.size)
    and @shorter.stays_below(name_count)
    and @children.items.stays_below(@marks.size)
}

pub fn Prefixes.is_sound(self, name_count: Int) -> Bool {
  claim result == @is_valid(name_count)

  @marks.size == @parents.size == @offsets.size == @bytes.size
    and @marks.is_below(name_count)
    and @first_shorter.is_partition(@marks.size, @shorter.size)
    and @shorter.is_below(name_count)
    and @children.items.is_below(@marks.size)
}

// Adds the prefixes that an attribute's value begins with to `found`. It takes the attribute's mark
// and its name.
pub fn Prefixes.list(
  self,
  sheet_names: Names,
  attribute: u32,
  name: [u8],
  value: [u8],
  edit found: List<u32>,
) {
  proved require sheet_names.is_valid(), @is_valid(sheet_names.count())
  claim never panics
  claim terminates

  var parent = attribute, offset = 0
  while offset < value.size {
    decreases value.size - offset

    node = @child(Fork { parent, offset, byte: value[offset] }) else return
    mark = @marks.at(node)
    start = sheet_names.start_of(mark, name)
    shared = start.common_prefix(value).size

    // Only a forged sheet leads to a start that lacks the fork's byte.
    if shared <= offset { return }
    @list_shorter(sheet_names, node, name, value, edit found)
    if shared == start.size { found.push(mark) }
    (parent, offset) = (mark, shared)
  }
}

inline fn Prefixes.child(self, fork: Fork) -> u32? {
  @children.find(fork.hash(), node => @is_led_to(node, fork))
}

inline fn Prefixes.is_led_to(self, node: u32, fork: Fork) -> Bool {
  @parents.at(node) == fork.parent
    and @offsets.at(node) == fork.offset
    and @bytes.at(node) == fork.byte
}

// Each of a node's shorter prefixes begins with the one before, so none after a mismatch is read.
inline fn Prefixes.list_shorter(
  self,
  sheet_names: Names,
  node: u32,
  name: [u8],
  value: [u8],
  edit found: List<u32>,
) {
  (first, end) = @first_shorter.range(node)
  for index in first..end {
    mark = @shorter.at(index)
    start = sheet_names.start_of(mark, name)
    if start.is_empty() or not value.starts_with(start) { return }
    found.push(mark)
  }
}
