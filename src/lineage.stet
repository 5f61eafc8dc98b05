// An element and its ancestors, indexed by name: one lookup gives every depth that has a name.

import ./depths
import ./names

// The time, and the sizes that the two lists of names had, before an element was entered.
data Level { time: Int, element_names: Size, distinct_names: Size }

pub type Lineage {
  // Counts the elements that have ever been entered.
  pub readonly time: Int,
  levels: List<Level>,
  // The names of each element in turn, outermost first.
  element_names: List<Int>,
  // The same, with only the first appearance of each. The name at index i has row i + 1.
  distinct_names: List<Int>,
  // For every name in the sheet, its row, or 0 if no element has it.
  row_of: List<u32>,
  // A set of depths for each row, of `stride` words. Row 0 is always empty.
  rows: List<u64>,
  stride: u32,
}

pub fn Lineage.new(name_count: Int) -> Lineage {
  Lineage {
    time: 0,
    levels: [],
    element_names: [],
    distinct_names: [],
    row_of: List.filled(name_count, 0),
    rows: [0],
    stride: 1,
  }
}

// How many elements have been entered and not left.
pub inline fn Lineage.size(self) -> Size { @levels.size }

// How many distinct names those elements have.
pub inline fn Lineage.distinct_count(self) -> Size { @distinct_names.size }

// How many of the outermost elements have been there since this time.
pub inline fn Lineage.unchanged_since(self, time: Int) -> Size {
  @levels.partition_point(level => level.time < time)
}

// Adds a child of the current element, with no names yet but "*".
pub fn Lineage.enter(edit self) {
  @levels.push(@next_level())
  @time += 1
  if depths.words_for(@levels.size) > @stride { @double_stride() }
  @add_name(names.universal)
}

// Gives the current element a name, unless it has it already.
pub inline fn Lineage.add_name(edit self, name: Int) {
  if @row_of[name] == 0 {
    @distinct_names.push(name)
    @row_of[name] = u32(@distinct_names.size)
    @rows.grow_by(@stride, 0)
  }

  depth = @levels.size - 1
  start = @row_start(name)
  if depths.has(@rows[start..], depth) { return }
  depths.add(edit @rows[start..], depth)
  @element_names.push(name)
}

// Removes the current element, so that its parent is current.
pub fn Lineage.leave(edit self) {
  level = @levels.pop() else panic("there's no element to leave")
  for name in @element_names[level.element_names..] {
    start = @row_start(name)
    depths.remove(edit @rows[start..], @levels.size)
  }

  for name in @distinct_names[level.distinct_names..] { @row_of[name] = 0 }
  @element_names.truncate(level.element_names)
  @distinct_names.truncate(level.distinct_names)
  @rows.truncate((level.distinct_names + 1) * @stride)
}

pub inline fn Lineage.has_name(self, name: Int) -> Bool { @row_of[name] != 0 }

// Each name that's here has its own number, from 1 to `distinct_count`. The others have 0.
pub inline fn Lineage.row(self, name: Int) -> u32 { @row_of[name] }

// Returns the first `words` words of the set of depths that have a name.
pub inline fn Lineage.depths_with(self, name: Int, words: Size) -> [u64] {
  start = @row_start(name)
  @rows[start..start + words]
}

// Returns, once each, names that include all those of the elements in a set of depths.
pub inline fn Lineage.names_covering(self, set: [u64]) -> [Int] {
  from self

  deepest = depths.deepest(set) else return []
  after = @levels.get(deepest + 1) else @next_level()
  if set.sum(word => word.count_ones()) == 1 {
    @element_names[@levels[deepest].element_names..after.element_names]
  } else {
    @distinct_names[..after.distinct_names]
  }
}

// Returns names that include all those of the elements at depths start..end. They may repeat.
pub inline fn Lineage.names_between(self, start: Size, end: Size) -> [Int] {
  require start <= end < @size()

  own = @element_names[@levels[start].element_names..@levels[end].element_names]
  distinct = @distinct_names[..@levels[end].distinct_names]
  if own.size < distinct.size { own } else { distinct }
}

inline fn Lineage.next_level(self) -> Level {
  Level { time: @time, element_names: @element_names.size, distinct_names: @distinct_names.size }
}

inline fn Lineage.row_start(self, name: Int) -> Int { Int(@row_of[name]) * @stride }

fn Lineage.double_stride(edit self) {
  var wider = List<u64>()
  for row in @rows.chunks(@stride) {
    wider.extend(row)
    wider.grow_by(@stride, 0)
  }

  @rows = wider
  @stride *= 2
}
