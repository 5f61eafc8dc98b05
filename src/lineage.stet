// An element and its ancestors, indexed by name: one lookup gives every depth that has a name.

import ./depth_rows
import ./depths
import ./names
import ./room

// The time, and the sizes that the two lists of names had, before an element was entered.
data Level { time: Int, element_names: Size, distinct_names: Size }

pub type Lineage {
  // Counts the elements that have ever been entered.
  pub readonly time: Int,
  levels: List<Level>,
  // The names of each element in turn, outermost first.
  element_names: List<Int>,
  // The same, with only the first appearance of each. The name at index i has row i + 1.
  distinct_names: List<Int>,
  // For every name in the sheet, its row, or 0 if no element has it.
  row_of: List<u32>,
  // A set of depths for each row, of `stride` words. Row 0 is always empty.
  rows: List<u64>,
  stride: u32,
}
  claim @stride > 0 and @levels.size <= 64 * @stride
  // A row has one word, or under four bits for each level, however deep earlier paths were.
  claim @stride == 1 or 64 * @stride < 4 * @levels.size
  claim @rows.size == (@distinct_names.size + 1) * @stride
  claim every depth: Int { not depth_rows.holds(@rows, @stride, 0, depth) }
  claim every i, name in @distinct_names { @row_of.get(name) == i + 1 }
  claim every name, row in @row_of { row == 0 or @distinct_names.get(row - 1) == name }
  claim every name in @element_names { 0 <= name < @row_of.size }
  claim every level in @levels {
    level.time < @time and is_before(level, @level(@levels.size))
  }
  claim every j, level in @levels {
    every i in 0..j { is_before(@levels[i], level) }
  }
  // The sets and the lists agree, and no element lists a name twice.
  claim every depth: Int, name: Int {
    if @has(depth, name) {
      depth < @levels.size
        and @row_of[name] <= @level(depth + 1).distinct_names
        and any i in @level(depth).element_names..@level(depth + 1).element_names {
          @element_names.get(i) == name
        }
    }
  }
  claim every depth in 0..@levels.size {
    every j in @level(depth).element_names..@level(depth + 1).element_names {
      @element_names.get(j) is some(name)
        and @has(depth, name)
        and every i in @level(depth).element_names..j { @element_names[i] != name }
    }
  }

// Whether the element at a depth has a name.
pub spec fn Lineage.has(self, depth: Int, name: Int) -> Bool {
  0 <= name < @row_of.size and depth_rows.holds(@rows, @stride, @row_of[name], depth)
}

// Whether its elements have just these names, apart from the universal one.
pub spec fn Lineage.shows(self, path: [List<u32>]) -> Bool {
  @size() == path.size
    and every depth: Int, name: Int { @has(depth, name) == names.is_at(path, depth, name) }
}

pub spec fn Lineage.name_count(self) -> Int { @row_of.size }

// When the element at a depth was entered.
pub spec fn Lineage.time_at(self, depth: Int) -> Int { @level(depth).time }

// Whether this can be a later state of another: whatever is old enough is as it was then.
pub spec fn Lineage.follows(self, earlier: Lineage) -> Bool {
  @time >= earlier.time and every depth in 0..@size() {
    if @time_at(depth) < earlier.time { depth < earlier.size() and @keeps(earlier, depth) }
  }
}

pub spec fn Lineage.keeps(self, earlier: Lineage, depth: Int) -> Bool {
  @time_at(depth) == earlier.time_at(depth)
    and every name: Int { @has(depth, name) == earlier.has(depth, name) }
}

pub fn Lineage.new(name_count: Size) -> Lineage {
  Lineage {
    time: 0,
    levels: [],
    element_names: [],
    distinct_names: [],
    row_of: List.filled(name_count, 0),
    rows: [0],
    stride: 1,
  }
}

// How many elements have been entered and not left.
pub inline fn Lineage.size(self) -> Size { @levels.size }

// How many distinct names those elements have.
pub inline fn Lineage.distinct_count(self) -> Size { @distinct_names.size }

// How many of the outermost elements have been there since this time.
pub inline fn Lineage.unchanged_since(self, time: Int) -> Size {
  claim result <= @size() and every depth in 0..result { @time_at(depth) < time }

  @levels.partition_point(level => level.time < time)
}

// Adds a child of the current element, with these names and "*".
pub fn Lineage.enter(edit self, its_names: [u32]) {
  proved require @name_count() > names.universal, every name in its_names { name < @name_count() }
  spec depth = (old self).size()
  claim never panics except [room.exhausted]
  claim @size() == depth + 1 and @name_count() == (old self).name_count()
  claim @time_at(depth) == old @time and @time > old @time
  claim every above in 0..depth { @keeps(old self, above) }
  claim every name: Int {
    @has(depth, name) == (name == names.universal or any own in its_names { own == name })
  }

  if depths.words_for(@levels.size + 1) > @stride { @set_stride(room.to_u32(2 * Int(@stride))) }
  @add_level()
  @add_name(names.universal)
  for added in its_names { @add_name(added) }
}

inline fn Lineage.add_level(edit self) {
  proved require @levels.size < 64 * @stride
  claim @levels == old @levels + [(old self).next_level()] and @time == old @time + 1

  @levels.push(@next_level())
  @time = room.add(@time, 1)
}

// Gives the current element a name, unless it has it already.
inline fn Lineage.add_name(edit self, name: Int) {
  proved require @size() > 0, 0 <= name < @name_count()
  claim never panics except [room.exhausted]
  claim @name_count() == (old self).name_count()
  claim every d: Int, n: Int {
    @has(d, n) == ((old self).has(d, n) or (d == @size() - 1 and n == name))
  }

  if @row_of[name] == 0 { @add_row(name) }
  (row, depth) = (@row_of[name], @levels.size - 1)
  if depth_rows.has(@rows, @stride, row, depth) { return }
  depth_rows.add(edit @rows, @stride, row, depth)
  @element_names.push(name)
}

inline fn Lineage.add_row(edit self, name: Int) {
  proved require @row_of.get(name) == 0
  claim never panics except [room.exhausted]
  claim @name_count() == (old self).name_count() and @row_of[name] != 0
  claim every d: Int, n: Int { @has(d, n) == (old self).has(d, n) }

  @distinct_names.push(name)
  @row_of[name] = room.to_u32(@distinct_names.size)
  depth_rows.grow(edit @rows, @stride)
}

// Removes the current element, so that its parent is current.
pub fn Lineage.leave(edit self) {
  proved require @size() > 0
  claim never panics
  claim @size() == (old self).size() - 1 and @name_count() == (old self).name_count()
  claim every depth in 0..@size() { @keeps(old self, depth) }

  // Waiting until the rows are a quarter full saves resizing them at each step near a boundary.
  if @stride > 1 and 4 * (@size() - 1) <= 64 * Int(@stride) { @set_stride(@stride / 2) }
  @remove_level()
}

inline fn Lineage.remove_level(edit self) {
  proved require @size() > 0, @stride == 1 or 64 * @stride < 4 * (@size() - 1)
  claim never panics
  claim @size() == (old self).size() - 1 and @name_count() == (old self).name_count()
  claim every depth in 0..@size() { @keeps(old self, depth) }

  level = @levels.pop() else panic("there's no element to leave")
  depth = @levels.size
  for at in level.element_names..@element_names.size {
    invariant every r: Int, d: Int {
      depth_rows.holds(@rows, @stride, r, d)
        == (depth_rows.holds(old @rows, @stride, r, d)
          and not (d == depth
            and any i in level.element_names..at { @row_of[@element_names[i]] == r }))
    }

    row = @row_of[@element_names[at]]
    depth_rows.remove(edit @rows, @stride, row, depth)
  }

  for at in level.distinct_names..@distinct_names.size {
    invariant every name, row in old @row_of {
      @row_of[name] == if level.distinct_names < row <= at { 0 } else { row }
    }

    @row_of[@distinct_names[at]] = 0
  }

  proof depth_rows.are_apart(@stride, level.distinct_names + 1, @distinct_names.size + 1)
  @element_names.truncate(level.element_names)
  @distinct_names.truncate(level.distinct_names)
  depth_rows.truncate(edit @rows, @stride, level.distinct_names + 1)
  prove every d: Int, n: Int { @has(d, n) == (d < depth and (old self).has(d, n)) }
}

pub inline fn Lineage.has_name(self, name: Int) -> Bool {
  claim result or every depth: Int { not @has(depth, name) }

  @row_of[name] != 0
}

// Each name that's here has its own number, from 1 to `distinct_count`. The others have 0.
pub inline fn Lineage.row(self, name: Int) -> u32 {
  claim result == @row_number(name) and result <= @distinct_count()

  @row_of[name]
}

pub spec fn Lineage.row_number(self, name: Int) -> Int { @row_of.get(name) else 0 }

// Returns the first `words` words of the set of depths that have a name.
pub inline fn Lineage.depths_with(self, name: Int, words: Size) -> [u64] {
  proved require 0 <= name < @name_count(), words == depths.words_for(@size())
  claim never panics
  claim result.size == words
    and every depth: Int { depths.holds(result, depth) == @has(depth, name) }

  depth_rows.set_of(@rows, @stride, @row_of[name], words)
}

// Returns, once each, names that include all those of the elements in a set of depths.
pub inline fn Lineage.names_covering(self, set: [u64]) -> [Int] {
  from self
  proved require every depth: Int {
    if depths.holds(set, depth) { depth < @size() }
  }

  claim never panics
  claim result.all_distinct(name => name) and every name in result { 0 <= name < @name_count() }
  claim every depth: Int, name: Int {
    if depths.holds(set, depth) and @has(depth, name) { result.has(name) }
  }

  deepest = depths.deepest(set) else return []
  after = @levels.get(deepest + 1) else @next_level()
  if depths.is_single(set, deepest) {
    @element_names[@levels[deepest].element_names..after.element_names]
  } else {
    @distinct_names[..after.distinct_names]
  }
}

// Returns names that include all those of the elements at depths start..end. They may repeat.
pub inline fn Lineage.names_between(self, start: Size, end: Size) -> [Int] {
  require start <= end < @size()
  claim never panics
  claim every name in result { 0 <= name < @name_count() }
  claim every depth: Int, name: Int {
    if start <= depth < end and @has(depth, name) { result.has(name) }
  }

  own = @element_names[@levels[start].element_names..@levels[end].element_names]
  distinct = @distinct_names[..@levels[end].distinct_names]
  if own.size < distinct.size { own } else { distinct }
}

inline fn Lineage.next_level(self) -> Level {
  Level { time: @time, element_names: @element_names.size, distinct_names: @distinct_names.size }
}

fn Lineage.set_stride(edit self, stride: u32) {
  proved require @levels.size <= 64 * stride < 4 * @levels.size
  claim never panics
  claim @stride == stride and every d: Int, n: Int { @has(d, n) == (old self).has(d, n) }

  @rows = depth_rows.resized(@rows, @stride, stride, @distinct_names.size + 1)
  @stride = stride
}

spec fn Lineage.level(self, depth: Int) -> Level {
  @levels.get(depth) else Level {
    time: @time,
    element_names: @element_names.size,
    distinct_names: @distinct_names.size,
  }
}

spec fn is_before(a: Level, b: Level) -> Bool {
  a.time <= b.time and a.element_names <= b.element_names and a.distinct_names <= b.distinct_names
}
