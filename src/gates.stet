// Says how much of a value is worth searching for starts, if many of those begin with one another.
//
// A gate is for one attribute. Its guards are some kinds, or some classes, and each has a reach.
// Every use of one of the attribute's starts asks for a guard whose reach is at least the start's
// size, or else the universal name is such a guard. So a start can't matter on an element if it's
// longer than the reach of every guard that the element has.
//
//   attributes    a column with the mark of each gate's attribute
//   first_guards  a column with each gate's first guard, and then the number of guards
//   guards,       a column each, with every guard's name and reach
//   reaches

import cursor { Cursor }
import ./column { Column }
import ./column_writer { TooLarge }
import ./history { Element }
import ./names { Names, Numbering, Role }
import ./prefixes { Nest }
import ./tree { Tree, Written }
import ./uses { Listing, Uses }

// A resolver reads every gate for each attribute, and every guard of those that are for it.
const most_gates = 16
const most_guards = 16

pub fn write(
  nests: [Nest],
  numbering: Numbering,
  written: Written,
  listing: Listing,
  edit out: List<u8>,
) fails TooLarge {
  var attributes = List<Int>(), first_guards: List<Int> = [0], guards = List<(Int, Int)>()
  for nest in nests {
    for role in Role.all {
      reaches = reaches_for(nest, role, numbering, written, listing)
      if attributes.size == most_gates or reaches.all((name, _) => name == names.universal) {
        continue
      }

      for name, reach in reaches { guards.push((name, reach)) }
      attributes.push(nest.attribute)
      first_guards.push(guards.size)
    }
  }

  column_writer.write(attributes, edit out)
  column_writer.write(first_guards, edit out)
  column_writer.write(guards.map(guard => guard.0), edit out)
  column_writer.write(guards.map(guard => guard.1), edit out)
}

// Returns the reach of each guard that has a role.
fn reaches_for(
  nest: Nest,
  role: Role,
  numbering: Numbering,
  written: Written,
  listing: Listing,
) -> Map<Int, Int> {
  var reaches = Map<Int, Int>(), run = List<Int>()

  // The longest come first, so it's the shortest that go without if there are too many guards.
  for (size, mark) in reverse nest.starts.sorted() {
    for end in listing.uses_of(mark) else [u32(tree.root)] {
      written.list_run(listing.parents, end, edit run)

      // A run's commonest classes come early, and those are the likeliest to be guards already.
      found = run.last_where(name => {
        names.is_class(name) == (role == :class) and not numbering.is_mark(name / 2)
      })

      guard = if found is some(name) and (reaches.has(name) or reaches.size < most_guards) {
        name
      } else {
        names.universal
      }

      _ = reaches.get_or_insert(guard, size)
    }
  }

  reaches
}

pub type Gates { attributes: Column, first_guards: Column, guards: Column, reaches: Column }

// For a sheet that has none.
pub fn Gates.empty() -> Gates {
  empty = Column.empty()
  Gates { attributes: empty, first_guards: empty, guards: empty, reaches: empty }
}

pub fn Gates.read(edit input: Cursor) -> Gates? {
  Gates {
    attributes: try Column.read(edit input),
    first_guards: try Column.read(edit input),
    guards: try Column.read(edit input),
    reaches: try Column.read(edit input),
  }
}

// Returns as much of an attribute's value as has the starts that can matter on an element.
pub inline fn Gates.cut(
  self,
  sheet_names: Names,
  element: Element,
  attribute: u32,
  value: [u8],
) -> [u8] {
  from value
  spec text = sheet_names.of(element.kind, element.classes)
  proved require sheet_names.is_valid(), @is_whole(sheet_names.count())
  claim never panics
  claim terminates
  claim result.is_prefix_of(value)
  claim result.size == value.size or @stop_at(text, attribute, result.size)

  var size = value.size
  for gate in 0..@attributes.size {
    if @attributes.at(gate) == attribute { size = min(size, @reach_on(sheet_names, gate, element)) }
  }

  value[..size]
}

// Whether an attribute has a gate none of whose guards among these names reach past a size.
pub spec fn Gates.stop_at(self, text: [u32], attribute: u32, size: Int) -> Bool {
  any gate in 0..@attributes.size {
    @attributes.item(gate) == attribute and @stops_at(gate, text, size)
  }
}

spec fn Gates.stops_at(self, gate: Int, text: [u32], size: Int) -> Bool {
  @reach_of(gate, names.universal) <= size and every name in text { @reach_of(gate, name) <= size }
}

// Whether a mark is a start that's cut off on an element whose kind and classes have these names.
pub spec fn Gates.cut_off(self, sheet_names: Names, text: [u32], mark: u32) -> Bool {
  opaque

  any gate in 0..@attributes.size { @stops_at(gate, text, @size_of(sheet_names, gate, mark) - 1) }
}

// The size of a start of a gate's attribute, or 0 for any other name.
spec fn Gates.size_of(self, sheet_names: Names, gate: Int, mark: u32) -> Int {
  sheet_names.start(mark, sheet_names.attribute_of(@attributes.item(gate))).size
}

fn Gates.reach_on(self, sheet_names: Names, gate: Int, element: Element) -> u32 {
  proved require sheet_names.is_valid(),
    @is_whole(sheet_names.count()),
    0 <= gate < @attributes.size
  claim never panics
  claim terminates
  claim @stops_at(gate, sheet_names.of(element.kind, element.classes), result)

  var its_names = List<u32>(), most = @reach(gate, names.universal)
  sheet_names.list(element.kind, element.classes, edit its_names)
  for name in its_names { most = max(most, @reach(gate, name)) }

  most
}

// Returns 0 for a name that isn't one of the gate's guards.
fn Gates.reach(self, gate: Int, name: u32) -> u32 {
  proved require @has_guards(), 0 <= gate < @attributes.size
  claim never panics
  claim result == @reach_of(gate, name)

  (first, end) = @first_guards.range(gate)
  for index in first..end {
    invariant @reach_among(index, end, name) == @reach_among(first, end, name)

    if @guards.at(index) == name { return @reaches.at(index) }
  }

  0
}

spec fn Gates.reach_of(self, gate: Int, name: u32) -> u32 {
  opaque

  @reach_among(@first_guards.item(gate), @first_guards.item(gate + 1), name)
}

spec fn Gates.reach_among(self, first: Int, end: Int, name: u32) -> u32 {
  decreases max(end - first, 0)

  if first >= end { return 0 }
  if @guards.item(first) == name {
    @reaches.item(first)
  } else {
    @reach_among(first + 1, end, name)
  }
}

pub spec fn Gates.is_whole(self, name_count: Int) -> Bool {
  @attributes.size == 0 or (@has_guards() and @attributes.stays_below(name_count))
}

spec fn Gates.has_guards(self) -> Bool {
  @first_guards.divides(@attributes.size, @guards.size) and @reaches.size == @guards.size
}

// Like the uses, the gates are checked when they're loaded.
pub spec fn Gates.are_guarded(self, sheet_names: Names, selectors: Tree, all: Uses) -> Bool {
  opaque

  every gate in 0..@attributes.size {
    every mark in 0..sheet_names.count() { @is_guarded(sheet_names, selectors, all, gate, mark) }
  }
}

spec fn Gates.is_guarded(
  self,
  sheet_names: Names,
  selectors: Tree,
  all: Uses,
  gate: Int,
  name: Int,
) -> Bool {
  opaque

  mark = u32.of(name) else return true
  size = @size_of(sheet_names, gate, mark)
  size <= @reach_of(gate, names.universal)
    or (all.has_listed(mark) and every use: u32 {
      if all.has_use(mark, use) { @has_guard(sheet_names, selectors, all, gate, use, size) }
    })
}

// Whether a use asks for a kind or a class that has at least this reach.
spec fn Gates.has_guard(
  self,
  sheet_names: Names,
  selectors: Tree,
  all: Uses,
  gate: Int,
  use: u32,
  size: Int,
) -> Bool {
  any name: u32 {
    all.asks(selectors, use, name)
      and @reach_of(gate, name) >= size
      and not sheet_names.names_a_mark(name)
  }
}

pub fn Gates.is_sound(self, sheet_names: Names, selectors: Tree, all: Uses) -> Bool {
  proved require sheet_names.is_valid(), all.word_count() == 0 or all.is_whole(selectors)
  claim never panics
  claim terminates
  claim result == (@is_whole(sheet_names.count()) and @are_guarded(sheet_names, selectors, all))

  if @attributes.size == 0 { return true }
  if not @first_guards.is_partition(@attributes.size, @guards.size)
      or @reaches.size != @guards.size
      or not @attributes.is_below(sheet_names.count()) {
    return false
  }

  var run = List<u32>()
  for gate in 0..@attributes.size {
    for mark in 0..sheet_names.count() {
      if not @guards_all(sheet_names, selectors, all, gate, u32(mark), edit run) { return false }
    }
  }

  true
}

inline fn Gates.guards_all(
  self,
  sheet_names: Names,
  selectors: Tree,
  all: Uses,
  gate: Int,
  mark: u32,
  edit run: List<u32>,
) -> Bool {
  proved require sheet_names.is_valid(), all.word_count() == 0 or all.is_whole(selectors)
  proved require @is_whole(sheet_names.count()),
    0 <= gate < @attributes.size,
    mark < sheet_names.count()
  claim never panics
  claim terminates
  claim result == @is_guarded(sheet_names, selectors, all, gate, mark)

  size = sheet_names.start_of(mark, sheet_names.attribute_named(@attributes.at(gate))).size
  if size == 0 or size <= @reach(gate, names.universal) { return true }
  if not all.lists(mark) { return false }
  (first, end) = all.of(proof_only(selectors), mark)
  for index in first..end {
    invariant every i in first..index {
      @has_guard(sheet_names, selectors, all, gate, all.node_of(i), size)
    }

    use = all.node(index)
    all.list_run(selectors, use, edit run)
    is_guarded = @reaches_any(sheet_names, gate, run, size)
    prove all.has_use(mark, use)
    prove is_guarded == @has_guard(sheet_names, selectors, all, gate, use, size)
    if not is_guarded { return false }
  }

  true
}

inline fn Gates.reaches_any(self, sheet_names: Names, gate: Int, run: [u32], size: Int) -> Bool {
  proved require sheet_names.is_valid(), @has_guards(), 0 <= gate < @attributes.size
  claim never panics
  claim result == any name in run {
    @reach_of(gate, name) >= size and not sheet_names.names_a_mark(name)
  }

  for name in run {
    if @reach(gate, name) >= size and not sheet_names.is_mark(name) { return true }
  }

  false
}

// An element fits none of the uses of a start that's cut off, whatever marks it has.
pub proof fn Gates.rule_out(
  self,
  sheet_names: Names,
  selectors: Tree,
  all: Uses,
  marks: [u32],
  text: [u32],
  mark: u32,
) {
  spec is_ruled_out = all.has_listed(mark) and every use: u32 {
    if all.has_use(mark, use) { not all.fits(selectors, use, marks + text) }
  }

  require @are_guarded(sheet_names, selectors, all), @cut_off(sheet_names, text, mark)
  require mark < sheet_names.count(), every name in marks { sheet_names.names_a_mark(name) }

  claim is_ruled_out

  prove every gate in 0..@attributes.size {
    if @stops_at(gate, text, @size_of(sheet_names, gate, mark) - 1) { is_ruled_out }
  } by {
    prove @is_guarded(sheet_names, selectors, all, gate, mark)
    prove every name: u32 {
      if @reach_of(gate, name) >= @size_of(sheet_names, gate, mark)
          and not sheet_names.names_a_mark(name) {
        not names.is_among(marks + text, name)
      }
    }
  }
}
