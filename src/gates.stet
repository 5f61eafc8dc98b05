// Says how much of a value is worth searching for starts, if many of those begin with one another.
//
// A gate is for one attribute. Its guards are some kinds, or some classes, and each has an
// allowance, which is a number of bytes. Every use of one of the attribute's starts asks for a
// guard whose allowance is at least the start's size, or else the universal name is such a guard.
// So a start can't matter on an element if it's longer than all of its guards' allowances.
//
//   attributes    a column with the mark of each gate's attribute
//   first_guards  a column with each gate's first guard, and then the number of guards
//   guards,       a column each, with every guard's name and allowance
//   allowances

part proofs/gates

import cursor { Cursor }
import ./column { Column }
import ./column_writer { TooLarge }
import ./element { Element }
import ./names { Names, Numbering, Role }
import ./prefixes { Nest }
import ./tree { Tree, Written }
import ./uses { Uses }
import ./uses_writer { Listing }

// A resolver reads every gate for each attribute, and every guard of those that are for it.
const most_gates = 16
const most_guards = 16

pub fn write(
  nests: [Nest],
  numbering: Numbering,
  written: Written,
  listing: Listing,
  edit out: List<u8>,
) fails TooLarge {
  var attributes = List<Int>(), first_guards: List<Int> = [0], guards = List<(Int, Int)>()
  for nest in nests {
    for role in Role.all {
      allowances = allowances_for(nest, role, numbering, written, listing)
      if attributes.size == most_gates or allowances.all((name, _) => name == names.universal) {
        continue
      }

      for name, allowance in allowances { guards.push((name, allowance)) }
      attributes.push(nest.attribute)
      first_guards.push(guards.size)
    }
  }

  column_writer.write(attributes, edit out)
  column_writer.write(first_guards, edit out)
  column_writer.write(guards.map(guard => guard.0), edit out)
  column_writer.write(guards.map(guard => guard.1), edit out)
}

// Returns the allowance of each guard that has a role.
fn allowances_for(
  nest: Nest,
  role: Role,
  numbering: Numbering,
  written: Written,
  listing: Listing,
) -> Map<Int, Int> {
  var allowances = Map<Int, Int>(), run = List<Int>()

  // The longest come first, so it's the shortest that go without if there are too many guards.
  for (size, mark) in reverse nest.starts.sorted() {
    for end in listing.uses_of(mark) else [u32(tree.root)] {
      written.list_run(listing.parents, end, edit run)

      // A run's commonest classes come early, and those are the likeliest to be guards already.
      found = run.last_where(name => {
        names.is_class(name) == (role == :class) and not numbering.is_mark(name / 2)
      })

      guard = if found is some(name) and (allowances.has(name) or allowances.size < most_guards) {
        name
      } else {
        names.universal
      }

      _ = allowances.get_or_insert(guard, size)
    }
  }

  allowances
}

pub type Gates { attributes: Column, first_guards: Column, guards: Column, allowances: Column }

// For a sheet that has none.
pub fn Gates.empty() -> Gates {
  empty = Column.empty()
  Gates { attributes: empty, first_guards: empty, guards: empty, allowances: empty }
}

pub fn Gates.read(edit input: Cursor) -> Gates? {
  Gates {
    attributes: try Column.read(edit input),
    first_guards: try Column.read(edit input),
    guards: try Column.read(edit input),
    allowances: try Column.read(edit input),
  }
}

// Returns as much of an attribute's value as has the starts that can matter on an element.
pub inline fn Gates.cut(
  self,
  sheet_names: Names,
  element: Element,
  attribute: u32,
  value: [u8],
) -> [u8] {
  from value
  spec kind_and_classes = sheet_names.of(element.kind, element.classes)
  proved require sheet_names.is_valid(), @is_whole(sheet_names.count())
  claim never panics
  claim terminates
  claim result.is_prefix_of(value)
  claim result.size == value.size or @stop_at(kind_and_classes, attribute, result.size)

  var size = value.size
  for gate in 0..@attributes.size {
    if @attributes.at(gate) == attribute {
      size = min(size, @allowance_on(sheet_names, gate, element))
    }
  }

  value[..size]
}

// Whether an attribute has a gate none of whose guards among these names allow more than a size.
pub spec fn Gates.stop_at(self, kind_and_classes: [u32], attribute: u32, size: Int) -> Bool {
  any gate in 0..@attributes.size {
    @attributes.item(gate) == attribute and @stops_at(gate, kind_and_classes, size)
  }
}

spec fn Gates.stops_at(self, gate: Int, kind_and_classes: [u32], size: Int) -> Bool {
  @allowance_of(gate, names.universal) <= size
    and every name in kind_and_classes { @allowance_of(gate, name) <= size }
}

// Whether a mark is a start that's cut off on an element whose kind and classes have these names.
pub spec fn Gates.cut_off(self, sheet_names: Names, kind_and_classes: [u32], mark: u32) -> Bool {
  opaque

  any gate in 0..@attributes.size {
    @stops_at(gate, kind_and_classes, @size_of(sheet_names, gate, mark) - 1)
  }
}

// The size of a start of a gate's attribute, or 0 for any other name.
spec fn Gates.size_of(self, sheet_names: Names, gate: Int, mark: u32) -> Int {
  sheet_names.start(mark, sheet_names.attribute_of(@attributes.item(gate))).size
}

fn Gates.allowance_on(self, sheet_names: Names, gate: Int, element: Element) -> u32 {
  proved require sheet_names.is_valid(),
    @is_whole(sheet_names.count()),
    0 <= gate < @attributes.size
  claim never panics
  claim terminates
  claim @stops_at(gate, sheet_names.of(element.kind, element.classes), result)

  var its_names = List<u32>(), most = @allowance(gate, names.universal)
  sheet_names.list(element.kind, element.classes, edit its_names)
  for name in its_names { most = max(most, @allowance(gate, name)) }

  most
}

// Returns 0 for a name that isn't one of the gate's guards.
fn Gates.allowance(self, gate: Int, name: u32) -> u32 {
  proved require @has_guards(), 0 <= gate < @attributes.size
  claim never panics
  claim result == @allowance_of(gate, name)

  (first, end) = @first_guards.range(gate)
  for index in first..end {
    invariant @allowance_among(index, end, name) == @allowance_among(first, end, name)

    if @guards.at(index) == name { return @allowances.at(index) }
  }

  0
}

spec fn Gates.allowance_of(self, gate: Int, name: u32) -> u32 {
  opaque

  @allowance_among(@first_guards.item(gate), @first_guards.item(gate + 1), name)
}

spec fn Gates.allowance_among(self, first: Int, end: Int, name: u32) -> u32 {
  decreases max(end - first, 0)

  if first >= end { return 0 }
  if @guards.item(first) == name {
    @allowances.item(first)
  } else {
    @allowance_among(first + 1, end, name)
  }
}

pub spec fn Gates.is_whole(self, name_count: Int) -> Bool {
  @attributes.size == 0 or (@has_guards() and @attributes.stays_below(name_count))
}

spec fn Gates.has_guards(self) -> Bool {
  @first_guards.divides(@attributes.size, @guards.size) and @allowances.size == @guards.size
}

// Like the uses, the gates are checked when they're loaded.
pub spec fn Gates.are_guarded(self, sheet_names: Names, selectors: Tree, uses: Uses) -> Bool {
  opaque

  every gate in 0..@attributes.size {
    every mark in 0..sheet_names.count() { @is_guarded(sheet_names, selectors, uses, gate, mark) }
  }
}

spec fn Gates.is_guarded(
  self,
  sheet_names: Names,
  selectors: Tree,
  uses: Uses,
  gate: Int,
  name: Int,
) -> Bool {
  opaque

  mark = u32.of(name) else return true
  size = @size_of(sheet_names, gate, mark)
  size <= @allowance_of(gate, names.universal)
    or (uses.has_listed(mark) and every use: u32 {
      if uses.has_use(mark, use) { @has_guard(sheet_names, selectors, uses, gate, use, size) }
    })
}

// Whether a use asks for a kind or a class that has at least this allowance.
spec fn Gates.has_guard(
  self,
  sheet_names: Names,
  selectors: Tree,
  uses: Uses,
  gate: Int,
  use: u32,
  size: Int,
) -> Bool {
  any name: u32 {
    uses.asks(selectors, use, name)
      and @allowance_of(gate, name) >= size
      and not sheet_names.names_a_mark(name)
  }
}

pub fn Gates.is_sound(self, sheet_names: Names, selectors: Tree, uses: Uses) -> Bool {
  proved require sheet_names.is_valid(), uses.word_count() == 0 or uses.is_whole(selectors)
  claim never panics
  claim terminates
  claim result == (@is_whole(sheet_names.count()) and @are_guarded(sheet_names, selectors, uses))

  if @attributes.size == 0 { return true }
  if not @first_guards.is_partition(@attributes.size, @guards.size)
      or @allowances.size != @guards.size
      or not @attributes.is_below(sheet_names.count()) {
    return false
  }

  var run = List<u32>()
  for gate in 0..@attributes.size {
    for mark in 0..sheet_names.count() {
      if not @guards_uses(sheet_names, selectors, uses, gate, u32(mark), edit run) { return false }
    }
  }

  true
}

inline fn Gates.guards_uses(
  self,
  sheet_names: Names,
  selectors: Tree,
  uses: Uses,
  gate: Int,
  mark: u32,
  edit run: List<u32>,
) -> Bool {
  proved require sheet_names.is_valid(), uses.word_count() == 0 or uses.is_whole(selectors)
  proved require @is_whole(sheet_names.count()),
    0 <= gate < @attributes.size,
    mark < sheet_names.count()
  claim never panics
  claim terminates
  claim result == @is_guarded(sheet_names, selectors, uses, gate, mark)

  size = sheet_names.start_of(mark, sheet_names.attribute_named(@attributes.at(gate))).size
  if size == 0 or size <= @allowance(gate, names.universal) { return true }
  if not uses.lists(mark) { return false }
  (first, end) = uses.of(proof_only(selectors), mark)
  for index in first..end {
    invariant every i in first..index {
      @has_guard(sheet_names, selectors, uses, gate, uses.node_of(i), size)
    }

    use = uses.node(index)
    uses.list_run(selectors, use, edit run)
    is_guarded = @allows_any(sheet_names, gate, run, size)
    prove is_guarded == @has_guard(sheet_names, selectors, uses, gate, use, size)
    if not is_guarded { return false }
  }

  true
}

inline fn Gates.allows_any(self, sheet_names: Names, gate: Int, run: [u32], size: Int) -> Bool {
  proved require sheet_names.is_valid(), @has_guards(), 0 <= gate < @attributes.size
  claim never panics
  claim result == any name in run {
    @allowance_of(gate, name) >= size and not sheet_names.names_a_mark(name)
  }

  for name in run {
    if @allowance(gate, name) >= size and not sheet_names.is_mark(name) { return true }
  }

  false
}
