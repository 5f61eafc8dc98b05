// Says how much of a value is worth searching for starts, if many of those begin with one another.
//
// A gate is for one attribute. Its guards are some kinds, or some classes, and each has a reach.
// Every use of one of the attribute's starts asks for a guard whose reach is at least the start's
// size, or else the universal name is such a guard. So a start can't matter on an element if it's
// longer than the reach of every guard that the element has.
//
//   attributes    a column with the mark of each gate's attribute
//   first_guards  a column with each gate's first guard, and then the number of guards
//   guards,       a column each, with every guard's name and reach
//   reaches

import cursor { Cursor }
import ./column { Column }
import ./column_writer { TooLarge }
import ./history { Element }
import ./names { Names, Numbering, Role }
import ./prefixes { Nest }
import ./tree { Tree, Written }
import ./uses { Listing, Uses }

// A resolver reads every gate for each attribute, and every guard of those that are for it.
const most_gates = 16
const most_guards = 16

pub fn write(
  nests: [Nest],
  numbering: Numbering,
  written: Written,
  listing: Listing,
  edit out: List<u8>,
) fails TooLarge {
  var attributes = List<Int>(), first_guards: List<Int> = [0], guards = List<(Int, Int)>()
  for nest in nests {
    for role in Role.all {
      reaches = reaches_for(nest, role, numbering, written, listing)
      if attributes.size == most_gates or reaches.all((name, _) => name == names.universal) {
        continue
      }

      for name, reach in reaches { guards.push((name, reach)) }
      attributes.push(nest.attribute)
      first_guards.push(guards.size)
    }
  }

  column_writer.write(attributes, edit out)
  column_writer.write(first_guards, edit out)
  column_writer.write(guards.map(guard => guard.0), edit out)
  column_writer.write(guards.map(guard => guard.1), edit out)
}

// Returns the reach of each guard that has a role.
fn reaches_for(
  nest: Nest,
  role: Role,
  numbering: Numbering,
  written: Written,
  listing: Listing,
) -> Map<Int, Int> {
  var reaches = Map<Int, Int>(), run = List<Int>()

  // The longest come first, so it's the shortest that go without if there are too many guards.
  for (size, mark) in reverse nest.starts.sorted() {
    for end in listing.uses_of(mark) else [u32(tree.root)] {
      written.list_run(listing.parents, end, edit run)

      // A run's commonest classes come early, and those are the likeliest to be guards already.
      found = run.last_where(name => {
        names.is_class(name) == (role == :class) and not numbering.is_mark(name / 2)
      })

      guard = if found is some(name) and (reaches.has(name) or reaches.size < most_guards) {
        name
      } else {
        names.universal
      }

      _ = reaches.get_or_insert(guard, size)
    }
  }

  reaches
}

pub type Gates { attributes: Column, first_guards: Column, guards: Column, reaches: Column }

// For a sheet that has none.
pub fn Gates.empty() -> Gates {
  empty = Column.empty()
  Gates { attributes: empty, first_guards: empty, guards: empty, reaches: empty }
}

pub fn Gates.read(edit input: Cursor) -> Gates? {
  Gates {
    attributes: try Column.read(edit input),
    first_guards: try Column.read(edit input),
    guards: try Column.read(edit input),
    reaches: try Column.read(edit input),
  }
}

// Returns as much of an attribute's value as has the starts that can matter on an element.
pub inline fn Gates.cut(
  self,
  sheet_names: Names,
  element: Element,
  attribute: u32,
  value: [u8],
) -> [u8] {
  from value

  var size = value.size
  for gate in 0..@attributes.size {
    if @attributes.at(gate) == attribute { size = min(size, @reach_on(sheet_names, gate, element)) }
  }

  value[..size]
}

fn Gates.reach_on(self, sheet_names: Names, gate: Int, element: Element) -> u32 {
  var its_names = List<u32>(), most = @reach(gate, names.universal)
  sheet_names.list(element.kind, element.classes, edit its_names)
  for name in its_names { most = max(most, @reach(gate, name)) }
  most
}

// Returns 0 for a name that isn't one of the gate's guards.
fn Gates.reach(self, gate: Int, name: u32) -> u32 {
  (first, end) = @first_guards.range(gate)
  for index in first..end {
    if @guards.at(index) == name { return @reaches.at(index) }
  }

  0
}

// Like the uses, the gates are checked when they're loaded.
pub fn Gates.is_sound(self, sheet_names: Names, selectors: Tree, all: Uses) -> Bool {
  if @attributes.size == 0 { return true }
  if not @first_guards.is_partition(@attributes.size, @guards.size)
      or @reaches.size != @guards.size
      or not @attributes.is_below(sheet_names.count()) {
    return false
  }

  for gate in 0..@attributes.size {
    name = sheet_names.attribute_named(@attributes.at(gate))
    for mark in 0..sheet_names.count() {
      size = sheet_names.start_of(u32(mark), name).size
      if size <= @reach(gate, names.universal) { continue }
      if not @guards_all(sheet_names, selectors, all, gate, u32(mark), size) { return false }
    }
  }

  true
}

// Whether each use of a mark asks for a kind or a class that has at least this reach.
inline fn Gates.guards_all(
  self,
  sheet_names: Names,
  selectors: Tree,
  all: Uses,
  gate: Int,
  mark: u32,
  size: Int,
) -> Bool {
  all.lists(mark) and not all.any_use(mark, end => {
    not all.asks_any(
      selectors,
      end,
      name => @reach(gate, name) >= size and not sheet_names.is_mark(name),
    )
  })
}
