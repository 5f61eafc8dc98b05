// Saves finding the starts of a value, if many of them begin with one another and none can matter.
//
// A gate is for one attribute, and its guards are some kinds, or some classes. Each use of each of
// the attribute's starts asks for one of them. So the starts can't matter on an element that has
// none.
//
//   attributes    a column with the mark of each gate's attribute
//   first_guards  a column with each gate's first guard, and then the number of guards
//   guards        a column with the name of each

import cursor { Cursor }
import ./column { Column }
import ./column_writer { TooLarge }
import ./history { Element }
import ./names { Names, Numbering, Role }
import ./prefixes { Nest }
import ./tree { Tree, Written }
import ./uses { Listing, Uses }

// A resolver reads every gate for each attribute, and every guard of those that are for it.
const most_gates = 16
const most_guards = 16

pub fn write(
  nests: [Nest],
  numbering: Numbering,
  written: Written,
  listing: Listing,
  edit out: List<u8>,
) fails TooLarge {
  var attributes = List<Int>(), first_guards: List<Int> = [0], guards = List<Int>()
  for nest in nests {
    for role in Role.all {
      if attributes.size == most_gates { break }
      guards.extend(guards_for(nest, role, numbering, written, listing) else continue)
      attributes.push(nest.attribute)
      first_guards.push(guards.size)
    }
  }

  column_writer.write(attributes, edit out)
  column_writer.write(first_guards, edit out)
  column_writer.write(guards, edit out)
}

fn guards_for(
  nest: Nest,
  role: Role,
  numbering: Numbering,
  written: Written,
  listing: Listing,
) -> List<Int>? {
  var guards = List<Int>(), run = List<Int>()
  for mark in nest.marks {
    for end in try listing.uses_of(mark) {
      written.list_run(listing.parents, end, edit run)

      // A run's commonest classes come early, and those are the likeliest to be guards already.
      guards.push_unique(try run.last_where(name => {
        name != names.universal
          and names.is_class(name) == (role == :class)
          and not numbering.is_mark(name / 2)
      }))

      if guards.size > most_guards { return none }
    }
  }

  guards
}

pub type Gates { attributes: Column, first_guards: Column, guards: Column }

// For a sheet that has none.
pub fn Gates.empty() -> Gates {
  Gates { attributes: Column.empty(), first_guards: Column.empty(), guards: Column.empty() }
}

pub fn Gates.read(edit input: Cursor) -> Gates? {
  Gates {
    attributes: try Column.read(edit input),
    first_guards: try Column.read(edit input),
    guards: try Column.read(edit input),
  }
}

// Whether none of an attribute's starts can matter on an element.
pub inline fn Gates.are_shut(self, sheet_names: Names, attribute: u32, element: Element) -> Bool {
  for gate in 0..@attributes.size {
    if @attributes.at(gate) == attribute and @is_shut(sheet_names, gate, element) { return true }
  }

  false
}

fn Gates.is_shut(self, sheet_names: Names, gate: Int, element: Element) -> Bool {
  var its_names = List<u32>()
  sheet_names.list(element.kind, element.classes, edit its_names)
  not its_names.any(name => @has_guard(gate, name))
}

inline fn Gates.has_guard(self, gate: Int, name: Int) -> Bool {
  (first, end) = @first_guards.range(gate)
  for index in first..end {
    if @guards.at(index) == name { return true }
  }

  false
}

// Like the uses, the gates are checked when they're loaded.
pub fn Gates.is_sound(self, sheet_names: Names, selectors: Tree, all: Uses) -> Bool {
  if @attributes.size == 0 { return true }
  if not @first_guards.is_partition(@attributes.size, @guards.size)
      or not @attributes.is_below(sheet_names.count()) {
    return false
  }

  for gate in 0..@attributes.size {
    name = sheet_names.attribute_named(@attributes.at(gate))
    for mark in 0..sheet_names.count() {
      if sheet_names.start_of(u32(mark), name).is_empty() { continue }
      if not @guards_all(sheet_names, selectors, all, gate, u32(mark)) { return false }
    }
  }

  true
}

// Whether each use of a mark asks for one of a gate's guards, which an element can't have as a
// mark.
inline fn Gates.guards_all(
  self,
  sheet_names: Names,
  selectors: Tree,
  all: Uses,
  gate: Int,
  mark: u32,
) -> Bool {
  all.lists(mark) and not all.any_use(mark, end => {
    not all.asks_any(selectors, end, name => @has_guard(gate, name) and sheet_names.is_plain(name))
  })
}
