// The marks of some elements: the names that their ids, states and attributes have in a sheet.
// Whatever no selector mentions has no name, so nothing that comes after this can be slowed by it.

part proofs/marks

import ./element { Element }
import ./gates { Gates }
import ./names { Names }
import ./sheet { Parts }
import ./uses { Uses }
import ./withheld { Withheld }

// Each mark that's left out is weighed against its element's others, so an element that has more
// than this many keeps them all.
const most_left_out = 64

pub type Marks {
  // The marks of each element in turn, and where each element's start, followed by their total.
  found: List<u32>,
  starts: List<Int>,
  // Whether each of the sheet's names is that of an attribute that has been read. They're all false
  // between elements.
  is_seen: List<Bool>,
  pub readonly lists: ProofOnly<List<List<u32>>>,
}
  claim every is_seen in @is_seen { not is_seen }
  claim @starts.size == @lists.size + 1 and @starts.last() == @found.size
  claim every i, list in @lists {
    0 <= @starts[i] <= @starts[i + 1] <= @found.size and @found[@starts[i]..@starts[i + 1]] == list
  }

pub fn Marks.new(name_count: Size) -> Marks {
  claim result.name_count() == name_count

  Marks { found: [], starts: [0], is_seen: List.filled(name_count, false), lists: proof_only([]) }
}

pub spec fn Marks.name_count(self) -> Int { @is_seen.size }

pub spec fn Marks.are_of(self, elements: [Element], sheet_names: Names, gates: Gates) -> Bool {
  @lists.size == elements.size
    and every i, element in elements { are_enough(@lists[i], element, sheet_names, gates) }
}

// Whether these are an element's marks, apart from any that the gates cut off.
pub spec fn are_enough(found: [u32], element: Element, sheet_names: Names, gates: Gates) -> Bool {
  opaque

  are_among(found, 0, of(element, sheet_names), element, sheet_names, gates)
}

// The same, for those from `start` on and some of the element's.
spec fn are_among(
  found: [u32],
  start: Int,
  own: [u32],
  element: Element,
  sheet_names: Names,
  gates: Gates,
) -> Bool {
  kind_and_classes = sheet_names.of(element.kind, element.classes)
  0 <= start <= found.size
    and (every mark in found[start..] { own.has(mark) })
    and every mark in own {
      found[start..].has(mark) or gates.cut_off(sheet_names, kind_and_classes, mark)
    }
}

// Whether an element has nothing that could be a mark, in any sheet.
pub inline fn are_absent(element: Element) -> Bool {
  claim every sheet_names: Names {
    if result { of(element, sheet_names).is_empty() }
  }

  element.id.is_empty() & element.states.is_empty() & element.attributes.is_empty()
}

// Replaces the marks with those of these elements.
pub fn Marks.read(edit self, sheet_names: Names, gates: Gates, elements: [Element]) {
  proved require sheet_names.is_valid(), @name_count() == sheet_names.count()
  proved require gates.is_whole(sheet_names.count())
  claim never panics
  claim terminates
  claim @name_count() == sheet_names.count()
  claim @are_of(elements, sheet_names, gates)

  @found.clear()
  @starts.clear()
  @starts.push(0)
  @lists = proof_only([])
  for element in elements {
    spec start = @found.size
    if not element.id.is_empty() {
      add(sheet_names.find_mark(names.id_qualifier, element.id), edit @found)
    }

    add_states(element.states, sheet_names, edit @found)
    spec middle = @found
    add_attributes(element, sheet_names, gates, edit @is_seen, edit @found)
    proof join(middle, @found, start, element, sheet_names, gates)
    @starts.push(@found.size)
    @lists = proof_only(@lists + [@found[start..]])
  }
}

// If any of the marks should be withheld, moves them all to `unfiltered`, keeps the others, and
// returns true.
pub inline fn Marks.leave_out(
  edit self,
  edit unfiltered: Marks,
  withheld: Withheld,
  parts: Parts,
) -> Bool {
  proved require identical(parts, withheld.parts)
  claim never panics
  claim @name_count() == (old self).name_count() and @lists.size == old @lists.size
  claim if result { unfiltered.lists == old @lists } else { @lists == old @lists }
  claim every i, kept in @lists { lacks_only_listed(kept, (old @lists)[i], parts.uses) }

  if not @found.any(mark => withheld.leaves_out(parts, mark)) { return false }
  swap(edit @found, edit unfiltered.found)
  swap(edit @starts, edit unfiltered.starts)
  unfiltered.lists = proof_only(@lists)
  @found.clear()
  @starts.clear()
  @starts.push(0)
  @lists = proof_only([])
  for index in 0..unfiltered.starts.size - 1 {
    spec start = @found.size
    add_kept(unfiltered.at(index), withheld, parts, edit @found)
    @starts.push(@found.size)
    @lists = proof_only(@lists + [@found[start..]])
  }

  true
}

inline fn add_kept(own: [u32], withheld: Withheld, parts: Parts, edit found: List<u32>) {
  proved require identical(parts, withheld.parts)
  claim never panics
  claim (old found).is_prefix_of(found)
    and lacks_only_listed(found[old found.size..], own, parts.uses)

  for mark in own {
    if own.size > most_left_out or not withheld.leaves_out(parts, mark) { found.push(mark) }
  }
}

pub spec fn lacks_only_listed(kept: [u32], own: [u32], uses: Uses) -> Bool {
  (every mark in kept { own.has(mark) })
    and every mark in own { kept.has(mark) or uses.has_listed(mark) }
}

// Returns the marks of one of those elements.
pub inline fn Marks.at(self, index: Int) -> [u32] {
  proved require 0 <= index < @lists.size
  claim never panics
  claim result == @lists[index]

  @found[@starts[index]..@starts[index + 1]]
}

inline fn add_states(states: [u8], sheet_names: Names, edit found: List<u32>) {
  proved require sheet_names.is_valid()
  claim never panics
  claim found == old found + of_states(states, sheet_names)

  for state in states.words() {
    invariant found
        + _rest.remaining().flat_map(word => of_text(names.state_qualifier, word, sheet_names))
      == old found + of_states(states, sheet_names)

    add(sheet_names.find_mark(names.state_qualifier, state), edit found)
  }
}

inline fn add_attributes(
  element: Element,
  sheet_names: Names,
  gates: Gates,
  edit is_seen: [Bool],
  edit found: List<u32>,
) {
  spec attributes = element.attributes
  proved require sheet_names.is_valid(), is_seen.size == sheet_names.count()
  proved require gates.is_whole(sheet_names.count()), every seen in is_seen { not seen }
  claim never panics
  claim every seen in is_seen { not seen }
  claim (old found).is_prefix_of(found)
  claim are_among(
    found,
    old found.size,
    of_attributes(attributes, sheet_names),
    element,
    sheet_names,
    gates,
  )

  start = found.size
  for done, (name, value) in element.attributes {
    invariant are_among(
      found,
      start,
      of_attributes(attributes[..done], sheet_names),
      element,
      sheet_names,
      gates,
    )
    invariant every mark, seen in is_seen {
      seen == is_among(attributes[..done], mark, sheet_names)
        and (not seen or any at in start..found.size { found[at] == mark })
    }

    proof one_more(attributes, done, sheet_names)

    // A selector that asks for a value, or for its start, also numbers its attribute.
    attribute = sheet_names.find_mark(names.attribute_qualifier, name) else continue
    if replace(edit is_seen[attribute], true) { continue }
    spec before = found
    add_value(element, sheet_names, gates, attribute, name, value, edit found)
    proof add_up(
      before,
      found,
      start,
      of_attributes(attributes[..done], sheet_names),
      [attribute] + of_value(attribute, name, value, sheet_names),
      element,
      sheet_names,
      gates,
    )
  }

  for at in start..found.size {
    invariant every mark, seen in is_seen {
      not seen or any later in at..found.size { found[later] == mark }
    }

    is_seen[found[at]] = false
  }
}

// Adds the marks of an attribute, of its value, and of the starts that can matter.
inline fn add_value(
  element: Element,
  sheet_names: Names,
  gates: Gates,
  attribute: u32,
  name: [u8],
  value: [u8],
  edit found: List<u32>,
) {
  spec own = [attribute] + of_value(attribute, name, value, sheet_names)
  proved require sheet_names.is_valid(), gates.is_whole(sheet_names.count())
  proved require sheet_names.attribute_of(attribute) == name
  claim never panics
  claim terminates
  claim (old found + [attribute]).is_prefix_of(found)
  claim are_among(found, old found.size, own, element, sheet_names, gates)

  found.push(attribute)
  add(sheet_names.find_mark(name, value), edit found)
  short = gates.cut(sheet_names, element, attribute, value)
  sheet_names.list_prefixes(attribute, name, short, edit found)
  prove found[old found.size..]
    == [attribute]
      + of_text(name, value, sheet_names)
      + sheet_names.prefixes_of(attribute, name, short)
  proof names.ignores_the_rest(sheet_names, attribute, name, short, value)
  proof names.needs_only_the_start(sheet_names, attribute, name, short, value)
}

inline fn add(mark: u32?, edit found: List<u32>) {
  if mark is some(name) { found.push(name) }
}

pub spec fn names_along(path: [Element], sheet_names: Names) -> List<List<u32>> {
  path.map(element => names_of(element, sheet_names))
}

// All of an element's names, apart from the universal one.
pub spec fn names_of(element: Element, sheet_names: Names) -> [u32] {
  of(element, sheet_names) + sheet_names.of(element.kind, element.classes)
}

pub spec fn of(element: Element, sheet_names: Names) -> [u32] {
  opaque

  claim every name in result { names.universal < name and sheet_names.names_a_mark(name) }

  id = if element.id.is_empty() { [] } else { of_text(names.id_qualifier, element.id, sheet_names) }
  id + of_states(element.states, sheet_names) + of_attributes(element.attributes, sheet_names)
}

spec fn of_states(states: [u8], sheet_names: Names) -> [u32] {
  claim every name in result { names.universal < name and sheet_names.names_a_mark(name) }

  states.word_list().flat_map(word => of_text(names.state_qualifier, word, sheet_names))
}

// If a name is given twice, the first counts.
spec fn of_attributes(attributes: [(Text, Text)], sheet_names: Names) -> [u32] {
  opaque

  claim every name in result { names.universal < name and sheet_names.names_a_mark(name) }

  (name, value) = attributes.last() else return []
  earlier = attributes[..attributes.size - 1]
  own = of_text(names.attribute_qualifier, name, sheet_names)
  if own.is_empty() or any pair in earlier { pair.0 == name } {
    of_attributes(earlier, sheet_names)
  } else {
    of_attributes(earlier, sheet_names) + own + of_value(own[0], name, value, sheet_names)
  }
}

spec fn of_value(attribute: u32, name: [u8], value: [u8], sheet_names: Names) -> [u32] {
  of_text(name, value, sheet_names) + sheet_names.prefixes_of(attribute, name, value)
}

spec fn of_text(qualifier: [u8], text: [u8], sheet_names: Names) -> [u32] {
  opaque

  claim every name in result {
    names.universal < name < sheet_names.count() and sheet_names.word_of(name).first() == ' '
  }

  // Code can't hold longer text.
  if not sheet_names.is_valid() or max(qualifier.size, text.size) > 1 << 48 { return [] }
  if sheet_names.find_mark(qualifier, text) is some(name) { [name] } else { [] }
}

// An element has the mark of "[name^=start]" exactly when the start isn't empty and the attribute's
// value begins with it. To miss none, the index only has to find the start itself.
pub proof fn has_prefix(element: Element, name: [u8], start: [u8], mark: u32, sheet_names: Names) {
  require sheet_names.is_prefix(mark, name, start)

  spec should_match = not start.is_empty() and begins(element.attributes, name, start)
  claim if of(element, sheet_names).has(mark) { should_match }
  claim if should_match and is_indexed(mark, name, start, sheet_names) {
    of(element, sheet_names).has(mark)
  }

  is_among_attributes(element.attributes, name, start, mark, sheet_names)
}

// Whether the first attribute with a name has a value that begins with a start.
spec fn begins(attributes: [(Text, Text)], name: [u8], start: [u8]) -> Bool {
  any i, (own, value) in attributes {
    own.bytes == name
      and start.is_prefix_of(value.bytes)
      and every j in 0..i { attributes[j].0.bytes != name }
  }
}

spec fn is_indexed(mark: u32, name: [u8], start: [u8], sheet_names: Names) -> Bool {
  of_text(names.attribute_qualifier, name, sheet_names).first() is some(attribute)
    and sheet_names.prefixes_of(attribute, name, start).has(mark)
}
