// The marks of some elements: the names that their ids, states and attributes have in a sheet.
// Whatever no selector mentions has no name, so nothing that comes after this can be slowed by it.
//
// Each element's marks are divided into those that go in its record, and those that are left out in
// case they don't matter. withheld.stet keeps track of the second sort.

part proofs/marks

import ./element { Element }
import ./gates { Gates }
import ./names { Names }
import ./sheet { Parts }

// Each mark that's left out is weighed against its element's others, so an element that has more
// than this many keeps them all.
const most_left_out = 64

// A mark that stays out of its element's record for now, and how many kept ones come before it.
pub data LeftOut { mark: u32, place: Size }

// One element's marks. Only the kept ones go in its record.
pub data Divided { kept: [u32] = [], left_out: [LeftOut] = [] }

// Where an element's marks start in each list.
data Start { kept: Size = 0, left_out: Size = 0 }

pub type Marks {
  // The marks of each element in turn, and where each element's start, followed by their totals.
  kept: List<u32> = [],
  left_out: List<LeftOut> = [],
  starts: List<Start> = [Start {}],
  // The marks of the element that's being read, before they're divided.
  found: List<u32> = [],
  // Whether each of the sheet's names is that of an attribute that has been read. They're all false
  // between elements.
  is_seen: List<Bool>,
  pub readonly kept_lists: ProofOnly<List<List<u32>>> = proof_only([]),
  pub readonly left_out_lists: ProofOnly<List<List<LeftOut>>> = proof_only([]),
}
  claim every is_seen in @is_seen { not is_seen }
  claim @starts.size == @kept_lists.size + 1 and @left_out_lists.size == @kept_lists.size
  claim @starts.last() == Start { kept: @kept.size, left_out: @left_out.size }
  claim every i, list in @kept_lists {
    @starts[i].kept <= @starts[i + 1].kept <= @kept.size
      and @kept[@starts[i].kept..@starts[i + 1].kept] == list
  }
  claim every i, list in @left_out_lists {
    @starts[i].left_out <= @starts[i + 1].left_out <= @left_out.size
      and @left_out[@starts[i].left_out..@starts[i + 1].left_out] == list
  }

pub fn Marks.new(name_count: Size) -> Marks {
  claim result.name_count() == name_count

  Marks { is_seen: List.filled(name_count, false) }
}

pub spec fn Marks.name_count(self) -> Int { @is_seen.size }

// Whether these are an element's marks, apart from any that the gates cut off, and only those whose
// uses are listed are left out.
pub spec fn are_read(parts: Parts, element: Element, kept: [u32], left_out: [LeftOut]) -> Bool {
  opaque

  claim if result {
    every mark in kept { names.universal < mark < parts.names.count() }
  }

  own = of(element, parts.names)
  kind_and_classes = parts.names.of(element.kind, element.classes)
  (every mark in kept { own.has(mark) })
    and (every other in left_out { own.has(other.mark) and parts.uses.has_listed(other.mark) })
    and every mark in own {
      kept.has(mark)
        or is_left_out(left_out, mark)
        or parts.gates.cut_off(parts.names, kind_and_classes, mark)
    }
}

pub spec fn is_left_out(left_out: [LeftOut], mark: u32) -> Bool {
  any other in left_out { other.mark == mark }
}

// Whether the marks from `start` on are those in `own`, apart from any that the gates cut off.
spec fn are_among(
  found: [u32],
  start: Int,
  own: [u32],
  element: Element,
  sheet_names: Names,
  gates: Gates,
) -> Bool {
  kind_and_classes = sheet_names.of(element.kind, element.classes)
  0 <= start <= found.size
    and (every mark in found[start..] { own.has(mark) })
    and every mark in own {
      found[start..].has(mark) or gates.cut_off(sheet_names, kind_and_classes, mark)
    }
}

// Whether an element has nothing that could be a mark, in any sheet.
pub inline fn are_absent(element: Element) -> Bool {
  claim every sheet_names: Names {
    if result { of(element, sheet_names).is_empty() }
  }

  element.id.is_empty() & element.states.is_empty() & element.attributes.is_empty()
}

// Replaces the marks with those of these elements. A mark is left out if the sheet lists its uses,
// unless it has ever been put back.
pub fn Marks.read(edit self, parts: Parts, is_put_back: [Bool], elements: [Element]) {
  proved require parts.is_valid(), @name_count() == parts.names.count()
  proved require is_put_back.size == parts.uses.word_count()
  claim never panics
  claim terminates
  claim @name_count() == parts.names.count() and @kept_lists.size == elements.size
  claim every i, element in elements { @has_read(parts, element, i) }

  @clear()
  for done, element in elements {
    invariant @kept_lists.size == done and every i in 0..done { @has_read(parts, elements[i], i) }

    spec start = Start { kept: @kept.size, left_out: @left_out.size }
    if not are_absent(element) {
      list(element, parts.names, parts.gates, edit @is_seen, edit @found)
      divide(@found, parts, is_put_back, edit @kept, edit @left_out)
    }

    @starts.push(Start { kept: @kept.size, left_out: @left_out.size })
    @kept_lists = proof_only(@kept_lists + [@kept[start.kept..]])
    @left_out_lists = proof_only(@left_out_lists + [@left_out[start.left_out..]])
    proof dividing_loses_none(
      parts,
      element,
      if are_absent(element) { [] } else { @found },
      @kept_lists[done],
      @left_out_lists[done],
    )
  }
}

pub spec fn Marks.has_read(self, parts: Parts, element: Element, index: Int) -> Bool {
  @kept_lists.get(index) is some(kept)
    and @left_out_lists.get(index) is some(left_out)
    and are_read(parts, element, kept, left_out)
}

inline fn Marks.clear(edit self) {
  claim @kept_lists.is_empty()

  @kept.clear()
  @left_out.clear()
  @starts.clear()
  @starts.push(Start {})
  (@kept_lists, @left_out_lists) = (proof_only([]), proof_only([]))
}

// Adds each of an element's marks to one list or the other.
inline fn divide(
  found: [u32],
  parts: Parts,
  is_put_back: [Bool],
  edit kept: List<u32>,
  edit left_out: List<LeftOut>,
) {
  proved require is_put_back.size == parts.uses.word_count()
  claim never panics
  claim (old kept).is_prefix_of(kept) and (old left_out).is_prefix_of(left_out)
  claim are_parts_of(found, kept[old kept.size..], left_out[old left_out.size..])
  claim every other in left_out[old left_out.size..] { parts.uses.has_listed(other.mark) }

  start = kept.size
  for mark in found {
    if found.size <= most_left_out and parts.uses.lists(mark) and not is_put_back[mark / 2] {
      left_out.push(LeftOut { mark, place: kept.size - start })
    } else {
      kept.push(mark)
    }
  }
}

spec fn are_parts_of(found: [u32], kept: [u32], left_out: [LeftOut]) -> Bool {
  (every mark in kept { found.has(mark) })
    and (every other in left_out { found.has(other.mark) })
    and every mark in found { kept.has(mark) or is_left_out(left_out, mark) }
}

// Returns the marks of one of the elements that were read.
pub inline fn Marks.at(self, index: Int) -> Divided {
  proved require 0 <= index < @kept_lists.size
  claim never panics
  claim result.kept == @kept_lists[index] and result.left_out == @left_out_lists[index]

  left_out = @left_out[@starts[index].left_out..@starts[index + 1].left_out]
  Divided { kept: @kept_at(index), left_out }
}

pub inline fn Marks.kept_at(self, index: Int) -> [u32] {
  proved require 0 <= index < @kept_lists.size
  claim never panics
  claim result == @kept_lists[index]

  @kept[@starts[index].kept..@starts[index + 1].kept]
}

// Replaces `found` with an element's marks, apart from any that the gates cut off.
inline fn list(
  element: Element,
  sheet_names: Names,
  gates: Gates,
  edit is_seen: [Bool],
  edit found: List<u32>,
) {
  proved require sheet_names.is_valid(), is_seen.size == sheet_names.count()
  proved require gates.is_whole(sheet_names.count()), every seen in is_seen { not seen }
  claim never panics
  claim terminates
  claim every seen in is_seen { not seen }
  claim are_among(found, 0, of(element, sheet_names), element, sheet_names, gates)

  found.clear()
  if not element.id.is_empty() {
    add(sheet_names.find_mark(names.id_qualifier, element.id), edit found)
  }

  add_states(element.states, sheet_names, edit found)
  spec middle = found
  add_attributes(element, sheet_names, gates, edit is_seen, edit found)
  proof join(middle, found, element, sheet_names, gates)
}

inline fn add_states(states: [u8], sheet_names: Names, edit found: List<u32>) {
  proved require sheet_names.is_valid()
  claim never panics
  claim found == old found + of_states(states, sheet_names)

  for state in states.words() {
    invariant found
        + _rest.remaining().flat_map(word => of_text(names.state_qualifier, word, sheet_names))
      == old found + of_states(states, sheet_names)

    add(sheet_names.find_mark(names.state_qualifier, state), edit found)
  }
}

inline fn add_attributes(
  element: Element,
  sheet_names: Names,
  gates: Gates,
  edit is_seen: [Bool],
  edit found: List<u32>,
) {
  spec attributes = element.attributes
  proved require sheet_names.is_valid(), is_seen.size == sheet_names.count()
  proved require gates.is_whole(sheet_names.count()), every seen in is_seen { not seen }
  claim never panics
  claim every seen in is_seen { not seen }
  claim (old found).is_prefix_of(found)
  claim are_among(
    found,
    old found.size,
    of_attributes(attributes, sheet_names),
    element,
    sheet_names,
    gates,
  )

  start = found.size
  for done, (name, value) in element.attributes {
    invariant are_among(
      found,
      start,
      of_attributes(attributes[..done], sheet_names),
      element,
      sheet_names,
      gates,
    )
    invariant every mark, seen in is_seen {
      seen == is_among(attributes[..done], mark, sheet_names)
        and (not seen or any at in start..found.size { found[at] == mark })
    }

    proof one_more(attributes, done, sheet_names)

    // A selector that asks for a value, or for its start, also numbers its attribute.
    attribute = sheet_names.find_mark(names.attribute_qualifier, name) else continue
    if replace(edit is_seen[attribute], true) { continue }
    spec before = found
    add_value(element, sheet_names, gates, attribute, name, value, edit found)
    proof add_up(
      before,
      found,
      start,
      of_attributes(attributes[..done], sheet_names),
      [attribute] + of_value(attribute, name, value, sheet_names),
      element,
      sheet_names,
      gates,
    )
  }

  for at in start..found.size {
    invariant every mark, seen in is_seen {
      not seen or any later in at..found.size { found[later] == mark }
    }

    is_seen[found[at]] = false
  }
}

// Adds the marks of an attribute, of its value, and of the starts that can matter.
inline fn add_value(
  element: Element,
  sheet_names: Names,
  gates: Gates,
  attribute: u32,
  name: [u8],
  value: [u8],
  edit found: List<u32>,
) {
  spec own = [attribute] + of_value(attribute, name, value, sheet_names)
  proved require sheet_names.is_valid(), gates.is_whole(sheet_names.count())
  proved require sheet_names.attribute_of(attribute) == name
  claim never panics
  claim terminates
  claim (old found + [attribute]).is_prefix_of(found)
  claim are_among(found, old found.size, own, element, sheet_names, gates)

  found.push(attribute)
  add(sheet_names.find_mark(name, value), edit found)
  short = gates.cut(sheet_names, element, attribute, value)
  sheet_names.list_prefixes(attribute, name, short, edit found)
  prove found[old found.size..]
    == [attribute]
      + of_text(name, value, sheet_names)
      + sheet_names.prefixes_of(attribute, name, short)
  proof names.ignores_the_rest(sheet_names, attribute, name, short, value)
  proof names.needs_only_the_start(sheet_names, attribute, name, short, value)
}

inline fn add(mark: u32?, edit found: List<u32>) {
  if mark is some(name) { found.push(name) }
}

pub spec fn names_along(path: [Element], sheet_names: Names) -> List<List<u32>> {
  path.map(element => names_of(element, sheet_names))
}

// All of an element's names, apart from the universal one.
pub spec fn names_of(element: Element, sheet_names: Names) -> [u32] {
  of(element, sheet_names) + sheet_names.of(element.kind, element.classes)
}

pub spec fn of(element: Element, sheet_names: Names) -> [u32] {
  opaque

  claim every name in result { names.universal < name and sheet_names.names_a_mark(name) }

  id = if element.id.is_empty() { [] } else { of_text(names.id_qualifier, element.id, sheet_names) }
  id + of_states(element.states, sheet_names) + of_attributes(element.attributes, sheet_names)
}

spec fn of_states(states: [u8], sheet_names: Names) -> [u32] {
  claim every name in result { names.universal < name and sheet_names.names_a_mark(name) }

  states.word_list().flat_map(word => of_text(names.state_qualifier, word, sheet_names))
}

// If a name is given twice, the first counts.
spec fn of_attributes(attributes: [(Text, Text)], sheet_names: Names) -> [u32] {
  opaque

  claim every name in result { names.universal < name and sheet_names.names_a_mark(name) }

  (name, value) = attributes.last() else return []
  earlier = attributes[..attributes.size - 1]
  own = of_text(names.attribute_qualifier, name, sheet_names)
  if own.is_empty() or any pair in earlier { pair.0 == name } {
    of_attributes(earlier, sheet_names)
  } else {
    of_attributes(earlier, sheet_names) + own + of_value(own[0], name, value, sheet_names)
  }
}

spec fn of_value(attribute: u32, name: [u8], value: [u8], sheet_names: Names) -> [u32] {
  of_text(name, value, sheet_names) + sheet_names.prefixes_of(attribute, name, value)
}

spec fn of_text(qualifier: [u8], text: [u8], sheet_names: Names) -> [u32] {
  opaque

  claim every name in result {
    names.universal < name < sheet_names.count() and sheet_names.word_of(name).first() == ' '
  }

  // Code can't hold longer text.
  if not sheet_names.is_valid() or max(qualifier.size, text.size) > 1 << 48 { return [] }
  if sheet_names.find_mark(qualifier, text) is some(name) { [name] } else { [] }
}

// An element has the mark of "[name^=start]" exactly when the start isn't empty and the attribute's
// value begins with it. To miss none, the index only has to find the start itself.
pub proof fn has_prefix(element: Element, name: [u8], start: [u8], mark: u32, sheet_names: Names) {
  require sheet_names.is_prefix(mark, name, start)

  spec should_match = not start.is_empty() and begins(element.attributes, name, start)
  claim if of(element, sheet_names).has(mark) { should_match }
  claim if should_match and is_indexed(mark, name, start, sheet_names) {
    of(element, sheet_names).has(mark)
  }

  is_among_attributes(element.attributes, name, start, mark, sheet_names)
}

// Whether the first attribute with a name has a value that begins with a start.
spec fn begins(attributes: [(Text, Text)], name: [u8], start: [u8]) -> Bool {
  any i, (own, value) in attributes {
    own.bytes == name
      and start.is_prefix_of(value.bytes)
      and every j in 0..i { attributes[j].0.bytes != name }
  }
}

spec fn is_indexed(mark: u32, name: [u8], start: [u8], sheet_names: Names) -> Bool {
  of_text(names.attribute_qualifier, name, sheet_names).first() is some(attribute)
    and sheet_names.prefixes_of(attribute, name, start).has(mark)
}
