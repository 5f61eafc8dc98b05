// Why reading an element's attributes one at a time finds just the marks that it has.

part of marks

// Whether a mark is that of one of these attributes.
spec fn is_among(attributes: [(Text, Text)], mark: Int, sheet_names: Names) -> Bool {
  opaque

  any pair in attributes {
    of_text(names.attribute_qualifier, pair.0, sheet_names).first() is some(own) and own == mark
  }
}

proof fn add_up(
  before: [u32],
  after: [u32],
  start: Int,
  earlier: [u32],
  later: [u32],
  element: Element,
  sheet_names: Names,
  gates: Gates,
) {
  require before.is_prefix_of(after), are_among(before, start, earlier, element, sheet_names, gates)
  require are_among(after, before.size, later, element, sheet_names, gates)
  claim are_among(after, start, earlier + later, element, sheet_names, gates)
}

proof fn join(before: [u32], after: [u32], element: Element, sheet_names: Names, gates: Gates) {
  spec id = if element.id.is_empty() {
    []
  } else {
    of_text(names.id_qualifier, element.id, sheet_names)
  }

  spec earlier = id + of_states(element.states, sheet_names)
  spec later = of_attributes(element.attributes, sheet_names)

  require before.is_prefix_of(after), before == earlier
  require are_among(after, before.size, later, element, sheet_names, gates)

  claim are_among(after, 0, of(element, sheet_names), element, sheet_names, gates)
}

// Two attributes have the same mark just when they have the same name.
proof fn one_more(attributes: [(Text, Text)], done: Int, sheet_names: Names) {
  require 0 <= done < attributes.size, sheet_names.is_valid()

  spec name = attributes[done].0
  spec value = attributes[done].1
  spec own = of_text(names.attribute_qualifier, name, sheet_names)
  claim every mark: Int {
    is_among(attributes[..done + 1], mark, sheet_names)
      == (is_among(attributes[..done], mark, sheet_names) or (own.size > 0 and own[0] == mark))
  }

  claim of_attributes(attributes[..done + 1], sheet_names)
    == if own.is_empty() or is_among(attributes[..done], own[0], sheet_names) {
      of_attributes(attributes[..done], sheet_names)
    } else {
      of_attributes(attributes[..done], sheet_names)
        + own
        + of_value(own[0], name, value, sheet_names)
    }
}

proof fn is_among_attributes(
  attributes: [(Text, Text)],
  name: [u8],
  start: [u8],
  mark: u32,
  sheet_names: Names,
) {
  require sheet_names.is_prefix(mark, name, start)
  claim if of_attributes(attributes, sheet_names).has(mark) {
    not start.is_empty() and begins(attributes, name, start)
  }

  claim if is_indexed(mark, name, start, sheet_names) and begins(attributes, name, start) {
    of_attributes(attributes, sheet_names).has(mark)
  }

  (own, value) = attributes.last() else return
  is_among_attributes(attributes[..attributes.size - 1], name, start, mark, sheet_names)
  attribute = of_text(names.attribute_qualifier, own, sheet_names).first() else return
  if start.is_prefix_of(value.bytes) {
    names.ignores_the_rest(sheet_names, attribute, name, start, value)
  }
}

proof fn dividing_loses_none(
  parts: Parts,
  element: Element,
  found: [u32],
  kept: [u32],
  left_out: [LeftOut],
) {
  require are_among(found, 0, of(element, parts.names), element, parts.names, parts.gates)
  require are_parts_of(found, kept, left_out)
  require every other in left_out { parts.uses.has_listed(other.mark) }
  claim are_read(parts, element, kept, left_out)
}
