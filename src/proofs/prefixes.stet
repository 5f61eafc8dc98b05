// Why cutting a value short loses only the starts that are longer than what's left.

part of prefixes

// A longer value takes the same edges, for as far as the shorter one goes.
pub proof fn finds_more(
  prefixes: Prefixes,
  sheet_names: Names,
  parent: u32,
  offset: Int,
  name: [u8],
  short: [u8],
  long: [u8],
) {
  require short.is_prefix_of(long)
  decreases max(short.size - offset, 0)
  claim every mark in prefixes.below(sheet_names, parent, offset, name, short) {
    prefixes.below(sheet_names, parent, offset, name, long).has(mark)
  }

  if not prefixes.is_valid(sheet_names.count()) or not (0 <= offset < min(short.size, 1 << 48)) {
    return
  }

  node = prefixes.child(Edge { parent, offset, byte: short[offset] }) else return
  own = prefixes.marks.item(node)
  shared = shared_size(sheet_names.start(own, name), short)
  if shared <= offset { return }
  prove shared == min(shared_size(sheet_names.start(own, name), long), short.size)
  finds_more_shorter(
    prefixes,
    sheet_names,
    node,
    prefixes.first_shorter.item(node),
    offset,
    name,
    short,
    long,
  )
  finds_more(prefixes, sheet_names, own, shared, name, short, long)
}

// The shorter value misses only the starts that are longer than it is.
pub proof fn finds_the_short_ones(
  prefixes: Prefixes,
  sheet_names: Names,
  parent: u32,
  offset: Int,
  name: [u8],
  short: [u8],
  long: [u8],
) {
  require short.is_prefix_of(long)
  decreases max(short.size - offset, 0)
  claim every mark in prefixes.below(sheet_names, parent, offset, name, long) {
    sheet_names.start(mark, name).size > short.size
      or prefixes.below(sheet_names, parent, offset, name, short).has(mark)
  }

  if not prefixes.is_valid(sheet_names.count()) or not (0 <= offset < min(short.size, 1 << 48)) {
    return
  }

  node = prefixes.child(Edge { parent, offset, byte: short[offset] }) else return
  own = prefixes.marks.item(node)
  shared = shared_size(sheet_names.start(own, name), short)
  prove shared == min(shared_size(sheet_names.start(own, name), long), short.size)
  if shared <= offset { return }
  finds_more_shorter(
    prefixes,
    sheet_names,
    node,
    prefixes.first_shorter.item(node),
    offset,
    name,
    short,
    long,
  )
  finds_the_short_ones(prefixes, sheet_names, own, shared, name, short, long)
}

proof fn finds_more_shorter(
  prefixes: Prefixes,
  sheet_names: Names,
  node: u32,
  index: Int,
  previous: Int,
  name: [u8],
  short: [u8],
  long: [u8],
) {
  require short.is_prefix_of(long)
  decreases max(prefixes.first_shorter.item(node + 1) - index, 0)
  claim prefixes.shorter_from(sheet_names, node, index, previous, name, short)
    .is_prefix_of(prefixes.shorter_from(sheet_names, node, index, previous, name, long))
  claim every mark in prefixes.shorter_from(sheet_names, node, index, previous, name, long) {
    sheet_names.start(mark, name).size > short.size
      or prefixes.shorter_from(sheet_names, node, index, previous, name, short).has(mark)
  }

  if index < prefixes.first_shorter.item(node + 1) {
    size = sheet_names.start(prefixes.shorter.item(index), name).size
    finds_more_shorter(prefixes, sheet_names, node, index + 1, size, name, short, long)
  }
}
