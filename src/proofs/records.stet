// How records lie in their bytes, and why writing to one leaves the others as they were.

part of records

pub spec fn nothing_known() -> SpecMap<Int, Known> {
  SpecMap<Int, Known>().with_entry(outside, Known {
    parent: no_parent,
    kind: [],
    classes: [],
    mark_count: 0,
    names: [],
    path: [],
    look: looks.unknown,
  })
}

// A record's path is its parent's, and then its own names.
spec fn have_parents(stored: SpecMap<Int, Known>) -> Bool {
  not stored.has(no_parent) and every _, known in stored {
    (known.path.is_empty() or known.path.last() == known.names)
      and (known.parent == no_parent
        or (stored.get(known.parent) is some(parent) and known.path == parent.path + [known.names]))
  }
}

// Each record is whole, and none overlaps the next.
spec fn are_stored(stored: SpecMap<Int, Known>, bytes: [u8], is_wide: Bool) -> Bool {
  opaque

  bytes.size % alignment == 0
    and (every record, known in stored { is_whole(known, stored, bytes, record, is_wide) })
    and (every record, known in stored {
      every later, _ in stored { later <= record or end_of(known, record, is_wide) <= later }
    })
}

spec fn is_whole(
  known: Known,
  stored: SpecMap<Int, Known>,
  bytes: [u8],
  record: Int,
  is_wide: Bool,
) -> Bool {
  0 <= record
    and end_of(known, record, is_wide) <= bytes.size
    and is_laid_out(known, bytes, record, is_wide)
    and bytes.load_le32(record + look_at) == known.look
    and are_known(bytes.load_le64(record + followers_at), stored)
}

// The parts of a record that never change. The outside has no names, not even the universal one.
spec fn is_laid_out(known: Known, bytes: [u8], record: Int, is_wide: Bool) -> Bool {
  opaque

  claim if result { has_text(known, bytes, record) }

  has_text(known, bytes, record)
    and (known.path.is_empty() or has_names(bytes, text_end(known, record), known.names, is_wide))
}

spec fn has_text(known: Known, bytes: [u8], record: Int) -> Bool {
  classes_start = record + header_size + known.kind.size
  0 <= record
    and text_end(known, record) <= bytes.size
    and bytes.load_le32(record + parent_at) == known.parent
    and bytes.load_le16(record + kind_size_at) == known.kind.size
    and bytes.load_le16(record + classes_size_at) == known.classes.size
    and bytes.load_le32(record + mark_count_at) == known.mark_count
    and known.mark_count <= known.names.size
    and bytes[record + header_size..classes_start] == known.kind
    and bytes[classes_start..text_end(known, record)] == known.classes
}

spec fn has_new_header(
  bytes: [u8],
  record: Int,
  parent: Int,
  kind_size: Int,
  classes_size: Int,
  mark_count: Int,
) -> Bool {
  0 <= record <= bytes.size - header_size
    and bytes.load_le32(record + parent_at) == parent
    and bytes.load_le16(record + kind_size_at) == kind_size
    and bytes.load_le16(record + classes_size_at) == classes_size
    and bytes.load_le32(record + mark_count_at) == mark_count
    and bytes.load_le32(record + look_at) == looks.unknown
    and bytes.load_le64(record + followers_at) == 0
}

spec fn has_names(bytes: [u8], start: Int, its_names: [u32], is_wide: Bool) -> Bool {
  can_be_stored(its_names, is_wide)
    and 0 <= start
    and names_end(start, its_names.size + 1, is_wide) <= bytes.size
    and name_in(bytes, start, its_names.size, is_wide) == names.universal
    and (every i, name in its_names { name_in(bytes, start, i, is_wide) == name })
}

spec fn name_in(bytes: [u8], start: Int, index: Int, is_wide: Bool) -> Int {
  opaque

  at = names_end(start, index, is_wide)
  if at < 0 or names_end(start, index + 1, is_wide) > bytes.size { return 0 }
  if is_wide { bytes.load_le32(at) } else { bytes.load_le16(at) }
}

spec fn names_end(start: Int, count: Int, is_wide: Bool) -> Int {
  if is_wide { start + 4 * count } else { start + 2 * count }
}

spec fn text_end(known: Known, record: Int) -> Int {
  record + header_size + known.kind.size + known.classes.size
}

spec fn end_of(known: Known, record: Int, is_wide: Bool) -> Int {
  opaque

  claim result >= text_end(known, record)

  names_end(
    text_end(known, record),
    if known.path.is_empty() { 0 } else { known.names.size + 1 },
    is_wide,
  )
}

spec fn agree(a: [u8], b: [u8], start: Int, end: Int) -> Bool {
  0 <= start and end <= min(a.size, b.size) and every i in start..end { a[i] == b[i] }
}

proof fn is_stored(stored: SpecMap<Int, Known>, bytes: [u8], is_wide: Bool, record: Int) {
  require are_stored(stored, bytes, is_wide), stored.has(record)
  claim is_whole(stored[record], stored, bytes, record, is_wide) and bytes.size % alignment == 0
}

proof fn stays_laid_out(known: Known, before: [u8], after: [u8], record: Int, is_wide: Bool) {
  require is_laid_out(known, before, record, is_wide)
  require agree(before, after, record, record + hash_at)
  require agree(before, after, record + header_size, end_of(known, record, is_wide))
  claim is_laid_out(known, after, record, is_wide)
}

// A write to one record's look or followers changes nothing else about any record.
proof fn only_one_changes(
  stored: SpecMap<Int, Known>,
  before: [u8],
  after: [u8],
  is_wide: Bool,
  changed: Int,
  record: Int,
) {
  require are_stored(stored, before, is_wide), stored.has(changed), stored.has(record)
  require agree(before, after, 0, changed + look_at)
  require agree(before, after, changed + header_size, before.size)
  claim is_laid_out(stored[record], after, record, is_wide)
  claim record == changed or is_whole(stored[record], stored, after, record, is_wide)

  stays_laid_out(stored[record], before, after, record, is_wide)
}

proof fn look_is_stored(
  stored: SpecMap<Int, Known>,
  before: [u8],
  after: [u8],
  is_wide: Bool,
  changed: Int,
  look: u32,
) {
  require are_stored(stored, before, is_wide), stored.has(changed), after.size == before.size
  require agree(before, after, 0, changed + look_at)
  require agree(before, after, changed + followers_at, before.size)
  require 0 <= changed <= after.size - header_size, after.load_le32(changed + look_at) == look

  spec now = stored.with_entry(changed, Known { ..stored[changed], look })
  claim are_stored(now, after, is_wide)

  only_one_changes(stored, before, after, is_wide, changed, changed)
  prove end_of(now[changed], changed, is_wide) == end_of(stored[changed], changed, is_wide)
  prove is_whole(now[changed], now, after, changed, is_wide)
  prove every record, known in now { is_whole(known, now, after, record, is_wide) } by {
    only_one_changes(stored, before, after, is_wide, changed, record)
  }
}

proof fn followers_are_stored(
  stored: SpecMap<Int, Known>,
  before: [u8],
  after: [u8],
  is_wide: Bool,
  changed: Int,
) {
  require are_stored(stored, before, is_wide), stored.has(changed), after.size == before.size
  require agree(before, after, 0, changed + followers_at)
  require agree(before, after, changed + header_size, before.size)
  require 0 <= changed <= after.size - header_size,
    are_known(after.load_le64(changed + followers_at), stored)
  claim are_stored(stored, after, is_wide)

  prove every record, known in stored { is_whole(known, stored, after, record, is_wide) } by {
    only_one_changes(stored, before, after, is_wide, changed, record)
  }
}

proof fn new_record_is_stored(
  stored: SpecMap<Int, Known>,
  before: [u8],
  after: [u8],
  is_wide: Bool,
  added: Known,
) {
  require are_stored(stored, before, is_wide), stored.has(outside), added.look == looks.unknown
  require before.is_prefix_of(after), after.size % alignment == 0

  // A proof's lists may be of any size, but a record's offset has to fit in a key.
  require before.size <= Int.max_value()
  require is_laid_out(added, after, before.size, is_wide),
    end_of(added, before.size, is_wide) <= after.size
  require has_new_header(
    after, before.size, added.parent, added.kind.size, added.classes.size, added.mark_count,
  )

  spec now = stored.with_entry(before.size, added)
  claim are_stored(now, after, is_wide) and not stored.has(before.size)

  prove every record, known in stored {
    end_of(known, record, is_wide) <= before.size and is_whole(known, now, after, record, is_wide)
  } by {
    stays_laid_out(known, before, after, record, is_wide)
  }

  prove is_whole(added, now, after, before.size, is_wide)
}
