// The bytes in which a history keeps its elements.
//
// Records lie end to end, and are known by their offsets, which are multiples of 4:
//
//   4 bytes   its parent's record
//   4 bytes   the sizes of its kind and of its classes, in 2 bytes each
//   4 bytes   how many marks it has
//   4 bytes   a hash of its text and marks, and its ancestors'
//   4 bytes   its look, which is unknown until someone asks for it
//   8 bytes   two records that have been entered just after it, or 0 for none
//   the rest  its kind, its classes, and its names, with its marks first and the universal one last

part proofs/records

import ./element { Element }
import ./looks
import ./names
import ./short_text

const parent_at = 0
const kind_size_at = 4
const classes_size_at = 6
const mark_count_at = 8
const hash_at = 12
const look_at = 16
const followers_at = 20
const header_size = 28
const cache_line = 64

pub const alignment = 4

// The first record stands for the outside of the document.
pub const outside = 0

// No record has this offset. One that has it as its parent has no spelling, and is never found
// again.
pub const no_parent = 1

// What tells an element from the other children of its parent.
pub data Spelling { kind: [u8], classes: [u8], marks: [u32] }

pub inline fn Spelling.of(element: Element, marks: [u32] = []) -> Spelling {
  Spelling { kind: element.kind, classes: element.classes, marks }
}

pub inline fn Spelling.empty() -> Spelling { Spelling { kind: [], classes: [], marks: [] } }

// Whether it's short enough for a record.
pub inline fn Spelling.fits(self) -> Bool {
  max(@kind.size, @classes.size) <= u16.max_value() and @marks.size <= u32.max_value()
}

pub inline fn Spelling.hash_below(self, parent_hash: u32) -> u32 {
  claim never panics

  var hash =
    short_text.combine(short_text.hash(@kind) ^ u64(parent_hash), short_text.hash(@classes))
  for mark in @marks { hash = short_text.combine(hash, mark) }
  u32.wrap(hash)
}

// What a record stands for. Its path has the names of each of its ancestors, and then its own.
pub spec data Known {
  parent: Int,
  kind: List<u8>,
  classes: List<u8>,
  mark_count: Int,
  names: List<u32>,
  path: List<List<u32>>,
  look: u32,
}

pub type Records {
  bytes: List<u8>,
  // A name takes 2 bytes, or 4 in a sheet with too many for that.
  pub readonly has_wide_names: Bool,
  pub readonly known: ProofOnly<SpecMap<Int, Known>>,
}
  claim are_stored(@known, @bytes, @has_wide_names) and have_parents(@known) and @known.has(outside)

// Has only the outside.
pub fn Records.new(has_wide_names: Bool) -> Records {
  claim never panics
  claim result.known == nothing_known() and result.has_wide_names == has_wide_names

  var bytes = List<u8>()
  write_header(no_parent, 0, Spelling.empty(), edit bytes)
  Records { bytes, has_wide_names, known: proof_only(nothing_known()) }
}

// In bytes. It's also the offset that the next record will have.
pub inline fn Records.size(self) -> Size { @bytes.size }

// Adds a record, and returns it. Its names mustn't include the universal one.
pub inline fn Records.add(
  edit self,
  parent: u32,
  hash: u32,
  spelling: Spelling,
  its_names: [u32],
  above: ProofOnly<List<List<u32>>>,
) -> Int {
  proved require can_be_stored(its_names, @has_wide_names)
  proved require spelling.fits(), spelling.marks.size <= its_names.size
  proved require parent == no_parent or (@known.get(parent) is some(known) and known.path == above)
  spec added = Known {
    parent,
    kind: spelling.kind,
    classes: spelling.classes,
    mark_count: spelling.marks.size,
    names: its_names,
    path: above + [its_names],
    look: looks.unknown,
  }

  claim never panics
  claim result == (old self).size() and result > 0 and result % alignment == 0
  claim not (old @known).has(result) and @known == (old @known).with_entry(result, added)

  record = @bytes.size
  write_header(parent, hash, spelling, edit @bytes)
  @bytes.extend(spelling.kind)
  @bytes.extend(spelling.classes)
  write_names(its_names, @has_wide_names, edit @bytes)
  proof new_record_is_stored(@known, old @bytes, @bytes, @has_wide_names, added)
  @known = proof_only(@known.with_entry(record, added))
  record
}

// Whether a record has this parent and this spelling.
pub inline fn Records.is_child(self, record: Int, parent: Int, spelling: Spelling) -> Bool {
  claim if @known.get(record) is some(known) and parent != no_parent {
    result == (known.parent == parent and is_spelled(known, spelling))
  }

  proof if @known.has(record) { is_stored(@known, @bytes, @has_wide_names, record) }
  Spelling { kind, classes, marks } = spelling
  header = @bytes[record..record + header_size]
  header.load_le32(parent_at) == parent
    and header.load_le16(kind_size_at) == kind.size
    and header.load_le16(classes_size_at) == classes.size
    and header.load_le32(mark_count_at) == marks.size
    and short_text.is_same(@bytes[record + header_size..][..kind.size], kind)
    and short_text.is_same(@bytes[record + header_size + kind.size..][..classes.size], classes)
    and @has_names_at(record + header_size + kind.size + classes.size, marks)
}

// Replaces `found` with a record's names, apart from the universal one.
pub inline fn Records.list_names(self, record: Int, edit found: List<u32>) {
  proved require @known.get(record) is some(known) and known.path.size > 0
  spec expected = @known[record].names
  claim never panics
  claim terminates
  claim found == expected and @known[record].path.last() == found
  claim can_be_stored(found, @has_wide_names)

  proof is_stored(@known, @bytes, @has_wide_names, record)
  text_size =
    Int(@bytes.load_le16(record + kind_size_at)) + @bytes.load_le16(record + classes_size_at)
  start = record + header_size + text_size
  found.clear()
  for index in 0..@bytes.size {
    invariant found.is_prefix_of(expected) and found.size == index

    name = read_name(@bytes, start, index, @has_wide_names)
    if name == names.universal { break }
    found.push(name)
  }
}

// Takes the names that `list_names` gives, since the marks are the first of those.
pub inline fn Records.spelling_of(self, record: Int, its_names: [u32]) -> Spelling? {
  proved require @known.get(record) is some(known) and known.names == its_names
  claim never panics
  claim if result is some(spelling) {
    @known[record].parent != no_parent
      and is_spelled(@known[record], spelling)
      and spelling.marks.is_prefix_of(its_names)
  }

  if @bytes.load_le32(record + parent_at) == no_parent { return none }
  text = @bytes[record + header_size..]
  kind = text[..@bytes.load_le16(record + kind_size_at)]
  classes = text[kind.size..][..@bytes.load_le16(record + classes_size_at)]
  Spelling { kind, classes, marks: its_names[..@bytes.load_le32(record + mark_count_at)] }
}

pub inline fn Records.hash_of(self, record: Int) -> u32 {
  proof if @known.has(record) { is_stored(@known, @bytes, @has_wide_names, record) }
  @bytes.load_le32(record + hash_at)
}

pub inline fn Records.look(self, record: Int) -> u32 {
  proved require @known.has(record)
  claim never panics
  claim result == @known[record].look

  @bytes.load_le32(record + look_at)
}

pub inline fn Records.set_look(edit self, record: Int, look: u32) {
  proved require @known.has(record)
  claim never panics
  claim @known == (old @known).with_entry(record, Known { ..(old @known)[record], look })

  @bytes.store_le32(record + look_at, look)
  proof look_is_stored(@known, old @bytes, @bytes, @has_wide_names, record, look)
  @known = proof_only(@known.with_entry(record, Known { ..@known[record], look }))
}

// Returns the two records that have been entered just after one, with the newer in the low half.
pub inline fn Records.followers(self, record: Int) -> u64 {
  proved require @known.has(record)
  claim never panics
  claim are_known(result, @known)

  @bytes.load_le64(record + followers_at)
}

// The older of the two is dropped.
pub inline fn Records.add_follower(edit self, record: Int, follower: u32) {
  proved require @known.has(record) and @known.has(follower)
  claim never panics

  proof is_stored(@known, @bytes, @has_wide_names, record)
  followers = with_follower(@followers(record), follower)
  @bytes.store_le64(record + followers_at, followers)
  proof followers_are_stored(@known, old @bytes, @bytes, @has_wide_names, record)
}

// Starts to fetch a record of the usual size from memory.
pub inline fn Records.prefetch(self, record: Int) {
  @bytes.prefetch(record)
  @bytes.prefetch(record + cache_line)
}

inline fn with_follower(followers: u64, record: u32) -> u64 {
  claim u32.wrap(result) == record and result >> 32 == u32.wrap(followers)

  (followers <<% 32) | u64(record)
}

inline fn Records.has_names_at(self, start: Int, wanted: [u32]) -> Bool {
  claim result == every i, name in wanted { name_in(@bytes, start, i, @has_wide_names) == name }

  for i, name in wanted {
    if read_name(@bytes, start, i, @has_wide_names) != name { return false }
  }

  true
}

inline fn write_header(parent: u32, hash: u32, spelling: Spelling, edit bytes: List<u8>) {
  proved require spelling.fits()
  claim never panics
  claim (old bytes).is_prefix_of(bytes) and bytes.size == old bytes.size + header_size
  claim has_new_header(
    bytes,
    old bytes.size,
    parent,
    spelling.kind.size,
    spelling.classes.size,
    spelling.marks.size,
  )

  record = bytes.size
  bytes.grow_by(header_size, 0)
  bytes.store_le32(record + parent_at, parent)
  bytes.store_le16(record + kind_size_at, u16(spelling.kind.size))
  bytes.store_le16(record + classes_size_at, u16(spelling.classes.size))
  bytes.store_le32(record + mark_count_at, u32(spelling.marks.size))
  bytes.store_le32(record + hash_at, hash)
}

// Ends a record. The zeros after its names are the universal one, and then padding.
inline fn write_names(its_names: [u32], is_wide: Bool, edit bytes: List<u8>) {
  proved require can_be_stored(its_names, is_wide)
  claim never panics
  claim (old bytes).is_prefix_of(bytes) and bytes.size % alignment == 0
  claim has_names(bytes, old bytes.size, its_names, is_wide)

  start = bytes.size
  bytes.grow_to(name_at(start, its_names.size + 1, is_wide).round_up(alignment), 0)
  for done, name in its_names {
    invariant every i in 0..done { name_in(bytes, start, i, is_wide) == its_names[i] }

    at = name_at(start, done, is_wide)
    if is_wide { bytes.store_le32(at, name) } else { bytes.store_le16(at, u16(name)) }
  }
}

inline fn read_name(bytes: [u8], start: Int, index: Int, is_wide: Bool) -> u32 {
  claim result == name_in(bytes, start, index, is_wide)

  at = name_at(start, index, is_wide)
  if is_wide { bytes.load_le32(at) } else { u32(bytes.load_le16(at)) }
}

inline fn name_at(start: Int, index: Int, is_wide: Bool) -> Int {
  if is_wide { start + 4 * index } else { start + 2 * index }
}

// Every record is as it was, and any new one has no look yet.
pub spec fn only_adds(before: SpecMap<Int, Known>, after: SpecMap<Int, Known>) -> Bool {
  (every record, known in before { after.get(record) == known })
    and (every record, known in after { before.has(record) or known.look == looks.unknown })
}

pub spec fn can_be_stored(its_names: [u32], is_wide: Bool) -> Bool {
  every name in its_names {
    name != names.universal and (is_wide or name <= u16.max_value())
  }
}

pub spec fn is_spelled(known: Known, spelling: Spelling) -> Bool {
  known.kind == spelling.kind
    and known.classes == spelling.classes
    and marks_of(known) == spelling.marks
}

pub spec fn marks_of(known: Known) -> [u32] { known.names.slice(0, known.mark_count) else [] }

pub spec fn are_known(followers: u64, known: SpecMap<Int, Known>) -> Bool {
  known.has(u32.wrap(followers)) and known.has(Int(followers >> 32))
}
