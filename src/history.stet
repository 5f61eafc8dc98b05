// The elements that a resolver has entered, now or before. Two elements with the same kind,
// classes, marks and ancestors must look the same, so they share a record, which holds their look.
// The text of an id, a state or an attribute is never kept, so what no selector mentions makes no
// new record.
//
// Records lie end to end, and are known by their offsets, which are multiples of 4:
//
//   4 bytes   its parent's record
//   4 bytes   the sizes of its kind and of its classes, in 2 bytes each
//   4 bytes   how many marks it has
//   4 bytes   a hash of its text and marks, and its ancestors'
//   4 bytes   its look, which is unknown until someone asks for it
//   8 bytes   two records that have been entered just after it, or 0 for none
//   the rest  its kind, its classes, and its names, with its marks first and the universal one last
//
// A record is only used for an element after its parent, its text and its marks have been compared.

part proofs/history

import ./element { Element }
import ./looks
import ./marks { Marks }
import ./names { Names }
import ./short_text
import ./slots { Slots }

const parent_at = 0
const kind_size_at = 4
const classes_size_at = 6
const mark_count_at = 8
const hash_at = 12
const look_at = 16
const followers_at = 20
const header_size = 28
const alignment = 4
const cache_line = 64

// The first record stands for the outside of the document.
const outside = 0

// No record has this offset.
const no_parent = 1

// The records that lie past this can't be found again, and are only of use while they're open.
pub const most_bytes = alignment * slots.item_limit

// The text of an element that's short enough for a record, and how many of its names are marks.
data Spelling { kind: [u8], classes: [u8], mark_count: u32 = 0 }
  where max(kind.size, classes.size) <= u16.max_value()

// An element's hash, and the first record that seems to have it, or else the outside.
data Guess { hash: u32, record: Int }

// A mark for the open element at a depth, and how many of that element's marks come before it.
pub data Added { depth: Size, place: Size, mark: u32 }

// What a record stands for. Its path has the names of each of its ancestors, and then its own.
pub spec data Known {
  parent: Int,
  kind: List<u8>,
  classes: List<u8>,
  mark_count: Int,
  names: List<u32>,
  path: List<List<u32>>,
  look: u32,
}

pub type History {
  records: List<u8>,
  slots: Slots,
  // The record of the current element, and those of its ancestors, starting with the outside.
  pub readonly current: Int,
  above: List<Int>,
  // The record that was entered last, whether or not it's still open.
  latest: Int,
  // One for each element of the path that's being entered.
  guesses: List<Guess>,
  // A name takes 2 bytes, or 4 in a sheet with too many for that.
  pub readonly has_wide_names: Bool,
  pub readonly known: ProofOnly<SpecMap<Int, Known>>,
  // The names of each open element, outermost first.
  pub readonly path: ProofOnly<List<List<u32>>>,
}
  claim are_stored(@known, @records, @has_wide_names) and have_parents(@known)
  claim @stands_for(outside, []) and @known.has(@latest)
  claim @stands_for(@current, @path) and @above.size == @path.size
  claim every depth, record in @above {
    depth <= @path.size and @stands_for(record, @path[..depth])
  }
  claim every item in @slots.items { @known.has(alignment * item) }

pub spec fn History.stands_for(self, record: Int, path: [List<u32>]) -> Bool {
  @known.get(record) is some(known) and known.path == path
}

// Whether each record that can be found again has its marks, and then the names that its text calls
// for.
pub spec fn History.is_named_by(self, sheet_names: Names) -> Bool {
  every _, known in @known {
    (known.parent == no_parent
        or known.names == marks_of(known) + sheet_names.of(known.kind, known.classes))
      and every name in known.names { name < sheet_names.count() }
  }
}

pub spec fn History.fits(self, sheet_names: Names) -> Bool {
  @is_named_by(sheet_names) and @has_wide_names == (sheet_names.count() > u16.max_value())
}

pub fn History.new(name_count: Int) -> History {
  claim never panics
  claim result.path.is_empty() and result.has_wide_names == (name_count > u16.max_value())
  claim every _, known in result.known { known.look == looks.unknown }
  claim every sheet_names: Names { result.is_named_by(sheet_names) }

  History {
    records: only_outside(),
    slots: Slots.new(),
    current: outside,
    above: [],
    latest: outside,
    guesses: [],
    has_wide_names: name_count > u16.max_value(),
    known: proof_only(nothing_known()),
    path: proof_only([]),
  }
}

pub fn History.bytes_used(self) -> Int { @records.size + @slots.bytes_used() }

// How many elements have been entered and not left.
pub inline fn History.depth(self) -> Size { @above.size }

// Returns the record of one of those elements. It stands for the whole path down to there.
pub inline fn History.record_at(self, depth: Int) -> Int {
  require 0 <= depth < @depth()
  claim @stands_for(result, @path[..depth + 1])

  if depth + 1 == @above.size { @current } else { @above[depth + 1] }
}

pub inline fn History.look(self) -> u32 {
  claim never panics
  claim result == @known[@current].look

  @records.load_le32(@current + look_at)
}

pub fn History.set_look(edit self, look: u32) {
  claim never panics
  claim @known == (old @known).with_entry(@current, Known { ..(old @known)[@current], look })
  claim every sheet_names: Names {
    if (old self).is_named_by(sheet_names) { @is_named_by(sheet_names) }
  }

  @records.store_le32(@current + look_at, look)
  proof look_is_stored(@known, old @records, @records, @has_wide_names, @current, look)
  @known = proof_only(@known.with_entry(@current, Known { ..@known[@current], look }))
}

pub inline fn History.leave(edit self) {
  claim old @path.size > 0 and @path == (old @path)[..old @path.size - 1]

  @current = @above.pop() else panic("there's no element to leave")
  @path = proof_only(@path[..@above.size])
}

fn History.leave_all(edit self) {
  claim @path.is_empty()

  @above.clear()
  @current = outside
  @path = proof_only([])
}

// Enters an element if it has a record, and returns whether it had.
pub inline fn History.enter_known(edit self, element: Element, its_marks: [u32]) -> Bool {
  claim never panics
  claim terminates
  claim if result { @has_entered(element, its_marks, old @path) } else { @path == old @path }

  proof is_stored(@known, @records, @has_wide_names, @latest)

  // A document is usually walked in the same order as last time, and a right guess saves a hash and
  // a cache miss. There are two, since the end of a row leads both to another row and onward.
  var followers = @records.load_le64(@latest + followers_at)
  while followers != 0 {
    invariant are_known(followers, @known)

    guess = u32.wrap(followers)
    if @is_child(guess, element, its_marks) {
      @enter(guess)
      return true
    }

    followers >>= 32
  }

  hash = hash_below(@hash_of(@current), element, its_marks)
  record = @find_child(hash, element, its_marks) else return false
  @add_follower(record)
  @enter(record)
  true
}

// Starts again from the outside, and enters the elements of a path for as long as they have
// records. As early as it can, it passes `prepare` what's probably the last element's look. A
// path that has no marks may be given none.
pub inline fn History.enter_known_path(
  edit self,
  path: [Element],
  path_marks: read Marks?,
  prepare: fn(u32),
) {
  proved require if path_marks is some(all) { all.lists.size == path.size }
  claim never panics
  claim @depth() <= path.size and every sheet_names: Names {
    if @is_named_by(sheet_names) { are_named(@path, path, path_marks, sheet_names) }
  }

  @guess_path(path, path_marks)
  if @guesses.last() is some(last) {
    proof is_stored(@known, @records, @has_wide_names, last.record)
    prepare(@records.load_le32(last.record + look_at))
  }

  @leave_all()
  for depth, element in path {
    invariant @path.size == depth
    invariant every sheet_names: Names {
      if @is_named_by(sheet_names) { are_named(@path, path, path_marks, sheet_names) }
    }

    (guess, its_marks) = (@guesses[depth], marks_at(path_marks, depth))
    if @is_child(guess.record, element, its_marks) {
      @enter(guess.record)
    } else {
      @enter(@find_child(guess.hash, element, its_marks) else return)
    }
  }
}

// Enters an element that has no record yet. Its names start with its marks, and mustn't include the
// universal one.
pub fn History.enter_new(edit self, element: Element, its_names: [u32], mark_count: Size = 0) {
  proved require can_be_stored(its_names, @has_wide_names), mark_count <= its_names.size
  claim never panics
  claim @path == old @path + [its_names] and only_adds(old @known, @known)
  claim every sheet_names: Names {
    if (old self).is_named_by(sheet_names)
        and its_names == its_names[..mark_count] + sheet_names.of(element.kind, element.classes)
        and every name in its_names { name < sheet_names.count() } {
      @is_named_by(sheet_names)
    }
  }

  (kind, classes) = (element.kind, element.classes)
  fits = max(kind.size, classes.size) <= u16.max_value() and mark_count <= u32.max_value()
  @add(if fits { Spelling { kind, classes, mark_count: u32(mark_count) } } else { none }, its_names)
}

// Gives the open elements more marks. From the first that gets any, they're left and entered again.
pub fn History.add_marks(edit self, all: [Added], sheet_names: ProofOnly<Names>) {
  proved require @fits(sheet_names),
    every added in all {
      added.depth < @depth() and names.universal < added.mark < sheet_names.count()
    }

  proved require every j in 0..all.size {
    every i in 0..j { all[i].depth <= all[j].depth }
  }

  claim never panics
  claim terminates
  claim @fits(sheet_names) and only_adds(old @known, @known)
  claim @path.size == old @path.size and has_added(old @path, @path, all, @path.size)

  first = all.first()?.depth else return
  open = List.filled_by(@depth() - first, i => @record_at(first + i))
  prove every i, record in open { (old self).stands_for(record, (old @path)[..first + i + 1]) }
  while @depth() > first {
    invariant first <= @path.size and @path.is_prefix_of(old @path)

    @leave()
  }

  var end = 0
  for i, record in open {
    invariant @fits(sheet_names) and only_adds(old @known, @known)
    invariant @path.size == first + i and has_added(old @path, @path, all, first + i)
    invariant 0 <= end <= all.size
      and every k, added in all { (k < end) == (added.depth < first + i) }

    start = end
    while end < all.size and all[end].depth == first + i {
      invariant start <= end <= all.size and every k in start..end { all[k].depth == first + i }

      end += 1
    }

    prove every name: u32 {
      is_added(all, first + i, name) == any added in all[start..end] { added.mark == name }
    }

    prove @known[record].names == (old @path)[first + i]
    @enter_again(record, all[start..end], sheet_names)
  }
}

// Enters an element that has a record's text and names, and some more marks.
fn History.enter_again(edit self, record: Int, all: [Added], sheet_names: ProofOnly<Names>) {
  spec known = (old @known)[record]
  proved require @known.get(record) is some(found) and found.path.size > 0
  proved require @fits(sheet_names),
    every added in all { names.universal < added.mark < sheet_names.count() }
  claim never panics
  claim terminates
  claim @fits(sheet_names) and only_adds(old @known, @known)
  claim @path.size == old @path.size + 1 and (old @path).is_prefix_of(@path)
  claim every name: u32 {
    @path[old @path.size].has(name)
      == (known.names.has(name) or any added in all { added.mark == name })
  }

  var before = List<u32>()
  proof is_stored(@known, @records, @has_wide_names, record)
  read_names(@records, record, @has_wide_names, proof_only(known), edit before)
  text = spelling_of(@records, record, @has_wide_names, proof_only(known))
  count = text?.mark_count else 0
  (kind, classes) = (copy (text?.kind else []), copy (text?.classes else []))
  its_marks = with_added(before[..count], all)
  its_names = its_marks + before[count..]
  prove before == before[..count] + before[count..]
  prove every name: u32 {
    its_names.has(name) == (before.has(name) or any added in all { added.mark == name })
  }

  prove every name in its_names { names.universal < name < sheet_names.count() }
  if text is not none and kind.utf8() is some(own_kind) and classes.utf8() is some(own_classes) {
    element = Element { kind: own_kind, classes: own_classes }
    prove before[count..] == sheet_names.of(element.kind, element.classes)
    if not @enter_known(element, its_marks) { @enter_new(element, its_names, its_marks.size) }
    prove @path == old @path + [its_names]
  } else {
    @add(none, its_names)
  }
}

// Each goes where it would have been if it had never been left out, so the record is found again.
fn with_added(own: [u32], all: [Added]) -> List<u32> {
  claim never panics
  claim every name: u32 {
    result.has(name) == (own.has(name) or any added in all { added.mark == name })
  }

  var found = copy own
  for added in reverse all {
    if not found.has(added.mark) { found.insert(min(added.place, found.size), added.mark) }
  }

  found
}

// Replaces `found` with a record's names, apart from the universal one.
pub inline fn History.list_names(self, record: Int, edit found: List<u32>) {
  proved require @known.get(record) is some(known) and known.path.size > 0
  claim never panics
  claim @known[record].path.last() == found

  read_names(@records, record, @has_wide_names, proof_only(@known[record]), edit found)
}

// Forgets every look, and every element that isn't open.
pub fn History.forget_closed(edit self) {
  claim never panics
  claim @path == old @path
  claim every _, known in @known { known.look == looks.unknown }
  claim every sheet_names: Names {
    if (old self).is_named_by(sheet_names) { @is_named_by(sheet_names) }
  }

  open = List.filled_by(@depth(), depth => @record_at(depth))
  prove every depth, record in open { (old self).stands_for(record, (old @path)[..depth + 1]) }
  @leave_all()
  before = replace(edit @records, only_outside())
  @slots = Slots.new()
  @latest = outside
  @known = proof_only(nothing_known())
  var its_names = List<u32>()
  for depth, record in open {
    invariant @path == (old @path)[..depth]
    invariant every _, known in @known { known.look == looks.unknown }
    invariant every sheet_names: Names {
      if (old self).is_named_by(sheet_names) { @is_named_by(sheet_names) }
    }

    proof is_stored(old @known, before, @has_wide_names, record)
    spec known = (old @known)[record]
    prove known.names == (old @path)[depth]
    read_names(before, record, @has_wide_names, proof_only(known), edit its_names)
    @add(spelling_of(before, record, @has_wide_names, proof_only(known)), its_names)
  }
}

// Most of a path's time would go on waiting for memory: for each element's text, then for its slot
// and then for its record. So each of those is requested for the whole path before any is needed.
inline fn History.guess_path(edit self, path: [Element], path_marks: read Marks?) {
  proved require if path_marks is some(all) { all.lists.size == path.size }
  claim never panics
  claim @guesses.size == path.size and every guess in @guesses { @known.has(guess.record) }

  for element in path {
    element.kind.bytes.prefetch(0)
    element.classes.bytes.prefetch(0)
  }

  @guesses.clear()
  var hash = @hash_of(outside)
  for depth, element in path {
    hash = hash_below(hash, element, marks_at(path_marks, depth))
    @slots.prefetch(hash)
    @guesses.push(Guess { hash, record: outside })
  }

  for edit guess in @guesses {
    guess.record = alignment * (@slots.find(guess.hash, _ => true) else break)
    @records.prefetch(guess.record)
    @records.prefetch(guess.record + cache_line)
  }
}

inline fn marks_at(path_marks: read Marks?, depth: Int) -> [u32] {
  if path_marks is some(all) { all.at(depth) } else { [] }
}

inline fn History.find_child(self, hash: u32, element: Element, its_marks: [u32]) -> Int? {
  claim never panics
  claim terminates
  claim if result is some(record) {
    record < most_bytes and @has_child(record, element, its_marks)
  }

  alignment * try @slots.find(hash, item => @is_child(alignment * item, element, its_marks))
}

// Adds a record and enters it. One that's given no text is never found again.
fn History.add(edit self, text: Spelling?, its_names: [u32]) {
  proved require can_be_stored(its_names, @has_wide_names)
  proved require if text is some(given) { given.mark_count <= its_names.size }
  claim never panics
  claim @path == old @path + [its_names] and only_adds(old @known, @known)
  claim every record, known in @known {
    (old @known).has(record)
      or (known.names == its_names
        and (known.parent == no_parent or (text is some(given) and is_spelled(known, given))))
  }

  record = @records.size
  if text is some(spelling) and record < most_bytes {
    proof is_stored(@known, @records, @has_wide_names, @current)
    its_marks = its_names[..spelling.mark_count]
    hash = hash_of_text(@hash_of(@current), spelling.kind, spelling.classes, its_marks)
    @append(u32(@current), hash, spelling, its_names)
    prove every item in @slots.items {
      0 <= item and alignment * item + header_size <= @records.size
    } by {
      is_stored(@known, @records, @has_wide_names, alignment * item)
    }

    @slots.add(hash, record / alignment, item => @records.load_le32(alignment * item + hash_at))
    @add_follower(record)
  } else {
    @append(no_parent, 0, Spelling { kind: [], classes: [] }, its_names)
  }

  @enter(record)
}

inline fn History.append(edit self, parent: u32, hash: u32, text: Spelling, its_names: [u32]) {
  proved require can_be_stored(its_names, @has_wide_names),
    text.mark_count <= its_names.size,
    parent == no_parent or parent == @current
  spec record = old @records.size
  spec added = Known {
    parent,
    kind: text.kind,
    classes: text.classes,
    mark_count: text.mark_count,
    names: its_names,
    path: old @path + [its_names],
    look: looks.unknown,
  }

  claim never panics
  claim record > 0 and record % alignment == 0 and not (old @known).has(record)
  claim @known == (old @known).with_entry(record, added)

  write_header(parent, hash, text, edit @records)
  @records.extend(text.kind)
  @records.extend(text.classes)
  write_names(its_names, @has_wide_names, edit @records)
  proof new_record_is_stored(@known, old @records, @records, @has_wide_names, added)
  @known = proof_only(@known.with_entry(record, added))
}

inline fn History.enter(edit self, record: Int) {
  proved require @known.get(record) is some(known) and known.path == @path + [known.names]
  claim @current == record and @path == @known[record].path

  @above.push(@current)
  @current = record
  @latest = record
  @path = proof_only(@known[record].path)
}

// The older of the two is dropped.
inline fn History.add_follower(edit self, record: Int) {
  proved require @known.has(record) and record < most_bytes
  claim never panics

  proof is_stored(@known, @records, @has_wide_names, record)
  proof is_stored(@known, @records, @has_wide_names, @latest)
  at = @latest + followers_at
  followers = with_follower(@records.load_le64(at), u32(record))
  @records.store_le64(at, followers)
  proof followers_are_stored(@known, old @records, @records, @has_wide_names, @latest)
}

inline fn with_follower(followers: u64, record: u32) -> u64 {
  claim u32.wrap(result) == record and result >> 32 == u32.wrap(followers)

  (followers <<% 32) | u64(record)
}

// Whether a record is that of this element, as a child of the current one.
inline fn History.is_child(self, record: Int, element: Element, its_marks: [u32]) -> Bool {
  claim if @known.has(record) { result == @has_child(record, element, its_marks) }

  proof if @known.has(record) { is_stored(@known, @records, @has_wide_names, record) }
  (kind, classes) = (element.kind, element.classes)
  header = @records[record..record + header_size]
  header.load_le32(parent_at) == @current
    and header.load_le16(kind_size_at) == kind.size
    and header.load_le16(classes_size_at) == classes.size
    and header.load_le32(mark_count_at) == its_marks.size
    and short_text.is_same(@records[record + header_size..][..kind.size], kind)
    and short_text.is_same(@records[record + header_size + kind.size..][..classes.size], classes)
    and @has_names_at(record + header_size + kind.size + classes.size, its_marks)
}

inline fn History.has_names_at(self, start: Int, wanted: [u32]) -> Bool {
  claim result == every i, name in wanted { name_in(@records, start, i, @has_wide_names) == name }

  for i, name in wanted {
    if read_name(@records, start, i, @has_wide_names) != name { return false }
  }

  true
}

inline fn History.hash_of(self, record: Int) -> u32 {
  proved require @known.has(record)
  claim never panics

  proof is_stored(@known, @records, @has_wide_names, record)
  @records.load_le32(record + hash_at)
}

fn only_outside() -> List<u8> {
  claim never panics
  claim every is_wide: Bool { are_stored(nothing_known(), result, is_wide) }

  var records = List<u8>()
  write_header(no_parent, 0, Spelling { kind: [], classes: [] }, edit records)
  records
}

inline fn write_header(parent: u32, hash: u32, text: Spelling, edit records: List<u8>) {
  claim never panics
  claim (old records).is_prefix_of(records) and records.size == old records.size + header_size
  claim has_new_header(
    records,
    old records.size,
    parent,
    text.kind.size,
    text.classes.size,
    text.mark_count,
  )

  record = records.size
  records.grow_by(header_size, 0)
  records.store_le32(record + parent_at, parent)
  records.store_le16(record + kind_size_at, u16(text.kind.size))
  records.store_le16(record + classes_size_at, u16(text.classes.size))
  records.store_le32(record + mark_count_at, text.mark_count)
  records.store_le32(record + hash_at, hash)
}

// Ends a record. The zeros after its names are the universal one, and then padding.
inline fn write_names(its_names: [u32], is_wide: Bool, edit records: List<u8>) {
  proved require can_be_stored(its_names, is_wide)
  claim never panics
  claim (old records).is_prefix_of(records) and records.size % alignment == 0
  claim has_names(records, old records.size, its_names, is_wide)

  start = records.size
  records.grow_to(name_at(start, its_names.size + 1, is_wide).round_up(alignment), 0)
  for done, name in its_names {
    invariant every i in 0..done { name_in(records, start, i, is_wide) == its_names[i] }

    at = name_at(start, done, is_wide)
    if is_wide { records.store_le32(at, name) } else { records.store_le16(at, u16(name)) }
  }
}

inline fn spelling_of(
  records: [u8],
  record: Int,
  is_wide: Bool,
  known: ProofOnly<Known>,
) -> Spelling? {
  proved require is_laid_out(known, records, record, is_wide)
  claim never panics
  claim if result is some(text) { known.parent != no_parent and is_spelled(known, text) }

  if records.load_le32(record + parent_at) == no_parent { return none }
  text = records[record + header_size..]
  kind = text[..records.load_le16(record + kind_size_at)]
  classes = text[kind.size..][..records.load_le16(record + classes_size_at)]
  Spelling { kind, classes, mark_count: records.load_le32(record + mark_count_at) }
}

inline fn read_names(
  records: [u8],
  record: Int,
  is_wide: Bool,
  known: ProofOnly<Known>,
  edit found: List<u32>,
) {
  proved require is_laid_out(known, records, record, is_wide) and known.path.size > 0
  claim never panics
  claim terminates
  claim found == known.names and can_be_stored(found, is_wide)

  text_size =
    Int(records.load_le16(record + kind_size_at)) + records.load_le16(record + classes_size_at)
  start = record + header_size + text_size
  spec expected = known.names
  found.clear()
  for index in 0..records.size {
    invariant found.is_prefix_of(expected) and found.size == index

    name = read_name(records, start, index, is_wide)
    if name == names.universal { break }
    found.push(name)
  }
}

inline fn read_name(records: [u8], start: Int, index: Int, is_wide: Bool) -> u32 {
  claim result == name_in(records, start, index, is_wide)

  at = name_at(start, index, is_wide)
  if is_wide { records.load_le32(at) } else { u32(records.load_le16(at)) }
}

inline fn name_at(start: Int, index: Int, is_wide: Bool) -> Int {
  if is_wide { start + 4 * index } else { start + 2 * index }
}

inline fn hash_below(parent_hash: u32, element: Element, its_marks: [u32]) -> u32 {
  hash_of_text(parent_hash, element.kind, element.classes, its_marks)
}

inline fn hash_of_text(parent_hash: u32, kind: [u8], classes: [u8], its_marks: [u32]) -> u32 {
  claim never panics

  var hash = short_text.combine(short_text.hash(kind) ^ u64(parent_hash), short_text.hash(classes))
  for mark in its_marks { hash = short_text.combine(hash, mark) }
  u32.wrap(hash)
}

// Every record is as it was, and any new one has no look yet.
pub spec fn only_adds(before: SpecMap<Int, Known>, after: SpecMap<Int, Known>) -> Bool {
  (every record, known in before { after.get(record) == known })
    and (every record, known in after { before.has(record) or known.look == looks.unknown })
}

pub spec fn can_be_stored(its_names: [u32], is_wide: Bool) -> Bool {
  every name in its_names {
    name != names.universal and (is_wide or name <= u16.max_value())
  }
}

// Whether the current record has this element's text and marks, and is one level below that path.
pub spec fn History.has_entered(
  self,
  element: Element,
  its_marks: [u32],
  from_path: [List<u32>],
) -> Bool {
  @known.get(@current) is some(known)
    and known.parent != no_parent
    and is_record_of(known, element, its_marks)
    and @path == from_path + [known.names]
}

spec fn History.has_child(self, record: Int, element: Element, its_marks: [u32]) -> Bool {
  @known.get(record) is some(known)
    and known.parent == @current
    and is_record_of(known, element, its_marks)
}

// Whether these are the names of a path's first elements, when they have those marks.
pub spec fn are_named(
  entered: [List<u32>],
  path: [Element],
  path_marks: read Marks?,
  sheet_names: Names,
) -> Bool {
  entered.size <= path.size and every depth, own in entered {
    own
      == (if path_marks is some(all) { all.lists.get(depth) else [] } else { [] })
        + sheet_names.of(path[depth].kind, path[depth].classes)
  }
}

// Whether each of the first elements has just the names that it had, and those added at its depth.
pub spec fn has_added(before: [List<u32>], after: [List<u32>], all: [Added], count: Int) -> Bool {
  count <= min(before.size, after.size) and every depth in 0..count {
    every name: u32 {
      after[depth].has(name) == (before[depth].has(name) or is_added(all, depth, name))
    }
  }
}

spec fn is_added(all: [Added], depth: Int, name: u32) -> Bool {
  any added in all { added.depth == depth and added.mark == name }
}

spec fn is_record_of(known: Known, element: Element, its_marks: [u32]) -> Bool {
  known.kind == element.kind and known.classes == element.classes and marks_of(known) == its_marks
}

spec fn is_spelled(known: Known, text: Spelling) -> Bool {
  known.kind == text.kind and known.classes == text.classes and known.mark_count == text.mark_count
}

spec fn marks_of(known: Known) -> [u32] { known.names.slice(0, known.mark_count) else [] }
