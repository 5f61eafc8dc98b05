// The elements that a resolver has entered, now or before. Two elements with the same text and the
// same ancestors must look the same, so they share a record, which holds their look.
//
// Records lie end to end, and are known by their offsets, which are multiples of 4:
//
//   4 bytes   its parent's record
//   4 bytes   the sizes of its kind and of its classes, in 2 bytes each
//   4 bytes   a hash of its text and its ancestors'
//   4 bytes   its look, which is unknown until someone asks for it
//   8 bytes   two records that have been entered just after it, or 0 for none
//   the rest  its kind, its classes, and its names, of which the universal one is last
//
// A record is only used for an element after its parent and all of its text have been compared.

import ./looks
import ./names
import ./short_text
import ./slots { Slots }

// The classes are separated by spaces, as in HTML's class attribute.
pub data Element { kind: Str, classes: Str = "" }

const parent_at = 0
const kind_size_at = 4
const classes_size_at = 6
const hash_at = 8
const look_at = 12
const followers_at = 16
const header_size = 24
const alignment = 4
const cache_line = 64

// The first record stands for the outside of the document.
const outside = 0

// No record has this offset.
const no_parent = 1

// The records that lie past this can't be found again, and are only of use while they're open.
pub const most_bytes = alignment * slots.item_limit

// An element's hash, and the first record that seems to have it, or else the outside.
data Guess { hash: u32, record: Int }

pub type History {
  records: List<u8>,
  slots: Slots,
  // The record of the current element, and those of its ancestors, starting with the outside.
  current: Int,
  above: List<Int>,
  // The record that was entered last, whether or not it's still open.
  latest: Int,
  // One for each element of the path that's being entered.
  guesses: List<Guess>,
  // A name takes 2 bytes, or 4 in a sheet with too many for that.
  has_wide_names: Bool,
}

pub fn History.new(name_count: Int) -> History {
  History {
    records: only_outside(),
    slots: Slots.new(),
    current: outside,
    above: [],
    latest: outside,
    guesses: [],
    has_wide_names: name_count > u16.max_value(),
  }
}

pub fn History.bytes_used(self) -> Int { @records.size + @slots.bytes_used() }

// How many elements have been entered and not left.
pub inline fn History.depth(self) -> Size { @above.size }

// Returns the record of one of those elements. It stands for the whole path down to there.
pub inline fn History.record_at(self, depth: Int) -> Int {
  if depth + 1 == @above.size { @current } else { @above[depth + 1] }
}

pub inline fn History.look(self) -> u32 { @records.load_le32(@current + look_at) }

pub fn History.set_look(edit self, look: u32) { @records.store_le32(@current + look_at, look) }

pub inline fn History.leave(edit self) {
  @current = @above.pop() else panic("there's no element to leave")
}

fn History.leave_all(edit self) {
  @above.clear()
  @current = outside
}

// Enters an element if it has a record, and returns whether it had.
pub inline fn History.enter_known(edit self, element: Element) -> Bool {
  // A document is usually walked in the same order as last time, and a right guess saves a hash and
  // a cache miss. There are two, since the end of a row leads both to another row and onward.
  var followers = @records.load_le64(@latest + followers_at)
  while followers != 0 {
    guess = u32.wrap(followers)
    if @is_child(guess, element) {
      @enter(guess)
      return true
    }

    followers >>= 32
  }

  record = @find_child(hash_below(@hash_of(@current), element), element) else return false
  @add_follower(record)
  @enter(record)
  true
}

// Starts again from the outside, and enters the elements of a path for as long as they have
// records. As early as it can, it passes `prepare` what's probably the last element's look.
pub inline fn History.enter_known_path(edit self, path: [Element], prepare: fn(u32)) {
  @guess_path(path)
  if @guesses.last() is some(last) { prepare(@records.load_le32(last.record + look_at)) }
  @leave_all()
  for depth, element in path {
    guess = @guesses[depth]
    if @is_child(guess.record, element) {
      @enter(guess.record)
    } else {
      @enter(@find_child(guess.hash, element) else return)
    }
  }
}

// Enters an element that has no record yet. Its names mustn't include the universal one.
pub fn History.enter_new(edit self, element: Element, its_names: [u32]) {
  fits = max(element.kind.size, element.classes.size) <= u16.max_value()
  @add(if fits { element } else { none }, its_names)
}

// Calls visit with each of a record's names, apart from the universal one.
pub inline fn History.each_name(self, record: Int, visit: fn(u32)) {
  each_name_in(@records[record..], @has_wide_names, visit)
}

// Forgets every look, and every element that isn't open.
pub fn History.forget_closed(edit self) {
  before = replace(edit @records, only_outside())
  open = List.filled_by(@depth(), depth => @record_at(depth))
  @slots = Slots.new()
  @leave_all()
  @latest = outside
  var its_names = List<u32>()
  for record in open {
    its_names.clear()
    each_name_in(before[record..], @has_wide_names, name => its_names.push(name))
    @add(text_of(before[record..]), its_names)
  }
}

// Most of a path's time would go on waiting for memory: for each element's text, then for its slot
// and then for its record. So each of those is requested for the whole path before any is needed.
inline fn History.guess_path(edit self, path: [Element]) {
  for element in path {
    element.kind.bytes.prefetch(0)
    element.classes.bytes.prefetch(0)
  }

  @guesses.clear()
  var hash = @hash_of(outside)
  for element in path {
    hash = hash_below(hash, element)
    @slots.prefetch(hash)
    @guesses.push(Guess { hash, record: outside })
  }

  for edit guess in @guesses {
    guess.record = alignment * (@slots.find(guess.hash, _ => true) else break)
    @records.prefetch(guess.record)
    @records.prefetch(guess.record + cache_line)
  }
}

inline fn History.find_child(self, hash: u32, element: Element) -> Int? {
  alignment * try @slots.find(hash, item => @is_child(alignment * item, element))
}

// Adds a record and enters it. One that's given no text is never found again.
fn History.add(edit self, text: Element?, its_names: [u32]) {
  record = @records.size
  @records.grow_by(header_size, 0)
  if text is some(element) and record < most_bytes {
    hash = hash_below(@hash_of(@current), element)
    edit header = @records[record..record + header_size]
    header.store_le32(parent_at, u32(@current))
    header.store_le16(kind_size_at, u16(element.kind.size))
    header.store_le16(classes_size_at, u16(element.classes.size))
    header.store_le32(hash_at, hash)
    @records.extend(element.kind)
    @records.extend(element.classes)
    @slots.add(hash, record / alignment, item => @records.load_le32(alignment * item + hash_at))
    @add_follower(record)
  } else {
    @records.store_le32(record + parent_at, no_parent)
  }

  for name in its_names { @put_name(name) }
  @put_name(names.universal)
  @records.grow_to(@records.size.round_up(alignment), 0)
  @enter(record)
}

inline fn History.enter(edit self, record: Int) {
  @above.push(@current)
  @current = record
  @latest = record
}

// The older of the two is dropped.
inline fn History.add_follower(edit self, record: Int) {
  at = @latest + followers_at
  @records.store_le64(at, (@records.load_le64(at) <<% 32) | u64(record))
}

// Whether a record is that of this element, as a child of the current one.
inline fn History.is_child(self, record: Int, element: Element) -> Bool {
  (kind, classes) = (element.kind, element.classes)
  header = @records[record..record + header_size]
  header.load_le32(parent_at) == @current
    and header.load_le16(kind_size_at) == kind.size
    and header.load_le16(classes_size_at) == classes.size
    and short_text.is_same(@records[record + header_size..][..kind.size], kind)
    and short_text.is_same(@records[record + header_size + kind.size..][..classes.size], classes)
}

inline fn History.hash_of(self, record: Int) -> u32 { @records.load_le32(record + hash_at) }

inline fn History.put_name(edit self, name: u32) {
  if @has_wide_names { @records.put_le32(name) } else { @records.put_le16(u16(name)) }
}

fn only_outside() -> List<u8> {
  var records = List.filled(header_size, u8(0))
  records.store_le32(parent_at, no_parent)
  records
}

// These two take the bytes from the start of a record on.
fn text_of(record: [u8]) -> Element? {
  if record.load_le32(parent_at) == no_parent { return none }
  kind = record[header_size..][..record.load_le16(kind_size_at)]
  classes = record[header_size + kind.size..][..record.load_le16(classes_size_at)]
  Element { kind: try kind.utf8(), classes: try classes.utf8() }
}

inline fn each_name_in(record: [u8], is_wide: Bool, visit: fn(u32)) {
  start = header_size + Int(record.load_le16(kind_size_at)) + record.load_le16(classes_size_at)
  for at in start..record.size by (if is_wide { 4 } else { 2 }) {
    name = if is_wide { record.load_le32(at) } else { u32(record.load_le16(at)) }
    if name == names.universal { break }
    visit(name)
  }
}

inline fn hash_below(parent_hash: u32, element: Element) -> u32 {
  kind_hash = short_text.hash(element.kind) ^ u64(parent_hash)
  u32.wrap(short_text.combine(kind_hash, short_text.hash(element.classes)))
}
