// The elements that a resolver has entered, now or before. Two elements with the same kind,
// classes, marks and ancestors must look the same, so they share a record, which holds their look.
// The text of an id, a state or an attribute is never kept, so what no selector mentions makes no
// new record.
//
// A record is only used for an element after its parent, its text and its marks have been compared.

import ./element { Element }
import ./looks
import ./marks { Marks }
import ./names { Names }
import ./records { Known, Records, Spelling, alignment, no_parent, outside }
import ./slots { Slots }

// The records that lie past this can't be found again, and are only of use while they're open.
pub const most_bytes = alignment * slots.item_limit

// An element's hash, and the first record that seems to have it, or else the outside.
data Guess { hash: u32, record: Int }

pub type History {
  pub readonly records: Records,
  slots: Slots,
  // The record of the current element, and those of its ancestors, starting with the outside.
  pub readonly current: Int,
  above: List<Int>,
  // The record that was entered last, whether or not it's still open.
  latest: Int,
  // One for each element of the path that's being entered.
  guesses: List<Guess>,
  // The names of each open element, outermost first.
  pub readonly path: ProofOnly<List<List<u32>>>,
}
  claim @stands_for(outside, []) and @records.known.has(@latest)
  claim @stands_for(@current, @path) and @above.size == @path.size
  claim every depth, record in @above {
    depth <= @path.size and @stands_for(record, @path[..depth])
  }
  claim every item in @slots.items { @records.known.has(alignment * item) }

pub spec fn History.stands_for(self, record: Int, path: [List<u32>]) -> Bool {
  @records.known.get(record) is some(known) and known.path == path
}

// Whether each record that can be found again has its marks, and then the names that its text calls
// for.
pub spec fn History.is_named_by(self, sheet_names: Names) -> Bool {
  every _, known in @records.known {
    (known.parent == no_parent
        or known.names == records.marks_of(known) + sheet_names.of(known.kind, known.classes))
      and every name in known.names { name < sheet_names.count() }
  }
}

pub spec fn History.fits(self, sheet_names: Names) -> Bool {
  @is_named_by(sheet_names) and @records.has_wide_names == (sheet_names.count() > u16.max_value())
}

pub fn History.new(name_count: Int) -> History {
  claim never panics
  claim result.path.is_empty() and result.records.has_wide_names == (name_count > u16.max_value())
  claim every _, known in result.records.known { known.look == looks.unknown }
  claim every sheet_names: Names { result.is_named_by(sheet_names) }

  History {
    records: Records.new(has_wide_names: name_count > u16.max_value()),
    slots: Slots.new(),
    current: outside,
    above: [],
    latest: outside,
    guesses: [],
    path: proof_only([]),
  }
}

pub fn History.bytes_used(self) -> Int { @records.size() + @slots.bytes_used() }

// How many elements have been entered and not left.
pub inline fn History.depth(self) -> Size { @above.size }

// Returns the record of one of those elements. It stands for the whole path down to there.
pub inline fn History.record_at(self, depth: Int) -> Int {
  require 0 <= depth < @depth()
  claim @stands_for(result, @path[..depth + 1])

  if depth + 1 == @above.size { @current } else { @above[depth + 1] }
}

pub inline fn History.look(self) -> u32 {
  claim never panics
  claim result == @records.known[@current].look

  @records.look(@current)
}

pub fn History.set_look(edit self, look: u32) {
  claim never panics
  claim @records.known
    == (old @records.known).with_entry(@current, Known { ..(old @records.known)[@current], look })
  claim every sheet_names: Names {
    if (old self).is_named_by(sheet_names) { @is_named_by(sheet_names) }
  }

  @records.set_look(@current, look)
}

pub inline fn History.leave(edit self) {
  claim old @path.size > 0 and @path == (old @path)[..old @path.size - 1]

  @current = @above.pop() else panic("there's no element to leave")
  @path = proof_only(@path[..@above.size])
}

fn History.leave_all(edit self) {
  claim @path.is_empty()

  @above.clear()
  @current = outside
  @path = proof_only([])
}

// Enters an element if it has a record, and returns whether it had.
pub inline fn History.enter_known(edit self, spelling: Spelling) -> Bool {
  claim never panics
  claim terminates
  claim if result { @has_entered(spelling, old @path) } else { @path == old @path }

  // A document is usually walked in the same order as last time, and a right guess saves a hash and
  // a cache miss. There are two, since the end of a row leads both to another row and onward.
  var followers = @records.followers(@latest)
  while followers != 0 {
    invariant records.are_known(followers, @records.known)

    guess = u32.wrap(followers)
    if @is_child(guess, spelling) {
      @enter(guess)
      return true
    }

    followers >>= 32
  }

  hash = spelling.hash_below(@records.hash_of(@current))
  record = @find_child(hash, spelling) else return false
  @records.add_follower(@latest, u32(record))
  @enter(record)
  true
}

// Starts again from the outside, and enters the elements of a path for as long as they have
// records. As early as it can, it passes `prepare` what's probably the last element's look. A
// path that has no marks may be given none.
pub inline fn History.enter_known_path(
  edit self,
  path: [Element],
  path_marks: read Marks?,
  prepare: fn(u32),
) {
  proved require if path_marks is some(given) { given.kept_lists.size == path.size }
  claim never panics
  claim @depth() <= path.size and every sheet_names: Names {
    if @is_named_by(sheet_names) { are_named(@path, path, path_marks, sheet_names) }
  }

  @guess_path(path, path_marks)
  if @guesses.last() is some(last) { prepare(@records.look(last.record)) }

  @leave_all()
  for depth, element in path {
    invariant @path.size == depth
    invariant every sheet_names: Names {
      if @is_named_by(sheet_names) { are_named(@path, path, path_marks, sheet_names) }
    }

    (guess, spelling) = (@guesses[depth], Spelling.of(element, marks_at(path_marks, depth)))
    if @is_child(guess.record, spelling) {
      @enter(guess.record)
    } else {
      @enter(@find_child(guess.hash, spelling) else return)
    }
  }
}

// Enters an element that has no record yet. Its names start with its marks, and mustn't include the
// universal one. If it has no spelling, or too long a one, its record is never found again.
pub fn History.enter_new(edit self, spelling: Spelling?, its_names: [u32]) {
  proved require records.can_be_stored(its_names, @records.has_wide_names)
  proved require if spelling is some(own) { own.marks.is_prefix_of(its_names) }
  claim never panics
  claim @path == old @path + [its_names] and records.only_adds(old @records.known, @records.known)
  claim every sheet_names: Names {
    if (old self).is_named_by(sheet_names)
        and (if spelling is some(own) {
          its_names == own.marks + sheet_names.of(own.kind, own.classes)
        })
        and every name in its_names { name < sheet_names.count() } {
      @is_named_by(sheet_names)
    }
  }

  if spelling is some(own) and own.fits() and @records.size() < most_bytes {
    hash = own.hash_below(@records.hash_of(@current))
    record = @records.add(u32(@current), hash, own, its_names, @path)
    @slots.add(hash, record / alignment, item => @records.hash_of(alignment * item))
    @records.add_follower(@latest, u32(record))
    @enter(record)
  } else {
    @enter(@records.add(no_parent, 0, Spelling.empty(), its_names, @path))
  }
}

// Forgets every look, and every element that isn't open.
pub fn History.forget_closed(edit self) {
  claim never panics
  claim @path == old @path and @records.has_wide_names == old @records.has_wide_names
  claim every _, known in @records.known { known.look == looks.unknown }
  claim every sheet_names: Names {
    if (old self).is_named_by(sheet_names) { @is_named_by(sheet_names) }
  }

  open = List.filled_by(@depth(), depth => @record_at(depth))
  prove every depth, record in open { (old self).stands_for(record, (old @path)[..depth + 1]) }
  @leave_all()
  before = replace(edit @records, Records.new(@records.has_wide_names))
  @slots = Slots.new()
  @latest = outside
  var its_names = List<u32>()
  for depth, record in open {
    invariant @path == (old @path)[..depth]
    invariant every _, known in @records.known { known.look == looks.unknown }
    invariant every sheet_names: Names {
      if (old self).is_named_by(sheet_names) { @is_named_by(sheet_names) }
    }

    before.list_names(record, edit its_names)
    prove its_names == (old @path)[depth]
    @enter_new(before.spelling_of(record, its_names), its_names)
  }
}

// Most of a path's time would go on waiting for memory: for each element's text, then for its slot
// and then for its record. So each of those is requested for the whole path before any is needed.
inline fn History.guess_path(edit self, path: [Element], path_marks: read Marks?) {
  proved require if path_marks is some(given) { given.kept_lists.size == path.size }
  claim never panics
  claim @guesses.size == path.size and every guess in @guesses { @records.known.has(guess.record) }

  for element in path {
    element.kind.bytes.prefetch(0)
    element.classes.bytes.prefetch(0)
  }

  @guesses.clear()
  var hash = @records.hash_of(outside)
  for depth, element in path {
    hash = Spelling.of(element, marks_at(path_marks, depth)).hash_below(hash)
    @slots.prefetch(hash)
    @guesses.push(Guess { hash, record: outside })
  }

  for edit guess in @guesses {
    guess.record = alignment * (@slots.find(guess.hash, _ => true) else break)
    @records.prefetch(guess.record)
  }
}

inline fn marks_at(path_marks: read Marks?, depth: Int) -> [u32] {
  if path_marks is some(given) { given.kept_at(depth) } else { [] }
}

inline fn History.find_child(self, hash: u32, spelling: Spelling) -> Int? {
  claim never panics
  claim terminates
  claim if result is some(record) { record < most_bytes and @has_child(record, spelling) }

  alignment * try @slots.find(hash, item => @is_child(alignment * item, spelling))
}

inline fn History.enter(edit self, record: Int) {
  proved require @records.known.get(record) is some(known) and known.path == @path + [known.names]
  claim @current == record and @path == @records.known[record].path

  @above.push(@current)
  @current = record
  @latest = record
  @path = proof_only(@records.known[record].path)
}

// Whether a record is that of this element, as a child of the current one.
inline fn History.is_child(self, record: Int, spelling: Spelling) -> Bool {
  @records.is_child(record, @current, spelling)
}

// Whether the current record has this spelling, and is one level below that path.
pub spec fn History.has_entered(self, spelling: Spelling, from_path: [List<u32>]) -> Bool {
  @records.known.get(@current) is some(known)
    and known.parent != no_parent
    and records.is_spelled(known, spelling)
    and @path == from_path + [known.names]
}

spec fn History.has_child(self, record: Int, spelling: Spelling) -> Bool {
  @records.known.get(record) is some(known)
    and known.parent == @current
    and records.is_spelled(known, spelling)
}

// Whether these are the names of a path's first elements, when they have those marks.
pub spec fn are_named(
  entered: [List<u32>],
  path: [Element],
  path_marks: read Marks?,
  sheet_names: Names,
) -> Bool {
  entered.size <= path.size and every depth, own in entered {
    own
      == (if path_marks is some(given) { given.kept_lists.get(depth) else [] } else { [] })
        + sheet_names.of(path[depth].kind, path[depth].classes)
  }
}
