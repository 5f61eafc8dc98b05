// Puts marks that were left out back into the records of the open elements. A record never changes
// its marks, so those elements are left, and entered again with more.

import ./history { History }
import ./names { Names }
import ./records { Spelling }

// A mark for the open element at a depth, and how many of that element's marks come before it.
pub data Added { depth: Size, place: Size, mark: u32 }

// Gives the open elements more marks. Those above the first that gets any stay as they are.
pub fn add_marks(edit open: History, additions: [Added], sheet_names: ProofOnly<Names>) {
  proved require open.fits(sheet_names),
    every added in additions {
      added.depth < open.depth() and names.universal < added.mark < sheet_names.count()
    }

  proved require every j in 0..additions.size {
    every i in 0..j { additions[i].depth <= additions[j].depth }
  }

  claim never panics
  claim terminates
  claim open.fits(sheet_names) and records.only_adds(old open.records.known, open.records.known)
  claim open.path.size == old open.path.size
    and has_added(old open.path, open.path, additions, open.path.size)

  first = additions.first()?.depth else return
  to_enter = List.filled_by(open.depth() - first, i => open.record_at(first + i))
  prove every i, record in to_enter {
    (old open).stands_for(record, (old open.path)[..first + i + 1])
  }

  while open.depth() > first {
    invariant first <= open.path.size and open.path.is_prefix_of(old open.path)

    open.leave()
  }

  var end = 0
  for i, record in to_enter {
    invariant open.fits(sheet_names)
      and records.only_adds(old open.records.known, open.records.known)
    invariant open.path.size == first + i
      and has_added(old open.path, open.path, additions, first + i)
    invariant 0 <= end <= additions.size
      and every k, added in additions { (k < end) == (added.depth < first + i) }

    start = end
    while end < additions.size and additions[end].depth == first + i {
      invariant start <= end <= additions.size
        and every k in start..end { additions[k].depth == first + i }

      end += 1
    }

    prove every name: u32 {
      is_added(additions, first + i, name)
        == any added in additions[start..end] { added.mark == name }
    }

    prove open.records.known[record].names == (old open.path)[first + i]
    enter_again(edit open, record, additions[start..end], sheet_names)
  }
}

// Enters an element that has a record's text and names, and some more marks.
fn enter_again(edit open: History, record: Int, additions: [Added], sheet_names: ProofOnly<Names>) {
  spec known = (old open.records.known)[record]
  proved require open.records.known.get(record) is some(found) and found.path.size > 0
  proved require open.fits(sheet_names),
    every added in additions { names.universal < added.mark < sheet_names.count() }
  claim never panics
  claim terminates
  claim open.fits(sheet_names) and records.only_adds(old open.records.known, open.records.known)
  claim open.path.size == old open.path.size + 1 and (old open.path).is_prefix_of(open.path)
  claim every name: u32 {
    open.path[old open.path.size].has(name)
      == (known.names.has(name) or any added in additions { added.mark == name })
  }

  var before = List<u32>()
  open.records.list_names(record, edit before)

  // A record that was too long to be found again kept no spelling, so its new one has none either.
  spelling = open.records.spelling_of(record, before) else {
    open.enter_new(none, with_added(before, additions))
    return
  }

  // The records may move as one is added, so the text is copied out of them.
  (kind, classes) = (copy spelling.kind, copy spelling.classes)
  its_marks = with_added(spelling.marks, additions)
  its_names = its_marks + before[spelling.marks.size..]
  prove every name: u32 {
    its_names.has(name) == (before.has(name) or any added in additions { added.mark == name })
  }

  prove every name in its_names { names.universal < name < sheet_names.count() }
  prove before[spelling.marks.size..] == sheet_names.of(kind, classes)
  fuller = Spelling { kind, classes, marks: its_marks }
  if not open.enter_known(fuller) { open.enter_new(fuller, its_names) }
}

// Each goes where it would have been if it had never been left out, so the record is found again.
fn with_added(own: [u32], additions: [Added]) -> List<u32> {
  claim never panics
  claim every name: u32 {
    result.has(name) == (own.has(name) or any added in additions { added.mark == name })
  }

  var found = copy own
  for added in reverse additions {
    if not found.has(added.mark) { found.insert(min(added.place, found.size), added.mark) }
  }

  found
}

// Whether each of the first elements has just the names that it had, and those added at its depth.
pub spec fn has_added(
  before: [List<u32>],
  after: [List<u32>],
  additions: [Added],
  count: Int,
) -> Bool {
  count <= min(before.size, after.size) and every depth in 0..count {
    every name: u32 {
      after[depth].has(name) == (before[depth].has(name) or is_added(additions, depth, name))
    }
  }
}

spec fn is_added(additions: [Added], depth: Int, name: u32) -> Bool {
  any added in additions { added.depth == depth and added.mark == name }
}
