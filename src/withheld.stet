// The marks that a resolver has left out of the open elements' records, in case they don't matter.
//
// Rows that differ only in such marks share a record, and so does everything inside them. A mark is
// simply dropped if its element lacks something that each of its uses asks for. Otherwise there's a
// doubt for each use that fits. If the element being styled has what a doubt's subject asks for,
// the marks in doubt go back into the records, and are never left out again.

part proofs/withheld

import ./element { Element }
import ./history { History }
import ./marks
import ./names
import ./putting_back { Added }
import ./records
import ./relevance
import ./sheet { Parts }

// Every doubt is looked at for every element that's styled, so more than this aren't worth having.
const most_doubts = 8

// Putting a mark back makes what was remembered below it useless, so that mustn't come late. Doubts
// that have lasted for this many elements are given up.
const most_checks = 500

data Doubt { added: Added, subject: u32 }

pub type Withheld {
  // Outermost first.
  doubts: List<Doubt>,
  // How many elements have been styled since there were last none.
  checks: Size,
  // Whether each word's mark has ever been put back.
  is_kept: List<Bool>,
  // The names of the element that's being looked at.
  its_names: List<u32>,
  pub readonly parts: ProofOnly<Parts>,
  // The names of each open element, outermost first, and those of them that are in its record.
  pub readonly path: ProofOnly<List<List<u32>>>,
  pub readonly recorded: ProofOnly<List<List<u32>>>,
}
  claim @parts.is_valid() and @is_kept.size == @parts.uses.word_count()
  claim are_about(@doubts, @parts, @path)
  claim account_for(@doubts, @parts, @recorded, @path)

pub fn Withheld.new(parts: Parts) -> Withheld {
  proved require parts.is_valid()
  claim never panics
  claim identical(result.parts, parts) and result.path.is_empty() and result.recorded.is_empty()

  Withheld {
    doubts: [],
    checks: 0,
    is_kept: List.filled(parts.uses.word_count(), false),
    its_names: [],
    parts: proof_only(parts),
    path: proof_only([]),
    recorded: proof_only([]),
  }
}

pub inline fn Withheld.leaves_out(self, parts: Parts, mark: u32) -> Bool {
  proved require identical(parts, @parts)
  claim never panics
  claim if result { parts.uses.has_listed(mark) }

  parts.uses.lists(mark) and not @is_kept[mark / 2]
}

// Whether `all` are the marks that were read for an element, and `kept` lacks only listed ones.
pub spec fn are_read(parts: Parts, element: Element, all: [u32], kept: [u32]) -> Bool {
  marks.are_enough(all, element, parts.names, parts.gates)
    and marks.lacks_only_listed(kept, all, parts.uses)
}

// Follows the history into elements that have no marks. There's nothing to do but for the proof.
pub inline fn Withheld.enter_plain(edit self, entered: ProofOnly<List<List<u32>>>) {
  claim never panics
  claim @path == old @path + entered and @recorded == old @recorded + entered

  @path = proof_only(@path + entered)
  @recorded = proof_only(@recorded + entered)
}

// Follows the history into the element at a depth, whose record has the marks `kept`. If it was
// read with others too, they're all in `all`.
pub inline fn Withheld.enter(
  edit self,
  parts: Parts,
  open: History,
  depth: Size,
  element: ProofOnly<Element>,
  kept: [u32],
  all: [u32]?,
) {
  spec kind_and_classes = parts.names.of(element.kind, element.classes)
  spec whole = marks.names_of(element, parts.names)
  proved require identical(parts, @parts), depth == @path.size, depth < open.depth()
  proved require open.path[depth] == kept + kind_and_classes,
    are_read(parts, element, all else kept, kept)
  claim never panics
  claim terminates
  claim @path == old @path + [whole] and @recorded == old @recorded + [kept + kind_and_classes]

  proof reading_loses_only_idle(parts, element, all else kept, kept)
  if all is some(found) and found != kept {
    if @doubts.is_empty() { @checks = 0 }
    open.records.list_names(open.record_at(depth), edit @its_names)
    @its_names.extend(found)
    add_doubts(parts, depth, kept, found, @its_names, proof_only(whole), edit @doubts)
  }

  proof one_more_is_accounted_for(
    old @doubts,
    @doubts,
    parts,
    @recorded,
    @path,
    kept + kind_and_classes,
    whole,
  )
  @path = proof_only(@path + [whole])
  @recorded = proof_only(@recorded + [kept + kind_and_classes])
}

// Adds the doubts about the marks that have been left out of an element with these names.
fn add_doubts(
  parts: Parts,
  depth: Size,
  kept: [u32],
  all: [u32],
  its_names: [u32],
  whole: ProofOnly<List<u32>>,
  edit doubts: List<Doubt>,
) {
  proved require parts.is_valid()
  proved require relevance.lacks_only_idle(parts, its_names, whole)
  proved require every mark in all { kept.has(mark) or can_be_doubted(parts, mark, whole) }
  claim never panics
  claim terminates
  claim are_added(old doubts, doubts, parts, depth, whole)
  claim every mark in all {
    kept.has(mark) or is_doubted(doubts, parts, depth, mark, whole)
  }

  var place = 0
  for mark in all {
    if kept.has(mark) {
      place += 1
      continue
    }

    weigh(parts, Added { depth, place, mark }, its_names, whole, edit doubts)
  }
}

// Adds a doubt for each use of a mark that its element fits.
inline fn weigh(
  parts: Parts,
  added: Added,
  its_names: [u32],
  whole: ProofOnly<List<u32>>,
  edit doubts: List<Doubt>,
) {
  proved require parts.is_valid(), can_be_doubted(parts, added.mark, whole)
  proved require relevance.lacks_only_idle(parts, its_names, whole)
  claim never panics
  claim terminates
  claim are_added(old doubts, doubts, parts, added.depth, whole)
  claim is_doubted(doubts, parts, added.depth, added.mark, whole)

  proof relevance.fits_what_is_seen(parts, its_names, whole)
  (first, end) = parts.uses.of(proof_only(parts.tree), added.mark)
  for index in first..end {
    invariant every i in first..index {
      if parts.uses.fits(parts.tree, parts.uses.node_of(i), its_names) {
        has_doubt(
          doubts,
          added.depth,
          added.mark,
          parts.uses.subject(parts.tree, parts.uses.node_of(i)),
        )
      }
    }

    use = parts.uses.node(index)
    if parts.uses.is_met(parts.tree, use, its_names) {
      doubts.push(Doubt { added, subject: parts.uses.find_subject(parts.tree, use) })
    }
  }
}

// Follows the history out to a depth.
pub inline fn Withheld.leave_to(edit self, depth: Size) {
  proved require depth <= @path.size
  claim never panics
  claim terminates
  claim @path == (old @path)[..depth] and @recorded == (old @recorded)[..depth]

  while @doubts.size > 0 and @doubts[@doubts.size - 1].added.depth >= depth { @doubts.pop() }

  proof the_rest_are_accounted_for(old @doubts, @doubts, @parts, @recorded, @path, depth)
  @path = proof_only(@path[..depth])
  @recorded = proof_only(@recorded[..depth])
}

// Puts the marks in doubt back into the history, if any of them may matter to its current element.
pub inline fn Withheld.settle(edit self, parts: Parts, edit open: History) {
  proved require identical(parts, @parts), @recorded == open.path, open.fits(parts.names)
  claim never panics
  claim terminates
  claim @recorded == open.path and open.fits(parts.names)
  claim records.only_adds(old open.records.known, open.records.known)
  claim relevance.is_enough(parts, @recorded, @path)

  if not @doubts.is_empty() and @may_matter(parts, open) { @put_back(parts, edit open) }
  proof if @doubts.is_empty() { none_matter(@doubts, parts, @recorded, @path) }
}

fn Withheld.may_matter(edit self, parts: Parts, open: History) -> Bool {
  proved require identical(parts, @parts), @recorded == open.path, @doubts.size > 0
  claim never panics
  claim terminates
  claim result or relevance.is_enough(parts, @recorded, @path)

  if @doubts.size > most_doubts or @checks >= most_checks { return true }
  @checks += 1
  prove parts.uses.has_listed(@doubts[0].added.mark)
  prove parts.uses.is_complete(parts.tree, parts.conditions)
  depth = open.depth() - 1
  open.records.list_names(open.current, edit @its_names)
  for doubt in @doubts {
    if doubt.added.depth == depth { @its_names.push(doubt.added.mark) }
  }

  proof only_idle_ones_are_left(@doubts, parts, @recorded, @path, depth, @its_names)
  proof relevance.fits_what_is_seen(parts, @its_names, @path[depth])
  for doubt in @doubts {
    if parts.uses.is_met(parts.tree, doubt.subject, @its_names) { return true }
  }

  proof none_matter(@doubts, parts, @recorded, @path)
  false
}

fn Withheld.put_back(edit self, parts: Parts, edit open: History) {
  proved require identical(parts, @parts), @recorded == open.path, open.fits(parts.names)
  claim never panics
  claim terminates
  claim @recorded == open.path and open.fits(parts.names) and @doubts.is_empty()
  claim records.only_adds(old open.records.known, open.records.known)

  in_doubt = @doubts.map(doubt => doubt.added)
  putting_back.add_marks(edit open, in_doubt, proof_only(parts.names))
  proof none_are_left(@doubts, in_doubt, parts, @recorded, open.path, @path)
  for added in in_doubt { @is_kept[added.mark / 2] = true }
  @doubts.clear()
  @recorded = proof_only(open.path)
}
