// The marks that a resolver has left out of the open elements' records, in case they don't matter.
//
// Rows that differ only in such marks share a record, and so does everything inside them. A mark is
// simply dropped if its element lacks something that each of its uses asks for. Otherwise there's a
// doubt for each use that fits. If the element being styled has what a doubt's subject asks for,
// the marks in doubt go back into the records, and are never left out again.

part proofs/withheld

import ./element { Element }
import ./history { History }
import ./marks { Divided, LeftOut }
import ./names
import ./putting_back { Added }
import ./records
import ./relevance
import ./sheet { Parts }

// Every doubt is looked at for every element that's styled, so more than this aren't worth having.
const most_doubts = 8

// Putting a mark back makes what was remembered below it useless, so that mustn't come late. Doubts
// that have lasted for this many elements are given up.
const most_checks = 500

data Doubt { added: Added, subject: u32 }

pub type Withheld {
  // Outermost first.
  doubts: List<Doubt>,
  // How many elements have been styled since there were last none.
  checks: Size,
  // Whether each word's mark has ever been put back.
  pub readonly is_put_back: List<Bool>,
  // The names of the element that's being looked at.
  its_names: List<u32>,
}

// Whether there's a doubt for each mark that a record lacks and that could matter. The path has the
// names of each open element, outermost first, and `recorded` has those that are in its record.
pub spec fn Withheld.accounts_for(
  self,
  parts: Parts,
  recorded: [List<u32>],
  path: [List<u32>],
) -> Bool {
  @is_put_back.size == parts.uses.word_count()
    and recorded.size == path.size
    and are_about(@doubts, parts, path)
    and account_for(@doubts, parts, recorded, path)
}

pub fn Withheld.new(parts: Parts) -> Withheld {
  claim never panics
  claim result.accounts_for(parts, [], [])

  Withheld {
    doubts: [],
    checks: 0,
    is_put_back: List.filled(parts.uses.word_count(), false),
    its_names: [],
  }
}

// Follows the history into the element at a depth, and adds that element to the path.
pub inline fn Withheld.enter(
  edit self,
  parts: Parts,
  open: History,
  depth: Size,
  element: ProofOnly<Element>,
  its_marks: Divided,
  edit path: ProofOnly<List<List<u32>>>,
) {
  spec whole = marks.names_of(element, parts.names)
  proved require parts.is_valid(), depth < open.depth()
  proved require @accounts_for(parts, open.path[..depth], path)
  proved require open.path[depth] == its_marks.kept + parts.names.of(element.kind, element.classes)
  proved require marks.are_read(parts, element, its_marks.kept, its_marks.left_out)
  claim never panics
  claim terminates
  claim path == old path + [whole] and @accounts_for(parts, open.path[..depth + 1], path)

  proof reading_loses_only_idle(parts, element, its_marks.kept, its_marks.left_out)
  if not its_marks.left_out.is_empty() {
    @add_doubts(parts, open, depth, its_marks.left_out, proof_only(whole))
  }

  proof one_more_is_accounted_for(
    old @doubts,
    @doubts,
    parts,
    open.path[..depth],
    path,
    open.path[depth],
    whole,
  )
  path = proof_only(path + [whole])
}

// Adds the doubts about the marks that have been left out of the element at a depth.
fn Withheld.add_doubts(
  edit self,
  parts: Parts,
  open: History,
  depth: Size,
  left_out: [LeftOut],
  whole: ProofOnly<List<u32>>,
) {
  proved require parts.is_valid(), depth < open.depth()
  proved require every mark in whole {
    open.path[depth].has(mark)
      or marks.is_left_out(left_out, mark)
      or relevance.is_idle(parts, mark, whole)
  }

  proved require every other in left_out { can_be_doubted(parts, other.mark, whole) }
  claim never panics
  claim terminates
  claim are_added(old @doubts, @doubts, parts, depth, whole)
  claim every other in left_out { is_doubted(@doubts, parts, depth, other.mark, whole) }

  if @doubts.is_empty() { @checks = 0 }
  open.records.list_names(open.record_at(depth), edit @its_names)
  for other in left_out { @its_names.push(other.mark) }
  for other in left_out {
    added = Added { depth, place: other.place, mark: other.mark }
    weigh(parts, added, @its_names, whole, edit @doubts)
  }
}

// Adds a doubt for each use of a mark that its element fits.
inline fn weigh(
  parts: Parts,
  added: Added,
  its_names: [u32],
  whole: ProofOnly<List<u32>>,
  edit doubts: List<Doubt>,
) {
  proved require parts.is_valid(), can_be_doubted(parts, added.mark, whole)
  proved require relevance.lacks_only_idle(parts, its_names, whole)
  claim never panics
  claim terminates
  claim are_added(old doubts, doubts, parts, added.depth, whole)
  claim is_doubted(doubts, parts, added.depth, added.mark, whole)

  proof relevance.fits_what_is_seen(parts, its_names, whole)
  (first, end) = parts.uses.of(proof_only(parts.tree), added.mark)
  for index in first..end {
    invariant every i in first..index {
      if parts.uses.fits(parts.tree, parts.uses.node_of(i), its_names) {
        has_doubt(
          doubts,
          added.depth,
          added.mark,
          parts.uses.subject(parts.tree, parts.uses.node_of(i)),
        )
      }
    }

    use = parts.uses.node(index)
    if parts.uses.is_met(parts.tree, use, its_names) {
      doubts.push(Doubt { added, subject: parts.uses.find_subject(parts.tree, use) })
    }
  }
}

// Drops the doubts about the elements from a depth on, just before the history leaves them.
pub inline fn Withheld.leave_to(
  edit self,
  parts: ProofOnly<Parts>,
  recorded: ProofOnly<List<List<u32>>>,
  depth: Size,
  edit path: ProofOnly<List<List<u32>>>,
) {
  proved require @accounts_for(parts, recorded, path), depth <= path.size
  claim never panics
  claim terminates
  claim path == (old path)[..depth] and @accounts_for(parts, recorded[..depth], path)

  while @doubts.size > 0 and @doubts[@doubts.size - 1].added.depth >= depth { @doubts.pop() }

  proof the_rest_are_accounted_for(old @doubts, @doubts, parts, recorded, path, depth)
  path = proof_only(path[..depth])
}

// Puts the marks in doubt back into the history, if any of them may matter to its current element.
pub inline fn Withheld.settle(
  edit self,
  parts: Parts,
  edit open: History,
  path: ProofOnly<List<List<u32>>>,
) {
  proved require parts.is_valid(), @accounts_for(parts, open.path, path), open.fits(parts.names)
  claim never panics
  claim terminates
  claim @accounts_for(parts, open.path, path) and open.fits(parts.names)
  claim records.only_adds(old open.records.known, open.records.known)
  claim relevance.is_enough(parts, open.path, path)

  if not @doubts.is_empty() and @may_matter(parts, open, path) { @put_back(parts, edit open, path) }
  proof if @doubts.is_empty() { none_matter(@doubts, parts, open.path, path) }
}

fn Withheld.may_matter(
  edit self,
  parts: Parts,
  open: History,
  path: ProofOnly<List<List<u32>>>,
) -> Bool {
  proved require parts.is_valid(), @accounts_for(parts, open.path, path), @doubts.size > 0
  claim never panics
  claim terminates
  claim result or relevance.is_enough(parts, open.path, path)

  if @doubts.size > most_doubts or @checks >= most_checks { return true }
  @checks += 1
  prove parts.uses.has_listed(@doubts[0].added.mark)
  prove parts.uses.is_complete(parts.tree, parts.conditions)
  depth = open.depth() - 1
  open.records.list_names(open.current, edit @its_names)
  for doubt in @doubts {
    if doubt.added.depth == depth { @its_names.push(doubt.added.mark) }
  }

  proof only_idle_ones_are_left(@doubts, parts, open.path, path, depth, @its_names)
  proof relevance.fits_what_is_seen(parts, @its_names, path[depth])
  for doubt in @doubts {
    if parts.uses.is_met(parts.tree, doubt.subject, @its_names) { return true }
  }

  proof none_matter(@doubts, parts, open.path, path)
  false
}

fn Withheld.put_back(
  edit self,
  parts: Parts,
  edit open: History,
  path: ProofOnly<List<List<u32>>>,
) {
  proved require parts.is_valid(), @accounts_for(parts, open.path, path), open.fits(parts.names)
  claim never panics
  claim terminates
  claim @accounts_for(parts, open.path, path) and open.fits(parts.names) and @doubts.is_empty()
  claim records.only_adds(old open.records.known, open.records.known)

  in_doubt = @doubts.map(doubt => doubt.added)
  putting_back.add_marks(edit open, in_doubt, proof_only(parts.names))
  proof none_are_left(@doubts, in_doubt, parts, old open.path, open.path, path)
  for added in in_doubt { @is_put_back[added.mark / 2] = true }
  @doubts.clear()
}
