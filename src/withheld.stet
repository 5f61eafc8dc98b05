// The marks that a resolver has left out of the open elements' records, in case they don't matter.
//
// Rows that differ only in such marks share a record, and so does everything inside them. A mark is
// left out for good if its element lacks something that each of its uses asks for. Otherwise
// there's a doubt for each use that fits. If the element being styled has what a doubt's subject
// asks for, the marks in doubt go back into the records, and are never left out again.

import ./history { Added }
import ./tree { Tree }
import ./uses { Uses }

// Every doubt is looked at for every element that's styled, so more than this aren't worth having.
const most_doubts = 8

// Reading this many of a mark's uses takes about as long as finding the mark did.
const free_uses = 2

const no_patience = u8.max_value()

pub type Withheld {
  // The mark of each doubt, outermost first, and the subject of its use.
  pub readonly marks: List<Added>,
  subjects: List<u32>,
  // For each word, how many of its uses have been read beyond the free ones. When that gets to
  // `no_patience`, its mark is never left out again.
  spent: List<u8>,
}

pub fn Withheld.new(all: Uses) -> Withheld {
  Withheld { marks: [], subjects: [], spent: List.filled(all.word_count(), 0) }
}

pub inline fn Withheld.leaves_out(self, all: Uses, mark: u32) -> Bool {
  all.lists(mark) and @spent[mark / 2] != no_patience
}

// Notes the doubts about a mark that has been left out of an element with these names.
pub inline fn Withheld.add(edit self, all: Uses, selectors: Tree, added: Added, its_names: [u32]) {
  (first, end) = all.of(added.mark)
  for use in first..end {
    node = all.node(use)
    if all.is_met(selectors, node, its_names) {
      @marks.push(added)
      @subjects.push(all.find_subject(selectors, node))
    }
  }

  if end - first > free_uses {
    edit spent = @spent[added.mark / 2]
    spent = u8(min(spent + end - first - free_uses, no_patience))
  }
}

// Whether any of the marks may matter to the element at a depth. It takes the names in that
// element's record, and adds those that are in doubt.
pub inline fn Withheld.may_matter(
  self,
  all: Uses,
  selectors: Tree,
  depth: Int,
  edit its_names: List<u32>,
) -> Bool {
  if @marks.size > most_doubts { return true }
  for added in @marks {
    if added.depth == depth { its_names.push(added.mark) }
  }

  @subjects.any(subject => all.is_met(selectors, subject, its_names))
}

// Drops the doubts about elements that are no longer open.
pub inline fn Withheld.keep_above(edit self, depth: Size) {
  while @marks.last() is some(last) and last.depth >= depth {
    @marks.pop()
    @subjects.pop()
  }
}

// Drops every doubt, once their marks are back in the records.
pub fn Withheld.give_up(edit self) {
  for added in @marks { @spent[added.mark / 2] = no_patience }
  @keep_above(0)
}
