// Picks each property's winner from the entries that match an element, in whatever order they come.

import sorted/numbers
import ./styles { Styles }

// A property of an element, and the index of the rule that supplied it.
pub data Winner { property: Str, value: Str, rule: Int }

// For each property, `best` has the highest bid so far, and `is_set` says whether there was one.
// Those that had one are listed in `contested`, so that the sheet's other properties cost nothing.
pub type Cascade { best: List<u64>, is_set: List<Bool>, contested: List<u32> }

pub fn Cascade.new(styles: Styles) -> Cascade {
  count = styles.properties.count()
  Cascade { best: List.filled(count, 0), is_set: List.filled(count, false), contested: [] }
}

pub inline fn Cascade.add(edit self, styles: Styles, entry: Int) {
  rank = styles.rank(entry)
  styles.each_setting(entry, (property, value) => {
    @best[property] = max(@best[property], bid(rank, value))

    // Whether it's listed already can't be predicted, so it's added and then perhaps dropped.
    @contested.push(property)
    @contested.truncate(@contested.size - Int(@is_set[property]))
    @is_set[property] = true
  })
}

// Calls visit with the numbers of each winner's property, value and rule, in the order of their
// properties, and starts again with none.
pub inline fn Cascade.take_winners(edit self, styles: Styles, visit: fn(Int, u32, u32)) {
  numbers.sort_u32s(edit @contested)
  for property in @contested {
    @is_set[property] = false
    best = replace(edit @best[property], 0)
    visit(property, value_of(best), styles.rule_with(rank_of(best)))
  }

  @contested.clear()
}

// Joins a rank and a value in one number, so that `max` picks a winner without a branch.
inline fn bid(rank: u32, value: u32) -> u64 { (u64(rank) << 32) | u64(value) }

inline fn rank_of(best: u64) -> u32 { u32(best >> 32) }

inline fn value_of(best: u64) -> u32 { u32.wrap(best) }

// The higher rank wins whatever the values are, and a value never ends up with another rule's rank.
claim every high: u32, low: u32, kept: u32, lost: u32 {
  best = max(bid(high, kept), bid(low, lost))
  if high > low { rank_of(best) == high and value_of(best) == kept }
}
