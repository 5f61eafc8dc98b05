// Picks each property's winner from the entries that match an element, in whatever order they come.

import ./sheet { Parts }
import ./styles { Bid, Styles }

// A property of an element, and the index of the rule that supplied it.
pub data Winner { property: Str, value: Str, rule: Int }

// For each property, `best` has the highest bid so far, and `is_set` says whether there was one.
// Those that had one are listed in `contested`, so that the sheet's other properties cost nothing.
pub type Cascade {
  best: List<u64>,
  is_set: List<Bool>,
  contested: List<u32>,
  // All the bids since the winners were last taken.
  pub readonly bids: ProofOnly<List<Bid>>,
} where is_set.size == best.size
  claim @contested.all_distinct(property => property)
  claim every property in @contested { property < @best.size and @is_set[property] }
  claim every property: u32 {
    if property < @best.size {
      if @is_set[property] {
        @contested.has(property) and @bids.has(bid_of(property, @best[property]))
      } else {
        @best[property] == 0
      }
    }
  }
  claim every bid in @bids {
    bid.property < @best.size and @is_set[bid.property] and strength(bid) <= @best[bid.property]
  }

pub fn Cascade.new(styles: Styles) -> Cascade {
  claim result.bids.is_empty() and result.property_count() == styles.properties.count()

  count = styles.properties.count()
  Cascade {
    best: List.filled(count, 0),
    is_set: List.filled(count, false),
    contested: [],
    bids: proof_only([]),
  }
}

pub spec fn Cascade.property_count(self) -> Int { @best.size }

// Adds the entries of some of the tree's nodes.
pub fn Cascade.add_nodes(edit self, parts: Parts, nodes: [u32]) {
  proved require parts.is_valid(), @bids.is_empty()
  proved require @property_count() == parts.styles.properties.count()
  proved require every node in nodes { node < parts.tree.node_count() }
  claim never panics
  claim @property_count() == (old self).property_count()
  claim every bid: Bid {
    @bids.has(bid) == any node in nodes { parts.offers(node, bid) }
  }

  claim every bid in @bids { parts.styles.knows(bid) }

  for node in nodes {
    spec before = @bids
    (first, end) = parts.tree.entries(node)
    for entry in first..end {
      invariant every bid: Bid {
        @bids.has(bid)
          == (before.has(bid) or any added in first..entry { parts.styles.makes(added, bid) })
      }

      @add(parts.styles, entry)
    }
  }
}

pub inline fn Cascade.add(edit self, styles: Styles, entry: Int) {
  proved require styles.is_valid(), 0 <= entry < styles.entry_count()
  proved require @property_count() == styles.properties.count()
  claim never panics
  claim @property_count() == (old self).property_count()
  claim every bid: Bid {
    @bids.has(bid) == ((old @bids).has(bid) or styles.makes(entry, bid))
  }

  rank = styles.rank(entry)
  (first, end) = styles.settings(entry)
  for setting in first..end {
    invariant every bid: Bid {
      @bids.has(bid)
        == ((old @bids).has(bid) or (bid.rank == rank and styles.sets_between(first, setting, bid)))
    }

    @offer(styles.bid(setting, rank))
  }
}

inline fn Cascade.offer(edit self, bid: Bid) {
  require bid.property < @best.size
  claim never panics
  claim @bids == old @bids + [bid] and @best.size == old @best.size

  @best[bid.property] = max(@best[bid.property], strength(bid))

  // Whether it's listed already can't be predicted, so it's added and then perhaps dropped.
  @contested.push(bid.property)
  @contested.truncate(@contested.size - Int(@is_set[bid.property]))
  @is_set[bid.property] = true
  @bids = proof_only(@bids + [bid])
}

// Replaces `winners` with the bids that have won, and starts again with none.
pub fn Cascade.take_winners(edit self, edit winners: List<Bid>) {
  claim never panics
  claim are_winners(winners, old @bids)
  claim @bids.is_empty() and @property_count() == (old self).property_count()

  @contested.sort()

  winners.clear()
  for done, property in @contested {
    invariant winners.size == done and @best.size == old @best.size and @is_set.size == @best.size
    invariant every i in 0..done {
      winners[i] == bid_of(@contested[i], (old @best)[@contested[i]])
    }

    invariant every other: u32 {
      if other < @best.size {
        if @contested[..done].has(other) {
          not @is_set[other] and @best[other] == 0
        } else {
          @is_set[other] == (old @is_set)[other] and @best[other] == (old @best)[other]
        }
      }
    }

    @is_set[property] = false
    winners.push(bid_of(property, replace(edit @best[property], 0)))
  }

  @contested.clear()
  @bids = proof_only([])
}

// Each winner is one of the bids, each bid either wins or gives way to a winner, and the winners
// are in the order of their properties, with one for each.
pub spec fn are_winners(winners: [Bid], bids: [Bid]) -> Bool {
  (every winner in winners { bids.has(winner) })
    and (every bid in bids {
      any winner in winners { gives_way(bid, winner) }
    })
    and is_in_order(winners)
}

pub spec fn is_in_order(winners: [Bid]) -> Bool {
  every j in 0..winners.size {
    every i in 0..j { winners[i].property < winners[j].property }
  }
}

// The higher rank wins whatever the values are. Only a forged sheet has two values at one rank.
pub spec fn gives_way(bid: Bid, winner: Bid) -> Bool {
  bid.property == winner.property
    and (bid.rank < winner.rank or (bid.rank == winner.rank and bid.value <= winner.value))
}

// Joins a rank and a value in one number, so that `max` picks a winner without a branch.
inline fn strength(bid: Bid) -> u64 {
  claim result == bid.rank * (1 << 32) + bid.value

  (u64(bid.rank) << 32) | u64(bid.value)
}

inline fn bid_of(property: u32, best: u64) -> Bid {
  claim result.property == property and best == result.rank * (1 << 32) + result.value

  Bid { property, value: u32.wrap(best), rank: u32(best >> 32) }
}
