// What a resolver has to return: the winners that come of testing each selector in the tree
// separately. A path has the names of each element, outermost first.

import ./cascade { Winner }
import ./matching
import ./relevance
import ./search
import ./sheet { Parts }
import ./styles { Bid }
import ./texts

pub spec fn is_right(winners: [Winner], parts: Parts, path: [List<u32>]) -> Bool {
  any bids: List<Bid> {
    win(bids, parts, path) and texts.are_shown(winners, bids, parts.styles)
  }
}

// There's one bid for each property, in order. Each is made by a selector that matches, and every
// other bid that such a selector makes gives way to one of them.
pub spec fn win(bids: [Bid], parts: Parts, path: [List<u32>]) -> Bool {
  opaque

  cascade.is_in_order(bids)
    and (every bid in bids { applies(bid, parts, path) })
    and (every other: Bid {
      if parts.tree.is_indexed() and applies(other, parts, path) {
        any bid in bids { cascade.gives_way(other, bid) }
      }
    })
}

spec fn applies(bid: Bid, parts: Parts, path: [List<u32>]) -> Bool {
  opaque

  any node in 0..parts.tree.node_count() {
    matching.matches(parts.tree, path, node)
      and parts.allows(node, path)
      and parts.offers(node, bid)
  }
}

// The same as `win`, among the selectors of some nodes.
pub spec fn win_among(bids: [Bid], parts: Parts, nodes: [u32]) -> Bool {
  opaque

  cascade.is_in_order(bids)
    and (every bid in bids {
      any node in nodes { parts.offers(node, bid) }
    })
    and (every node in nodes {
      every other: Bid {
        if parts.offers(node, other) {
          any bid in bids { cascade.gives_way(other, bid) }
        }
      }
    })
}

// Only the nodes that a search finds matter, and of those, only the ones whose conditions are met.
pub proof fn follows_from_nodes(
  bids: [Bid],
  parts: Parts,
  path: [List<u32>],
  found: [u32],
  nodes: [u32],
) {
  require win_among(bids, parts, nodes)
  require every node in found {
    node < parts.tree.node_count() and matching.matches(parts.tree, path, node)
  }

  require every node: u32 {
    nodes.has(node) == (found.has(node) and parts.allows(node, path))
  }

  require if parts.tree.is_indexed() { search.has_every_match(found, parts.tree, path) }
  claim win(bids, parts, path)
}

// The marks that can't matter to an element needn't be searched for.
pub proof fn needs_only_enough(parts: Parts, seen: [List<u32>], whole: [List<u32>]) {
  require parts.is_valid(), relevance.is_enough(parts, seen, whole)
  claim every bids: List<Bid> {
    if win(bids, parts, seen) { win(bids, parts, whole) }
  }

  prove every node in 0..parts.tree.node_count() {
    if parts.tree.has_entries(node) {
      (matching.matches(parts.tree, seen, node) and parts.allows(node, seen))
        == (matching.matches(parts.tree, whole, node) and parts.allows(node, whole))
    }
  } by {
    relevance.matches_alike(parts, seen, whole, node)
  }
}

// A path has only one right appearance. So two resolvers of one sheet give it the same, whatever
// each has resolved before, and however much it may remember.
pub proof fn is_unique(a: [Winner], b: [Winner], parts: Parts, path: [List<u32>]) {
  require parts.tree.is_indexed(), is_right(a, parts, path), is_right(b, parts, path)
  claim a == b

  prove every first: List<Bid>, second: List<Bid> {
    if win(first, parts, path) and win(second, parts, path) { first == second }
  } by {
    one_list_wins(first, second, parts, path)
  }
}

proof fn one_list_wins(a: [Bid], b: [Bid], parts: Parts, path: [List<u32>]) {
  require parts.tree.is_indexed(), win(a, parts, path), win(b, parts, path)
  claim a == b
}
