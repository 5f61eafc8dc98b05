// What a resolver has to return: the winners that come of testing each selector in the tree
// separately. A path has the names of each element, outermost first.

import ./cascade { Winner }
import ./matching
import ./search
import ./sheet { Parts }
import ./styles { Bid }
import ./texts

pub spec fn is_right(winners: [Winner], parts: Parts, path: [List<u32>]) -> Bool {
  any bids: List<Bid> {
    win(bids, parts, path) and texts.are_shown(winners, bids, parts.styles)
  }
}

// There's one bid for each property, in order. Each is made by a selector that matches, and every
// other bid that such a selector makes gives way to one of them.
pub spec fn win(bids: [Bid], parts: Parts, path: [List<u32>]) -> Bool {
  opaque

  cascade.is_in_order(bids)
    and (every bid in bids { applies(bid, parts, path) })
    and (every other: Bid {
      if parts.tree.is_indexed() and applies(other, parts, path) {
        any bid in bids { cascade.gives_way(other, bid) }
      }
    })
}

spec fn applies(bid: Bid, parts: Parts, path: [List<u32>]) -> Bool {
  opaque

  any node in 0..parts.tree.node_count() {
    matching.matches(parts.tree, path, node) and parts.offers(node, bid)
  }
}

// The same as `win`, among the selectors of some nodes.
pub spec fn win_among(bids: [Bid], parts: Parts, nodes: [u32]) -> Bool {
  opaque

  cascade.is_in_order(bids)
    and (every bid in bids {
      any node in nodes { parts.offers(node, bid) }
    })
    and (every node in nodes {
      every other: Bid {
        if parts.offers(node, other) {
          any bid in bids { cascade.gives_way(other, bid) }
        }
      }
    })
}

// Only the nodes that a search finds matter.
pub proof fn follows_from_nodes(bids: [Bid], parts: Parts, path: [List<u32>], nodes: [u32]) {
  require win_among(bids, parts, nodes)
  require every node in nodes {
    node < parts.tree.node_count() and matching.matches(parts.tree, path, node)
  }

  require if parts.tree.is_indexed() { search.has_every_match(nodes, parts.tree, path) }
  claim win(bids, parts, path)

  prove every other: Bid {
    if parts.tree.is_indexed() and applies(other, parts, path) {
      any node in nodes { parts.offers(node, other) }
    }
  }
}

// A path has only one right appearance. So two resolvers of one sheet give it the same, whatever
// each has resolved before, and however much it may remember.
pub proof fn is_unique(a: [Winner], b: [Winner], parts: Parts, path: [List<u32>]) {
  require parts.tree.is_indexed(), is_right(a, parts, path), is_right(b, parts, path)
  claim a == b

  prove every first: List<Bid>, second: List<Bid> {
    if win(first, parts, path) and win(second, parts, path) { first == second }
  } by {
    one_list_wins(first, second, parts, path)
  }

  prove a.size == b.size and every i in 0..a.size { a[i] == b[i] }
}

proof fn one_list_wins(a: [Bid], b: [Bid], parts: Parts, path: [List<u32>]) {
  require parts.tree.is_indexed(), win(a, parts, path), win(b, parts, path)
  claim a == b

  prove every bid in a { b.has(bid) } by { wins_in_both(bid, a, b, parts, path) }
  prove every bid in b { a.has(bid) } by { wins_in_both(bid, b, a, parts, path) }

  start_alike(a, b, min(a.size, b.size))
  prove a.size <= b.size or not b.has(a[b.size])
  prove b.size <= a.size or not a.has(b[a.size])
}

proof fn wins_in_both(bid: Bid, a: [Bid], b: [Bid], parts: Parts, path: [List<u32>]) {
  require parts.tree.is_indexed(), win(a, parts, path), win(b, parts, path), a.has(bid)
  claim b.has(bid)

  prove any rival in b { cascade.gives_way(bid, rival) }
  prove every rival in b {
    any own in a { cascade.gives_way(rival, own) }
  }

  prove every own in a { own.property != bid.property or own == bid }
}

proof fn start_alike(a: [Bid], b: [Bid], count: Int) {
  require cascade.is_in_order(a), cascade.is_in_order(b), 0 <= count <= min(a.size, b.size)
  require every bid in a { b.has(bid) }, every bid in b { a.has(bid) }
  decreases count
  claim every i in 0..count { a[i] == b[i] }

  if count > 0 {
    start_alike(a, b, count - 1)
    prove b.has(a[count - 1]) and a.has(b[count - 1])
    prove a[count - 1] == b[count - 1]
  }
}
