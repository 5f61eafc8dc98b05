// Why the doubts account for every mark that a record lacks.

part of withheld

spec fn can_be_doubted(parts: Parts, mark: u32, whole: [u32]) -> Bool {
  whole.has(mark) and parts.uses.has_listed(mark) and names.universal < mark < parts.names.count()
}

spec fn is_about(doubt: Doubt, parts: Parts, whole: [u32]) -> Bool {
  can_be_doubted(parts, doubt.added.mark, whole) and doubt.subject < parts.tree.node_count()
}

// The doubts are in order, and each is about a mark that an open element really has.
spec fn are_about(doubts: [Doubt], parts: Parts, path: [List<u32>]) -> Bool {
  (every doubt in doubts {
    doubt.added.depth < path.size and is_about(doubt, parts, path[doubt.added.depth])
  })
    and every j in 0..doubts.size {
      every i in 0..j { doubts[i].added.depth <= doubts[j].added.depth }
    }
}

spec fn are_added(before: [Doubt], after: [Doubt], parts: Parts, depth: Int, whole: [u32]) -> Bool {
  before.is_prefix_of(after) and every i in before.size..after.size {
    after[i].added.depth == depth and is_about(after[i], parts, whole)
  }
}

spec fn has_doubt(doubts: [Doubt], depth: Int, mark: u32, subject: Int) -> Bool {
  any doubt in doubts {
    doubt.added.depth == depth and doubt.added.mark == mark and doubt.subject == subject
  }
}

// Whether there's a doubt for each of a mark's uses that its element fits.
spec fn is_doubted(doubts: [Doubt], parts: Parts, depth: Int, mark: u32, whole: [u32]) -> Bool {
  opaque

  parts.uses.has_listed(mark) and every use: u32 {
    if relevance.can_matter(parts, mark, use, whole) {
      has_doubt(doubts, depth, mark, parts.uses.subject(parts.tree, use))
    }
  }
}

spec fn account_at(doubts: [Doubt], parts: Parts, depth: Int, seen: [u32], whole: [u32]) -> Bool {
  opaque

  (every name in seen { whole.has(name) }) and every mark in whole {
    seen.has(mark) or is_doubted(doubts, parts, depth, mark, whole)
  }
}

spec fn account_for(doubts: [Doubt], parts: Parts, seen: [List<u32>], path: [List<u32>]) -> Bool {
  seen.size == path.size
    and every depth, whole in path { account_at(doubts, parts, depth, seen[depth], whole) }
}

// The starts that a gate cuts off are idle.
proof fn reading_loses_only_idle(parts: Parts, element: Element, kept: [u32], left_out: [LeftOut]) {
  spec kind_and_classes = parts.names.of(element.kind, element.classes)
  spec own = marks.of(element, parts.names)
  spec whole = marks.names_of(element, parts.names)

  require parts.is_valid(), marks.are_read(parts, element, kept, left_out)

  claim every mark in whole {
    kept.has(mark)
      or marks.is_left_out(left_out, mark)
      or kind_and_classes.has(mark)
      or relevance.is_idle(parts, mark, whole)
  }

  claim every other in left_out { can_be_doubted(parts, other.mark, whole) }
  claim every name in kept + kind_and_classes { whole.has(name) }

  prove every mark in own {
    if parts.gates.cut_off(parts.names, kind_and_classes, mark) {
      relevance.is_idle(parts, mark, whole)
    }
  } by {
    parts.gates.rule_out(parts.names, parts.tree, parts.uses, own, kind_and_classes, mark)
  }
}

proof fn one_more_is_accounted_for(
  before: [Doubt],
  after: [Doubt],
  parts: Parts,
  seen: [List<u32>],
  path: [List<u32>],
  own: [u32],
  whole: [u32],
) {
  require are_about(before, parts, path), account_for(before, parts, seen, path)
  require are_added(before, after, parts, path.size, whole), every name in own { whole.has(name) }
  require every mark in whole {
    own.has(mark)
      or relevance.is_idle(parts, mark, whole)
      or is_doubted(after, parts, path.size, mark, whole)
  }

  claim are_about(after, parts, path + [whole])
  claim account_for(after, parts, seen + [own], path + [whole])
}

proof fn the_rest_are_accounted_for(
  before: [Doubt],
  after: [Doubt],
  parts: Parts,
  seen: [List<u32>],
  path: [List<u32>],
  size: Size,
) {
  require are_about(before, parts, path), account_for(before, parts, seen, path), size <= path.size
  require after.is_prefix_of(before), after.is_empty() or after[after.size - 1].added.depth < size
  require every i in after.size..before.size { before[i].added.depth >= size }
  claim are_about(after, parts, path[..size])
  claim account_for(after, parts, seen[..size], path[..size])
}

// Once an element has the marks that are in doubt, any that it still lacks are idle.
proof fn only_idle_ones_are_left(
  doubts: [Doubt],
  parts: Parts,
  seen: [List<u32>],
  path: [List<u32>],
  depth: Int,
  more: [u32],
) {
  require account_for(doubts, parts, seen, path), 0 <= depth < path.size
  require every name in seen[depth] { more.has(name) }
  require every doubt in doubts { doubt.added.depth != depth or more.has(doubt.added.mark) }
  claim relevance.lacks_only_idle(parts, more, path[depth])
}

proof fn none_matter(doubts: [Doubt], parts: Parts, seen: [List<u32>], path: [List<u32>]) {
  require account_for(doubts, parts, seen, path)
  require every doubt in doubts {
    path.last() is some(styled)
      and not (parts.tree.is_end(doubt.subject)
        and parts.uses.fits(parts.tree, doubt.subject, styled))
  }

  claim relevance.is_enough(parts, seen, path)
}

proof fn none_are_left(
  doubts: [Doubt],
  in_doubt: [Added],
  parts: Parts,
  before: [List<u32>],
  after: [List<u32>],
  path: [List<u32>],
) {
  require are_about(doubts, parts, path), account_for(doubts, parts, before, path)
  require in_doubt.size == doubts.size, every i, doubt in doubts { in_doubt[i] == doubt.added }
  require putting_back.has_added(before, after, in_doubt, before.size), after.size == before.size
  claim account_for([], parts, after, path)
}

// Elements whose records have all of their names can be entered with nothing to do.
pub proof fn Withheld.needs_no_doubts(
  self,
  parts: Parts,
  recorded: [List<u32>],
  path: [List<u32>],
  entered: [List<u32>],
) {
  require @accounts_for(parts, recorded, path)
  claim @accounts_for(parts, recorded + entered, path + entered)
}
