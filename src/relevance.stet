// Why an element looks the same without the marks that can't matter to it. A path has the names of
// each element, outermost first. One that's `whole` has them all, and one that's `seen` may lack
// some.

import ./conditions { Conditions }
import ./matching
import ./names
import ./sheet { Parts }
import ./tree

// Whether this is a use of a mark, and an element with these names fits its run.
pub spec fn can_matter(parts: Parts, mark: u32, use: u32, whole: [u32]) -> Bool {
  parts.uses.has_use(mark, use)
    and parts.tree.is_end(use)
    and parts.uses.fits(parts.tree, use, whole)
}

// Whether an element with these names fits none of a mark's uses.
pub spec fn is_idle(parts: Parts, mark: u32, whole: [u32]) -> Bool {
  parts.uses.has_listed(mark) and every use: u32 { not can_matter(parts, mark, use, whole) }
}

pub spec fn lacks_only_idle(parts: Parts, seen: [u32], whole: [u32]) -> Bool {
  every mark in whole { seen.has(mark) or is_idle(parts, mark, whole) }
}

// An idle mark isn't needed to tell that an element fits a run.
pub proof fn fits_what_is_seen(parts: Parts, seen: [u32], whole: [u32]) {
  require parts.uses.is_complete(parts.tree, parts.conditions), lacks_only_idle(parts, seen, whole)
  claim every end: u32 {
    if parts.tree.is_end(end) and parts.uses.fits(parts.tree, end, whole) {
      parts.uses.fits(parts.tree, end, seen)
    }
  }
}

// Whether the element being styled has what the first run on the way to a node asks for.
pub spec fn is_subject(parts: Parts, node: Int, whole: [List<u32>]) -> Bool {
  subject = parts.uses.subject(parts.tree, node)
  whole.last() is some(styled)
    and parts.tree.is_end(subject)
    and parts.uses.fits(parts.tree, subject, styled)
}

// Whether none of the marks that are missing can matter to the last element.
pub spec fn is_enough(parts: Parts, seen: [List<u32>], whole: [List<u32>]) -> Bool {
  opaque

  seen.size == whole.size
    and (every depth, own in seen {
      every name in own { whole[depth].has(name) }
    })
    and (every depth, own in whole {
      every mark in own {
        seen[depth].has(mark)
          or (parts.uses.has_listed(mark) and every use: u32 {
            if can_matter(parts, mark, use, own) { not is_subject(parts, use, whole) }
          })
      }
    })
}

// Then each selector matches just as it would with them.
pub proof fn matches_alike(parts: Parts, seen: [List<u32>], whole: [List<u32>], node: Int) {
  require parts.is_valid(), is_enough(parts, seen, whole)
  require 0 <= node < parts.tree.node_count(), parts.tree.has_entries(node)
  claim (matching.matches(parts.tree, seen, node) and parts.allows(node, seen))
    == (matching.matches(parts.tree, whole, node) and parts.allows(node, whole))

  if whole.is_empty() { return }
  last = whole.size - 1
  if matching.matches(parts.tree, seen, node) {
    matching.leads_alike(parts.tree, seen, whole, tree.root, last, node)
  }

  if not matching.matches(parts.tree, whole, node) { return }
  if parts.uses.is_complete(parts.tree, parts.conditions) {
    leads_without(parts, seen, whole, tree.root, last, node)
    if parts.conditions is some(steps) { allows_without(parts, steps, seen, whole, node) }
  } else {
    lacks_nothing(parts, seen, whole)
    matching.leads_alike(parts.tree, whole, seen, tree.root, last, node)
    if parts.conditions is some(steps) {
      conditions.allow_alike(steps, node, seen, whole)
      conditions.allow_alike(steps, node, whole, seen)
    }
  }
}

proof fn is_within(parts: Parts, seen: [List<u32>], whole: [List<u32>]) {
  require is_enough(parts, seen, whole)
  claim seen.size == whole.size and matching.keeps_down_to(seen, whole, whole.size - 1)
}

proof fn lacks_nothing(parts: Parts, seen: [List<u32>], whole: [List<u32>]) {
  require parts.uses.is_valid(parts.tree, parts.conditions), is_enough(parts, seen, whole)
  require not parts.uses.is_complete(parts.tree, parts.conditions)
  claim matching.keeps_down_to(whole, seen, whole.size - 1)
}

// Whether a route has fitted as far as a node, which is at this depth.
spec fn has_fitted(parts: Parts, whole: [List<u32>], node: Int, depth: Int) -> Bool {
  0 <= depth < whole.size
    and parts.uses.fits(parts.tree, node, whole[depth])
    and if parts.uses.subject(parts.tree, node) == node {
      depth == whole.size - 1
    } else {
      is_subject(parts, node, whole)
    }
}

proof fn leads_without(
  parts: Parts,
  seen: [List<u32>],
  whole: [List<u32>],
  node: Int,
  depth: Int,
  target: Int,
) {
  spec selectors = parts.tree

  require parts.uses.is_complete(selectors, parts.conditions), is_enough(parts, seen, whole)
  require seen.size == whole.size, 0 <= node < selectors.node_count()
  require has_fitted(parts, whole, node, depth), selectors.has_entries(target)
  require matching.leads(selectors, whole, node, depth, target)
  decreases selectors.node_count() - node

  spec is_led = matching.leads(selectors, seen, node, depth, target)
    and parts.uses.fits(selectors, node, seen[depth])
    and is_subject(parts, target, whole)

  claim is_led

  if selectors.is_end(node) { keeps_its_run(parts, seen, whole, u32(node), depth) }
  prove every child in node + 1..selectors.node_count() {
    every next in 0..=depth {
      if selectors.is_child(node, child)
          and matching.can_step(selectors, whole, child, depth, next)
          and matching.leads(selectors, whole, child, next, target) {
        is_led
      }
    }
  } by {
    parts.uses.follow(selectors, node, child, seen[next])
    leads_without(parts, seen, whole, child, next, target)
  }
}

proof fn keeps_its_run(parts: Parts, seen: [List<u32>], whole: [List<u32>], end: u32, depth: Int) {
  require parts.uses.is_complete(parts.tree, parts.conditions), is_enough(parts, seen, whole)
  require seen.size == whole.size, parts.tree.is_end(end), has_fitted(parts, whole, end, depth)
  claim parts.uses.fits(parts.tree, end, seen[depth]) and is_subject(parts, end, whole)
}

proof fn allows_without(
  parts: Parts,
  steps: Conditions,
  seen: [List<u32>],
  whole: [List<u32>],
  node: Int,
) {
  require parts.uses.covers_steps(parts.tree, steps), 0 <= node < parts.tree.node_count()
  require is_enough(parts, seen, whole), is_subject(parts, node, whole)
  claim steps.allow(node, seen) == steps.allow(node, whole)

  is_within(parts, seen, whole)
  prove every step in steps.first_step(node)..steps.first_step(node + 1) {
    every depth in 0..whole.size {
      if steps.fits_beside(node, step, whole, depth)
          and names.is_at(whole, depth, steps.name_of(step)) {
        names.is_at(seen, depth, steps.name_of(step))
      }
    }
  } by {
    keeps_a_step(parts, steps, seen, whole, node, step, depth)
  }

  conditions.allow_alike(steps, node, seen, whole)
}

proof fn keeps_a_step(
  parts: Parts,
  steps: Conditions,
  seen: [List<u32>],
  whole: [List<u32>],
  node: Int,
  step: Int,
  depth: Int,
) {
  spec mark = steps.name_of(step)

  require parts.uses.covers_step(parts.tree, steps, node, step)
  require is_enough(parts, seen, whole), is_subject(parts, node, whole)
  require steps.fits_beside(node, step, whole, depth), names.is_at(whole, depth, mark)

  claim names.is_at(seen, depth, mark)

  prove every use: u32 {
    if parts.uses.has_use(mark, use) and parts.uses.stands_for(parts.tree, steps, use, node, step) {
      can_matter(parts, mark, use, whole[depth]) and is_subject(parts, use, whole)
    }
  }
}
