// Why a node's steps can't tell two paths apart by a name, on an element that lacks what's wanted
// beside it.

part of conditions

// Whether two paths agree about each step's name, wherever the first has what's wanted beside it.
pub spec fn Conditions.see_alike(self, node: Int, a: [List<u32>], b: [List<u32>]) -> Bool {
  a.size == b.size and every step in @first_step(node)..@first_step(node + 1) {
    every depth in 0..a.size {
      if @fits_beside(node, step, a, depth) {
        names.is_at(a, depth, @name_of(step)) == names.is_at(b, depth, @name_of(step))
      }
    }
  }
}

pub proof fn allow_alike(conditions: Conditions, node: Int, a: [List<u32>], b: [List<u32>]) {
  spec first = conditions.first_step(node)
  spec end = conditions.first_step(node + 1)

  require conditions.see_alike(node, a, b)

  claim if conditions.allow(node, a) { conditions.allow(node, b) }

  prove every depth: Int {
    if conditions.can_end_at(first, end, a, depth) { conditions.can_end_at(first, end, b, depth) }
  } by {
    end_alike(conditions, node, a, b, end, depth)
  }
}

proof fn end_alike(
  conditions: Conditions,
  node: Int,
  a: [List<u32>],
  b: [List<u32>],
  end: Int,
  depth: Int,
) {
  spec first = conditions.first_step(node)

  require conditions.see_alike(node, a, b), end <= conditions.first_step(node + 1)
  require conditions.can_end_at(first, end, a, depth)
  require every later in end..conditions.first_step(node + 1) {
    if conditions.is_beside(later, end - 1) { names.is_at(a, depth, conditions.name_of(later)) }
  }

  decreases max(end - first, 0)

  claim conditions.can_end_at(first, end, b, depth)

  if end <= first { return }
  step = end - 1
  has_fitted(conditions, first, end, a, depth)
  prove every before in 0..a.size {
    if conditions.can_end_at(first, step, a, before)
        and matching.is_related(conditions.step(step).relation, before, depth) {
      conditions.can_end_at(first, step, b, before)
    }
  } by {
    end_alike(conditions, node, a, b, step, before)
  }
}

proof fn has_fitted(conditions: Conditions, first: Int, end: Int, path: [List<u32>], depth: Int) {
  require conditions.can_end_at(first, end, path, depth)
  decreases max(end - first, 0)
  claim every earlier in first..end {
    if conditions.is_beside(earlier, end - 1) {
      names.is_at(path, depth, conditions.name_of(earlier))
    }
  }

  if end > first and conditions.step(end - 1).relation == :same {
    has_fitted(conditions, first, end - 1, path, depth)
  }
}
