// Checks a sheet's uses when it's loaded. This stays apart from uses_writer.stet, so that one slip
// can't get past both.

part of uses

pub fn Uses.is_sound(self, selectors: Tree, conditions: Conditions?) -> Bool {
  proved require selectors.is_whole(),
    if conditions is some(steps) { steps.is_whole(selectors.node_count()) }
  claim never panics
  claim terminates
  claim result == @is_valid(selectors, conditions)

  @is_listed.size == 0
    or (@first_uses.is_partition(@is_listed.size, @nodes.size)
      and @nodes.is_below(selectors.node_count())
      and @are_parents(selectors)
      and @lists_runs(selectors)
      and if conditions is some(steps) { @lists_steps(selectors, steps) } else { true })
}

fn Uses.are_parents(self, selectors: Tree) -> Bool {
  proved require selectors.is_whole()
  claim never panics
  claim result == @has_parents(selectors)

  if @parents.size != selectors.node_count() { return false }
  for node in 1..@parents.size {
    parent = @parents.at(node)
    if parent >= node { return false }
    (first, end) = selectors.children(parent)
    if not (first <= node < end) { return false }
  }

  true
}

fn Uses.lists_runs(self, selectors: Tree) -> Bool {
  proved require @is_whole(selectors)
  claim never panics
  claim terminates
  claim result == @covers_runs(selectors)

  // Whether the run that leads to each node has a listed mark. Most don't, and are passed over.
  var has_mark = List.filled(selectors.node_count(), false), run = List<u32>()
  for node in 1..selectors.node_count() {
    invariant every i in 0..node { has_mark[i] or @has_no_mark(selectors, i) }
    invariant every end: u32 {
      if end < node and selectors.is_end(end) { @covers_run(selectors, end) }
    }

    proof @follow(selectors, @parents.item(node), node, [])
    branch = selectors.branch_to(node)
    has_mark[node] =
      @lists(u32(branch.name)) | ((branch.relation == :same) & has_mark[@parents.at(node)])
    if has_mark[node]
        and selectors.ends_run(node)
        and not @lists_run(selectors, u32(node), edit run) {
      return false
    }
  }

  true
}

spec fn Uses.has_no_mark(self, selectors: Tree, node: Int) -> Bool {
  every mark: u32 { not (@asks(selectors, node, mark) and @has_listed(mark)) }
}

inline fn Uses.lists_run(self, selectors: Tree, end: u32, edit run: List<u32>) -> Bool {
  proved require @is_whole(selectors), end < selectors.node_count()
  claim never panics
  claim terminates
  claim result == @covers_run(selectors, end)

  @list_run(selectors, end, edit run)
  for mark in run {
    if @lists(mark) and not @lists_use(selectors, mark, end) { return false }
  }

  true
}

inline fn Uses.lists_use(self, selectors: Tree, mark: u32, node: u32) -> Bool {
  proved require @is_whole(selectors), @has_listed(mark)
  claim never panics
  claim result == @has_use(mark, node)

  (first, end) = @of(proof_only(selectors), mark)
  for index in first..end {
    if @node(index) == node { return true }
  }

  false
}

fn Uses.lists_steps(self, selectors: Tree, steps: Conditions) -> Bool {
  proved require @is_whole(selectors), steps.is_whole(selectors.node_count())
  claim never panics
  claim terminates
  claim result == @covers_steps(selectors, steps)

  for node in 0..selectors.node_count() {
    (first, end) = steps.range(node)
    for step in first..end {
      if not @lists_step(selectors, steps, u32(node), step) { return false }
    }
  }

  true
}

inline fn Uses.lists_step(self, selectors: Tree, steps: Conditions, node: u32, step: Int) -> Bool {
  proved require @is_whole(selectors), steps.is_whole(selectors.node_count())
  proved require node < selectors.node_count(),
    steps.first_step(node) <= step < steps.first_step(node + 1)
  claim never panics
  claim terminates
  claim result == @covers_step(selectors, steps, node, step)

  mark = steps.name(step)
  if not @lists(mark) { return true }
  wanted = steps.wanted_beside(node, step)
  subject = @find_subject(selectors, node)
  (first, end) = @of(proof_only(selectors), mark)
  for index in first..end {
    invariant every i in first..index { not @stands_for(selectors, steps, @node_of(i), node, step) }

    use = @node(index)
    is_right = selectors.ends_run(use)
      and @find_subject(selectors, use) == subject
      and @is_met(selectors, use, wanted)
    prove is_right == @stands_for(selectors, steps, use, node, step)
    prove @has_use(mark, use)
    if is_right { return true }
  }

  false
}
