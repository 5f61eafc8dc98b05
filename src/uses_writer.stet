// Finds and writes the uses that uses.stet describes and reads.

import ./column_writer { TooLarge }
import ./conditions { Step }
import ./names { Numbering }
import ./tree { Written }

// A resolver reads all of a mark's uses, and their routes, each time that it meets the mark. One
// that has more than these, or longer, isn't listed, and is taken to matter wherever it's found.
const most_uses = 8
const longest_route = 64

// The columns, before they're packed.
pub data Listing {
  is_listed: List<u32>,
  first_uses: List<u32>,
  nodes: List<u32>,
  parents: List<u32>,
}

// Returns none if there's no mark to list.
pub fn list(numbering: Numbering, written: Written, steps_of: Map<Int, List<Step>>) -> Listing? {
  is_listed = List.filled_by(numbering.count() / 2, word => u32(numbering.is_mark(word)))
  if not is_listed.has(1) { return none }

  counts = List.filled(is_listed.size, u32(0))
  var finder = Finder { written, parents: written.parents(), is_listed, counts, found: [] }
  finder.add_runs()
  if not steps_of.is_empty() {
    for node in 0..written.labels.size {
      if written.first_route(node) is some(route) and steps_of.get(route) is some(steps) {
        finder.add_negations(node, steps)
      }
    }
  }

  finder.finish()
}

data Use { word: u32, node: u32 }

type Finder {
  written: read Written,
  parents: List<u32>,
  // For each word, whether it can still be listed, and how many uses have been found.
  is_listed: List<u32>,
  counts: List<u32>,
  found: List<Use>,
}

fn Finder.add_runs(edit self) {
  // Whether the run that leads to each node has a mark. Most don't, and are passed over cheaply.
  var has_mark = List.filled(@parents.size, false), run = List<Int>()
  for end in 1..@parents.size {
    last = @written.branch_to(end)
    has_mark[end] =
      (@is_listed[last.name / 2] == 1) | ((last.relation == :same) & has_mark[@parents[end]])
    if not has_mark[end] or not @written.ends_run(end) { continue }
    is_short = @is_short(end)
    @written.list_run(@parents, end, edit run)
    for name in run { @add(name, end, is_short) }
  }
}

// Takes the steps of the route that ends at a node.
fn Finder.add_negations(edit self, last: Int, steps: [Step]) {
  is_short = steps.size <= longest_route and @is_short(last)
  var end = last
  for step in reverse steps {
    if step.is_negated or not is_short { @add(step.name, end, is_short) }
    if step.relation != :same {
      while @written.branch_to(end).relation == :same { end = @parents[end] }
      end = @parents[end]
    }
  }
}

inline fn Finder.is_short(self, end: Int) -> Bool {
  var node = end
  for _ in 0..longest_route {
    node = @parents[node]
    if node == tree.root { return true }
  }

  false
}

inline fn Finder.add(edit self, name: Int, end: Int, is_short: Bool) {
  word = name / 2
  if @counts[word] == most_uses or not is_short { @is_listed[word] = 0 }
  if @is_listed[word] == 0 { return }
  @counts[word] += 1
  @found.push(Use { word: u32(word), node: u32(end) })
}

fn Finder.finish(take self) -> Listing? {
  if not @is_listed.has(1) { return none }
  var first_uses: List<u32> = [0]
  for word, count in @counts { first_uses.push(first_uses[word] + count * @is_listed[word]) }
  var nodes = List.filled(first_uses[@counts.size], u32(0)), next = copy first_uses
  for use in @found {
    if @is_listed[use.word] == 0 { continue }
    nodes[next[use.word]] = use.node
    next[use.word] += 1
  }

  Listing { is_listed: take @is_listed, first_uses, nodes, parents: take @parents }
}

// Returns none for a mark that isn't listed.
pub fn Listing.uses_of(self, mark: Int) -> [u32]? {
  if @is_listed[mark / 2] == 0 { return none }
  @nodes[@first_uses[mark / 2]..@first_uses[mark / 2 + 1]]
}

pub fn Listing.write(self, edit out: List<u8>) fails TooLarge {
  column_writer.write_u32s(@is_listed, edit out)
  column_writer.write_u32s(@first_uses, edit out)
  column_writer.write_u32s(@nodes, edit out)
  column_writer.write_u32s(@parents, edit out)
}
