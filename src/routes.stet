// Turns the rules' selectors into routes through the tree, and numbers their names on the way.

import ./batches { Batch }
import ./column_writer { TooLarge }
import ./conditions { Step }
import ./names { Numbering }
import ./route_keys
import ./selector { Reader, Simple, Term }
import ./styles { Entry, Rule }
import ./tree { Branch }

pub data BadSelector { rule: Int, offset: Int }

// There's an entry for each route. Those whose selectors have a ":not" also have steps.
pub data Selectors {
  numbering: Numbering,
  routes: Routes,
  entries: List<Entry>,
  steps_of: Map<Int, List<Step>>,
}

// The numbers are those that reading all the rules in turn would give.
pub fn of(rules: [Rule]) -> Selectors fails BadSelector | TooLarge {
  divided = batches.of(rules.size)
  var parts = divided.map(batch => Selectors.new(2 * batch.room(rules.size)))
  parts.parallel_each((i, edit part) => part.read(rules, divided[i]))
  var merged = parts.remove(0)
  for part in take parts {
    numbers = merged.numbering.merge(part.numbering)
    merged.routes.append(part.routes, name => names.renumbered(name, numbers))
    for route, steps in part.steps_of {
      merged.steps_of[merged.entries.size + route] =
        steps.map(step => Step { ..step, name: names.renumbered(step.name, numbers) })
    }

    merged.entries.extend(part.entries)
  }

  merged.routes.order_asks(merged.numbering.count())
  merged
}

fn Selectors.new(room: Size) -> Selectors {
  var entries = List<Entry>()
  entries.reserve_exact(room)
  Selectors { numbering: Numbering.new(), routes: Routes.new(room), entries, steps_of: Map() }
}

fn Selectors.read(edit self, rules: [Rule], batch: Batch) fails BadSelector | TooLarge {
  var terms = List<Term>()
  for rule in batch.start..batch.end {
    if rules.get(rule + 4) is some(later) {
      later.selector.bytes.prefetch(0)
      later.selector.bytes.prefetch(later.selector.size - 1)
    }

    text = rules[rule].selector
    var reader = Reader.new(text)
    loop {
      decreases reader.remaining()

      specificity = reader.selector(edit terms) catch e {
        fail BadSelector { rule, offset: e.offset }
      }

      if terms.any(term => term.is_negated) {
        @add_route_with_not(text, terms)
      } else {
        @add_route(text, terms)
      }

      @entries.push(Entry { specificity, rule })
      if not reader.eat_comma() { break }
    }
  }
}

inline fn Selectors.add_route(edit self, text: [u8], terms: [Term]) fails TooLarge {
  for term in reverse terms {
    @routes.add_branch(Branch { relation: term.relation, name: @name_of(text, term.simple) })
  }

  @routes.end_route()
}

fn Selectors.add_route_with_not(edit self, text: [u8], terms: [Term]) fails TooLarge {
  steps = terms.reversed().map(term => Step {
    relation: term.relation,
    name: @name_of(text, term.simple),
    is_negated: term.is_negated,
  })

  elements = by_element(steps)
  for element in elements {
    var wanted = element.filter(step => not step.is_negated).map(step => step.name)
    if wanted.is_empty() { wanted.push(names.universal) }
    for i, name in wanted {
      @routes.add_branch(Branch {
        relation: if i == 0 { element[0].relation } else { :same },
        name,
      })
    }
  }

  // The forks say what each element has to lack, so selectors that share a node mean the same.
  for element in elements {
    @routes.add_fork(names.universal)
    for step in element {
      if step.is_negated { @routes.add_fork(step.name) }
    }
  }

  @routes.end_route()
  @steps_of[@entries.size] = steps
}

// Divides a selector's steps into those that are about each element.
fn by_element(steps: [Step]) -> List<[Step]> {
  var elements = List<[Step]>(), start = 0
  for end in 1..=steps.size {
    if end == steps.size or steps[end].relation != :same {
      elements.push(steps[start..end])
      start = end
    }
  }

  elements
}

inline fn Selectors.name_of(edit self, text: [u8], simple: Simple) -> Int fails TooLarge {
  word = text[simple.name.start..simple.name.end]
  match simple.role {
    :universal | :kind | :class =>
      @numbering.name(if simple.role == :class { :class } else { :kind }, word)
    :id => @numbering.mark(names.id_qualifier, word)
    :state => @numbering.mark(names.state_qualifier, word)
    :attribute => @numbering.mark(names.attribute_qualifier, word)
    :value => {
      // A resolver only looks up the value of an attribute that has a name.
      _ = @numbering.mark(names.attribute_qualifier, word)
      @numbering.mark(word, text[simple.value.start..simple.value.end])
    }
    :prefix => @numbering.prefix(word, text[simple.value.start..simple.value.end])
  }
}

// The branches that lead from the root to each selector's node. Each route in turn has a key for
// each of its branches and forks, and then one for its end.
pub type Routes { pub readonly keys: List<u32>, pub readonly count: Size }

// Has room for that many routes of the usual length.
pub fn Routes.new(room: Size = 0) -> Routes {
  var keys = List<u32>()
  keys.reserve_exact(4 * room)
  Routes { keys, count: 0 }
}

pub inline fn Routes.add_branch(edit self, branch: Branch) fails TooLarge {
  @keys.push(route_keys.of_branch(branch))
}

// Routes share a fork if they give it the same name. Only forks may come after one. A route's first
// fork has to have the universal name, so that a node with other children has just one.
pub fn Routes.add_fork(edit self, name: Int) fails TooLarge { @keys.push(route_keys.of_fork(name)) }

pub inline fn Routes.end_route(edit self) {
  @keys.push(route_keys.end)
  @count += 1
}

// Adds routes whose names were numbered separately.
pub inline fn Routes.append(edit self, other: Routes, rename: fn(Int) -> Int) fails TooLarge {
  for key in other.keys { @keys.push(route_keys.renamed(key, rename)) }
  @count += other.count
}

// Returns the index of each route's first key.
pub fn Routes.starts(self) -> List<Int> {
  var starts = List.filled(@count + 1, 0), route = 0
  for i, key in @keys {
    starts[route + 1] = i + 1
    route += Int(key == route_keys.end)
  }

  starts
}

// Puts what's asked of each element in the order that's likeliest to rule it out soon, and drops
// repeats, so ".a.b" and ".b.a" share a node. An element's kind has to have been added last.
fn Routes.order_asks(edit self, name_count: Size) {
  mentions = @count_mentions(name_count)
  var at = 0, kept = 0
  while at < @keys.size {
    first = @keys[at]
    var end = at + 1
    while end < @keys.size and route_keys.is_branch(first) & route_keys.is_about_same(@keys[end]) {
      end += 1
    }

    if end - at == 1 {
      @keys[kept] = first
      kept += 1
    } else {
      count = order_run(edit @keys[at..end], mentions)
      for i in 0..count { @keys[kept + i] = @keys[at + i] }
      kept += count
    }

    at = end
  }

  @keys.truncate(kept)
}

// Returns how many branches ask for each name.
inline fn Routes.count_mentions(self, name_count: Size) -> List<Int> {
  // Forks and ends add 0, which is quicker than skipping them, and needs one more place.
  var mentions = List.filled(name_count + 1, 0)
  for key in @keys {
    mentions[route_keys.name_of(key)] += Int(route_keys.is_branch(key))
  }

  mentions
}

// Orders the branches that are about one element, and returns how many are left. Marks count as
// classes.
//
// The rarest class leads to the fewest rules. The commonest comes next, since lacking that one
// rules out the most. The element being styled is asked for its kind before either. An ancestor is
// asked for it between them, since nearly any kind can be found somewhere above.
inline fn order_run(edit run: [u32], mentions: [Int]) -> Size {
  // The relation that leads to the element is set aside, for whichever branch ends up first.
  relation = route_keys.relation_of(run[0])
  run[0] = route_keys.with_relation(run[0], :same)

  last = run[run.size - 1]
  has_kind = not names.is_class(route_keys.name_of(last))
  class_count = run.size - Int(has_kind)
  run[..class_count].sort_by(key => (-mentions[route_keys.name_of(key)], key))
  var count = 1
  for i in 1..class_count {
    run[count] = run[i]
    count += Int(run[count] != run[count - 1])
  }

  run[..count].rotate_right(1)
  if has_kind {
    run[count] = last
    count += 1
    is_ancestor = relation != :same
    run[Int(is_ancestor)..count].rotate_right(1)
  }

  run[0] = route_keys.with_relation(run[0], relation)
  count
}
