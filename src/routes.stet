// Turns the rules' selectors into routes through the tree, and numbers their names on the way.

import ./batches { Batch }
import ./column_writer { TooLarge }
import ./conditions { Step }
import ./names { Numbering }
import ./selector { Reader, Simple, Term }
import ./styles { Entry, Rule }
import ./tree { Branch, Routes }

pub data BadSelector { rule: Int, offset: Int }

// There's an entry for each route. Those whose selectors have a ":not" also have steps.
pub data Selectors {
  numbering: Numbering,
  routes: Routes,
  entries: List<Entry>,
  steps_of: Map<Int, List<Step>>,
}

// The numbers are those that reading all the rules in turn would give.
pub fn of(rules: [Rule]) -> Selectors fails BadSelector | TooLarge {
  divided = batches.of(rules.size)
  var parts = divided.map(batch => Selectors.new(2 * batch.room(rules.size)))
  parts.parallel_each((i, edit part) => part.read(rules, divided[i]))
  var merged = parts.remove(0)
  for part in take parts {
    numbers = merged.numbering.merge(part.numbering)
    merged.routes.append(part.routes, name => names.renumbered(name, numbers))
    for route, steps in part.steps_of {
      merged.steps_of[merged.entries.size + route] =
        steps.map(step => Step { ..step, name: names.renumbered(step.name, numbers) })
    }

    merged.entries.extend(part.entries)
  }

  merged.routes.order_asks(merged.numbering.count())
  merged
}

fn Selectors.new(room: Size) -> Selectors {
  var entries = List<Entry>()
  entries.reserve_exact(room)
  Selectors { numbering: Numbering.new(), routes: Routes.new(room), entries, steps_of: Map() }
}

fn Selectors.read(edit self, rules: [Rule], batch: Batch) fails BadSelector | TooLarge {
  var terms = List<Term>()
  for rule in batch.start..batch.end {
    if rules.get(rule + 4) is some(later) {
      later.selector.bytes.prefetch(0)
      later.selector.bytes.prefetch(later.selector.size - 1)
    }

    text = rules[rule].selector
    var reader = Reader.new(text)
    loop {
      decreases reader.remaining()

      specificity = reader.selector(edit terms) catch e {
        fail BadSelector { rule, offset: e.offset }
      }

      if terms.any(term => term.is_negated) {
        @add_route_with_not(text, terms)
      } else {
        @add_route(text, terms)
      }

      @entries.push(Entry { specificity, rule })
      if not reader.eat_comma() { break }
    }
  }
}

inline fn Selectors.add_route(edit self, text: [u8], terms: [Term]) fails TooLarge {
  for term in reverse terms {
    @routes.add_branch(Branch { relation: term.relation, name: @name_of(text, term.simple) })
  }

  @routes.end_route()
}

fn Selectors.add_route_with_not(edit self, text: [u8], terms: [Term]) fails TooLarge {
  steps = terms.reversed().map(term => Step {
    relation: term.relation,
    name: @name_of(text, term.simple),
    is_negated: term.is_negated,
  })

  elements = by_element(steps)
  for element in elements {
    var wanted = element.filter(step => not step.is_negated).map(step => step.name)
    if wanted.is_empty() { wanted.push(names.universal) }
    for i, name in wanted {
      @routes.add_branch(Branch {
        relation: if i == 0 { element[0].relation } else { :same },
        name,
      })
    }
  }

  // The forks say what each element has to lack, so selectors that share a node mean the same.
  for element in elements {
    @routes.add_fork(names.universal)
    for step in element {
      if step.is_negated { @routes.add_fork(step.name) }
    }
  }

  @routes.end_route()
  @steps_of[@entries.size] = steps
}

// Divides a selector's steps into those that are about each element.
fn by_element(steps: [Step]) -> List<[Step]> {
  var elements = List<[Step]>(), start = 0
  for end in 1..=steps.size {
    if end == steps.size or steps[end].relation != :same {
      elements.push(steps[start..end])
      start = end
    }
  }

  elements
}

inline fn Selectors.name_of(edit self, text: [u8], simple: Simple) -> Int fails TooLarge {
  word = text[simple.name.start..simple.name.end]
  match simple.role {
    :universal | :kind | :class =>
      @numbering.name(if simple.role == :class { :class } else { :kind }, word)
    :id => @numbering.mark(names.id_qualifier, word)
    :state => @numbering.mark(names.state_qualifier, word)
    :attribute => @numbering.mark(names.attribute_qualifier, word)
    :value => {
      // A resolver only looks up the value of an attribute that has a name.
      _ = @numbering.mark(names.attribute_qualifier, word)
      @numbering.mark(word, text[simple.value.start..simple.value.end])
    }
    :prefix => @numbering.prefix(word, text[simple.value.start..simple.value.end])
  }
}
