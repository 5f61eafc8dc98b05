// The slow and obvious way, written from SPEC.md and the tickets: test every rule separately. It's
// what the package is checked against, so it uses only the package's data types, and none of its
// code.

import styletree { Element, Rule, Winner }

type Ask =
  | kind(Text)
  | class(Text)
  | id(Text)
  | state(Text)
  | attribute(Text)
  | value(Text, Text)
  | start(Text, Text)

// Each ask comes with the answer that it needs, which is false inside a ":not".
data Step { asks: List<(Ask, Bool)>, needs_direct_parent: Bool }
data PlainRule { index: Int, steps: List<Step>, properties: List<(Text, Text)> }

pub type PlainSheet { rules: List<PlainRule> }

// The selectors have to be valid.
pub fn PlainSheet.new(rules: [Rule]) -> PlainSheet {
  var plain_rules = List<PlainRule>()
  for index, rule in rules {
    for steps in selectors_in(rule.selector) {
      plain_rules.push(PlainRule { index, steps, properties: rule.properties })
    }
  }

  PlainSheet { rules: plain_rules }
}

pub fn PlainSheet.resolve(self, path: [Element]) -> List<Winner> {
  var matching = List<read PlainRule>()
  for rule in @rules {
    if matches(rule.steps, path) { matching.push(rule) }
  }

  // The weakest rule is applied first, and each of the others paints over it.
  matching.sort_by(rule => (specificity_of(rule.steps), rule.index))

  var winners = List<Winner>()
  for rule in matching {
    for (property, value) in rule.properties {
      winners.retain(winner => winner.property != property)
      winners.push(Winner { property, value, rule: rule.index })
    }
  }

  winners.sort_with((a, b) => a.property < b.property)
  winners
}

fn specificity_of(steps: [Step]) -> (Int, Int, Int) {
  asks = steps.flat_map(step => step.asks)
  (ids, kinds) =
    (asks.count(((ask, _)) => ask is :id(_)), asks.count(((ask, _)) => ask is :kind(_)))
  (ids, asks.size - ids - kinds, kinds)
}

fn selectors_in(text: Str) -> List<List<Step>> {
  var selectors: List<List<Step>> = [[]], rest = text.trim(), needs_direct_parent = false
  while not rest.is_empty() {
    if eat(edit rest, ",") {
      selectors.push([])
    } else if eat(edit rest, ">") {
      needs_direct_parent = true
    } else {
      selectors[selectors.size - 1].push(Step { asks: read_asks(edit rest), needs_direct_parent })
      needs_direct_parent = false
    }

    rest = rest.trim()
  }

  selectors
}

fn read_asks(edit rest: Str) -> List<(Ask, Bool)> {
  var asks = List<(Ask, Bool)>()
  _ = eat(edit rest, "*")
  while rest.get(0) is some(byte) and not byte.is_space() and byte is not ',' | '>' {
    if eat(edit rest, ":not(") {
      rest = rest.trim()
      asks.push((read_ask(edit rest), false))
      rest = rest.trim()[1..]
    } else {
      asks.push((read_ask(edit rest), true))
    }
  }

  asks
}

fn read_ask(edit rest: Str) -> Ask {
  if eat(edit rest, ".") { return :class(read_word(edit rest)) }
  if eat(edit rest, "#") { return :id(read_word(edit rest)) }
  if eat(edit rest, ":") { return :state(read_word(edit rest)) }
  if not eat(edit rest, "[") { return :kind(read_word(edit rest)) }
  name = read_word(edit rest)
  rest = rest.trim()
  ask: Ask = if eat(edit rest, "=") {
    :value(name, read_word(edit rest))
  } else if eat(edit rest, "^=") {
    :start(name, read_word(edit rest))
  } else {
    :attribute(name)
  }

  rest = rest.trim()[1..]
  ask
}

// Reads a name, or a value in quotes.
fn read_word(edit rest: Str) -> Text {
  text = rest.trim()
  if text[0] is '"' | '\'' {
    end = 1 + text.bytes[1..].find_or_end(text[0])
    rest = text[end + 1..]
    return text[1..end]
  }

  end = text.bytes.find_where(byte => byte.is_space() or ".#:[]^=),>".has(byte)) else text.size
  rest = text[end..]
  text[..end]
}

fn eat(edit rest: Str, prefix: Str) -> Bool {
  from rest

  rest = rest.strip_prefix(prefix) else return false
  true
}

fn has(element: Element, ask: Ask) -> Bool {
  match ask {
    :kind(name) => element.kind == name
    :class(name) => element.classes.words().has(name)
    :id(name) => element.id == name
    :state(name) => element.states.words().has(name)
    :attribute(name) => element.attributes.any(pair => pair.0 == name)
    :value(name, value) =>
      element.attributes.first_where(pair => pair.0 == name) is some(pair) and pair.1 == value
    :start(name, start) => element.attributes.first_where(pair => pair.0 == name) is some(pair)
      and not start.is_empty()
      and pair.1.starts_with(start)
  }
}

// Whether the last step fits the last element, and the other steps fit above it.
fn matches(steps: [Step], path: [Element]) -> Bool {
  claim terminates

  step = steps.last() else return true
  element = path.last() else return false
  if not step.asks.all(((ask, answer)) => has(element, ask) == answer) { return false }

  outer_steps = steps[..steps.size - 1]

  // allow(deep-input): it goes one level deeper for each step, and the tests' selectors are short.
  if step.needs_direct_parent { return matches(outer_steps, path[..path.size - 1]) }
  for size in 0..path.size {
    if matches(outer_steps, path[..size]) { return true }
  }

  false
}
