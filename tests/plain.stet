// The slow and obvious way, written from SPEC.md: test every rule separately. It's what the package
// is checked against, so it uses only the package's data types, and none of its code.

import styletree { Element, Rule, Winner }

data Step { kind: Text?, classes: List<Text>, needs_direct_parent: Bool }
data PlainRule { index: Int, steps: List<Step>, properties: List<(Text, Text)> }

pub type PlainSheet { rules: List<PlainRule> }

// The selectors have to be valid.
pub fn PlainSheet.new(rules: [Rule]) -> PlainSheet {
  var plain_rules = List<PlainRule>()
  for index, rule in rules {
    for selector in rule.selector.split(',') {
      plain_rules.push(PlainRule { index, steps: steps_of(selector), properties: rule.properties })
    }
  }

  PlainSheet { rules: plain_rules }
}

pub fn PlainSheet.resolve(self, path: [Element]) -> List<Winner> {
  var matching = List<read PlainRule>()
  for rule in @rules {
    if matches(rule.steps, path) { matching.push(rule) }
  }

  // The weakest rule is applied first, and each of the others paints over it.
  matching.sort_by(
    rule => (
      rule.steps.sum(step => step.classes.size),
      rule.steps.count(step => step.kind is not none),
      rule.index,
    )
  )

  var winners = List<Winner>()
  for rule in matching {
    for (property, value) in rule.properties {
      winners.retain(winner => winner.property != property)
      winners.push(Winner { property, value, rule: rule.index })
    }
  }

  winners.sort_with((a, b) => a.property < b.property)
  winners
}

fn steps_of(selector: Str) -> List<Step> {
  var steps = List<Step>(), needs_direct_parent = false
  for word in selector.replace(">", " > ").words() {
    if word != ">" {
      parts = word.split('.').map(part => copy part)
      kind = if parts[0] == "" or parts[0] == "*" { none } else { some(parts[0]) }
      steps.push(Step { kind, classes: parts[1..], needs_direct_parent })
    }

    needs_direct_parent = word == ">"
  }

  steps
}

// Whether the last step fits the last element, and the other steps fit above it.
fn matches(steps: [Step], path: [Element]) -> Bool {
  claim terminates

  step = steps.last() else return true
  element = path.last() else return false
  if step.kind is some(kind) and kind != element.kind { return false }
  if not step.classes.all(class => element.classes.words().has(class)) { return false }

  outer_steps = steps[..steps.size - 1]

  // allow(deep-input): it goes one level deeper for each step, and the tests' selectors are short.
  if step.needs_direct_parent { return matches(outer_steps, path[..path.size - 1]) }
  for size in 0..path.size {
    if matches(outer_steps, path[..size]) { return true }
  }

  false
}
