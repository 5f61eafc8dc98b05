// Makes rules and sheets from lists of selectors, for tests and benchmarks.

import styletree { Element, Resolver, Rule, Sheet }

// Puts each number below `count` in place of the N.
pub fn numbered(shape: Str, count: Size) -> List<Text> {
  List.filled_by(count, i => shape.replace("N", "{i}"))
}

// Every choice of that many of the classes, as a selector.
pub fn choices(classes: [Text], count: Int) -> List<Text> {
  max_depth 10

  if count == 0 { return [""] }
  List.filled_by(classes.size, i => i).flat_map(i => {
    choices(classes[i + 1..], count - 1).map(rest => ".{classes[i]}{rest}")
  })
}

// Makes a rule of each selector. They all set the same properties.
pub fn rules_of(selectors: [Text], properties: [(Text, Text)] = []) -> List<Rule> {
  selectors.map(selector => Rule { selector, properties })
}

pub fn sheet_of(selectors: [Text], properties: [(Text, Text)] = []) -> Sheet {
  Sheet.compile(rules_of(selectors, properties))
}

// Returns the indexes of the selectors that match a path's last element.
pub fn matching(selectors: [Text], path: [Element]) -> List<Int> {
  sheet = Sheet.compile(List.filled_by(selectors.size, i => {
    Rule { selector: selectors[i], properties: [("p{i}", "")] }
  }))

  var resolver = Resolver.new(sheet)
  resolver.resolve(path).map(winner => winner.rule)
}
