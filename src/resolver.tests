import ./styles { Rule }

// Resolves one element among rules that all nearly match it.
fn branches_tried_among(near_misses: Int) -> Int {
  var rules: List<Rule> = [Rule { selector: ".page .row > span.on", properties: [("top", "0")] }]
  for i in 0..near_misses {
    for selector in [".c{i}", ".c{i} span", ".c{i} > span", "span.on.c{i}", ".c{i} .row > span"] {
      rules.push(Rule { selector, properties: [("top", "1")] })
    }
  }

  compiled = Sheet.compile(rules)
  var resolver = Resolver.new(compiled)
  winners = resolver.resolve([
    Element { kind: "body", classes: "page" },
    Element { kind: "div", classes: "row" },
    Element { kind: "span", classes: "on" },
  ])

  expect winners == [Winner { property: "top", value: "0", rule: 0 }]
  resolver.search.branches_tried
}

test "a hundred times as many rules that don't apply add no work" {
  tried = branches_tried_among(30)
  expect tried < 30 and branches_tried_among(3000) == tried
}
