import ./styles { Rule }

// Resolves one element among rules that all nearly match it.
fn branches_tried_among(near_misses: Int) -> Int {
  var rules: List<Rule> = [Rule { selector: ".page .row > span.on", properties: [("top", "0")] }]
  for i in 0..near_misses {
    for selector in [".c{i}", ".c{i} span", ".c{i} > span", "span.on.c{i}", ".c{i} .row > span"] {
      rules.push(Rule { selector, properties: [("top", "1")] })
    }
  }

  compiled = Sheet.compile(rules)
  var resolver = Resolver.new(compiled)
  winners = resolver.resolve([
    Element { kind: "body", classes: "page" },
    Element { kind: "div", classes: "row" },
    Element { kind: "span", classes: "on" },
  ])

  expect winners == [Winner { property: "top", value: "0", rule: 0 }]
  resolver.search.branches_tried
}

test "a hundred times as many rules that don't apply add no work" {
  tried = branches_tried_among(30)
  expect tried < 30 and branches_tried_among(3000) == tried
}

test "an element that has been seen before needs no search" {
  compiled = Sheet.compile([Rule { selector: "ul > li", properties: [("top", "0")] }])
  var resolver = Resolver.new(compiled)
  path = [Element { kind: "ul" }, Element { kind: "li", classes: "a-class-that-no-rule-mentions" }]
  first = resolver.resolve(path)
  _ = resolver.resolve(path[..1])
  resolver.search = Search.new()
  expect resolver.resolve(path) == first and resolver.search.branches_tried == 0
}

test "however many elements go by, the cache stays near its size" {
  compiled = Sheet.compile([Rule { selector: "ul > li", properties: [("top", "0")] }])
  var resolver = Resolver.new(compiled, cache_bytes: 2_000)
  resolver.enter(Element { kind: "ul" })
  for i in 0..1_000 {
    resolver.enter(Element { kind: "li", classes: "row-{i}" })
    expect resolver.appearance().size == 1
    expect resolver.bytes_used() < 3_000
    resolver.leave()
  }
}

test "a sibling's search skips the ancestors that led nowhere" {
  compiled = Sheet.compile(List.filled_by(100, i => {
    Rule { selector: if i == 0 { ".c0 p" } else { "nav .c{i} p" }, properties: [("top", "0")] }
  }))

  var resolver = Resolver.new(compiled)
  for i in 0..30 { resolver.enter(Element { kind: "div", classes: "c{i}" }) }
  tried = ["first", "second"].map(classes => {
    resolver.enter(Element { kind: "p", classes })
    expect resolver.appearance() == [Winner { property: "top", value: "0", rule: 0 }]
    resolver.leave()
    resolver.search.branches_tried
  })

  expect tried[0] > 50 and tried[1] == 2
}
