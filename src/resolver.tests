import random
import sim
import ./styles { Rule }
import ../tests/sheets { numbered, rules_of, sheet_of }

const top: List<(Text, Text)> = [("top", "0")]

// Resolves one element among rules that all nearly match it.
fn branches_tried_among(near_misses: Int) -> Int {
  var rules = rules_of([".page .row > span.on"], top)
  for i in 0..near_misses {
    selectors: List<Text> = [
      ".c{i}",
      ".c{i} span",
      ".c{i} > span",
      "span.on.c{i}",
      ".c{i} .row > span",
    ]
    rules += rules_of(selectors, [("top", "1")])
  }

  compiled = Sheet.compile(rules)
  var resolver = Resolver.new(compiled)
  winners = resolver.resolve([
    Element { kind: "body", classes: "page" },
    Element { kind: "div", classes: "row" },
    Element { kind: "span", classes: "on" },
  ])

  expect winners == [Winner { property: "top", value: "0", rule: 0 }]
  resolver.search.branches_tried
}

test "a hundred times as many rules that don't apply add no work" {
  tried = branches_tried_among(30)
  expect tried < 30 and branches_tried_among(3000) == tried
}

// Every other rule asks the button or an ancestor for something of its own, beside its ":not".
fn branches_tried_beside_negations(count: Int) -> Int {
  var rules = rules_of(["button:not(.off)"], top)
  for i in 0..count {
    for shape in [
      ":not(.aN).bN",
      ".bN:not(.aN)",
      "bN.on:not(.aN)",
      "button:not(#aN)#bN",
      ":not(:aN):bN:not(aN)",
      ":not([aN])[type=bN]",
      ":not([type^=aN])[type^=subN]",
      ":not(.aN) .bN",
      ".bN :not(.aN)",
      ".bN > button:not(.aN)",
      ".bN form:not(.aN) > *",
    ] {
      rules.push(Rule { selector: shape.replace("N", "{i}"), properties: [("top", "1")] })
    }
  }

  compiled = Sheet.compile(rules)
  var resolver = Resolver.new(compiled)
  winners = resolver.resolve([
    Element { kind: "body" },
    Element { kind: "form" },
    Element { kind: "button", classes: "on", attributes: [("type", "submit")] },
  ])

  expect winners == [Winner { property: "top", value: "0", rule: 0 }]
  expect resolver.search.found.size == 1
  resolver.search.branches_tried
}

test "rules that don't apply add no work if they have a :not, wherever it's written" {
  tried = branches_tried_beside_negations(30)
  expect tried < 40 and branches_tried_beside_negations(3000) == tried
}

// Returns how many branches are tried for a paragraph, once one of its siblings has been styled.
fn branches_tried_inside(outer: [Text], classes: Str, selectors: [Text]) -> Int {
  compiled = sheet_of(selectors)
  var resolver = Resolver.new(compiled)
  for own in outer { resolver.enter(Element { kind: "div", classes: own }) }
  for own in ["{classes} first", "{classes} second"] {
    resolver.enter(Element { kind: "p", classes: own })
    _ = resolver.appearance()
    resolver.leave()
  }

  resolver.search.branches_tried
}

test "what only its ancestors have adds no work for an element, wherever rules ask for it" (
  seed: u64,
) {
  var rng = random.new(seed), selectors: List<Text> = ["p", ".own", ".a0 p"]
  depth = rng.between(150, 300)
  outer = List.filled_by(depth, i => "a{i} b{i}")
  shapes = [".aN", "p.aN", ".own.aN", ".aN.bN", ".b0 .aN", ".bN > p.aN", ".aN:not(.b0)", ".xN p"]
  for shape in shapes.filter(_ => rng.chance(0.4)) {
    selectors += numbered(shape, rng.between(1, depth))
  }

  // It gets to five nodes at most, and may read the 24 children of each one that isn't wide.
  expect branches_tried_inside(outer, "own", selectors) <= 5 * 24
}

test "rules for choices of an element's classes and one thing more add no work" (seed: u64) {
  var rng = random.new(seed)
  classes = numbered("uN", 12)
  lacked = ["button", ".missing", ".missingN", "#missing", ":missingN", "[missing]"][rng.below(6)]
  shape = ["_", "div _", "_:not(.off)", "_ > p"][rng.below(4)]
  selectors = List.filled_by(300, i => {
    var asks = List.filled_by(5, _ => ".{classes[rng.below(classes.size)]}")
    asks.insert(if lacked == "button" { 0 } else { rng.below(6) }, lacked.replace("N", "{i}"))
    shape.replace("_", asks.join(""))
  })

  // It may take a branch for each of its classes, and then try the one for what's lacked.
  own = classes.join(" ")
  expect branches_tried_inside([own], own, selectors) <= 4 * classes.size
}

test "rules with the same :not are tested once" {
  compiled = sheet_of(List<Text>.filled(2_000, "p:not(.a)"))
  var resolver = Resolver.new(compiled)
  _ = resolver.resolve([Element { kind: "p" }])
  expect resolver.search.found.size == 1
}

test "an element that has been seen before needs no search" {
  compiled = sheet_of(["ul > li"], top)
  var resolver = Resolver.new(compiled)
  path = [Element { kind: "ul" }, Element { kind: "li", classes: "a-class-that-no-rule-mentions" }]
  first = resolver.resolve(path)
  _ = resolver.resolve(path[..1])
  resolver.search = Search.new(resolver.parts.tree, Lineage.new(0))
  expect resolver.resolve(path) == first and resolver.search.branches_tried == 0
}

test "however many elements go by, the cache stays near its size" {
  compiled = sheet_of(["ul > li"], top)
  var resolver = Resolver.new(compiled, cache_bytes: 2_000)
  resolver.enter(Element { kind: "ul" })
  for i in 0..1_000 {
    resolver.enter(Element { kind: "li", classes: "row-{i}" })
    expect resolver.appearance().size == 1
    expect resolver.bytes_used() < 3_000
    resolver.leave()
  }
}

test "ids, states, attributes and values that no rule mentions take no room, however long they are" {
  compiled = sheet_of(["ul > li, #a, :b, [c=d]"], top)
  var resolver = Resolver.new(compiled)
  first =
    resolver.resolve([Element { kind: "ul", attributes: [("c", "")] }, Element { kind: "li" }])
  used = resolver.bytes_used()
  for text in ["ul", "li", "a c", "x".repeat(70_000)] {
    list = Element { kind: "ul", id: text, states: text, attributes: [(text, text), ("c", text)] }
    expect resolver.resolve([list, Element { kind: "li" }]) == first
    resolver.leave()
    resolver.enter(Element { ..list, kind: "li", attributes: [(text, "d")] })
    expect resolver.appearance() == first and resolver.bytes_used() == used
  }
}

test "the rest of a value takes no room, after the starts that rules mention" {
  compiled = sheet_of(["[k^=ab] li, [k^=abcd], [k^='']"], top)
  var resolver = Resolver.new(compiled)
  first =
    resolver.resolve([Element { kind: "ul", attributes: [("k", "ab")] }, Element { kind: "li" }])
  used = resolver.bytes_used()
  for value in ["aba", "abc", "abce", "ab".repeat(70_000)] {
    list = Element { kind: "ul", attributes: [("k", value)] }
    expect resolver.resolve([list, Element { kind: "li" }]) == first
    expect first.size == 1 and resolver.bytes_used() == used
  }
}

// Each row has an id, a state, a key and an attribute of its own, and none has what's lacked.
test "marks that rules mention take no room, if the row or its cell lacks something else" (
  seed: u64,
) {
  var rng = random.new(seed), selectors: List<Text> = ["tr[key] > td", "#r0 td"]
  for _ in 0..rng.between(1, 4) {
    own = ["#rN", ":sN", "[key='N/x']", "[key^='N/']", "[aN]", "[aN=v]"][rng.below(6)]
    lacked = [".off", ".offN", "#offN", ":off", "[off]", "[key=off]"][rng.below(6)]
    shapes = ["b@", "@!", "tr!@", "@! > td", "@ b", "@ > td!", "b:not(@)", "@!:not(.x) td"]
    shape = shapes[rng.below(shapes.size)].replace("@", own).replace("!", lacked)
    selectors += numbered(shape, 40)
  }

  compiled = sheet_of(selectors)
  var resolver = Resolver.new(compiled), sizes = List<Int>()
  is_walked = rng.chance(0.5)
  for i in 0..40 {
    attributes: List<(Text, Text)> = [("key", "{i}/x"), ("a{i}", "v")]
    row = Element { kind: "tr", id: "r{i}", attributes, states: "s{i}" }
    if is_walked {
      resolver.enter(row)
      _ = resolver.appearance()
      resolver.enter(Element { kind: "td" })
      _ = resolver.appearance()
      resolver.leave()
      resolver.leave()
    } else {
      _ = resolver.resolve([row, Element { kind: "td" }])
    }

    sizes.push(resolver.bytes_used())
  }

  // Row 0 has a rule of its own, and the others look alike, so they should share their records.
  expect sizes[39] == sizes[1]
}

test "starts that begin with one another aren't listed for an element that their rules rule out" (
  seed: u64,
) {
  var rng = random.new(seed)
  lacked = [["b", "i"], [".off", "p.off"], ["b.on", "i.cN"], ["b", "b"]][rng.below(4)]
  shape = ["_", "div _", "_ > p", "_:not(.x)"][rng.below(4)]
  compiled = sheet_of(List.filled_by(rng.between(70, 100), i => {
    ask = "{lacked[rng.below(2)].replace("N", "{i}")}[k^={"a".repeat(i + 1)}]"
    shape.replace("_", ask)
  }))

  var resolver = Resolver.new(compiled)
  resolver.enter(Element { kind: "p", classes: "on", attributes: [("k", "a".repeat(100))] })
  expect resolver.marks.at(0).kept.size + resolver.marks.at(0).left_out.size <= 1
}

test "a mark that comes to matter is put where the next visit will look for it" {
  compiled = sheet_of([":b #a:c[d] p, :e"], top)
  var resolver = Resolver.new(compiled)
  _ = resolver.resolve([Element { kind: "i", states: "e" }])
  path = [
    Element { kind: "body", states: "b" },
    Element { kind: "div", id: "a", states: "c e", attributes: [("d", "")] },
    Element { kind: "p" },
  ]

  expect resolver.resolve(path).size == 1
  (record, used) = (resolver.history.current, resolver.bytes_used())
  expect resolver.resolve(path).size == 1
  expect resolver.history.current == record and resolver.bytes_used() == used
}

test "a mark is put back even on or above an element that's too long to remember" {
  compiled = sheet_of(["#a > #b.c > p"], top)
  var resolver = Resolver.new(compiled)
  classes = "c {"x".repeat(70_000)}"
  path = [
    Element { kind: "i", id: "a" },
    Element { kind: "i", id: "b", classes },
    Element { kind: "p" },
  ]
  expect resolver.resolve(path).size == 1
}

test "a mark that comes to matter late in a walk doesn't make the next walk start over" {
  compiled = sheet_of(["#app b"])
  var resolver = Resolver.new(compiled), sizes = List<Int>()
  for _ in 0..2 {
    resolver.enter(Element { kind: "body", id: "app" })
    for i in 0..=5_000 {
      resolver.enter(Element { kind: if i == 5_000 { "b" } else { "p" }, classes: "z{i}" })
      _ = resolver.appearance()
      resolver.leave()
    }

    resolver.leave()
    sizes.push(resolver.bytes_used())
  }

  expect sizes[1] - sizes[0] < sizes[0] / 5
}

test "a sibling's search skips the ancestors that led nowhere" {
  compiled = sheet_of([".c0 p"] + numbered("nav .cN p", 100)[1..], top)
  var resolver = Resolver.new(compiled)
  for i in 0..30 { resolver.enter(Element { kind: "div", classes: "c{i}" }) }
  tried = ["first", "second"].map(classes => {
    resolver.enter(Element { kind: "p", classes })
    expect resolver.appearance() == [Winner { property: "top", value: "0", rule: 0 }]
    resolver.leave()
    resolver.search.branches_tried
  })

  expect tried[0] > 50 and tried[1] == 2
}

// Styles 300 children of one element, each with another choice of the classes c0 to c8, and passes
// `check` the resolver after each. Returns the most children that it remembered at one time.
fn most_remembered(rules: [Rule], cache_bytes: Size, check: fn(Resolver)) -> Int {
  compiled = Sheet.compile(rules)
  var resolver = Resolver.new(compiled, cache_bytes), remembered = 0, most = 0, previous = 0
  resolver.enter(Element { kind: "ul", classes: outer_classes() })
  for classes in class_choices() {
    resolver.enter(Element { kind: "li", classes })
    _ = resolver.appearance()
    check(resolver)

    // Records lie end to end, so this sees the resolver forget without trusting its count of bytes.
    record = resolver.history.record_at(1)
    remembered = if record > previous { remembered + 1 } else { 1 }
    (most, previous) = (max(most, remembered), record)
    resolver.leave()
  }

  most
}

fn outer_classes() -> Text { numbered("uN", 250).join(" ") }

fn class_choices() -> List<Text> {
  List.filled_by(300, i => {
    List.filled_by(9, bit => if (i >> bit) % 2 == 1 { "c{bit}" } else { "" }).join(" ")
  })
}

fn class_rules() -> List<Rule> { rules_of(numbered(".cN", 9)) }

test "the elements themselves count toward the cache's size" {
  // No rule matches, and each child takes 40 to 70 bytes.
  expect 100 <= most_remembered([], 7_000, _ => {}) <= 175
}

test "elements' marks count toward the cache's size" {
  states = outer_classes()
  compiled = sheet_of([":{states.replace(" ", ":")}"] + numbered("#rN", 300))
  var resolver = Resolver.new(compiled, cache_bytes: 10_000), most = 0
  for i in 0..300 {
    _ = resolver.resolve([Element { kind: "li", id: "r{i}", states }])
    most = max(most, resolver.history.record_at(0))
  }

  // Each has 251 marks, which take 2 bytes each.
  expect 8_000 < most < 11_000
}

test "lists of matches count toward the cache's size, and are forgotten with the elements" {
  // Each child matches over 250 nodes, which take 4 bytes each.
  rules = class_rules() + rules_of(numbered(".uN li", 250))
  most =
    most_remembered(rules, 20_000, resolver => { expect resolver.matches.bytes_used() < 22_000 })

  expect 15 <= most <= 21
}

test "looks count toward the cache's size" {
  // Each child has 200 winners, which take 6 bytes each.
  properties = List.filled_by(200, i => ("p{i}", "{i}"))
  rules = class_rules() + [Rule { selector: "li", properties }]
  most = most_remembered(rules, 24_000, resolver => { expect resolver.looks.bytes_used() < 26_000 })

  expect 15 <= most <= 21
}

// What most of the cache is spent on.
type Load = elements | matches | looks
type Loads = List<Load> where it.size <= 4

// Styles children of the current element until the resolver forgets. This asks for no list of
// winners, so that nearly all that it allocates is the cache's.
fn Resolver.fill_cache(edit self, kind: Str, choices: [Text]) {
  for classes in choices {
    before = @bytes_used()
    @enter(Element { kind, classes })
    @work_out_look()
    @leave()
    if @bytes_used() < before { return }
  }

  panic("that many children don't fit in the cache")
}

// Memory that was kept for one load would come on top of what the next one takes.
test "whatever filled the cache, forgetting gives its memory back" (loads: Loads) {
  compiled = Sheet.compile(
    class_rules()
      + rules_of(numbered(".uN matches", 250))
      + [Rule { selector: "looks", properties: List.filled_by(200, i => ("p{i}", "0")) }]
  )

  var resolver = Resolver.new(compiled, cache_bytes: 50_000)
  resolver.enter(Element { kind: "ul", classes: outer_classes() })
  choices = class_choices()
  for load in loads {
    kind = if load == :elements { "x".repeat(1_000) } else { copy load.name }
    expect sim.bytes_allocated(() => resolver.fill_cache(kind, choices)) >= 45_000
  }
}

test "the cache takes 128 MB unless the caller chooses, and 256 MB at most" {
  compiled = Sheet.compile([])
  expect Resolver.new(compiled).cache_bytes == 128 << 20
  expect Resolver.new(compiled, (256 << 20) - 1).cache_bytes == (256 << 20) - 1
  expect Resolver.new(compiled, each((256 << 20) + 1, 1 << 56)).cache_bytes == 256 << 20
}

test "open elements that outgrow the cache aren't copied at every step" {
  compiled = Sheet.compile([])
  var resolver = Resolver.new(compiled, cache_bytes: 0), copies = 0
  for _ in 0..1_000 {
    before = resolver.kept_bytes
    resolver.enter(Element { kind: "div" })
    copies += Int(resolver.kept_bytes != before)
  }

  expect 0 < copies < 15
}

test "an element takes no more memory for coming after a deep path" {
  compiled = sheet_of(numbered(".uN", 250))
  classes = outer_classes()
  allocated = [1, 5_000].map(depth => {
    var resolver = Resolver.new(compiled)
    _ = resolver.resolve(List.filled(depth, Element { kind: "div" }))
    sim.bytes_allocated(() => { _ = resolver.resolve([Element { kind: "p", classes }]) })
  })

  expect allocated[1] < 2 * allocated[0]
}
