// The tree gives the same answers as testing every rule separately.

import random { Rng }
import styletree { Resolver, Rule, Sheet }
import ./nodes { Node, elements }
import ./plain { PlainSheet }

// Kinds and classes are drawn from the same few words, so that rules often match and often tie.
fn word(edit rng: Rng, words: Int) -> Text { "w{rng.below(words)}" }

const odd_values = ["", "w0 w1", "a, b > c]"]
const starts = ["", "w", "w0", "w1", "w0 ", "w0 w1", "w0 w2", "a, b"]

fn random_mark(edit rng: Rng, words: Int) -> Text {
  name = word(edit rng, words)
  match rng.below(7) {
    0 => "#{name}"
    1 => ":{name}"
    2 => "[{name}]"
    3 => "[{name}={word(edit rng, 2)}]"
    4 => "[ {name} = '{odd_values[rng.below(3)]}' ]"
    else => "[{name}^='{starts[rng.below(starts.size)]}']"
  }
}

fn random_negation(edit rng: Rng, words: Int) -> Text {
  inner = if rng.chance(0.5) {
    random_mark(edit rng, words)
  } else {
    "{["", "."][rng.below(2)]}{word(edit rng, words)}"
  }

  ":not({inner})"
}

// A selector that's plain has only kinds and classes.
fn random_selector(edit rng: Rng, words: Int, is_plain: Bool) -> Text {
  var text = ""
  for step in 0..rng.between(1, 4) {
    if step > 0 {
      text.add(if rng.chance(0.5) { " > " } else { " " })
    }

    text.add(if rng.chance(0.5) { "*" } else { word(edit rng, words) })
    while rng.chance(if is_plain { 0.35 } else { 0.5 }) {
      text.add(match if is_plain { 0 } else { rng.below(4) } {
        0 => ".{word(edit rng, words)}"
        1 => random_mark(edit rng, words)
        else => random_negation(edit rng, words)
      })
    }
  }

  text
}

// Each rule also sets a property of its own, so that a wrong match can't hide behind another rule.
fn random_rules(edit rng: Rng, count: Int, words: Int) -> List<Rule> {
  plain_share = [1.0, 0.5, 0.1][rng.below(3)]
  List.filled_by(count, index => {
    is_plain = rng.chance(plain_share)
    var properties = List.filled_by(rng.below(4), _ => ("p{rng.below(5)}", "v{rng.below(3)}"))
    if rng.chance(0.7) { properties.push(("only-{index}", "yes")) }
    var selector = random_selector(edit rng, words, is_plain)
    while rng.chance(0.1) {
      selector.add(", {random_selector(edit rng, words, is_plain)}")
    }

    Rule { selector, properties }
  })
}

// One word more than the rules use, which the sheet has never heard of.
fn random_node(edit rng: Rng, words: Int) -> Node {
  var node = Node { kind: word(edit rng, words + 1), classes: random_words(edit rng, words + 1) }
  if rng.chance(0.3) { node.id = word(edit rng, words + 1) }
  if rng.chance(0.3) { node.states = random_words(edit rng, words + 1) }
  while rng.chance(0.4) {
    value = if rng.chance(0.6) { word(edit rng, 3) } else { copy odd_values[rng.below(3)] }
    node.attributes.push((word(edit rng, words + 1), value))
  }

  node
}

fn random_words(edit rng: Rng, words: Int) -> Text {
  List.filled_by(rng.below(4), _ => word(edit rng, words)).join(" ")
}

// Wanders up and down a random document with one resolver, starting `depth` elements down.
fn compare_on_a_walk(edit rng: Rng, rules: [Rule], words: Int, depth: Int, steps: Int) {
  sheet = Sheet.load(Sheet.compile(rules).bytes)
  plain_sheet = PlainSheet.new(rules)
  var resolver = Resolver.new(sheet)
  var nodes = List.filled_by(depth, _ => random_node(edit rng, words))
  expect resolver.resolve(elements(nodes)) == plain_sheet.resolve(elements(nodes))
  for _ in 0..steps {
    if nodes.size > 0 and rng.chance(0.45) {
      nodes.pop()
      resolver.leave()
    } else {
      node = random_node(edit rng, words)
      resolver.enter(node.element())
      nodes.push(node)
    }

    expect resolver.appearance() == plain_sheet.resolve(elements(nodes))
  }
}

test "a few rules that overlap heavily" (seed: u64) {
  var rng = random.new(seed)
  rules = random_rules(edit rng, 30, words: 2)
  compare_on_a_walk(edit rng, rules, words: 2, depth: 0, steps: 30)
}

test "enough rules and names to give nodes many children" (seed: u64) {
  var rng = random.new(seed)
  rules = random_rules(edit rng, 600, words: 20)
  compare_on_a_walk(edit rng, rules, words: 20, depth: 5, steps: 6)
}

test "enough rules to be compiled in batches, which meet their words in different orders" (
  seed: u64,
) {
  var rng = random.new(seed)
  rules = random_rules(edit rng, 1_001, words: 8)
  compare_on_a_walk(edit rng, rules, words: 8, depth: 3, steps: 2)
}

test "paths about 64 and 128 deep, where a set of depths gains a word" (
  seed: u64,
  is_deeper: Bool,
) {
  var rng = random.new(seed)
  rules = random_rules(edit rng, 15, words: 5)
  compare_on_a_walk(edit rng, rules, words: 5, depth: if is_deeper { 128 } else { 64 }, steps: 8)
}

// Each ending gets so many rules that its node's children are looked up, and not read in turn.
test "wide nodes, reached at one depth or several, on short paths and long" (seed: u64) {
  var rng = random.new(seed), rules = List<Rule>()
  for ending in ["*", "w0 *", "w1 > *", "* .w2"] {
    for i in 0..10 {
      for selector in [".w{i} {ending}", ".w{i} > {ending}", ".w{i}.w0 {ending}", "w{i} {ending}"] {
        rules.push(Rule { selector, properties: [(selector, "yes")] })
      }
    }
  }

  for i in 0..30 {
    rules.push(Rule { selector: ".w0.w{i} w1", properties: [("pair-{i}", "yes")] })
  }

  compare_on_a_walk(edit rng, rules, words: 4, depth: [0, 6, 64][rng.below(3)], steps: 8)
}

// The search remembers which ancestors led to a selector's node, whether or not its :not then held.
test "wide nodes that lead to a :not, and many selectors that differ only in theirs" (seed: u64) {
  var rng = random.new(seed), rules = List<Rule>()
  for i in 0..30 {
    (outer, inner) = (random_negation(edit rng, 4), random_negation(edit rng, 4))
    for selector in [".w{i}{outer} {inner}", ".w{i} > *", ":not(.w{i})", ":not(w{i}) > w0{inner}"] {
      rules.push(Rule { selector, properties: [(selector, "yes")] })
    }
  }

  compare_on_a_walk(edit rng, rules, words: 4, depth: [0, 6, 64][rng.below(3)], steps: 12)
}

// A wide node remembers which ancestors led to a match. Here they lead to more wide nodes, and each
// rule needs two or three particular ancestors, so that the answer changes often.
test "wide nodes below wide nodes, on a long walk" (seed: u64) {
  var rng = random.new(seed), rules = List<Rule>()
  for ending in ["*", "w0 *", "w1 > *", ".w2 w3"] {
    for i in 0..26 {
      outer = "{word(edit rng, 6)}{[" ", " > "][rng.below(2)]}"
      selector = "{outer}{["", "."][i % 2]}w{i / 2} {ending}"
      rules.push(Rule { selector, properties: [(selector, "yes")] })
    }
  }

  (depth, steps) = if rng.chance(0.8) { (6, 40) } else { (63, 8) }
  compare_on_a_walk(edit rng, rules, words: 6, depth: depth, steps: steps)
}

// With so few words, elements often repeat, both under the same ancestors and under others. The
// small caches fill up at every sort of moment.
test "a document that's styled again and again, as it changes" (seed: u64) {
  var rng = random.new(seed)
  rules = random_rules(edit rng, 30, words: 2)
  sheet = Sheet.compile(rules)
  plain_sheet = PlainSheet.new(rules)
  var resolver = Resolver.new(sheet, cache_bytes: [0, 500, 3_000, 1 << 40][rng.below(4)])
  palette = List.filled_by(3, _ => random_node(edit rng, 2))
  var document = List.filled_by(20, _ => (rng.below(3), palette[rng.below(palette.size)]))
  for _ in 0..4 {
    document[rng.below(document.size)].1 = random_node(edit rng, 2)

    // This one keeps its kind and classes, so only its marks tell it from what it was.
    edit changed = document[rng.below(document.size)].1
    changed = Node { ..random_node(edit rng, 2), kind: changed.kind, classes: changed.classes }
    var nodes = List<Node>()
    expect resolver.resolve([]).is_empty()
    for (levels_up, node) in document {
      for _ in 0..min(levels_up, nodes.size) {
        nodes.pop()
        resolver.leave()
      }

      nodes.push(node)
      resolver.enter(node.element())
      if rng.chance(0.3) { continue }
      expected = plain_sheet.resolve(elements(nodes))
      expect resolver.appearance() == expected
      if rng.chance(0.3) { expect resolver.resolve(elements(nodes)) == expected }
      expect resolver.depth() == nodes.size
    }
  }
}

// Each mark is in only a rule or two, so a resolver leaves it out until it matters. That may be for
// an element far below, after others have been styled without it.
test "marks that few rules mention, and that seldom matter" (seed: u64) {
  var rng = random.new(seed)
  rules = List.filled_by(rng.between(1, 12), index => {
    compounds = List.filled_by(rng.between(1, 3), _ => {
      asks = List.filled_by(rng.below(3), _ => match rng.below(6) {
        0 => ".{word(edit rng, 2)}"
        1 => random_negation(edit rng, 3)
        else => random_mark(edit rng, 3)
      })

      "{["*", "w0", "w1"][rng.below(3)]}{asks.join("")}"
    })

    Rule { selector: compounds.join([" ", " > "][rng.below(2)]), properties: [("p{index}", "")] }
  })

  sheet = Sheet.load(Sheet.compile(rules).bytes)
  plain_sheet = PlainSheet.new(rules)
  var resolver = Resolver.new(sheet, cache_bytes: [0, 1_000, 1 << 40][rng.below(3)])
  var nodes = List<Node>()
  for _ in 0..40 {
    for _ in 0..min(rng.below(3), nodes.size) {
      nodes.pop()
      resolver.leave()
    }

    nodes.push(Node { ..random_node(edit rng, 2), kind: word(edit rng, 2) })
    if rng.chance(0.2) {
      expect resolver.resolve(elements(nodes)) == plain_sheet.resolve(elements(nodes))
      continue
    }

    resolver.enter(nodes[nodes.size - 1].element())
    if rng.chance(0.6) {
      expect resolver.appearance() == plain_sheet.resolve(elements(nodes))
    }
  }
}

fn random_letters(edit rng: Rng, most: Int) -> Text {
  List.filled_by(rng.below(most + 1), _ => ["a", "é", "è"][rng.below(3)]).join("")
}

// The larger sheet is compiled in batches, which meet the same starts in different orders.
test "many starts that begin with one another, beside whole values" (seed: u64) {
  var rng = random.new(seed)
  rules = List.filled_by([5, 60, 1_001][rng.below(3)], index => {
    operator = if rng.chance(0.8) { "^=" } else { "=" }
    ask = "[{word(edit rng, 2)}{operator}'{random_letters(edit rng, 5)}']"
    selector = ["_", "_", "_ *", "_ > *", "[w0^=a]:not(_)"][rng.below(5)].replace("_", ask)
    Rule { selector, properties: [("only-{index}", "yes"), ("p{rng.below(5)}", "v")] }
  })

  sheet = Sheet.load(Sheet.compile(rules).bytes)
  plain_sheet = PlainSheet.new(rules)
  var resolver = Resolver.new(sheet, cache_bytes: [0, 1 << 40][rng.below(2)]), nodes = List<Node>()
  for _ in 0..8 {
    attributes = List.filled_by(rng.below(4), _ => (word(edit rng, 3), random_letters(edit rng, 6)))
    nodes.truncate(rng.below(3))
    nodes.push(Node { kind: "p", attributes })
    expect resolver.resolve(elements(nodes)) == plain_sheet.resolve(elements(nodes))
  }
}

// An element skips the starts that are longer than any that's asked of its kind or its classes.
test "starts that begin with one another, in rules for a few kinds or classes" (seed: u64) {
  var rng = random.new(seed)
  asks = List.filled_by(3, _ => ["w0", "w1", ".w0", "w1.w1", ".w1:w0", "*"][rng.below(6)])
  rules = List.filled_by(12, index => {
    start = "[w0^={"a".repeat(1 + index / 2)}]"
    ask = asks[rng.below(1 + rng.below(3))] + if rng.chance(0.8) { start } else { ":not({start})" }
    selector = ["_", "_ *", "_ > w1", "_:not(.w1)"][rng.below(4)].replace("_", ask)
    Rule { selector, properties: [("only-{index}", "yes")] }
  })

  sheet = Sheet.load(Sheet.compile(rules).bytes)
  plain_sheet = PlainSheet.new(rules)
  var resolver = Resolver.new(sheet), nodes = List<Node>()
  for _ in 0..12 {
    nodes.truncate(rng.below(3))
    nodes.push(Node { ..random_node(edit rng, 2), attributes: [("w0", "a".repeat(rng.below(8)))] })
    expect resolver.resolve(elements(nodes)) == plain_sheet.resolve(elements(nodes))
  }
}

// Every sequence of up to `most` of the items.
fn sequences<T: Copy + Owned>(items: [T], most: Int) -> List<List<T>> {
  var all: List<List<T>> = [[]], done = 0
  while all[done].size < most {
    for item in items { all.push(all[done] + [item]) }
    done += 1
  }

  all
}

test "every small selector on every small path" {
  set_time_limit(120s)
  (first, second) = each(("a", ".x"), (":not(.x)", "a:not(.x)"), (":not(a)", ".x"))
  steps: List<Text> = ["{first} ", "* ", "{second} ", "{first} > ", "* > ", "{second} > "]
  var rules = List<Rule>()
  for outer in sequences(steps, 3) {
    for last in [first, "*", second] {
      selector = outer.join("") + last
      rules.push(Rule {
        selector,
        properties: [(selector, "yes"), ("p{rules.size % 7}", selector)],
      })
    }
  }

  sheet = Sheet.compile(rules)
  plain_sheet = PlainSheet.new(rules)
  var resolver = Resolver.new(sheet)
  nodes = [Node { kind: "a" }, Node { kind: "a", classes: "x" }, Node { kind: "b" }]
  for path in sequences(nodes, 5) {
    expect resolver.resolve(elements(path)) == plain_sheet.resolve(elements(path))
  }
}
