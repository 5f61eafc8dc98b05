// The package as a user sees it, on cases that were worked by hand.

import styletree { CompileError, Element, Resolver, Rule, Sheet, Winner }
import ./sheets { sheet_of }

// Reads a path such as "ul menu open/li", in which each element is a kind and then its classes.
fn path_of(text: Str) -> List<Element> {
  var path = List<Element>()
  for word in text.split('/') {
    (kind, classes) = word.cut(' ')
    path.push(Element { kind, classes: classes else "" })
  }

  path
}

// Returns the index of the selector that wins, when all of them set the same property.
fn winner(selectors: [Text], path: Str) -> Int? {
  sheet = sheet_of(selectors, [("color", "red")])
  var resolver = Resolver.new(sheet)
  resolver.resolve(path_of(path)).first()?.rule
}

fn matches(selector: Text, path: Str) -> Bool { winner([selector], path) is not none }

test "each property comes from its own winning rule" {
  sheet = Sheet.compile([
    Rule { selector: ".toolbar > button", properties: [("margin", "0")] },
    Rule { selector: "button", properties: [("margin", "4px"), ("color", "black")] },
    Rule { selector: "input", properties: [("border", "thin")] },
  ])

  var resolver = Resolver.new(sheet)
  in_toolbar = resolver.resolve(path_of("div toolbar/button"))
  alone = resolver.resolve(path_of("button"))
  expect in_toolbar == [
    Winner { property: "color", value: "black", rule: 1 },
    Winner { property: "margin", value: "0", rule: 0 },
  ]

  expect alone[1] == Winner { property: "margin", value: "4px", rule: 1 }
  expect resolver.resolve([]).is_empty()
}

test "a kind or a class matches only an element that has it" {
  expect matches("a.x.y", "a z y x x") and matches(".x", "unheard-of x") and matches("*", "")
  expect not matches("a.x.y", "a x") and not matches("a.x", "b x") and not matches("a", "A")
  expect not matches(".a", "a") and not matches("a", "b a") and not matches(".a", ".a")
  expect not matches(".x.y", "a x/b y") and not matches("a", "a/b")
}

test "a direct parent never matches through a more distant ancestor" {
  expect matches("ul > li", "ul/li") and not matches("ul > li", "ul/div/li")
  expect matches("ul li", "ul/li") and matches("ul li", "ul/div/li")
  expect not matches("* > li", "li") and not matches("li li", "li")
}

test "an ancestor that's nearest but doesn't fit gives way to one further out" {
  expect matches("a > b c", "a/b/x/b/c") and not matches("a > b c", "a/x/b/b/c")
  expect matches("b.x c", "b x/b/a x/c") and not matches("b.x c", "b/a x/c")
}

test "parents and ancestors are told apart at any depth" {
  above = "x/".repeat(each(0, 61, 62, 63, 64, 126, 127, 1000))
  expect matches("a > b > c", "{above}a/b/c") and not matches("a > c", "{above}a/b/c")
  expect matches("a > b c", "a/b/{above}b/c") and not matches("a > b c", "a/x/{above}b/c")
}

test "the more specific rule wins, and the later rule wins a tie" {
  expect winner([".x", "a b"], "a/b x") == 0
  expect winner(["a b", "b", "*"], "a/b") == 0
  expect winner(["a > b", "a b"], "a/b") == 1 and winner(["a b", "a > b"], "a/b") == 1
  expect winner([".x", ".y", ".x"], "a x y") == 2
  expect winner([".x.x", ".x"], "a x") == 0
}

test "the more specific rule wins, however long its selector is" {
  count = each(63, 64, 65, 127, 128, 129, 255, 256, 257)
  path = "{"a/".repeat(count)}a x"
  expect winner([".x", "a ".repeat(count)], path) == 0
  expect winner(["a ".repeat(count), "a a"], path) == 0
  expect winner([".x".repeat(count), ".x".repeat(count - 1), "a.x"], path) == 0
}

test "a rule with several selectors is as specific as the best one that matches" {
  expect winner(["a, .x, b", "a"], "a x") == 0
  expect winner(["a, .x, b", "a"], "a") == 1
  expect winner(["a, .x, b", "a"], "b") == 0
}

// Trying each choice of ancestors in turn would take about 2^100 steps.
test "a long selector that nearly matches a long path is no trouble" {
  expect not matches("b {"a ".repeat(50)}", "{"a/".repeat(100)}a")
  expect matches("a ".repeat(101), "{"a/".repeat(100)}a")
  expect not matches("a ".repeat(102), "{"a/".repeat(100)}a")
}

test "a document is walked by entering and leaving its elements" {
  sheet = sheet_of([".open > li"], [("display", "block")])
  var resolver = Resolver.new(sheet)
  for classes in ["open", "closed", "\topen\n"] {
    resolver.enter(Element { kind: "ul", classes })
    resolver.enter(Element { kind: "li" })
    expect resolver.depth() == 2 and resolver.appearance().is_empty() == (classes == "closed")
    resolver.leave()
    resolver.leave()
  }
}

test "an element isn't taken for an earlier one that's nearly the same" {
  sheet = sheet_of(["ul > ab.c"], [("top", "0")])
  var resolver = Resolver.new(sheet)
  for _ in 0..2 {
    expect resolver.resolve(path_of("ul/ab c")).size == 1
    for path in ["ul/a bc", "ul/abc", "ul/ab d", "ol/ab c", "ab c", "ul/ul/x/ab c", "ul"] {
      expect resolver.resolve(path_of(path)).is_empty()
    }
  }
}

test "an element with too much text to remember is styled, and so are its children" {
  sheet = Sheet.compile([
    Rule { selector: ".x", properties: [("top", "0")] },
    Rule { selector: ".x > *", properties: [("top", "1")] },
  ])

  var resolver = Resolver.new(sheet, cache_bytes: each(0, 1 << 20))
  padding = " ".repeat(each(65_534, 65_535, 65_536))
  for _ in 0..2 {
    expect resolver.resolve(path_of("a {padding}x"))[0].value == "0"
    expect resolver.resolve(path_of("a {padding}x/b"))[0].value == "1"
    expect resolver.resolve(path_of("a {padding}y/b")).is_empty()
    expect resolver.resolve(path_of("")).is_empty()
  }
}

// So many rules are compiled in batches, on several threads.
test "the first bad selector is the one that's reported, however many rules there are" {
  bad = each([0, 1_499], [749, 750], [750, 1_499])
  rules = List.filled_by(1_500, i => Rule {
    selector: if bad.has(i) { "a+b" } else { "a" },
    properties: [],
  })

  expect compile_error(rules) == :bad_selector(bad[0], 1)
}

fn compile_error(rules: [Rule]) -> CompileError? {
  _ = Sheet.compile(rules) catch e { return e }
  none
}
