// Ids, attributes, states and ":not", on cases that were worked by hand.

import styletree { Element, Resolver, Rule, Sheet, Winner }

// Returns the rule that gives each path its color, when every selector sets it. One resolver is
// asked about all of them.
fn winners(selectors: [Str], paths: [List<Element>]) -> List<Int?> {
  sheet =
    Sheet.compile(selectors.map(selector => Rule { selector, properties: [("color", "red")] }))
  var resolver = Resolver.new(sheet)
  paths.map(path => resolver.resolve(path).first()?.rule)
}

// Returns the indexes of the selectors that match a path's last element.
fn matching(selectors: [Str], path: [Element]) -> List<Int> {
  sheet = Sheet.compile(List.filled_by(selectors.size, i => {
    Rule { selector: selectors[i], properties: [("p{i}", "")] }
  }))

  var resolver = Resolver.new(sheet)
  resolver.resolve(path).map(winner => winner.rule)
}

test "an id beats any number of classes, and they beat a state" {
  sheet = Sheet.compile([
    Rule { selector: "#save", properties: [("color", "red")] },
    Rule { selector: "form .bar button.a.b.c", properties: [("color", "blue"), ("margin", "0")] },
    Rule { selector: "button:hover", properties: [("margin", "1px")] },
  ])

  var resolver = Resolver.new(sheet)
  outer = [Element { kind: "form" }, Element { kind: "div", classes: "bar" }]
  button = Element { kind: "button", classes: "a b c", states: "hover" }
  margin = Winner { property: "margin", value: "0", rule: 1 }
  expect resolver.resolve(outer + [Element { ..button, id: "save" }])
    == [Winner { property: "color", value: "red", rule: 0 }, margin]
  expect resolver.resolve(outer + [button])
    == [Winner { property: "color", value: "blue", rule: 1 }, margin]
}

test "that holds for selectors of any length" {
  count = each(2, 7, 8, 9, 63, 64, 65)
  path = [Element { kind: "a", classes: "x", id: "x" }]
  expect winners(["#x", "a{".x".repeat(count)}"], [path]) == [0]
  expect winners(["#x".repeat(count), "a.x{"#x".repeat(count - 1)}"], [path]) == [0]
}

test "classes, states and attribute tests count alike" {
  input = Element { kind: "input", attributes: [("type", "text")] }
  expect winners(
    ["input[type=text]", "input.wide", "input:focus", "[type]"],
    [
      [Element { ..input, classes: "wide", states: "focus" }],
      [Element { ..input, classes: "wide" }],
      [input],
      [Element { kind: "input", attributes: [("type", "Text")] }],
      [Element { kind: "input", attributes: [("type", "date"), ("type", "text")] }],
    ],
  ) == [2, 1, 0, 3, 3]
}

test "a quoted value may be empty, or look like a selector" {
  selectors = [`[title="a, b > c]"]`, "[ title = '' ]", "[title]"]
  expect matching(selectors, [Element { kind: "p", attributes: [("title", "a, b > c]")] }])
    == [0, 2]
  expect matching(selectors, [Element { kind: "p", attributes: [("title", "")] }]) == [1, 2]
  expect matching(selectors, [Element { kind: "p" }]).is_empty()
}

test "kinds, classes, ids, states and attributes never stand for one another" {
  selectors = ["#a", ".a", ":a", "[a]", "a", "[id=a]", "[id]", "[class]", "[a='b c']"]
  expect matching(selectors, [Element { kind: "div", id: "a" }]) == [0]
  expect matching(selectors, [Element { kind: "div", classes: "a" }]) == [1]
  expect matching(selectors, [Element { kind: "div", states: "a" }]) == [2]
  expect matching(selectors[..6], [Element { kind: "div", attributes: [("id", "a")] }]) == [5]
  expect matching(selectors, [Element { kind: "div", classes: "#a" }]).is_empty()
  expect matching(selectors, [Element { kind: "div", id: "a b" }]).is_empty()
  expect matching(selectors, [Element { kind: " # a", attributes: [("#", "a"), ("a b", "c")] }])
    .is_empty()
}

test "an element has only one id" {
  expect matching(["*#a#b", "#a#a"], [Element { kind: "p", id: "a" }]) == [1]
}

test "a :not is about one element, which has to be there" {
  selectors = ["div:not(.dark) p", "div:not(.dark) > p", ":not(div) p"]
  (div, p) = (Element { kind: "div" }, Element { kind: "p" })
  dark = Element { ..div, classes: "dark" }
  expect matching(selectors, [div, dark, p]) == [0]
  expect matching(selectors, [dark, div, p]) == [0, 1]
  expect matching(selectors, [Element { kind: "section" }, p]) == [2]
  expect matching(selectors, [p]).is_empty()
}

test "a :not counts as what it holds, and earlier elements make no difference" {
  button = Element { kind: "button", classes: "a b c" }
  expect winners(
    ["button:not(#ok):not(:disabled)", "button.a.b.c"],
    [
      [button],
      [Element { ..button, states: "disabled" }],
      [Element { ..button, id: "ok" }],
      [Element { ..button, id: "other" }],
    ],
  ) == [0, 1, 1, 0]
}

test "selectors that differ only in which element lacks something are told apart" {
  selectors = [
    "a:not(.x) > b",
    "a > b:not(.x)",
    "a > b",
    "a:not(.x) > b:not(.x)",
    "a > b.x:not(.x)",
  ]
  expect matching(selectors, [Element { kind: "a" }, Element { kind: "b", classes: "x" }]) == [0, 2]
  expect matching(selectors, [Element { kind: "a", classes: "x" }, Element { kind: "b" }]) == [1, 2]
}

fn refused_at(selector: Str) -> Int? {
  _ = Sheet.compile([
    Rule { selector: "a", properties: [] },
    Rule { selector, properties: [] },
  ]) catch e {
    :bad_selector(1, offset) = e else panic("only rule 1 can be at fault")
    return offset
  }

  none
}

test refused_at {
  "a#"              => 2
  "a::before"       => 2
  "[a^=b]"          => 2
  `[a="b`           => 5
  "[a]b"            => 3
  "li:nth-child(2)" => 12
  ":not"            => 4
  ":not(*)"         => 5
  ":not(.a.b)"      => 7
  ":not(:not(a))"   => 9
  ":notable"        => none
  ":not( [a='b'] )" => none
  "*#a#b"           => none
}
