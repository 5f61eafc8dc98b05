// Ids, attributes, states and ":not", on cases that were worked by hand.

import styletree { Element, Resolver, Rule, Sheet, Winner }
import ./sheets { matching, sheet_of }

// Returns the rule that gives each path its color, when every selector sets it. One resolver is
// asked about all of them.
fn winners(selectors: [Text], paths: [List<Element>]) -> List<Int?> {
  sheet = sheet_of(selectors, [("color", "red")])
  var resolver = Resolver.new(sheet)
  paths.map(path => resolver.resolve(path).first()?.rule)
}

test "an id beats any number of classes, and they beat a state" {
  sheet = Sheet.compile([
    Rule { selector: "#save", properties: [("color", "red")] },
    Rule { selector: "form .bar button.a.b.c", properties: [("color", "blue"), ("margin", "0")] },
    Rule { selector: "button:hover", properties: [("margin", "1px")] },
  ])

  var resolver = Resolver.new(sheet)
  outer = [Element { kind: "form" }, Element { kind: "div", classes: "bar" }]
  button = Element { kind: "button", classes: "a b c", states: "hover" }
  margin = Winner { property: "margin", value: "0", rule: 1 }
  expect resolver.resolve(outer + [Element { ..button, id: "save" }])
    == [Winner { property: "color", value: "red", rule: 0 }, margin]
  expect resolver.resolve(outer + [button])
    == [Winner { property: "color", value: "blue", rule: 1 }, margin]
}

test "more ids win, however long the selectors are" {
  count = each(2, 7, 8, 9, 63, 64, 65)
  path = [Element { kind: "a", classes: "x", id: "x" }]
  expect winners(["#x", "a{".x".repeat(count)}"], [path]) == [0]
  expect winners(["#x".repeat(count), "a.x{"#x".repeat(count - 1)}"], [path]) == [0]
}

test "classes, states and attribute tests count alike" {
  input = Element { kind: "input", attributes: [("type", "text")] }
  expect winners(
    ["input[type=text]", "input.wide", "input:focus", "[type]"],
    [
      [Element { ..input, classes: "wide", states: "focus" }],
      [Element { ..input, classes: "wide" }],
      [input],
      [Element { kind: "input", attributes: [("type", "Text")] }],
      [Element { kind: "input", attributes: [("type", "date"), ("type", "text")] }],
    ],
  ) == [2, 1, 0, 3, 3]
}

test "a quoted value may be empty, or look like a selector" {
  selectors: List<Text> = [`[title="a, b > c]"]`, "[ title = '' ]", "[title]"]
  expect matching(selectors, [Element { kind: "p", attributes: [("title", "a, b > c]")] }])
    == [0, 2]
  expect matching(selectors, [Element { kind: "p", attributes: [("title", "")] }]) == [1, 2]
  expect matching(selectors, [Element { kind: "p" }]).is_empty()
}

test "kinds, classes, ids, states and attributes never stand for one another" {
  selectors: List<Text> = ["#a", ".a", ":a", "[a]", "a", "[id=a]", "[id]", "[class]", "[a='b c']"]
  expect matching(selectors, [Element { kind: "div", id: "a" }]) == [0]
  expect matching(selectors, [Element { kind: "div", classes: "a" }]) == [1]
  expect matching(selectors, [Element { kind: "div", states: "a" }]) == [2]
  expect matching(selectors[..6], [Element { kind: "div", attributes: [("id", "a")] }]) == [5]
  expect matching(selectors, [Element { kind: "div", classes: "#a" }]).is_empty()
  expect matching(selectors, [Element { kind: "div", id: "a b" }]).is_empty()
  expect matching(selectors, [Element { kind: " # a", attributes: [("#", "a"), ("a b", "c")] }])
    .is_empty()
}

test "an element has only one id" {
  expect matching(["*#a#b", "#a#a"], [Element { kind: "p", id: "a" }]) == [1]
}

test "a :not is about one element, which has to be there" {
  selectors: List<Text> = ["div:not(.dark) p", "div:not(.dark) > p", ":not(div) p"]
  (div, p) = (Element { kind: "div" }, Element { kind: "p" })
  dark = Element { ..div, classes: "dark" }
  expect matching(selectors, [div, dark, p]) == [0]
  expect matching(selectors, [dark, div, p]) == [0, 1]
  expect matching(selectors, [Element { kind: "section" }, p]) == [2]
  expect matching(selectors, [p]).is_empty()
}

test "a :not counts as what it holds, and earlier elements make no difference" {
  button = Element { kind: "button", classes: "a b c" }
  expect winners(
    ["button:not(#ok):not(:disabled)", "button.a.b.c"],
    [
      [button],
      [Element { ..button, states: "disabled" }],
      [Element { ..button, id: "ok" }],
      [Element { ..button, id: "other" }],
    ],
  ) == [0, 1, 1, 0]
}

test "selectors that differ only in which element lacks something are told apart" {
  selectors: List<Text> = [
    "a:not(.x) > b",
    "a > b:not(.x)",
    "a > b",
    "a:not(.x) > b:not(.x)",
    "a > b.x:not(.x)",
  ]
  expect matching(selectors, [Element { kind: "a" }, Element { kind: "b", classes: "x" }]) == [0, 2]
  expect matching(selectors, [Element { kind: "a", classes: "x" }, Element { kind: "b" }]) == [1, 2]
}

test "^= asks how a value starts, and case matters" {
  sheet = Sheet.compile([
    Rule { selector: `a[href^="/orders/"]`, properties: [("color", "green")] },
    Rule { selector: "a", properties: [("color", "blue")] },
  ])

  var resolver = Resolver.new(sheet)
  for href in ["/orders/17", "/orders/"] {
    expect resolver.resolve([Element { kind: "a", attributes: [("href", href)] }])
      == [Winner { property: "color", value: "green", rule: 0 }]
  }

  blue = Winner { property: "color", value: "blue", rule: 1 }
  for href in ["/orders", "/Orders/17", "/old/orders/17"] {
    expect resolver.resolve([Element { kind: "a", attributes: [("href", href)] }]) == [blue]
  }

  expect resolver.resolve([Element { kind: "a" }]) == [blue]
}

test "a value matches every start that it begins with" {
  selectors: List<Text> = ["[k^=a]", "[k^=abc]", "[k=abc]", "[k^=abd]"]
  expect matching(selectors, [Element { kind: "p", attributes: [("k", "abc")] }]) == [0, 1, 2]
  expect matching(selectors, [Element { kind: "p", attributes: [("k", "abcd")] }]) == [0, 1]
  expect matching(selectors, [Element { kind: "p", attributes: [("k", "ab")] }]) == [0]
  expect matching(selectors, [Element { kind: "p", attributes: [("j", "abc")] }]).is_empty()
}

test "^= counts as one attribute test, however long its start is" {
  abc = Element { kind: "p", attributes: [("k", "abc")] }
  expect winners(["[k^=abc]", "[k=abc]", "[k^=a]"], [[abc]]) == [2]
  expect winners(["[k^=a]", "[k^=abc]", "[k=abc]"], [[abc]]) == [2]
  p = Element { kind: "p", classes: "c", attributes: [("k", "ab")] }
  expect winners(["#i", "p[k^=a]", ".c"], [[p], [Element { ..p, id: "i" }]]) == [1, 0]
}

test "^= goes on an ancestor, on a parent and in a :not" {
  selectors: List<Text> = ["[lang^=de] p", "[lang^=de] > p", "p:not([lang^=de])"]
  swiss = Element { kind: "div", attributes: [("lang", "de-CH")] }
  expect matching(selectors, [swiss, Element { kind: "div" }, Element { kind: "p" }]) == [0, 2]
  expect matching(selectors, [swiss, Element { kind: "p", attributes: [("lang", "de")] }]) == [0, 1]
  expect matching(selectors, [Element { kind: "p", attributes: [("lang", "en")] }]) == [2]
}

test "an empty start matches nothing, even beside one that matches" {
  attributes: List<(Text, Text)> = each([("k", "a")], [("k", "")], [])
  path = [Element { kind: "p", attributes }]
  expect matching([`[k^=""]`, ":not([k^=''])"], path) == [1]
  expect matching([`[k^=""]`, ":not([k^=''])", "b[k^=a]"], path) == [1]
}

test "a start may be quoted, and only an attribute's first value counts" {
  selectors: List<Text> = ["[ k ^= 'é ]' ]"]
  expect matching(selectors, [Element { kind: "p", attributes: [("k", "é ]!")] }]) == [0]
  expect matching(selectors, [Element { kind: "p", attributes: [("k", "x"), ("k", "é ]!")] }])
    .is_empty()
}

test "nothing else stands for a start" {
  text = each("a", "^k a", "k^", "^k", "^")
  attributes: List<(Text, Text)> = [(text, "a"), (text, "k a")]
  element = Element { kind: text, classes: text, id: text, attributes, states: text }
  expect matching(["[k^=a]", "[id^=a]", "[class^=a]"], [element]).is_empty()
}

fn refused_at(selector: Str) -> Int? {
  _ = sheet_of(["a", selector]) catch e {
    :bad_selector(1, offset) = e else panic("only rule 1 can be at fault")
    return offset
  }

  none
}

test refused_at {
  "a#"              => 2
  "a::before"       => 2
  "[a^=b]"          => none
  "[a^b]"           => 3
  "[a^ =b]"         => 3
  "[a^=]"           => 4
  "[^=b]"           => 1
  "[a^=b i]"        => 6
  "[a$=b]"          => 2
  "[a*=b]"          => 2
  "[a~=b]"          => 2
  "[a|=b]"          => 2
  `[a="b`           => 5
  "[a]b"            => 3
  "li:nth-child(2)" => 12
  ":not"            => 4
  ":not(*)"         => 5
  ":not(.a.b)"      => 7
  ":not(:not(a))"   => 9
  ":notable"        => none
  ":not( [a='b'] )" => none
  "*#a#b"           => none
}
