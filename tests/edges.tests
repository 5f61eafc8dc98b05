// Answers at the edges: on both sides of each size at which a resolver changes how it works, and
// for odd names.

import styletree { Resolver }
import ./nodes { Node, elements }
import ./sheets { numbered, sheet_of }

table Way               | is_walked: Bool | has_cache: Bool {
  walk                  | true            | true
  walk_without_cache    | true            | false
  resolve               | false           | true
  resolve_without_cache | false           | false
}

// Returns the rule that gives each node its color, when every selector sets it. One resolver is
// asked about all of them.
fn rules_for(selectors: [Text], document: [Node], way: Way) -> List<Int?> {
  sheet = sheet_of(selectors, [("color", "red")])
  var resolver = if way.has_cache { Resolver.new(sheet) } else { Resolver.new(sheet, 0) }
  var path = List<Node>()
  document.map(node => {
    if way.is_walked {
      node.visit(edit resolver)
      return resolver.appearance().first()?.rule
    }

    path.truncate(node.depth)
    path.push(node)
    resolver.resolve(elements(path)).first()?.rule
  })
}

test "an ancestor's id counts after about 500 elements that didn't need it" {
  count = each(499, 500, 501)
  b = Node { kind: "b", depth: 1 }
  document = [Node { kind: "body", id: "app" }]
    + numbered("zN", count).map(classes => Node { kind: "p", classes, depth: 1 })
    + [b, Node { kind: "body", id: "other" }, b]
  expect rules_for(["p", "#app b"], document, each(Way.all))
    == [none] + List<Int?>.filled(count, 0) + [1, none, none]
}

test "an id counts whether it's in 8 selectors or in 9" {
  p = Node { kind: "p", id: "a" }
  document = [p, Node { ..p, classes: "c7" }, Node { ..p, classes: "c7", id: "b" }, p]
  expect rules_for(numbered("#a.cN", each(8, 9)), document, each(Way.all)) == [none, 7, none, none]
}

test "a parent's states count whether it has 64 or 65" {
  b = Node { kind: "b", depth: 1 }
  divs = [64, 65].map(count => Node { kind: "div", states: numbered("sN", count).join(" ") })
  expect rules_for(numbered(":sN > b", 66), [divs[0], b, divs[1], b], each(Way.all))
    == [none, 63, none, 64]
}

test "starts that begin with one another count when more than 16 kinds ask for them" {
  selectors = List.filled_by(20, n => "k{n}[t^={"a".repeat(n + 1)}]")
  document = [("k0", 20), ("k19", 20), ("k19", 19), ("p", 20)].map(((kind, size)) => {
    Node { kind, attributes: [("t", "a".repeat(size))] }
  })

  expect rules_for(selectors, document, each(Way.all)) == [0, 19, none, none]
}

test "only ASCII white space separates names, and a state may be called not" {
  document = [
    Node { kind: "p", classes: "a\u{a0}b" },
    Node { kind: "p", classes: "a\u{c}b" },
    Node { kind: "p", states: "not hover hover" },
    Node { kind: "p", states: "not" },
  ]

  expect rules_for([".a", ".a\u{a0}b", ":hover"], document, each(Way.all)) == [1, 0, 2, none]
}
