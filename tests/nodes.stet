// Elements that own their text, so that a test or a benchmark can keep a document of them.

import styletree { Element, Resolver }
import ./sheets { numbered }

// A document lists its nodes in the order that they're written. A path needs no depths.
pub data Node {
  kind: Text,
  classes: Text = "",
  id: Text = "",
  attributes: List<(Text, Text)> = [],
  states: Text = "",
  depth: Size = 0,
  // Whether a walk asks for its appearance.
  is_asked: Bool = true,
}

pub inline fn Node.element(self) -> Element {
  Element { kind: @kind, classes: @classes, id: @id, attributes: @attributes, states: @states }
}

// Moves a resolver from the node before this one to this one.
pub inline fn Node.visit(self, edit resolver: Resolver) {
  while resolver.depth() > @depth { resolver.leave() }
  resolver.enter(@element())
}

pub fn elements(nodes: [Node]) -> List<Element> {
  var path = List<Element>()
  for node in nodes { path.push(node.element()) }

  path
}

// Each row has five cells, and only the cells are asked about.
pub fn table_of(row_count: Size, row_of: fn(Int) -> Node) -> List<Node> {
  var nodes: List<Node> = [Node { kind: "table", is_asked: false }]
  for i in 0..row_count {
    nodes.push(Node { ..row_of(i), depth: 1, is_asked: false })
    for classes in numbered("cN", 5) { nodes.push(Node { depth: 2, kind: "td", classes }) }
  }

  nodes
}

// Returns 100,000 distinct paragraphs inside nested divs, which share out the classes a0 and up.
pub fn paragraphs_inside(depth: Size, classes_each: Size) -> List<Node> {
  divs = List.filled_by(depth, level => {
    classes = numbered("aN", classes_each * (level + 1)).last_items(classes_each).join(" ")
    Node { depth: level, kind: "div", classes, is_asked: false }
  })

  divs + numbered("zN", 100_000).map(classes => Node { depth, kind: "p", classes })
}
