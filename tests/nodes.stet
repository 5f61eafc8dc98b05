// Elements that own their text, so that a test or a benchmark can keep a document of them.

import styletree { Element, Resolver }

// A document lists its nodes in the order that they're written. A path needs no depths.
pub data Node {
  kind: Text,
  classes: Text = "",
  id: Text = "",
  attributes: List<(Text, Text)> = [],
  states: Text = "",
  depth: Size = 0,
  // Whether a walk asks for its appearance.
  is_asked: Bool = true,
}

pub inline fn Node.element(self) -> Element {
  Element { kind: @kind, classes: @classes, id: @id, attributes: @attributes, states: @states }
}

// Moves a resolver from the node before this one to this one.
pub inline fn Node.visit(self, edit resolver: Resolver) {
  while resolver.depth() > @depth { resolver.leave() }
  resolver.enter(@element())
}

pub fn elements(nodes: [Node]) -> List<Element> {
  var path = List<Element>()
  for node in nodes { path.push(node.element()) }

  path
}
