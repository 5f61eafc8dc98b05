// A made-up business interface at any size: many components with a few rules each, and a document
// that uses some of them.

import random { Rng }
import styletree { Element, Resolver, Rule }

const kinds: List<Text> = ["div", "span", "a", "button", "li", "td", "input", "label", "svg", "p"]
const states: List<Text> = ["active", "disabled", "selected", "open", "compact", "error", "dark"]
const rules_per_component = 10

// The elements of a document, in the order that they're written.
pub data Node { depth: Size, kind: Text, classes: Text }

pub fn Node.element(self) -> Element { Element { kind: @kind, classes: @classes } }

// Moves a resolver from the node before this one to this one.
pub fn Node.visit(self, edit resolver: Resolver) {
  while resolver.depth() > @depth { resolver.leave() }
  resolver.enter(@element())
}

pub fn rules(count: Size) -> List<Rule> {
  var rng = random.new(1)

  // Real sheets repeat themselves, so there are fewer sets of properties than rules.
  property_sets = List.filled_by(count / 4 + 1, _ => random_properties(edit rng))
  List.filled_by(count, index => Rule {
    selector: if index < kinds.size {
      kinds[index]
    } else {
      random_selector(edit rng, index / rules_per_component)
    },
    properties: property_sets[rng.below(property_sets.size)],
  })
}

// Returns a document for that many rules, whose elements have up to `max_depth` ancestors.
pub fn document(rule_count: Size, size: Size, max_depth: Size) -> List<Node> {
  var rng = random.new(2), nodes = List<Node>()

  // The component that each open element belongs to.
  var open = List<Int>()
  for _ in 0..size {
    while open.size > max_depth or (open.size > max_depth / 2 and rng.chance(0.5)) { open.pop() }
    var component = rng.below(rule_count / rules_per_component), classes = "widget{component}"
    if open.last() is some(outer) and rng.chance(0.7) {
      component = outer
      classes = if rng.chance(0.7) { random_part(edit rng, component) } else { "" }
    }

    while rng.chance(0.3) { classes.add(" {pick(edit rng, states)}") }
    nodes.push(Node { depth: open.size, kind: pick(edit rng, kinds), classes })
    open.push(component)
  }

  nodes
}

// Returns the path from the top of the document to one of its nodes.
pub fn path_to(nodes: [Node], index: Int) -> List<Element> {
  var path = List<Element>()
  for node in reverse nodes[..index + 1] {
    if node.depth == nodes[index].depth - path.size { path.push(node.element()) }
    if node.depth == 0 { break }
  }

  path.reverse()
  path
}

// About half end in a common kind or state, which is the hard case for matching from the right.
fn random_selector(edit rng: Rng, component: Int) -> Text {
  widget = "widget{component}"
  part = random_part(edit rng, component)
  kind = pick(edit rng, kinds)
  state = pick(edit rng, states)
  match rng.below(10) {
    0 => ".{widget}"
    1 => ".{part}"
    2 => "{kind}.{part}.{state}"
    3 => ".{widget} > .{part}"
    4 => ".{state} .{widget} .{part}"
    5 => ".{widget} {kind}"
    6 => ".{part} > {kind}"
    7 => ".{widget}.{state} > {pick(edit rng, kinds)} {kind}"
    8 => ".{widget} {kind}.{state}"
    else => ".{widget} .{part} > *"
  }
}

fn random_part(edit rng: Rng, component: Int) -> Text { "widget{component}__part{rng.below(3)}" }

fn random_properties(edit rng: Rng) -> List<(Text, Text)> {
  List.filled_by(rng.between(1, 7), _ => {
    ("property-{rng.below(rng.between(1, 200))}", "{rng.below(rng.between(1, 3000))}px")
  })
}

fn pick(edit rng: Rng, words: [Text]) -> Text { words[rng.below(words.size)] }
