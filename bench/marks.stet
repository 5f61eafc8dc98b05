// Times a large business interface twice: with only kinds and classes, and then with half of its
// components written as ids and half of its states as states.

import random
import styletree { Element, Resolver, Rule, Sheet, Winner }
import ../tests/interface
import ../tests/nodes { Node }

const components = 2_000
const document_size = 200_000
const path_count = 20_000
const rounds = 15

// The classes that are written another way.
data Respelled { ids: Set<Text>, states: Set<Text> }

fn main() {
  Console.print("with only kinds and classes")
  measure(Respelled { ids: Set(), states: Set() })
  Console.print("with ids and states")
  measure(Respelled {
    ids: Set.of(List.filled_by(components / 2, i => interface.name_of(2 * i))),
    states: Set.of(List.filled_by(interface.states.size / 2, i => interface.states[2 * i])),
  })
}

fn measure(respelled: Respelled) {
  rules = interface.rules(components)
    .map(rule => Rule { ..rule, selector: respelled.selector(rule.selector) })
  written = interface.document(components, document_size)
  document = written.map(node => respelled.node(node))
  var rng = random.new(3), paths = List<List<Element>>()
  for _ in 0..path_count {
    paths.push(path_to(rng.below(document.size), written, document))
  }

  var best = Map<Text, Duration>(), size = 0, total = 0
  for _ in 0..rounds {
    var start = Clock.monotonic()
    saved = Sheet.compile(rules).bytes
    size = saved.size
    lap("compile", edit start, edit best)
    sheet = Sheet.load(saved)
    lap("load", edit start, edit best)
    var resolver = Resolver.new(sheet)
    for name in ["first walk", "second walk", "third walk"] {
      for node in document {
        node.visit(edit resolver)
        total += read_all(resolver.appearance())
      }

      lap(name, edit start, edit best)
    }

    for path in paths { total += read_all(resolver.resolve(path)) }
    lap("resolve {path_count} paths", edit start, edit best)
  }

  Console.print("  {rules.size} rules in {size} bytes, and the winners add up to {total}")
  for name, time in best { Console.print("  {name.pad_end(24)}{time}") }
}

// Keeps the best time for each piece of work, and starts timing the next.
fn lap(name: Str, edit start: MonotonicTime, edit best: Map<Text, Duration>) {
  time = Clock.monotonic() - start
  best[name] = min(time, best.get(name) else time)
  start = Clock.monotonic()
}

// The parts of a component are ids too. Many of those are in few selectors, as real ids are.
fn Respelled.is_id(self, name: Str) -> Bool { @ids.has(name.cut_text("__").0) }

fn Respelled.selector(self, text: Str) -> Text {
  var selector = ""
  for i, piece in text.split('.').list() {
    name = piece.cut(' ').0.trim_suffix(",")
    if i > 0 {
      selector.add(if @is_id(name) { "#" } else if @states.has(name) { ":" } else { "." })
    }

    selector.add(piece)
  }

  selector
}

fn Respelled.node(self, node: interface.Node) -> Node {
  words = node.classes.words().list()
  Node {
    kind: node.kind,
    classes: words.filter(word => not @is_id(word) and not @states.has(word)).join(" "),
    id: words.first_where(word => @is_id(word)) else "",
    states: words.filter(word => @states.has(word)).join(" "),
    depth: node.depth,
  }
}

fn path_to(index: Int, written: [interface.Node], document: [Node]) -> List<Element> {
  from document

  var path = List<Element>(), at = index
  loop {
    path.push(document[at].element())
    at = written[at].parent else break
  }

  path.reverse()
  path
}

fn read_all(winners: [Winner]) -> Int {
  winners.sum(winner => winner.property.size + winner.value.size + winner.rule)
}
