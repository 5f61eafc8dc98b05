// Times the styling of a large business interface, from compiling its rules to reading each winner.
// The totals go to standard output, so that two builds can be compared, and the times to the log.

import random
import styletree { Element, Resolver, Sheet, Winner }
import ../tests/interface { Node }

const components = 2_000
const document_size = 200_000
const rounds = 20
const changes_per_pass = 50
const scattered_count = 500_000

fn main() {
  rules = interface.rules(components)
  var nodes = interface.document(components, document_size), rng = random.new(3)

  start = Clock.monotonic()
  var sheet = Sheet.compile([])
  for _ in 0..rounds {
    saved = copy Sheet.compile(rules).bytes
    sheet = Sheet.load(saved)
  }

  Console.print("{rules.size} rules in {sheet.bytes.size} bytes")
  compiled = Clock.monotonic()

  var resolver = Resolver.new(sheet)
  Console.print("first pass: {walk(nodes, edit resolver)}")
  walked_once = Clock.monotonic()

  var total = 0
  for _ in 1..rounds {
    for _ in 0..changes_per_pass { nodes[rng.below(nodes.size)].change(edit rng) }
    total += walk(nodes, edit resolver)
  }

  Console.print("later passes: {total}")
  walked = Clock.monotonic()

  var path = List<Element>()
  total = 0
  for _ in 0..scattered_count {
    interface.find_path(nodes, rng.below(nodes.size), edit path)
    total += read_all(resolver.resolve(path))
  }

  Console.print("scattered: {total}")
  end = Clock.monotonic()

  Log.line(
    "compile {(compiled - start).ms()} ms, first pass {(walked_once - compiled).ms()} ms, later passes {(walked - walked_once).ms()} ms, scattered {(end - walked).ms()} ms, in all {(end - start).ms()} ms"
  )
}

fn walk(nodes: [Node], edit resolver: Resolver) -> Int {
  var total = 0
  for node in nodes {
    while resolver.depth() > node.depth { resolver.leave() }
    resolver.enter(node.element())
    total += read_all(resolver.appearance())
  }

  total
}

fn read_all(winners: [Winner]) -> Int {
  winners.sum(winner => read_text(winner.property) + read_text(winner.value) + winner.rule)
}

fn read_text(text: Str) -> Int { text.size + (text.get(0) else 0) }
