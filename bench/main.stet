// Times the package on made-up interfaces of several sizes, beside testing every rule separately.

import styletree { Element, Resolver, Rule, Sheet }
import ../tests/plain { PlainSheet }
import ../tests/workload { Node }

const document_size = 100_000

fn main() {
  for (rule_count, max_depth) in [(5_000, 24), (50_000, 24), (500_000, 24), (50_000, 200)] {
    measure(rule_count, max_depth)
  }
}

fn measure(rule_count: Size, max_depth: Size) {
  rules = workload.rules(rule_count)
  nodes = workload.document(rule_count, document_size, max_depth)
  var paths = List<List<Element>>()
  for index in 0..nodes.size by 50 { paths.push(workload.path_to(nodes, index)) }

  sheet = Sheet.compile(rules)
  Console.print("{rule_count} rules, elements up to {max_depth} deep")
  Console.print("  {text_size(rules)} bytes of text, {sheet.bytes.size} bytes compiled")
  report("compile", 1, "bytes", () => Sheet.compile(rules).bytes.size)
  report("load", 1, "bytes", () => Sheet.load(sheet.bytes).bytes.size)

  report("first walk", nodes.size, "properties", () => {
    var fresh = Resolver.new(sheet)
    walk(nodes, edit fresh)
  })

  var resolver = Resolver.new(sheet)
  report("later walks", nodes.size, "properties", () => walk(nodes, edit resolver))
  report(
    "resolve, after walking",
    paths.size,
    "properties",
    () => paths.sum(path => resolver.resolve(path).size),
  )

  plain_sheet = PlainSheet.new(rules)
  report("every rule separately", 20, "properties", () => {
    paths.last_items(20).sum(path => plain_sheet.resolve(path).size)
  })
}

fn walk(nodes: [Node], edit resolver: Resolver) -> Int {
  nodes.sum(node => {
    node.visit(edit resolver)
    resolver.appearance().size
  })
}

// Prints the time of one call in the best of a few runs. Each run returns the size of its output.
fn report<E>(name: Str, calls: Int, unit: Str, run: fn() -> Int fails E) fails E {
  var best = 1h, output = 0
  for _ in 0..5 {
    start = Clock.monotonic()
    output = run()
    best = min(best, Clock.monotonic() - start)
  }

  micros = (best.float_seconds() * 1e6 / F64(calls)).to_fixed(2)
  Console.print("  {name.pad_end(24)}{micros.pad_start(10)} us, for {output / calls} {unit}")
}

// The size of the rules as CSS, with no spare spaces.
fn text_size(rules: [Rule]) -> Int {
  rules.sum(rule => {
    rule.selector.size + 1 + rule.properties.sum(((name, value)) => name.size + value.size + 2)
  })
}
