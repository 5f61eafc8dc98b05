// Times the inputs for which README.md says that rules that can't match still slow an element.

import styletree { Resolver }
import ../tests/nodes { Node, paragraphs_inside, table_of }
import ../tests/sheets { choices, numbered, sheet_of }

const row_count = 50_000

fn main() {
  rows = table_of(row_count, i => Node { kind: "tr", id: "r{i}" })
  asked_rows = rows.map(node => Node { ..node, is_asked: true })
  report("rows that are each styled by id", asked_rows, ["tr > td"], numbered("#rN", row_count))
  report("rows that lack an ancestor", rows, ["tr > td"], numbered(".missing #rN td", row_count))
  nine_each = numbered("#rN.sM", row_count).flat_map(shape => numbered(shape.replace("M", "N"), 9))
  report("ids that are each in nine selectors", rows, ["tr > td"], nine_each)

  own = (numbered("vN", 30) + numbered("uN", 30)).join(" ")
  paragraphs = numbered("{own} zN", 5_000).map(classes => Node { kind: "p", classes })
  chosen = choices(numbered("uN", 30), 4)
  selectors = List.filled_by(chosen.size, i => ".m{i % 10}.v{i % 30}{chosen[i]}")
  report("a lacked class that's neither rarest nor commonest", paragraphs, ["p"], selectors)

  visits = List.filled(1_000, Node { kind: "p", attributes: [("k", "a".repeat(4_000))] })
  starts = List.filled_by(4_000, i => "[k^={"a".repeat(i + 1)}] button")
  report("1,000 visits beside starts for an ancestor", visits, ["p", starts[0]], starts[1..])

  report(
    "a step after a selector has fitted at several ancestors",
    paragraphs_inside(depth: 200, classes_each: 6),
    ["p"] + numbered(".xN > div p", 1_000),
    numbered(".aN", 1_200),
  )
}

fn report(what: Str, document: [Node], shared: [Text], slowing: [Text]) {
  (without, beside) = (best_time(document, shared), best_time(document, shared + slowing))
  Console.print("{what}: {beside} in place of {without}")
}

// Each walk has a new resolver.
fn best_time(document: [Node], selectors: [Text]) -> Duration {
  sheet = sheet_of(selectors, [("color", "red")])
  var best = 1h
  for _ in 0..7 {
    start = Clock.monotonic()
    var resolver = Resolver.new(sheet)
    for node in document {
      node.visit(edit resolver)
      if node.is_asked { _ = resolver.appearance() }
    }

    best = min(best, Clock.monotonic() - start)
  }

  best
}
