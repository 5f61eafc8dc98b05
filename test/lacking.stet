// Times documents beside rules that ask their elements for something that they lack, though they
// mention things that those elements or their ancestors have.

import styletree { Resolver, Sheet, Winner }
import ../tests/nodes { Node, paragraphs_inside, table_of }
import ../tests/sheets { choices, numbered, rules_of }
import ../tests/timing

fn main() {
  styled_ancestors(depth: 200, classes_each: 6)
  styled_ancestors(depth: 30, classes_each: 6)
  styled_ancestors(depth: 2_000, classes_each: 1)
  for lacked in ["button", ".missing"] {
    shared_classes(lacked, class_count: 30, chosen: 4)
    shared_classes(lacked, class_count: 12, chosen: 3)
  }

  mentioned_rows()
  for lacked in ["button", "p.missing"] {
    nested_starts(lacked, 4_000)
    nested_starts(lacked, 8_000)
  }
}

fn styled_ancestors(depth: Size, classes_each: Size) {
  document = paragraphs_inside(depth, classes_each)
  compare("rules for {depth} ancestors", document, ["p"], [], numbered(".aN", depth * classes_each))
}

fn shared_classes(lacked: Str, class_count: Size, chosen: Size) {
  classes = numbered("uN", class_count)
  document = numbered("{classes.join(" ")} zN", 5_000).map(own => Node { kind: "p", classes: own })

  rules = choices(classes, chosen).map(choice => "{lacked}{choice}")
  shared: List<Text> = ["p", "button.{classes.join(".")}"]
  compare("{rules.size} rules like {rules[0]}", document, shared, [], rules)
}

fn mentioned_rows() {
  keyed = table_of(row_count, i => Node { kind: "tr", attributes: [("data-key", "{i}/x")] })
  for shape in ["button[data-key^='N/']", "button[data-key='N/x']"] {
    harmless = numbered(shape.replace("/", "-"), row_count)
    compare(shape, keyed, ["tr[data-key] > td"], harmless, numbered(shape, row_count))
  }

  with_ids = table_of(row_count, i => Node { kind: "tr", id: "r{i}" })
  for shape in ["#rN.selected", "#rN.selected > td", "#rN button", "button:not(#rN)"] {
    harmless = numbered(shape.replace("#r", "#x"), row_count)
    compare(shape, with_ids, ["tr > td"], harmless, numbered(shape, row_count))
  }
}

fn nested_starts(lacked: Str, count: Size) {
  paragraph = Node { kind: "p", attributes: [("k", "a".repeat(count))] }
  rules = List.filled_by(count, i => "{lacked}[k^={"a".repeat(i + 1)}]")
  document = List.filled(1_000, paragraph)
  compare("{count} starts for {lacked}", document, ["p"], rules[..1], rules)
  compare("those, when it has one of its own", document, ["p[k^=a]"], rules[..1], rules)
}

const row_count = 50_000

// Both sheets begin with the shared selectors, and the first of those styles each element that's
// asked about.
fn compare(what: Str, document: [Node], shared: [Text], harmless: [Text], suspect: [Text]) {
  (plain_sheet, suspect_sheet) = (sheet_with(shared + harmless), sheet_with(shared + suspect))
  timing.compare(
    what,
    rounds: 15,
    most_times: 3,
    time_without: () => time_to_walk(plain_sheet, document),
    time_beside: () => time_to_walk(suspect_sheet, document),
  )
}

fn sheet_with(selectors: [Text]) -> Sheet {
  Sheet.compile(
    rules_of(selectors[..1], [("color", "black")]) + rules_of(selectors[1..], [("color", "red")])
  )
}

// A short walk is repeated and averaged. Alone, it would be timed at several times its cost
// whenever a busy machine gave another program a turn in the middle of it.
fn time_to_walk(sheet: Sheet, document: [Node]) -> Duration {
  start = Clock.monotonic()
  var walks = 0
  while walks == 0 or Clock.monotonic() - start < 25ms {
    walk(sheet, document)
    walks += 1
  }

  (Clock.monotonic() - start) / walks
}

fn walk(sheet: Sheet, document: [Node]) {
  var resolver = Resolver.new(sheet)
  for node in document {
    node.visit(edit resolver)
    if node.is_asked and resolver.appearance() != [black] { panic("only rule 0 matches") }
  }
}

const black = Winner { property: "color", value: "black", rule: 0 }
