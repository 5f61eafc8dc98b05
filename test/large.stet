// Runs the built package at full size, and on inputs that are extreme in each direction.

import parallel
import styletree { Element, Resolver, Rule, Sheet }
import ../tests/interface
import ../tests/plain { PlainSheet }
import ../tests/sheets { matching, numbered }
import ../tests/workload

data Wrong { what: Text }

fn main() {
  compare_with_plain(rule_count: 50_000, max_depth: 24)
  compare_with_plain(rule_count: 50_000, max_depth: 200)
  pinned_checksums()
  very_deep()
  very_many_classes()
  very_many_marks()
  very_many_starts()
  very_many_negations()
  very_many_ties()
  very_many_properties()
}

// Four threads share one sheet. Each styles the whole document, and checks its own sample of it.
fn compare_with_plain(rule_count: Size, max_depth: Size) {
  rules = workload.rules(rule_count)
  nodes = workload.document(rule_count, 20_000, max_depth)
  sheet = Sheet.load(Sheet.compile(rules).bytes)
  plain_sheet = PlainSheet.new(rules)
  mismatches = parallel.map([0, 1, 2, 3], offset => {
    var resolver = Resolver.new(sheet), count = 0
    for index, node in nodes {
      node.visit(edit resolver)
      winners = resolver.appearance()
      if index % 100 == offset and winners != plain_sheet.resolve(workload.path_to(nodes, index)) {
        count += 1
      }
    }

    count
  })

  check(mismatches.sum() == 0, "{rule_count} rules, up to {max_depth} deep")
}

// The checksums were taken on one core, so this also shows that threads make no difference.
fn pinned_checksums() {
  checksums = [interface.rules(2_000), workload.rules(50_000)].map(rules => {
    bytes = Sheet.compile(rules).bytes
    bytes.load_le32(bytes.size - 4)
  })

  check(checksums == [3076759136, 1448645150], "50,000 rules compile to their pinned checksums")
}

fn very_deep() {
  var path = List.filled(100_000, Element { kind: "div" })
  path[0] = Element { kind: "html" }
  selectors: List<Text> = [
    "html div",
    "html > div",
    "html {"div > ".repeat(5_000)}div",
    "html > {"div > ".repeat(5_000)}div",
    "div ".repeat(5_000),
    ":not(div) {"div > ".repeat(5_000)}:not(html)",
    ":not(div) > {"div > ".repeat(5_000)}div",
  ]

  check(matching(selectors, path) == [0, 2, 4, 5], "a path of 100,000 elements")
}

fn very_many_classes() {
  classes = numbered("cN", 100_000)
  attribute = classes.join(" ")
  selectors: List<Text> = [".{classes.join(".")}", ".{classes.join(".")}.missing", ".c99999"]
  path = [Element { kind: "p", classes: attribute }]
  check(matching(selectors, path) == [0, 2], "an element with 100,000 classes")
}

fn very_many_marks() {
  words = numbered("mN", 100_000)
  (states, long) = (words.join(" "), "x".repeat(1_000_000))
  attributes = words.map(word => (word, word)) + words.map(word => (word, "again"))
  selectors: List<Text> = [
    ":{words.join(":")}",
    words.map(word => "[{word}={word}]").join(""),
    "[m99999=again]",
    "#{long}",
    "#{long}x",
  ]

  path = [Element { kind: "p", id: long, attributes, states }]
  check(matching(selectors, path) == [0, 1, 3], "an element with 100,000 states and attributes")
}

fn very_many_starts() {
  words = numbered("mN", 100_000)
  long = "x".repeat(20_000_000)
  attributes = words.map(word => (word, "{word}!")) + [("k", "{long}a!")]
  selectors: List<Text> = [
    words.map(word => "[{word}^={word}]").join(""),
    "[m99999^=m9999a]",
    "[k^={long}a]",
    "[k^={long}b]",
    "[k^={long}]",
  ]

  path = [Element { kind: "p", attributes }]
  check(matching(selectors, path) == [0, 2, 4], "100,000 attributes with starts, and one of 20 MB")

  nested = List.filled_by(5_000, i => "[k^='{long[..i]}']")
  found = matching(nested, [Element { kind: "p", attributes: [("k", long[..4_000])] }])
  check(found.sorted() == List.filled_by(4_000, i => i + 1), "a value that has 4,000 starts")
}

fn very_many_negations() {
  var selectors = numbered(":not(.cN)", 100_000)
  selectors.push(selectors[1..].join(""))
  selectors.push(selectors[..100_000].join(""))
  found = matching(selectors, [Element { kind: "p", classes: "c0" }])
  check(found.sorted() == List.filled_by(100_000, i => i + 1), "100,000 :nots, apart and together")
}

fn very_many_ties() {
  sheet = Sheet.compile(List.filled_by(100_000, i => {
    Rule { selector: "p", properties: [("top", "{i}")] }
  }))

  var resolver = Resolver.new(sheet)
  winners = resolver.resolve([Element { kind: "p" }])
  is_last = winners.size == 1 and winners[0].rule == 99_999 and winners[0].value == "99999"
  check(is_last, "100,000 rules that tie")
}

fn very_many_properties() {
  properties = List.filled_by(100_000, i => ("p{i.zero_pad(5)}", "{i}"))
  sheet = Sheet.compile([Rule { selector: "p", properties }])
  var resolver = Resolver.new(sheet)
  winners = resolver.resolve([Element { kind: "p" }])
  check(winners.map(w => (copy w.property, copy w.value)) == properties, "100,000 properties")
}

fn check(is_right: Bool, what: Str) {
  if not is_right { fail Wrong { what } }
  Console.print("ok: {what}")
}
