// Times new elements beside a few rules that have nothing to do with them, and beside very many. A
// count of steps only sees the work that it counts, and this sees all of it.

import styletree { Element, Resolver, Rule, Sheet }
import ../tests/timing

const class_count = 200

fn main() {
  compare(is_plain: true)
  compare(is_plain: false)
}

// Plain rules have only kinds and classes, and the others each have a ":not".
fn compare(is_plain: Bool) {
  few = sheet_with(unrelated: 100, is_plain: is_plain)
  many = sheet_with(unrelated: 500_000, is_plain: is_plain)
  timing.compare(
    "499,900 more unrelated rules",
    rounds: 25,
    most_times: 3,
    time_without: () => time_to_style(few),
    time_beside: () => time_to_style(many),
  )
}

// Each unrelated rule has a word, a property and a value of its own, and some nearly match.
fn sheet_with(unrelated: Size, is_plain: Bool) -> Sheet {
  var rules =
    List.filled_by(class_count, i => Rule { selector: ".c{i}", properties: [("p{i}", "0")] })
  for i in 0..unrelated {
    plain = [".u{i}", ".u{i} p", ".u{i} > p", ".c{i % class_count}.u{i}"]
    others = [
      ":not(.n{i}).u{i}",
      "p:not(#n{i})[u{i}=v]",
      ":u{i} :not(:n{i})",
      "#u{i} > p:not([n{i}])",
    ]
    selector = (if is_plain { plain } else { others })[i % 4]
    rules.push(Rule { selector, properties: [("p{i}-own", "{i}")] })
  }

  Sheet.compile(rules)
}

// Styles an element for each pair of classes, so that none looks like another.
fn time_to_style(sheet: Sheet) -> Duration {
  var resolver = Resolver.new(sheet)
  resolver.enter(Element { kind: "body" })
  start = Clock.monotonic()
  for first in 0..class_count {
    for second in 0..first {
      resolver.enter(Element { kind: "p", classes: "c{first} c{second}" })
      if resolver.appearance().size != 2 { panic("each element matches two rules") }
      resolver.leave()
    }
  }

  Clock.monotonic() - start
}
