// Times values beside a few "^=" rules that they don't match, and beside very many.

import styletree { Element, Resolver, Sheet }
import ../tests/sheets { rules_of }
import ../tests/timing

type Link = List<(Text, Text)>

fn main() {
  compare("starts that share the value's beginning", 500_000, i => "/orders/{i}/")
  compare("starts of every length", 3_000, i => "/{"z".repeat(i + 1)}")
  compare("starts that part from it at every offset", 3_000, i => "/orders/{"x".repeat(i)}y")
  compare("starts that begin with one another", 3_000, i => "/orders/xy{"x".repeat(i)}")
}

fn compare(what: Str, count: Size, start_of: fn(Int) -> Text) {
  few = sheet_with(List.filled_by(30, start_of))
  many = sheet_with(List.filled_by(count, start_of))

  // Short values show the cost of each step, and long ones how many steps there are.
  for longest in [20, 2_000] {
    links = List<Link>.filled_by(5_000, i => [("href", "/orders/{"x".repeat(i % longest)}{i}-")])
    timing.compare(
      "{(count - 30).with_commas()} more {what}",
      rounds: 10,
      most_times: 3,
      time_without: () => best_time(few, links),
      time_beside: () => best_time(many, links),
    )
  }
}

fn sheet_with(starts: [Text]) -> Sheet {
  Sheet.compile(
    rules_of(["a[href^='/orders/']"], [("color", "green")])
      + rules_of(starts.map(start => "a[href^='{start}']"), [("top", "0")])
  )
}

// Every pass looks up every value. The first also waits for the sheet to reach the processor's
// cache, which depends on what else the machine is doing.
fn best_time(sheet: Sheet, links: [Link]) -> Duration {
  var resolver = Resolver.new(sheet), best = 1h
  for _ in 0..4 { best = min(best, time_to_style(links, edit resolver)) }
  best
}

fn time_to_style(links: [Link], edit resolver: Resolver) -> Duration {
  start = Clock.monotonic()
  for attributes in links {
    resolver.enter(Element { kind: "a", attributes })
    if resolver.appearance().size != 1 { panic("each link matches one rule") }
    resolver.leave()
  }

  Clock.monotonic() - start
}
