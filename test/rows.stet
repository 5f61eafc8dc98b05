// Times a table whose rows each have their own id and key, beside one whose rows are all alike.

import styletree { Element, Resolver, Rule, Sheet, Winner }
import ../tests/timing

data Row { id: Text, attributes: List<(Text, Text)> }

const row_count = 100_000

fn main() {
  sheet = Sheet.compile([
    Rule { selector: "tr[data-key] > td", properties: [("color", "black")] },
    Rule { selector: "#r500 td", properties: [("color", "red")] },
    Rule { selector: "tr:hover > td", properties: [("color", "blue")] },
  ])

  alike_rows = List.filled(row_count, row_of(99_999))
  distinct_rows = List.filled_by(row_count, row_of)
  timing.compare(
    "an id and a key for each row",
    rounds: 15,
    most_times: 2,
    time_without: () => time_to_walk(sheet, alike_rows),
    time_beside: () => time_to_walk(sheet, distinct_rows),
  )
}

fn row_of(number: Int) -> Row {
  Row { id: "r{number}", attributes: [("data-key", "{number}")] }
}

fn time_to_walk(sheet: Sheet, rows: [Row]) -> Duration {
  var resolver = Resolver.new(sheet)
  start = Clock.monotonic()
  resolver.enter(Element { kind: "table" })
  for number, row in rows {
    states = if number == 7 or number == 500 { "hover" } else { "" }
    (value, rule) = if row.id == "r500" {
      ("red", 1)
    } else if states == "hover" {
      ("blue", 2)
    } else {
      ("black", 0)
    }

    resolver.enter(Element { kind: "tr", id: row.id, attributes: row.attributes, states })
    for _ in 0..5 {
      resolver.enter(Element { kind: "td" })
      if resolver.appearance() != [Winner { property: "color", value, rule }] {
        panic("a cell has the wrong color")
      }

      resolver.leave()
    }

    resolver.leave()
  }

  Clock.monotonic() - start
}
