// Rules that mention what an element has, and ask it for something that it lacks. These are the
// answers, and test/lacking.stet has the times.

import styletree { Element, Resolver, Rule, Sheet }
import ./sheets { choices, numbered, rules_of }

fn in_color(color: Str, selectors: [Text]) -> List<Rule> { rules_of(selectors, [("color", color)]) }

// Returns the color of a child of the current element, and the rule that it's from.
fn color_of(element: Element, edit resolver: Resolver) -> Text {
  resolver.enter(element)
  color = current_color(edit resolver)
  resolver.leave()
  color
}

fn current_color(edit resolver: Resolver) -> Text {
  resolver.appearance().map(winner => "{winner.value} {winner.rule}").join(", ")
}

// Returns the colors of the row and of its five cells.
fn colors_in(row: Element, edit resolver: Resolver) -> List<Text> {
  resolver.enter(row)
  cells = numbered("cN", 5).map(classes => color_of(Element { kind: "td", classes }, edit resolver))
  colors = [current_color(edit resolver)] + cells
  resolver.leave()
  colors
}

const row_count = 50_000

fn plain_row() -> List<Text> { [""] + List<Text>.filled(5, "black 0") }

test "rules for buttons that have the rows' keys" {
  set_time_limit(120s)
  button_rule = each("button[data-key^='N/']", "button[data-key='N/x']")
  has_cell_rule = each(false, true)
  var rules = in_color("black", ["tr[data-key] > td"])
  rules += in_color("red", numbered(button_rule, row_count))
  if has_cell_rule { rules += in_color("blue", ["[data-key^='7/'] > .c2"]) }
  sheet = Sheet.compile(rules)
  var resolver = Resolver.new(sheet)
  resolver.enter(Element { kind: "table" })
  for i in 0..row_count {
    var expected = plain_row()
    if has_cell_rule and i == 7 { expected[3] = "blue 50001" }
    attributes: List<(Text, Text)> = [("data-key", "{i}/x")]
    expect colors_in(Element { kind: "tr", attributes }, edit resolver) == expected
  }

  resolver.enter(Element { kind: "tr", attributes: [("data-key", "9/x")] })
  resolver.enter(Element { kind: "td", classes: "c0" })
  button = Element { kind: "button", attributes: [("data-key", "7/x")] }
  expect color_of(button, edit resolver) == "red 8"
}

test "rules for rows that are selected" {
  set_time_limit(120s)
  has_cell_rule = each(false, true)
  var rules = in_color("black", ["tr > td"])
  rules += in_color("red", numbered("#rN.selected", row_count))
  if has_cell_rule { rules += in_color("blue", ["#r7.selected > td"]) }
  sheet = Sheet.compile(rules)
  var resolver = Resolver.new(sheet)
  resolver.enter(Element { kind: "table" })
  for id in numbered("rN", row_count) {
    expect colors_in(Element { kind: "tr", id }, edit resolver) == plain_row()
  }

  cells = List<Text>.filled(5, if has_cell_rule { "blue 50001" } else { "black 0" })
  selected = Element { kind: "tr", id: "r7", classes: "selected" }
  expect colors_in(selected, edit resolver) == ["red 8"] + cells
  expect colors_in(Element { ..selected, classes: "" }, edit resolver) == plain_row()
  expect colors_in(Element { ..selected, id: "r8" }, edit resolver) == ["red 9"] + plain_row()[1..]
}

test "rules for the classes of 200 ancestors" {
  has_outer_rule = each(false, true)
  var rules = in_color("black", ["p"])
  rules += in_color("red", numbered(".aN", 1_200))
  if has_outer_rule { rules += in_color("blue", [".a3 p"]) }
  sheet = Sheet.compile(rules)
  var resolver = Resolver.new(sheet)
  for own in numbered("aN", 1_200).chunks(6) {
    resolver.enter(Element { kind: "div", classes: own.join(" ") })
  }

  for classes in numbered("zN", 1_000) {
    color = color_of(Element { kind: "p", classes }, edit resolver)
    expect color == if has_outer_rule { "blue 1201" } else { "black 0" }
  }

  expect current_color(edit resolver) == "red 1200"
  color = color_of(Element { kind: "p", classes: "z17 a7" }, edit resolver)
  expect color == if has_outer_rule { "blue 1201" } else { "red 8" }
}

test "rules for buttons with each choice of four classes" {
  classes = numbered("uN", 30)
  var rules = in_color("black", ["p"]) + in_color("green", ["button.{classes.join(".")}"])
  rules += in_color("red", choices(classes, 4).map(choice => "button{choice}"))
  sheet = Sheet.compile(rules)
  var resolver = Resolver.new(sheet)
  colors = [("p", 30), ("button", 4), ("button", 30), ("button", 3)].map(((kind, count)) => {
    color_of(Element { kind, classes: "{classes[..count].join(" ")} z0" }, edit resolver)
  })

  expect rules.size == 2 + 27_405 and colors == ["black 0", "red 2", "green 1", ""]
}

test "rules for buttons with 4,000 starts that begin with one another" {
  long = "a".repeat(4_000)
  var rules = in_color("black", ["p"])
  rules += in_color("red", List.filled_by(4_000, i => "button[k^={long[..i + 1]}]"))
  sheet = Sheet.compile(rules)
  var resolver = Resolver.new(sheet)
  colors = [("p", long[..]), ("button", long[..]), ("button", "aaab")].map(((kind, value)) => {
    attributes: List<(Text, Text)> = [("k", value)]
    color_of(Element { kind, attributes }, edit resolver)
  })

  expect colors == ["black 0", "red 4000", "red 3"]
}
