// Styles a small form, and says which rule supplied each property.

import styletree { Element, Resolver, Rule, Sheet }

const rules: List<Rule> = [
  Rule { selector: "button", properties: [("color", "black"), ("margin", "4px")] },
  Rule { selector: ".toolbar > button", properties: [("margin", "0")] },
  Rule { selector: "form .danger", properties: [("color", "red")] },
  Rule { selector: "form, .toolbar", properties: [("display", "flex")] },
  Rule { selector: ".toolbar", properties: [("display", "grid")] },
]

data Widget { kind: Text, classes: Text = "", children: List<Widget> = [] }

fn main() {
  // A real program could save these bytes when it's built, and only load them when it starts.
  saved = Sheet.compile(rules).bytes
  sheet = Sheet.load(saved)

  menu = Widget { kind: "menu", children: [Widget { kind: "button", classes: "danger" }] }
  toolbar = Widget { kind: "div", classes: "toolbar", children: [Widget { kind: "button" }, menu] }
  var resolver = Resolver.new(sheet)
  show(Widget { kind: "form", children: [toolbar] }, edit resolver)
}

fn show(widget: Widget, edit resolver: Resolver) {
  indent = "    ".repeat(resolver.depth())
  resolver.enter(Element { kind: widget.kind, classes: widget.classes })
  Console.print("{indent}<{"{widget.kind} {widget.classes}".trim()}>")
  for winner in resolver.appearance() {
    source = "rule {winner.rule}: {rules[winner.rule].selector}"
    Console.print("{indent}  {winner.property}: {winner.value}  ({source})")
  }

  for child in widget.children { show(child, edit resolver) }
  resolver.leave()
}
