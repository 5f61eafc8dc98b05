// A made-up business interface built from components and utility classes, with tables whose rows
// look alike. It has longer selectors, more classes and more properties than workload.stet's.

import random { Rng }
import styletree { Element, Rule }

const kinds: List<Text> = "div span td a li button tr p label input ul svg img table section h2 form nav select header".words()
  .map(word => copy word)

pub const states: List<Text> =
  "active selected disabled open focused error hidden compact loading checked dark expanded".words()
    .map(word => copy word)

const areas: List<Text> = ["order", "invoice", "crm", "report", "stock", "hr", "payroll", "ui"]
const things: List<Text> = ["grid", "card", "toolbar", "dialog", "tabs", "picker", "sidebar"]
const parts: List<Text> = ["item", "header", "body", "icon", "actions"]
const utilities: List<Text> = ["m", "p", "text", "bg", "border", "w", "gap", "rounded"]
const features: List<Text> = ["margin", "padding", "border", "font", "background", "grid", "text"]

const rules_per_component = 25
const common_properties = 200
const custom_properties = 3_000

// The elements of a document are listed in the order that they're written.
pub data Node { depth: u32, parent: u32?, kind: Text, classes: Text }

pub fn Node.element(self) -> Element { Element { kind: @kind, classes: @classes } }

// There are as many utility classes as components.
pub fn rules(components: Size) -> List<Rule> {
  var rng = random.new(1)
  basics =
    kinds + states.map(state => ".{state}") + List.filled_by(components, i => ".{utility(i)}")
  List.filled_by(components * rules_per_component, index => {
    if basics.get(index) is some(selector) {
      return Rule { selector, properties: random_properties(edit rng) }
    }

    component = index % components
    var selector = random_selector(edit rng, component, components)
    if rng.below(3) == 0 {
      for _ in 0..rng.between(1, 2) {
        selector.add(", {random_selector(edit rng, component, components)}")
      }
    }

    Rule { selector, properties: random_properties(edit rng) }
  })
}

// Most of its elements are 10 to 30 deep.
pub fn document(components: Size, size: Size) -> List<Node> {
  var writer = Writer { rng: random.new(2), components, nodes: [] }
  writer.nodes.reserve_exact(size)
  writer.nodes.push(Node { depth: 0, parent: none, kind: "body", classes: "app" })
  writer.add_children(0, component: 0, room: size - 1)
  writer.nodes
}

// Gives an element a state, or takes its last class away.
pub fn Node.change(edit self, edit rng: Rng) {
  if @classes.words().count() < 6 and rng.chance(0.7) {
    @classes = "{@classes} {common(edit rng, states)}".trim()
  } else {
    @classes = @classes.cut_last(' ').0
  }
}

// Replaces `path` with the one from the top of the document to one of its nodes.
pub fn find_path(nodes: [Node], index: Int, edit path: List<Element>) {
  from nodes

  path.clear()
  var at = index
  loop {
    path.push(nodes[at].element())
    at = nodes[at].parent else break
  }

  path.reverse()
}

type Writer { rng: Rng, components: Size, nodes: List<Node> }

// Adds exactly `room` elements below one.
fn Writer.add_children(edit self, parent: Int, component: Int, room: Int) {
  max_depth 100

  end = @nodes.size + room
  while @nodes.size < end {
    start = @nodes.size
    left = end - start
    size = if @rng.chance(0.2) { left } else { @rng.between(1, left) }
    inner = if @rng.chance(0.25) { @rng.below(@components) } else { component }
    is_row = size < left and @rng.chance(0.3)
    @nodes.push(Node {
      depth: @nodes[parent].depth + 1,
      parent: u32(parent),
      kind: common(edit @rng, kinds),
      classes: @random_classes(inner, is_outermost: inner != component),
    })

    @add_children(start, inner, (if is_row { min(size, @rng.between(1, 12)) } else { size }) - 1)
    if is_row {
      @repeat_row(start, min(@rng.between(1, 20), (end - start) / (@nodes.size - start) - 1))
    }
  }
}

// Copies the elements from `start` on. A few of the copies have a state or a number of their own.
fn Writer.repeat_row(edit self, start: Int, times: Int) {
  end = @nodes.size
  for _ in 0..times {
    row = @nodes.size
    for index in start..end {
      var node = copy @nodes[index]
      if index > start and node.parent is some(parent) { node.parent = u32(parent + row - start) }
      @nodes.push(node)
    }

    if @rng.chance(0.1) {
      @nodes[row].change(edit @rng)
    } else if @rng.chance(0.1) and @nodes[row].classes.words().count() < 6 {
      @nodes[row].classes = "{@nodes[row].classes} row-{row}".trim()
    }
  }
}

fn Writer.random_classes(edit self, component: Int, is_outermost: Bool) -> Text {
  var classes = List<Text>()
  if is_outermost {
    classes.push(name_of(component))
  } else if @rng.chance(0.7) {
    classes.push(random_part(edit @rng, component))
  }

  for _ in 0..@rng.below(@rng.between(2, 6)) {
    classes.push(match @rng.below(10) {
      0..=5 => utility(skewed(edit @rng, @components))
      6..=7 => common(edit @rng, states)
      else => "js-hook-{@rng.below(500)}"
    })
  }

  classes.join(" ")
}

// Each mentions its component somewhere, and about half end in a common kind or state.
fn random_selector(edit rng: Rng, component: Int, components: Int) -> Text {
  steps = rng.between(1, 4)
  own_step = if steps > 1 and rng.below(3) > 0 { rng.below(steps - 1) } else { steps - 1 }
  var text = ""
  for step in 0..steps {
    if step > 0 {
      text.add(if rng.chance(0.4) { " > " } else { " " })
    }

    if step == own_step or (step < steps - 1 and rng.chance(0.4)) {
      if rng.chance(0.15) { text.add(common(edit rng, kinds)) }
      text.add(
        ".{if rng.chance(0.4) { name_of(component) } else { random_part(edit rng, component) }}"
      )
      if rng.chance(0.25) { text.add(".{common(edit rng, states)}") }
    } else {
      text.add(match rng.below(10) {
        0..=5 => common(edit rng, kinds)
        6..=7 => ".{common(edit rng, states)}"
        8 => "{common(edit rng, kinds)}.{common(edit rng, states)}"
        else => ".{utility(skewed(edit rng, components))}"
      })
    }
  }

  text
}

fn random_properties(edit rng: Rng) -> List<(Text, Text)> {
  List.filled_by(rng.between(1, 8), _ => {
    number = skewed(edit rng, common_properties)
    property = if rng.chance(0.05) {
      "--theme-token-{rng.below(custom_properties)}"
    } else {
      "{features[number % features.size]}-{number}"
    }

    value = match rng.below(4) {
      0 => "#{(skewed(edit rng, 4_000) * 4_001).hex(6)}"
      1 => "var(--theme-token-{skewed(edit rng, custom_properties)})"
      else => "{skewed(edit rng, 400)}px"
    }

    (property, value)
  })
}

pub fn name_of(component: Int) -> Text {
  "{areas[component % areas.size]}-{things[component % things.size]}{component}"
}

fn random_part(edit rng: Rng, component: Int) -> Text {
  "{name_of(component)}__{common(edit rng, parts)}"
}

fn utility(number: Int) -> Text {
  "{utilities[number % utilities.size]}-{number / utilities.size}"
}

// The first words are the likeliest.
fn common(edit rng: Rng, words: [Text]) -> Text { words[skewed(edit rng, words.size)] }

fn skewed(edit rng: Rng, count: Int) -> Int { rng.below(rng.between(1, count)) }
