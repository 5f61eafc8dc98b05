test "a selector is read as compounds, each related to the one on its right" {
  expect parse("form.compact.wide > * .label")[0].compounds == [
    Compound { relation: :parent, kind: "form", classes: ["compact", "wide"] },
    Compound { relation: :ancestor, kind: none, classes: [] },
    Compound { relation: :same, kind: none, classes: ["label"] },
  ]
}

test "spaces only matter between two compounds" {
  expect parse(each("a>b c", " a > b  c ", "a\t>\nb\r\nc")) == parse("a > b c")
  expect parse("a .b") != parse("a.b")
}

test "a name can have digits, dashes, underscores and any script" {
  expect parse("h1.col-2.x_y.größe")[0].compounds
    == [Compound { relation: :same, kind: "h1", classes: ["col-2", "x_y", "größe"] }]
}

test "commas separate selectors" {
  expect parse("a > b , .c,d") == parse("a > b") + parse(".c") + parse("d")
}

fn error_offset(text: Str) -> Int? {
  _ = parse(text) catch e { return e.offset }
  none
}

test error_offset {
  ""        => 0
  "  "      => 2
  "> a"     => 0
  "a >"     => 3
  "a > > b" => 4
  "a."      => 2
  "a..b"    => 2
  "*a"      => 1
  "a*"      => 1
  "#main"   => 0
  "a:hover" => 1
  "a[href]" => 1
  "a + b"   => 2
  "a ~ b"   => 2
  "a,"      => 2
  ",a"      => 0
  "a,,b"    => 2
  "a >, b"  => 3
}

fn specificity_of(text: Str) -> (Int, Int) {
  specificity = parse(text)[0].specificity()
  (specificity.classes, specificity.kinds)
}

test specificity_of {
  "*"             => (0, 0)
  "* > *.a"       => (1, 0)
  "ul li"         => (0, 2)
  ".a.a"          => (2, 0)
  "ul.a > li.b.c" => (3, 2)
}

test "one class beats any number of kinds" {
  expect parse(".a")[0].specificity() > parse("a ".repeat(1000))[0].specificity()
}
