import ./plain_selector

data Read { terms: List<(Bool, Text, Relation)>, specificity: Specificity }

fn read_all(text: Str) -> List<Read> {
  var reader = Reader.new(text), selectors = List<Read>(), found = List<Term>()
  loop {
    specificity = reader.selector(edit found)
    terms = found.map(term => (term.is_class, copy text[term.start..term.end], term.relation))
    selectors.push(Read { terms, specificity })
    if not reader.eat_comma() { return selectors }
  }
}

test "a selector is read as terms, each related to the one on its right" {
  expect read_all("form.compact.wide > * .label")[0].terms == [
    (false, "form", :same),
    (true, "compact", :same),
    (true, "wide", :parent),
    (false, "*", :ancestor),
    (true, "label", :same),
  ]
}

test "spaces only matter between two compounds" {
  expect read_all(each("a>b c", " a > b  c ", "a\t>\nb\r\nc")) == read_all("a > b c")
  expect read_all("a .b") != read_all("a.b")
}

test "a name can have digits, dashes, underscores and any script" {
  expect read_all("h1.col-2.x_y.größe")[0].terms
    == [(false, "h1", :same), (true, "col-2", :same), (true, "x_y", :same), (true, "größe", :same)]
}

test "commas separate selectors" {
  expect read_all("a > b , .c,d") == read_all("a > b") + read_all(".c") + read_all("d")
}

fn error_offset(text: Str) -> Int? {
  _ = read_all(text) catch e { return e.offset }
  none
}

test error_offset {
  ""        => 0
  "  "      => 2
  "> a"     => 0
  "a >"     => 3
  "a > > b" => 4
  "a."      => 2
  "a..b"    => 2
  "*a"      => 1
  "a*"      => 1
  "#main"   => 0
  "a:hover" => 1
  "a[href]" => 1
  "a + b"   => 2
  "a ~ b"   => 2
  "a,"      => 2
  ",a"      => 0
  "a,,b"    => 2
  "a >, b"  => 3
}

fn specificity_of(text: Str) -> (Int, Int) {
  specificity = read_all(text)[0].specificity
  (specificity.classes, specificity.kinds)
}

test specificity_of {
  "*"             => (0, 0)
  "* > *.a"       => (1, 0)
  "ul li"         => (0, 2)
  ".a.a"          => (2, 0)
  "ul.a > li.b.c" => (3, 2)
}

test "one class beats any number of kinds" {
  expect read_all(".a")[0].specificity > read_all("a ".repeat(1000))[0].specificity
}

fn read_plainly(text: Str) -> List<Read> {
  plain_selector.parse(text).map(parsed => {
    var terms = List<(Bool, Text, Relation)>()
    for compound in parsed.compounds {
      if compound.kind is not none or compound.classes.is_empty() {
        terms.push((false, compound.kind else "*", :same))
      }

      for class in compound.classes { terms.push((true, class, :same)) }
      terms[terms.size - 1].2 = compound.relation
    }

    Read { terms, specificity: parsed.specificity() }
  })
}

fn expect_read_plainly(text: Str) {
  expected = read_plainly(text) catch e {
    expect error_offset(text) == e.offset
    return
  }

  expect read_all(text) == expected
}

test "every short text is read, or refused, as the plain parser would" {
  pieces: List<Text> = ["a", "*", ".", " ", ">", ",", "#"]
  for size in 0..=5 {
    for number in 0..pieces.size.pow(size) {
      digits = List.filled_by(size, i => number / pieces.size.pow(i) % pieces.size)
      expect_read_plainly(digits.map(digit => pieces[digit]).join(""))
    }
  }
}

test "so is every ASCII byte, early and late in a long name" {
  for byte in 0..128 {
    for before in [0, 1, 15, 16, 40] {
      expect_read_plainly("{"a".repeat(before)}{Char(u8(byte))}{"é".repeat(before / 2)}")
    }
  }
}

test "and so are longer texts" (choices: List<u8>) {
  pieces: List<Text> = [
    "a", ".b", ".a-much-longer-name", "é", " *", " c", " > d", ">.e", ", f", "\t",
  ]
  expect_read_plainly(choices.map(choice => pieces[choice % pieces.size]).join(""))
}
