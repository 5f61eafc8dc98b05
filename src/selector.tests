import ./plain_selector { Part }

data Read { terms: List<(Part, Relation)>, specificity: Specificity }

fn read_all(text: Str) -> List<Read> {
  var reader = Reader.new(text), selectors = List<Read>(), found = List<Term>()
  loop {
    specificity = reader.selector(edit found)
    terms = found.map(term => (part_of(term, text), term.relation))
    selectors.push(Read { terms, specificity })
    if not reader.eat_comma() { return selectors }
  }
}

fn part_of(term: Term, text: Str) -> Part {
  Simple { role, name, value, .. } = term.simple
  Part {
    role,
    name: text[name.start..name.end],
    value: text[value.start..value.end],
    is_negated: term.is_negated,
  }
}

test "a selector is read as terms, each related to the one on its right" {
  expect read_all("form.compact.wide > * .label")[0].terms == [
    (Part { role: :kind, name: "form" }, :same),
    (Part { role: :class, name: "compact" }, :same),
    (Part { role: :class, name: "wide" }, :parent),
    (Part { role: :universal, name: "*" }, :ancestor),
    (Part { role: :class, name: "label" }, :same),
  ]
}

test "ids, states and attribute tests go wherever a class can" {
  expect read_all(`#a:b > *[c][d=e] [f=" ,>]'é"]`)[0].terms == [
    (Part { role: :id, name: "a" }, :same),
    (Part { role: :state, name: "b" }, :parent),
    (Part { role: :attribute, name: "c" }, :same),
    (Part { role: :value, name: "d", value: "e" }, :ancestor),
    (Part { role: :value, name: "f", value: " ,>]'é" }, :same),
  ]

  expect read_all(each(`[a="b"]`, "[a='b']", "[ a\t=\nb ]")) == read_all("[a=b]")
}

test "^= is written as = is" {
  expect read_all(each("[a^=b]", `[a^="b"]`, "[a^='b']", "[ a\t^=\nb ]"))[0].terms
    == [(Part { role: :prefix, name: "a", value: "b" }, :same)]
}

test "spaces only matter between two compounds" {
  expect read_all(each("a>b c", " a > b  c ", "a\t>\nb\r\nc")) == read_all("a > b c")
  expect read_all("a .b") != read_all("a.b")
}

test "a name can have digits, dashes, underscores and any script" {
  expect read_all("h1.col-2.x_y.größe")[0].terms == [
    (Part { role: :kind, name: "h1" }, :same),
    (Part { role: :class, name: "col-2" }, :same),
    (Part { role: :class, name: "x_y" }, :same),
    (Part { role: :class, name: "größe" }, :same),
  ]
}

test "commas separate selectors" {
  expect read_all("a > b , .c,d") == read_all("a > b") + read_all(".c") + read_all("d")
}

fn error_offset(text: Str) -> Int? {
  _ = read_all(text) catch e { return e.offset }
  none
}

test error_offset {
  ""           => 0
  "  "         => 2
  "> a"        => 0
  "a >"        => 3
  "a > > b"    => 4
  "a."         => 2
  "a..b"       => 2
  "*a"         => 1
  "a*"         => 1
  "#main"      => none
  "a:hover"    => none
  "a[href]"    => none
  "[]"         => 1
  "[a"         => 2
  "[a=]"       => 3
  "[a=b c]"    => 5
  "[a='b' i]"  => 7
  "[a='b\"]"   => 7
  "[a='\\b']"  => 4
  "[a='\n']"   => 4
  "[a='\r']"   => 4
  ":not"       => 4
  ":not (a)"   => 4
  ":not()"     => 5
  ":not(a"     => 6
  ":not(a, b)" => 6
  ":not(a b)"  => 7
  ":not(a)b"   => 7
  ":NOT(a)"    => 4
  "a + b"      => 2
  "a ~ b"      => 2
  "a,"         => 2
  ",a"         => 0
  "a,,b"       => 2
  "a >, b"     => 3
}

fn specificity_of(text: Str) -> (Int, Int, Int) {
  specificity = read_all(text)[0].specificity
  (specificity.ids, specificity.classes, specificity.kinds)
}

test specificity_of {
  "*"                                         => (0, 0, 0)
  "* > *.a"                                   => (0, 1, 0)
  ":not(a):not(.b) :not(#c):not(:d):not([e])" => (1, 3, 1)
  "[a^=b]:not([c^=''])"                       => (0, 2, 0)
  "ul li"                                     => (0, 0, 2)
  ".a.a"                                      => (0, 2, 0)
  "ul.a > li.b.c"                             => (0, 3, 2)
  "#a#a b:c[d][e='#f.g h']"                   => (2, 3, 1)
}

test "one class beats any number of kinds" {
  expect read_all(".a")[0].specificity > read_all("a ".repeat(1000))[0].specificity
}

fn read_plainly(text: Str) -> List<Read> {
  plain_selector.parse(text).map(parsed => {
    var terms = List<(Part, Relation)>()
    for compound in parsed.compounds {
      if compound.kind is some(name) {
        terms.push((Part { role: :kind, name }, :same))
      } else if compound.parts.is_empty() {
        terms.push((Part { role: :universal, name: "*" }, :same))
      }

      for part in compound.parts { terms.push((part, :same)) }
      terms[terms.size - 1].1 = compound.relation
    }

    Read { terms, specificity: parsed.specificity() }
  })
}

fn expect_read_plainly(text: Str) {
  expected = read_plainly(text) catch e {
    expect error_offset(text) == e.offset
    return
  }

  expect read_all(text) == expected
}

test "every short text is read, or refused, as the plain parser would" {
  pieces: List<Text> = each(
    ["a", "*", ".", " ", ">", ",", "#"],
    ["a", "[a", "[", "]", "=", "'", " ", ":"],
    ["[a", "^", "=", "^=", "a", "''", " ", "]"],
    [":not", "(", ":not(", ")", "a", ".a", " ", "*"],
  )
  for size in 0..=5 {
    for number in 0..pieces.size.pow(size) {
      digits = List.filled_by(size, i => number / pieces.size.pow(i) % pieces.size)
      expect_read_plainly(digits.map(digit => pieces[digit]).join(""))
    }
  }
}

test "every ASCII byte in a long name is read, or refused, as the plain parser would" {
  for byte in 0..128 {
    for before in [0, 1, 15, 16, 40] {
      expect_read_plainly("{"a".repeat(before)}{Char(u8(byte))}{"é".repeat(before / 2)}")
    }

    for place in [
      "[a=_]",
      "[a='_']",
      `[a="_"]`,
      "[_a]",
      "[a_=b]",
      "[a=b_]",
      "[a^_b]",
      "[a^_=b]",
      "[a_^=b]",
      "[a^=_]",
      "[a^='_']",
      ":not_",
      ":not(_a)",
      ":not(a_)",
    ] {
      expect_read_plainly(place.replace("_", "{Char(u8(byte))}"))
    }
  }
}

test "longer texts are read, or refused, as the plain parser would" (choices: List<u8>) {
  pieces: List<Text> = [
    "a",
    ".b",
    ".a-much-longer-name",
    "é",
    " *",
    " c",
    " > d",
    ">.e",
    ", f",
    "\t",
    "#g",
    ":h",
    ":not(m)",
    ":not( [n=')'] )",
    "[i]",
    "[ j = k ]",
    `[l=", "]`,
    "[o^=p]",
    ":not([ q ^= '^=' ])",
  ]
  expect_read_plainly(choices.map(choice => pieces[choice % pieces.size]).join(""))
}
