import ./helpers { names_in }
import ./names { Numbering }

// With only two letters, starts often begin with one another.
type Letters = List<Bool> where it.size <= 6

fn text_of(letters: [Bool]) -> Text {
  letters.map(is_b => if is_b { "b" } else { "a" }).join("")
}

// Numbers each attribute and start. Returns the packed names, and the mark of each.
fn packed(asked: [(Text, Text)]) -> (List<u8>, List<u32>) {
  var numbering = Numbering.new(), bytes = List<u8>()
  _ = numbering.prefix("other", "a")
  marks = asked.map(((name, start)) => u32(numbering.prefix(name, start)))
  _ = numbering.write(edit bytes)
  (bytes, marks)
}

fn expect_found_plainly(asked: [(Text, Text)], values: [Text]) {
  (bytes, marks) = packed(asked)
  sheet_names = names_in(bytes, has_prefixes: true)
  for name in ["k", "kk"] {
    attribute = sheet_names.find_mark(names.attribute_qualifier, name)
    for value in values {
      var found = List<u32>(), expected = List<u32>()
      if attribute is some(mark) { sheet_names.list_prefixes(mark, name, value, edit found) }
      for i, (own, start) in asked {
        if own == name and not start.is_empty() and value.starts_with(start) {
          expected.push_unique(marks[i])
        }
      }

      expect found.sorted() == expected.sorted()
    }
  }
}

// Every text of a and b, up to that size.
fn all_texts(most: Int) -> List<Text> {
  var texts: List<Text> = [""], done = 0
  while texts[done].size < most {
    texts += [texts[done] + "a", texts[done] + "b"]
    done += 1
  }

  texts
}

test "a value has each prefix that it begins with once, and no other" (
  drawn: List<(Bool, Letters)>,
) {
  asked = drawn.map(((is_long, letters)) => ("k".repeat(1 + Int(is_long)), text_of(letters)))
  expect_found_plainly(asked, all_texts(7))
}

test "a value has just its own prefixes, for every set of short starts" {
  (starts, values) = (all_texts(3)[1..11], all_texts(4))
  for choice in 0..1 << starts.size {
    var asked = List<(Text, Text)>()
    for i, start in starts {
      if (choice >> i) % 2 == 1 { asked.push(("k", start)) }
    }

    expect_found_plainly(asked, values)
  }
}

test "starts are found that have spaces or zeros, or that part inside a character" {
  texts: List<Text> = ["é", "è", "éè", "日", "旧", " ", "  ", "a b", "\u{0}", "a\u{0}", "a", "^k a"]
  expect_found_plainly(texts.map(text => ("k", text)), texts + texts.map(text => text + " a"))
}

// The attribute has the mark 1.
fn written(starts: [Text]) -> List<u8> {
  var bytes = List<u8>()
  all = List.filled_by(starts.size, i => Prefix { attribute: 1, start: starts[i], mark: i + 2 })
  _ = write(all, edit bytes)
  bytes
}

fn prefixes_in(bytes: [u8]) -> Prefixes {
  var input = cursor.new(bytes)
  Prefixes.read(edit input) else panic("it was just written")
}

test "however the starts overlap, 1,000 of them make a tree no more than 10 deep" {
  shape = each(0..4)
  starts = List.filled_by(1_000, i => match shape {
    0 => "a".repeat(i + 1)
    1 => "{"a".repeat(i)}b"
    2 => "{"b".repeat(i)}a{"c".repeat(1_000 - i)}"
    else => "/orders/{i}"
  })

  bytes = written(starts)
  prefixes = prefixes_in(bytes)
  var depth_of = Map.of_pairs([(u32(1), 0)])
  for node in 0..prefixes.marks.size {
    depth_of[prefixes.marks.at(node)] = depth_of[prefixes.parents.at(node)] + 1
  }

  expect depth_of.all((_, depth) => depth <= 10)
}

// Hashes seldom collide, so this asks for the comparison that would then tell two edges apart.
test "only its own edge leads to a node" {
  bytes = written(["a"])
  prefixes = prefixes_in(bytes)
  edge = Edge { parent: 1, offset: 0, byte: 'a' }
  expect prefixes.is_led_to(0, edge)
  expect not prefixes.is_led_to(
    0,
    each(Edge { ..edge, parent: 2 }, Edge { ..edge, offset: 1 }, Edge { ..edge, byte: 'b' }),
  )
}
