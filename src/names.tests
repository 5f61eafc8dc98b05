import ./helpers { names_in }

fn Numbering.packed(self) -> List<u8> {
  var bytes = List<u8>()
  _ = @write(edit bytes)
  bytes
}

test "a word is found under the number that it was given" (words: List<(Role, Text)>) {
  var numbering = Numbering.new()
  given = words.map(((role, word)) => numbering.name(role, word))
  bytes = numbering.packed()
  names = names_in(bytes)
  for i, (role, word) in words {
    expect names.find(role, word) == given[i] and given[i] < names.count()
    for j in 0..i { expect (given[i] == given[j]) == (words[i] == words[j]) }
  }
}

test "a kind and a class of one spelling are different names" {
  var numbering = Numbering.new()
  expect numbering.name(:kind, "table") != numbering.name(:class, "table")
  expect numbering.name(:kind, "*") == universal
}

test "among many similar words, only those that were numbered are found" {
  words = List.filled_by(4000, i => "a-long-shared-prefix-{i}")
  var numbering = Numbering.new()
  given = words[..2000].map(word => numbering.name(:class, word))
  bytes = numbering.packed()
  names = names_in(bytes)
  for i, word in words { expect names.find(:class, word) == given.get(i) }
  expect names.find(:kind, "") is none
}

test "a mark is found under its own number, and under no other qualifier" (texts: List<Text>) {
  qualifiers = [id_qualifier, state_qualifier, attribute_qualifier, "type"]
  var numbering = Numbering.new()
  given = List.filled_by(texts.size, i => numbering.mark(qualifiers[i % 4], texts[i]))
  bytes = numbering.packed()
  names = names_in(bytes)
  for i, text in texts {
    expect names.find_mark(qualifiers[i % 4], text) == u32(given[i])
    expect names.find_mark("title", text) is none
    for j in 0..i {
      expect (given[i] == given[j]) == (i % 4 == j % 4 and text == texts[j])
    }
  }
}

test "no kind or class is taken for a mark" {
  var numbering = Numbering.new(), found = List<u32>()
  mark = u32(numbering.mark(id_qualifier, "a"))
  bytes = numbering.packed()
  text = each("a", "#a", "# a", " # a")
  names_in(bytes).list(text, text, edit found)
  expect not found.has(mark)
}

// Hashes seldom collide, so this asks for the comparison that would then tell two marks apart.
test spells_mark {
  " a b c", "a", "b c" => true
  " a ", "a", ""       => true
  " a b", "c", "b"     => false
  " a b", "a", "c"     => false
  " ab c", "a", " c"   => false
  "_a b", "a", "b"     => false
  " a bc", "a", "b"    => false
}
