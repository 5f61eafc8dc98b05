fn Numbering.packed(self) -> List<u8> {
  var bytes = List<u8>()
  @write(edit bytes)
  bytes
}

fn names_in(bytes: [u8]) -> Names {
  var input = cursor.new(bytes)
  Names.read(edit input) else panic("it was just written")
}

test "a word is found under the number that it was given" (words: List<(Role, Text)>) {
  var numbering = Numbering.new()
  given = words.map(((role, word)) => numbering.name(role, word))
  bytes = numbering.packed()
  names = names_in(bytes)
  for i, (role, word) in words {
    expect names.find(role, word) == given[i] and given[i] < names.count()
    for j in 0..i { expect (given[i] == given[j]) == (words[i] == words[j]) }
  }
}

test "a kind and a class of one spelling are different names" {
  var numbering = Numbering.new()
  expect numbering.name(:kind, "table") != numbering.name(:class, "table")
  expect numbering.name(:kind, "*") == universal
}

test "among many similar words, only those that were numbered are found" {
  words = List.filled_by(4000, i => "a-long-shared-prefix-{i}")
  var numbering = Numbering.new()
  given = words[..2000].map(word => numbering.name(:class, word))
  bytes = numbering.packed()
  names = names_in(bytes)
  for i, word in words { expect names.find(:class, word) == given.get(i) }
  expect names.find(:kind, "") is none
}
