fn expect_like_a_map(words: [List<u8>]) {
  var vocabulary = Vocabulary.new(), model = Map<List<u8>, Int>()
  for word in words + words {
    number = vocabulary.number_of(word)
    expect number == model.get_or_insert(word, model.size) and vocabulary.at(number) == word
  }

  expect vocabulary.count() == model.size
}

test "words are numbered as a map would" (words: List<List<u8>>) { expect_like_a_map(words) }

test "many similar words, and words of only zeros, are numbered as a map would" {
  expect_like_a_map(List.filled_by(2000, i => copy "a-long-shared-prefix-{i}".bytes))
  expect_like_a_map(List.filled_by(40, size => List.filled(size, u8(0))))
}
