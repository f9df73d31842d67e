import ./words { Words }

// With only two words, sequences are often shared and repeated.
test "profiles give the same answers as the plain comparison" (
  documents: List<List<Bool>>,
  added: u8,
) {
  texts = documents.first_items(12)
    .map(document => Words.of(document.map(is_a => if is_a { "a" } else { "b" }).join(" ")))
  var dictionary = Dictionary.new()
  targets = texts.first_items(Int(added) % 13)
  for text in targets { dictionary.add(text.sequences()) }
  profiles = texts.map(text => dictionary.profile(text.sequences()))
  for i, ours in targets {
    for j, theirs in texts {
      expect profiles[i].similarity(profiles[j])
        == Similarity.between(ours.sequences(), theirs.sequences())
      expect profiles[i].has_same_words(profiles[j]) == (ours.list() == theirs.list())
    }
  }
}

test "an edited copy of a template is a few runs" {
  template = List.filled_by(1000, i => "w{i}").join(" ")
  var dictionary = Dictionary.new()
  dictionary.add(Words.of(template).sequences())
  words = Words.of(template.replace("w500", "x"))
  dictionary.add(words.sequences())
  edited = dictionary.profile(words.sequences())
  expect edited.sorted.size == 2 and edited.in_text_order.size == 3
}
