// With only two words, some sequences are in few members and some in many.
test "a group gives the same answers as the plain comparison" (documents: List<List<Bool>>) {
  texts = documents.first_items(20)
    .map(document => Words.of(document.map(is_a => if is_a { "a" } else { "b" }).join(" ")))
  members = List.filled_by(max(texts.size - 2, 0), id => Member { id, words: texts[id] })
  group = Group.of(members)
  for ours in texts {
    expect group.compare(ours) == members.map(member => Candidate {
      id: member.id,
      similarity: Similarity.between(ours.sequences(), member.words.sequences()),
      is_identical: ours.list() == member.words.list(),
    })
  }
}
