// Returns the sizes of the sentences in a text that has a full stop after each of these runs.
fn sizes(runs: [Size]) -> List<Int> {
  of(runs.map(count => "w ".repeat(count - 1) + "end.").join("\n"))
    .map(sentence => sentence.words().count())
}

expect sizes([12, 12]) == [12, 12]
expect sizes([11, 13]) == [24]
expect sizes([13, 11]) == [24]
expect sizes([1, 1, 12, 1, 30, 12, 1]) == [14, 31, 13]
expect sizes([6, 6, 6, 6, 6]) == [12, 18]

expect of(" \n").is_empty()
expect of("None.") == ["None."]
expect of(" no\r\n\n full\u{a0}stop ") == ["no full stop"]

test "only a full stop at the end of a word cuts" {
  (word, count) = each(("Inc.", 2), (".", 2), ("é.", 2), ("end.\"", 1), ("4.1", 1), ("end?", 1))
  expect of("{"a ".repeat(12)}{word}{" b".repeat(12)}").size == count
}
