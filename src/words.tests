import unicode

expect Words.of(" Pay\u{a0}$1,000,\r\n\tnow. ").list() == ["Pay", "$1,000,", "now."]
expect Words.of("a b c d\ne  f").sequences() == ["a b c d e", "b c d e f"]
expect Words.of("a  b").sequences() == ["a b"]
expect Words.of(" \n").sequences() == [""]
expect Words.of("a b  c\r\n\n d e").excerpt(1, 4) == "b c\nd"

test "a word knows its line" {
  words = Words.of("a b\r\n\nc\n\n")
  expect [words.line(0), words.line(1), words.line(2), words.line(3)] == [1, 1, 3, 3]
  expect Words.of("").line(0) == 1
}

test "words are split at any Unicode space" (text: Text) {
  expect Words.of(text).list() == unicode.words(text)
}
