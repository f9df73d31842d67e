// Each letter stands for a clause of its own: a capital for 40 words, and any other for 6.
fn clauses(letters: Str) -> Text {
  letters.chars
    .map(
      letter => List
        .filled_by(if letter is 'A'..='Z' { 40 } else { 6 }, i => "{letter}{i} ")
        .join("")
    )
    .join("")
}

fn moved(before: Str, after: Str) -> List<Move> {
  (their_text, our_text) = (clauses(before), clauses(after))
  (theirs, ours) = (their_text.words().list(), our_text.words().list())
  find(theirs, ours, changes.between(theirs, ours))
}

expect moved("abX", "Xab") == [Move { from: 0, to: 40, length: 12 }]
expect moved("aX", "Xa") == []

test "a move stops where its change does, though the words after it agree" {
  expect moved("abcXY", "cXabcY") == [Move { from: 0, to: 46, length: 12 }]
  expect moved("abcXcY", "XabcY") == [Move { from: 0, to: 40, length: 12 }]
}

test "a word of the match moves only once" {
  expect moved("abcXY", "XbcYabc") == [Move { from: 6, to: 40, length: 12 }]
}

test "a copy of words that stayed isn't a move" { expect moved("abX", "abXab") == [] }

test "clauses that open with the same twelve words each move whole" {
  expect moved("abXabYZW", "XYabZabW")
    == [Move { from: 0, to: 80, length: 12 }, Move { from: 52, to: 132, length: 12 }]
  expect moved("abcXabdYZW", "XYabdZabcW")
    == [Move { from: 58, to: 80, length: 18 }, Move { from: 0, to: 138, length: 18 }]
}
