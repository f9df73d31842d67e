import ./words { Span }

// Each letter stands for a clause of its own: a capital for 40 words, and any other for 6.
fn clauses(letters: Str) -> Text {
  letters.chars
    .map(
      letter => List
        .filled_by(if letter is 'A'..='Z' { 40 } else { 6 }, i => "{letter}{i} ")
        .join("")
    )
    .join("")
}

fn moved(before: Str, after: Str) -> List<Move> {
  (their_text, our_text) = (clauses(before), clauses(after))
  (theirs, ours) = (their_text.words().list(), our_text.words().list())
  find(theirs, ours, changes.between(theirs, ours))
}

expect moved("abX", "Xab") == [Move { from: 0, to: 40, length: 12 }]
expect moved("aX", "Xa") == []

test "a move stops where its change does, though the words after it agree" {
  expect moved("abcXY", "cXabcY") == [Move { from: 0, to: 46, length: 12 }]
  expect moved("abcXcY", "XabcY") == [Move { from: 0, to: 40, length: 12 }]
}

test "a word of the match moves only once" {
  expect moved("abcXY", "XbcYabc") == [Move { from: 6, to: 40, length: 12 }]
}

test "a copy of words that stayed isn't a move" { expect moved("abX", "abXab") == [] }

test "clauses that open with the same twelve words each move whole" {
  expect moved("abXabYZW", "XYabZabW")
    == [Move { from: 0, to: 80, length: 12 }, Move { from: 52, to: 132, length: 12 }]
  expect moved("abcXabdYZW", "XYabdZabcW")
    == [Move { from: 58, to: 80, length: 18 }, Move { from: 0, to: 138, length: 18 }]
}

type Letter = a | b | c | long
type Letters = List<Letter> where it.size <= 16

fn spell(letters: [Letter]) -> Text {
  clauses(letters.map(letter => if letter == :long { "X" } else { letter.name }).join(""))
}

// Each run of twelve words in the spans that has no word in `taken`.
fn runs_left(words: [Str], spans: [Span], taken: [Span]) -> Set<Text> {
  var runs = Set<Text>()
  for span in spans {
    for first in span.first..span.end {
      end = first + 12
      if end <= span.end and taken.all(other => other.end <= first or end <= other.first) {
        runs.add(words[first..end].join(" "))
      }
    }
  }

  runs
}

test "no twelve words are left to be printed both as removed and as added" (
  before: Letters,
  after: Letters,
) {
  // These stay in place, so whatever else the two share has moved past them.
  fixed = clauses("PQRST")
  (their_text, our_text) = (spell(before) + fixed, fixed + spell(after))
  (theirs, ours) = (their_text.words().list(), our_text.words().list())
  differences = changes.between(theirs, ours)
  found = find(theirs, ours, differences)

  sources = found.map(move => Span { first: move.from, end: move.from + move.length })
  targets = found.map(move => Span { first: move.to, end: move.to + move.length })
  removed = runs_left(theirs, differences.map(change => change.removed), sources)
  added = runs_left(ours, differences.map(change => change.added), targets)
  expect removed.intersection(added).keys() == []
}
