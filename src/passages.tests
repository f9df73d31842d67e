// A clause of 0 to 21 words, on a line of its own. There are few, so they move and repeat.
type Clause = Int where 0 <= it < 8

fn contract(clauses: [Clause]) -> Words {
  Words.of(
    clauses.map(clause => List.filled_by(clause * 3, i => "c{clause}w{i}").join(" ")).join("\n")
  )
}

fn first_on_line(words: Words, line: Size, opening: Str) -> Size {
  for at in 0..words.count() {
    if words.line(at) == line and words.run(at, words.count()).starts_with(opening) { return at }
  }

  panic("no such words on that line")
}

// Spells out the parts, looking up moved words where a reviewer is told that they are.
fn spelled(shown: [Part], other: Words) -> List<Str> {
  var words = List<Str>()
  for part in shown {
    match part {
      :words(wording) => words.append(wording.text.words().list())
      :moved(run) => {
        first = first_on_line(other, run.other_line, run.opening)
        words.append(other.list()[first..first + run.count].map(word => word))
      }
    }
  }

  words
}

test "the passages show every changed word, or say where it was read" (
  before: List<Clause>,
  after: List<Clause>,
) {
  theirs = contract(before)
  ours = contract(after)
  shown = between(theirs, ours)
  differences = changes.between(theirs.list(), ours.list())
  expect shown.size == differences.size
  for at, change in differences {
    expect spelled(shown[at].removed, ours)
      == theirs.list()[change.removed.first..change.removed.end]
    expect spelled(shown[at].added, theirs) == ours.list()[change.added.first..change.added.end]
  }
}

test "a short clause is shown again when it moves, and so is a second copy of a long one" {
  expect between(contract([3, 7]), contract([7, 3]))[1].added is [:words(_)]
  expect between(contract([4, 7, 6]), contract([7, 6, 4, 4]))[1].added is [:moved(_), :words(_)]
}
