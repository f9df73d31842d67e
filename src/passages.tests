import random

// A clause of 0 to 21 words, on a line of its own. There are few, so they move and repeat.
type Clause = Int where 0 <= it < 8

fn contract(clauses: [Clause]) -> Words {
  Words.of(
    clauses.map(clause => List.filled_by(clause * 3, i => "c{clause}w{i}").join(" ")).join("\n")
  )
}

fn first_on_line(words: Words, line: Size, opening: Str) -> Size {
  for at in 0..words.count() {
    if words.line(at) == line and words.run(at, words.count()).starts_with(opening) { return at }
  }

  panic("no such words on that line")
}

// Spells out the parts, looking up moved words where a reviewer is told that they are.
fn spelled(shown: [Part], other: Words) -> List<Str> {
  var words = List<Str>()
  for part in shown {
    match part {
      :words(wording) => words.append(wording.text.words().list())
      :moved(run) => {
        first = first_on_line(other, run.other_line, run.opening)
        words.append(other.list()[first..first + run.count].map(word => word))
      }
    }
  }

  words
}

test "the passages show every changed word, or say where it was read" (
  before: List<Clause>,
  after: List<Clause>,
) {
  theirs = contract(before)
  ours = contract(after)
  shown = between(theirs, ours)
  differences = changes.between(theirs.list(), ours.list())
  expect shown.size == differences.size
  for at, change in differences {
    expect spelled(shown[at].removed, ours)
      == theirs.list()[change.removed.first..change.removed.end]
    expect spelled(shown[at].added, theirs) == ours.list()[change.added.first..change.added.end]
  }
}

test "a short clause is shown again when it moves, and so is a second copy of a long one" {
  expect between(contract([3, 7]), contract([7, 3]))[1].added is [:words(_)]
  expect between(contract([4, 7, 6]), contract([7, 6, 4, 4]))[1].added is [:moved(_), :words(_)]
}

// How many of a clause's 20 words tell it from its neighbours, and after how many clauses it
// recurs.
table Style | own_words: Int | period: Int {
  schedule  | 1              | 7
  stock     | 1              | 10_000
  varied    | 8              | 10_000
  distinct  | 20             | 10_000
}

fn Style.clause(self, at: Int) -> List<Text> {
  first = (20 - @own_words) / 2
  List.filled_by(20, i => if first <= i < first + @own_words {
    "c{at % @period}w{i}"
  } else {
    "w{i}"
  })
}

// With a label such as "§", the numbers don't look like clause numbers.
fn numbered(clauses: [List<Text>], label: Str = "") -> Words {
  Words.of(List.filled_by(clauses.size, at => "{label}{at}. {clauses[at].join(" ")}\n").join(""))
}

// The words of the parts, apart from clause numbers.
fn wording(shown: [Part]) -> List<Text> {
  shown.flat_map(part => match part {
    :words(run) => run.text.words().filter(word => not word.ends_with(".")).map(word => copy word)
    :moved(_) => ["(moved)"]
  })
}

type ClauseCount = Int where 1 <= it <= 1200

test "however many clauses are renumbered, just their numbers and the real changes are shown" (
  style: Style,
  count: ClauseCount,
  inserted_at: u16,
  changed_at: u16,
  has_label: Bool,
) {
  set_time_limit(120s)
  var clauses = List.filled_by(count, at => style.clause(at))
  label = if has_label { "§" } else { "" }
  short = numbered(clauses, label)
  amount = replace(edit clauses[Int(changed_at) % count][9], "changed")
  clauses.insert(Int(inserted_at) % count, ["a", "new", "term"])
  long = numbered(clauses, label)

  grown = between(short, long)
  expect grown.flat_map(passage => wording(passage.removed)) == [amount]
  expect grown.flat_map(passage => wording(passage.added)).sorted()
    == ["a", "changed", "new", "term"]

  cut = between(long, short)
  expect cut.flat_map(passage => wording(passage.removed)).sorted()
    == ["a", "changed", "new", "term"]
  expect cut.flat_map(passage => wording(passage.added)) == [amount]
}

// Here it's no longer to change every amount, and drop the last clause.
test "dropping one of many clauses that differ in just an amount changes no other amount" (
  seed: u64,
) {
  set_time_limit(120s)
  var rng = random.new(seed)
  var clauses = List.filled_by(100 + rng.below(1100), _ => Style.stock.clause(rng.below(10)))
  long = numbered(clauses)
  dropped = clauses.remove(rng.below(20))

  shown = between(long, numbered(clauses))
  expect shown.flat_map(passage => wording(passage.removed)).sorted() == dropped.sorted()
  expect shown.flat_map(passage => wording(passage.added)) == []
}

// Changing a word of every clause would be shorter, but just as false.
test "a long run of clauses that was moved is shown as one move" {
  style = each(Style.stock, Style.varied, Style.distinct)
  clauses = List.filled_by(600, at => style.clause(at).join(" "))
  shown =
    between(Words.of(clauses.join("\n")), Words.of((clauses[200..] + clauses[..200]).join("\n")))

  // The words that every clause opens with have stayed at the top, so they aren't part of the move.
  opening = List.filled_by((20 - style.own_words) / 2, i => "w{i}")
  expect shown.flat_map(passage => wording(passage.added)) == opening + ["(moved)"]
}
