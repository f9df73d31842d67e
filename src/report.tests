// A clause of 0 to 21 words. There are few, so they move and repeat.
type Clause = Int where 0 <= it < 8

// Both contracts end alike, so every passage has a word after it, whose line says where it is.
fn contract(clauses: [Clause]) -> List<Text> {
  var all = clauses.flat_map(clause => List.filled_by(clause * 3, i => "c{clause}w{i}"))
  all.push("end")
  all
}

// With one word on each line, a line's number is its word's position, counting from 1.
fn printed(theirs: [Text], ours: [Text]) -> Text {
  as_text(Section.of_finding(Finding {
    name: "ours",
    words: ours.size,
    reviewed_match: none,
    passages: passages.between(Words.of(theirs.join("\n")), Words.of(ours.join("\n"))),
    closer_unreviewed: none,
  }))
}

fn number(field: Str) -> Int { field.trim_suffix(":").to_int() else panic("it's a number") }

test "a reviewer can rebuild the document from its match and the printed report" (
  before: List<Clause>,
  after: List<Clause>,
) {
  (theirs, ours) = (contract(before), contract(after))
  var rebuilt = List<Text>(), their_at = 0
  for line in printed(theirs, ours).lines() {
    match line.words().list() {
      ["@", "line", our_line, "(line", their_line, ..] => {
        rebuilt.extend(theirs[their_at..number(their_line) - 1])
        their_at = number(their_line) - 1
        expect number(our_line) == rebuilt.size + 1
      }
      ["-", word] => {
        expect word == theirs[their_at]
        their_at += 1
      }
      ["<", count, "words", "moved", "to", "line", to, ..] => {
        expect ours[number(to) - 1..][..number(count)] == theirs[their_at..][..number(count)]
        their_at += number(count)
      }
      ["+", word] => rebuilt.push(word)
      [">", count, "words", "moved", "from", "line", from, ..] =>
        rebuilt.extend(theirs[number(from) - 1..][..number(count)])
      else => {}
    }
  }

  rebuilt.extend(theirs[their_at..])
  expect rebuilt == ours
}
