// Writes each change as "removed>added".
fn shown(before: Str, after: Str) -> List<Text> {
  theirs = before.words().list()
  ours = after.words().list()
  between(theirs, ours).map(change => {
    removed = theirs[change.removed.first..change.removed.end].join(" ")
    added = ours[change.added.first..change.added.end].join(" ")
    "{removed}>{added}"
  })
}

expect shown("a b c", "a b c") == []
expect shown("a b c", "a X c") == ["b>X"]
expect shown("a b c", "b c") == ["a>"]
expect shown("a b c", "a b c d") == [">d"]
expect shown("", "a") == [">a"]
expect shown("a a a", "a a") == ["a>"]

test "changes that are under five words apart are joined" {
  expect shown("a X 1 2 3 4 Y z", "a P 1 2 3 4 Q z") == ["X 1 2 3 4 Y>P 1 2 3 4 Q"]
  expect shown("a X 1 2 3 4 5 Y z", "a P 1 2 3 4 5 Q z") == ["X>P", "Y>Q"]
}

test "a clause that's added or dropped leaves the next one alone, though they have words in common" {
  clause = "Also You may not sell it."
  short = "Acme lends the van to you. You may not drive it on any public road in May."
  long = "Bolt lends the van to you. {clause} You may not drive it on any public road in June."
  expect shown(short, long) == ["Acme>Bolt", ">{clause}", "May.>June."]
  expect shown(long, short) == ["Bolt>Acme", "{clause}>", "June.>May."]
}

test "swapped amounts are shown, though every sequence is shared" {
  fee = "a b c d FEE a b c d"
  expect shown(
    "{fee.replace("FEE", "$1")} {fee.replace("FEE", "$9")}",
    "{fee.replace("FEE", "$9")} {fee.replace("FEE", "$1")}",
  ) == ["$1>$9", "$9>$1"]
}

test "a long document with many changes shows each one alone" {
  before = List.filled_by(20_000, i => "w{i}")
  after = List.filled_by(20_000, i => if i % 10 == 5 { "x" } else { "w{i}" })
  expect shown(before.join(" "), after.join(" ")) == List.filled_by(2000, i => "w{i * 10 + 5}>x")
}
