fn keys_of(sequences: [Text]) -> List<Int> { keys(sequences.map(sequence => sequence[..])) }

// Counts how many of 300 pairs share a key, where each pair has a similarity of `percent`.
fn pairs_found(percent: Int) -> Int {
  var found = 0
  for pair in 0..300 {
    sequences = List.filled_by(100, i => "pair {pair} sequence {i}")
    only_first = (100 - percent) / 2
    first = keys_of(sequences[..only_first + percent])
    second = keys_of(sequences[only_first..])
    if first.any(key => second.has(key)) { found += 1 }
  }

  found
}

test "pairs share a key about as often as the theory says" {
  expect pairs_found(90) == 300
  expect pairs_found(70) == 300
  expect 245 <= pairs_found(50) <= 279  // The theory says 262, give or take 6.
  expect pairs_found(10) <= 4
  expect pairs_found(0) == 0
}

test "order and repeats don't change the keys" (sequences: List<Text>) {
  expect keys_of(sequences.reversed() + sequences) == keys_of(sequences)
}

test "the keys that saved indexes hold haven't changed" {
  found = keys(["the quick brown fox jumps", "quick brown fox jumps over"])
  expect xxh.xxh64("{found}") == 16079465871849813704
  expect text_keys("the quick brown\nfox  jumps over") == found
}
