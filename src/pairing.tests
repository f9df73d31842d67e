import random

fn model_most_pairs(theirs: [Int], ours: [Int]) -> Int {
  var most = List.filled(theirs.size + 1, List.filled(ours.size + 1, 0))
  for i, their_word in theirs {
    for j, our_word in ours {
      most[i + 1][j + 1] = if their_word == our_word {
        most[i][j] + 1
      } else {
        max(most[i][j + 1], most[i + 1][j])
      }
    }
  }

  most[theirs.size][ours.size]
}

fn is_pairing(pairs: [Pair], theirs: [Int], ours: [Int]) -> Bool {
  pairs.all(pair => theirs[pair.theirs] == ours[pair.ours]) and every at in 1..pairs.size {
    pairs[at - 1].theirs < pairs[at].theirs and pairs[at - 1].ours < pairs[at].ours
  }
}

test "a search pairs as many words as the plain table does, if its limit allows" (
  size: u8,
  seed: u64,
) {
  var rng = random.new(seed)
  kinds = 1 + rng.below(Int(size) + 1)
  theirs = List.filled_by(size, _ => Int(rng.below(kinds)))
  var ours = copy theirs
  for _ in 0..rng.below(12) {
    at = rng.below(ours.size + 1)
    longest = if rng.below(4) == 0 { 100 } else { 4 }
    ours.remove_range(at, min(at + rng.below(longest), ours.size))
    for _ in 0..rng.below(longest) { ours.insert(at, rng.below(kinds)) }
  }

  most = model_most_pairs(theirs, ours)
  needed = theirs.size + ours.size - 2 * most
  for limit in [needed / 2, needed, needed + 1, theirs.size + ours.size] {
    pairs = search(theirs, ours, limit)
    expect is_pairing(pairs, theirs, ours)
    if limit >= needed { expect pairs.size == most }
  }
}
