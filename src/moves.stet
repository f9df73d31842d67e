// Finds the added words that were only moved, which a reviewer has already read somewhere else.
import ./changes { Change }

// A shorter run may well be a stock phrase, and it's as quick to read as a note about it.
const min_move_words = 12

// The `length` words at `from` in the match are at `to` in the document.
pub data Move { from: Size, to: Size, length: Size }

// Each move lies within the words that one change removed, and those that one added. No two moves
// overlap on either side.
pub fn find(theirs: [Str], ours: [Str], differences: [Change]) -> List<Move> {
  // Whatever is called moved is word for word the same.
  claim every move in result {
    move.from + move.length <= theirs.size
      and move.to + move.length <= ours.size
      and theirs[move.from..move.from + move.length] == ours[move.to..move.to + move.length]
  }

  // A word of the match is free if it was removed, and no move has taken it yet.
  var is_free = List.filled(theirs.size, false), openings = Map<Text, Size>()
  for change in differences {
    for from in change.removed.first..change.removed.end {
      is_free[from] = true
      if from + min_move_words <= change.removed.end {
        _ = openings.get_or_insert(opening(theirs, from), from)
      }
    }
  }

  var moves = List<Move>()
  for change in differences {
    var to = change.added.first
    while to + min_move_words <= change.added.end {
      from = openings.get(opening(ours, to)) else {
        to += 1
        continue
      }

      length = free_length(theirs[from..], ours[to..change.added.end], is_free[from..])
      if length < min_move_words {
        to += 1
        continue
      }

      moves.push(Move { from, to, length })
      is_free[from..from + length].fill(false)
      to += length
    }
  }

  moves
}

fn opening(words: [Str], first: Size) -> Text { words[first..first + min_move_words].join(" ") }

// Returns how many free words the two start with in common.
fn free_length(theirs: [Str], ours: [Str], is_free: [Bool]) -> Size {
  claim result <= theirs.size, result <= ours.size, theirs[..result] == ours[..result]

  var length = 0
  while length < min(theirs.size, ours.size)
      and is_free[length]
      and theirs[length] == ours[length] {
    length += 1
  }

  length
}
