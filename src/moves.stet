// Finds the added words that were only moved, which a reviewer has already read somewhere else.
import ./changes { Change }

// A shorter run may well be a stock phrase, and it's as quick to read as a note about it.
const min_move_words = 12

// A move is the longest from this many of the places that open as it does. Trying them all would
// take quadratic time on a text that repeats itself.
const max_sources_tried = 32

// The `length` words at `from` in the match are at `to` in the document.
pub data Move { from: Size, to: Size, length: Size }

pub spec fn Move.is_inside(self, differences: [Change]) -> Bool {
  (any change in differences { change.removed.has(@from, @from + @length) })
    and (any change in differences { change.added.has(@to, @to + @length) })
}

// No word of either document is in two moves.
pub spec fn never_overlap(moves: [Move]) -> Bool {
  every j, later in moves {
    every i in 0..j {
      earlier = moves[i]
      earlier.to + earlier.length <= later.to
        and (earlier.from + earlier.length <= later.from
          or later.from + later.length <= earlier.from)
    }
  }
}

spec fn is_removed(differences: [Change], at: Int) -> Bool {
  any change in differences { change.removed.has(at, at + 1) }
}

pub fn find(theirs: [Str], ours: [Str], differences: [Change]) -> List<Move> {
  proved require changes.are_apart(differences)

  // Each move lies within the words that one change removed, and those that one added.
  claim every move in result { move.length >= 12 and move.is_inside(differences) }
  claim never_overlap(result)

  // Whatever is called moved is word for word the same.
  claim every move in result {
    move.from + move.length <= theirs.size
      and move.to + move.length <= ours.size
      and theirs[move.from..move.from + move.length] == ours[move.to..move.to + move.length]
  }

  // A word of the match is free if it was removed, and no move has taken it yet.
  var is_free = List.filled(theirs.size, false), openings = Map<Text, List<Size>>()
  for change in reverse differences {
    for from in reverse change.removed.first..change.removed.end {
      is_free[from] = true
      if from + min_move_words <= change.removed.end {
        openings.get_or_insert(opening(theirs, from), []).push(from)
      }
    }
  }

  var moves = List<Move>()
  for change in differences {
    invariant are_free(is_free, differences, moves)
    invariant every move in moves { move.length >= 12 and move.is_inside(differences) }

    var to = change.added.first
    while to + min_move_words <= change.added.end {
      invariant change.added.first <= to <= change.added.end
      invariant never_overlap(moves)
      invariant every move in moves { move.to + move.length <= to }

      edit sources = openings.get(opening(ours, to)) else {
        to += 1
        continue
      }

      (from, length) = longest_run(edit sources, theirs, ours[to..change.added.end], is_free) else {
        to += 1
        continue
      }

      proof removed_by_one_change(differences, from, from + length)
      moves.push(Move { from, to, length })
      is_free[from..from + length].fill(false)
      to += length
    }
  }

  moves
}

spec fn are_free(is_free: [Bool], differences: [Change], moves: [Move]) -> Bool {
  every at, free in is_free {
    if free {
      is_removed(differences, at)
        and every move in moves { not (move.from <= at < move.from + move.length) }
    }
  }
}

// Changes never touch, so a run of removed words can't reach from one into the next.
proof fn removed_by_one_change(differences: [Change], first: Int, end: Int) {
  require changes.are_apart(differences), first < end
  require every at in first..end { is_removed(differences, at) }
  decreases end - first
  claim any change in differences { change.removed.has(first, end) }

  if first < end - 1 { removed_by_one_change(differences, first, end - 1) }
}

fn opening(words: [Str], first: Size) -> Text { words[first..first + min_move_words].join(" ") }

// Returns the source and the length of the longest move that `added` starts with. `sources` has the
// earliest last, and loses those that other moves have taken.
fn longest_run(
  edit sources: List<Size>,
  theirs: [Str],
  added: [Str],
  is_free: [Bool],
) -> (Size, Size)? {
  claim if result is some((from, length)) {
    12 <= length <= added.size
      and from + length <= min(theirs.size, is_free.size)
      and theirs[from..from + length] == added[..length]
      and every at in from..from + length { is_free[at] }
  }

  while sources.last() is some(from)
      and free_length(theirs[from..], added, is_free[from..]) < min_move_words {
    _ = sources.pop()
  }

  sources.last_items(max_sources_tried)
    .map(from => (from, free_length(theirs[from..], added, is_free[from..])))
    .max_by(((from, length)) => (length, -from))
}

// Returns how many free words the two start with in common.
fn free_length(theirs: [Str], ours: [Str], is_free: [Bool]) -> Size {
  claim result <= theirs.size, result <= ours.size, theirs[..result] == ours[..result]
  claim result <= is_free.size, every at in 0..result { is_free[at] }

  var length = 0
  while length < min(theirs.size, ours.size)
      and is_free[length]
      and theirs[length] == ours[length] {
    length += 1
  }

  length
}
