// Finds where the words of two documents differ.
import ./moves
import ./pairing { Pair }
import ./words { Span }

// Fewer shared words than this between two changes don't part them. Otherwise a rewritten clause
// would be cut up at each "the" and "of".
const min_gap_words = 5

// A changed word gives a reviewer as much to do as this many changed clause numbers.
const word_effort = 8

// The words `removed` from the match stood where the words `added` to the document stand.
pub data Change { removed: Span, added: Span }

// The words between change `index` and the one before it, or the start, are the same in both.
pub spec fn gap_is_same(theirs: [[u8]], ours: [[u8]], changes: [Change], index: Int) -> Bool {
  their_first = if index == 0 { 0 } else { changes[index - 1].removed.end }
  our_first = if index == 0 { 0 } else { changes[index - 1].added.end }
  their_end = if index == changes.size { theirs.size } else { changes[index].removed.first }
  our_end = if index == changes.size { ours.size } else { changes[index].added.first }
  their_first <= their_end <= theirs.size
    and our_first <= our_end <= ours.size
    and theirs[their_first..their_end] == ours[our_first..our_end]
}

// The changes are in order, and at least five words apart on both sides.
pub spec fn are_apart(changes: [Change]) -> Bool {
  every later in 0..changes.size {
    every earlier in 0..later {
      changes[earlier].removed.end + 5 <= changes[later].removed.first
        and changes[earlier].added.end + 5 <= changes[later].added.first
    }
  }
}

// What's removed and what's added neither start nor end with the same word.
spec fn Change.is_tight(self, theirs: [[u8]], ours: [[u8]]) -> Bool {
  @removed.end <= theirs.size
    and @added.end <= ours.size
    and if @removed.first < @removed.end and @added.first < @added.end {
      theirs[@removed.first] != ours[@added.first]
        and theirs[@removed.end - 1] != ours[@added.end - 1]
    }
}

// Returns the changes that turn `theirs` into `ours`, in order.
pub fn between(theirs: [Str], ours: [Str]) -> List<Change> {
  // Outside the changes, the two have the same words in the same order.
  claim every index in 0..=result.size { gap_is_same(theirs, ours, result, index) }
  claim result.is_empty() == (theirs == ours)
  claim are_apart(result)
  claim every change in result {
    change.removed.end <= theirs.size and change.added.end <= ours.size
  }

  // No change takes in unchanged words at either end.
  claim every change in result { change.is_tight(theirs, ours) }

  pairs = pairing.quick(theirs, ours)
  var best = around(pairs, theirs, ours)

  // The shortest changes aren't always best, as they show a long move among similar clauses as a
  // change to each.
  if pairing.fullest(theirs, ours, known: pairs.size) is some(more) {
    shortest = around(more, theirs, ours)
    if not is_much_easier(best, shortest, theirs, ours) { best = shortest }
  }

  // Among such clauses, it can also be as short to change a word of each as to renumber them.
  if pairing.despite_renumbering(theirs, ours) is some(loose) {
    renumbered = around(loose, theirs, ours)
    if is_much_easier(renumbered, best, theirs, ours) { best = renumbered }
  }

  best
}

// Whether `these` changes take under half as much reading as `those`.
fn is_much_easier(these: [Change], those: [Change], theirs: [Str], ours: [Str]) -> Bool {
  proved require are_apart(these), are_apart(those)

  these != those and 2 * effort(these, theirs, ours) < effort(those, theirs, ours)
}

// Each note of a move counts as one word, in place of those that it stands for.
fn effort(changes: [Change], theirs: [Str], ours: [Str]) -> Int {
  proved require are_apart(changes)

  changed = changes.sum(change => {
    run_effort(theirs[change.removed.first..change.removed.end])
      + run_effort(ours[change.added.first..change.added.end])
  })

  // A move's words were counted twice, as removed and as added, and each side gets a note instead.
  found = moves.find(theirs, ours, changes)
  saved_per_side = found.sum(move => run_effort(ours[move.to..move.to + move.length]) - word_effort)
  changed - 2 * saved_per_side
}

fn run_effort(run: [Str]) -> Int {
  run.sum(word => if pairing.is_clause_number(word) { 1 } else { word_effort })
}

// The pairs only suggest where shared runs are, so a fault in them could lengthen a change but not
// hide one.
fn around(pairs: [Pair], theirs: [Str], ours: [Str]) -> List<Change> {
  claim every index in 0..=result.size { gap_is_same(theirs, ours, result, index) }
  claim result.is_empty() == (theirs == ours)
  claim are_apart(result)
  claim every change in result { change.is_tight(theirs, ours) }

  var changes = List<Change>()
  var their_at = common_length(theirs, ours), our_at = their_at
  for Pair { theirs: their_next, ours: our_next } in pairs {
    invariant their_at == theirs.size or our_at == ours.size or theirs[their_at] != ours[our_at]

    if not (their_at <= their_next < theirs.size and our_at <= our_next < ours.size) { continue }

    // The diff may have paired this run's first words with others, so look both ways.
    behind = common_ending(theirs[their_at..their_next], ours[our_at..our_next])
    ahead = common_length(theirs[their_next..], ours[our_next..])
    if behind + ahead < min_gap_words { continue }

    changes.push(Change {
      removed: Span { first: their_at, end: their_next - behind },
      added: Span { first: our_at, end: our_next - behind },
    })

    their_at = their_next + ahead
    our_at = our_next + ahead
  }

  if their_at < theirs.size or our_at < ours.size {
    ending = common_ending(theirs[their_at..], ours[our_at..])
    changes.push(Change {
      removed: Span { first: their_at, end: theirs.size - ending },
      added: Span { first: our_at, end: ours.size - ending },
    })
  }

  changes
}

// Returns how many words the two start with in common.
fn common_length(theirs: [Str], ours: [Str]) -> Size {
  claim result <= theirs.size, result <= ours.size, theirs[..result] == ours[..result]
  claim result == theirs.size or result == ours.size or theirs[result] != ours[result]

  var length = 0
  while length < theirs.size and length < ours.size and theirs[length] == ours[length] {
    length += 1
  }

  length
}

// Returns how many words the two end with in common.
fn common_ending(theirs: [Str], ours: [Str]) -> Size {
  claim result <= theirs.size, result <= ours.size
  claim theirs[theirs.size - result..] == ours[ours.size - result..]
  claim result == theirs.size
    or result == ours.size
    or theirs[theirs.size - result - 1] != ours[ours.size - result - 1]

  var length = 0
  while length < min(theirs.size, ours.size)
      and theirs[theirs.size - length - 1] == ours[ours.size - length - 1] {
    length += 1
  }

  length
}
