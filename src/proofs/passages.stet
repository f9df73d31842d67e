part of passages

// A move that starts in a change ends in that same one.
proof fn ends_where_it_starts(move: Move, differences: [Change]) {
  require changes.are_apart(differences), move.is_inside(differences)
  claim every change in differences {
    (if change.added.first <= move.to < change.added.end {
      move.to + move.length <= change.added.end
    })
      and (if change.removed.first <= move.from < change.removed.end {
        move.from + move.length <= change.removed.end
      })
  }
}

proof fn read_or_in_part(theirs: Words, all: [[u8]], shown: [Part], first: Int, end: Int, at: Int) {
  require 0 <= first <= at < end <= all.size, spell_out(shown, all[first..end], theirs)
  decreases shown.size
  claim was_read(theirs.each, all, at) or has_word(shown, all[at])

  if shown.last() is some(last) {
    start = end - last.count()
    if at < start {
      read_or_in_part(theirs, all, shown[..shown.size - 1], first, start, at)
    } else {
      prove every from in 0..theirs.each.size {
        if end - start >= 5
            and from + end - start <= theirs.each.size
            and theirs.each[from..from + end - start] == all[start..end] {
          was_read(theirs.each, all, at)
        }
      } by {
        prove SharedRun { from, to: start, length: end - start }.may_hide(theirs.each, all, at)
      }
    }
  }
}

// Any word before change `index` is in the gap before it, in the change before that, or further
// back.
proof fn read_or_in_passage(
  theirs: Words,
  ours: Words,
  differences: [Change],
  shown: [Passage],
  index: Int,
  at: Int,
) {
  require changes.are_apart(differences), shown.size == differences.size
  require every i in 0..=differences.size {
    changes.gap_is_same(theirs.each, ours.each, differences, i)
  }

  require every i, change in differences { shown[i].shows(change, theirs, ours) }
  require 0 <= index <= differences.size, 0 <= at < ours.each.size
  require index == differences.size or at < differences[index].added.first
  decreases index
  claim was_read(theirs.each, ours.each, at)
    or any passage in shown { has_word(passage.added, ours.each[at]) }

  from = if index == 0 { 0 } else { differences[index - 1].removed.end }
  to = if index == 0 { 0 } else { differences[index - 1].added.end }
  end = if index == differences.size { ours.each.size } else { differences[index].added.first }
  if at >= to {
    prove SharedRun { from, to, length: end - to }.may_hide(theirs.each, ours.each, at)
  } else if at >= differences[index - 1].added.first {
    read_or_in_part(
      theirs,
      ours.each,
      shown[index - 1].added,
      differences[index - 1].added.first,
      to,
      at,
    )
  } else {
    read_or_in_passage(theirs, ours, differences, shown, index - 1, at)
  }
}
