part of passages

// A move that starts in a change ends in that same one.
proof fn ends_where_it_starts(move: Move, differences: [Change]) {
  require changes.are_apart(differences), move.is_inside(differences)
  claim every change in differences {
    (if change.added.first <= move.to < change.added.end {
      move.to + move.length <= change.added.end
    })
      and (if change.removed.first <= move.from < change.removed.end {
        move.from + move.length <= change.removed.end
      })
  }
}

proof fn one_more_part(
  shown: [Part],
  part: Part,
  all: [[u8]],
  first: Int,
  at: Int,
  end: Int,
  other: Words,
) {
  require 0 <= first <= at <= end <= all.size
  require spell_out(shown, all[first..at], other), part.stands_for(all[at..end], other)
  claim spell_out(shown + [part], all[first..end], other)

  prove part.count() == end - at
  prove all[first..end][at - first..] == all[at..end]
    and all[first..end][..at - first] == all[first..at]
}
