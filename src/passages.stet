// The passages that a reviewer has to read, given a match that has been read already.
part proofs/passages

import json { Json }
import ./changes { Change }
import ./moves { Move }
import ./words { Span, Words }

const context_words = 5

pub data Passage {
  line: Size,
  match_line: Size,
  before: Text,         // The words that lead up to it.
  removed: List<Part>,  // What only the match has here.
  added: List<Part>,    // What only the document has here.
  after: Text,
}

pub type Part = words(Wording) | moved(Moved)
pub data Wording { text: Text }

// Words that the other document has too, starting on its line `other_line`.
pub data Moved { count: Size, other_line: Size, opening: Text }

pub Part is Json { tag = :member("type") }

// The other document has these very words, on the line that the note gives.
spec fn Moved.stands_for(self, run: [[u8]], other: Words) -> Bool {
  run.size == @count and @count >= 12 and any at in 0..other.each.size {
    at + @count <= other.each.size
      and other.each[at..at + @count] == run
      and other.line(at) == @other_line
  }
}

spec fn Part.count(self) -> Int {
  match self {
    :words(wording) => words.in_excerpt(wording.text).size
    :moved(note) => note.count
  }
}

spec fn Part.stands_for(self, run: [[u8]], other: Words) -> Bool {
  match self {
    :words(wording) => words.in_excerpt(wording.text) == run
    :moved(note) => note.stands_for(run, other)
  }
}

// Read in order, the parts stand for all of `run`, and for nothing else.
spec fn spell_out(shown: [Part], run: [[u8]], other: Words) -> Bool {
  last = shown.last() else return run.is_empty()
  rest = run.size - last.count()
  rest >= 0
    and last.stands_for(run[rest..], other)
    and spell_out(shown[..shown.size - 1], run[..rest], other)
}

spec fn Passage.shows(self, change: Change, theirs: Words, ours: Words) -> Bool {
  change.added.end <= ours.each.size
    and change.removed.end <= theirs.each.size
    and spell_out(@added, ours.each[change.added.first..change.added.end], theirs)
    and spell_out(@removed, theirs.each[change.removed.first..change.removed.end], ours)
}

// A run of words that both documents have.
spec data SharedRun { from: Int, to: Int, length: Int }

// A few words in common may be chance, unless they open or close both documents.
spec fn SharedRun.may_hide(self, theirs: [[u8]], ours: [[u8]], at: Int) -> Bool {
  0 <= @from
    and @from + @length <= theirs.size
    and 0 <= @to <= at < @to + @length <= ours.size
    and theirs[@from..@from + @length] == ours[@to..@to + @length]
    and (@length >= 5
      or (@from == 0 and @to == 0)
      or (@from + @length == theirs.size and @to + @length == ours.size))
}

// Someone who read `theirs` has read our word at `at`, among the same words.
pub spec fn was_read(theirs: [[u8]], ours: [[u8]], at: Int) -> Bool {
  any run: SharedRun { run.may_hide(theirs, ours, at) }
}

pub spec fn has_word(shown: [Part], word: [u8]) -> Bool {
  any part in shown {
    part is :words(wording) and words.in_excerpt(wording.text).has(word)
  }
}

pub fn between(theirs: Words, ours: Words) -> List<Passage> {
  // Each change has its passage, which has all the words that it added and removed.
  spec all_changes = changes.between(theirs.list(), ours.list())
  claim result.size == all_changes.size
    and every at, change in all_changes { result[at].shows(change, theirs, ours) }

  // No word is hidden from someone who hasn't read it.
  claim every at, word in ours.each {
    was_read(theirs.each, ours.each, at) or any passage in result { has_word(passage.added, word) }
  }

  their_list = theirs.list()
  our_list = ours.list()
  differences = changes.between(their_list, our_list)
  found = moves.find(their_list, our_list, differences)

  var moved_away = Map<Size, Moved>(), moved_here = Map<Size, Moved>()
  for move in found {
    invariant every change in differences { fit(moved_away, theirs, change.removed, ours) }
    invariant every change in differences { fit(moved_here, ours, change.added, theirs) }

    opening = ours.run(move.to, move.to + context_words)
    moved_away[move.from] = Moved { count: move.length, other_line: ours.line(move.to), opening }
    moved_here[move.to] = Moved { count: move.length, other_line: theirs.line(move.from), opening }
    proof ends_where_it_starts(move, differences)
    prove ours.each[move.to..move.to + move.length]
      == theirs.each[move.from..move.from + move.length]
    prove moved_here[move.to].stands_for(ours.each[move.to..move.to + move.length], theirs)
    prove moved_away[move.from].stands_for(theirs.each[move.from..move.from + move.length], ours)
  }

  var shown = List<Passage>()
  for index, change in differences {
    invariant shown.size == index
      and every at in 0..index { shown[at].shows(differences[at], theirs, ours) }

    added = change.added
    shown.push(Passage {
      line: ours.line(added.first),
      match_line: theirs.line(change.removed.first),
      before: ours.run(max(added.first - context_words, 0), added.first),
      removed: parts(theirs, change.removed, moved_away),
      added: parts(ours, added, moved_here),
      after: ours.run(added.end, min(added.end + context_words, ours.count())),
    })
  }

  prove every index in 0..=differences.size {
    changes.gap_is_same(theirs.each, ours.each, differences, index)
  }

  prove every at, word in ours.each {
    was_read(theirs.each, ours.each, at) or any passage in shown { has_word(passage.added, word) }
  } by {
    read_or_in_passage(theirs, ours, differences, shown, differences.size, at)
  }

  shown
}

// Each moved run that starts in the span also ends in it, and is in the other document.
spec fn fit(moved: Map<Size, Moved>, document: Words, span: Span, other: Words) -> Bool {
  span.end <= document.each.size and every at, note in moved {
    if span.first <= at < span.end {
      at + note.count <= span.end and note.stands_for(document.each[at..at + note.count], other)
    }
  }
}

// `moved` has each moved run by its first word.
fn parts(document: Words, span: Span, moved: Map<Size, Moved>) -> List<Part> {
  claim every other: Words {
    if fit(moved, document, span, other) {
      spell_out(result, document.each[span.first..span.end], other)
    }
  }

  var found = List<Part>(), at = span.first
  while at < span.end {
    invariant every other: Words {
      if fit(moved, document, span, other) {
        span.first <= at <= span.end and spell_out(found, document.each[span.first..at], other)
      }
    }

    if moved.get(at) is some(run) {
      found.push(:moved(run))
      at += run.count
    } else {
      first = at
      while at < span.end and not moved.has(at) { at += 1 }
      found.push(:words(Wording { text: document.excerpt(first, at) }))
    }
  }

  found
}
