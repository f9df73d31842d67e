// The passages that a reviewer has to read, given a match that has been read already.
import json { Json }
import ./changes { Span }
import ./moves
import ./words { Words }

const context_words = 5

pub data Passage {
  line: Size,
  match_line: Size,
  before: Text,         // The words that lead up to it.
  removed: List<Part>,  // What only the match has here.
  added: List<Part>,    // What only the document has here.
  after: Text,
}

pub type Part = words(Wording) | moved(Moved)
pub data Wording { text: Text }

// Words that the other document has too, starting on its line `other_line`.
pub data Moved { count: Size, other_line: Size, opening: Text }

pub Part is Json { tag = :member("type") }

pub fn between(theirs: Words, ours: Words) -> List<Passage> {
  their_list = theirs.list()
  our_list = ours.list()
  differences = changes.between(their_list, our_list)

  var moved_away = Map<Size, Moved>(), moved_here = Map<Size, Moved>()
  for move in moves.find(their_list, our_list, differences) {
    opening = ours.run(move.to, move.to + context_words)
    moved_away[move.from] = Moved { count: move.length, other_line: ours.line(move.to), opening }
    moved_here[move.to] = Moved { count: move.length, other_line: theirs.line(move.from), opening }
  }

  differences.map(change => {
    added = change.added
    Passage {
      line: ours.line(added.first),
      match_line: theirs.line(change.removed.first),
      before: ours.run(max(added.first - context_words, 0), added.first),
      removed: parts(theirs, change.removed, moved_away),
      added: parts(ours, added, moved_here),
      after: ours.run(added.end, min(added.end + context_words, ours.count())),
    }
  })
}

// `moved` has each moved run by its first word.
fn parts(words: Words, span: Span, moved: Map<Size, Moved>) -> List<Part> {
  var found = List<Part>(), at = span.first
  while at < span.end {
    if moved.get(at) is some(run) {
      found.push(:moved(run))
      at += run.count
    } else {
      first = at
      while at < span.end and not moved.has(at) { at += 1 }
      found.push(:words(Wording { text: words.excerpt(first, at) }))
    }
  }

  found
}
