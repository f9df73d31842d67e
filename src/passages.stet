// The passages that a reviewer has to read, given a match that has been read already.
import ./changes
import ./words { Words }

const context_words = 5

pub data Passage {
  line: Size,
  match_line: Size,
  before: Text,   // The words that lead up to it, which both documents have.
  removed: Text,  // What only the match has here.
  added: Text,    // What only the document has here.
  after: Text,
}

pub fn between(theirs: Words, ours: Words) -> List<Passage> {
  changes.between(theirs.list(), ours.list()).map(change => {
    added = change.added
    Passage {
      line: ours.line(added.first),
      match_line: theirs.line(change.removed.first),
      before: ours.run(max(added.first - context_words, 0), added.first),
      removed: theirs.excerpt(change.removed.first, change.removed.end),
      added: ours.excerpt(added.first, added.end),
      after: ours.run(added.end, min(added.end + context_words, ours.count())),
    }
  })
}
