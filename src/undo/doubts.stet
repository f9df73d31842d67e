// Finds the reviews that may have leaned on a sentence of an undone document.
import cores
import ../catalog { Document, Id }
import ../holders { Holders, has_sentence }
import ../marks { Mark }
import ../sentences
import ../store { Store, index_holds }

// For each sentence, the earliest mark of the undone documents that have it.
type EarliestMarks = Map<Text, Mark>

spec fn precedes_reviews(documents: [Document], texts: [Text], mark: Mark, sentence: Str) -> Bool {
  every id, document in documents {
    if document.status() == :reviewed and has_sentence(texts, id, sentence) {
      mark < document.review_number
    }
  }
}

// An undone document that has it was marked before every reviewed one that has it.
spec fn is_doubtful(documents: [Document], texts: [Text], undone: [Id], sentence: Str) -> Bool {
  any id in undone {
    id < documents.size
      and has_sentence(texts, id, sentence)
      and precedes_reviews(documents, texts, documents[id].review_number, sentence)
  }
}

pub spec fn is_in_doubt(documents: [Document], texts: [Text], undone: [Id], id: Id) -> Bool {
  documents.get(id)?.status() == :reviewed and any sentence: Text {
    has_sentence(texts, id, sentence) and is_doubtful(documents, texts, undone, sentence)
  }
}

// Returns, by id, how many different doubtful sentences each reviewed document has, now that the
// reviews of these documents have been `undone`.
pub fn count(index: Store, undone: [Id]) -> List<Size> {
  claim if succeeds { result.size == index.catalog.documents.size }
  claim every texts: List<Text> {
    if succeeds and index_holds(texts) {
      every id, found in result {
        (found > 0) == is_in_doubt(index.catalog.documents, texts, undone, id)
      }
    }
  }

  documents = index.catalog.documents
  no_doubts = List<Size>.filled(documents.size, 0)
  first = marks.earliest(documents, undone) else return no_doubts

  // Here, unlike for a resemblance, marks whose order is unknown count as made together.
  is_later = marks.reviews_that_are([:later], first, documents)
  if not is_later.has(true) { return no_doubts }

  count_in_each(index, is_later, find_doubtful(index, undone))
}

fn find_doubtful(index: Store, undone: [Id]) -> EarliestMarks {
  claim every texts: List<Text> {
    every sentence: Text {
      if succeeds and index_holds(texts) {
        result.has(sentence) == is_doubtful(index.catalog.documents, texts, undone, sentence)
      }
    }
  }

  documents = index.catalog.documents
  last = marks.latest(documents, undone) else return Map()

  // A review that's later than all the undone ones can't clear any of their sentences.
  no_later =
    index.catalog.reviewed().filter(id => marks.order(documents[id].review_number, last) != :later)

  found = holders.among(index, undone)
  spec all = found
  var doubtful = earliest_marks(documents, found)
  spec earliest = doubtful
  prove every texts: List<Text> {
    every sentence: Text {
      if index_holds(texts) {
        is_doubtful(documents, texts, undone, sentence)
            == (earliest.get(sentence) is some(mark)
              and precedes_reviews(documents, texts, mark, sentence))
          and if earliest.get(sentence) is some(first) { first <= last }
      }
    }
  } by {
    if index_holds(texts) {
      earliest_mark_decides(all, earliest, documents, texts, undone, sentence)
    }
  }

  clear(edit doubtful, index, no_later)
  doubtful
}

spec fn are_earliest(earliest: EarliestMarks, documents: [Document], found: Holders) -> Bool {
  (every sentence, _ in earliest { found.has(sentence) }) and every sentence, ids in found {
    earliest.get(sentence) is some(mark) and is_earliest(mark, documents, ids)
  }
}

spec fn is_earliest(mark: Mark, documents: [Document], ids: [Id]) -> Bool {
  (any id in ids { documents.get(id)?.review_number == mark })
    and every id in ids { id < documents.size and mark <= documents[id].review_number }
}

fn earliest_marks(documents: [Document], take found: Holders) -> EarliestMarks {
  claim are_earliest(result, documents, old found)

  var earliest: EarliestMarks = Map()
  for sentence, ids in take found {
    earliest[sentence] = marks.earliest(documents, ids) else panic("each sentence has a holder")
  }

  earliest
}

proof fn earliest_mark_decides(
  all: Holders,
  earliest: EarliestMarks,
  documents: [Document],
  texts: [Text],
  undone: [Id],
  sentence: Text,
) {
  require holders.are_among(all, texts, undone), are_earliest(earliest, documents, all)
  claim is_doubtful(documents, texts, undone, sentence)
    == (earliest.get(sentence) is some(mark) and precedes_reviews(documents, texts, mark, sentence))
  claim if earliest.get(sentence) is some(mark) {
    any id in undone { documents.get(id)?.review_number == mark }
  }

  prove every id in undone {
    holders.lists(all, sentence, id) == has_sentence(texts, id, sentence)
  }

  if all.get(sentence) is some(ids) {
    prove every id in ids { holders.lists(all, sentence, id) and undone.has(id) }
  }
}

spec fn are_cleared(
  before: EarliestMarks,
  after: EarliestMarks,
  documents: [Document],
  texts: [Text],
  reviewed: [Id],
) -> Bool {
  (every sentence, mark in after { before.get(sentence) == mark })
    and every sentence, mark in before {
      after.has(sentence) == not any id in reviewed {
        has_sentence(texts, id, sentence)
          and documents.get(id) is some(document)
          and document.review_number <= mark
      }
    }
}

// Takes out each sentence that one of the `reviewed` documents has, if that review is no later than
// the sentence's mark, and so can't have leaned on it.
fn clear(edit doubtful: EarliestMarks, index: Store, reviewed: [Id]) {
  spec documents = index.catalog.documents
  claim every texts: List<Text> {
    if succeeds and index_holds(texts) {
      are_cleared(old doubtful, doubtful, documents, texts, reviewed)
    }
  }

  if doubtful.is_empty() { return }
  spec var done = 0
  for chunk in reviewed.chunks(holders.texts_at_once) {
    invariant _rest.remaining() == reviewed[done..].chunks(holders.texts_at_once).remaining()
    invariant every texts: List<Text> {
      if index_holds(texts) {
        are_cleared(old doubtful, doubtful, documents, texts, reviewed[..done])
      }
    }

    for at, own in holders.read_sentences(index, chunk) {
      invariant every texts: List<Text> {
        if index_holds(texts) {
          are_cleared(old doubtful, doubtful, documents, texts, reviewed[..done + at])
        }
      }

      clear_by_review(edit doubtful, index.catalog.documents[chunk[at]].review_number, own)
    }

    spec done += chunk.size
  }
}

fn clear_by_review(edit doubtful: EarliestMarks, review: Mark, own: [Text]) {
  claim every sentence, mark in doubtful { (old doubtful).get(sentence) == mark }
  claim every sentence, mark in old doubtful {
    doubtful.has(sentence) == not (own.has(sentence) and review <= mark)
  }

  for sentence in own {
    if doubtful.get(sentence) is some(mark) and marks.order(review, mark) != :later {
      _ = doubtful.swap_remove(sentence)
    }
  }
}

fn count_in_each(index: Store, is_wanted: [Bool], doubtful: EarliestMarks) -> List<Size> {
  claim if succeeds { result.size == is_wanted.size }
  claim every texts: List<Text> {
    if succeeds and index_holds(texts) {
      every id, found in result {
        (found > 0)
          == (is_wanted[id] and any sentence, _ in doubtful { has_sentence(texts, id, sentence) })
      }
    }
  }

  cores.map(List<Id>.filled_by(is_wanted.size, id => id), id => if is_wanted[id] {
    count_in(index.text(id), doubtful)
  } else {
    0
  })
}

fn count_in(text: Str, doubtful: EarliestMarks) -> Size {
  claim sentences.of(text) returns _
  claim (result > 0) == any sentence in sentences.of(text) { doubtful.has(sentence) }

  Set.of(sentences.of(text).filter(sentence => doubtful.has(sentence))).size
}
