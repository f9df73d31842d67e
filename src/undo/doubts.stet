// Finds the reviews that may have leaned on a sentence of an undone document.
import cores
import ../catalog { Document, Id }
import ../holders { Holders, has_sentence }
import ../sentences
import ../store { Store, index_holds }

// For each sentence, the lowest review number of the undone documents that have it.
type Marks = Map<Text, Size>

spec fn precedes_reviews(documents: [Document], texts: [Text], mark: Size, sentence: Str) -> Bool {
  every id, document in documents {
    if document.status() == :reviewed and has_sentence(texts, id, sentence) {
      mark < document.review_number
    }
  }
}

// An undone document that has it was marked before every reviewed one that has it.
spec fn is_doubtful(documents: [Document], texts: [Text], undone: [Id], sentence: Str) -> Bool {
  any id in undone {
    id < documents.size
      and has_sentence(texts, id, sentence)
      and precedes_reviews(documents, texts, documents[id].review_number, sentence)
  }
}

pub spec fn is_in_doubt(documents: [Document], texts: [Text], undone: [Id], id: Id) -> Bool {
  documents.get(id)?.status() == :reviewed and any sentence: Text {
    has_sentence(texts, id, sentence) and is_doubtful(documents, texts, undone, sentence)
  }
}

// Returns, by id, how many different doubtful sentences each reviewed document has, now that the
// reviews of these documents have been `undone`.
pub fn count(index: Store, undone: [Id]) -> List<Size> {
  claim if succeeds { result.size == index.catalog.documents.size }
  claim every texts: List<Text> {
    if succeeds and index_holds(texts) {
      every id, found in result {
        (found > 0) == is_in_doubt(index.catalog.documents, texts, undone, id)
      }
    }
  }

  documents = index.catalog.documents
  no_doubts = List<Size>.filled(documents.size, 0)
  first = undone.min_by(id => documents[id].review_number) else return no_doubts
  is_later = documents.map(
    document => document.status() == :reviewed and documents[first].is_marked_before(document)
  )
  if not is_later.has(true) { return no_doubts }

  count_in_each(index, is_later, find_doubtful(index, undone))
}

fn find_doubtful(index: Store, undone: [Id]) -> Marks {
  claim every texts: List<Text> {
    every sentence: Text {
      if succeeds and index_holds(texts) {
        result.has(sentence) == is_doubtful(index.catalog.documents, texts, undone, sentence)
      }
    }
  }

  documents = index.catalog.documents
  last = undone.max_by(id => documents[id].review_number) else return Map()
  no_later =
    index.catalog.reviewed().filter(id => not documents[last].is_marked_before(documents[id]))

  found = holders.among(index, undone)
  spec all = found
  var doubtful = earliest_marks(documents, found)
  spec marks = doubtful
  prove every texts: List<Text> {
    every sentence: Text {
      if index_holds(texts) {
        is_doubtful(documents, texts, undone, sentence)
            == (marks.get(sentence) is some(mark)
              and precedes_reviews(documents, texts, mark, sentence))
          and if marks.get(sentence) is some(first) { first <= documents[last].review_number }
      }
    }
  } by {
    if index_holds(texts) {
      earliest_mark_decides(all, marks, documents, texts, undone, sentence)
    }
  }

  holders.strike_out(
    edit doubtful,
    index,
    no_later,
    (document, mark) => document.review_number <= mark,
  )
  doubtful
}

spec fn are_earliest(marks: Marks, documents: [Document], found: Holders) -> Bool {
  (every sentence, _ in marks { found.has(sentence) }) and every sentence, ids in found {
    marks.get(sentence) is some(mark) and is_earliest(mark, documents, ids)
  }
}

spec fn is_earliest(mark: Size, documents: [Document], ids: [Id]) -> Bool {
  (any id in ids { documents.get(id)?.review_number == mark })
    and every id in ids { id < documents.size and mark <= documents[id].review_number }
}

fn earliest_marks(documents: [Document], take found: Holders) -> Marks {
  claim are_earliest(result, documents, old found)

  var marks: Marks = Map()
  for sentence, ids in take found {
    first = ids.min_by(id => documents[id].review_number) else panic("each sentence has a holder")
    marks[sentence] = documents[first].review_number
  }

  marks
}

proof fn earliest_mark_decides(
  all: Holders,
  marks: Marks,
  documents: [Document],
  texts: [Text],
  undone: [Id],
  sentence: Text,
) {
  require holders.are_among(all, texts, undone), are_earliest(marks, documents, all)
  claim is_doubtful(documents, texts, undone, sentence)
    == (marks.get(sentence) is some(mark) and precedes_reviews(documents, texts, mark, sentence))
  claim if marks.get(sentence) is some(mark) {
    any id in undone { documents.get(id)?.review_number == mark }
  }

  prove every id in undone {
    holders.lists(all, sentence, id) == has_sentence(texts, id, sentence)
  }

  if all.get(sentence) is some(ids) {
    prove every id in ids { holders.lists(all, sentence, id) and undone.has(id) }
  }
}

fn count_in_each(index: Store, is_wanted: [Bool], doubtful: Marks) -> List<Size> {
  claim if succeeds { result.size == is_wanted.size }
  claim every texts: List<Text> {
    if succeeds and index_holds(texts) {
      every id, found in result {
        (found > 0)
          == (is_wanted[id] and any sentence, _ in doubtful { has_sentence(texts, id, sentence) })
      }
    }
  }

  cores.map(List<Id>.filled_by(is_wanted.size, id => id), id => if is_wanted[id] {
    count_in(index.text(id), doubtful)
  } else {
    0
  })
}

fn count_in(text: Str, doubtful: Marks) -> Size {
  claim sentences.of(text) returns _
  claim (result > 0) == any sentence in sentences.of(text) { doubtful.has(sentence) }

  Set.of(sentences.of(text).filter(sentence => doubtful.has(sentence))).size
}
