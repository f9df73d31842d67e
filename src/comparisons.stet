// Compares documents with a standard form. There's no search here, so none can be missed.
import cores
import error
import json { Json }
import ./catalog { Id }
import ./findings { Resemblance }
import ./passages { Passage }
import ./similarity { Similarity, Threshold }
import ./store { Store }
import ./words { Words }

// `against` and `passages` are none if the document is too far from the form.
pub data Comparison { name: Text, words: Size, against: Resemblance?, passages: List<Passage>? }

pub Comparison is Json { writes_null = true }

// Returns a comparison for each of `ids`. Neither they nor the form may be withdrawn.
pub fn with_form(index: Store, form: Id, ids: [Id], threshold: Threshold) -> List<Comparison> {
  theirs = Words.of(index.text(form))
  cores.map(ids, id => examine(index, id, form, theirs, threshold))
}

fn examine(index: Store, id: Id, form: Id, theirs: Words, threshold: Threshold) -> Comparison {
  documents = index.catalog.documents
  ours = Words.of(index.text(id))
  comparison = compare(documents[id].name, ours, documents[form].name, theirs, threshold)

  // Passages leave out the words that the two share, so someone has to have read one of them.
  is_read = documents[form].is_reviewed or documents[id].is_reviewed
  if comparison.passages is not none and comparison.words > 0 and not is_read {
    fail error.other(
      "{documents[form].name} would hide words that nobody has read; review it first"
    )
  }

  comparison
}

fn compare(name: Str, ours: Words, form: Str, theirs: Words, threshold: Threshold) -> Comparison {
  counts = Similarity.between(ours.sequences(), theirs.sequences())
  if not counts.meets(threshold) {
    return Comparison { name, words: ours.count(), against: none, passages: none }
  }

  Comparison {
    name,
    words: ours.count(),
    against: Resemblance.of(form, counts, ours.is_same_as(theirs)),
    passages: passages.between(theirs, ours),
  }
}
