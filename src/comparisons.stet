// Compares documents with a standard form. There's no search here, so none can be missed.
import cores
import error
import json { Json }
import ./catalog { Document, Id }
import ./findings { Resemblance }
import ./passages { Passage }
import ./similarity { Similarity, Threshold }
import ./store { Store, index_holds }
import ./words { Words }

// `against` and `passages` are none if the document is too far from the form.
pub data Comparison {
  name: Text,
  words: Size,
  against: Resemblance?,
  passages: List<Passage>?,
  almost_no_text: Bool = false,
}

pub Comparison is Json {
  writes_null = true
  omits_defaults = true
}

// No words are left out unless the form or the document itself has been reviewed.
spec fn Comparison.hides_only_read_words(self, documents: [Document], id: Id, form: Id) -> Bool {
  @passages is none
    or @words == 0
    or documents.get(form)?.status() == :reviewed
    or documents.get(id)?.status() == :reviewed
}

// Returns a comparison for each of `ids`. Neither they nor the form may be withdrawn.
pub fn with_form(index: Store, form: Id, ids: [Id], threshold: Threshold) -> List<Comparison> {
  spec documents = index.catalog.documents
  claim never uses files except [files.read]
  claim if succeeds { result.size == ids.size }

  // Each comparison is of that document's text with the form's, under their own names.
  claim every texts: List<Text> {
    every at, id in ids {
      if succeeds and index_holds(texts) {
        id < texts.size
          and form < texts.size
          and result[at] == compare(
            documents[id].name,
            Words.of(texts[id]),
            documents[form].name,
            Words.of(texts[form]),
            threshold,
          )
      }
    }
  }

  claim every at, id in ids {
    if succeeds { result[at].hides_only_read_words(documents, id, form) }
  }

  theirs = Words.of(index.text(form))
  cores.map(ids, id => examine(index, id, form, theirs, threshold))
}

fn examine(index: Store, id: Id, form: Id, theirs: Words, threshold: Threshold) -> Comparison {
  claim if succeeds {
    result.hides_only_read_words(index.catalog.documents, id, form)
  }

  documents = index.catalog.documents
  ours = Words.of(index.text(id))
  comparison = compare(documents[id].name, ours, documents[form].name, theirs, threshold)

  // Passages leave out the words that the two share, so someone has to have read one of them.
  is_read = documents[form].status() == :reviewed or documents[id].status() == :reviewed
  if comparison.passages is not none and comparison.words > 0 and not is_read {
    fail error.other(
      "{documents[form].name} would hide words that nobody has read; review it first"
    )
  }

  comparison
}

fn compare(name: Str, ours: Words, form: Str, theirs: Words, threshold: Threshold) -> Comparison {
  spec exact = Similarity.between(ours.sequences(), theirs.sequences())
  claim result.name == name and result.words == ours.each.size

  // A document is too far just when its exact similarity is below the threshold.
  claim (result.against is none) == (exact.shared * 10_000 < threshold.units * exact.total)
  claim (result.passages is none) == (result.against is none)

  claim if result.against is some(shown) {
    shown.name == form
      and shown.shared_sequences == exact.shared
      and shown.total_sequences == exact.total
      and shown.similarity.units == exact.shared * 10_000 / exact.total
      and shown.is_identical == (ours.each == theirs.each)
      and result.passages == passages.between(theirs, ours)
  }

  counts = Similarity.between(ours.sequences(), theirs.sequences())
  almost_no_text = ours.is_almost_no_text()
  if not counts.meets(threshold) {
    return Comparison { name, words: ours.count(), against: none, passages: none, almost_no_text }
  }

  Comparison {
    name,
    words: ours.count(),
    against: Resemblance.of(form, counts, ours.is_same_as(theirs)),
    passages: passages.between(theirs, ours),
    almost_no_text,
  }
}
