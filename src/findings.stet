// Works out what to tell a reviewer about each document.
import cores
import json { Json }
import ./catalog { Document, Id, Status }
import ./choice { Candidate, Choice }
import ./passages { Passage }
import ./search
import ./similarity { Fraction, Similarity, Threshold }
import ./store { Store }
import ./words { Words }

pub data Resemblance {
  name: Text,
  similarity: Fraction,
  shared_sequences: Size,
  total_sequences: Size,
  is_identical: Bool,
}

pub fn Resemblance.of(name: Str, counts: Similarity, is_identical: Bool) -> Resemblance {
  Resemblance {
    name,
    similarity: counts.fraction(),
    shared_sequences: counts.shared,
    total_sequences: counts.total,
    is_identical,
  }
}

pub spec fn Resemblance.describes(self, name: Str, chosen: Candidate) -> Bool {
  @name == name
    and @shared_sequences == chosen.similarity.shared
    and @total_sequences == chosen.similarity.total
    and @similarity.units == @shared_sequences * 10_000 / @total_sequences
    and @is_identical == chosen.is_identical
}

// It names a document that has this status, and its counts meet the threshold.
spec fn Resemblance.qualifies(
  self,
  documents: [Document],
  status: Status,
  threshold: Threshold,
) -> Bool {
  @shared_sequences * 10_000 >= threshold.units * @total_sequences
    and any document in documents { document.name == @name and document.status() == status }
}

pub data Finding {
  name: Text,
  words: Size,
  reviewed_match: Resemblance?,
  passages: List<Passage>?,  // Where it differs from the reviewed match, if it has one.
  closer_unreviewed: Resemblance?,
  almost_no_text: Bool = false,
}

pub Finding is Json {
  writes_null = true
  omits_defaults = true
}

spec fn Finding.may_be_offered(self, documents: [Document], threshold: Threshold) -> Bool {
  (if @reviewed_match is some(chosen) { chosen.qualifies(documents, :reviewed, threshold) })
    and (if @closer_unreviewed is some(earlier) {
      earlier.qualifies(documents, :unreviewed, threshold)
    })
}

// Returns a finding for each of `ids`, none of which may be withdrawn.
pub fn find(index: Store, ids: [Id], threshold: Threshold) -> List<Finding> {
  spec documents = index.catalog.documents

  // Each document gets its finding, which offers nothing that's withdrawn or below the threshold.
  claim if succeeds {
    result.size == ids.size and every at, id in ids {
      documents.get(id)?.name == result[at].name and result[at].may_be_offered(documents, threshold)
    }
  }

  choices = search.closest(index, ids, threshold)
  cores.map(ids, id => examine(index, id, choices[id]))
}

fn examine(index: Store, id: Id, choice: Choice) -> Finding {
  spec documents = index.catalog.documents

  // The counts and the passages come from this document's text and its reviewed match's.
  claim if succeeds and choice.reviewed is some(chosen) {
    any Store.text(_, our_id) returned our_text {
      any Store.text(_, their_id) returned their_text {
        our_id == id
          and their_id == chosen.id
          and result.passages == passages.between(Words.of(their_text), Words.of(our_text))
          and result.reviewed_match
            == recount(documents[chosen.id].name, chosen, Words.of(our_text), Words.of(their_text))
      }
    }
  }

  // Without a reviewed match, nothing is hidden.
  claim if succeeds and choice.reviewed is none {
    result.reviewed_match is none and result.passages is none
  }

  claim if succeeds and choice.unreviewed is some(chosen) {
    any Store.text(_, our_id) returned our_text {
      any Store.text(_, their_id) returned their_text {
        our_id == id
          and their_id == chosen.id
          and result.closer_unreviewed
            == recount(documents[chosen.id].name, chosen, Words.of(our_text), Words.of(their_text))
      }
    }
  }

  claim if succeeds and choice.unreviewed is none { result.closer_unreviewed is none }
  claim if succeeds { documents.get(id)?.name == result.name }
  claim every threshold: Threshold {
    if succeeds and choice.may_be_offered(index.catalog, threshold) {
      result.may_be_offered(documents, threshold)
    }
  }

  ours = Words.of(index.text(id))
  var finding = Finding {
    name: index.catalog.documents[id].name,
    words: ours.count(),
    reviewed_match: none,
    passages: none,
    closer_unreviewed: none,
    almost_no_text: ours.is_almost_no_text(),
  }

  if choice.reviewed is some(chosen) {
    theirs = Words.of(index.text(chosen.id))
    finding.reviewed_match = recount(index.catalog.documents[chosen.id].name, chosen, ours, theirs)
    finding.passages = passages.between(theirs, ours)
  }

  if choice.unreviewed is some(chosen) {
    theirs = Words.of(index.text(chosen.id))
    finding.closer_unreviewed =
      recount(index.catalog.documents[chosen.id].name, chosen, ours, theirs)
  }

  finding
}

// The search's quick comparison is only tested, so whatever is reported is counted again from the
// two texts, by the plain comparison that's proved.
fn recount(name: Str, chosen: Candidate, ours: Words, theirs: Words) -> Resemblance {
  spec exact = Similarity.between(ours.sequences(), theirs.sequences())
  claim result.shared_sequences == exact.shared and result.total_sequences == exact.total
  claim result.is_identical == (ours.each == theirs.each)
  claim result.describes(name, chosen)

  counts = Similarity.between(ours.sequences(), theirs.sequences())
  is_identical = ours.is_same_as(theirs)
  if counts != chosen.similarity or is_identical != chosen.is_identical {
    panic("the quick comparison disagrees with the plain one")
  }

  Resemblance.of(name, counts, is_identical)
}
