// Chooses which of a document's candidates to report.
import ./catalog { Catalog, Id, Status }
import ./similarity { Similarity, Threshold }
import ./words { Words }

// Another document, and how it compares with the one that's being reported on.
pub data Candidate { id: Id, similarity: Similarity, is_identical: Bool }

// Its counts are the true ones for the two texts, and it's identical just when their words are.
pub spec fn Candidate.is_exact(self, ours: Words, theirs: Words) -> Bool {
  ours.sequences() returns _
    and theirs.sequences() returns _
    and @similarity.shared
      == Set.of(ours.sequences()).count(sequence => theirs.sequences().has(sequence))
    and @similarity.total
      == Set.of(ours.sequences()).size + Set.of(theirs.sequences()).size - @similarity.shared
    and @is_identical == (ours.each == theirs.each)
}

pub data Choice {
  reviewed: Candidate?,    // The closest reviewed document, which is the match.
  unreviewed: Candidate?,  // The closest earlier one that's still to be read, if that's closer.
}

pub spec fn Choice.names_a_copy(self) -> Bool {
  (@reviewed is some(chosen) and chosen.is_identical)
    or (@unreviewed is some(earlier) and earlier.is_identical)
}

pub spec fn Choice.may_be_offered(self, contents: Catalog, threshold: Threshold) -> Bool {
  (if @reviewed is some(chosen) { chosen.qualifies(contents, :reviewed, threshold) })
    and (if @unreviewed is some(earlier) { earlier.qualifies(contents, :unreviewed, threshold) })
}

spec fn Candidate.qualifies(self, contents: Catalog, status: Status, threshold: Threshold) -> Bool {
  contents.documents.get(@id) is some(document)
    and document.status() == status
    and @similarity.shared * 10_000 >= threshold.units * @similarity.total
}

pub fn choose(
  contents: Catalog,
  document: Id,
  candidates: [Candidate],
  threshold: Threshold,
) -> Choice {
  require every other in candidates { other.id < contents.documents.size }

  // The match is another document, which has been reviewed and hasn't been withdrawn.
  claim if result.reviewed is some(chosen) {
    candidates.has(chosen)
      and chosen.id != document
      and contents.documents[chosen.id].is_reviewed
      and contents.documents[chosen.id].place is not none
      and chosen.similarity.meets(threshold)
  }

  claim if result.unreviewed is some(chosen) {
    candidates.has(chosen)
      and chosen.id < document
      and not contents.documents[chosen.id].is_reviewed
      and contents.documents[chosen.id].place is not none
      and chosen.similarity.meets(threshold)
  }

  // If any reviewed candidate is close enough, there's a match. None is closer, and none that's as
  // close is earlier.
  claim every other in candidates {
    if other.id != document
        and contents.status(other.id) == :reviewed
        and other.similarity.meets(threshold) {
      result.reviewed is some(chosen) and wins_over(chosen, other)
    }
  }

  // An earlier unreviewed candidate goes unnamed only if the match is as close, or if the one
  // that's named wins over it.
  claim every other in candidates {
    if other.id < document
        and contents.status(other.id) == :unreviewed
        and other.similarity.meets(threshold) {
      (result.reviewed is some(chosen) and is_as_close(chosen, other))
        or (result.unreviewed is some(earlier) and wins_over(earlier, other))
    }
  }

  // One is named only if it's closer than the match.
  claim if result.reviewed is some(chosen) and result.unreviewed is some(earlier) {
    not is_as_close(chosen, earlier)
  }

  // An earlier copy of the same text never goes unmentioned, whether or not it has been reviewed.
  claim every other in candidates {
    if other.id < document
        and contents.status(other.id) != :withdrawn
        and other.is_identical
        and other.similarity.meets(threshold) {
      result.names_a_copy()
    }
  }

  var reviewed: Candidate? = none, unreviewed: Candidate? = none
  for at, candidate in candidates {
    invariant every other in candidates[..at] {
      if other.id < document
          and contents.status(other.id) == :unreviewed
          and other.similarity.meets(threshold) {
        unreviewed is some(earlier) and wins_over(earlier, other)
      }
    }

    if candidate.id == document or not candidate.similarity.meets(threshold) { continue }
    match contents.status(candidate.id) {
      :reviewed => reviewed = better(reviewed, candidate)
      :unreviewed => if candidate.id < document { unreviewed = better(unreviewed, candidate) }
      :withdrawn => {}
    }
  }

  if reviewed is some(best) and unreviewed is some(other) and not other.is_closer(best) {
    unreviewed = none
  }

  Choice { reviewed, unreviewed }
}

spec fn is_as_close(chosen: Candidate, other: Candidate) -> Bool {
  chosen.is_identical
    or (not other.is_identical
      and chosen.similarity.shared * other.similarity.total
        >= other.similarity.shared * chosen.similarity.total)
}

// Of two that are equally close, the earlier document wins.
pub spec fn wins_over(chosen: Candidate, other: Candidate) -> Bool {
  is_as_close(chosen, other) and if is_as_close(other, chosen) { chosen.id <= other.id }
}

pub fn better(best: Candidate?, other: Candidate) -> Candidate {
  claim result == other or result == best
  claim wins_over(result, other)
  claim every third: Candidate {
    if best is some(earlier) and wins_over(earlier, third) { wins_over(result, third) }
  }

  held = best else return other
  if other.is_closer(held) or (other.id < held.id and not held.is_closer(other)) {
    other
  } else {
    held
  }
}

fn Candidate.is_closer(self, other: Candidate) -> Bool {
  if @is_identical or other.is_identical { return not other.is_identical }
  @similarity.is_above(other.similarity)
}
