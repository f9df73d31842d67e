// The exact similarity of two documents, which is the Jaccard index of their word sequences.

pub type Fraction = Decimal(4)
pub type Threshold = Fraction where 0 < it <= 1, "must be above 0 and at most 1"

// Of the `total` different sequences that are in either document, `shared` are in both.
pub data Similarity { shared: Size, total: Size } where shared <= total, total > 0

// Counts by the sequences' own text, so no hash collision can change the answer.
pub fn Similarity.between(ours: [Str], theirs: [Str]) -> Similarity {
  require ours.size > 0
  claim result.shared == Set.of(ours).count(sequence => theirs.has(sequence))
  claim result.total == Set.of(ours).size + Set.of(theirs).size - result.shared

  our_set = Set.of(ours)
  their_set = Set.of(theirs)
  shared = our_set.count(sequence => their_set.has(sequence))
  Similarity { shared, total: our_set.size + their_set.size - shared }
}

pub fn Similarity.meets(self, threshold: Threshold) -> Bool {
  claim result == (@shared * 10_000 >= threshold.units * @total)

  @fraction() >= threshold
}

pub fn Similarity.is_above(self, other: Similarity) -> Bool {
  @shared * other.total > other.shared * @total
}

// Rounds down, so that 1.0000 is only shown when every sequence is shared.
pub fn Similarity.fraction(self) -> Fraction {
  claim result.units * @total <= @shared * 10_000 < (result.units + 1) * @total

  Fraction.units(@shared * 10_000 / @total)
}
