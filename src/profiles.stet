// Compares many similar documents exactly, and quickly.
//
// A thousand copies of a template make half a million candidate pairs, which is too many to compare
// sequence by sequence. So each different sequence gets a number, in the order that they're first
// seen. A copy of the template is then a few runs of consecutive numbers, about two for each edit,
// and a comparison takes a step for each run.
//
// The search can't use undo/overlaps.stet, which takes a step for every sequence that a pair
// shares, and keeps its whole group's texts in memory. But these counts are only tested, so
// findings.stet counts each reported pair again.
import ./similarity { Similarity }

// The numbers from `first` up to `end`.
data NumberRun { first: Size, end: Size } where first < end

// Two profiles can be compared if they come from the same dictionary, and it has all the sequences
// of at least one of them.
pub type Profile {
  in_text_order: List<NumberRun>,
  sorted: List<NumberRun>,  // These don't overlap.
  count: Size,              // How many different sequences there are, even if they have no number.
}

// Every sequence that it counts has a number.
pub spec fn Profile.is_whole(self) -> Bool { @count == @sorted.sum(run => run.end - run.first) }

// A sequence's number is its position in the set.
pub type Dictionary { sequences: Set<Text> = Set() }

pub fn Dictionary.new() -> Dictionary { Dictionary {} }

pub spec fn Dictionary.has(self, sequence: Str) -> Bool { @sequences.has(sequence) }

pub fn Dictionary.add(edit self, sequences: [Str]) {
  claim every sequence in sequences { @has(sequence) }
  claim every sequence: Text {
    if (old self).has(sequence) { @has(sequence) }
  }

  var expected = 0
  for sequence in sequences {
    if @number(sequence, expected) is some(number) {
      expected = number + 1
    } else {
      @sequences.add(sequence)
    }
  }
}

pub fn Dictionary.profile(self, sequences: [Str]) -> Profile {
  claim if every sequence in sequences { @has(sequence) } { result.is_whole() }

  var runs = List<NumberRun>(), unnumbered = Set<Str>(), expected = 0
  for sequence in sequences {
    number = @number(sequence, expected) else {
      unnumbered.add(sequence)
      continue
    }

    if number == expected and not runs.is_empty() {
      runs[runs.size - 1].end += 1
    } else {
      runs.push(NumberRun { first: number, end: number + 1 })
    }

    expected = number + 1
  }

  sorted = union(runs)
  count = sorted.sum(run => run.end - run.first) + unnumbered.size
  Profile { in_text_order: runs, sorted, count }
}

// Trying the `expected` number first saves hashing nearly all of a template's copy.
fn Dictionary.number(self, sequence: Str, expected: Size) -> Int? {
  if expected < @sequences.size and @sequences.key_at(expected) == sequence { return expected }
  @sequences.position(sequence)
}

fn union(runs: [NumberRun]) -> List<NumberRun> {
  var merged = List<NumberRun>()
  for run in runs.sorted_by(run => run.first) {
    if edit merged.last() is some(last) and run.first <= last.end {
      last.end = max(last.end, run.end)
    } else {
      merged.push(run)
    }
  }

  merged
}

pub fn Profile.similarity(self, other: Profile) -> Similarity {
  claim if self == other and @is_whole() { result.shared == result.total }

  var shared = 0, our_at = 0, their_at = 0
  while our_at < @sorted.size and their_at < other.sorted.size {
    invariant if self == other {
      our_at == their_at
        and our_at <= @sorted.size
        and shared == @sorted[..our_at].sum(run => run.end - run.first)
    }

    ours = @sorted[our_at]
    theirs = other.sorted[their_at]
    shared += max(0, min(ours.end, theirs.end) - max(ours.first, theirs.first))
    our_at += Int(ours.end <= theirs.end)
    their_at += Int(theirs.end <= ours.end)
  }

  Similarity { shared, total: @count + other.count - shared }
}

// Two texts can share every sequence and still differ, in their order or in what they repeat.
pub fn Profile.has_same_words(self, other: Profile) -> Bool {
  @count == other.count and @in_text_order == other.in_text_order
}
