// Pairs the words of two documents that are the same, in order.
import diff

// The library's diff is the shortest possible if it leaves at most this many words unpaired.
const exact_up_to = 500

// A search compares about this many pairs of words at most, and takes a byte for every 64.
const max_comparisons = 10_000_000_000

// A word's position in the match, and in the document.
pub data Pair { theirs: Size, ours: Size }

// If much has changed, this is built around the words that occur once in each text. That follows a
// passage that was moved, but it also follows a number that has passed to another clause.
pub fn quick(theirs: [Str], ours: [Str]) -> List<Pair> {
  diff.items(theirs, ours).filter_map(step => match step {
    :same(their_at, our_at) => Pair { theirs: their_at, ours: our_at }
    else => none
  })
}

// Such as "12.", "4.2." or "(3)". A bare "4.2" may as well be a price.
pub fn is_clause_number(word: Str) -> Bool {
  (word.ends_with(".") or word.ends_with(")"))
    and word.bytes.all(byte => byte.is_digit() or byte is '.' | '(' | ')')
}

// If one text has more clause numbers than the other, pairs them as if all those were the same
// word.
pub fn despite_renumbering(theirs: [Str], ours: [Str]) -> List<Pair>? {
  if theirs.count(is_clause_number) == ours.count(is_clause_number) { return none }
  quick(theirs.map(blank_if_clause_number), ours.map(blank_if_clause_number))
}

// No word is empty, so a clause's number then pairs with any other, and with nothing else.
fn blank_if_clause_number(word: Str) -> Str {
  if is_clause_number(word) { "" } else { word }
}

// Returns the pairing that has the most pairs, if it finds one with more than `known`.
pub fn fullest(theirs: [Str], ours: [Str], known: Size) -> List<Pair>? {
  unpaired = theirs.size + ours.size - 2 * known
  if unpaired <= exact_up_to or known == min(theirs.size, ours.size) { return none }

  numbers = Set.of(theirs)
  pairs = search(
    theirs.map(word => numbers.position(word) else panic("each word was added")),
    ours.map(word => numbers.position(word) else numbers.size),
    min(unpaired, max_comparisons / theirs.size),
  )
  if pairs.size > known { pairs } else { none }
}

// The usual table for a longest common subsequence, with a column for each of their words and a row
// for each of ours. It's worked out in strips of 64 columns, with a u64 for each row, in which a
// bit is set if its column adds no pair (Hyyrö, "Bit-parallel LCS-length computation revisited").
type Table {
  theirs: [Int],
  ours: [Int],
  max_removed: Int,
  max_added: Int,
  columns: List<u64>,  // By word, the columns that have it in the strip that's being worked out.
}

// Pairs as many words as possible, if that leaves at most `max_unpaired`. Otherwise it may pair
// fewer. Each word is a number, from 0 to `theirs.size`.
fn search(theirs: [Int], ours: [Int], max_unpaired: Int) -> List<Pair> {
  growth = ours.size - theirs.size
  if growth.abs() > max_unpaired { return [] }
  var table = Table {
    theirs,
    ours,
    max_removed: (max_unpaired - growth) / 2,
    max_added: (max_unpaired + growth) / 2,
    columns: List.filled(theirs.size + 1, 0),
  }

  // Only the carries into each strip are kept, and its rows are worked out again on the way back.
  var carries = List.filled(ours.size, false), kept = List<List<Bool>>()
  for first in 0..theirs.size by 64 {
    (top, bottom) = table.reach(first)
    kept.push(copy carries[top..bottom])
    _ = table.strip(first, edit carries[top..bottom])
  }

  var pairs = List<Pair>(), their_end = theirs.size, our_end = ours.size
  for at in reverse 0..kept.size {
    first = at * 64
    (top, bottom) = table.reach(first)
    rows = table.strip(first, edit kept[at])
    our_end = min(our_end, bottom)
    while their_end > first and our_end > top {
      if theirs[their_end - 1] == ours[our_end - 1] {
        their_end -= 1
        our_end -= 1
        pairs.push(Pair { theirs: their_end, ours: our_end })
      } else if ((rows[our_end - 1 - top] >> (their_end - 1 - first)) & 1) == 1 {
        their_end -= 1
      } else {
        our_end -= 1
      }
    }

    their_end = first
  }

  pairs.reversed()
}

// Returns the first of our words that the strip from column `first` can pair, and their end.
fn Table.reach(self, first: Int) -> (Int, Int) {
  (max(first - @max_removed, 0), min(first + 64 + @max_added, @ours.size))
}

// Returns the rows in a strip's reach, and replaces the carries into them by those out of them.
fn Table.strip(edit self, first: Int, edit carries: [Bool]) -> List<u64> {
  (top, bottom) = @reach(first)
  own = @theirs[first..].first_items(64)
  for column, word in own { @columns[word] |= u64(1) << column }

  var rows = List.filled(bottom - top, u64(0)), row = u64.max_value()
  for at, word in @ours[top..bottom] {
    paired = row & @columns[word]
    sum = row +% paired +% u64(Int(carries[at]))
    carries[at] = ((paired | (row & ~sum)) >> 63) == 1
    row = sum | (row ^ paired)
    rows[at] = row
  }

  for word in own { @columns[word] = 0 }
  rows
}
