// The order in which documents were marked as reviewed.
import ./catalog { Document, Id }

// A document's `review_number`.
pub type Mark = Size

// Older indexes didn't number their marks. Such a mark is earlier than any that has a number.
const unnumbered: Mark = 0

pub type Order =
  | earlier
  | together  // One command made both.
  | later
  | unknown  // Neither has a number.

// Returns when `mark` was made, compared with `other`.
pub fn order(mark: Mark, other: Mark) -> Order {
  if mark == unnumbered and other == unnumbered { return :unknown }
  if mark < other { :earlier } else if mark > other { :later } else { :together }
}

// Returns a mark that's later than any of these documents'.
pub fn next(documents: [Document]) -> Mark {
  (documents.map(document => document.review_number).max() else unnumbered) + 1
}

pub fn earliest(documents: [Document], ids: [Id]) -> Mark? {
  first = try ids.min_by(id => documents[id].review_number)
  documents[first].review_number
}

pub fn latest(documents: [Document], ids: [Id]) -> Mark? {
  last = try ids.max_by(id => documents[id].review_number)
  documents[last].review_number
}

// Returns, by id, whether each document is still reviewed, and has a mark that's in one of these
// `orders` when it's compared with `other`.
pub fn reviews_that_are(orders: [Order], other: Mark, documents: [Document]) -> List<Bool> {
  documents.map(
    document => document.status() == :reviewed and orders.has(order(document.review_number, other))
  )
}
