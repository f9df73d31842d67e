// Finds the reviews that may have leaned on a sentence of an undone document.
import cores
import ./catalog { Id }
import ./holders { Holders }
import ./sentences
import ./store { Store }

// Returns, by id, how many different doubtful sentences each reviewed document has, now that the
// reviews of these documents have been `undone`.
pub fn count(index: Store, undone: [Id]) -> List<Size> {
  documents = index.catalog.documents
  no_doubts = List<Size>.filled(documents.size, 0)
  first = undone.min_by(id => documents[id].review_number) else return no_doubts
  is_later = documents.map(
    document => document.status() == :reviewed and documents[first].is_marked_before(document)
  )
  if not is_later.has(true) { return no_doubts }

  doubtful = find_doubtful(index, undone)
  cores.map(List<Id>.filled_by(documents.size, id => id), id => if is_later[id] {
    count_in(index.text(id), doubtful)
  } else {
    0
  })
}

fn find_doubtful(index: Store, undone: [Id]) -> Holders {
  documents = index.catalog.documents
  last = undone.max_by(id => documents[id].review_number) else return Map()
  no_later =
    index.catalog.reviewed().filter(id => not documents[last].is_marked_before(documents[id]))

  // With the earliest mark first, a sentence that stays is settled by its first holder.
  var doubtful = holders.among(index, undone.sorted_by(id => documents[id].review_number))
  holders.strike_out(
    edit doubtful,
    index,
    no_later,
    (reader, ids) => not ids.any(id => documents[id].is_marked_before(documents[reader])),
  )

  doubtful
}

fn count_in(text: Str, doubtful: Holders) -> Size {
  Set.of(sentences.of(text).filter(sentence => doubtful.has(sentence))).size
}
