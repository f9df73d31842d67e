// Finds which documents have each sentence. A sentence is looked up by all its words, and not by a
// hash, so that nobody can write one that passes for another.
import cores
import ./catalog { Id }
import ./sentences
import ./store { Store }

// Only this many texts are in memory at once.
const texts_at_once = 128

// For each sentence, the documents that have it, each once.
pub type Holders = Map<Text, List<Id>>

// Returns the holders among `ids`, in that order.
pub fn among(index: Store, ids: [Id]) -> Holders {
  var found: Holders = Map()
  for chunk in ids.chunks(texts_at_once) {
    for at, own in read_sentences(index, chunk) { add_document(edit found, chunk[at], own) }
  }

  found
}

fn add_document(edit found: Holders, id: Id, own: [Text]) {
  for sentence in own {
    edit ids = found.get_or_insert(sentence, [])
    if ids.last() != id { ids.push(id) }
  }
}

// Takes out each sentence that one of the `reviewed` documents has, if that document `vouches_for`
// the sentence's holders.
pub fn strike_out(
  edit found: Holders,
  index: Store,
  reviewed: [Id],
  vouches_for: fn(Id, [Id]) -> Bool,
) {
  if found.is_empty() { return }
  for chunk in reviewed.chunks(texts_at_once) {
    for at, own in read_sentences(index, chunk) {
      for sentence in own {
        if found.get(sentence) is some(ids) and vouches_for(chunk[at], ids) {
          _ = found.swap_remove(sentence)
        }
      }
    }
  }
}

fn read_sentences(index: Store, ids: [Id]) -> List<List<Text>> {
  cores.map(ids, id => sentences.of(index.text(id)))
}
