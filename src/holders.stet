// Finds which documents have each sentence. A sentence is looked up by all its words, and not by a
// hash, so that nobody can write one that passes for another.
import cores
import ./catalog { Document, Id }
import ./sentences
import ./store { Store, index_holds }

// Only this many texts are in memory at once.
const texts_at_once = 128

// For each sentence, the documents that have it, each once.
pub type Holders = Map<Text, List<Id>>

pub spec fn lists(found: Holders, sentence: Str, id: Id) -> Bool {
  found.get(sentence) is some(ids) and ids.has(id)
}

// `texts` has each document's text, by id.
pub spec fn has_sentence(texts: [Text], id: Id, sentence: Str) -> Bool {
  id < texts.size and sentences.of(texts[id]) returns _ and sentences.of(texts[id]).has(sentence)
}

spec fn all_have_holders(found: Holders) -> Bool {
  every _, ids in found { not ids.is_empty() }
}

pub spec fn are_among(found: Holders, texts: [Text], ids: [Id]) -> Bool {
  all_have_holders(found) and every sentence: Text {
    every id: Id {
      lists(found, sentence, id) == (ids.has(id) and has_sentence(texts, id, sentence))
    }
  }
}

// Returns the holders among `ids`, in that order.
pub fn among(index: Store, ids: [Id]) -> Holders {
  claim every texts: List<Text> {
    if succeeds and index_holds(texts) { are_among(result, texts, ids) }
  }

  var found: Holders = Map()
  spec var done = 0
  for chunk in ids.chunks(texts_at_once) {
    invariant _rest.remaining() == ids[done..].chunks(texts_at_once).remaining()
    invariant every texts: List<Text> {
      if index_holds(texts) { are_among(found, texts, ids[..done]) }
    }

    for at, own in read_sentences(index, chunk) {
      invariant every texts: List<Text> {
        if index_holds(texts) { are_among(found, texts, ids[..done + at]) }
      }

      add_document(edit found, chunk[at], own)
    }

    spec done += chunk.size
  }

  found
}

fn add_document(edit found: Holders, id: Id, own: [Text]) {
  claim if all_have_holders(old found) { all_have_holders(found) }
  claim every sentence: Text {
    every other: Id {
      lists(found, sentence, other)
        == (lists(old found, sentence, other) or (other == id and own.has(sentence)))
    }
  }

  for sentence in own {
    edit ids = found.get_or_insert(sentence, [])
    if ids.last() != id { ids.push(id) }
  }
}

spec fn are_struck_out<T: Equal + Copy>(
  before: Map<Text, T>,
  after: Map<Text, T>,
  documents: [Document],
  texts: [Text],
  reviewed: [Id],
  vouches_for: pure fn(Document, T) -> Bool,
) -> Bool {
  (every sentence, value in after { before.get(sentence) == value })
    and every sentence, value in before {
      after.has(sentence) == not any id in reviewed {
        has_sentence(texts, id, sentence)
          and documents.get(id) is some(document)
          and vouches_for(document, value)
      }
    }
}

// Takes out each sentence that one of the `reviewed` documents has, if that document `vouches_for`
// the sentence's value.
pub fn strike_out<T: Equal + Copy>(
  edit found: Map<Text, T>,
  index: Store,
  reviewed: [Id],
  vouches_for: pure fn(Document, T) -> Bool,
) {
  spec documents = index.catalog.documents
  claim every texts: List<Text> {
    if succeeds and index_holds(texts) {
      are_struck_out(old found, found, documents, texts, reviewed, vouches_for)
    }
  }

  if found.is_empty() { return }
  spec var done = 0
  for chunk in reviewed.chunks(texts_at_once) {
    invariant 0 <= done <= reviewed.size
    invariant _rest.remaining() == reviewed[done..].chunks(texts_at_once).remaining()
    invariant every texts: List<Text> {
      if index_holds(texts) {
        are_struck_out(old found, found, documents, texts, reviewed[..done], vouches_for)
      }
    }

    for at, own in read_sentences(index, chunk) {
      invariant every texts: List<Text> {
        if index_holds(texts) {
          are_struck_out(old found, found, documents, texts, reviewed[..done + at], vouches_for)
        }
      }

      strike_document(edit found, index.catalog.documents[chunk[at]], own, vouches_for)
    }

    spec done += chunk.size
  }
}

fn strike_document<T: Equal + Copy>(
  edit found: Map<Text, T>,
  document: Document,
  own: [Text],
  vouches_for: pure fn(Document, T) -> Bool,
) {
  claim every sentence, value in found { (old found).get(sentence) == value }
  claim every sentence, value in old found {
    found.has(sentence) == not (own.has(sentence) and vouches_for(document, value))
  }

  for sentence in own {
    if found.get(sentence) is some(value) and vouches_for(document, value) {
      _ = found.swap_remove(sentence)
    }
  }
}

fn read_sentences(index: Store, ids: [Id]) -> List<List<Text>> {
  claim if succeeds { result.size == ids.size }
  claim every texts: List<Text> {
    every at, id in ids {
      if succeeds and index_holds(texts) {
        id < texts.size
          and sentences.of(texts[id]) returns _
          and result[at] == sentences.of(texts[id])
      }
    }
  }

  cores.map(ids, id => sentences.of(index.text(id)))
}
