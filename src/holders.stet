// Finds which documents have each sentence. A sentence is looked up by all its words, and not by a
// hash, so that nobody can write one that passes for another.
import cores
import ./catalog { Id }
import ./sentences
import ./store { Store, index_holds }

// Only this many texts are in memory at once.
pub const texts_at_once = 128

// For each sentence, the documents that have it, each once.
pub type Holders = Map<Text, List<Id>>

pub spec fn lists(found: Holders, sentence: Str, id: Id) -> Bool {
  found.get(sentence) is some(ids) and ids.has(id)
}

// `texts` has each document's text, by id.
pub spec fn has_sentence(texts: [Text], id: Id, sentence: Str) -> Bool {
  id < texts.size and sentences.of(texts[id]) returns _ and sentences.of(texts[id]).has(sentence)
}

spec fn all_have_holders(found: Holders) -> Bool {
  every _, ids in found { not ids.is_empty() }
}

pub spec fn are_among(found: Holders, texts: [Text], ids: [Id]) -> Bool {
  all_have_holders(found) and every sentence: Text {
    every id: Id {
      lists(found, sentence, id) == (ids.has(id) and has_sentence(texts, id, sentence))
    }
  }
}

// Returns the holders among `ids`, in that order.
pub fn among(index: Store, ids: [Id]) -> Holders {
  claim every texts: List<Text> {
    if succeeds and index_holds(texts) { are_among(result, texts, ids) }
  }

  var found: Holders = Map()
  spec var done = 0
  for chunk in ids.chunks(texts_at_once) {
    invariant _rest.remaining() == ids[done..].chunks(texts_at_once).remaining()
    invariant every texts: List<Text> {
      if index_holds(texts) { are_among(found, texts, ids[..done]) }
    }

    for at, own in read_sentences(index, chunk) {
      invariant every texts: List<Text> {
        if index_holds(texts) { are_among(found, texts, ids[..done + at]) }
      }

      add_document(edit found, chunk[at], own)
    }

    spec done += chunk.size
  }

  found
}

fn add_document(edit found: Holders, id: Id, own: [Text]) {
  claim if all_have_holders(old found) { all_have_holders(found) }
  claim every sentence: Text {
    every other: Id {
      lists(found, sentence, other)
        == (lists(old found, sentence, other) or (other == id and own.has(sentence)))
    }
  }

  for sentence in own {
    edit ids = found.get_or_insert(sentence, [])
    if ids.last() != id { ids.push(id) }
  }
}

spec fn are_struck_out(before: Holders, after: Holders, texts: [Text], ids: [Id]) -> Bool {
  (every sentence, holders in after { before.get(sentence) == holders })
    and every sentence, _ in before {
      after.has(sentence) == not any id in ids { has_sentence(texts, id, sentence) }
    }
}

// Takes out each sentence that one of these documents has.
pub fn strike_out(edit found: Holders, index: Store, ids: [Id]) {
  claim every texts: List<Text> {
    if succeeds and index_holds(texts) { are_struck_out(old found, found, texts, ids) }
  }

  if found.is_empty() { return }
  spec var done = 0
  for chunk in ids.chunks(texts_at_once) {
    invariant _rest.remaining() == ids[done..].chunks(texts_at_once).remaining()
    invariant every texts: List<Text> {
      if index_holds(texts) { are_struck_out(old found, found, texts, ids[..done]) }
    }

    for at, own in read_sentences(index, chunk) {
      invariant every texts: List<Text> {
        if index_holds(texts) { are_struck_out(old found, found, texts, ids[..done + at]) }
      }

      strike_document(edit found, own)
    }

    spec done += chunk.size
  }
}

fn strike_document(edit found: Holders, own: [Text]) {
  claim every sentence, ids in found { (old found).get(sentence) == ids }
  claim every sentence, _ in old found { found.has(sentence) == not own.has(sentence) }

  for sentence in own { _ = found.swap_remove(sentence) }
}

// Returns each of these documents' sentences.
pub fn read_sentences(index: Store, ids: [Id]) -> List<List<Text>> {
  claim if succeeds { result.size == ids.size }
  claim every texts: List<Text> {
    every at, id in ids {
      if succeeds and index_holds(texts) {
        id < texts.size
          and sentences.of(texts[id]) returns _
          and result[at] == sentences.of(texts[id])
      }
    }
  }

  cores.map(ids, id => sentences.of(index.text(id)))
}
