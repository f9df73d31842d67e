// A family of similar documents, and the profiles by which they're compared.
import parallel
import ./catalog { Id }
import ./profiles { Dictionary, Profile }
import ./store { Store, index_holds }
import ./words { Words }

// Only this many of a family's texts are in memory at once.
const texts_at_once = 64

// A bucket lists the documents that have one key. A target is a document that's being searched for,
// and its candidates are the documents in its buckets.
pub data Target { id: Id, buckets: List<Size> }

// Documents that are connected by their buckets. No candidate is outside its target's family, so
// each family has a dictionary of its own, which is dropped once it has been compared.
pub data Family { members: List<Id> = [], targets: List<Target> = [] }

pub spec fn are_copies(texts: [Text], a: Id, b: Id) -> Bool {
  a < texts.size and b < texts.size and words.are_same(texts[a], texts[b])
}

// Only the targets' sequences are kept, so the dictionary grows with the batch and not the index.
pub fn profile_members(index: Store, family: Family) -> List<Profile> {
  claim if succeeds { result.size == family.members.size }

  // A target and its copies get the same profile.
  claim every all: List<Text> {
    every i, ours in family.members {
      every j, theirs in family.members {
        if succeeds
            and index_holds(all)
            and family.targets.any(target => target.id == ours)
            and are_copies(all, ours, theirs) {
          result[i].is_whole() and result[i] == result[j]
        }
      }
    }
  }

  var dictionary = Dictionary.new(), members = List<Profile>()
  spec var done = 0
  for chunk in family.targets.chunks(texts_at_once) {
    invariant 0 <= done <= family.targets.size
    invariant _rest.remaining() == family.targets[done..].chunks(texts_at_once).remaining()
    invariant every all: List<Text> {
      every target in family.targets[..done] {
        if index_holds(all) {
          target.id < all.size
            and every sequence in Words.of(all[target.id]).sequences() { dictionary.has(sequence) }
        }
      }
    }

    texts = read_texts(index, chunk.map(target => target.id))
    add_texts(edit dictionary, texts)
    spec done += chunk.size
  }

  for chunk in family.members.chunks(texts_at_once) {
    invariant members.size <= family.members.size
    invariant _rest.remaining() == family.members[members.size..].chunks(texts_at_once).remaining()
    invariant every all: List<Text> {
      every target in family.targets {
        if index_holds(all) {
          target.id < all.size
            and every sequence in Words.of(all[target.id]).sequences() { dictionary.has(sequence) }
        }
      }
    }

    invariant every all: List<Text> {
      every at, profile in members {
        id = family.members[at]
        if index_holds(all) {
          id < all.size
            and profile_of(dictionary, all[id]) returns _
            and profile == profile_of(dictionary, all[id])
            and if family.targets.any(target => target.id == id) { profile.is_whole() }
        }
      }
    }

    texts = read_texts(index, chunk)
    members.append(parallel.map(texts, text => profile_of(dictionary, text)))
  }

  prove every a: Text {
    every b: Text {
      if words.are_same(a, b)
          and profile_of(dictionary, a) returns ours
          and profile_of(dictionary, b) returns theirs {
        ours == theirs
      }
    }
  } by {
    words.white_space_is_ignored(a, b)
  }

  members
}

fn profile_of(dictionary: Dictionary, text: Str) -> Profile {
  claim if every sequence in Words.of(text).sequences() { dictionary.has(sequence) } {
    result.is_whole()
  }

  dictionary.profile(Words.of(text).sequences())
}

fn add_texts(edit dictionary: Dictionary, texts: [Text]) {
  claim every text in texts {
    every sequence in Words.of(text).sequences() { dictionary.has(sequence) }
  }

  claim every sequence: Text {
    if (old dictionary).has(sequence) { dictionary.has(sequence) }
  }

  for split in parallel.map(texts, text => Words.of(text)) { dictionary.add(split.sequences()) }
}

fn read_texts(index: Store, ids: [Id]) -> List<Text> {
  claim if succeeds { result.size == ids.size }
  claim every all: List<Text> {
    if succeeds and index_holds(all) {
      every at, id in ids { all.get(id) == result[at] }
    }
  }

  ids.map(id => index.text(id))
}
