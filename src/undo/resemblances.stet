// Finds the reviews that resemble an undone document. Every pair is compared, so none can be
// missed.
import cores
import ../catalog { Catalog, Id }
import ../choice { Candidate }
import ../marks
import ../similarity { Threshold }
import ../store { Store, index_holds }
import ../words { Words }
import ./overlaps { Group, Member }

// Only this many undone documents are in memory at once, or fewer if they'd have more bytes than
// this.
const texts_at_once = 1024
const bytes_at_once = 100_000_000

// If the order of two marks is unknown, either review may have leaned on the other.
const possibly_later: List<marks.Order> = [:later, :unknown]

// It meets the threshold, and was marked before the document, unless both marks have no number.
spec fn may_underlie(
  undone: Candidate,
  contents: Catalog,
  document: Id,
  threshold: Threshold,
) -> Bool {
  contents.documents.get(undone.id) is some(earlier)
    and contents.documents.get(document) is some(later)
    and (earlier.review_number < later.review_number
      or (earlier.review_number == 0 and later.review_number == 0))
    and undone.similarity.shared * 10_000 >= threshold.units * undone.similarity.total
}

// Document `id` is still reviewed, and its review may rest on `other`, which it resembles.
pub spec fn may_have_leaned(
  contents: Catalog,
  texts: [Text],
  threshold: Threshold,
  id: Id,
  other: Candidate,
) -> Bool {
  contents.documents.get(id)?.status() == :reviewed
    and may_underlie(other, contents, id, threshold)
    and id < texts.size
    and other.id < texts.size
    and Words.of(texts[id]) returns _
    and Words.of(texts[other.id]) returns _
    and other.is_exact(Words.of(texts[id]), Words.of(texts[other.id]))
}

// It's the closest of the `undone` documents that `id` may have leaned on, or none if there's none.
pub spec fn is_closest(
  found: Candidate?,
  contents: Catalog,
  texts: [Text],
  threshold: Threshold,
  id: Id,
  undone: [Id],
) -> Bool {
  (if found is some(chosen) {
    undone.has(chosen.id) and may_have_leaned(contents, texts, threshold, id, chosen)
  })
    and every other: Candidate {
      if undone.has(other.id) and may_have_leaned(contents, texts, threshold, id, other) {
        found is some(best) and choice.wins_over(best, other)
      }
    }
}

// Returns, by id, the closest of the `undone` documents that each review may have leaned on.
pub fn closest(index: Store, undone: [Id], threshold: Threshold) -> List<Candidate?> {
  claim if succeeds { result.size == index.catalog.documents.size }
  claim every texts: List<Text> {
    if succeeds and index_holds(texts) {
      every id, found in result {
        is_closest(found, index.catalog, texts, threshold, id, undone)
      }
    }
  }

  group_size = choose_group_size(index.catalog, undone)
  var best = List<Candidate?>.filled(index.catalog.documents.size, none)
  spec var done = 0
  for chunk in undone.chunks(group_size) {
    invariant 0 <= done <= undone.size, best.size == index.catalog.documents.size
    invariant _rest.remaining() == undone[done..].chunks(group_size).remaining()
    invariant every texts: List<Text> {
      if index_holds(texts) {
        every id, held in best {
          is_closest(held, index.catalog, texts, threshold, id, undone[..done])
        }
      }
    }

    found = closest_in_group(index, chunk, threshold)
    best = List.filled_by(best.size, id => closer(best[id], found[id]))
    spec done += chunk.size
  }

  best
}

fn choose_group_size(contents: Catalog, undone: [Id]) -> Int {
  total =
    undone.sum(id => contents.documents[id].place?.extent.size else panic("none is withdrawn"))
  (bytes_at_once * undone.size / max(total, 1)).clamp(1, texts_at_once)
}

fn closer(held: Candidate?, found: Candidate?) -> Candidate? {
  claim result == held or result == found
  claim every third: Candidate {
    if (held is some(a) and choice.wins_over(a, third))
        or (found is some(b) and choice.wins_over(b, third)) {
      result is some(best) and choice.wins_over(best, third)
    }
  }

  if found is some(other) { choice.better(held, other) } else { held }
}

fn closest_in_group(index: Store, undone: [Id], threshold: Threshold) -> List<Candidate?> {
  claim if succeeds { result.size == index.catalog.documents.size }
  claim every texts: List<Text> {
    if succeeds and index_holds(texts) {
      every id, found in result {
        is_closest(found, index.catalog, texts, threshold, id, undone)
      }
    }
  }

  documents = index.catalog.documents
  nothing = List<Candidate?>.filled(documents.size, none)
  first = marks.earliest(documents, undone) else return nothing
  is_later = marks.reviews_that_are(possibly_later, first, documents)
  if not is_later.has(true) { return nothing }

  members = read_members(index, undone)
  group = Group.of(members)
  cores.map(List<Id>.filled_by(documents.size, id => id), id => if is_later[id] {
    closest_member(index, id, group, threshold)
  } else {
    none
  })
}

spec fn are_members(members: [Member], texts: [Text], ids: [Id]) -> Bool {
  members.size == ids.size and every at, id in ids {
    id < texts.size
      and Words.of(texts[id]) returns _
      and members[at].id == id
      and identical(members[at].words, Words.of(texts[id]))
  }
}

fn read_members(index: Store, ids: [Id]) -> List<Member> {
  claim every texts: List<Text> {
    if succeeds and index_holds(texts) { are_members(result, texts, ids) }
  }

  cores.map(ids, id => Member { id, words: Words.of(index.text(id)) })
}

fn closest_member(index: Store, id: Id, group: Group, threshold: Threshold) -> Candidate? {
  require index.catalog.status(id) == :reviewed
  claim every texts: List<Text> {
    every ids: List<Id> {
      if succeeds and index_holds(texts) and are_members(group.members, texts, ids) {
        is_closest(result, index.catalog, texts, threshold, id, ids)
      }
    }
  }

  candidates = group.compare(Words.of(index.text(id)))
  choose_undone(index.catalog, id, candidates, threshold)
}

// Returns the closest of the `undone` candidates that a document's review may have leaned on.
fn choose_undone(
  contents: Catalog,
  document: Id,
  undone: [Candidate],
  threshold: Threshold,
) -> Candidate? {
  claim if result is some(chosen) {
    undone.has(chosen) and may_underlie(chosen, contents, document, threshold)
  }

  claim every other in undone {
    if may_underlie(other, contents, document, threshold) {
      result is some(chosen) and choice.wins_over(chosen, other)
    }
  }

  mark = contents.documents[document].review_number
  var best: Candidate? = none
  for candidate in undone {
    if not candidate.similarity.meets(threshold) { continue }
    order = marks.order(mark, contents.documents[candidate.id].review_number)
    if possibly_later.has(order) { best = choice.better(best, candidate) }
  }

  best
}
