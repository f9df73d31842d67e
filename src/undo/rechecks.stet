// The undo's list, of the reviews that may have leaned on an undone one. A review that was made
// from a report leans on a document that it resembles, and one that was made from the reading list
// leans on any that shares a sentence with it.
import ../catalog { Catalog, Document, Id }
import ../choice { Candidate }
import ../findings { Resemblance }
import ../similarity { Threshold }
import ../store { Store, index_holds }
import ./doubts
import ./resemblances

// A document that's still reviewed, and why its review may have leaned on an undone one.
pub data Recheck { name: Text, reason: Reason }
pub type Reason = resembles(Resemblance) | shares(sentences: Size)

spec fn Recheck.describes(self, documents: [Document], id: Id, chosen: Candidate) -> Bool {
  documents.get(id)?.name == @name
    and documents.get(chosen.id) is some(earlier)
    and @reason is :resembles(undone)
    and undone.describes(earlier.name, chosen)
}

// Returns what to check again, now that the reviews of these documents have been `undone`.
pub fn find(index: Store, undone: [Id], threshold: Threshold) -> List<Recheck> {
  // Each resemblance is exact, and is of a reviewed document to the closest undone one that was
  // marked earlier and is close enough.
  claim every texts: List<Text> {
    if succeeds and index_holds(texts) {
      every found in result {
        found.reason is :shares(_) or any id, _ in index.catalog.documents {
          any chosen: Candidate {
            found.describes(index.catalog.documents, id, chosen)
              and resemblances.is_closest(chosen, index.catalog, texts, threshold, id, undone)
          }
        }
      }
    }
  }

  // No resemblance is missed, however low the threshold is.
  claim every texts: List<Text> {
    every id, document in index.catalog.documents {
      every other: Candidate {
        if succeeds
            and index_holds(texts)
            and undone.has(other.id)
            and resemblances.may_have_leaned(index.catalog, texts, threshold, id, other) {
          any found in result {
            found.name == document.name and found.reason is :resembles(_)
          }
        }
      }
    }
  }

  // Every reviewed document that has a doubtful sentence is named.
  claim every texts: List<Text> {
    every id, document in index.catalog.documents {
      if succeeds
          and index_holds(texts)
          and doubts.is_in_doubt(index.catalog.documents, texts, undone, id) {
        any found in result { found.name == document.name }
      }
    }
  }

  closest = resemblances.closest(index, undone, threshold)
  list_rechecks(index.catalog, closest, doubts.count(index, undone))
}

// By id, `closest` has what each document resembles, and `counts` its number of doubtful sentences.
fn list_rechecks(contents: Catalog, closest: [Candidate?], counts: [Size]) -> List<Recheck> {
  spec documents = contents.documents
  claim every found in result {
    found.reason is :shares(_) or any id, _ in documents {
      id < closest.size and closest[id] is some(chosen) and found.describes(documents, id, chosen)
    }
  }

  claim every id, chosen in closest {
    if chosen is not none and documents.get(id)?.status() == :reviewed {
      any found in result {
        found.name == documents[id].name and found.reason is :resembles(_)
      }
    }
  }

  claim every id, count in counts {
    if count > 0 and documents.get(id)?.status() == :reviewed {
      any found in result { found.name == documents[id].name }
    }
  }

  var rechecks = List<Recheck>()
  for id, document in contents.documents {
    if document.status() != :reviewed { continue }
    if closest[id] is some(chosen) {
      undone =
        Resemblance.of(contents.documents[chosen.id].name, chosen.similarity, chosen.is_identical)
      rechecks.push(Recheck { name: document.name, reason: :resembles(undone) })
    } else if counts[id] > 0 {
      rechecks.push(Recheck { name: document.name, reason: :shares(counts[id]) })
    }
  }

  rechecks
}
