import ./catalog { Document, Place, Status }
import ./segment { Extent }

// Chooses for document 3, among documents that each have a status and a percentage. 101 stands for
// an identical text.
fn chosen(others: [(Status, Int)]) -> (Int?, Int?) {
  extent = Extent { at: 0, size: 0, checksum: 0 }
  documents = others.map(((status, _)) => Document {
    name: "",
    place: if status == :withdrawn { none } else { Place { segment: 1, extent } },
    is_reviewed: status != :unreviewed,
  })

  var contents = Catalog.empty()
  contents.add_batch("batch", [0; 32], documents, 1, extent)

  candidates = List.filled_by(others.size, id => Candidate {
    id,
    similarity: Similarity { shared: min(others[id].1, 100), total: 100 },
    is_identical: others[id].1 == 101,
  })

  choice = choose(contents, 3, candidates, 0.7)
  expect choose(contents, 3, candidates.reversed(), 0.7) == choice
  (choice.reviewed.map(best => Int(best.id)), choice.unreviewed.map(best => Int(best.id)))
}

expect chosen([]) == (none, none)
expect chosen([(:reviewed, 69), (:withdrawn, 101)]) == (none, none)
expect chosen([(:reviewed, 70), (:reviewed, 90), (:reviewed, 90)]) == (1, none)
expect chosen([(:reviewed, 100), (:reviewed, 101)]) == (1, none)
expect chosen([(:reviewed, 80), (:unreviewed, 80)]) == (0, none)
expect chosen([(:reviewed, 80), (:unreviewed, 81)]) == (0, 1)
expect chosen([(:reviewed, 100), (:reviewed, 101), (:reviewed, 101)]) == (1, none)
expect chosen([(:unreviewed, 80), (:unreviewed, 90), (:unreviewed, 90)]) == (none, 1)
expect chosen([(:reviewed, 100), (:unreviewed, 101)]) == (0, 1)
expect chosen([(:unreviewed, 101), (:reviewed, 101)]) == (1, none)

test "a later document counts only once it's reviewed, and the document itself never does" {
  earlier: List<(Status, Int)> = [(:reviewed, 0), (:reviewed, 0), (:reviewed, 0), (:reviewed, 101)]
  expect chosen(earlier + [(:unreviewed, 90)]) == (none, none)
  expect chosen(earlier + [(:reviewed, 90)]) == (4, none)
}
