import system { FakeDisk }
import ./catalog { Status }
import ./similarity { Similarity }
import ./minhash

with Fs, Disk, FileInfo, FileControl = FakeDisk.new()

// A copy of one of three templates, with up to three of its words changed.
data Draft { template: Few, edits: Edits, status: Status, starts_batch: Bool }
type Few = Int where 0 <= it < 3
type Edits = List<Position> where it.size <= 3
type Position = Int where 0 <= it < 200
type Drafts = List<Draft> where it.size <= 10

fn Draft.text(self) -> Text {
  List.filled_by(200, at => if @edits.has(at) { "edit" } else { "t{@template}w{at}" }).join(" ")
}

fn stored(drafts: [Draft]) -> Store {
  store.create("index")
  var index = Store.open_to_change("index"), batch = 0
  for id, draft in drafts {
    Fs.files["batch{batch}/{id}"] = draft.text().into_bytes()
    if id + 1 == drafts.size or drafts[id + 1].starts_batch {
      expect index.import_batch("batch{batch}", "batch{batch}")
      batch += 1
    }
  }

  for id, draft in drafts {
    if draft.status != :unreviewed { index.set_reviewed([id], true) }
    if draft.status == :withdrawn { index.withdraw([id]) }
  }

  index
}

// The model compares every pair, and has no signatures. At 0.8, the chance that the index misses a
// pair is 1 in 20 million.
fn model_similarity(ours: Draft, theirs: Draft) -> Similarity {
  sequences = [ours, theirs].map(draft => {
    words = draft.text().words().map(word => copy word)
    Set.of(List.filled_by(196, at => words[at..at + 5].join(" ")))
  })

  Similarity {
    shared: sequences[0].intersection(sequences[1]).size,
    total: sequences[0].union(sequences[1]).size,
  }
}

fn model_best(drafts: [Draft], id: Id, status: Status) -> Candidate? {
  var best: Candidate? = none
  for other, draft in drafts {
    if other == id or draft.status != status or (status == :unreviewed and other > id) { continue }
    counts = model_similarity(drafts[id], draft)
    candidate = Candidate {
      id: other,
      similarity: counts,
      is_identical: draft.text() == drafts[id].text(),
    }

    if counts.shared * 5 >= counts.total * 4 and score(candidate) > score(best) { best = candidate }
  }

  best
}

fn score(candidate: Candidate?) -> F64 {
  found = candidate else return 0.0
  if found.is_identical { 2.0 } else { F64(found.similarity.shared) / F64(found.similarity.total) }
}

test "the index finds what comparing every pair does" (
  drafts: Drafts,
  skipped: Few,
  compacts: Bool,
) {
  ids = List<Id>
    .filled_by(drafts.size, id => id)
    .filter(id => id >= skipped and drafts[id].status != :withdrawn)
  var index = stored(drafts)
  if compacts { index.compact() }
  choices = closest(index, ids, 0.8)
  expect choices.size == ids.size
  for id in ids {
    reviewed = model_best(drafts, id, :reviewed)
    unreviewed = model_best(drafts, id, :unreviewed)
    expect choices[id] == Choice {
      reviewed,
      unreviewed: if score(unreviewed) > score(reviewed) { unreviewed } else { none },
    }
  }
}

// This crosses every limit on how many are handled at once: texts, files and a block's postings.
test "each of many similar texts finds its own copy" {
  set_time_limit(120s)
  count = 130
  template = List.filled_by(30, at => "w{at}").join(" ")
  store.create("index")
  var index = Store.open_to_change("index")
  for batch in 0..2 {
    for at in 0..count {
      Fs.files["batch{batch}/{at.zero_pad(3)}"] = "{template} {at}".into_bytes()
    }

    expect index.import_batch("batch{batch}", "batch{batch}")
  }

  if each(false, true) { index.compact() }
  choices = closest(index, List<Id>.filled_by(count, at => count + at), 1)
  for at in 0..count {
    expect choices[count + at].unreviewed
      == Candidate { id: at, similarity: Similarity { shared: 27, total: 27 }, is_identical: true }
  }
}

// One key is enough to find a copy, so a search would seldom notice that others were lost.
test "each remaining document is filed under all of its keys, and no others" (
  drafts: Drafts,
  compacts: Bool,
) {
  var index = stored(drafts)
  if compacts { index.compact() }
  own_keys = drafts.map(draft => minhash.text_keys(draft.text()))
  keys = Set.of(own_keys.flat_map(own => copy own)).keys().sorted()
  remaining =
    List<Id>.filled_by(drafts.size, id => id).filter(id => drafts[id].status != :withdrawn)
  expect index.documents_by_key(keys)
    == keys.map(key => remaining.filter(id => own_keys[id].has(key)))
}
