fn sample() -> Catalog {
  extent = Extent { at: 0, size: 1, checksum: 2 }
  var catalog = Catalog.empty()
  for (batch, files) in [("jan", ["a", "ab", "sub/c"]), ("january", ["a", "b", "c"])] {
    place = Place { segment: catalog.next_segment, extent }
    documents = files.map(file => Document { name: "{batch}/{file}", place })
    catalog.add_batch(batch, [0; 32], documents, place.segment, extent)
  }

  catalog
}

test "a name stands for a document, a folder or a batch, and not for what starts like it" {
  catalog = sample()
  expect catalog.named("jan") == [0, 1, 2]
  expect catalog.named("jan/a") == [0]
  expect catalog.named("jan/sub/") == [2]
  expect catalog.named("ja") == []
  expect catalog.named("") == []
}

test "reviewing a withdrawn document doesn't bring it back" {
  var catalog = sample()
  catalog.set_reviewed([0], true)
  catalog.withdraw([1])
  catalog.set_reviewed([1], true)
  expect catalog.documents[..3].map(document => document.status())
    == [:reviewed, :withdrawn, :unreviewed]
}

test "a mark keeps its number until it's undone and made again" {
  var catalog = sample()
  catalog.set_reviewed([0, 1], true)
  catalog.set_reviewed([1, 2], true)
  catalog.set_reviewed([0, 2], false)
  catalog.set_reviewed([0, 1], true)
  expect catalog.documents[..4].map(document => document.review_number) == [3, 1, 2, 0]
}

test "a catalog reads back" (catalog: Catalog) {
  expect Catalog.decode(catalog.encode(), "catalog") == catalog
}

test "damage to any byte is noticed, and so is a cut" {
  whole = sample().encode()
  for at in 0..whole.size {
    var flipped = copy whole
    flipped[at] ^= 1
    expect Catalog.decode(flipped, "catalog") fails Damaged { .. }
    expect Catalog.decode(whole[..at], "catalog") fails Damaged { .. }
  }
}
