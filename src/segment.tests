import system { FakeDisk }

with Fs, Disk, FileInfo, FileControl = FakeDisk.new()

fn here() -> io.Folder { io.Folder.open_to_edit(".") }

fn joined(directory: Extent, keys: [Int]) -> List<(Int, Int)> {
  var buckets = List.filled(keys.size, List<Size>()), pairs = List<(Int, Int)>()
  join(io.open("segment"), directory, keys, edit buckets)
  for at, bucket in buckets {
    for document in bucket { pairs.push((keys[at], document)) }
  }

  pairs.sorted()
}

// With `copies`, one key's postings can fill several blocks.
test "a join finds just the postings of its keys" (runs: List<(u8, u8)>, wanted: Set<u8>) {
  var postings = List<Posting>()
  for (key, copies) in runs {
    for _ in 0..Int(copies) * 3 {
      postings.push(Posting { key: key % 16, document: postings.size })
    }
  }

  keys = Set.of(wanted.map(key => Int(key % 18))).keys().sorted()
  expected = postings
    .filter(posting => keys.has(posting.key))
    .map(posting => (posting.key, Int(posting.document)))
  expect joined(seal(here(), "segment", _ => postings), keys) == expected.sorted()
}

test "a key is found at either edge of a block, and alone in the last one" {
  directory = seal(here(), "segment", _ => List.filled_by(1025, at => Posting {
    key: 1024 - at,
    document: at,
  }))

  for key in [0, 511, 512, 1023, 1024] { expect joined(directory, [key]) == [(key, 1024 - key)] }
  expect joined(directory, [-1, 1025]) == []
}

test "texts read back" (texts: List<Text>) {
  var extents = List<Extent>()
  _ = seal(here(), "segment", add => {
    for text in texts { extents.push(add(text)) }
    []
  })

  file = io.open("segment")
  expect extents.map(extent => read_text(file, extent)) == texts
}

test "damage to any byte is noticed, and so is a cut" (position: u8, is_cut: Bool) {
  var extents = List<Extent>()
  directory = seal(here(), "segment", add => {
    extents.push(add("some words"))
    [Posting { key: 7, document: 0 }]
  })

  edit saved = Fs.files["segment"]
  at = Int(position) % saved.size
  if is_cut { saved.truncate(at) } else { saved[at] ^= 1 }

  if at < extents[0].size {
    expect read_text(io.open("segment"), extents[0]) fails Damaged { .. }
  } else {
    expect joined(directory, [7]) fails Damaged { .. }
  }
}

test "a check of the keys notices damage in every block" {
  directory =
    seal(here(), "segment", _ => List.filled_by(1025, at => Posting { key: at, document: at }))
  expect check_keys(io.open("segment"), directory) succeeds

  extent = read_record<Directory>(io.open("segment"), directory).blocks[each(0..3)].extent
  Fs.files["segment"][extent.at + extent.size - 1] ^= 1
  expect check_keys(io.open("segment"), directory) fails Damaged { .. }
}
