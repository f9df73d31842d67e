// A segment is a file that's sealed once and never changed. In order, it holds:
// - the texts of its documents;
// - its postings, sorted by key, in blocks;
// - a directory of those blocks, so that a join reads only the blocks that it needs.
// Each part's checksum is kept by whatever points to it, and the catalog points to the first.
part proofs/segment

import bytes { Bytes }
import io
import xxh

const block_postings = 512

// A part of a segment's file.
pub data Extent { at: Size, size: Size, checksum: u64 }

// Says that a document's signature has this key.
pub data Posting { key: Int, document: Size }

data Block { keys: List<Int>, documents: List<Size> } where keys.size == documents.size
data BlockEntry { first_key: Int, last_key: Int, extent: Extent }
data Directory { blocks: List<BlockEntry> }

Block is Bytes { is_saved = true }
Directory is Bytes { is_saved = true }

pub data Damaged { file: Text }

pub Damaged is Shown {
  fn text(self) -> LogLine { "{@file} is damaged" }
}

spec fn has_part(contents: [u8], extent: Extent) -> Bool {
  extent.at + extent.size <= contents.size
}

spec fn has_record<T: Bytes<bytes.Anywhere>>(contents: [u8], extent: Extent, record: T) -> Bool {
  has_part(contents, extent) and bytes.spells(contents[extent.at..extent.at + extent.size], record)
}

spec fn Block.lists(self, key: Int, document: Int) -> Bool {
  (every j in 0..@keys.size {
    every i in 0..j { @keys[i] <= @keys[j] }
  }) and any at in 0..@keys.size { @keys[at] == key and @documents[at] == document }
}

spec fn BlockEntry.lists(self, contents: [u8], key: Int, document: Int) -> Bool {
  @first_key <= key <= @last_key and any block: Block {
    has_record(contents, @extent, block) and block.lists(key, document)
  }
}

// A file with these contents has the document under the key. Sealing makes this true of each
// posting, and a join finds each posting that it's true of.
pub spec fn lists(contents: [u8], directory: Extent, key: Int, document: Int) -> Bool {
  any found: Directory {
    has_record(contents, directory, found)
      and any entry in found.blocks { entry.lists(contents, key, document) }
  }
}

// What has been written of a segment so far.
type Written { size: Size = 0, contents: ProofOnly<List<u8>> = proof_only([]) }
  claim @size == @contents.size

// Writes a whole segment durably, and returns where its directory is. `fill` passes each text to
// the function that it's given, and then returns the postings in any order.
pub fn seal<E>(
  folder: io.Folder,
  name: Str,
  fill: fn(fn([u8]) -> Extent fails io.Error) -> List<Posting> fails E | io.Error,
) -> Extent {
  var written = Written {}, directory: Extent? = none
  folder.save_with(name, write => {
    postings = fill(text => append(text, edit written, write))
    directory = append_postings(postings, edit written, write)
  })

  directory else panic("a save that succeeds has run its closure")
}

// Writes the blocks and their directory, and returns where that is.
fn append_postings(
  take postings: List<Posting>,
  edit written: Written,
  write: fn([u8]) fails io.Error,
) -> Extent {
  claim if succeeds {
    every posting in old postings {
      lists(written.contents, result, posting.key, posting.document)
    }
  }

  postings.sort_by_int(posting => posting.key)
  var directory = Directory { blocks: [] }, done = 0
  while done < postings.size {
    invariant 0 <= done <= postings.size
      and all_listed(written.contents, directory.blocks, postings[..done])

    spec before = written.contents
    chunk = postings[done..min(done + block_postings, postings.size)]
    entry = append_block(chunk, edit written, write)

    // The new block leaves the earlier ones where they were.
    proof stay_listed(before, written.contents, directory.blocks, postings[..done])
    directory.blocks.push(entry)
    done += chunk.size
  }

  append(bytes.encode(directory), edit written, write)
}

fn append_block(
  chunk: [Posting],
  edit written: Written,
  write: fn([u8]) fails io.Error,
) -> BlockEntry {
  proved require every j in 0..chunk.size {
    every i in 0..j { chunk[i].key <= chunk[j].key }
  }

  claim (old written.contents).is_prefix_of(written.contents)
  claim if succeeds {
    every posting in chunk {
      result.lists(written.contents, posting.key, posting.document)
    }
  }

  block = Block {
    keys: chunk.map(posting => posting.key),
    documents: chunk.map(posting => posting.document),
  }

  extent = append(bytes.encode(block), edit written, write)

  BlockEntry { first_key: chunk[0].key, last_key: chunk[chunk.size - 1].key, extent }
}

fn append(part: [u8], edit written: Written, write: fn([u8]) fails io.Error) -> Extent {
  claim (old written.contents).is_prefix_of(written.contents)
  claim if succeeds {
    has_part(written.contents, result)
      and written.contents[result.at..result.at + result.size] == part
  }

  write(part)
  written.contents = proof_only(written.contents + part)
  written.size += part.size
  Extent { at: written.size - part.size, size: part.size, checksum: xxh.xxh64(part) }
}

pub fn read_text(file: io.File, extent: Extent) -> Text {
  read_part(file, extent).into_text() else fail Damaged { file: file.name }
}

// Fails if any part that a join might read is damaged.
pub fn check_keys(file: io.File, directory: Extent) {
  for entry in read_record<Directory>(file, directory).blocks {
    _ = read_record<Block>(file, entry.extent)
  }
}

// For each of `keys`, adds the documents that have it to the bucket at the same position.
pub fn join(file: io.File, directory: Extent, keys: [Int], edit buckets: List<List<Size>>) {
  require buckets.size == keys.size, every at in 1..keys.size { keys[at - 1] < keys[at] }
  claim never uses files except [files.read]
  claim only_grow(old buckets, buckets)

  // No document is missed, as long as the file doesn't change while it's read.
  claim every contents: List<u8> {
    every position, key in keys {
      every document: Size {
        if succeeds
            and io.holds(file.name, contents)
            and lists(contents, directory, key, document) {
          buckets[position].has(document)
        }
      }
    }
  }

  entries = read_record<Directory>(file, directory).blocks
  for done, entry in entries {
    invariant every contents: List<u8> {
      every position, key in keys {
        every document: Size {
          if io.holds(file.name, contents) and lists(contents, directory, key, document) {
            buckets[position].has(document)
              or any at in done..entries.size { entries[at].lists(contents, key, document) }
          }
        }
      }
    }

    first = keys.partition_point(key => key < entry.first_key)
    if first == keys.size or keys[first] > entry.last_key { continue }
    read_record<Block>(file, entry.extent).join(keys, first, edit buckets)
  }
}

spec fn only_grow(before: [List<Size>], after: [List<Size>]) -> Bool {
  after.size == before.size and every position, bucket in before {
    every document in bucket { after[position].has(document) }
  }
}

// Merges the block's keys with those from `first` on.
fn Block.join(self, keys: [Int], first: Size, edit buckets: List<List<Size>>) {
  require buckets.size == keys.size
  proved require every j in 0..keys.size {
    every i in 0..j { keys[i] < keys[j] }
  }

  claim only_grow(old buckets, buckets)
  claim every at in first..keys.size {
    every document: Size {
      if @lists(keys[at], document) { buckets[at].has(document) }
    }
  }

  var position = first
  for index, key in @keys {
    invariant every at in first..keys.size {
      every document: Size {
        if @lists(keys[at], document) {
          buckets[at].has(document)
            or (position <= at and any later in index..@keys.size {
              @keys[later] == keys[at] and @documents[later] == document
            })
        }
      }
    }

    while position < keys.size and keys[position] < key { position += 1 }

    if keys.get(position) == key { buckets[position].push(@documents[index]) }
  }
}

fn read_record<T: Bytes<bytes.Anywhere> + Owned>(file: io.File, extent: Extent) -> T {
  claim every contents: List<u8> {
    every record: T {
      if succeeds and io.holds(file.name, contents) and has_record(contents, extent, record) {
        identical(result, record)
      }
    }
  }

  bytes.try_decode<T>(read_part(file, extent)) else fail Damaged { file: file.name }
}

fn read_part(file: io.File, extent: Extent) -> List<u8> {
  claim if succeeds { xxh.xxh64(result) == extent.checksum }

  part = file.read_exact(extent.at, extent.size) else fail Damaged { file: file.name }
  if xxh.xxh64(part) != extent.checksum { fail Damaged { file: file.name } }
  part
}
