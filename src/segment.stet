// A segment is a file that's sealed once and never changed. In order, it holds:
// - the texts of its documents;
// - its postings, sorted by key, in blocks;
// - a directory of those blocks, so that a join reads only the blocks that it needs.
// Each part's checksum is kept by whatever points to it, and the catalog points to the first.
import bytes { Bytes }
import io
import xxh

const block_postings = 512

// A part of a segment's file.
pub data Extent { at: Size, size: Size, checksum: u64 }

// Says that a document's signature has this key.
pub data Posting { key: Int, document: Size }

data Block { keys: List<Int>, documents: List<Size> } where keys.size == documents.size
data BlockEntry { first_key: Int, last_key: Int, extent: Extent }
data Directory { blocks: List<BlockEntry> }

Block is Bytes { is_saved = true }
Directory is Bytes { is_saved = true }

pub data Damaged { file: Text }

pub Damaged is Shown {
  fn text(self) -> LogLine { "{@file} is damaged" }
}

// Writes a whole segment durably, and returns where its directory is. `fill` passes each text to
// the function that it's given, and then returns the postings in any order.
pub fn seal<E>(
  path: Path,
  fill: fn(fn([u8]) -> Extent fails io.Error) -> List<Posting> fails E | io.Error,
) -> Extent {
  var size = 0, directory_extent: Extent? = none
  io.save_with(path, write => {
    var postings = fill(text => append(text, edit size, write))
    postings.sort_by_int(posting => posting.key)

    var directory = Directory { blocks: [] }
    for chunk in postings.chunks(block_postings) {
      block = Block {
        keys: chunk.map(posting => posting.key),
        documents: chunk.map(posting => posting.document),
      }

      directory.blocks.push(BlockEntry {
        first_key: chunk[0].key,
        last_key: chunk[chunk.size - 1].key,
        extent: append(bytes.encode(block), edit size, write),
      })
    }

    directory_extent = append(bytes.encode(directory), edit size, write)
  })

  directory_extent else panic("a save that succeeds has run its closure")
}

fn append(part: [u8], edit size: Int, write: fn([u8]) fails io.Error) -> Extent {
  write(part)
  size += part.size
  Extent { at: size - part.size, size: part.size, checksum: xxh.xxh64(part) }
}

pub fn read_text(file: io.File, extent: Extent) -> Text {
  read_part(file, extent).into_text() else fail Damaged { file: file.name }
}

// Calls `found` for each posting whose key is in `keys`, with that key's position there.
pub fn join(file: io.File, directory: Extent, keys: [Int], found: fn(Size, Size)) {
  require keys.is_sorted()

  for entry in read_record<Directory>(file, directory).blocks {
    var position = keys.partition_point(key => key < entry.first_key)
    if position == keys.size or keys[position] > entry.last_key { continue }

    block = read_record<Block>(file, entry.extent)
    for index, key in block.keys {
      while position < keys.size and keys[position] < key { position += 1 }
      if keys.get(position) == key { found(position, block.documents[index]) }
    }
  }
}

fn read_record<T: Bytes<bytes.Anywhere> + Owned>(file: io.File, extent: Extent) -> T {
  bytes.try_decode<T>(read_part(file, extent)) else fail Damaged { file: file.name }
}

fn read_part(file: io.File, extent: Extent) -> List<u8> {
  claim if succeeds { xxh.xxh64(result) == extent.checksum }

  part = file.read_exact(extent.at, extent.size) else fail Damaged { file: file.name }
  if xxh.xxh64(part) != extent.checksum { fail Damaged { file: file.name } }
  part
}
