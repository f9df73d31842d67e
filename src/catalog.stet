// The catalog says what's in the index. It's the only file that's ever replaced, so saving it is
// what commits a change.
import bytes { Bytes }
import xxh
import ./marks
import ./segment { Damaged, Extent }

const header = "neardup catalog 1\n"

// A document's position in the catalog, so an earlier document has a lower id.
pub type Id = Size

// The SHA-256 of a batch's names and texts.
pub type Digest = [u8; 32]

pub data Segment { number: Size, directory: Extent, document_count: Size }

// Where a document's text is.
pub data Place { segment: Size, extent: Extent }

// A withdrawn document has no place, so nothing can read its text.
pub data Document {
  name: Text,
  place: Place?,
  is_reviewed: Bool = false,
  // Which `review` last made it reviewed, counting from 1. An undo leaves this as it is. It's 0 if
  // it has never been reviewed, or was marked before the index numbered its marks.
  review_number: Size = 0,
}

pub type Status = unreviewed | reviewed | withdrawn

pub fn Document.status(self) -> Status {
  if @place is none { :withdrawn } else if @is_reviewed { :reviewed } else { :unreviewed }
}

pub type Catalog {
  pub readonly documents: List<Document> = [],
  pub readonly batches: Map<Text, Digest> = Map(),
  pub readonly segments: List<Segment> = [],
  pub readonly next_segment: Size = 1,  // Numbers are never used again once they're committed.
}
  claim every method { keeps_history(old @documents, @documents) }

Catalog is Bytes { is_saved = true }

// The same documents, with the same names and texts, of which just `ids` have a new mark.
pub spec fn only_marks(
  before: [Document],
  after: [Document],
  ids: [Id],
  is_reviewed: Bool,
) -> Bool {
  after.size == before.size and every id in 0..before.size {
    after[id]
      == if ids.has(id) {
        Document { ..before[id], is_reviewed, review_number: after[id].review_number }
      } else {
        before[id]
      }
  }
}

// The same documents, of which just `ids` have lost their texts.
pub spec fn only_withdraws(before: [Document], after: [Document], ids: [Id]) -> Bool {
  after.size == before.size and every id in 0..before.size {
    after[id] == if ids.has(id) { Document { ..before[id], place: none } } else { before[id] }
  }
}

// The same documents, followed by any number of unreviewed ones.
pub spec fn only_adds_unreviewed(before: [Document], after: [Document]) -> Bool {
  before.is_prefix_of(after) and every id in before.size..after.size {
    not after[id].is_reviewed and after[id].place is not none
  }
}

// No document is lost or renamed, and a withdrawal is final.
spec fn keeps_history(before: [Document], after: [Document]) -> Bool {
  before.size <= after.size and every id in 0..before.size {
    after[id].name == before[id].name and if before[id].place is none { after[id].place is none }
  }
}

pub fn Catalog.empty() -> Catalog { Catalog {} }

pub fn Catalog.status(self, id: Id) -> Status { @documents[id].status() }

pub fn Catalog.reviewed(self) -> List<Id> {
  claim every id: Id {
    result.has(id) == (@documents.get(id)?.status() == :reviewed)
  }

  List<Id>.filled_by(@documents.size, id => id).filter(id => @status(id) == :reviewed)
}

// Adds the documents that were sealed in segment `number`.
pub fn Catalog.add_batch(
  edit self,
  name: Str,
  digest: Digest,
  take documents: List<Document>,
  number: Size,
  directory: Extent,
) {
  require not @batches.has(name), number >= @next_segment
  claim @documents == old @documents + old documents

  @batches[name] = digest
  @segments.push(Segment { number, directory, document_count: documents.size })
  @next_segment = number + 1
  @documents.append(documents)
}

pub fn Catalog.set_reviewed(edit self, ids: [Id], is_reviewed: Bool) {
  claim only_marks(old @documents, @documents, ids, is_reviewed)
  claim @segments == old @segments

  // New marks come after all that were there, and not after each other. No other mark moves.
  claim every id, before in old @documents {
    if @documents[id].is_reviewed and not before.is_reviewed {
      every other, earlier in old @documents {
        is_new_too = @documents[other].is_reviewed and not earlier.is_reviewed
        marks.order(@documents[id].review_number, @documents[other].review_number)
          == if is_new_too { :together } else { :later }
      }
    } else {
      @documents[id].review_number == before.review_number
    }
  }

  mark = marks.next(@documents)
  for id in ids {
    edit document = @documents[id]
    if is_reviewed and not document.is_reviewed { document.review_number = mark }
    document.is_reviewed = is_reviewed
  }
}

pub fn Catalog.withdraw(edit self, ids: [Id]) {
  claim only_withdraws(old @documents, @documents, ids)
  claim every id in ids { @documents[id].status() == :withdrawn }
  claim @segments == old @segments

  for id in ids { @documents[id].place = none }
}

// Whether there's nothing to merge or erase.
pub fn Catalog.is_compact(self) -> Bool {
  @segments.size <= 1
    and @segments.sum(sealed => sealed.document_count)
      == @documents.count(document => document.place is not none)
}

// Replaces every segment by segment `number`, which has each remaining text at its extent.
pub fn Catalog.replace_segments(
  edit self,
  extents: Map<Id, Extent>,
  number: Size,
  directory: Extent,
) {
  require number >= @next_segment
  claim @documents.size == old @documents.size
  claim every id in 0..@documents.size { @documents[id].status() == (old @documents)[id].status() }

  // The old segments are about to be removed, so no text may be left in one.
  claim @segments is [only] and only.number == number and only.directory == directory
  claim every id, document in @documents {
    if document.place is some(place) { place.segment == number and extents.get(id) == place.extent }
  }

  for id, edit document in @documents {
    if document.place is not none {
      document.place = Place { segment: number, extent: extents[id] }
    }
  }

  @segments = [Segment { number, directory, document_count: extents.size }]
  @next_segment = number + 1
}

// A name may be a document's, or that of a batch or a folder in one, with or without its slash.
pub spec fn stands_for(name: Str, document: Str) -> Bool {
  document == name
    or (document.starts_with(name) and (name.ends_with("/") or document.get(name.size) == '/'))
}

// Returns the documents that a name stands for.
pub fn Catalog.named(self, name: Str) -> List<Id> {
  claim every id: Id {
    result.has(id) == (id < @documents.size and stands_for(name, @documents[id].name))
  }

  folder = "{name.trim_suffix("/")}/"
  var ids = List<Id>()
  for id, document in @documents {
    if document.name == name or document.name.starts_with(folder) { ids.push(id) }
  }

  ids
}

pub fn Catalog.encode(self) -> List<u8> {
  body = bytes.encode(self)
  concat([header, xxh.xxh64(body).le_bytes(), body])
}

// `file` names the catalog in a failure.
pub fn Catalog.decode(saved: [u8], file: Str) -> Catalog {
  rest = saved.strip_prefix(header) else fail Damaged { file }
  checksum = rest.le64(0) else fail Damaged { file }
  if xxh.xxh64(rest[8..]) != checksum { fail Damaged { file } }
  bytes.try_decode<Catalog>(rest[8..]) else fail Damaged { file }
}
