// The index on disk, which is a folder with a catalog and the segments that it lists.
//
// A change seals its segment first and saves the catalog last. So whenever it's stopped, the
// catalog is the old one or the new one, and all that it lists is there. A segment that isn't
// listed may be a killed import's, or a newer catalog's, so it stays until a compaction succeeds.
import cores
import error
import file_trees
import io
import ./batch
import ./catalog { Catalog, Document, Id, Place, Segment }
import ./minhash
import ./segment { Extent, Posting }

const segment_prefix = "segment-"

// Only this many texts are in memory at once.
const texts_at_once = 128

// The folder stays open and locked until the store is dropped. There's no path here, since that may
// come to lead to another index.
pub type Store { folder: io.Folder, lock: io.Lock, pub readonly catalog: Catalog }

// Makes an empty index, unless there's one already.
pub fn create(path: Path) {
  folder = io.Folder.open_or_create(path)
  _lock = folder.lock()
  if folder.exists("catalog") {
    _ = load_catalog(folder)
    return folder.sync()
  }

  // A change removes files, so the folder mustn't be one that's used for anything else.
  if folder.list_names().any(name => not file_trees.is_unfinished(name)) {
    fail error.other("the folder for a new index has to be empty")
  }

  save_catalog(folder, Catalog.empty())
}

pub fn Store.open_to_read(path: Path) -> Store { Store.open(path, is_shared: true) }

pub fn Store.open_to_change(path: Path) -> Store {
  store = Store.open(path, is_shared: false)

  // A run that was killed may have saved this catalog without making it durable.
  store.folder.sync()
  store.remove_unfinished()
  store
}

fn Store.open(path: Path, is_shared: Bool) -> Store {
  folder = (if is_shared {
    io.Folder.open_to_read(path)
  } else {
    io.Folder.open_to_edit(path)
  }) catch io.Error { reason: :missing | :not_folder, .. } {
    fail no_index()
  }

  if not folder.exists("catalog") { fail no_index() }

  lock = folder.lock(shared: is_shared)
  loaded = load_catalog(folder)
  Store { folder, lock, catalog: loaded }
}

fn no_index() -> error.Error {
  error.other("there's no index in that folder; init makes one")
}

fn load_catalog(folder: io.Folder) -> Catalog {
  file = folder.open("catalog")
  Catalog.decode(file.read_all(), file.name)
}

fn save_catalog(folder: io.Folder, saved: Catalog) { folder.save("catalog", saved.encode()) }

// Nobody else is saving while we hold the lock, so these files are a killed run's.
fn Store.remove_unfinished(self) {
  for name in @folder.list_names() {
    if file_trees.is_unfinished(name) { @folder.remove(name) }
  }
}

fn Store.remove_unlisted(self) {
  listed = Set.of(@catalog.segments.map(sealed => Int(sealed.number)))
  for name in @folder.list_names() {
    digits = name.strip_prefix(segment_prefix) else continue
    number = digits.parse_digits(10) else continue
    if not listed.has(number) { @folder.remove(segment_name(number)) }
  }
}

fn segment_name(number: Int) -> Text { "{segment_prefix}{number}" }

// Passes over any segments that are there though the catalog doesn't list them.
fn Store.free_segment_number(self) -> Size {
  var number = @catalog.next_segment
  while @folder.exists(segment_name(number)) { number += 1 }
  number
}

pub fn Store.text(self, id: Id) -> Text {
  document = @catalog.documents[id]
  place = document.place else panic("a withdrawn document is never read")
  segment.read_text(
    @folder.open(segment_name(place.segment)),
    place.extent,
  ) catch segment.Damaged(e) {
    fail error.other("{e}, in the text of {document.name}")
  }
}

// Every read of a document so far has given its text in this list.
pub spec fn index_holds(texts: [Text]) -> Bool {
  every Store.text(_, id) returned text { texts.get(id) == text }
}

pub fn Store.keys(self, id: Id) -> List<Int> { minhash.text_keys(@text(id)) }

// Returns the documents that have each of the sorted `keys`, apart from those that are withdrawn.
pub fn Store.documents_by_key(self, keys: [Int]) -> List<List<Id>> {
  claim never uses files except [files.read]
  claim if succeeds { @has_joined(@catalog.segments, keys, result) }

  var buckets = List.filled(keys.size, List<Id>())
  for done, sealed in @catalog.segments {
    invariant @has_joined(@catalog.segments[..done], keys, buckets)

    segment.join(@folder.open(segment_name(sealed.number)), sealed.directory, keys, edit buckets)
  }

  for edit bucket in buckets { bucket.retain(id => @catalog.status(id) != :withdrawn) }
  buckets
}

// The buckets have every remaining document that any of these segments lists under their keys.
spec fn Store.has_joined(self, segments: [Segment], keys: [Int], buckets: [List<Id>]) -> Bool {
  buckets.size == keys.size and every sealed in segments {
    every contents: List<u8> {
      every position, key in keys {
        every id, document in @catalog.documents {
          if io.holds(@folder.name_of(segment_name(sealed.number)), contents)
              and segment.lists(contents, sealed.directory, key, id)
              and document.place is not none {
            buckets[position].has(id)
          }
        }
      }
    }
  }
}

// Adds the files in `source` as a batch. Returns false if it's there already, so that an import can
// be run again after a kill.
pub fn Store.import_batch(edit self, name: Str, source: Path) -> Bool {
  // The batch is committed by one save, and only once its whole segment has been sealed.
  claim save_catalog.calls.size <= 1
  claim before save_catalog(_, _) { segment.seal returned _ }
  claim if succeeds and result { save_catalog returned _ }
  claim never uses files except [files.read, segment.seal, save_catalog]

  // Its documents start unreviewed, and the earlier ones are left as they were.
  claim before save_catalog(_, saved) {
    catalog.only_adds_unreviewed(old @catalog.documents, saved.documents)
  }

  if @catalog.batches.get(name) is some(digest) {
    if batch.each_document(source, _ => {}) == digest { return false }
    fail error.other("there's already a batch named {name}, with other contents")
  }

  number = @free_segment_number()
  var documents = List<Document>(), digest = [u8(0); 32]
  directory = segment.seal(@folder, segment_name(number), add_text => {
    var postings = List<Posting>()
    digest = batch.each_document(source, incoming => {
      id = @catalog.documents.size + documents.size
      for key in incoming.keys { postings.push(Posting { key, document: id }) }
      place = Place { segment: number, extent: add_text(incoming.text) }
      documents.push(Document { name: "{name}/{incoming.name}", place })
    })

    postings
  })

  @catalog.add_batch(name, digest, documents, number, directory)
  save_catalog(@folder, @catalog)
  true
}

pub fn Store.set_reviewed(edit self, ids: [Id], is_reviewed: Bool) {
  claim before save_catalog(_, saved) {
    catalog.only_marks(old @catalog.documents, saved.documents, ids, is_reviewed)
  }

  claim if succeeds { save_catalog returned _ }

  @catalog.set_reviewed(ids, is_reviewed)
  save_catalog(@folder, @catalog)
}

pub fn Store.withdraw(edit self, ids: [Id]) {
  claim before save_catalog(_, saved) {
    catalog.only_withdraws(old @catalog.documents, saved.documents, ids)
  }

  claim if succeeds { save_catalog returned _ }

  @catalog.withdraw(ids)
  save_catalog(@folder, @catalog)
}

// Rewrites the index as one segment, which leaves out the withdrawn documents' texts and keys.
// Its keys are made afresh from the texts, so this mends damaged ones. All other segments are
// removed.
pub fn Store.compact(edit self) {
  // The old segments stay until the new one has been sealed and committed.
  claim before save_catalog(_, _) { segment.seal returned _ }
  claim before Store.remove_unlisted(kept) {
    save_catalog returned _ or kept.catalog.segments == old @catalog.segments
  }

  claim never uses files except [files.read, segment.seal, save_catalog, Store.remove_unlisted]

  // It succeeds only if every remaining text could be read, and until then it changes nothing.
  claim if succeeds { has_read_all(old @catalog.documents) }
  claim before save_catalog(_, _) { has_read_all(old @catalog.documents) }
  claim before Store.remove_unlisted(_) { has_read_all(old @catalog.documents) }

  remaining = List<Id>
    .filled_by(@catalog.documents.size, id => id)
    .filter(id => @catalog.status(id) != :withdrawn)
  if @catalog.is_compact() and @has_sound_keys() {
    for at, id in remaining {
      invariant every earlier in remaining[..at] { was_read(earlier) }

      _ = @text(id)
    }

    return @remove_unlisted()
  }

  number = @free_segment_number()
  (extents, directory) = @seal_copies(number, remaining)
  @catalog.replace_segments(extents, number, directory)
  save_catalog(@folder, @catalog)
  @remove_unlisted()
}

// Seals these documents' texts in a new segment, and returns where they and its directory are.
fn Store.seal_copies(self, number: Size, ids: [Id]) -> (Map<Id, Extent>, Extent) {
  claim if succeeds {
    every id in ids { was_read(id) }
  }

  var extents = Map<Id, Extent>()
  directory = segment.seal(@folder, segment_name(number), add_text => {
    @copy_texts(ids, edit extents, add_text)
  })

  (extents, directory)
}

// Adds these documents' texts to a new segment, and returns their postings.
fn Store.copy_texts(
  self,
  ids: [Id],
  edit extents: Map<Id, Extent>,
  add_text: fn([u8]) -> Extent fails io.Error,
) -> List<Posting> {
  claim if succeeds {
    every id in ids { was_read(id) }
  }

  var postings = List<Posting>()
  spec var done = 0
  for chunk in ids.chunks(texts_at_once) {
    invariant _rest.remaining() == ids[done..].chunks(texts_at_once).remaining()
    invariant every id in ids[..done] { was_read(id) }

    for (id, text, keys) in cores.map(chunk, id => (id, @text(id), @keys(id))) {
      extents[id] = add_text(text)
      for key in keys { postings.push(Posting { key, document: id }) }
    }

    spec done += chunk.size
  }

  postings
}

spec fn was_read(id: Int) -> Bool {
  any Store.text(_, asked) returned _ { asked == id }
}

spec fn has_read_all(documents: [Document]) -> Bool {
  every id, document in documents {
    if document.status() != :withdrawn { was_read(id) }
  }
}

// Whatever keeps the keys from being read, a rewrite either mends it or fails too.
fn Store.has_sound_keys(self) -> Bool {
  for sealed in @catalog.segments {
    segment.check_keys(@folder.open(segment_name(sealed.number)), sealed.directory) catch _ {
      return false
    }
  }

  true
}
