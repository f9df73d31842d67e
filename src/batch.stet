// Reads a batch, which is a folder of UTF-8 text files.
import cores
import error
import io
import printf
import sha256
import ./catalog { Digest }
import ./minhash

// Only this many texts are in memory at once.
const files_at_once = 128

pub data Incoming { name: Text, text: Text, keys: List<Int>, digest: Digest }

// Passes on each document in the order of their names, and returns a digest of them all.
pub fn each_document<E>(folder: Path, handle: fn(Incoming) fails E) -> Digest {
  var digest = sha256.Sha256.new()
  for chunk in list_files(folder).chunks(files_at_once) {
    for document in cores.map(chunk, file => read_document(file)) {
      digest.add(sha256.sha256(document.name))
      digest.add(document.digest)
      handle(document)
    }
  }

  digest.digest()
}

fn list_files(folder: Path) -> List<io.WalkEntry> {
  var files = io.walk(folder, enter: below => not is_hidden(below))
  for entry in files {
    if is_hidden(entry.name) { log_skipped(entry) }
  }

  files.retain(entry => entry.stat.kind is not :folder and not is_hidden(entry.name))

  // Passing over a link would leave a contract unread, with nobody the wiser.
  for file in files {
    if file.stat.kind is not :file { fail error.other("{file.name} isn't an ordinary file") }
  }

  if files.is_empty() { fail error.other("the batch's folder has no documents") }
  files
}

fn is_hidden(path: Str) -> Bool { path.split('/').any(name => name.starts_with(".")) }

// Most dot files are litter, such as .DS_Store, but one may be a contract.
fn log_skipped(entry: io.WalkEntry) {
  slash = if entry.stat.kind is :folder { "/" } else { "" }
  io.print_error("skipped: {printf.replace_control_chars(entry.name)}{slash}")
}

fn read_document(file: io.WalkEntry) -> Incoming {
  claim if succeeds { result.keys == minhash.text_keys(result.text) }

  contents = io.read_text(file.path)
  text = contents.trim_prefix("\u{feff}")
  keys = minhash.text_keys(text)
  Incoming { name: file.name, text, keys, digest: sha256.sha256(text) }
}
