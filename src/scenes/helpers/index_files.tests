// Looks at an index's files, and damages them.
import server/scenarios { main_host, read_file_bytes, remove_file, write_file }

// The files that are in a folder, by name.
pub fn files_in(folder: Str) -> Map<Text, List<u8>> {
  main_host().edit_disk(
    disk => Map.of_pairs(
      disk.files.filter_map(
        (path, contents) => (copy try path.strip_prefix("{folder}/"), copy contents)
      )
    )
  )
}

pub fn segment_files() -> Map<Text, List<u8>> {
  files_in("ix").filter((name, _) => name != "catalog")
}

fn saved_bytes(path: Str) -> List<u8> {
  read_file_bytes(path) else panic("the index has that file")
}

pub fn saved_catalog() -> List<u8> { saved_bytes("ix/catalog") }

// Drawn numbers tend to be small, so this spreads them over the file.
fn position_in(saved: [u8], drawn: u16) -> Int { Int(drawn) * 37 % saved.size }

// Changes one byte of a file, and returns its position.
pub fn flip_byte(path: Str, drawn: u16) -> Int {
  var saved = saved_bytes(path)
  at = position_in(saved, drawn)
  saved[at] ^= 4
  write_file(path, saved)
  at
}

pub type Damage = flip(u16) | cut(u16) | remove

pub fn Damage.apply(self, path: Str) {
  match self {
    :flip(drawn) => _ = flip_byte(path, drawn)
    :cut(drawn) => {
      saved = saved_bytes(path)
      write_file(path, saved[..position_in(saved, drawn)])
    }
    :remove => remove_file(path)
  }
}
