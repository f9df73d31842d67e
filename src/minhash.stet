// Reduces a document to a MinHash signature, and cuts that into the keys that the index holds.
//
// Two documents agree on each hash of their signatures with a chance equal to their similarity s.
// So they share at least one key with a chance of 1 - (1 - s^4)^32.
//
// Keys are saved, so a change to anything here, or to what a sequence is, needs a new format.
import splitmix
import xxh
import ./words { Words }

pub const bands = 32
const rows = 4
const signature_size = bands * rows

// Each of the signature's hash functions is x * multiplier + offset, which permutes the u32s.
const multipliers: List<u32> = List.filled_by(signature_size, i => random_word(2 * i) | 1)
const offsets: List<u32> = List.filled_by(signature_size, i => random_word(2 * i + 1))

fn random_word(index: Int) -> u32 { u32.wrap(splitmix.mix(u64(index) +% splitmix.increment)) }

// A text is both filed and looked up under these keys.
pub fn text_keys(text: Str) -> List<Int> { keys(Words.of(text).sequences()) }

// So identical texts always share a key.
pub proof fn same_words_give_same_keys(a: Str, b: Str) {
  require words.are_same(a, b)
  claim text_keys(a) == text_keys(b) and text_keys(a).size == 32

  words.white_space_is_ignored(a, b)
}

// Returns one key for each band of the signature.
fn keys(sequences: [Str]) -> List<Int> {
  lowest = signature(sequences.map(sequence => u32.wrap(xxh.xxh64(sequence))))
  List.filled_by(bands, band => band_key(band, lowest[band * rows..(band + 1) * rows]))
}

simd fn signature(hashes: [u32]) -> [u32; signature_size] {
  var lowest = [u32.max_value(); signature_size]
  for hash in hashes {
    for i in 0..signature_size {
      lowest[i] = min(lowest[i], hash *% multipliers[i] +% offsets[i])
    }
  }

  lowest
}

// The band's number goes into its key, so that all bands can share one sorted list.
fn band_key(band: Int, lowest: [u32]) -> Int {
  var key = splitmix.mix(u64(band))
  for hash in lowest { key = splitmix.mix(key ^ u64(hash)) }
  Int(key >> 1)
}
