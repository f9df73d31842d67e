// Splits a document into words, and into the overlapping word sequences that are compared.
part proofs/words

import unicode

pub const sequence_words = 5

// A text with fewer different words than this may be just a scanner's stamp.
const least_different_words = 12

// The words from `first` up to `end`.
pub data Span { first: Size, end: Size } where first <= end

pub spec fn Span.has(self, first: Int, end: Int) -> Bool { @first <= first and end <= @end }

// A document's words. Only white space is ignored, so case and punctuation count.
pub type Words {
  joined: Text,  // The words, with one space between each two, so that any run is a slice.
  starts: List<Size>,  // Where each word starts in `joined`.
  lines: List<Size>,  // The line of the document that each word is on, counting from 1.
  pub readonly each: ProofOnly<List<List<u8>>>,  // The words as a plain list, for claims to use.
}
  claim @starts.size == @each.size and @lines.size == @each.size
  claim @joined == @each.join(" ")
  claim every at in 0..@each.size { @starts.get(at) == start_of(@each, at) }
  claim every word in @each { is_word(word) and is_utf8(word) }

pub spec fn is_word(word: [u8]) -> Bool {
  not word.is_empty() and not word.has(' ') and not word.has('\n')
}

spec fn start_of(words: [[u8]], at: Int) -> Int {
  require 0 <= at <= words.size

  if at == 0 { 0 } else { words[..at].join(" ").size + 1 }
}

spec fn is_space(code: Int) -> Bool {
  u32.of(code) is some(number) and Char.of(number) is some(c) and c.is_space()
}

spec fn split_at_spaces(characters: [Int]) -> [[Int]] {
  characters.split_where(is_space).filter(word => not word.is_empty())
}

// Two texts differ only in their white space.
pub spec fn are_same(a: Str, b: Str) -> Bool {
  split_at_spaces(utf8_chars(a)) == split_at_spaces(utf8_chars(b))
}

pub proof fn white_space_is_ignored(a: Str, b: Str) {
  claim if Words.of(a) returns ours and Words.of(b) returns theirs {
    (ours.each == theirs.each) == are_same(a, b)
      and if are_same(a, b) { ours.sequences() == theirs.sequences() }
  }

  if are_same(a, b) and Words.of(a) returns ours and Words.of(b) returns theirs {
    prove every at in 0..ours.each.size { ours.each[at] == theirs.each[at] } by {
      same_characters(ours.each[at], theirs.each[at])
    }
  }
}

pub fn Words.of(text: Str) -> Words {
  // The words are all that stands between white space, in order.
  claim result.each.map(utf8_chars) == split_at_spaces(utf8_chars(text))

  var words = Words { joined: "", starts: [], lines: [], each: proof_only([]) }
  var line = 1, start = 0, at = 0
  for c in text.chars {
    // The word that's being read runs from `start` to `at`.
    invariant 0 <= start <= at <= text.size, text.is_boundary(start), text.is_boundary(at)
    invariant _rest == text.bytes[at..]

    // It has no white space so far.
    invariant start == at or is_word(text.bytes[start..at])
    invariant not utf8_chars(text.bytes[start..at]).any(is_space)
    invariant words.each.map(utf8_chars) + split_at_spaces(utf8_chars(text.bytes[start..]))
      == split_at_spaces(utf8_chars(text))

    proof next_character(text, start, at, c)
    if c.is_space() {
      proof first_word(
        utf8_chars(text.bytes[start..at]),
        Int(c),
        utf8_chars(text.bytes[at + c.utf8_size()..]),
      )
      if start < at { words.push(text[start..at], line) }
      if c == '\n' { line += 1 }
      start = at + c.utf8_size()
    }

    at += c.utf8_size()
  }

  proof only_word(utf8_chars(text.bytes[start..]))
  if start < at { words.push(text[start..], line) }
  words
}

fn Words.push(edit self, word: Str, line: Size) {
  proved require is_word(word)
  claim @each == old @each + [word.bytes]

  if not @starts.is_empty() { @joined.push(' ') }
  @starts.push(@joined.size)
  @lines.push(line)
  @joined.add(word)
  @each = proof_only(@each + [word.bytes])
}

pub fn Words.count(self) -> Size { @starts.size }

pub fn Words.is_almost_no_text(self) -> Bool {
  var different = Set<Str>()
  for at in 0..@count() {
    different.add(@run(at, at + 1))
    if different.size == least_different_words { return false }
  }

  not different.is_empty()
}

// All the words, with spaces between them.
pub fn Words.whole(self) -> Str { @joined }

pub fn Words.is_same_as(self, other: Words) -> Bool {
  claim result == (@each == other.each)

  proof splits_back(@each)
  proof splits_back(other.each)
  @joined == other.joined
}

// Returns the words from `first` up to `end`, with spaces between them.
pub fn Words.run(self, first: Size, end: Size) -> Str {
  require first <= end <= @count()
  claim result == @each[first..end].join(" ")

  if first == end { return "" }
  proof run_is_slice(@each, first, end)
  @joined[@starts[first]..if end == @count() { @joined.size } else { @starts[end] - 1 }]
}

// The words of an excerpt, in order.
pub spec fn in_excerpt(text: [u8]) -> [[u8]] { text.parts('\n').flat_map(line => line.parts(' ')) }

// Like `run`, but with a line break wherever the document has any.
pub fn Words.excerpt(self, first: Size, end: Size) -> Text {
  require first < end <= @count()
  claim in_excerpt(result) == @each[first..end]

  var excerpt = ""
  for at in first..end {
    invariant if at == first { excerpt == "" } else { in_excerpt(excerpt) == @each[first..at] }

    proof one_more_word(excerpt, @each[at])
    if at > first {
      excerpt.push(if @lines[at] == @lines[at - 1] { ' ' } else { '\n' })
    }

    excerpt.add(@run(at, at + 1))
  }

  excerpt
}

pub fn Words.list(self) -> List<Str> {
  claim result == @each

  List.filled_by(@count(), at => @run(at, at + 1))
}

// Returns the line of the word at `at`. Past the last word, that's the last word's line.
pub fn Words.line(self, at: Size) -> Size { @lines.get(at) else @lines.last() else 1 }

// Returns each run of `sequence_words` words, in order. A shorter text, even an empty one, is a
// single sequence, so that it can still be found.
pub fn Words.sequences(self) -> List<Str> {
  claim result.size == max(@each.size - 4, 1)
  claim every first, sequence in result {
    sequence == @each[first..min(first + 5, @each.size)].join(" ")
  }

  width = min(sequence_words, @count())
  List.filled_by(@count() - width + 1, first => @run(first, first + width))
}
