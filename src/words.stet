// Splits a document into words, and into the overlapping word sequences that are compared.

pub const sequence_words = 5

// A document's words. Only white space is ignored, so case and punctuation count.
pub type Words {
  joined: Text,        // The words, with one space between each two, so that any run is a slice.
  starts: List<Size>,  // Where each word starts in `joined`.
  lines: List<Size>,   // The line of the document that each word is on, counting from 1.
}

pub fn Words.of(text: Str) -> Words {
  var words = Words { joined: "", starts: [], lines: [] }
  var line = 1, start = 0, at = 0
  for c in text.chars {
    if c.is_space() {
      if start < at { words.push(text[start..at], line) }
      if c == '\n' { line += 1 }
      start = at + c.utf8_size()
    }

    at += c.utf8_size()
  }

  if start < at { words.push(text[start..], line) }
  words
}

fn Words.push(edit self, word: Str, line: Size) {
  if not @starts.is_empty() { @joined.push(' ') }
  @starts.push(@joined.size)
  @lines.push(line)
  @joined.add(word)
}

pub fn Words.count(self) -> Size { @starts.size }

// Returns the words from `first` up to `end`, with spaces between them.
pub fn Words.run(self, first: Size, end: Size) -> Str {
  require first <= end <= @count()

  if first == end { return "" }
  @joined[@starts[first]..if end == @count() { @joined.size } else { @starts[end] - 1 }]
}

// Like `run`, but with a line break wherever the document has any.
pub fn Words.excerpt(self, first: Size, end: Size) -> Text {
  var excerpt = ""
  for at in first..end {
    if at > first {
      excerpt.push(if @lines[at] == @lines[at - 1] { ' ' } else { '\n' })
    }

    excerpt.add(@run(at, at + 1))
  }

  excerpt
}

pub fn Words.list(self) -> List<Str> { List.filled_by(@count(), at => @run(at, at + 1)) }

// Returns the line of the word at `at`. Past the last word, that's the last word's line.
pub fn Words.line(self, at: Size) -> Size { @lines.get(at) else @lines.last() else 1 }

// Returns each run of `sequence_words` words, in order. A shorter text, even an empty one, is a
// single sequence, so that it can still be found.
pub fn Words.sequences(self) -> List<Str> {
  claim result.size > 0

  width = min(sequence_words, @count())
  List.filled_by(@count() - width + 1, first => @run(first, first + width))
}
