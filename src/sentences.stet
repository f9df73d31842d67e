// Cuts a document into sentences.
import ./words { Span, Words }

// A heading or a bare "None." means little by itself, so it stays with its neighbours.
const least_words = 12

spec fn may_cut(all: [[u8]], last_cut: Int, at: Int) -> Bool {
  last_cut >= 0 and at - last_cut >= 12 and all.size - at >= 12 and all[at - 1].last() == '.'
}

// It runs as far as the first place where it may be cut, or else to the end.
spec fn is_sentence(all: [[u8]], span: Span) -> Bool {
  span.first < span.end
    and (span.end == all.size or may_cut(all, span.first, span.end))
    and every at in span.first..span.end { not may_cut(all, span.first, at) }
}

// The spans are sentences, which follow each other from the start up to `end`.
spec fn are_sentences(all: [[u8]], found: [Span], end: Int) -> Bool {
  (found.last()?.end else 0) == end and every at, span in found {
    span.first == (found.get(at - 1)?.end else 0) and is_sentence(all, span)
  }
}

// Returns where each sentence is among the words.
pub fn spans(document: Words) -> List<Span> {
  claim are_sentences(document.each, result, document.each.size)

  var found = List<Span>(), first = 0
  for at in 0..document.count() {
    invariant 0 <= first <= at, are_sentences(document.each, found, first)
    invariant every passed in first..=at { not may_cut(document.each, first, passed) }

    if is_last_word(document, first, at) {
      found.push(Span { first, end: at + 1 })
      first = at + 1
    }
  }

  found
}

// Whether the word at `at` ends the sentence that starts at `first`.
fn is_last_word(document: Words, first: Size, at: Size) -> Bool {
  end = at + 1
  end == document.count()
    or (end - first >= least_words
      and document.count() - end >= least_words
      and document.run(at, end).ends_with("."))
}

// Returns a text's sentences in order, with one space between each two words.
pub fn of(text: Str) -> List<Text> {
  spec found = spans(Words.of(text))
  claim result.size == found.size and every at, span in found {
    result[at] == Words.of(text).each[span.first..span.end].join(" ")
  }

  document = Words.of(text)
  spans(document).map(span => copy document.run(span.first, span.end))
}
