// Cuts a document into sentences.
import ./changes { Span }
import ./words { Words }

// A heading or a bare "None." means little by itself, so it stays with its neighbours.
const least_words = 12

// Returns where each sentence is among the words.
pub fn spans(document: Words) -> List<Span> {
  var found = List<Span>(), first = 0
  for at in 0..document.count() {
    if is_last_word(document, first, at) {
      found.push(Span { first, end: at + 1 })
      first = at + 1
    }
  }

  found
}

// Whether the word at `at` ends the sentence that starts at `first`.
fn is_last_word(document: Words, first: Size, at: Size) -> Bool {
  end = at + 1
  end == document.count()
    or (end - first >= least_words
      and document.count() - end >= least_words
      and document.run(at, end).ends_with("."))
}

// Returns a text's sentences in order, with one space between each two words.
pub fn of(text: Str) -> List<Text> {
  document = Words.of(text)
  spans(document).map(span => copy document.run(span.first, span.end))
}
