// The reading list, which gives each unread sentence once.
import cores
import json { Json }
import ./catalog { Catalog, Document, Id }
import ./holders { Holders, has_sentence }
import ./sentences
import ./store { Store, index_holds }
import ./words { Span, Words }

// What there is to read in one document.
pub data Entry {
  name: Text,
  words: Size,
  passages: List<UnreadPassage>,
  almost_no_text: Bool = false,
}

pub data UnreadPassage { line: Size, text: Text, also_in: List<Text> }

pub Entry is Json { omits_defaults = true }

// One or more of a document's sentences in a row, and the covered documents that have them.
data SentenceRun { span: Span, holders: List<Id> }

spec fn is_read(documents: [Document], texts: [Text], sentence: Str) -> Bool {
  any id, document in documents {
    document.status() == :reviewed and has_sentence(texts, id, sentence)
  }
}

// It has just the covered documents' unread sentences, and all their holders.
spec fn are_unread(unread: Holders, documents: [Document], texts: [Text], covered: [Id]) -> Bool {
  every sentence: Text {
    every id: Id {
      holders.lists(unread, sentence, id)
        == (covered.has(id)
          and has_sentence(texts, id, sentence)
          and not is_read(documents, texts, sentence))
    }
  }
}

spec fn words_in(all: [[u8]], span: Span) -> [[u8]] {
  if span.end <= all.size { all[span.first..span.end] } else { [] }
}

spec fn words_of_runs(all: [[u8]], runs: [SentenceRun]) -> [[u8]] {
  runs.flat_map(run => words_in(all, run.span))
}

spec fn times_listed(runs: [SentenceRun], all: [[u8]], sentence: [u8]) -> Int {
  runs.count(run => words_in(all, run.span).join(" ") == sentence)
}

// A covered document's sentence isn't listed if it has been read. Otherwise it's listed exactly
// once.
pub proof fn each_sentence_once(
  unread: Holders,
  documents: [Document],
  texts: [Text],
  covered: [Id],
  sentence: Text,
) {
  require are_unread(unread, documents, texts, covered)
  require any id in covered { has_sentence(texts, id, sentence) }

  spec home = unread.get(sentence)?.first()
  claim if is_read(documents, texts, sentence) {
    home is none
  } else {
    home is some(id) and covered.has(id)
  }

  claim every id, text in texts {
    if Words.of(text) returns document and first_occurrences(id, document, unread) returns runs {
      times_listed(runs, document.each, sentence) == Int(home == id)
    }
  } by {
    if Words.of(text) returns document
        and first_occurrences(id, document, unread) returns _
        and home == id {
      prove holders.lists(unread, sentence, id)
      prove sentences.of(text).has(sentence)
      prove any span in sentences.spans(document) {
        words_in(document.each, span).join(" ") == sentence
      }
    }
  }
}

// Returns an entry for each of the `covered` documents.
pub fn make(index: Store, covered: [Id]) -> List<Entry> {
  spec documents = index.catalog.documents
  claim every texts: List<Text> {
    if succeeds and index_holds(texts) {
      any find_unread(_, _) returned unread {
        are_unread(unread, documents, texts, covered)
          and are_entries(result, documents, texts, covered, unread)
      }
    }
  }

  read_entries(index, covered, find_unread(index, covered))
}

fn find_unread(index: Store, covered: [Id]) -> Holders {
  claim every texts: List<Text> {
    if succeeds and index_holds(texts) {
      are_unread(result, index.catalog.documents, texts, covered)
    }
  }

  var unread = holders.among(index, covered)
  holders.strike_out(edit unread, index, index.catalog.reviewed())
  unread
}

spec fn are_entries(
  entries: [Entry],
  documents: [Document],
  texts: [Text],
  ids: [Id],
  unread: Holders,
) -> Bool {
  entries.size == ids.size and every at, id in ids {
    id < texts.size
      and documents.get(id)?.name == entries[at].name
      and entries[at].shows(id, texts[id], unread)
  }
}

fn read_entries(index: Store, ids: [Id], unread: Holders) -> List<Entry> {
  claim every texts: List<Text> {
    if succeeds and index_holds(texts) {
      are_entries(result, index.catalog.documents, texts, ids, unread)
    }
  }

  cores.map(ids, id => Entry.of(index.catalog, id, index.text(id), unread))
}

// Its passages have the words of the sentences that are listed for `id`, in order, and no others.
spec fn Entry.shows(self, id: Id, text: Str, unread: Holders) -> Bool {
  opaque
  Words.of(text) returns _
    and first_occurrences(id, Words.of(text), unread) returns _
    and @words == Words.of(text).each.size
    and @passages.flat_map(passage => words.in_excerpt(passage.text))
      == words_of_runs(Words.of(text).each, first_occurrences(id, Words.of(text), unread))
}

fn Entry.of(contents: Catalog, id: Id, text: Str, unread: Holders) -> Entry {
  claim contents.documents.get(id)?.name == result.name and result.shows(id, text, unread)

  document = Words.of(text)
  runs = join_adjoining(first_occurrences(id, document, unread))
  Entry {
    name: contents.documents[id].name,
    words: document.count(),
    passages: as_passages(contents, document, runs),
    almost_no_text: document.is_almost_no_text(),
  }
}

fn as_passages(contents: Catalog, document: Words, runs: [SentenceRun]) -> List<UnreadPassage> {
  claim result.flat_map(passage => words.in_excerpt(passage.text))
    == words_of_runs(document.each, runs)

  runs.map(run => UnreadPassage {
    line: document.line(run.span.first),
    text: document.excerpt(run.span.first, run.span.end),
    also_in: run.holders[1..].map(other => copy contents.documents[other].name),
  })
}

// Returns a run for each unread sentence that first occurs in this document.
fn first_occurrences(id: Id, document: Words, unread: Holders) -> List<SentenceRun> {
  claim every run in result { run.span.end <= document.each.size }
  claim every sentence: Text {
    times_listed(result, document.each, sentence) == Int(
      unread.get(sentence)?.first() == id and any span in sentences.spans(document) {
        words_in(document.each, span).join(" ") == sentence
      }
    )
  }

  var runs = List<SentenceRun>(), seen = Set<Str>()
  spans = sentences.spans(document)
  for at, span in spans {
    invariant every text: Text {
      seen.has(text)
        == any earlier in spans[..at] { words_in(document.each, earlier).join(" ") == text }
    }

    invariant every text: Text {
      times_listed(runs, document.each, text)
        == Int(seen.has(text) and unread.get(text)?.first() == id)
    }

    sentence = document.run(span.first, span.end)
    if seen.add(sentence) and unread.get(sentence) is some(ids) and ids.first() == id {
      runs.push(SentenceRun { span, holders: ids })
    }
  }

  runs
}

fn join_adjoining(runs: [SentenceRun]) -> List<SentenceRun> {
  claim every document: Words {
    if every run in runs { run.span.end <= document.each.size } {
      words_of_runs(document.each, result) == words_of_runs(document.each, runs)
    }
  }

  var joined = List<SentenceRun>()
  for at, run in runs {
    invariant every document: Words {
      if every earlier in runs[..at] { earlier.span.end <= document.each.size } {
        words_of_runs(document.each, joined) == words_of_runs(document.each, runs[..at])
      }
    }

    if edit joined.last() is some(last)
        and last.span.end == run.span.first
        and last.holders == run.holders {
      last.span.end = run.span.end
    } else {
      joined.push(run)
    }
  }

  joined
}
