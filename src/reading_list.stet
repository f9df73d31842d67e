// The reading list, which gives each unread sentence once.
import cores
import json { Json }
import ./catalog { Catalog, Id }
import ./changes { Span }
import ./holders { Holders }
import ./sentences
import ./store { Store }
import ./words { Words }

// What there is to read in one document.
pub data Entry { name: Text, words: Size, passages: List<Passage> }
pub data Passage { line: Size, text: Text, also_in: List<Text> }

pub Entry is Json

// One or more of a document's sentences in a row, and the covered documents that have them.
data Run { span: Span, holders: List<Id> }

// Returns an entry for each of the `covered` documents.
pub fn make(index: Store, covered: [Id]) -> List<Entry> {
  var unread = holders.among(index, covered)
  holders.strike_out(edit unread, index, index.catalog.reviewed(), (_, _) => true)
  cores.map(covered, id => Entry.of(index.catalog, id, Words.of(index.text(id)), unread))
}

fn Entry.of(contents: Catalog, id: Id, document: Words, unread: Holders) -> Entry {
  passages = join_adjoining(first_occurrences(id, document, unread)).map(run => Passage {
    line: document.line(run.span.first),
    text: document.excerpt(run.span.first, run.span.end),
    also_in: run.holders[1..].map(other => copy contents.documents[other].name),
  })

  Entry { name: contents.documents[id].name, words: document.count(), passages }
}

// Returns a run for each unread sentence that first occurs in this document.
fn first_occurrences(id: Id, document: Words, unread: Holders) -> List<Run> {
  var runs = List<Run>(), seen = Set<Str>()
  for span in sentences.spans(document) {
    sentence = document.run(span.first, span.end)
    if seen.add(sentence) and unread.get(sentence) is some(ids) and ids.first() == id {
      runs.push(Run { span, holders: ids })
    }
  }

  runs
}

fn join_adjoining(runs: [Run]) -> List<Run> {
  var joined = List<Run>()
  for run in runs {
    if edit joined.last() is some(last)
        and last.span.end == run.span.first
        and last.holders == run.holders {
      last.span.end = run.span.end
    } else {
      joined.push(run)
    }
  }

  joined
}
