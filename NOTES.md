# Notes

## Open questions
None.

## Rules that must always hold
1. A similarity that I'm shown is an exact count of the word sequences that the two documents
   share, and is never below the threshold that I chose.
2. If the index has a copy of a document that's earlier or reviewed, and isn't withdrawn, an import
   or a report without `--against` tells me so.
3. A withdrawn document is never offered to me as a match, or used as a form.
4. An import that's killed, or loses power, leaves its whole batch in the index or none of it. If it
   succeeds, every file in its folder is in the batch, or it or its folder is named as skipped.
5. A report hides no words from me unless they stand, in the same order, in a reviewed document.
6. The match that I'm given is the closest of the reviewed candidates. With `--against` it's the
   document that I named, and none that meets the threshold is called too far, however low that is.
7. If the index's files are damaged, I get an error and not a wrong answer.
8. An undo names every still-reviewed document that has a doubtful sentence, and at any threshold,
   every later review that resembles what I undid. It changes no mark that I didn't name.
9. Every sentence of a document that `unread` covers is either a sentence of a reviewed document,
   word for word, or is printed in the list exactly once, and never both.
10. No command overwrites a sealed segment. Only `compact` deletes one, and only once every remaining
    text is safely stored. When it succeeds, every remaining document can be shown and reported on.
11. No command touches an index other than the one that it opened.

## Other rules

### Words and sentences
- Case, punctuation and invisible characters are all part of a word.
- A text of under five words is one sequence, and one with no words has no sentence.
- Only a line feed ends a line, so a file whose lines end in a lone CR is all on line 1.
- "Identical" means the same words in the same order. A similarity of 1 doesn't imply it.
- Page numbers count as different words, so a stamp with one on each of many pages gets no warning.

### Imports
- An import drops a byte-order mark. It refuses the whole batch if that has no files, or has a link,
  a pipe or a file that isn't UTF-8.
- A batch's documents are in the order of their paths. So are skipped names, not counting a folder's
  final slash. Those are given even if the batch is a repeat, or is then refused.
- A batch's name can't have a slash, and is used once. Importing the same contents under it again
  only repeats the report, and other contents are refused.
- An import is committed before its report is made. So if it fails after it says "imported", the
  batch is in the index.

### Reports
- A threshold is above 0 and at most 1, with up to four decimal places. Similarities are rounded down
  to four places when they're shown.
- Any reviewed document can be the match, even a later one or one from the same batch. Of equally
  close candidates, an identical one wins, and then the earliest.
- The closest earlier unreviewed document is named if it's closer than the match, or if there's no
  match.
- Changes that are under five words apart are shown as one. What a change removes and what it adds
  never start or end with the same word.
- A report shows the fewest changed words, unless following a long move or a renumbering takes under
  half as much reading. For that, each note of a move counts as a word, and a clause's number as an
  eighth of one.
- A moved passage is abridged if it has at least 12 words. An extra copy of a passage is printed
  whole.
- An unreviewed form can still be compared with reviewed documents, and with those that are too far
  from it or have no words. A reviewed copy of it under another name doesn't make it reviewed.
- `--against` reports on the form's copies as on any other document.

### The reading list
- `also in` puts only commas between its names, and "and" only before a count. A document that has a
  sentence twice is named once.
- A passage's `text` in JSON has a line feed wherever its `+` lines break.

### Marks, undos and withdrawals
- Only `review` makes a document reviewed, and all reviewers share that one mark.
- A name that stands for nothing refuses the whole command. `review`, `report` and `unread` pass over
  a batch's withdrawn documents, and refuse a name that stands for no others.
- Marking a document that's already reviewed doesn't change when it was marked. Marking it after an
  undo does.
- Marks from before the index kept their order come before all new ones. Of two such marks, undoing
  either lists the other if they resemble each other. For doubtful sentences, they count as made
  together.
- An undo lists each document once, in the order of `list`, with the closest undone document that was
  marked before it. Ties go as for a match. Only a document that resembles none gets a count of its
  different doubtful sentences, which has no commas.
- A withdrawal covers only the named documents, so a copy under another name can still be a match.
  A withdrawn document's name stays in `list` for good.

### The index's files
- A command that changes the index waits for the others, and they wait for it.
- A damaged or missing text fails each command that needs it, until its document is withdrawn.
  - `--against` needs the form's text even if there's nothing to compare, and no others but those in
    the report.
  - `unread` needs the texts that it covers, and every reviewed text unless it covers no words.
  - An undo's list needs every reviewed text, or no text at all if no review is later than those
    that it undoes.
  - `compact` needs every remaining text, even with nothing to merge or erase, and without one it
    leaves the index as it was. It says nothing of the keys that it rebuilds or the unlisted segments
    that it erases.
