# Notes

## Open questions
None.

## Rules that must always hold
1. A similarity that I'm shown is an exact count of the word sequences that the two documents
   share, and is never below the threshold that I chose.
2. If the same text is already in the index, an import or a report without `--against` tells me so.
3. A withdrawn document is never offered to me as a match, or used as a form.
4. An import that's killed, or loses power, leaves its whole batch in the index or none of it.
5. No words are hidden from me unless they stand, in the same order, in a document that has been
   reviewed.
6. Without `--against`, the match that I'm given is the closest of the reviewed candidates.
7. If the index's files are damaged, I get an error and not a wrong answer.
8. An undo names every later review that resembles what I undid, at any threshold, and changes no mark
   that I didn't name.
9. When an import succeeds, every file in its folder is in the batch, or it or its folder is named as
   skipped.
10. When `compact` succeeds, every remaining document can be shown and reported on.
11. Every sentence of a document that `unread` covers is either a sentence of a reviewed document,
    word for word, or is printed in the list exactly once, and never both. So a repeat isn't hidden
    in the sense of rule 5: its words are in the same list.
12. An undo names every still-reviewed document that has a doubtful sentence.
13. When I'm shown a comparison with the form, its counts are exact, and it's with the document that
    I named. No document that meets the threshold is missed, however low that is.
14. Only `compact` deletes a sealed segment, and only once every remaining text is safely stored. No
    command overwrites one.
15. No command touches an index other than the one that it opened.

## Other rules
- Only `review` makes a document reviewed, and all reviewers share that one mark.
- Case and punctuation count. Words are split only at white space, in every language.
- Invisible characters are part of their words, and are printed as they are.
- A text of under five words is one sequence.
- Only a line feed ends a line, so a file whose lines end in a lone CR is all on line 1.
- "Identical" means the same words in the same order. A similarity of 1 doesn't imply it.
- Of equally close candidates, an identical one wins, and then the earliest. A batch's documents are
  in the order of their paths.
- Any reviewed document can be the match, even a later one or one from the same batch.
- An earlier unreviewed document is named if it's closer than the match, or if there's no match. It
  never hides any words. A report names no later unreviewed copy.
- An unreviewed form can still be compared with reviewed documents, and with those that are too far
  from it or have no words. A reviewed copy of it under another name doesn't make it reviewed.
- `--against` leaves out only the form itself, and not its copies. It needs the form's text even if
  there's nothing to compare, and no other texts but those in the report.
- A threshold is above 0 and at most 1, with up to four decimal places. Similarities are rounded down
  to four places when they're shown.
- Changes that are under five words apart are shown as one. What a change removes and what it adds
  never start or end with the same word.
- A report shows the fewest changed words, unless following a long move or a renumbering takes under
  half as much reading. For that, a move counts as a word, and a clause's number as an eighth of one.
- A moved passage is abridged if it has at least 12 words. An extra copy of a passage is printed
  whole.
- Page numbers count as different words, so a stamp with one on each of many pages gets no warning.
- An import passes over files and folders whose names start with a dot, and drops a byte-order mark.
  It refuses the whole batch if that has no files, or has a link, a pipe or a file that isn't UTF-8.
- Skipped names come in the order of their paths, not counting a folder's final slash. They're given
  even if the batch is a repeat, or is then refused.
- A batch's name can't have a slash, and is used once. Importing the same contents under it again
  only repeats the report, and other contents are refused.
- An import is committed before its report is made. So if it fails after it says "imported", the
  batch is in the index.
- A name that stands for nothing refuses the whole command. `review`, `report` and `unread` pass over
  a batch's withdrawn documents, and refuse a name that stands for no others.
- Marking a document that's already reviewed doesn't change when it was marked. Marking it after an
  undo does.
- Marks that were made by one command never put each other in doubt.
- Marks from before the index kept their order come before all new ones. Of two such marks, undoing
  either lists the other if they resemble each other. For doubtful sentences, they count as made
  together.
- An undo lists each document once, in the order of `list`, with the closest undone document that was
  marked before it. Ties go as for a match. Only a document that resembles none gets a count of its
  different doubtful sentences, which has no commas.
- A repeated undo lists nothing, even if the first one's list was lost.
- An undo is saved before its list is made, so it stands even if the list fails with exit code 1.
  If no review is later than those it undoes, it reads no text, and so notices no damage. Otherwise
  it needs every reviewed text.
- `unread` needs the texts that it covers, and every reviewed text unless it covers no words.
- A text of under 24 words is one sentence, and one with no words has none. Only a word whose last
  character is "." can end a sentence, so `end."` and `end?` don't.
- `also in` puts only commas between its names, and "and" only before a count. A document that has a
  sentence twice is named once.
- A passage's `text` in JSON has a line feed wherever its `+` lines break.
- A withdrawal covers only the named documents, so a copy under another name can still be a match.
- A withdrawn text stays on disk until `compact`, and its name stays in the list for good.
- A damaged text fails each command that needs it, until its document is withdrawn.
- `compact` needs every remaining text, even with nothing to merge or erase. If one is damaged or
  missing, it exits with 1 and leaves the index as it was. It rebuilds damaged keys without a word.
- A `compact` that succeeds erases unlisted segments without a word, even with nothing to merge.
- The index's folder may be reached through a link, but its catalog and segments can't be links.
- A command that changes the index waits for the others, and they wait for it.
- Control characters are shown as U+FFFD, except in JSON, and by `show` to a file or a pipe.
