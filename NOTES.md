# Notes

## Open questions
- **When is a document "reviewed"?** SPEC.md doesn't say. Here it's when someone has run `review`
  on it, and importing isn't enough. All reviewers share that one mark.
- **Should case and punctuation count?** Here they do, since "Company" and "company", or "1,000"
  and "1.000", mean different things in a contract. Only white space is ignored.
- **Does a withdrawal cover copies?** Here it covers the named documents alone. A copy under another
  name is another document, and can still be a match.
- **Should a report name a later, unreviewed copy?** Here it doesn't. "Already in the index" in rule 2
  means earlier, so of two unreviewed copies, only the later one's report names the other.
- **Should `review --undo` reach the documents that leaned on it?** Here it doesn't. If A is marked
  by mistake, and B is then reviewed from its differences alone, B stays reviewed once A's mark is
  undone. It then hides words that nobody has read, even in A's report. The alternative is to record
  which match each review relied on.
- **Should an import pass over dot files without a word?** Here it does, for the sake of .DS_Store
  and .git, so a contract named ".NET licence.txt" is left out too. It could list or refuse them.
- **Should invisible characters be spelled out?** Here a zero-width space, or a byte-order mark after
  a file's start, is part of its word and is printed as it is. So a `-` word and a `+` word can look
  alike. The report could print a code such as <U+200B>.
- **Are there contracts in Chinese, Japanese or Thai?** Here a word is whatever stands between white
  space, so these are compared by whole phrases, and a near copy may get no match. Splitting them by
  character would need a new index format.
- **Should `compact` check or repair an index?** Here it succeeds without reading a lone segment that
  has nothing withdrawn, even a damaged one. It rebuilds damaged keys only after another import or a
  withdrawal. It could rewrite the segment every time.

## Rules that must always hold
1. A similarity that I'm shown is an exact count of the word sequences that the two documents
   share, and is never below the threshold that I chose.
2. If the same text is already in the index, I'm told so.
3. A withdrawn document is never offered to me as a match.
4. An import that's killed, or loses power, leaves its whole batch in the index or none of it.
5. No words are hidden from me unless they stand, in the same order, in a document that has been
   reviewed.
6. The match that I'm given is the closest of the reviewed candidates.
7. If the index's files are damaged, I get an error and not a wrong answer.

## Other rules
- A text of under five words is one sequence.
- Only a line feed ends a line, so a file whose lines end in a lone CR is all on line 1.
- "Identical" means the same words in the same order. A similarity of 1 doesn't imply it.
- Of equally close candidates, an identical one wins, and then the earliest. A batch's documents are
  in the order of their paths.
- Any reviewed document can be the match, even a later one or one from the same batch.
- An earlier unreviewed document is named if it's closer than the match, or if there's no match. It
  never hides any words.
- A threshold is above 0 and at most 1, with up to four decimal places. Similarities are rounded down
  to four places when they're shown.
- Changes that are under five words apart are shown as one. What a change removes and what it adds
  never start or end with the same word.
- A moved passage is abridged if it has at least 12 words. An extra copy of a passage is printed
  whole.
- A document with no words gets a warning, since it may be a scan that gave no text.
- An import passes over files and folders whose names start with a dot, and drops a byte-order mark.
  It refuses the whole batch if that has no files, or has a link, a pipe or a file that isn't UTF-8.
- A batch's name can't have a slash, and is used once. Importing the same contents under it again
  only repeats the report, and other contents are refused.
- An import is committed before its report is made. So if it fails after it says "imported", the
  batch is in the index.
- A name that stands for nothing refuses the whole command. `review` and `report` pass over a batch's
  withdrawn documents, and refuse a name that stands for no others.
- A withdrawn text stays on disk until `compact`, and its name stays in the list for good.
- A damaged text fails each command that needs it, until its document is withdrawn.
- A command that changes the index waits for the others, and they wait for it.
- Control characters are shown as U+FFFD, except in JSON, and by `show` to a file or a pipe.
