# Notes

## Open questions
- **When is a document "reviewed"?** SPEC.md doesn't say. Here it's when someone has run `review`
  on it, and importing isn't enough. All reviewers share that one mark.
- **Should case and punctuation count?** Here they do, since "Company" and "company", or "1,000"
  and "1.000", mean different things in a contract. Only white space is ignored.
- **Does a withdrawal cover copies?** Here it covers the named documents alone. A copy under another
  name is another document, and can still be a match.

## Rules that must always hold
1. A similarity that I'm shown is an exact count of the word sequences that the two documents
   share, and is never below the threshold that I chose.
2. If the same text is already in the index, I'm told so.
3. A withdrawn document is never offered to me as a match.
4. An import that's killed, or loses power, leaves its whole batch in the index or none of it.
5. No words are hidden from me unless they stand, in the same order, in a document that has been
   reviewed.
6. The match that I'm given is the closest of the reviewed candidates.
7. If the index's files are damaged, I get an error and not a wrong answer.
