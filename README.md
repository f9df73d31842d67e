# neardup

An index of contracts for a due diligence team. For each document in a new batch, it finds the
closest one that has been reviewed, and shows only the passages that differ. It can also list each
sentence of a batch that nobody has read, once, or compare contracts with your standard form.

## Using it

`stet build` writes the program to tmp/main. Put that on your PATH as `neardup`. A batch is a folder
of UTF-8 text files, and sample/ has three.

    neardup index init
    neardup index import january sample/january
    neardup index review january
    neardup index import february sample/february

The last command prints this. `-` marks words that only the match has, `+` words that only the new
document has, and `<` and `>` a passage that was moved.

    february/bolt.txt
      reviewed match: january/acme.txt (0.8380, 176 of 210 sequences)
      @ line 7 (line 7 of the match)
          shall pay a fee of
        - $12,000
        + $21,000
          for each quarter, within sixty
      @ line 10 (line 10 of the match)
          correct invoice from the Supplier.
        < 18 words moved to line 22: Each party shall keep the …
          The Supplier warrants that the
      @ line 22 (line 25 of the match)
          it reasonably can to resume.
        > 18 words moved from line 10: Each party shall keep the …
          This Agreement is governed by
    february/memo.txt
      warning: it has almost no text, so read its original
      no reviewed match: 8 words to read

| `neardup INDEX …` | What it does |
|-|-|
| `init` | Makes an empty index in the folder INDEX |
| `import BATCH FOLDER` | Adds the files as BATCH/FILE, and reports on them. It's safe to run again |
| `report NAME…` | Reports again, against whatever has been reviewed by now |
| `report NAME… --against FORM` | Compares each of them with the document FORM instead |
| `unread NAME…` | Lists each unread sentence of the unreviewed documents among them, once |
| `review NAME…` | Marks documents as reviewed, or with `--undo` as unreviewed |
| `withdraw NAME…` | Takes documents out of use for good |
| `list`, `show NAME` | Lists the documents with their status, or prints one |
| `compact` | Merges the segments, erases withdrawn texts and rebuilds damaged keys. It fails if a remaining text is damaged or missing |

A NAME is a document, a batch or a folder in one. `import` and `report` take `--threshold`, which is
0.7 by default. They and `unread` take `--json`, which prints a line for each document. The exit code
is 1 for a failure and 2 for a wrong command line.

`import` passes over files and folders whose names start with a dot, and names each on standard
error, as in `skipped: .NET licence.txt` or `skipped: legal/.git/`.

A scan may come out with no words, or with just a stamp such as "Scanned with CamScanner". So if a
document has fewer than 12 different words, every report and `unread` warn you to read its original.
Its JSON lines end with `"almost_no_text":true`, unless it has no words at all. A longer stamp isn't
noticed.

### Working through a batch

`unread` gives a stock clause once, however many contracts have it, and not at all if any reviewed
contract has it. So it helps with a first batch too. After the commands above,
`neardup index unread february` prints this.

    february/bolt.txt
      @ line 7
        + The Buyer shall pay a fee of $21,000 for each quarter, within sixty days of
        + receiving a correct invoice from the Supplier.
    february/memo.txt
      warning: it has almost no text, so read its original
      @ line 1
        + The lease on the warehouse ends in June.
    to read: 30 of 205 words

1. Read the list from the top. If other contracts that it covers have a passage too, a line such as
   `also in: feb/core.txt, feb/dyer.txt, feb/east.txt and 34 more` follows, and `--json` names them
   all. If a document has no text, or almost none, you're warned to read its original.
2. Use `show NAME` to see a passage in its setting, and `report NAME` to see what a contract drops.
3. Mark what you've finished with `review NAME…`, in the order of `list`. A contract is finished only
   when you've read the list down to its place, even if it has no passage, since its sentences may
   be listed under earlier contracts. Marking it makes all of them count as read.
4. Run `unread february` again to carry on. At the end, `review february` marks the rest.

A sentence ends at a word that ends in ".", if it has at least 12 words by then and at least 12
remain. So a heading or a bare "None." stays with its neighbours. Layout doesn't count.

### Comparing with a standard form

A report hides a negotiated clause if the match has it too. With `--against`, one document that you
name takes the place of every match.

    neardup index import forms sample/forms
    neardup index review forms/supply.txt
    neardup index report february --against forms/supply.txt

The change at line 14 is new here, since january/acme.txt has it too.

    february/bolt.txt
      against: forms/supply.txt (0.7953, 171 of 215 sequences)
      @ line 7 (line 7 of the match)
          shall pay a fee of
        - $12,000
        + $21,000
          for each quarter, within sixty
      @ line 10 (line 10 of the match)
          correct invoice from the Supplier.
        < 18 words moved to line 22: Each party shall keep the …
          The Supplier warrants that the
      @ line 14 (line 17 of the match)
          may end this Agreement on
        - thirty
        + ninety
          days' written notice, or at
      @ line 22 (line 25 of the match)
          it reasonably can to resume.
        > 18 words moved from line 10: Each party shall keep the …
          This Agreement is governed by
    february/memo.txt
      warning: it has almost no text, so read its original
      too far from forms/supply.txt: 8 words to read

- Review the form first. The report leaves out the words that a contract shares with it, so it fails
  if that would hide words when neither of the two has been reviewed.
- A document is too far if it's below `--threshold`. None that meets it is missed, however low it is.
- The form itself is left out. Only the ordinary report names copies and closer documents.
- With `--json`, a line has `against` in place of `reviewed_match`, and no `closer_unreviewed`. For a
  document that's too far, `against` and `passages` are null.

### Undoing a review

A document that was reviewed from its differences leans on its match. So `review --undo` lists each
document that's still reviewed, if it resembles one that this command made unreviewed, and was marked
by a later command than that one was. It takes `--threshold` too, and misses no resemblance that meets
it, however low it is. The listed documents stay reviewed.

    check again: february/bolt.txt resembles january/acme.txt (0.8380, 176 of 210 sequences)

A document that was reviewed from the reading list can lean on one that it doesn't resemble. An undone
document's sentence is doubtful if that document was marked by an earlier command than every
still-reviewed one that has the sentence. Any other reviewed document that has one is listed too, at
any threshold.

    check again: feb/core.txt shares 2 sentences with what was undone

## Limits

**Reports**
- An ordinary report can miss a match, as "How it works" explains. It names no later unreviewed copy.
- A report follows renumbered clauses as long as the match's words, times those removed and added, come
  to at most ten billion. That's about 5,000 clauses in a million words, or 15,000 clauses of 20
  words. Beyond that it may show false changes and moves, which can hide a real change.
- So may a report on clauses that differ from each other in only a word or two, since it can then be
  as short to change those words as the numbers. It tells the two apart if the numbers are written as
  `12.`, `4.2.` or `(3)`, and one document has more of them.
- Words are split only at white space, so near copies in Chinese, Japanese or Thai may be missed.

**The reading list**
- A full stop, as in "Inc.", isn't always a sentence's end, so a passage may start or stop in the
  middle of one.
- A sentence may mean something else in another contract, as when its terms are defined differently.
- Only `report` shows what a contract leaves out or reorders.

**Undos and withdrawals**
- Keep an undo's list, since undoing the same documents again prints nothing. An undo stands even if
  its list fails with exit code 1, as it may on a damaged text or a full disk. That list is then lost.
- Withdrawing a reviewed document names no review that leaned on it, so undo it first.
- An undo lists no document that was marked by the same command as the undone one. So if you mark a
  batch all at once and undo one contract, the sentences that it shares still count as read.
- An undone document's sentences also count as read while a document that's listed to check again has
  them.
- An undo's list goes one step. A document that leaned only on a listed one appears when you undo
  that one.

**Characters and file names**
- If several of a batch's files aren't UTF-8, the import that refuses it names only one. ASCII text
  that was saved as UTF-16 with no byte-order mark is imported, NULs and all.
- File names that aren't UTF-8 can print alike.
- Control characters and direction marks are printed as U+FFFD, except in JSON, and by `show` to a
  file or a pipe. Other invisible characters, such as a zero-width space, are printed as they are, so
  a `-` word and a `+` word can look alike.

**The index's files**
- New segments don't keep a private file mode. Only the folder's mode keeps the texts private.
- The index's folder may be reached through a link, but its catalog and segments can't be links.
- A `compact` that succeeds erases every segment that the catalog doesn't list, such as a killed
  import's. So if you put back an older catalog, you can return to the newer one only until then.

## How it works

Similarity is the share of two documents' five-word sequences that are in both (the Jaccard index).
Each document gets a MinHash signature of 128 hashes, in 32 bands with a key for each. An import
seals its texts and sorted keys in a segment file, and commits by replacing the catalog. Its keys are
then joined against every segment, and documents that share a key are compared exactly.

So the similarities are exact, but a report can miss a match, which only means more to read:

| Similarity | 1 | 0.8 | 0.7 | 0.6 | 0.5 | 0.4 | 0.3 |
|-|-|-|-|-|-|-|-|
| Chance that the pair is compared | always | over 99.9999% | 99.98% | 98.8% | 87% | 56% | 23% |

On four cores, importing 5,000 contracts of 5,000 words against 5,000 earlier ones takes about 4 s
and 100 MB if they come from 200 templates. It takes 8 s if they all come from one, since that time
grows with the number of pairs, and 16 s if each of those has 60 edits. The most memory that such a
batch took was 1 GB, when its contracts shared their boilerplate and nothing else.

The index doesn't store sentences. `unread` and an undo cut them from the texts, and compare all their
words. For 5,000 such contracts against 5,000 reviewed ones, `unread` takes 1.5 s and 35 MB if they
come from templates, and 5 s and 600 MB if no sentence repeats.

An undo uses no keys, and compares every later review with every undone document exactly. Undoing
5,000 such reviews that 5,000 others follow takes 5 to 9 s and 300 MB if they come from templates, and
about 600 MB if nothing repeats. The slowest that was tried, with texts of only seven different words,
took 15 s.

`--against` uses no keys, and compares each document with the form exactly. For 5,000 contracts of
5,000 words, that takes about 2 s and 130 MB if they have some 50 edits each. It took up to 10 s
and 730 MB at a low threshold, when they differed from the form throughout.

## What's proved and what's tested

The proofs don't rule out a crash, and they suppose that the index's files don't change while they're
read. Three things that the rules below rely on are only tested:
- The text that's read for a document is the one that was imported under its name, and the catalog
  reads back as it was saved.
- The names and the threshold that you type are the ones that are used.
- What's been worked out is printed rightly, with its names, counts, warnings and line numbers, and in
  order. Where some of the printing is proved, the rule says so.

**Similarities are exact.**
- Proved: a text's words are all that stands between white space, and its sequences are every run of
  five of them, or all of a shorter text. A match's counts are the exact counts for the two texts,
  its similarity is rounded down, and it says "identical" just when the words are the same. A
  similarity meets the threshold just when its exact fraction does.
- Checked at run time: a report's candidates are compared in a quicker way. Each reported one is
  counted again by the proved comparison, and the program stops if the two differ.
- Only tested: the quick counts for the candidates that lose.

**Nothing that's withdrawn, or below the threshold, is offered.**
- Proved: in an ordinary report, each match is a reviewed document, each "not yet reviewed" one is
  unreviewed, neither is withdrawn, and both meet the threshold.

**The match is the closest reviewed candidate.**
- Proved, of the step that chooses among the candidates: if a reviewed one meets the threshold, the
  closest is the match. Of equally close ones, an identical one wins, and then the earliest. The
  closest earlier unreviewed document is chosen in the same way, and is named just when it's closer
  than the match, or there's no match.
- Only tested: how often a text that's similar but not identical becomes a candidate, and that the
  search passes each choice on to the report.

**Identical texts are always found.** An ordinary report names a copy if one is earlier or reviewed.
Each of these steps is proved:
1. Texts that differ only in white space get the same 32 keys.
2. Sorting keys into a segment's blocks leaves each one listed there, with its document.
3. A join gives every remaining document that any segment lists under one of its keys.
4. A document that's listed under its own keys is grouped with all the others under those keys.
5. If one of those is an earlier copy that isn't withdrawn, an identical document is named, at any
   threshold.

No one claim joins those steps, so the rule as a whole is only tested. What lies between them is that
`import` and `compact` file each document under its keys, that a segment's bytes reach its file, and
that the search asks for each document's keys and passes on its own answer. Those are tested against
a model that compares every pair, and by the built program on 4,000 contracts.

**No words are hidden.**
- Proved: each word of a document that has a match is printed on a `+` line, unless the match has it
  in the same run of words. That run is at least five words long, or else opens or closes both
  documents. Only characters that are unsafe in a terminal are replaced.
- Proved: outside the changes, the two documents have the same words in the same order. Each change
  has a passage, which holds all of its added and removed words in order, spelled out or as a move.
  A move is at least 12 words long, is word for word the same, stays inside one change on each side,
  and overlaps no other.
- Proved: every `+` and `-` line of a document's passages is in the report, and its JSON line holds
  all that was found. A command that makes a report and exits with 0 has written all of it.
- Only tested: that a line which repeats is printed each time, the words around a passage, the printed
  notes of moves, and that each document that was asked for reaches the report with its passages. One
  test rebuilds documents from their matches and the printed report.

**Little that has been read is shown again.**
- Proved: the words that a change removes and those that it adds neither start nor end alike.
- Only tested: no run of 12 words is printed both as removed and as added, and renumbering shows just
  the numbers and the real changes. The changes aren't always the shortest possible.

**A comparison with the form is exact, and is with the document that you named.**
- Proved, if the report succeeds: the form is the document with that very name, and isn't withdrawn.
  Every other remaining document that was named is compared with it. A document's counts are exact,
  it's "identical" just when the words are the same, and it's too far just when its exact fraction is
  below the threshold.
- Proved: its passages are those that the form would give as a match, so what's proved of passages
  above holds for them. They leave out words only if the form or the document itself is reviewed.
- Proved: each of their `+` and `-` lines is printed, a JSON line holds the whole comparison, and a
  report that exits with 0 has been written whole. Making it writes to no file.
- Only tested: that a report is refused only when it should be, and that each document comes once.
  Random batches are compared with a plain model, and the built program is run on 5,000 contracts.

**The reading list has each unread sentence exactly once.**
- Proved: a text is cut into sentences just as the rule above says, and no word is left out.
- Proved: the list covers just the unreviewed documents that were named, once each and in the order
  of `list`. A sentence of theirs is in no passage if a reviewed document has it, and otherwise is
  listed exactly once. The passages have those sentences' words and no others.
- Proved: each line of a passage is printed as a `+` line, and an `unread` that exits with 0 has
  written its whole list. Making the list writes to no file.
- Only tested: that each passage is printed just once, that a sentence is listed where it first
  occurs, where passages break, `also in`, the last line and the JSON. Random batches are compared
  with a plain model, and the built program is run on 10,000 contracts.

**Only the named documents are marked.**
- Proved, of every catalog that a command saves: only an import adds documents, and those start
  unreviewed. Only `review` and `withdraw` change a status. They set it for all the documents that
  their names stand for and no others, though `review` passes over withdrawn ones, and they succeed
  only if they've saved it. No change to the catalog loses or renames a document, or undoes a
  withdrawal.
- Only tested: that `init` leaves an existing index alone, and which names are accepted or refused.

**An undo names every later review that resembles what it undid.**
- Proved: a new mark comes after all the marks that were there, and moves none of them. The undo is
  saved before its list is made.
- Proved: a "resembles" line pairs a still-reviewed document with one that this command undid, and
  their counts are exact and meet the threshold. The undone one was marked first, unless both marks
  are from before the index kept their order.
- Proved: an undo that succeeds has found each document that has such a resemblance, at any
  threshold. It's paired with the closest such undone document, with ties as for a match.
- Only tested: that `compact` keeps the order of the marks. Random reviews and undos are compared with
  plain models, and the built program is run on 10,000 contracts.

**An undo names every still-reviewed document that has a doubtful sentence.**
- Proved: an undo that succeeds has found each such document.
- Only tested, against a plain model: that each gets its line, the number of sentences, that no other
  document gets a "shares" line, and that a "resembles" line takes its place.

**A document with little or no text gets a warning.** This is only tested, in every report and list.

**An import leaves out no file without naming it.** This is only tested, on random folders.

**After `compact` succeeds, every remaining document can be shown and reported on.**
- Proved: it succeeds, or saves the catalog, only after it has read every remaining text.
- Only tested, on random damage: that it notices and rebuilds damaged keys, that what it writes reads
  back, and that a damaged text leaves the index's files as they were.

**A command happens whole or not at all.**
- Proved: an import saves the catalog at most once, and only after its segment is sealed. If `compact`
  changes the catalog's segments, it deletes none until it has saved the catalog.
- Checked at run time: whatever is read from the index is checked against its checksum.
- Only tested: a simulated kill, power loss and disk failure at a command's file operations, and
  commands that run at the same time.

**Only `compact` destroys stored texts.**
- Proved: other commands delete nothing but unfinished saves, and `compact` deletes segments only
  after it has read every remaining text. A segment is written only under a name that was just seen to
  be free.
- Only tested, on random histories in which older catalogs are put back: that `compact` deletes just
  the segments that the catalog doesn't list.

**A command stays in the index that it opened,** even if its folder is moved or its link is switched.
- Proved: a command opens at most one folder as an index, and uses no other path except to read a batch.
- Only tested, with a link that's switched at each of a command's file operations: that the command
  finishes as it would have, and the other index is untouched.
