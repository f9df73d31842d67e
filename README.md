# neardup

A due diligence team receives thousands of contracts, and many are one template with a few clauses
changed. neardup saves the team from reading the same words twice. It keeps the contracts in an index,
finds the closest reviewed match for each new one, and shows only the passages that differ. It can also
list each sentence of a batch that nobody has read, once, or compare contracts with your standard form.

## Using it

A batch is a folder of UTF-8 text files, and sample/ has three. Run these commands in the project's
folder. They build the program, make an index in the folder `index`, import January's batch, mark it
as reviewed, and import February's.

    stet build -o tmp/neardup
    export PATH="$PWD/tmp:$PATH"
    neardup index init
    neardup index import january sample/january
    neardup index review january
    neardup index import february sample/february

The last command prints this. `-` marks words that only the match has, `+` words that only the new
document has, and `<` and `>` a passage that was moved. The similarity, 0.8380, is the share of the two
documents' five-word sequences that are in both.

    february/bolt.txt
      reviewed match: january/acme.txt (0.8380, 176 of 210 sequences)
      @ line 7 (line 7 of the match)
          shall pay a fee of
        - $12,000
        + $21,000
          for each quarter, within sixty
      @ line 10 (line 10 of the match)
          correct invoice from the Supplier.
        < 18 words moved to line 22: Each party shall keep the …
          The Supplier warrants that the
      @ line 22 (line 25 of the match)
          it reasonably can to resume.
        > 18 words moved from line 10: Each party shall keep the …
          This Agreement is governed by
    february/memo.txt
      warning: it has almost no text, so read its original
      no reviewed match: 8 words to read

| `neardup INDEX …` | What it does |
|-|-|
| `init` | Makes an empty index in the folder INDEX |
| `import BATCH FOLDER` | Adds the files as BATCH/FILE, and reports on them. It's safe to run again |
| `report NAME…` | Reports again, against whatever has been reviewed by now |
| `report NAME… --against FORM` | Compares each of them with the document FORM instead |
| `unread NAME…` | Lists each unread sentence of the unreviewed documents among them, once |
| `review NAME…` | Marks documents as reviewed, or with `--undo` as unreviewed |
| `withdraw NAME…` | Takes documents out of use for good |
| `list`, `show NAME` | Lists the documents with their status, or prints one |
| `compact` | Merges the segments, which are the files that hold the texts, erases withdrawn texts from the disk and rebuilds damaged keys. It fails if a remaining text is damaged or missing |

A NAME is a document, a batch or a folder in one. `import` and `report` take `--threshold`, which is
0.7 by default. They and `unread` take `--json`, which prints a line for each document. The exit code
is 1 for a failure and 2 for a wrong command line.

`import` passes over files and folders whose names start with a dot, and names each on standard
error, as in `skipped: .NET licence.txt` or `skipped: legal/.git/`.

A scan may come out with no words, or with just a stamp such as "Scanned with CamScanner". So if a
document has fewer than 12 different words, every report and `unread` warn you to read its original.
Its JSON lines end with `"almost_no_text":true`, unless it has no words at all. A longer stamp isn't
noticed.

### Working through a batch

`unread` gives a stock clause once, however many contracts have it, and not at all if any reviewed
contract has it. So it helps with a first batch too. After the commands above,
`neardup index unread february` prints this.

    february/bolt.txt
      @ line 7
        + The Buyer shall pay a fee of $21,000 for each quarter, within sixty days of
        + receiving a correct invoice from the Supplier.
    february/memo.txt
      warning: it has almost no text, so read its original
      @ line 1
        + The lease on the warehouse ends in June.
    to read: 30 of 205 words

1. Read the list from the top. If other contracts that it covers have a passage too, a line such as
   `also in: feb/core.txt, feb/dyer.txt, feb/east.txt and 34 more` follows, and `--json` names them
   all. If a document has no text, or almost none, you're warned to read its original.
2. Use `show NAME` to see a passage in its setting, and `report NAME` to see what a contract drops.
3. Mark what you've finished with `review NAME…`, in the order of `list`. A contract is finished only
   when you've read the list down to its place, even if it has no passage, since its sentences may
   be listed under earlier contracts. Marking it makes all of them count as read.
4. Run `unread february` again to carry on. At the end, `review february` marks the rest.

A sentence ends at a word that ends in ".", if it has at least 12 words by then and at least 12
remain. So a heading or a bare "None." stays with its neighbours. Layout doesn't count.

### Comparing with a standard form

A report hides a negotiated clause if the match has it too. With `--against`, one document that you
name takes the place of every match.

    neardup index import forms sample/forms
    neardup index review forms/supply.txt
    neardup index report february --against forms/supply.txt

The last command prints this. The change at line 14 is new here, since january/acme.txt has it too.

    february/bolt.txt
      against: forms/supply.txt (0.7953, 171 of 215 sequences)
      @ line 7 (line 7 of the match)
          shall pay a fee of
        - $12,000
        + $21,000
          for each quarter, within sixty
      @ line 10 (line 10 of the match)
          correct invoice from the Supplier.
        < 18 words moved to line 22: Each party shall keep the …
          The Supplier warrants that the
      @ line 14 (line 17 of the match)
          may end this Agreement on
        - thirty
        + ninety
          days' written notice, or at
      @ line 22 (line 25 of the match)
          it reasonably can to resume.
        > 18 words moved from line 10: Each party shall keep the …
          This Agreement is governed by
    february/memo.txt
      warning: it has almost no text, so read its original
      too far from forms/supply.txt: 8 words to read

- Review the form first. The report leaves out the words that a contract shares with it, so it fails
  if that would hide words when neither of the two has been reviewed.
- A document is too far if it's below `--threshold`. None that meets it is missed, however low it is.
- The form itself is left out. Only the ordinary report names copies and closer documents.
- With `--json`, a line has `against` in place of `reviewed_match`, and no `closer_unreviewed`. For a
  document that's too far, `against` and `passages` are null.

### Undoing a review

A document that was reviewed from its differences leans on its match. So `review --undo` lists each
document that's still reviewed, if it resembles one that this command made unreviewed, and was marked
by a later command than that one was. It takes `--threshold` too, and misses no resemblance that meets
it, however low it is. The listed documents stay reviewed.

    check again: february/bolt.txt resembles january/acme.txt (0.8380, 176 of 210 sequences)

A document that was reviewed from the reading list can lean on one that it doesn't resemble. An undone
document's sentence is doubtful if that document was marked by an earlier command than every
still-reviewed one that has the sentence. Any other reviewed document that has one is listed too, at
any threshold.

    check again: feb/core.txt shares 2 sentences with what was undone

## Limits

**Reports**
- An ordinary report can miss a match, as "How it works" explains. It names no later unreviewed copy.
- A report follows renumbered clauses as long as the match's words, times those removed and added, come
  to at most ten billion. That's about 5,000 clauses in a million words, or 15,000 clauses of 20
  words. Beyond that it may show false changes and moves, which can hide a real change.
- So may a report on clauses that differ from each other in only a word or two, since it can then be
  as short to change those words as the numbers. It tells the two apart if the numbers are written as
  `12.`, `4.2.` or `(3)`, and one document has more of them.
- Words are split only at white space, so near copies in Chinese, Japanese or Thai may be missed.

**The reading list**
- A full stop, as in "Inc.", isn't always a sentence's end, so a passage may start or stop in the
  middle of one.
- A sentence may mean something else in another contract, as when its terms are defined differently.
- Only `report` shows what a contract leaves out or reorders.

**Undos and withdrawals**
- Keep an undo's list, since undoing the same documents again prints nothing. An undo stands even if
  its list fails with exit code 1, as it may on a damaged text or a full disk. That list is then lost.
- Withdrawing a reviewed document names no review that leaned on it, so undo it first.
- An undo lists no document that was marked by the same command as the undone one. So if you mark a
  batch all at once and undo one contract, the sentences that it shares still count as read.
- An undone document's sentences also count as read while a document that's listed to check again has
  them.
- An undo's list goes one step. A document that leaned only on a listed one appears when you undo
  that one.

**Characters and file names**
- If several of a batch's files aren't UTF-8, the import that refuses it names only one. ASCII text
  that was saved as UTF-16 with no byte-order mark is imported, NULs and all.
- File names that aren't UTF-8 can print alike.
- Control characters and direction marks are printed as U+FFFD, except in JSON, and by `show` to a
  file or a pipe. Other invisible characters, such as a zero-width space, are printed as they are, so
  a `-` word and a `+` word can look alike.

**The index's files**
- New segments don't keep a private file mode. Only the folder's mode keeps the texts private.
- The index's folder may be reached through a link, but its catalog and segments can't be links.
- A `compact` that succeeds erases every segment that the catalog doesn't list, such as a killed
  import's. So if you put back an older catalog, you can return to the newer one only until then.

## How it works

Similarity is the share of two documents' five-word sequences that are in both (the Jaccard index).
Each document gets a MinHash signature of 128 hashes, in 32 bands with a key for each. An import
seals its texts and sorted keys in a segment file, and commits by replacing the catalog. Its keys are
then joined against every segment, and documents that share a key are compared exactly.

So the similarities are exact, but a report can miss a match, which only means more to read:

| Similarity | 1 | 0.8 | 0.7 | 0.6 | 0.5 | 0.4 | 0.3 |
|-|-|-|-|-|-|-|-|
| Chance that the pair is compared | always | over 99.9999% | 99.98% | 98.8% | 87% | 56% | 23% |

On four cores, importing 5,000 contracts of 5,000 words against 5,000 earlier ones takes about 4 s
and 100 MB if they come from 200 templates. It takes 8 s if they all come from one, since that time
grows with the number of pairs, and 16 s if each of those has 60 edits. The most memory that such a
batch took was 1 GB, when its contracts shared their boilerplate and nothing else.

The index doesn't store sentences. `unread` and an undo cut them from the texts, and compare all their
words. For 5,000 such contracts against 5,000 reviewed ones, `unread` takes 1.5 s and 35 MB if they
come from templates, and 5 s and 600 MB if no sentence repeats.

An undo uses no keys, and compares every later review with every undone document exactly. Undoing
5,000 such reviews that 5,000 others follow takes 5 to 9 s and 300 MB if they come from templates, and
about 600 MB if nothing repeats. The slowest that was tried, with texts of only seven different words,
took 15 s.

`--against` uses no keys, and compares each document with the form exactly. For 5,000 contracts of
5,000 words, that takes about 2 s and 130 MB if they have some 50 edits each. It took up to 10 s
and 730 MB at a low threshold, when they differed from the form throughout.

## What's proved and what's tested

`stet prove` shows that what's proved holds for every input. `stet test --scripts` tries the rest on
examples, on random batches against plain models, and on the built program with up to 10,000 contracts.

The proofs don't rule out a crash, and they suppose that the index's files don't change while they're
read. They rely on three things that are only tested: texts and the catalog read back as they were
saved, the command uses the names and threshold that you typed, and its answers are printed in order
with the right names, counts and line numbers.

### Reports

Proved:
- A reported similarity comes from exact counts, and meets the threshold. For an ordinary report,
  that's because the counts are checked on every call, and the program stops if they're wrong.
- A match is a reviewed document, and no withdrawn one is offered.
- When a report shows how a document differs, each of its words is printed on a `+` line, unless the
  match or the form has it in the same run of words. That run has at least five words, or opens or
  closes both documents.
- `--against` compares with the document that you named, and calls another too far just when it's
  below the threshold. It hides words only if one of the two has been reviewed.

Only tested:
- An earlier or reviewed copy is always named, and the match is the closest reviewed candidate. The
  main steps of that search are proved one by one, but the whole of it isn't.
- A text that's similar but not identical is very likely to be found.
- Moved and renumbered clauses aren't shown again in full, and a changed line that repeats is printed
  each time.
- `--against` is refused only when it should be.
- A document with little or no text gets a warning, here and in the reading list.

### The reading list

Proved:
- It covers just the unreviewed documents that you named. Each of their sentences is left out if a
  reviewed document has it, and otherwise is in exactly one passage. Every passage is printed.

Only tested:
- A passage is printed only once, where its sentences first occur. Its `also in` line, the totals and
  the JSON are right.

### Reviews, undos and withdrawals

Proved:
- New documents start unreviewed. Only `review` and `withdraw` change a status, and just that of the
  documents that you named. No change to the catalog loses a document or undoes a withdrawal.
- An undo that succeeds has found every reviewed document that has a doubtful sentence, and every
  later review that resembles what it undid, with exact counts for the closest undone document.

Only tested:
- Each of those documents gets its line, with the right number of sentences, and no other does.
- `compact` keeps the order in which documents were marked, and `init` leaves an existing index alone.

### The index's files

Proved:
- An import saves the catalog at most once, and only after its whole segment is sealed.
- Only `compact` deletes segments, and only after it has read every remaining text and saved any new
  catalog. A segment is written only under a name that was just seen to be free.
- A command opens at most one folder as its index, and uses no other path except to read a batch.

Only tested:
- A command happens whole or not at all, through a simulated kill, power loss or disk failure. Two
  that run at once act as if one ran after the other.
- An import leaves out no file without naming it.
- Damage gives an error and not a wrong answer, since every read is checked against a checksum.
  `compact` rebuilds damaged keys, and once it succeeds, every remaining document can be reported on.
- `compact` deletes just the segments that the catalog doesn't list.
- A command finishes in the index that it opened, even if that's moved or its link is switched.
