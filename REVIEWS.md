# Reviews

Bugs 1 to 4 have been fixed, and a scan with only a stamp now gets a warning. The owner decided that
the other points need no change.

## 2027-01-07, at 6b5cc61

Two bugs, both seen on the built program. None was found in `report --against` itself.

### Bug 1: an undo silently leaves out reviews that resemble what it undid

**Input.** f/form.txt has this line, and b/a.txt has the same with `$4334` in place of `$0`.

    The Buyer shall pay a fee of $0 for each quarter, within sixty days of receiving a correct invoice from the Supplier, by bank transfer to the account that the Supplier has named.

Then:

    neardup ix init
    neardup ix import f f
    neardup ix review f
    neardup ix import b b
    neardup ix report b --against f/form.txt    # 0.7058, and only the fee is shown as changed
    neardup ix review b
    neardup ix review --undo f

**Right answer.** `check again: b/a.txt resembles f/form.txt (0.7058, 24 of 34 sequences)`, by rule 8
of NOTES.md and "Undoing a review" in README.md. README.md allows a missed match because that "only
means more to read". Here it leaves a contract reviewed on words that nobody has read.

**What it did.** It listed nothing and exited with 0, and did the same with `--threshold 0.0001`.

That's rare at the default threshold: 7 of the fees from $1 to $10000. It's common at the lower ones
that `--against` invites. I took a price schedule of 300 rows with no full stops, and 200 copies with
about 70% of the prices changed. At `--threshold 0.4`, `--against` hid words of all 200, and undoing
the form at that threshold left out 43.

### Bug 2: with an older catalog in place, a command that fails deletes the index's texts

**Input.** The catalog is put back from a backup, as one might do after "catalog is damaged".

    neardup ix init
    neardup ix import jan sample/january
    neardup ix import feb sample/february
    cp ix/catalog older
    neardup ix compact
    cp ix/catalog newer
    cp older ix/catalog
    neardup ix compact

**Right answer.** Exit with 1 and change no file. NOTES.md says that if a text is missing, `compact`
"exits with 1 and leaves the index as it was". Before that last command, putting `newer` back makes
the index work again.

**What it did.** It exited with 1, saying that segment-1 is missing, and without a word deleted
segment-3, which held every text. Only the catalog was left, and putting `newer` back no longer helped.
Likewise, with a catalog from before the last import, the refused command `review nope` deleted that
batch's segment.

### For the owner to decide

Each of these was tried. They break no stated rule, or are named in README.md or NOTES.md, but could
hurt a user.

- **An undo's list can be lost for good.** If an unrelated reviewed text is damaged, or the output's
  disk is full, the undo stands and exits with 1. Repeating it lists nothing, even after marking the
  document again. Should there be a way to get the list back?
- **Withdrawing a reviewed document names no review that leaned on it,** and its review can't be undone
  afterwards. Someone who withdraws a wrongly marked form has to know to undo it first.
- **An undone document's words can still count as read.** After `review jan feb` on the samples,
  `review --undo jan` lists nothing, and `unread jan` gives 22 of its 197 words. The ticket accepts
  that. But with separate marks it's 22 words too, because the contract that's listed to check again
  vouches for the one that it leaned on, until it's undone as well.
- **A later unreviewed copy isn't named.** Import one folder as m1 and then as m2, and `report m1` says
  nothing of m2. NOTES.md says so among its other rules, but its rule 2 has no such exception.
- **An unreviewed form is refused,** though the ticket allows any document. This is the open question
  in NOTES.md.
- **File names that aren't UTF-8 can print alike.** Müller.txt and Möller.txt in Latin-1 both print as
  `M�ller.txt`, which no command accepts. The original bytes do work as a name.

### What else was tried, with no bug found

- 250 random histories of 25 commands against a separate model: matches and ties, `--against`,
  passages and their lines, `unread`, undo lists at 0.7 and above, withdrawals and `compact`. The texts
  had repeats, moved clauses, Unicode spaces, report marks as words, or fewer than five words.
- Thresholds at the edge, wrong form names, empty forms, terminal codes, odd batch and file names,
  links, an index inside its own batch, importing a report, and piping `list` into `review --undo`.
- A segment or catalog cut short, 60 rounds of killing `import` and `compact`, and eight commands at once.
- Size: 5,000 contracts with all their clauses shuffled (import 15 s, `--against` 3 s), documents of a
  million words (under 1 s), a form of 100,000 words, repetitive tables, and 20,000 empty scans (3 s).

## 2027-01-08, at 33e2be4

Two more bugs, both seen on the built program. Bugs 1 and 2 weren't tried again, as no code has changed.

### Bug 3: if the index's path is switched during a command, the index that's now there is destroyed

**Input.** A team reaches its index through a link, and points that at another index while an import
runs. `big` has 5,000 contracts of 5,000 words.

    neardup a init
    neardup b init
    neardup b import jan sample/january
    neardup b import feb sample/february
    neardup b review jan
    ln -s a current
    neardup current import big big & sleep 0.1; ln -sfn b current; wait

**Right answer.** The import finishes in `a`, or fails and adds nothing. Either way `b` keeps its
documents and marks. README.md says that a command happens whole or not at all, and that no change to
the catalog loses a document.

**What it did,** in 5 of 5 runs. It said "imported 5,000 documents", and then exited with 1, saying that
segment-1 is damaged. `a` lists nothing. `b` lists only `big`, whose texts it doesn't have, and its own
three documents and its mark are gone. The next `review` on `b` deleted february's texts too.

No link is needed. I restored a backup of the whole folder, as README.md advises, while `compact` ran:

    neardup ix init
    neardup ix import jan sample/january
    neardup ix import big big
    cp -r ix backup
    neardup ix compact & sleep 0.1; mv ix ix.old; mv backup ix; wait

In 1 of 3 runs, and again on a larger index, `compact` exited with 0 and said nothing, having deleted
every segment of the restored backup. Only ix.old still worked. The other two runs failed harmlessly.

### Bug 4: once 250 clauses are renumbered, a report shows false changes and moves, and can hide a real change

**Input.** The contract adds one clause at the top, which renumbers the rest, and changes one amount.

    mkdir f b
    awk 'BEGIN { for (i = 1; i <= 300; i++) print "The Supplier shall deliver", i % 7 + 2,
      "crates to the depot within thirty days of each order, at its own risk and cost." }' > rows
    nl -w1 -s'. ' rows > f/form.txt
    (echo "The Buyer may end this Agreement at once."; sed '100s/4 crates/5 crates/' rows) |
      nl -w1 -s'. ' > b/a.txt
    neardup ix init
    neardup ix import f f
    neardup ix review f
    neardup ix import b b
    neardup ix report b --against f/form.txt

**Right answer.** The new clause, the new numbers, and 4 crates changed to 5 at line 101. Nothing has
moved. That's just what it prints with 245 rows in place of 300.

**What it did.** It showed 297 changed amounts and a move from line 1 to line 300, and nothing at line
101. The real change is hidden because the form's next clause has the new amount. The ordinary report
is the same, and so is the fault with 250 rows.

The false moves don't need repetitive text. I numbered 300 different sentences from software licences
(12,000 words), and added one at the top. The report said that 64 of them had moved, as in
`> 33 words moved from line 24`, though their order is the same. With 240 it named none.

README.md allows that the changes "aren't always the shortest possible", and rule 5 holds to the letter.
But it says that `<` and `>` mark a passage that was moved, and offers `report` as the way to see what a
contract reorders. A reviewer can't tell a real move or change from these.

### For the owner to decide

- **A scan with only a stamp passes for one that has been read.** If a lease and a loan both come out as
  `Scanned with CamScanner`, and the lease is reviewed, the loan is "identical" with no warning, and
  `unread` doesn't name it at all. The same goes for pages that hold only byte-order marks. Should a
  very short text get the warning for no text?
- **`compact` can make the texts readable by others.** After `chmod 600 ix/*`, the catalog kept that
  mode, but the new segment with every contract had 644. Only the folder's mode keeps them private.
- **Direction marks are printed as U+FFFD,** so Hebrew or Arabic text may show `�100`. That's safe, but
  README.md and NOTES.md say that invisible characters are printed as they are.

### What else was tried, with no bug found

- Passages past 500 changed words: a text repeated up to 50 times with a term renamed or a clause added,
  renumbering in the style 1.1 (400 clauses), real revisions of two licences, 20,000 rows put in another
  order, and tables of zeros or of yes and no.
- Batches named `help`, `.`, `..` or `-b`, a folder given as `.` or `..` or with a dot name, repeated,
  shortened and misplaced options, UTF-16 text, `show` on a terminal, and a path that's too long.
- Closed standard streams, too few file handles, a file that can't grow, a batch's file removed or added
  during its import, an index inside another, and a copy of an index made of hard links.
- Size: 100,000 short documents (2 s), 20,000 names in one `review` (3 s), a document of 20 million words
  against its match (14 s), 1,500 batches, and 5,000 contracts of 10,000 words with 150 scanning errors
  each against 5,000 more (30 s).
