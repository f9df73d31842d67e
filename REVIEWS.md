# Reviews

## 2027-01-07, at 6b5cc61

Two bugs, both seen on the built program. None was found in `report --against` itself.

### Bug 1: an undo silently leaves out reviews that resemble what it undid

**Input.** f/form.txt has this line, and b/a.txt has the same with `$4334` in place of `$0`.

    The Buyer shall pay a fee of $0 for each quarter, within sixty days of receiving a correct invoice from the Supplier, by bank transfer to the account that the Supplier has named.

Then:

    neardup ix init
    neardup ix import f f
    neardup ix review f
    neardup ix import b b
    neardup ix report b --against f/form.txt    # 0.7058, and only the fee is shown as changed
    neardup ix review b
    neardup ix review --undo f

**Right answer.** `check again: b/a.txt resembles f/form.txt (0.7058, 24 of 34 sequences)`, by rule 8
of NOTES.md and "Undoing a review" in README.md. README.md allows a missed match because that "only
means more to read". Here it leaves a contract reviewed on words that nobody has read.

**What it did.** It listed nothing and exited with 0, and did the same with `--threshold 0.0001`.

That's rare at the default threshold: 7 of the fees from $1 to $10000. It's common at the lower ones
that `--against` invites. I took a price schedule of 300 rows with no full stops, and 200 copies with
about 70% of the prices changed. At `--threshold 0.4`, `--against` hid words of all 200, and undoing
the form at that threshold left out 43.

### Bug 2: with an older catalog in place, a command that fails deletes the index's texts

**Input.** The catalog is put back from a backup, as one might do after "catalog is damaged".

    neardup ix init
    neardup ix import jan sample/january
    neardup ix import feb sample/february
    cp ix/catalog older
    neardup ix compact
    cp ix/catalog newer
    cp older ix/catalog
    neardup ix compact

**Right answer.** Exit with 1 and change no file. NOTES.md says that if a text is missing, `compact`
"exits with 1 and leaves the index as it was". Before that last command, putting `newer` back makes
the index work again.

**What it did.** It exited with 1, saying that segment-1 is missing, and without a word deleted
segment-3, which held every text. Only the catalog was left, and putting `newer` back no longer helped.
Likewise, with a catalog from before the last import, the refused command `review nope` deleted that
batch's segment.

### For the owner to decide

Each of these was tried. They break no stated rule, or are named in README.md or NOTES.md, but could
hurt a user.

- **An undo's list can be lost for good.** If an unrelated reviewed text is damaged, or the output's
  disk is full, the undo stands and exits with 1. Repeating it lists nothing, even after marking the
  document again. Should there be a way to get the list back?
- **Withdrawing a reviewed document names no review that leaned on it,** and its review can't be undone
  afterwards. Someone who withdraws a wrongly marked form has to know to undo it first.
- **An undone document's words can still count as read.** After `review jan feb` on the samples,
  `review --undo jan` lists nothing, and `unread jan` gives 22 of its 197 words. The ticket accepts
  that. But with separate marks it's 22 words too, because the contract that's listed to check again
  vouches for the one that it leaned on, until it's undone as well.
- **A later unreviewed copy isn't named.** Import one folder as m1 and then as m2, and `report m1` says
  nothing of m2. NOTES.md says so among its other rules, but its rule 2 has no such exception.
- **An unreviewed form is refused,** though the ticket allows any document. This is the open question
  in NOTES.md.
- **File names that aren't UTF-8 can print alike.** Müller.txt and Möller.txt in Latin-1 both print as
  `M�ller.txt`, which no command accepts. The original bytes do work as a name.

### What else was tried, with no bug found

- 250 random histories of 25 commands against a separate model: matches and ties, `--against`,
  passages and their lines, `unread`, undo lists at 0.7 and above, withdrawals and `compact`. The texts
  had repeats, moved clauses, Unicode spaces, report marks as words, or fewer than five words.
- Thresholds at the edge, wrong form names, empty forms, terminal codes, odd batch and file names,
  links, an index inside its own batch, importing a report, and piping `list` into `review --undo`.
- A segment or catalog cut short, 60 rounds of killing `import` and `compact`, and eight commands at once.
- Size: 5,000 contracts with all their clauses shuffled (import 15 s, `--against` 3 s), documents of a
  million words (under 1 s), a form of 100,000 words, repetitive tables, and 20,000 empty scans (3 s).
