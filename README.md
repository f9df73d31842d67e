# neardup

An index of contracts for a due diligence team. For each document in a new batch, it finds the
closest one that has been reviewed, and shows only the passages that differ.

## Using it

`stet build` writes the program to tmp/main. Put that on your PATH as `neardup`. A batch is a folder
of UTF-8 text files, and sample/ has two.

    neardup index init
    neardup index import january sample/january
    neardup index review january
    neardup index import february sample/february

The last command prints this. `-` marks words that only the match has, `+` words that only the new
document has, and `<` and `>` a passage that was moved.

    february/bolt.txt
      reviewed match: january/acme.txt (0.8380, 176 of 210 sequences)
      @ line 7 (line 7 of the match)
          shall pay a fee of
        - $12,000
        + $21,000
          for each quarter, within sixty
      @ line 10 (line 10 of the match)
          correct invoice from the Supplier.
        < 18 words moved to line 22: Each party shall keep the …
          The Supplier warrants that the
      @ line 22 (line 25 of the match)
          it reasonably can to resume.
        > 18 words moved from line 10: Each party shall keep the …
          This Agreement is governed by
    february/memo.txt
      no reviewed match: 8 words to read

| `neardup INDEX …` | What it does |
|-|-|
| `init` | Makes an empty index in the folder INDEX |
| `import BATCH FOLDER` | Adds the files as BATCH/FILE, and reports on them. It's safe to run again |
| `report NAME…` | Reports again, against whatever has been reviewed by now |
| `review NAME…` | Marks documents as reviewed, or with `--undo` as unreviewed |
| `withdraw NAME…` | Takes documents out of use for good |
| `list`, `show NAME` | Lists the documents with their status, or prints one |
| `compact` | Merges the segments, and erases the texts of withdrawn documents |

A NAME is a document, a batch or a folder in one. `import` and `report` take `--threshold`, which is
0.7 by default, and `--json`, which prints a line for each document. The exit code is 1 for a
failure and 2 for a wrong command line.

## How it works

Similarity is the share of two documents' five-word sequences that are in both (the Jaccard index).
Each document gets a MinHash signature of 128 hashes, in 32 bands with a key for each. An import
seals its texts and sorted keys in a segment file, and commits by replacing the catalog. Its keys are
then joined against every segment, and documents that share a key are compared exactly.

So the similarities are exact, but a match can be missed, which only means more to read:

| Similarity | 1 | 0.8 | 0.7 | 0.6 | 0.5 | 0.4 | 0.3 |
|-|-|-|-|-|-|-|-|
| Chance that the pair is compared | always | over 99.9999% | 99.98% | 98.8% | 87% | 56% | 23% |

On four cores, importing 5,000 contracts of 5,000 words against 5,000 earlier ones takes about 4 s
and 100 MB if they come from 200 templates. It takes 8 s if they all come from one, since that time
grows with the number of pairs. The most memory that such a batch took was 1 GB, when its contracts
shared their boilerplate and nothing else.

## What's proved and what's tested

Proved:
- Given two lists of sequences, the plain comparison counts them exactly. A similarity meets the
  threshold just when its exact fraction does.
- Of the candidates that it's given, the choice is never withdrawn or below the threshold. The match
  is a reviewed document, no reviewed candidate is closer, and an earlier identical one is never
  passed over for one that differs.
- Outside the changes that are found, a document and its match have the same words in the same
  order. Whatever is called moved is word for word the same.
- No change to the catalog loses or renames a document, or undoes a withdrawal.
- An import saves the catalog at most once, and only after its segment is sealed. `compact` removes
  the segments that it merged only after it has saved the catalog.

Checked at run time:
- Candidates are compared in a quicker way. Each reported similarity is counted again by the plain
  comparison, and the program stops if the two differ.
- Whatever is read from the index is checked against its checksum.

Only tested:
- Splitting text into words and sequences, and laying out the changes as passages.
- Finding the candidates, and so that identical texts are always found. The search is tested against
  a model that compares every pair, and the built program on 4,000 contracts.
- That a command happens whole or not at all, with a simulated kill, power loss and disk failure at
  its file operations, and that commands can run at the same time.
