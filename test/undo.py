#!/usr/bin/env python3
# Runs the built program, $PROGRAM, to undo 5,000 contracts of 5,000 words that 5,000 others follow.
# Each of those quotes a few words from two of the first, so a search by keys would miss them.
import random

from helpers import document_names, import_batch, run

BATCH_SIZE = 5000
WORDS = 5000

rng = random.Random(1)
old_vocabulary, new_vocabulary = ([f"{letter}{number}" for number in range(5000)] for letter in "ab")

old = [rng.choices(old_vocabulary, k=WORDS) for _ in range(BATCH_SIZE)]
new = [rng.choices(new_vocabulary, k=WORDS) for _ in range(BATCH_SIZE)]
right = []
for number, words in enumerate(new):
    counts = {source: rng.randrange(4) for source in sorted(rng.sample(range(BATCH_SIZE), 2))}
    for at, (source, shared) in zip((100, 200), counts.items()):
        words[at : at + shared + 4] = old[source][: shared + 4]
    source, shared = max(counts.items(), key=lambda count: count[1])
    if shared > 0:
        right.append(
            f"check again: new/{number:04} resembles old/{source:04} "
            f"(0.000{shared}, {shared} of {2 * (WORDS - 4) - shared} sequences)"
        )

run("init")
for batch, contracts in (("old", old), ("new", new)):
    import_batch(batch, dict(zip(document_names(batch, BATCH_SIZE), contracts)))
    run("review", batch)
assert run("review", "--undo", "old", "--threshold", "0.0001").splitlines() == right
