#!/usr/bin/env python3
# Runs the built program, $PROGRAM, to undo 5,000 contracts of 5,000 words that 5,000 others follow.
# Each of those quotes a few words from two of the first, so a search by keys would miss them.
import os
import random
import subprocess

PROGRAM = os.environ["PROGRAM"]
BATCH_SIZE = 5000
WORDS = 5000

rng = random.Random(1)
old_vocabulary, new_vocabulary = ([f"{letter}{number}" for number in range(5000)] for letter in "ab")


def run(*arguments):
    command = [PROGRAM, "index", *arguments]
    return subprocess.run(command, check=True, stdout=subprocess.PIPE, text=True).stdout.splitlines()


def import_and_review(batch, contracts):
    os.mkdir(batch)
    for number, words in enumerate(contracts):
        with open(f"{batch}/{number:04}", "w") as file:
            file.write(" ".join(words))
    run("import", batch, batch)
    run("review", batch)


old = [rng.choices(old_vocabulary, k=WORDS) for _ in range(BATCH_SIZE)]
new = [rng.choices(new_vocabulary, k=WORDS) for _ in range(BATCH_SIZE)]
right = []
for number, words in enumerate(new):
    counts = {source: rng.randrange(4) for source in sorted(rng.sample(range(BATCH_SIZE), 2))}
    for at, (source, shared) in zip((100, 200), counts.items()):
        words[at : at + shared + 4] = old[source][: shared + 4]
    source, shared = max(counts.items(), key=lambda count: count[1])
    if shared > 0:
        right.append(
            f"check again: new/{number:04} resembles old/{source:04} "
            f"(0.000{shared}, {shared} of {2 * (WORDS - 4) - shared} sequences)"
        )

run("init")
import_and_review("old", old)
import_and_review("new", new)
assert run("review", "--undo", "old", "--threshold", "0.0001") == right
