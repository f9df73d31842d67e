#!/usr/bin/env python3
# Runs the built program, $PROGRAM, on 5,000 contracts of 5,000 words against 5,000 reviewed ones.
# They share stock clauses, but none resembles another.
import collections
import json
import random

from helpers import document_names, import_batch, run

BATCH_SIZE = 5000
CLAUSES = 250
CLAUSE_WORDS = 20

rng = random.Random(1)


def wording(clause):
    return f"Clause {clause} {'so ' * (CLAUSE_WORDS - 3)}ends."


def as_text(clauses):
    return "\n".join(map(wording, clauses))


# Returns each contract's clauses, of which a fifth are from the stock.
def draw_batch(batch, stock):
    return {
        name: [
            rng.choice(stock) if rng.random() < 0.2 else rng.getrandbits(48) for _ in range(CLAUSES)
        ]
        for name in document_names(batch, BATCH_SIZE)
    }


old = draw_batch("old", range(0, 50_000))
new = draw_batch("new", range(25_000, 75_000))
run("init")
import_batch("old", old, as_text)
run("review", "old")
import_batch("new", new, as_text)

read = set().union(*old.values())
unread = collections.defaultdict(list)
for name, clauses in new.items():
    for clause in dict.fromkeys(clauses):
        if clause not in read:
            unread[clause].append(name)

lines = run("unread", "new").splitlines()
assert [line[6:] for line in lines if line.startswith("    + ")] == list(map(wording, unread))
total = BATCH_SIZE * CLAUSES * CLAUSE_WORDS
assert lines[-1] == f"to read: {len(unread) * CLAUSE_WORDS} of {total} words"

lines = run("unread", "new", "--json").splitlines()
assert len(lines) == len(new)
for name, entry in zip(new, map(json.loads, lines)):
    assert (entry["name"], entry["words"]) == (name, CLAUSES * CLAUSE_WORDS)
    for passage in entry["passages"]:
        for at, text in enumerate(passage["text"].split("\n"), passage["line"] - 1):
            clause = new[name][at]
            assert text == wording(clause) and [name, *passage["also_in"]] == unread.pop(clause)
assert not unread

run("review", "new")
assert run("review", "--undo", "old").splitlines() == [
    f"check again: {name} shares {len(read.intersection(clauses))} sentences with what was undone"
    for name, clauses in new.items()
]
