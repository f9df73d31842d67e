#!/usr/bin/env python3
# Runs the built program, $PROGRAM, on 5,000 contracts of 5,000 words against 5,000 reviewed ones.
# They share stock clauses, but none resembles another.
import collections
import json
import os
import random
import subprocess

PROGRAM = os.environ["PROGRAM"]
BATCH_SIZE = 5000
CLAUSES = 250
CLAUSE_WORDS = 20

rng = random.Random(1)


def wording(clause):
    return f"Clause {clause} {'so ' * (CLAUSE_WORDS - 3)}ends."


# Returns each contract's clauses, of which a fifth are from the stock.
def write_batch(batch, stock):
    os.mkdir(batch)
    contracts = {}
    for number in range(BATCH_SIZE):
        name = f"{batch}/{number:04}"
        contracts[name] = [
            rng.choice(stock) if rng.random() < 0.2 else rng.getrandbits(48) for _ in range(CLAUSES)
        ]
        with open(name, "w") as file:
            file.write("\n".join(map(wording, contracts[name])))
    return contracts


def run(*arguments):
    command = [PROGRAM, "index", *arguments]
    return subprocess.run(command, check=True, stdout=subprocess.PIPE, text=True).stdout.splitlines()


old = write_batch("old", range(0, 50_000))
new = write_batch("new", range(25_000, 75_000))
run("init")
run("import", "old", "old")
run("review", "old")
run("import", "new", "new")

read = set().union(*old.values())
unread = collections.defaultdict(list)
for name, clauses in new.items():
    for clause in dict.fromkeys(clauses):
        if clause not in read:
            unread[clause].append(name)

lines = run("unread", "new")
assert [line[6:] for line in lines if line.startswith("    + ")] == list(map(wording, unread))
total = BATCH_SIZE * CLAUSES * CLAUSE_WORDS
assert lines[-1] == f"to read: {len(unread) * CLAUSE_WORDS} of {total} words"

lines = run("unread", "new", "--json")
assert len(lines) == len(new)
for name, entry in zip(new, map(json.loads, lines)):
    assert (entry["name"], entry["words"]) == (name, CLAUSES * CLAUSE_WORDS)
    for passage in entry["passages"]:
        for at, text in enumerate(passage["text"].split("\n"), passage["line"] - 1):
            clause = new[name][at]
            assert text == wording(clause) and [name, *passage["also_in"]] == unread.pop(clause)
assert not unread

run("review", "new")
assert run("review", "--undo", "old") == [
    f"check again: {name} shares {len(read.intersection(clauses))} sentences with what was undone"
    for name, clauses in new.items()
]
