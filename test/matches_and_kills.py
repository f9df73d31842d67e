#!/usr/bin/env python3
# Runs the built program, $PROGRAM, on thousands of copies of a few templates. It kills some imports
# on the way, and checks the reports against counts of its own.
import json
import os
import random
import subprocess
import time

from helpers import (
    command,
    document_names,
    edited_copy,
    import_batch,
    run,
    sequences,
    shared_and_total,
    write_batch,
)

BATCH_SIZE = 2000

rng = random.Random(1)
vocabulary = [f"w{number}" for number in range(5000)]
boilerplate = rng.choices(vocabulary, k=400)
templates = [rng.choices(vocabulary, k=1600) + boilerplate for _ in range(4)]


def draw_batch(batch):
    return {
        name: edited_copy(rng, rng.choice(templates), vocabulary, 12)
        for name in document_names(batch, BATCH_SIZE)
    }


old, new = draw_batch("old"), draw_batch("new")
run("init")
import_batch("old", old)
run("review", "old")
withdrawn = set(list(old)[::3])
run("withdraw", *withdrawn)
reviewed = [name for name in old if name not in withdrawn]

write_batch("new", new)
for seconds in (0.01, 0.05, 0.1, 0.2, 0.4):
    importing = subprocess.Popen(command("import", "new", "new"), stdout=subprocess.DEVNULL)
    time.sleep(seconds)
    importing.kill()
    importing.wait()
    assert len(run("list").splitlines()) in (BATCH_SIZE, 2 * BATCH_SIZE)

report = run("import", "new", "new", "--json")
findings = [json.loads(line) for line in report.splitlines()]
assert [finding["name"] for finding in findings] == list(new)

reviewed_texts = {tuple(old[name]) for name in reviewed}
for finding in findings:
    match = finding["reviewed_match"]
    assert match["name"].startswith("old/") and match["name"] not in withdrawn
    shared, total = shared_and_total(sequences(new[finding["name"]]), sequences(old[match["name"]]))
    assert (match["shared_sequences"], match["total_sequences"]) == (shared, total)
    assert shared * 10 >= total * 7
    is_copy = tuple(new[finding["name"]]) in reviewed_texts
    assert match["is_identical"] == is_copy == (finding["passages"] == [])

# For a few, compare with every reviewed document.
sample = [(found["reviewed_match"], sequences(new[found["name"]])) for found in findings[::200]]
for name in reviewed:
    theirs = sequences(old[name])
    for match, ours in sample:
        shared, total = shared_and_total(ours, theirs)
        assert shared * match["total_sequences"] <= match["shared_sequences"] * total

# A killed import may have left a segment, whose number isn't used again.
sealed = sum(name.startswith("segment-") for name in os.listdir("index"))
run("compact")
assert sorted(os.listdir("index")) == ["catalog", f"segment-{sealed + 1}"]
assert run("report", "new", "--json") == report

# Each new document was reviewed from its match, so undoing the old batch lists it with that match.
run("review", "new")
rechecks = run("review", "--undo", "old").splitlines()
assert len(rechecks) == len(findings)
for line, finding in zip(rechecks, findings):
    match = finding["reviewed_match"]
    assert line == (
        f"check again: {finding['name']} resembles {match['name']} ({match['similarity']:.4f}, "
        f"{match['shared_sequences']} of {match['total_sequences']} sequences"
        f"{', identical' if match['is_identical'] else ''})"
    )
