#!/usr/bin/env python3
# Runs the built program, $PROGRAM, on thousands of copies of a few templates. It kills some imports
# on the way, and checks the reports against counts of its own.
import json
import os
import random
import subprocess
import time

PROGRAM = os.environ["PROGRAM"]
BATCH_SIZE = 2000

rng = random.Random(1)
vocabulary = [f"w{number}" for number in range(5000)]
boilerplate = rng.choices(vocabulary, k=400)
templates = [rng.choices(vocabulary, k=1600) + boilerplate for _ in range(4)]
texts = {}


def write_batch(batch):
    os.mkdir(batch)
    for number in range(BATCH_SIZE):
        words = list(rng.choice(templates))
        for _ in range(rng.randrange(12)):
            at = rng.randrange(len(words))
            words[at : at + rng.randrange(20)] = rng.choices(vocabulary, k=rng.randrange(20))
        name = f"{batch}/{number:04}"
        texts[name] = words
        with open(name, "w") as file:
            file.write(" ".join(words))


def run(*arguments):
    return subprocess.run([PROGRAM, "index", *arguments], check=True, stdout=subprocess.PIPE).stdout


def sequences(name):
    words = texts[name]
    return set(zip(*(words[offset:] for offset in range(5))))


def counts(ours, theirs):
    shared = len(ours & theirs)
    return shared, len(ours) + len(theirs) - shared


write_batch("old")
write_batch("new")
run("init")
run("import", "old", "old")
run("review", "old")
withdrawn = {f"old/{number:04}" for number in range(0, BATCH_SIZE, 3)}
run("withdraw", *withdrawn)
reviewed = [name for name in texts if name.startswith("old/") and name not in withdrawn]

for seconds in (0.01, 0.05, 0.1, 0.2, 0.4):
    importing = subprocess.Popen([PROGRAM, "index", "import", "new", "new"], stdout=subprocess.DEVNULL)
    time.sleep(seconds)
    importing.kill()
    importing.wait()
    assert len(run("list").splitlines()) in (BATCH_SIZE, 2 * BATCH_SIZE)

report = run("import", "new", "new", "--json")
findings = [json.loads(line) for line in report.splitlines()]
assert [finding["name"] for finding in findings] == [name for name in texts if name.startswith("new/")]

reviewed_texts = {tuple(texts[name]) for name in reviewed}
for finding in findings:
    match = finding["reviewed_match"]
    assert match["name"].startswith("old/") and match["name"] not in withdrawn
    shared, total = counts(sequences(finding["name"]), sequences(match["name"]))
    assert (match["shared_sequences"], match["total_sequences"]) == (shared, total)
    assert shared * 10 >= total * 7
    is_copy = tuple(texts[finding["name"]]) in reviewed_texts
    assert match["is_identical"] == is_copy == (finding["passages"] == [])

# For a few, compare with every reviewed document.
sample = [(finding["reviewed_match"], sequences(finding["name"])) for finding in findings[::200]]
for name in reviewed:
    theirs = sequences(name)
    for match, ours in sample:
        shared, total = counts(ours, theirs)
        assert shared * match["total_sequences"] <= match["shared_sequences"] * total

# A killed import may have left a segment, whose number isn't used again.
sealed = sum(name.startswith("segment-") for name in os.listdir("index"))
run("compact")
assert sorted(os.listdir("index")) == ["catalog", f"segment-{sealed + 1}"]
assert run("report", "new", "--json") == report

# Each new document was reviewed from its match, so undoing the old batch lists it with that match.
run("review", "new")
rechecks = run("review", "--undo", "old").decode().splitlines()
assert len(rechecks) == len(findings)
for line, finding in zip(rechecks, findings):
    match = finding["reviewed_match"]
    assert line == (
        f"check again: {finding['name']} resembles {match['name']} ({match['similarity']:.4f}, "
        f"{match['shared_sequences']} of {match['total_sequences']} sequences"
        f"{', identical' if match['is_identical'] else ''})"
    )
