#!/usr/bin/env python3
# Runs the built program, $PROGRAM, on 5,000 contracts of 5,000 words and their form. Some have
# barely a sequence of it, so a search by keys would miss them.
import json
import os
import random
import subprocess

PROGRAM = os.environ["PROGRAM"]
BATCH_SIZE = 5000
WORDS = 5000
FORM = "forms/supply"

rng = random.Random(1)
vocabulary = [f"w{number}" for number in range(5000)]
form = rng.choices(vocabulary, k=WORDS)


def draw_contract():
    if rng.random() < 0.1:
        kept = rng.randrange(12)
        return form[:kept] + rng.choices(vocabulary, k=WORDS - kept)
    words = list(form)
    for _ in range(rng.randrange(100)):
        at = rng.randrange(len(words))
        words[at : at + rng.randrange(20)] = rng.choices(vocabulary, k=rng.randrange(20))
    return words


# With one word on each line, a line's number is its word's position, counting from 1.
def import_batch(batch, texts):
    os.mkdir(batch)
    for name, words in texts.items():
        with open(name, "w") as file:
            file.write("\n".join(words))
    run("import", batch, batch)


def run(*arguments):
    return subprocess.run([PROGRAM, "index", *arguments], check=True, stdout=subprocess.PIPE).stdout


def sequences(words):
    return set(zip(*(words[offset:] for offset in range(5))))


def spell_out(parts, other):
    words = []
    for part in parts:
        if part["type"] == "words":
            words += part["text"].split()
        else:
            words += other[part["other_line"] - 1 :][: part["count"]]
    return words


# Applies the passages to the form.
def rebuild(passages, contract):
    words, at = [], 0
    for passage in passages:
        # A passage that follows the form's last word gives that word's line.
        end = passage["match_line"] - 1 if passage["removed"] or passage["after"] else len(form)
        removed = spell_out(passage["removed"], contract)
        assert form[end : end + len(removed)] == removed
        words += form[at:end] + spell_out(passage["added"], form)
        at = end + len(removed)
    return words + form[at:]


contracts = {f"new/{number:04}": draw_contract() for number in range(BATCH_SIZE)}
run("init")
import_batch("new", contracts)
import_batch("forms", {FORM: form})
run("review", FORM)

theirs = sequences(form)
counts = {}
for name, words in contracts.items():
    ours = sequences(words)
    shared = len(ours & theirs)
    counts[name] = shared, len(ours) + len(theirs) - shared

for options, least in (([], 7000), (["--threshold", "0.0001"], 1)):
    lines = run("report", "new", "forms", "--against", FORM, "--json", *options).splitlines()
    assert len(lines) == len(contracts)
    for (name, words), found in zip(contracts.items(), map(json.loads, lines)):
        assert (found["name"], found["words"]) == (name, len(words))
        shared, total = counts[name]
        if shared * 10_000 < least * total:
            assert found["against"] is None and found["passages"] is None
            continue
        assert found["against"] == {
            "name": FORM,
            "similarity": shared * 10_000 // total / 10_000,
            "shared_sequences": shared,
            "total_sequences": total,
            "is_identical": words == form,
        }
        assert rebuild(found["passages"], words) == words
