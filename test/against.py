#!/usr/bin/env python3
# Runs the built program, $PROGRAM, on 5,000 contracts of 5,000 words and their form. Some have
# barely a sequence of it, so a search by keys would miss them.
import json
import random

from helpers import document_names, edited_copy, import_batch, run, sequences, shared_and_total

BATCH_SIZE = 5000
WORDS = 5000
FORM = "forms/supply"

rng = random.Random(1)
vocabulary = [f"w{number}" for number in range(5000)]
form = rng.choices(vocabulary, k=WORDS)


def draw_contract():
    if rng.random() < 0.1:
        kept = rng.randrange(12)
        return form[:kept] + rng.choices(vocabulary, k=WORDS - kept)
    return edited_copy(rng, form, vocabulary, 100)


def spell_out(parts, other):
    words = []
    for part in parts:
        if part["type"] == "words":
            words += part["text"].split()
        else:
            words += other[part["other_line"] - 1 :][: part["count"]]
    return words


# Applies the passages to the form.
def rebuild(passages, contract):
    words, at = [], 0
    for passage in passages:
        # A passage that follows the form's last word gives that word's line.
        end = passage["match_line"] - 1 if passage["removed"] or passage["after"] else len(form)
        removed = spell_out(passage["removed"], contract)
        assert form[end : end + len(removed)] == removed
        words += form[at:end] + spell_out(passage["added"], form)
        at = end + len(removed)
    return words + form[at:]


contracts = {name: draw_contract() for name in document_names("new", BATCH_SIZE)}
run("init")

# With one word on each line, a line's number is its word's position, counting from 1.
import_batch("new", contracts, "\n".join)
import_batch("forms", {FORM: form}, "\n".join)
run("review", FORM)

theirs = sequences(form)
counts = {name: shared_and_total(sequences(words), theirs) for name, words in contracts.items()}

for options, least in (([], 7000), (["--threshold", "0.0001"], 1)):
    lines = run("report", "new", "forms", "--against", FORM, "--json", *options).splitlines()
    assert len(lines) == len(contracts)
    for (name, words), found in zip(contracts.items(), map(json.loads, lines)):
        assert (found["name"], found["words"]) == (name, len(words))
        shared, total = counts[name]
        if shared * 10_000 < least * total:
            assert found["against"] is None and found["passages"] is None
            continue
        assert found["against"] == {
            "name": FORM,
            "similarity": shared * 10_000 // total / 10_000,
            "shared_sequences": shared,
            "total_sequences": total,
            "is_identical": words == form,
        }
        assert rebuild(found["passages"], words) == words
