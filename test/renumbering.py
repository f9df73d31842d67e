#!/usr/bin/env python3
# Runs the built program, $PROGRAM, on renumbered contracts that are near README.md's limit.
import json

from helpers import import_batch, run


# The program doesn't know that these are clause numbers.
def numbered(clauses):
    return "".join(f"No.{at} {clause}\n" for at, clause in enumerate(clauses))


run("init")
for count, size in ((4_500, 200), (15_000, 20)):
    batch = f"of{count}"
    form = [f"{'so ' * 8}{at % 7}{' on' * (size - 10)}" for at in range(count)]
    new = ["new", *form]
    new[701] = new[701].replace("0", "changed")
    import_batch(batch, {f"{batch}/form": form, f"{batch}/new": new}, numbered)
    run("review", f"{batch}/form")

    right = ["new\nNo.1", *(f"No.{at}" for at in range(2, count + 1))]
    right.insert(701, "changed")
    for options in ([], ["--against", f"{batch}/form"]):
        passages = json.loads(run("report", f"{batch}/new", "--json", *options))["passages"]
        assert [passage["added"] for passage in passages] == [
            [{"type": "words", "text": text}] for text in right
        ]
