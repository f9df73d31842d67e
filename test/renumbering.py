#!/usr/bin/env python3
# Runs the built program, $PROGRAM, on renumbered contracts that are near README.md's limit.
import json
import os
import subprocess

PROGRAM = os.environ["PROGRAM"]


def run(*arguments):
    return subprocess.run([PROGRAM, "index", *arguments], check=True, stdout=subprocess.PIPE).stdout


# The program doesn't know that these are clause numbers.
def write(name, clauses):
    with open(name, "w") as file:
        file.writelines(f"No.{at} {clause}\n" for at, clause in enumerate(clauses))


run("init")
for count, size in ((4_500, 200), (15_000, 20)):
    batch = f"of{count}"
    os.mkdir(batch)
    clauses = [f"{'so ' * 8}{at % 7}{' on' * (size - 10)}" for at in range(count)]
    write(f"{batch}/form", clauses)
    clauses[700] = clauses[700].replace("0", "changed")
    write(f"{batch}/new", ["new", *clauses])
    run("import", batch, batch)
    run("review", f"{batch}/form")

    right = ["new\nNo.1", *(f"No.{at}" for at in range(2, count + 1))]
    right.insert(701, "changed")
    for options in ([], ["--against", f"{batch}/form"]):
        passages = json.loads(run("report", f"{batch}/new", "--json", *options))["passages"]
        assert [passage["added"] for passage in passages] == [
            [{"type": "words", "text": text}] for text in right
        ]
