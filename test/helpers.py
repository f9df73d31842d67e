# What the scripts share. Each runs the built program, $PROGRAM, on an index in its own empty folder.
import os
import subprocess


def command(*arguments):
    return [os.environ["PROGRAM"], "index", *arguments]


# Runs a command, which has to succeed, and returns what it printed.
def run(*arguments):
    return subprocess.run(command(*arguments), check=True, stdout=subprocess.PIPE).stdout.decode()


def document_names(batch, count):
    return [f"{batch}/{number:04}" for number in range(count)]


# Writes each document to the file that has its name, which starts with the batch's.
def write_batch(batch, documents, as_text=" ".join):
    os.mkdir(batch)
    for name, document in documents.items():
        with open(name, "w") as file:
            file.write(as_text(document))


def import_batch(batch, documents, as_text=" ".join):
    write_batch(batch, documents, as_text)
    run("import", batch, batch)


# Returns a copy of a template, with fewer than `limit` runs of its words replaced.
def edited_copy(rng, template, vocabulary, limit):
    words = list(template)
    for _ in range(rng.randrange(limit)):
        at = rng.randrange(len(words))
        words[at : at + rng.randrange(20)] = rng.choices(vocabulary, k=rng.randrange(20))
    return words


def sequences(words):
    return set(zip(*(words[offset:] for offset in range(5))))


def shared_and_total(ours, theirs):
    shared = len(ours & theirs)
    return shared, len(ours) + len(theirs) - shared
