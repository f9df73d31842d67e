// The reviews that an undo lists because they have a doubtful sentence.
import server/scenarios { write_file }
import /src/catalog { Catalog, Document }
import /src/main { output, prose, run_all, with_index }
import ./helpers/drafts { Draft, Picks, draft_names, import_drafts }
import ./helpers/index_files { saved_catalog }
import ./helpers/old_index { contracts, install_old_index }
import ./helpers/stock_clauses { delivery, import_stock_clauses }

test "an undo names the later reviews that share its sentences, but its repeat doesn't"
    with scenarios {
  options = each("", " --threshold 1")
  with_index(() => {
    import_stock_clauses()
    run_all(["review jan"])
    expect output("review --undo jan/a.txt{options}").lines() == [
      "check again: jan/b.txt shares 1 sentence with what was undone",
      "check again: jan/d.txt shares 2 sentences with what was undone",
      "check again: jan/f.txt shares 1 sentence with what was undone",
      "check again: jan/g.txt resembles jan/a.txt (1.0000, 20 of 20 sequences, identical)",
    ]

    expect output("review --undo jan/a.txt") == ""
  })
}

test "a sentence isn't doubtful while a review that's no later has it" with scenarios {
  (command, listed) = each(
    ("list", ""),
    ("withdraw jan/c.txt", "check again: jan/b.txt shares 1 sentence with what was undone\n"),
  )
  with_index(() => {
    import_stock_clauses()
    run_all(["review jan/c.txt jan/e.txt", "review jan/b.txt", command])
    expect output("review --undo jan/e.txt") == listed
  })
}

test "an old mark comes before a new one that shares its sentence" with scenarios {
  with_index(() => {
    install_old_index("ix")
    write_file("mar/long", "{prose("c", 30)} end. {contracts[3].words().join(" ")}")
    run_all(["import mar mar", "review mar"])
    expect output("review --undo jan/d")
      == "check again: mar/long shares 1 sentence with what was undone\n"
  })
}

// Makes the marks of an index that has only jan like those from before marks had an order.
fn forget_order_of_marks() {
  saved = Catalog.decode(saved_catalog(), "catalog")
  documents = saved.documents.map(document => Document { ..document, review_number: 0 })
  var unordered = Catalog.empty()
  unordered.add_batch("jan", saved.batches["jan"], documents, 1, saved.segments[0].directory)
  write_file("ix/catalog", unordered.encode())
}

test "old marks make no sentence doubtful among themselves" with scenarios {
  with_index(() => {
    import_stock_clauses()
    run_all(["review jan"])
    forget_order_of_marks()
    expect output("review --undo jan/a.txt")
      == "check again: jan/g.txt resembles jan/a.txt (1.0000, 20 of 20 sequences, identical)\n"
  })
}

test "an undo counts different sentences, in plain digits" with scenarios {
  with_index(() => {
    text = List.filled_by(1000, n => "{n} {"a ".repeat(10)}end.\n").join("")
    write_file("in/a", text)
    write_file("in/b", text + text + delivery)
    run_all(["import x in", "review x/a", "review x/b"])
    expect output("review --undo x/a --threshold 1")
      == "check again: x/b shares 1000 sentences with what was undone\n"
  })
}

// What an undo should print at a threshold of 1, as far as the word "resembles". A draft's mark is
// the step that reviewed it.
fn model_doubts(drafts: [Draft], undone: Map<Int, Int>, kept: Map<Int, Int>) -> List<Text> {
  var lines = List<Text>()
  for id, draft in drafts {
    mark = kept.get(id) else continue
    count = Set.of(draft.sentences()).count(sentence => undone.any((source, undone_mark) => {
      drafts[source].sentences().has(sentence)
        and kept.all(
          (other, kept_mark) => undone_mark < kept_mark
            or not drafts[other].sentences().has(sentence)
        )
    }))

    if undone.any(
      (other, earlier) => earlier < mark and drafts[other].sequences() == draft.sequences()
    ) {
      lines.push("check again: x/{id}")
    } else if count > 0 {
      noun = if count == 1 { "sentence" } else { "sentences" }
      lines.push("check again: x/{id} shares {count} {noun} with what was undone")
    }
  }

  lines
}

test "an undo counts the doubtful sentences that a plain model does" (
  drafts: [Draft; 7],
  rounds: [(Picks, Picks, Picks); 3],
) with scenarios {
  set_time_limit(120s)
  with_index(() => {
    import_drafts(drafts)
    var marks = Map<Int, Int>(), step = 0
    for (first, second, named) in rounds {
      for ids in [first, second] {
        run_all(["review {draft_names(ids)}"])
        step += 1
        for id in ids { _ = marks.get_or_insert(id, step) }
      }

      undone = marks.filter((id, _) => named.any(pick => pick == id))
      marks.retain((id, _) => not undone.has(id))
      lines = output("review --undo {draft_names(named)} --threshold 1")
        .lines()
        .map(line => copy line.cut_text(" resembles ").0)
      expect lines == model_doubts(drafts, undone, marks)
    }
  })
}
