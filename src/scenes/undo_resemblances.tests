// The reviews that an undo lists because they resemble what it undid.
import server/scenarios { CommandResult, run_command, write_file }
import /src/main { output, run_all, with_index }
import /src/similarity { Threshold }
import ./helpers/drafts { Draft, Percent, Pick, Picks, as_threshold, draft_names, import_drafts }
import ./helpers/models { model_similarity }
import ./helpers/old_index { contracts, install_old_index }

test "an undo names a later review that resembles the undone document" with scenarios {
  with_index(() => {
    run_all(["import jan jan", "review jan", "import feb feb", "review feb"])
    expect run_command("ix review --undo jan") == CommandResult {
      stdout: "check again: feb/lease resembles jan/lease (0.9009, 91 of 101 sequences)\n",
      stderr: "unreviewed 2 documents\n",
    }

    expect output("list").ends_with("reviewed   feb/lease\nreviewed   feb/memo\n")
  })
}

test "an undo names a resemblance whose documents share no key" with scenarios {
  with_index(() => {
    terms = "for each quarter, within sixty days of receiving a correct invoice from the Supplier, "
      + "by bank transfer to the account that the Supplier has named."
    write_file("f/fee.txt", "The Buyer shall pay a fee of $0 {terms}")
    write_file("b/fee.txt", "The Buyer shall pay a fee of $4334 {terms}")
    write_file("b/note.txt", "Dyer pays by bank transfer to the account named in this note.")
    run_all(["import f f", "review f", "import b b", "review b"])
    expect output("review --undo f --threshold 0.05").lines() == [
      "check again: b/fee.txt resembles f/fee.txt (0.7058, 24 of 34 sequences)",
      "check again: b/note.txt resembles f/fee.txt (0.0571, 2 of 35 sequences)",
    ]
  })
}

test "old marks come before new ones, and in either order among themselves" with scenarios {
  with_index(() => {
    install_old_index("ix")
    run_all(["review jan feb"])
    expect output("review --undo feb/b") == ""
    expect output("review --undo feb/a --threshold 0.9").lines() == [
      "check again: jan/a resembles feb/a (0.9009, 91 of 101 sequences)",
      "check again: feb/c resembles feb/a (0.9009, 91 of 101 sequences)",
    ]
  })
}

type Mark = absent | inherited | by_step(Int)

fn Mark.may_follow(self, other: Mark) -> Bool {
  match (self, other) {
    (:absent, _) | (_, :absent) | (:inherited, :by_step(_)) => false
    (_, :inherited) => true
    (:by_step(ours), :by_step(theirs)) => ours > theirs
  }
}

// What an undo should print, given each contract's mark before and after it.
fn model_undo(before: [Mark], after: [Mark], percent: Int) -> Text {
  var out = ""
  for id, contract in contracts {
    var closest = "", shared = 0
    for other, mark in before {
      if after[other] != :absent or not after[id].may_follow(mark) { continue }
      if contract.shared_with(contracts[other]) > shared {
        closest = contracts[other].name
        shared = contract.shared_with(contracts[other])
      }
    }

    total = 2 * 96 - shared
    if shared * 100 < percent * total { continue }
    counts = model_similarity(shared, total, is_identical: shared == total)
    out.add("check again: {contract.name} resembles {closest} {counts}\n")
  }

  out
}

type Step = review(Picks) | undo(Picks, Percent?) | compact
type Steps = List<Step> where it.size <= 10

test "an undo lists what a plain model does, and changes only the named marks" (
  starts_old: Bool,
  steps: Steps,
) with scenarios {
  set_time_limit(120s)
  with_index(() => {
    var marks = List.filled(contracts.size, Mark.absent)
    if starts_old {
      install_old_index("ix")
      for id in 0..5 { marks[id] = :inherited }
    } else {
      for contract in contracts { write_file("in/{contract.name}", contract.words().join(" ")) }
      run_all(["import jan in/jan", "import feb in/feb"])
    }

    for at, step in steps {
      match step {
        :review(ids) => {
          for id in ids {
            if marks[id] == :absent { marks[id] = :by_step(at) }
          }

          expect output("review {ids.map(id => contracts[id].name).join(" ")}") == ""
        }
        :undo(ids, percent) => {
          before = copy marks
          for id in ids { marks[id] = :absent }
          var command = "review --undo {ids.map(id => contracts[id].name).join(" ")}"
          if percent is some(n) { command.add(" --threshold {as_threshold(n)}") }

          expect output(command) == model_undo(before, marks, percent else 70)
        }
        :compact => run_all(["compact"])
      }

      expect output("list").lines().map(line => line.starts_with("reviewed"))
        == marks.map(mark => mark != :absent)
    }
  })
}

// The "resembles" line that an undo should print for a draft, given the earlier marks that it
// undid.
fn model_resemblance(drafts: [Draft], id: Int, earlier: [Int], threshold: Threshold) -> Text? {
  var line: Text? = none, best = 0.0
  for other in earlier {
    shared = drafts[id].sequences().intersection(drafts[other].sequences()).size
    total = drafts[id].sequences().union(drafts[other].sequences()).size
    is_copy = drafts[id].words() == drafts[other].words()
    score = if is_copy { 2.0 } else { F64(shared) / F64(total) }
    if shared * 10_000 < threshold.units * total or score <= best { continue }

    best = score
    line = "check again: x/{id} resembles x/{other} {model_similarity(shared, total, is_copy)}"
  }

  line
}

type Turn = Int where 0 <= it < 3

test "at any threshold, an undo names the closest resemblances that comparing every pair does" (
  drafts: [Draft; 7],
  turns: [Turn; 7],
  named: Picks,
  threshold: Threshold,
) with scenarios {
  set_time_limit(120s)
  with_index(() => {
    import_drafts(drafts)
    all = List<Pick>.filled_by(7, id => Pick(id))
    for turn in 0..3 {
      marked = all.filter(id => turns[id] == turn)
      if not marked.is_empty() { run_all(["review {draft_names(marked)}"]) }
    }

    right = all.filter(id => not named.has(id)).filter_map(id => {
      earlier = all.filter(other => named.has(other) and turns[other] < turns[id])
      model_resemblance(drafts, id, earlier, threshold)
    })

    listed = output("review --undo {draft_names(named)} --threshold {threshold}")
    expect listed.lines().filter(line => line.contains(" resembles ")).map(line => copy line)
      == right
  })
}
