// A scene runs the real main on a simulated machine. This file sets one up, and tests the command
// as a whole. Each of its jobs has a file in scenes/.
import server/scenarios { CommandResult, check_all_or_nothing, run_command, write_file }
import ./scenes/helpers/drafts {
  Draft, Percent, Pick, Picks, as_threshold, draft_names, import_drafts,
}
import ./scenes/helpers/index_files { files_in, saved_catalog }
import ./scenes/helpers/models { almost_no_text, model_sentences, model_similarity, model_warning }
import ./scenes/helpers/old_index { contracts, install_old_index }
import ./scenes/helpers/stock_clauses { delivery, ending, import_stock_clauses }

// Returns lines of ten words each, such as "a0 a1 … a9", with no word repeated.
pub fn prose(prefix: Str, lines: Size) -> Text {
  List
    .filled_by(lines, line => List.filled_by(10, i => "{prefix}{line * 10 + i}").join(" ") + "\n")
    .join("")
}

// Runs a scene with an empty index in ix, and two folders to import.
pub fn with_index(scene: fn()) {
  scenarios.run(main, autostart: false, () => {
    write_file("jan/lease", prose("a", 10))
    write_file("jan/sub/loan", prose("b", 10))
    write_file("feb/lease", prose("a", 10).replace("a55", "changed"))
    write_file("feb/memo", prose("c", 1))
    expect run_command("ix init") == CommandResult {}
    scene()
  })
}

// Runs a command on the index, which has to succeed, and returns what it printed.
pub fn output(command: Str) -> Text {
  ran = run_command("ix {command}")
  expect ran is CommandResult { exit_code: 0, .. }
  ran.stdout
}

pub fn run_all(commands: [Str]) {
  for command in commands { _ = output(command) }
}

pub fn refusal(message: Str) -> CommandResult {
  CommandResult { exit_code: 1, stderr: "neardup: {message}\n" }
}

test "only init makes an index, and only in an empty folder" with scenarios {
  with_index(() => {
    expect run_command("typo import jan jan")
      == refusal("there's no index in that folder; init makes one")
    expect run_command("jan init") == refusal("the folder for a new index has to be empty")
    expect run_command("ix import a/b jan").exit_code == 2
    run_all(["import jan jan", "init"])
    expect output("list").lines().size == 2
  })
}

test "whatever fails, an index is made or isn't" with scenarios {
  with_index(() => check_all_or_nothing("other init", reads: ["other list"]))
}

test "an undo names a later review that resembles the undone document" with scenarios {
  with_index(() => {
    run_all(["import jan jan", "review jan", "import feb feb", "review feb"])
    expect run_command("ix review --undo jan") == CommandResult {
      stdout: "check again: feb/lease resembles jan/lease (0.9009, 91 of 101 sequences)\n",
      stderr: "unreviewed 2 documents\n",
    }

    expect output("list").ends_with("reviewed   feb/lease\nreviewed   feb/memo\n")
  })
}

test "an undo names a resemblance whose documents share no key" with scenarios {
  with_index(() => {
    terms = "for each quarter, within sixty days of receiving a correct invoice from the Supplier, "
      + "by bank transfer to the account that the Supplier has named."
    write_file("f/fee.txt", "The Buyer shall pay a fee of $0 {terms}")
    write_file("b/fee.txt", "The Buyer shall pay a fee of $4334 {terms}")
    write_file("b/note.txt", "Dyer pays by bank transfer to the account named in this note.")
    run_all(["import f f", "review f", "import b b", "review b"])
    expect output("review --undo f --threshold 0.05").lines() == [
      "check again: b/fee.txt resembles f/fee.txt (0.7058, 24 of 34 sequences)",
      "check again: b/note.txt resembles f/fee.txt (0.0571, 2 of 35 sequences)",
    ]
  })
}

test "marking a document again doesn't change when it was marked" with scenarios {
  with_index(() => {
    terms =
      "The Supplier shall deliver the goods to the Buyer and the Buyer shall pay for them in full"
    for name in ["a", "c", "e"] { write_file("in/{name}.txt", "{terms} within sixty days.\n") }
    write_file("in/b.txt", "{terms} within sixty weeks.\n")
    write_file("in/d.txt", "Please sign both copies.\n")
    run_all(["import jan in", "review jan/a.txt", "review jan"])
    expect output("review --undo jan/e.txt") == ""
    expect output("review --undo jan/a.txt").lines() == [
      "check again: jan/b.txt resembles jan/a.txt (0.8888, 16 of 18 sequences)",
      "check again: jan/c.txt resembles jan/a.txt (1.0000, 17 of 17 sequences, identical)",
    ]

    expect output("review --undo jan/a.txt --threshold 0.5") == ""
  })
}

test "an undo's list has a threshold, which a plain review refuses" with scenarios {
  with_index(() => {
    run_all(["import jan jan", "import feb feb"])
    expect run_command("ix review jan --threshold 0.7").exit_code == 2
    expect run_command("ix review --undo jan --threshold 0").exit_code == 2
    run_all(["review jan", "review feb"])
    (threshold, count) = each(("0.9009", 1), ("0.901", 0))
    expect output("review --undo jan --threshold {threshold}").lines().size == count
  })
}

test "an undo's list names no withdrawn document, on either side" with scenarios {
  with_index(() => {
    run_all(["import jan jan", "review jan", "import feb feb", "review feb"])
    run_all(["withdraw {each("jan", "feb")}/lease"])
    expect output("review --undo jan") == ""
  })
}

test "old marks come before new ones, and in either order among themselves" with scenarios {
  with_index(() => {
    install_old_index("ix")
    run_all(["review jan feb"])
    expect output("review --undo feb/b") == ""
    expect output("review --undo feb/a --threshold 0.9").lines() == [
      "check again: jan/a resembles feb/a (0.9009, 91 of 101 sequences)",
      "check again: feb/c resembles feb/a (0.9009, 91 of 101 sequences)",
    ]
  })
}

test "a name in an undo's list can't send codes to the terminal" with scenarios {
  with_index(() => {
    write_file("odd/a\u{1b}[8m\n", "words")
    run_all(["import x odd", "review x", "import y odd", "review y"])
    name = "a\u{fffd}[8m\u{fffd}"
    expect output("review --undo x")
      == "check again: y/{name} resembles x/{name} (1.0000, 1 of 1 sequences, identical)\n"
  })
}

test "whatever fails, an undo is whole or isn't made" with scenarios {
  with_index(() => {
    run_all(["import jan jan", "review jan", "import feb feb", "review feb"])
    check_all_or_nothing("ix review --undo jan", reads: ["ix list"])
  })
}

test "an undo stands when damage fails its list" with scenarios {
  with_index(() => {
    run_all(["import jan jan", "review jan", "import feb feb", "review feb"])
    write_file("ix/segment-{each(1, 2)}", "ruined\n")
    ran = run_command("ix review --undo jan")
    expect ran.exit_code == 1 and ran.stdout == "" and ran.stderr.contains("is damaged")
    expect output("list").lines() == [
      "unreviewed jan/lease",
      "unreviewed jan/sub/loan",
      "reviewed   feb/lease",
      "reviewed   feb/memo",
    ]
  })
}

type Mark = absent | inherited | by_step(Int)

fn Mark.may_follow(self, other: Mark) -> Bool {
  match (self, other) {
    (:absent, _) | (_, :absent) | (:inherited, :by_step(_)) => false
    (_, :inherited) => true
    (:by_step(ours), :by_step(theirs)) => ours > theirs
  }
}

// What an undo should print, given each contract's mark before and after it.
fn model_undo(before: [Mark], after: [Mark], percent: Int) -> Text {
  var out = ""
  for id, contract in contracts {
    var closest = "", shared = 0
    for other, mark in before {
      if after[other] != :absent or not after[id].may_follow(mark) { continue }
      if contract.shared_with(contracts[other]) > shared {
        closest = contracts[other].name
        shared = contract.shared_with(contracts[other])
      }
    }

    total = 2 * 96 - shared
    if shared * 100 < percent * total { continue }
    counts = model_similarity(shared, total, is_identical: shared == total)
    out.add("check again: {contract.name} resembles {closest} {counts}\n")
  }

  out
}

type Step = review(Picks) | undo(Picks, Percent?) | compact
type Steps = List<Step> where it.size <= 10

test "an undo lists what a plain model does, and changes only the named marks" (
  starts_old: Bool,
  steps: Steps,
) with scenarios {
  set_time_limit(120s)
  with_index(() => {
    var marks = List.filled(contracts.size, Mark.absent)
    if starts_old {
      install_old_index("ix")
      for id in 0..5 { marks[id] = :inherited }
    } else {
      for contract in contracts { write_file("in/{contract.name}", contract.words().join(" ")) }
      run_all(["import jan in/jan", "import feb in/feb"])
    }

    for at, step in steps {
      match step {
        :review(ids) => {
          for id in ids {
            if marks[id] == :absent { marks[id] = :by_step(at) }
          }

          expect output("review {ids.map(id => contracts[id].name).join(" ")}") == ""
        }
        :undo(ids, percent) => {
          before = copy marks
          for id in ids { marks[id] = :absent }
          var command = "review --undo {ids.map(id => contracts[id].name).join(" ")}"
          if percent is some(n) { command.add(" --threshold {as_threshold(n)}") }

          expect output(command) == model_undo(before, marks, percent else 70)
        }
        :compact => run_all(["compact"])
      }

      expect output("list").lines().map(line => line.starts_with("reviewed"))
        == marks.map(mark => mark != :absent)
    }
  })
}

test "the reading list gives each unread sentence once, and changes nothing" with scenarios {
  with_index(() => {
    import_stock_clauses()
    before = files_in("ix")
    expect run_command("ix unread jan") == CommandResult {
      stdout: """
        jan/b.txt
          @ line 4
            + 4. Fees.
            + The Buyer shall pay $21,000 for each quarter within sixty days.
            + Late payments bear interest at four percent a year until they are made.
          @ line 9
            + The Buyer may end this Agreement at once
            + if the Supplier changes owners.
            also in: jan/c.txt, jan/d.txt, jan/e.txt and 1 more
        jan/c.txt
          @ line 3
            + The Supplier shall deliver the goods within thirty days of each order. No exceptions.
        jan/scan.txt
          warning: it has no text, so read its original
        to read: 53 of 190 words

        """,
    }

    expect files_in("ix") == before
    run_all(["review jan"])
    expect output("unread jan") == "to read: 0 of 0 words\n"
    expect output("unread jan --json") == ""
  })
}

test "the reading list can be a JSON line for each covered document" with scenarios {
  with_index(() => {
    import_stock_clauses()
    expect output("unread jan/f.txt jan/c.txt jan/a.txt jan/c.txt --json").lines() == [
      `{"name":"jan/c.txt","words":40,"passages":[`
        + `{"line":1,"text":"`
        + ending
        + `","also_in":["jan/f.txt"]},`
        + `{"line":3,"text":"`
        + delivery
        + ` No exceptions.","also_in":[]}]}`,
      `{"name":"jan/f.txt","words":25,"passages":[]}`,
    ]

    expect output("unread jan --json").contains(
      `at once\nif the Supplier changes owners.",`
        + `"also_in":["jan/c.txt","jan/d.txt","jan/e.txt","jan/f.txt"]}`
    )
  })
}

test "the reading list refuses a wrong name, no name and a threshold" with scenarios {
  with_index(() => {
    run_all(["import jan jan"])
    expect run_command("ix unread jan typo") == refusal("no document or batch is named typo")
    expect run_command("ix unread").exit_code == 2
    expect run_command("ix unread jan --threshold 0.7").exit_code == 2
  })
}

test "the reading list can't send codes to the terminal" with scenarios {
  with_index(() => {
    for name in ["a", "b"] { write_file("odd/{name}\u{1b}[8m\n", "\u{1b}[8m") }
    run_all(["import x odd"])
    expect output("unread x").lines() == [
      "x/a\u{fffd}[8m\u{fffd}",
      almost_no_text,
      "  @ line 1",
      "    + \u{fffd}[8m",
      "    also in: x/b\u{fffd}[8m\u{fffd}",
      "x/b\u{fffd}[8m\u{fffd}",
      almost_no_text,
      "to read: 1 of 2 words",
    ]
  })
}

test "the reading list works on an old index" with scenarios {
  with_index(() => {
    install_old_index("ix")
    expect output("unread feb")
      == "feb/c\n  @ line 1\n    + {contracts[6].words().join(" ")}\nto read: 100 of 200 words\n"
  })
}

test "a damaged text fails the reading list, until its document is withdrawn" with scenarios {
  (number, name) = each((1, "jan"), (2, "feb"))
  with_index(() => {
    run_all(["import jan jan", "review jan", "import feb feb", "import again jan"])
    write_file("ix/segment-{number}", "ruined\n")
    ran = run_command("ix unread feb again")
    expect ran.exit_code == 1 and ran.stdout == "" and ran.stderr.contains("is damaged")
    expect output("unread jan") == "to read: 0 of 0 words\n"
    run_all(["withdraw {name}", "unread again"])
  })
}

test "the reading list counts the words of any text" (text: Text) with scenarios {
  with_index(() => {
    write_file("odd/a", "first\n\u{feff} a\u{1c}b\u{b}c\u{a0}d\u{200b}e {text}")
    run_all(["import x odd"])
    var spaced = "first \u{feff} a\u{1c}b c d\u{200b}e "
    for c in text.chars {
      spaced.push_char(if c.is_space() { ' ' } else { c })
    }

    all = spaced.split(' ').filter(word => not word.is_empty()).map(word => copy word)
    to_read = Set.of(model_sentences(all)).keys().sum(sentence => sentence.size)
    expect output("unread x").ends_with("\nto read: {to_read} of {all.size} words\n")
  })
}

// What `unread` should print. It searches every draft for each sentence.
fn model_reading_list(drafts: [Draft], covered: [Int], reviewed: [Int]) -> Text {
  var lines = List<Text>(), printed = List<List<Text>>()
  for id in covered {
    draft = drafts[id]

    // For each word that's listed, the other covered documents that have its sentence.
    var others = List<List<Int>?>()
    for sentence in draft.sentences() {
      if printed.has(sentence) or reviewed.any(other => drafts[other].sentences().has(sentence)) {
        others.grow_by(sentence.size, none)
      } else {
        printed.push(sentence)
        others.grow_by(
          sentence.size,
          covered.filter(other => other != id and drafts[other].sentences().has(sentence)),
        )
      }
    }

    warning = model_warning(draft.words()).map(line => "\n{line}") else ""
    below = warning + model_passages(draft, others)
    if not below.is_empty() { lines.push("x/{id}{below}") }
  }

  total = covered.sum(id => drafts[id].words().size)
  lines.push("to read: {printed.sum(sentence => sentence.size)} of {total} words\n")
  lines.join("\n")
}

fn model_passages(draft: Draft, others: [List<Int>?]) -> Text {
  var out = ""
  for at, word in draft.words() {
    ids = others[at] else continue
    is_first = at == 0 or others[at - 1] != ids
    is_last = at == others.size - 1 or others[at + 1] != ids
    if is_first { out.add("\n  @ line {at / draft.words_per_line + 1}") }
    if is_first or at % draft.words_per_line == 0 { out.add("\n    +") }
    out.add(" {word}")
    if is_last and not ids.is_empty() {
      out.add("\n    also in: {ids.first_items(3).map(id => "x/{id}").join(", ")}")
      if ids.size > 3 { out.add(" and {ids.size - 3} more") }
    }
  }

  out
}

test "as documents are reviewed, the reading list is what a plain model gives" (
  drafts: [Draft; 8],
  marked: Picks,
  named: Picks,
) with scenarios {
  set_time_limit(120s)
  with_index(() => {
    import_drafts(drafts)
    run_all(["review x/7", "withdraw x/7"])
    var unreviewed = List.filled_by(7, id => id), reviewed = List<Int>()
    for next in marked {
      expect output("unread x") == model_reading_list(drafts, unreviewed, reviewed)

      run_all(["review x/{next}"])
      reviewed.push(next)
      unreviewed.retain(id => id != next)
      covered = unreviewed.filter(id => named.any(pick => pick == id))
      expect output("unread {draft_names(named)}") == model_reading_list(drafts, covered, reviewed)
    }
  })
}

test "an undo names the later reviews that share its sentences, but its repeat doesn't"
    with scenarios {
  options = each("", " --threshold 1")
  with_index(() => {
    import_stock_clauses()
    run_all(["review jan"])
    expect output("review --undo jan/a.txt{options}").lines() == [
      "check again: jan/b.txt shares 1 sentence with what was undone",
      "check again: jan/d.txt shares 2 sentences with what was undone",
      "check again: jan/f.txt shares 1 sentence with what was undone",
      "check again: jan/g.txt resembles jan/a.txt (1.0000, 20 of 20 sequences, identical)",
    ]

    expect output("review --undo jan/a.txt") == ""
  })
}

test "a sentence isn't doubtful while a review that's no later has it" with scenarios {
  (command, listed) = each(
    ("list", ""),
    ("withdraw jan/c.txt", "check again: jan/b.txt shares 1 sentence with what was undone\n"),
  )
  with_index(() => {
    import_stock_clauses()
    run_all(["review jan/c.txt jan/e.txt", "review jan/b.txt", command])
    expect output("review --undo jan/e.txt") == listed
  })
}

test "an old mark comes before a new one that shares its sentence" with scenarios {
  with_index(() => {
    install_old_index("ix")
    write_file("mar/long", "{prose("c", 30)} end. {contracts[3].words().join(" ")}")
    run_all(["import mar mar", "review mar"])
    expect output("review --undo jan/d")
      == "check again: mar/long shares 1 sentence with what was undone\n"
  })
}

// Makes the marks of an index that has only jan like those from before marks had an order.
fn forget_order_of_marks() {
  saved = Catalog.decode(saved_catalog(), "catalog")
  documents = saved.documents.map(document => Document { ..document, review_number: 0 })
  var unordered = Catalog.empty()
  unordered.add_batch("jan", saved.batches["jan"], documents, saved.segments[0].directory)
  write_file("ix/catalog", unordered.encode())
}

test "old marks make no sentence doubtful among themselves" with scenarios {
  with_index(() => {
    import_stock_clauses()
    run_all(["review jan"])
    forget_order_of_marks()
    expect output("review --undo jan/a.txt")
      == "check again: jan/g.txt resembles jan/a.txt (1.0000, 20 of 20 sequences, identical)\n"
  })
}

test "an undo counts different sentences, in plain digits" with scenarios {
  with_index(() => {
    text = List.filled_by(1000, n => "{n} {"a ".repeat(10)}end.\n").join("")
    write_file("in/a", text)
    write_file("in/b", text + text + delivery)
    run_all(["import x in", "review x/a", "review x/b"])
    expect output("review --undo x/a --threshold 1")
      == "check again: x/b shares 1000 sentences with what was undone\n"
  })
}

test "an undo reads no text unless a review is later" with scenarios {
  with_index(() => {
    run_all(["import jan jan", "review jan", "import feb feb", "review feb"])
    write_file("ix/segment-{each(1, 2)}", "ruined\n")
    expect output("review --undo feb/lease") == ""
  })
}

// What an undo should print at a threshold of 1, as far as the word "resembles". A draft's mark is
// the step that reviewed it.
fn model_doubts(drafts: [Draft], undone: Map<Int, Int>, kept: Map<Int, Int>) -> List<Text> {
  var lines = List<Text>()
  for id, draft in drafts {
    mark = kept.get(id) else continue
    count = Set.of(draft.sentences()).count(sentence => undone.any((source, undone_mark) => {
      drafts[source].sentences().has(sentence)
        and kept.all(
          (other, kept_mark) => undone_mark < kept_mark
            or not drafts[other].sentences().has(sentence)
        )
    }))

    if undone.any(
      (other, earlier) => earlier < mark and drafts[other].sequences() == draft.sequences()
    ) {
      lines.push("check again: x/{id}")
    } else if count > 0 {
      noun = if count == 1 { "sentence" } else { "sentences" }
      lines.push("check again: x/{id} shares {count} {noun} with what was undone")
    }
  }

  lines
}

test "an undo counts the doubtful sentences that a plain model does" (
  drafts: [Draft; 7],
  rounds: [(Picks, Picks, Picks); 3],
) with scenarios {
  set_time_limit(120s)
  with_index(() => {
    import_drafts(drafts)
    var marks = Map<Int, Int>(), step = 0
    for (first, second, named) in rounds {
      for ids in [first, second] {
        run_all(["review {draft_names(ids)}"])
        step += 1
        for id in ids { _ = marks.get_or_insert(id, step) }
      }

      undone = marks.filter((id, _) => named.any(pick => pick == id))
      marks.retain((id, _) => not undone.has(id))
      lines = output("review --undo {draft_names(named)} --threshold 1")
        .lines()
        .map(line => copy line.cut_text(" resembles ").0)
      expect lines == model_doubts(drafts, undone, marks)
    }
  })
}

// The "resembles" line that an undo should print for a draft, given the earlier marks that it
// undid.
fn model_resemblance(drafts: [Draft], id: Int, earlier: [Int], threshold: Threshold) -> Text? {
  var line: Text? = none, best = 0.0
  for other in earlier {
    shared = drafts[id].sequences().intersection(drafts[other].sequences()).size
    total = drafts[id].sequences().union(drafts[other].sequences()).size
    is_copy = drafts[id].words() == drafts[other].words()
    score = if is_copy { 2.0 } else { F64(shared) / F64(total) }
    if shared * 10_000 < threshold.units * total or score <= best { continue }

    best = score
    line = "check again: x/{id} resembles x/{other} {model_similarity(shared, total, is_copy)}"
  }

  line
}

type Turn = Int where 0 <= it < 3

test "at any threshold, an undo names the closest resemblances that comparing every pair does" (
  drafts: [Draft; 7],
  turns: [Turn; 7],
  named: Picks,
  threshold: Threshold,
) with scenarios {
  set_time_limit(120s)
  with_index(() => {
    import_drafts(drafts)
    all = List<Pick>.filled_by(7, id => Pick(id))
    for turn in 0..3 {
      marked = all.filter(id => turns[id] == turn)
      if not marked.is_empty() { run_all(["review {draft_names(marked)}"]) }
    }

    right = all.filter(id => not named.has(id)).filter_map(id => {
      earlier = all.filter(other => named.has(other) and turns[other] < turns[id])
      model_resemblance(drafts, id, earlier, threshold)
    })

    listed = output("review --undo {draft_names(named)} --threshold {threshold}")
    expect listed.lines().filter(line => line.contains(" resembles ")).map(line => copy line)
      == right
  })
}
