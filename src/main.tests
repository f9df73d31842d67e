// A scene runs the real main on a simulated machine. This file sets one up, and tests the command
// as a whole. Each of its jobs has a file in scenes/.
import server/scenarios { CommandResult, check_all_or_nothing, run_command, write_file }
import ./scenes/helpers/drafts {
  Draft, Percent, Pick, Picks, as_threshold, draft_names, import_drafts,
}
import ./scenes/helpers/index_files { files_in, flip_byte, saved_catalog }
import ./scenes/helpers/models { almost_no_text, model_sentences, model_similarity, model_warning }
import ./scenes/helpers/old_index { contracts, install_old_index }
import ./scenes/helpers/stock_clauses { delivery, ending, import_stock_clauses }

// Returns lines of ten words each, such as "a0 a1 … a9", with no word repeated.
pub fn prose(prefix: Str, lines: Size) -> Text {
  List
    .filled_by(lines, line => List.filled_by(10, i => "{prefix}{line * 10 + i}").join(" ") + "\n")
    .join("")
}

// Runs a scene with an empty index in ix, and two folders to import.
pub fn with_index(scene: fn()) {
  scenarios.run(main, autostart: false, () => {
    write_file("jan/lease", prose("a", 10))
    write_file("jan/sub/loan", prose("b", 10))
    write_file("feb/lease", prose("a", 10).replace("a55", "changed"))
    write_file("feb/memo", prose("c", 1))
    expect run_command("ix init") == CommandResult {}
    scene()
  })
}

// Runs a command on the index, which has to succeed, and returns what it printed.
pub fn output(command: Str) -> Text {
  ran = run_command("ix {command}")
  expect ran is CommandResult { exit_code: 0, .. }
  ran.stdout
}

pub fn run_all(commands: [Str]) {
  for command in commands { _ = output(command) }
}

pub fn refusal(message: Str) -> CommandResult {
  CommandResult { exit_code: 1, stderr: "neardup: {message}\n" }
}

test "only init makes an index, and only in an empty folder" with scenarios {
  with_index(() => {
    expect run_command("typo import jan jan")
      == refusal("there's no index in that folder; init makes one")
    expect run_command("jan init") == refusal("the folder for a new index has to be empty")
    expect run_command("ix import a/b jan").exit_code == 2
    run_all(["import jan jan", "init"])
    expect output("list").lines().size == 2
  })
}

test "whatever fails, an index is made or isn't" with scenarios {
  with_index(() => check_all_or_nothing("other init", reads: ["other list"]))
}

test "an import shows only what differs from the reviewed match" with scenarios {
  with_index(() => {
    run_all(["import jan jan", "review jan"])
    expect output("import feb feb") == """
      feb/lease
        reviewed match: jan/lease (0.9009, 91 of 101 sequences)
        @ line 6 (line 6 of the match)
            a50 a51 a52 a53 a54
          - a55
          + changed
            a56 a57 a58 a59 a60
      feb/memo
        warning: it has almost no text, so read its original
        no reviewed match: 10 words to read

      """
  })
}

test "nothing is hidden by a document that nobody has read" with scenarios {
  with_index(() => {
    run_all(["import jan jan", "import feb feb"])
    expect output("report feb/lease") == """
      feb/lease
        no reviewed match: 100 words to read
        not yet reviewed: jan/lease (0.9009, 91 of 101 sequences)

      """
  })
}

test "a match has to meet the threshold" with scenarios {
  with_index(() => {
    run_all(["import jan jan", "review jan", "import feb feb"])
    expect output("report feb --threshold 0.9009").contains("jan/lease")
    expect not output("report feb --threshold 0.901").contains("jan/lease")
    for wrong in ["0", "1.01", "80", "0.70001", "x"] {
      expect run_command("ix report feb --threshold {wrong}").exit_code == 2
    }
  })
}

test "a withdrawn match gives way to the next closest" with scenarios {
  with_index(() => {
    run_all(["import jan jan", "import feb feb", "review jan feb"])
    expect output("import copy jan").contains("reviewed match: jan/lease (1.0000")
    run_all(["withdraw jan"])
    reported = output("report copy")
    expect reported.contains("reviewed match: feb/lease") and not reported.contains("jan/")
    expect output("import jan jan") == ""
  })
}

test "the same text is always found, in its own batch or a later one" (text: Text) with scenarios {
  with_index(() => {
    write_file("twins/a", "\u{feff}{text}")
    write_file("twins/b", "\u{feff}\n{text.replace(" ", " \r\n")}")
    expect output("import first twins --threshold 1").count("yet reviewed: first/a (1.0000") == 1
    run_all(["review first"])
    reported = output("import second twins --threshold 1")
    expect reported.count("match: first/a (1.0000") == 2 and reported.count(", identical)") == 2
    expect not reported.contains("@")
  })
}

test "a text that only shares every sequence isn't called identical" with scenarios {
  with_index(() => {
    write_file("loop/a", "a b c d e a b c d")
    write_file("loop/b", "a b c d e a b c d e")
    run_all(["import loop loop", "review loop/a"])
    reported = output("report loop/b")
    expect reported.contains("(1.0000, 5 of 5 sequences)\n") and reported.contains("+ e\n")
  })
}

test "a document can't send codes to the terminal" with scenarios {
  with_index(() => {
    write_file("feb/lease", prose("a", 10) + "\u{1b}[8m hidden\nwords")
    run_all(["import jan jan", "review jan"])
    expect output("import feb feb").contains("    + \u{fffd}[8m hidden\n    + words\n")
    expect run_command("ix show feb/lease", has_terminal: true).stdout
      .contains("\u{fffd}[8m hidden")
    expect output("show feb/lease").ends_with("\u{1b}[8m hidden\nwords")
  })
}

test "a changed word that starts with a byte-order mark is printed whole" with scenarios {
  word = each("\u{feff}", "\u{feff}a55")
  with_index(() => {
    write_file("feb/lease", prose("a", 10).replace("a55", word))
    run_all(["import jan jan", "import feb feb", "review jan feb"])
    expect output("report feb/lease").contains("    - a55\n    + {word}\n")
    expect output("report jan/lease").contains("    - {word}\n    + a55\n")
  })
}

test "a damaged index gives an error or the right answer" (is_catalog: Bool, position: u16)
    with scenarios {
  with_index(() => {
    run_all(["import jan jan", "review jan"])
    right = output("import feb feb")
    at = flip_byte(if is_catalog { "ix/catalog" } else { "ix/segment-1" }, position)

    // Only the text of the loan, which is no candidate, goes unread.
    ran = run_command("ix report feb")
    if not is_catalog and prose("a", 10).size <= at < 2 * prose("a", 10).size {
      expect ran == CommandResult { stdout: right }
    } else {
      expect ran.exit_code == 1 and ran.stdout == "" and ran.stderr.contains("is damaged")
    }
  })
}

test "a clause that was only moved isn't shown again" with scenarios {
  with_index(() => {
    write_file("moved/before", "1. {prose("a", 2)}2. {prose("b", 8)}")
    write_file("moved/after", "1. {prose("b", 8)}2. {prose("a", 2)}")
    run_all(["import moved moved", "review moved/before"])
    expect output("report moved/after") == """
      moved/after
        reviewed match: moved/before (0.8846, 92 of 104 sequences)
        @ line 1 (line 1 of the match)
            1.
          < 20 words moved to line 9: a0 a1 a2 a3 a4 …
          - 2.
            b0 b1 b2 b3 b4
        @ line 9 (line 10 of the match)
            b75 b76 b77 b78 b79
          + 2.
          > 20 words moved from line 1: a0 a1 a2 a3 a4 …

      """
  })
}

fn crates(count: Int) -> Text {
  "The Supplier shall deliver {count} crates to the depot within thirty days of each order, "
    + "at its own risk and cost."
}

fn numbered(clauses: [Text]) -> Text {
  List.filled_by(clauses.size, at => "{at + 1}. {clauses[at]}\n").join("")
}

test "renumbering shows the new clause, the new numbers and the real change" with scenarios {
  set_time_limit(120s)
  count = each(245, 300, 1000)
  with_index(() => {
    var clauses = List.filled_by(count, at => crates((at + 1) % 7 + 2))
    write_file("in/form", numbered(clauses))
    clauses[99] = crates(5)
    clauses.insert(0, "The Buyer may end this Agreement at once.")
    write_file("in/new", numbered(clauses))
    run_all(["import x in", "review x/form"])

    var right: List<Text> = [
      "  @ line 1 (line 1 of the match)",
      "      1. The",
      "    + Buyer may end this Agreement at once.",
      "    + 2. The",
      "      Supplier shall deliver 3 crates",
    ]
    for n in 2..=count {
      right.push("  @ line {n + 1} (line {n} of the match)")
      right.push("      its own risk and cost.")
      if n == 100 {
        right.push("    - 100. The Supplier shall deliver 4")
        right.push("    + 101. The Supplier shall deliver 5")
        right.push("      crates to the depot within")
      } else {
        right.push("    - {n}.")
        right.push("    + {n + 1}.")
        right.push("      The Supplier shall deliver {n % 7 + 2}")
      }
    }

    for options in ["", "--against x/form"] {
      expect output("report x/new {options}").lines()[2..].map(line => copy line) == right
    }
  })
}

test "a report can be JSON lines" with scenarios {
  with_index(() => {
    run_all(["import jan jan", "review jan"])
    expect output("import feb feb --json").lines() == [
      `{"name":"feb/lease","words":100,"reviewed_match":{"name":"jan/lease","similarity":0.9009,`
        + `"shared_sequences":91,"total_sequences":101,"is_identical":false},`
        + `"passages":[{"line":6,"match_line":6,"before":"a50 a51 a52 a53 a54",`
        + `"removed":[{"type":"words","text":"a55"}],"added":[{"type":"words","text":"changed"}],`
        + `"after":"a56 a57 a58 a59 a60"}],"closer_unreviewed":null}`,
      `{"name":"feb/memo","words":10,"reviewed_match":null,"passages":null,"closer_unreviewed":null,`
        + `"almost_no_text":true}`,
    ]
  })
}

test "an empty document gets a warning, even if it has a match" with scenarios {
  with_index(() => {
    write_file("scans/a", "")
    write_file("scans/b", "\u{c}\n")
    run_all(["import scans scans", "review scans/a"])
    expect output("report scans/b") == """
      scans/b
        warning: it has no text, so read its original
        reviewed match: scans/a (1.0000, 1 of 1 sequences, identical)

      """
  })
}

test "a scan with only a stamp gets a warning, and is in the reading list" with scenarios {
  with_index(() => {
    for name in ["f/lease.txt", "b/loan.txt"] {
      write_file(name, "Scanned with CamScanner\n".repeat(5))
    }

    write_file("b/note.txt", "Dyer pays by bank transfer to the account named in this note.\n")
    write_file(
      "b/stamp.txt",
      "Strictly private and confidential. Do not copy, print or pass on.\n".repeat(2),
    )
    run_all(["import f f", "review f"])
    expect output("import b b") == """
      b/loan.txt
        warning: it has almost no text, so read its original
        reviewed match: f/lease.txt (1.0000, 3 of 3 sequences, identical)
      b/note.txt
        no reviewed match: 12 words to read
      b/stamp.txt
        warning: it has almost no text, so read its original
        no reviewed match: 22 words to read

      """

    expect output("unread b/loan.txt b/note.txt") == """
      b/loan.txt
        warning: it has almost no text, so read its original
      b/note.txt
        @ line 1
          + Dyer pays by bank transfer to the account named in this note.
      to read: 12 of 27 words

      """

    expect output("report b/loan.txt b/note.txt --against f/lease.txt --json").lines() == [
      `{"name":"b/loan.txt","words":15,"against":{"name":"f/lease.txt","similarity":1.0000,`
        + `"shared_sequences":3,"total_sequences":3,"is_identical":true},"passages":[],`
        + `"almost_no_text":true}`,
      `{"name":"b/note.txt","words":12,"against":null,"passages":null}`,
    ]
  })
}

test "every report and list warns of just the documents that have too few different words"
    with scenarios {
  different = each(0..=13)
  (copies, is_read) = (each(1, 15), each(false, true))
  with_index(() => {
    all = List.filled_by(different * copies, at => "w{at / copies}")
    write_file("in/form", if is_read { all.join(" ") } else { prose("a", 10) })
    write_file("scans/a", all.join("\n"))
    run_all(["import x in", "review x"])

    warning = model_warning(all)
    for command in ["import y scans", "report y", "report y --against x/form", "unread y"] {
      printed = output(command)
      expect printed.count("warning") == Int(warning is not none)
      if warning is some(line) { expect printed.starts_with("y/a\n{line}\n") }

      json_line = output("{command} --json")
      expect json_line.count("almost_no_text") == Int(warning == almost_no_text)
      if warning == almost_no_text { expect json_line.ends_with(`,"almost_no_text":true}` + "\n") }
    }
  })
}

test "an undo names a later review that resembles the undone document" with scenarios {
  with_index(() => {
    run_all(["import jan jan", "review jan", "import feb feb", "review feb"])
    expect run_command("ix review --undo jan") == CommandResult {
      stdout: "check again: feb/lease resembles jan/lease (0.9009, 91 of 101 sequences)\n",
      stderr: "unreviewed 2 documents\n",
    }

    expect output("list").ends_with("reviewed   feb/lease\nreviewed   feb/memo\n")
  })
}

test "an undo names a resemblance whose documents share no key" with scenarios {
  with_index(() => {
    terms = "for each quarter, within sixty days of receiving a correct invoice from the Supplier, "
      + "by bank transfer to the account that the Supplier has named."
    write_file("f/fee.txt", "The Buyer shall pay a fee of $0 {terms}")
    write_file("b/fee.txt", "The Buyer shall pay a fee of $4334 {terms}")
    write_file("b/note.txt", "Dyer pays by bank transfer to the account named in this note.")
    run_all(["import f f", "review f", "import b b", "review b"])
    expect output("review --undo f --threshold 0.05").lines() == [
      "check again: b/fee.txt resembles f/fee.txt (0.7058, 24 of 34 sequences)",
      "check again: b/note.txt resembles f/fee.txt (0.0571, 2 of 35 sequences)",
    ]
  })
}

test "marking a document again doesn't change when it was marked" with scenarios {
  with_index(() => {
    terms =
      "The Supplier shall deliver the goods to the Buyer and the Buyer shall pay for them in full"
    for name in ["a", "c", "e"] { write_file("in/{name}.txt", "{terms} within sixty days.\n") }
    write_file("in/b.txt", "{terms} within sixty weeks.\n")
    write_file("in/d.txt", "Please sign both copies.\n")
    run_all(["import jan in", "review jan/a.txt", "review jan"])
    expect output("review --undo jan/e.txt") == ""
    expect output("review --undo jan/a.txt").lines() == [
      "check again: jan/b.txt resembles jan/a.txt (0.8888, 16 of 18 sequences)",
      "check again: jan/c.txt resembles jan/a.txt (1.0000, 17 of 17 sequences, identical)",
    ]

    expect output("review --undo jan/a.txt --threshold 0.5") == ""
  })
}

test "an undo's list has a threshold, which a plain review refuses" with scenarios {
  with_index(() => {
    run_all(["import jan jan", "import feb feb"])
    expect run_command("ix review jan --threshold 0.7").exit_code == 2
    expect run_command("ix review --undo jan --threshold 0").exit_code == 2
    run_all(["review jan", "review feb"])
    (threshold, count) = each(("0.9009", 1), ("0.901", 0))
    expect output("review --undo jan --threshold {threshold}").lines().size == count
  })
}

test "an undo's list names no withdrawn document, on either side" with scenarios {
  with_index(() => {
    run_all(["import jan jan", "review jan", "import feb feb", "review feb"])
    run_all(["withdraw {each("jan", "feb")}/lease"])
    expect output("review --undo jan") == ""
  })
}

test "old marks come before new ones, and in either order among themselves" with scenarios {
  with_index(() => {
    install_old_index("ix")
    run_all(["review jan feb"])
    expect output("review --undo feb/b") == ""
    expect output("review --undo feb/a --threshold 0.9").lines() == [
      "check again: jan/a resembles feb/a (0.9009, 91 of 101 sequences)",
      "check again: feb/c resembles feb/a (0.9009, 91 of 101 sequences)",
    ]
  })
}

test "a name in an undo's list can't send codes to the terminal" with scenarios {
  with_index(() => {
    write_file("odd/a\u{1b}[8m\n", "words")
    run_all(["import x odd", "review x", "import y odd", "review y"])
    name = "a\u{fffd}[8m\u{fffd}"
    expect output("review --undo x")
      == "check again: y/{name} resembles x/{name} (1.0000, 1 of 1 sequences, identical)\n"
  })
}

test "whatever fails, an undo is whole or isn't made" with scenarios {
  with_index(() => {
    run_all(["import jan jan", "review jan", "import feb feb", "review feb"])
    check_all_or_nothing("ix review --undo jan", reads: ["ix list"])
  })
}

test "an undo stands when damage fails its list" with scenarios {
  with_index(() => {
    run_all(["import jan jan", "review jan", "import feb feb", "review feb"])
    write_file("ix/segment-{each(1, 2)}", "ruined\n")
    ran = run_command("ix review --undo jan")
    expect ran.exit_code == 1 and ran.stdout == "" and ran.stderr.contains("is damaged")
    expect output("list").lines() == [
      "unreviewed jan/lease",
      "unreviewed jan/sub/loan",
      "reviewed   feb/lease",
      "reviewed   feb/memo",
    ]
  })
}

type Mark = absent | inherited | by_step(Int)

fn Mark.may_follow(self, other: Mark) -> Bool {
  match (self, other) {
    (:absent, _) | (_, :absent) | (:inherited, :by_step(_)) => false
    (_, :inherited) => true
    (:by_step(ours), :by_step(theirs)) => ours > theirs
  }
}

// What an undo should print, given each contract's mark before and after it.
fn model_undo(before: [Mark], after: [Mark], percent: Int) -> Text {
  var out = ""
  for id, contract in contracts {
    var closest = "", shared = 0
    for other, mark in before {
      if after[other] != :absent or not after[id].may_follow(mark) { continue }
      if contract.shared_with(contracts[other]) > shared {
        closest = contracts[other].name
        shared = contract.shared_with(contracts[other])
      }
    }

    total = 2 * 96 - shared
    if shared * 100 < percent * total { continue }
    counts = model_similarity(shared, total, is_identical: shared == total)
    out.add("check again: {contract.name} resembles {closest} {counts}\n")
  }

  out
}

type Step = review(Picks) | undo(Picks, Percent?) | compact
type Steps = List<Step> where it.size <= 10

test "an undo lists what a plain model does, and changes only the named marks" (
  starts_old: Bool,
  steps: Steps,
) with scenarios {
  set_time_limit(120s)
  with_index(() => {
    var marks = List.filled(contracts.size, Mark.absent)
    if starts_old {
      install_old_index("ix")
      for id in 0..5 { marks[id] = :inherited }
    } else {
      for contract in contracts { write_file("in/{contract.name}", contract.words().join(" ")) }
      run_all(["import jan in/jan", "import feb in/feb"])
    }

    for at, step in steps {
      match step {
        :review(ids) => {
          for id in ids {
            if marks[id] == :absent { marks[id] = :by_step(at) }
          }

          expect output("review {ids.map(id => contracts[id].name).join(" ")}") == ""
        }
        :undo(ids, percent) => {
          before = copy marks
          for id in ids { marks[id] = :absent }
          var command = "review --undo {ids.map(id => contracts[id].name).join(" ")}"
          if percent is some(n) { command.add(" --threshold {as_threshold(n)}") }

          expect output(command) == model_undo(before, marks, percent else 70)
        }
        :compact => run_all(["compact"])
      }

      expect output("list").lines().map(line => line.starts_with("reviewed"))
        == marks.map(mark => mark != :absent)
    }
  })
}

test "the reading list gives each unread sentence once, and changes nothing" with scenarios {
  with_index(() => {
    import_stock_clauses()
    before = files_in("ix")
    expect run_command("ix unread jan") == CommandResult {
      stdout: """
        jan/b.txt
          @ line 4
            + 4. Fees.
            + The Buyer shall pay $21,000 for each quarter within sixty days.
            + Late payments bear interest at four percent a year until they are made.
          @ line 9
            + The Buyer may end this Agreement at once
            + if the Supplier changes owners.
            also in: jan/c.txt, jan/d.txt, jan/e.txt and 1 more
        jan/c.txt
          @ line 3
            + The Supplier shall deliver the goods within thirty days of each order. No exceptions.
        jan/scan.txt
          warning: it has no text, so read its original
        to read: 53 of 190 words

        """,
    }

    expect files_in("ix") == before
    run_all(["review jan"])
    expect output("unread jan") == "to read: 0 of 0 words\n"
    expect output("unread jan --json") == ""
  })
}

test "the reading list can be a JSON line for each covered document" with scenarios {
  with_index(() => {
    import_stock_clauses()
    expect output("unread jan/f.txt jan/c.txt jan/a.txt jan/c.txt --json").lines() == [
      `{"name":"jan/c.txt","words":40,"passages":[`
        + `{"line":1,"text":"`
        + ending
        + `","also_in":["jan/f.txt"]},`
        + `{"line":3,"text":"`
        + delivery
        + ` No exceptions.","also_in":[]}]}`,
      `{"name":"jan/f.txt","words":25,"passages":[]}`,
    ]

    expect output("unread jan --json").contains(
      `at once\nif the Supplier changes owners.",`
        + `"also_in":["jan/c.txt","jan/d.txt","jan/e.txt","jan/f.txt"]}`
    )
  })
}

test "the reading list refuses a wrong name, no name and a threshold" with scenarios {
  with_index(() => {
    run_all(["import jan jan"])
    expect run_command("ix unread jan typo") == refusal("no document or batch is named typo")
    expect run_command("ix unread").exit_code == 2
    expect run_command("ix unread jan --threshold 0.7").exit_code == 2
  })
}

test "the reading list can't send codes to the terminal" with scenarios {
  with_index(() => {
    for name in ["a", "b"] { write_file("odd/{name}\u{1b}[8m\n", "\u{1b}[8m") }
    run_all(["import x odd"])
    expect output("unread x").lines() == [
      "x/a\u{fffd}[8m\u{fffd}",
      almost_no_text,
      "  @ line 1",
      "    + \u{fffd}[8m",
      "    also in: x/b\u{fffd}[8m\u{fffd}",
      "x/b\u{fffd}[8m\u{fffd}",
      almost_no_text,
      "to read: 1 of 2 words",
    ]
  })
}

test "the reading list works on an old index" with scenarios {
  with_index(() => {
    install_old_index("ix")
    expect output("unread feb")
      == "feb/c\n  @ line 1\n    + {contracts[6].words().join(" ")}\nto read: 100 of 200 words\n"
  })
}

test "a damaged text fails the reading list, until its document is withdrawn" with scenarios {
  (number, name) = each((1, "jan"), (2, "feb"))
  with_index(() => {
    run_all(["import jan jan", "review jan", "import feb feb", "import again jan"])
    write_file("ix/segment-{number}", "ruined\n")
    ran = run_command("ix unread feb again")
    expect ran.exit_code == 1 and ran.stdout == "" and ran.stderr.contains("is damaged")
    expect output("unread jan") == "to read: 0 of 0 words\n"
    run_all(["withdraw {name}", "unread again"])
  })
}

test "the reading list counts the words of any text" (text: Text) with scenarios {
  with_index(() => {
    write_file("odd/a", "first\n\u{feff} a\u{1c}b\u{b}c\u{a0}d\u{200b}e {text}")
    run_all(["import x odd"])
    var spaced = "first \u{feff} a\u{1c}b c d\u{200b}e "
    for c in text.chars {
      spaced.push_char(if c.is_space() { ' ' } else { c })
    }

    all = spaced.split(' ').filter(word => not word.is_empty()).map(word => copy word)
    to_read = Set.of(model_sentences(all)).keys().sum(sentence => sentence.size)
    expect output("unread x").ends_with("\nto read: {to_read} of {all.size} words\n")
  })
}

// What `unread` should print. It searches every draft for each sentence.
fn model_reading_list(drafts: [Draft], covered: [Int], reviewed: [Int]) -> Text {
  var lines = List<Text>(), printed = List<List<Text>>()
  for id in covered {
    draft = drafts[id]

    // For each word that's listed, the other covered documents that have its sentence.
    var others = List<List<Int>?>()
    for sentence in draft.sentences() {
      if printed.has(sentence) or reviewed.any(other => drafts[other].sentences().has(sentence)) {
        others.grow_by(sentence.size, none)
      } else {
        printed.push(sentence)
        others.grow_by(
          sentence.size,
          covered.filter(other => other != id and drafts[other].sentences().has(sentence)),
        )
      }
    }

    warning = model_warning(draft.words()).map(line => "\n{line}") else ""
    below = warning + model_passages(draft, others)
    if not below.is_empty() { lines.push("x/{id}{below}") }
  }

  total = covered.sum(id => drafts[id].words().size)
  lines.push("to read: {printed.sum(sentence => sentence.size)} of {total} words\n")
  lines.join("\n")
}

fn model_passages(draft: Draft, others: [List<Int>?]) -> Text {
  var out = ""
  for at, word in draft.words() {
    ids = others[at] else continue
    is_first = at == 0 or others[at - 1] != ids
    is_last = at == others.size - 1 or others[at + 1] != ids
    if is_first { out.add("\n  @ line {at / draft.words_per_line + 1}") }
    if is_first or at % draft.words_per_line == 0 { out.add("\n    +") }
    out.add(" {word}")
    if is_last and not ids.is_empty() {
      out.add("\n    also in: {ids.first_items(3).map(id => "x/{id}").join(", ")}")
      if ids.size > 3 { out.add(" and {ids.size - 3} more") }
    }
  }

  out
}

test "as documents are reviewed, the reading list is what a plain model gives" (
  drafts: [Draft; 8],
  marked: Picks,
  named: Picks,
) with scenarios {
  set_time_limit(120s)
  with_index(() => {
    import_drafts(drafts)
    run_all(["review x/7", "withdraw x/7"])
    var unreviewed = List.filled_by(7, id => id), reviewed = List<Int>()
    for next in marked {
      expect output("unread x") == model_reading_list(drafts, unreviewed, reviewed)

      run_all(["review x/{next}"])
      reviewed.push(next)
      unreviewed.retain(id => id != next)
      covered = unreviewed.filter(id => named.any(pick => pick == id))
      expect output("unread {draft_names(named)}") == model_reading_list(drafts, covered, reviewed)
    }
  })
}

test "an undo names the later reviews that share its sentences, but its repeat doesn't"
    with scenarios {
  options = each("", " --threshold 1")
  with_index(() => {
    import_stock_clauses()
    run_all(["review jan"])
    expect output("review --undo jan/a.txt{options}").lines() == [
      "check again: jan/b.txt shares 1 sentence with what was undone",
      "check again: jan/d.txt shares 2 sentences with what was undone",
      "check again: jan/f.txt shares 1 sentence with what was undone",
      "check again: jan/g.txt resembles jan/a.txt (1.0000, 20 of 20 sequences, identical)",
    ]

    expect output("review --undo jan/a.txt") == ""
  })
}

test "a sentence isn't doubtful while a review that's no later has it" with scenarios {
  (command, listed) = each(
    ("list", ""),
    ("withdraw jan/c.txt", "check again: jan/b.txt shares 1 sentence with what was undone\n"),
  )
  with_index(() => {
    import_stock_clauses()
    run_all(["review jan/c.txt jan/e.txt", "review jan/b.txt", command])
    expect output("review --undo jan/e.txt") == listed
  })
}

test "an old mark comes before a new one that shares its sentence" with scenarios {
  with_index(() => {
    install_old_index("ix")
    write_file("mar/long", "{prose("c", 30)} end. {contracts[3].words().join(" ")}")
    run_all(["import mar mar", "review mar"])
    expect output("review --undo jan/d")
      == "check again: mar/long shares 1 sentence with what was undone\n"
  })
}

// Makes the marks of an index that has only jan like those from before marks had an order.
fn forget_order_of_marks() {
  saved = Catalog.decode(saved_catalog(), "catalog")
  documents = saved.documents.map(document => Document { ..document, review_number: 0 })
  var unordered = Catalog.empty()
  unordered.add_batch("jan", saved.batches["jan"], documents, saved.segments[0].directory)
  write_file("ix/catalog", unordered.encode())
}

test "old marks make no sentence doubtful among themselves" with scenarios {
  with_index(() => {
    import_stock_clauses()
    run_all(["review jan"])
    forget_order_of_marks()
    expect output("review --undo jan/a.txt")
      == "check again: jan/g.txt resembles jan/a.txt (1.0000, 20 of 20 sequences, identical)\n"
  })
}

test "an undo counts different sentences, in plain digits" with scenarios {
  with_index(() => {
    text = List.filled_by(1000, n => "{n} {"a ".repeat(10)}end.\n").join("")
    write_file("in/a", text)
    write_file("in/b", text + text + delivery)
    run_all(["import x in", "review x/a", "review x/b"])
    expect output("review --undo x/a --threshold 1")
      == "check again: x/b shares 1000 sentences with what was undone\n"
  })
}

test "an undo reads no text unless a review is later" with scenarios {
  with_index(() => {
    run_all(["import jan jan", "review jan", "import feb feb", "review feb"])
    write_file("ix/segment-{each(1, 2)}", "ruined\n")
    expect output("review --undo feb/lease") == ""
  })
}

// What an undo should print at a threshold of 1, as far as the word "resembles". A draft's mark is
// the step that reviewed it.
fn model_doubts(drafts: [Draft], undone: Map<Int, Int>, kept: Map<Int, Int>) -> List<Text> {
  var lines = List<Text>()
  for id, draft in drafts {
    mark = kept.get(id) else continue
    count = Set.of(draft.sentences()).count(sentence => undone.any((source, undone_mark) => {
      drafts[source].sentences().has(sentence)
        and kept.all(
          (other, kept_mark) => undone_mark < kept_mark
            or not drafts[other].sentences().has(sentence)
        )
    }))

    if undone.any(
      (other, earlier) => earlier < mark and drafts[other].sequences() == draft.sequences()
    ) {
      lines.push("check again: x/{id}")
    } else if count > 0 {
      noun = if count == 1 { "sentence" } else { "sentences" }
      lines.push("check again: x/{id} shares {count} {noun} with what was undone")
    }
  }

  lines
}

test "an undo counts the doubtful sentences that a plain model does" (
  drafts: [Draft; 7],
  rounds: [(Picks, Picks, Picks); 3],
) with scenarios {
  set_time_limit(120s)
  with_index(() => {
    import_drafts(drafts)
    var marks = Map<Int, Int>(), step = 0
    for (first, second, named) in rounds {
      for ids in [first, second] {
        run_all(["review {draft_names(ids)}"])
        step += 1
        for id in ids { _ = marks.get_or_insert(id, step) }
      }

      undone = marks.filter((id, _) => named.any(pick => pick == id))
      marks.retain((id, _) => not undone.has(id))
      lines = output("review --undo {draft_names(named)} --threshold 1")
        .lines()
        .map(line => copy line.cut_text(" resembles ").0)
      expect lines == model_doubts(drafts, undone, marks)
    }
  })
}

// The "resembles" line that an undo should print for a draft, given the earlier marks that it
// undid.
fn model_resemblance(drafts: [Draft], id: Int, earlier: [Int], threshold: Threshold) -> Text? {
  var line: Text? = none, best = 0.0
  for other in earlier {
    shared = drafts[id].sequences().intersection(drafts[other].sequences()).size
    total = drafts[id].sequences().union(drafts[other].sequences()).size
    is_copy = drafts[id].words() == drafts[other].words()
    score = if is_copy { 2.0 } else { F64(shared) / F64(total) }
    if shared * 10_000 < threshold.units * total or score <= best { continue }

    best = score
    line = "check again: x/{id} resembles x/{other} {model_similarity(shared, total, is_copy)}"
  }

  line
}

type Turn = Int where 0 <= it < 3

test "at any threshold, an undo names the closest resemblances that comparing every pair does" (
  drafts: [Draft; 7],
  turns: [Turn; 7],
  named: Picks,
  threshold: Threshold,
) with scenarios {
  set_time_limit(120s)
  with_index(() => {
    import_drafts(drafts)
    all = List<Pick>.filled_by(7, id => Pick(id))
    for turn in 0..3 {
      marked = all.filter(id => turns[id] == turn)
      if not marked.is_empty() { run_all(["review {draft_names(marked)}"]) }
    }

    right = all.filter(id => not named.has(id)).filter_map(id => {
      earlier = all.filter(other => named.has(other) and turns[other] < turns[id])
      model_resemblance(drafts, id, earlier, threshold)
    })

    listed = output("review --undo {draft_names(named)} --threshold {threshold}")
    expect listed.lines().filter(line => line.contains(" resembles ")).map(line => copy line)
      == right
  })
}

const form_opening = "The Supplier shall deliver the goods to the Buyer's warehouse within thirty "
  + "days of each order.\n"
  + "The Buyer shall pay each correct invoice in full within sixty days of receiving it.\n"
  + "Each party shall keep the other's information in confidence at all times.\n"

const governing_law = "This Agreement is governed by the laws of England and Wales.\n"

// Imports jan/form.txt, and contracts of which two have the same negotiated clause.
fn import_form_and_contracts() {
  form = form_opening + governing_law
  negotiated = "{form_opening}The Buyer may leave if owners change.\n{governing_law}"
  write_file("in/acme.txt", negotiated)
  write_file("in/bolt.txt", negotiated.replace("Wales", "Scotland"))
  write_file("in/core.txt", form.replace("it.\n", "it.\n\n").replace("\nThe Buyer", " The Buyer"))
  write_file("in/dyer.txt", "Dyer will lend its van on Fridays for no charge.\n{governing_law}")
  write_file("in/form.txt", form)
  write_file("in/scan.txt", "\n")
  run_all(["import jan in"])
}

test "a report against the form shows a clause that the match has too, and changes nothing"
    with scenarios {
  with_index(() => {
    import_form_and_contracts()
    run_all(["review jan/form.txt jan/acme.txt"])
    before = files_in("ix")
    expect run_command("ix report jan --against jan/form.txt") == CommandResult {
      stdout: """
        jan/acme.txt
          against: jan/form.txt (0.7540, 46 of 61 sequences)
          @ line 4 (line 4 of the match)
              in confidence at all times.
            + The Buyer may leave if owners change.
              This Agreement is governed by
        jan/bolt.txt
          against: jan/form.txt (0.7258, 45 of 62 sequences)
          @ line 4 (line 4 of the match)
              in confidence at all times.
            + The Buyer may leave if owners change.
              This Agreement is governed by
          @ line 5 (line 4 of the match)
              the laws of England and
            - Wales.
            + Scotland.
        jan/core.txt
          against: jan/form.txt (1.0000, 50 of 50 sequences, identical)
        jan/dyer.txt
          too far from jan/form.txt: 21 words to read
        jan/scan.txt
          warning: it has no text, so read its original
          too far from jan/form.txt: 0 words to read

        """,
    }

    expect files_in("ix") == before
    expect output("report jan/bolt.txt") == """
      jan/bolt.txt
        reviewed match: jan/acme.txt (0.9655, 56 of 58 sequences)
        @ line 5 (line 5 of the match)
            the laws of England and
          - Wales.
          + Scotland.

      """
  })
}

test "a low threshold reaches a contract that barely resembles the form" with scenarios {
  with_index(() => {
    import_form_and_contracts()
    run_all(["review jan/form.txt"])
    expect output("report jan/dyer.txt --against jan/form.txt --threshold 0.1") == """
      jan/dyer.txt
        against: jan/form.txt (0.1166, 7 of 60 sequences)
        @ line 1 (line 1 of the match)
          - The Supplier shall deliver the goods to the Buyer's warehouse within thirty days of each order.
          - The Buyer shall pay each correct invoice in full within sixty days of receiving it.
          - Each party shall keep the other's information in confidence at all times.
          + Dyer will lend its van on Fridays for no charge.
            This Agreement is governed by

      """
  })
}

test "a report against the form can be JSON lines" with scenarios {
  with_index(() => {
    import_form_and_contracts()
    run_all(["review jan/form.txt"])
    expect output("report jan/bolt.txt jan/acme.txt --against jan/form.txt --threshold 0.75 --json")
      == `{"name":"jan/acme.txt","words":61,"against":{"name":"jan/form.txt","similarity":0.7540,`
        + `"shared_sequences":46,"total_sequences":61,"is_identical":false},`
        + `"passages":[{"line":4,"match_line":4,"before":"in confidence at all times.",`
        + `"removed":[],"added":[{"type":"words","text":"The Buyer may leave if owners change."}],`
        + `"after":"This Agreement is governed by"}]}`
        + "\n"
        + `{"name":"jan/bolt.txt","words":61,"against":null,"passages":null}`
        + "\n"
  })
}

test "a form that show refuses fails in the same way, even with nothing to compare" with scenarios {
  (form, reason) = each(
    ("jan", "no document is named jan"),
    ("jan/sub", "no document is named jan/sub"),
    ("typo", "no document is named typo"),
    ("feb/memo", "has been withdrawn"),
    ("feb/lease", "is damaged"),
  )
  with_index(() => {
    run_all(["import jan jan", "import feb feb", "review jan feb", "withdraw feb/memo"])
    write_file("ix/segment-2", "ruined\n")
    refused = run_command("ix show {form}")
    expect refused.exit_code == 1 and refused.stdout == "" and refused.stderr.contains(reason)
    expect run_command("ix report {each("jan", "feb")} --against {form}") == refused
  })
}

test "the form is left out of its own report, and an import takes no form" with scenarios {
  with_index(() => {
    run_all(["import jan jan"])
    expect run_command("ix report jan/lease --against jan/lease {each("", "--json")}")
      == CommandResult {}
    expect run_command("ix import feb feb --against jan/lease").exit_code == 2
    expect output("list").lines().size == 2
  })
}

test "a form can't hide words until it or the contract has been reviewed" with scenarios {
  with_index(() => {
    run_all(["import jan jan", "import feb feb"])
    command = "report feb --against jan/lease"
    refused = refusal("\"jan/lease\" would hide words that nobody has read; review it first")
    expect run_command("ix {command} {each("", "--json")}") == refused
    expect output("{command} --threshold 0.901").lines() == [
      "feb/lease",
      "  too far from jan/lease: 100 words to read",
      "feb/memo",
      almost_no_text,
      "  too far from jan/lease: 10 words to read",
    ]

    read = each("jan/lease", "feb/lease")
    run_all(["review {read}"])
    expect output("{command} --threshold 0.9009")
      .starts_with("feb/lease\n  against: jan/lease (0.9009, 91 of 101 sequences)\n")
    run_all(["review --undo {read}"])
    expect run_command("ix {command}") == refused
  })
}

test "a form's name can't send codes to the terminal" with scenarios {
  with_index(() => {
    write_file("odd/a\u{1b}[8m", "words")
    write_file("odd/b\u{1b}[8m", "words")
    write_file("odd/c", "other")
    run_all(["import x odd", "review x"])
    expect output("report x --against 'x/a\u{1b}[8m'").lines() == [
      "x/b\u{fffd}[8m",
      almost_no_text,
      "  against: x/a\u{fffd}[8m (1.0000, 1 of 1 sequences, identical)",
      "x/c",
      almost_no_text,
      "  too far from x/a\u{fffd}[8m: 1 word to read",
    ]
  })
}

test "a report against the form needs just its own texts, and no keys" with scenarios {
  with_index(() => {
    run_all(["import jan jan", "import feb feb", "import again jan", "review jan again"])
    command = "report feb --against jan/lease"
    right = output(command)
    write_file("ix/segment-1", prose("a", 10))
    write_file("ix/segment-3", "ruined\n")
    expect output(command) == right

    write_file("ix/segment-2", "ruined\n")
    ran = run_command("ix {command}")
    expect ran.exit_code == 1 and ran.stdout == "" and ran.stderr.contains("is damaged")
  })
}

test "a report against an old index's form works" with scenarios {
  with_index(() => {
    install_old_index("ix")
    expect output("report feb/b --against jan/a")
      == "feb/b\n  against: jan/a (1.0000, 96 of 96 sequences, identical)\n"
  })
}

// What a report against a draft should print, apart from its passages. It's none if the report
// should be refused.
fn model_comparisons(
  drafts: [Draft],
  named: [Int],
  form: Int,
  reviewed: [Int],
  percent: Int,
) -> List<Text>? {
  var lines = List<Text>()
  for id, draft in drafts {
    if id == form or not named.has(id) { continue }
    size = draft.words().size
    lines.push("x/{id}")
    if model_warning(draft.words()) is some(warning) { lines.push(warning) }

    shared = draft.sequences().intersection(drafts[form].sequences()).size
    total = draft.sequences().union(drafts[form].sequences()).size
    if shared * 100 < percent * total {
      lines.push(
        "  too far from x/{form}: {size} {if size == 1 { "word" } else { "words" }} to read"
      )
      continue
    }

    if size > 0 and not reviewed.has(form) and not reviewed.has(id) { return none }
    is_copy = draft.words() == drafts[form].words()
    lines.push("  against: x/{form} {model_similarity(shared, total, is_copy)}")
  }

  lines
}

test "a report against any form is what a plain model gives" (
  drafts: [Draft; 7],
  reviewed: Picks,
  named: Picks,
  percent: Percent,
) with scenarios {
  set_time_limit(120s)
  with_index(() => {
    import_drafts(drafts)
    run_all(["review {draft_names(reviewed)}"])
    threshold = as_threshold(percent)
    for form in 0..drafts.size {
      ran = run_command("ix report {draft_names(named)} --against x/{form} --threshold {threshold}")
      if model_comparisons(drafts, named, form, reviewed, percent) is some(lines) {
        expect ran.exit_code == 0
        expect ran.stdout.lines().filter(line => not is_in_passage(line)).map(line => copy line)
          == lines
      } else {
        expect ran.exit_code == 1 and ran.stdout == "" and ran.stderr.contains("review it first")
      }
    }
  })
}

fn is_in_passage(line: Str) -> Bool { line.starts_with("  @") or line.starts_with("    ") }

test "a form that is also the match gives the same report" (form: Draft, draft: Draft)
    with scenarios {
  with_index(() => {
    // The shared opening makes the two alike enough for the search to find.
    write_file("in/form", prose("a", 100) + form.text())
    write_file("in/other", prose("a", 100) + draft.text())
    run_all(["import x in", "review x/form"])
    expect output("report x --against x/form")
      == output("report x/other").replace("reviewed match:", "against:")
  })
}
