// The reading list, which `unread` prints.
import server/scenarios { CommandResult, run_command, write_file }
import /src/main { output, refusal, run_all, with_index }
import ./helpers/drafts { Draft, Picks, draft_names, import_drafts }
import ./helpers/index_files { files_in }
import ./helpers/models { almost_no_text, model_sentences, model_warning }
import ./helpers/old_index { contracts, install_old_index }
import ./helpers/stock_clauses { delivery, ending, import_stock_clauses }

test "the reading list gives each unread sentence once, and changes nothing" with scenarios {
  with_index(() => {
    import_stock_clauses()
    before = files_in("ix")
    expect run_command("ix unread jan") == CommandResult {
      stdout: """
        jan/b.txt
          @ line 4
            + 4. Fees.
            + The Buyer shall pay $21,000 for each quarter within sixty days.
            + Late payments bear interest at four percent a year until they are made.
          @ line 9
            + The Buyer may end this Agreement at once
            + if the Supplier changes owners.
            also in: jan/c.txt, jan/d.txt, jan/e.txt and 1 more
        jan/c.txt
          @ line 3
            + The Supplier shall deliver the goods within thirty days of each order. No exceptions.
        jan/scan.txt
          warning: it has no text, so read its original
        to read: 53 of 190 words

        """,
    }

    expect files_in("ix") == before
    run_all(["review jan"])
    expect output("unread jan") == "to read: 0 of 0 words\n"
    expect output("unread jan --json") == ""
  })
}

test "the reading list can be a JSON line for each covered document" with scenarios {
  with_index(() => {
    import_stock_clauses()
    expect output("unread jan/f.txt jan/c.txt jan/a.txt jan/c.txt --json").lines() == [
      `{"name":"jan/c.txt","words":40,"passages":[`
        + `{"line":1,"text":"`
        + ending
        + `","also_in":["jan/f.txt"]},`
        + `{"line":3,"text":"`
        + delivery
        + ` No exceptions.","also_in":[]}]}`,
      `{"name":"jan/f.txt","words":25,"passages":[]}`,
    ]

    expect output("unread jan --json").contains(
      `at once\nif the Supplier changes owners.",`
        + `"also_in":["jan/c.txt","jan/d.txt","jan/e.txt","jan/f.txt"]}`
    )
  })
}

test "the reading list refuses a wrong name, no name and a threshold" with scenarios {
  with_index(() => {
    run_all(["import jan jan"])
    expect run_command("ix unread jan typo") == refusal("no document or batch is named typo")
    expect run_command("ix unread").exit_code == 2
    expect run_command("ix unread jan --threshold 0.7").exit_code == 2
  })
}

test "the reading list can't send codes to the terminal" with scenarios {
  with_index(() => {
    for name in ["a", "b"] { write_file("odd/{name}\u{1b}[8m\n", "\u{1b}[8m") }
    run_all(["import x odd"])
    expect output("unread x").lines() == [
      "x/a\u{fffd}[8m\u{fffd}",
      almost_no_text,
      "  @ line 1",
      "    + \u{fffd}[8m",
      "    also in: x/b\u{fffd}[8m\u{fffd}",
      "x/b\u{fffd}[8m\u{fffd}",
      almost_no_text,
      "to read: 1 of 2 words",
    ]
  })
}

test "the reading list works on an old index" with scenarios {
  with_index(() => {
    install_old_index("ix")
    expect output("unread feb")
      == "feb/c\n  @ line 1\n    + {contracts[6].words().join(" ")}\nto read: 100 of 200 words\n"
  })
}

test "a damaged text fails the reading list, until its document is withdrawn" with scenarios {
  (number, name) = each((1, "jan"), (2, "feb"))
  with_index(() => {
    run_all(["import jan jan", "review jan", "import feb feb", "import again jan"])
    write_file("ix/segment-{number}", "ruined\n")
    ran = run_command("ix unread feb again")
    expect ran.exit_code == 1 and ran.stdout == "" and ran.stderr.contains("is damaged")
    expect output("unread jan") == "to read: 0 of 0 words\n"
    run_all(["withdraw {name}", "unread again"])
  })
}

test "the reading list counts the words of any text" (text: Text) with scenarios {
  with_index(() => {
    write_file("odd/a", "first\n\u{feff} a\u{1c}b\u{b}c\u{a0}d\u{200b}e {text}")
    run_all(["import x odd"])
    var spaced = "first \u{feff} a\u{1c}b c d\u{200b}e "
    for c in text.chars {
      spaced.push_char(if c.is_space() { ' ' } else { c })
    }

    all = spaced.split(' ').filter(word => not word.is_empty()).map(word => copy word)
    to_read = Set.of(model_sentences(all)).keys().sum(sentence => sentence.size)
    expect output("unread x").ends_with("\nto read: {to_read} of {all.size} words\n")
  })
}

fn model_passages(draft: Draft, others: [List<Int>?]) -> Text {
  var out = ""
  for at, word in draft.words() {
    ids = others[at] else continue
    is_first = at == 0 or others[at - 1] != ids
    is_last = at == others.size - 1 or others[at + 1] != ids
    if is_first { out.add("\n  @ line {at / draft.words_per_line + 1}") }
    if is_first or at % draft.words_per_line == 0 { out.add("\n    +") }
    out.add(" {word}")
    if is_last and not ids.is_empty() {
      out.add("\n    also in: {ids.first_items(3).map(id => "x/{id}").join(", ")}")
      if ids.size > 3 { out.add(" and {ids.size - 3} more") }
    }
  }

  out
}

// What `unread` should print. It searches every draft for each sentence.
fn model_reading_list(drafts: [Draft], covered: [Int], reviewed: [Int]) -> Text {
  var lines = List<Text>(), printed = List<List<Text>>()
  for id in covered {
    draft = drafts[id]

    // For each word that's listed, the other covered documents that have its sentence.
    var others = List<List<Int>?>()
    for sentence in draft.sentences() {
      if printed.has(sentence) or reviewed.any(other => drafts[other].sentences().has(sentence)) {
        others.grow_by(sentence.size, none)
      } else {
        printed.push(sentence)
        others.grow_by(
          sentence.size,
          covered.filter(other => other != id and drafts[other].sentences().has(sentence)),
        )
      }
    }

    warning = model_warning(draft.words()).map(line => "\n{line}") else ""
    below = warning + model_passages(draft, others)
    if not below.is_empty() { lines.push("x/{id}{below}") }
  }

  total = covered.sum(id => drafts[id].words().size)
  lines.push("to read: {printed.sum(sentence => sentence.size)} of {total} words\n")
  lines.join("\n")
}

test "as documents are reviewed, the reading list is what a plain model gives" (
  drafts: [Draft; 8],
  marked: Picks,
  named: Picks,
) with scenarios {
  set_time_limit(120s)
  with_index(() => {
    import_drafts(drafts)
    run_all(["review x/7", "withdraw x/7"])
    var unreviewed = List.filled_by(7, id => id), reviewed = List<Int>()
    for next in marked {
      expect output("unread x") == model_reading_list(drafts, unreviewed, reviewed)

      run_all(["review x/{next}"])
      reviewed.push(next)
      unreviewed.retain(id => id != next)
      covered = unreviewed.filter(id => named.any(pick => pick == id))
      expect output("unread {draft_names(named)}") == model_reading_list(drafts, covered, reviewed)
    }
  })
}
