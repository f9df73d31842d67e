// `report --against`, which compares documents with a standard form.
import server/scenarios { CommandResult, run_command, write_file }
import /src/main { output, prose, refusal, run_all, with_index }
import ./helpers/drafts { Draft, Percent, Picks, as_threshold, draft_names, import_drafts }
import ./helpers/index_files { files_in }
import ./helpers/models { almost_no_text, model_similarity, model_warning }
import ./helpers/old_index { install_old_index }

const form_opening = "The Supplier shall deliver the goods to the Buyer's warehouse within thirty "
  + "days of each order.\n"
  + "The Buyer shall pay each correct invoice in full within sixty days of receiving it.\n"
  + "Each party shall keep the other's information in confidence at all times.\n"

const governing_law = "This Agreement is governed by the laws of England and Wales.\n"

// Imports jan/form.txt, and contracts of which two have the same negotiated clause.
fn import_form_and_contracts() {
  form = form_opening + governing_law
  negotiated = "{form_opening}The Buyer may leave if owners change.\n{governing_law}"
  write_file("in/acme.txt", negotiated)
  write_file("in/bolt.txt", negotiated.replace("Wales", "Scotland"))
  write_file("in/core.txt", form.replace("it.\n", "it.\n\n").replace("\nThe Buyer", " The Buyer"))
  write_file("in/dyer.txt", "Dyer will lend its van on Fridays for no charge.\n{governing_law}")
  write_file("in/form.txt", form)
  write_file("in/scan.txt", "\n")
  run_all(["import jan in"])
}

test "a report against the form shows a clause that the match has too, and changes nothing"
    with scenarios {
  with_index(() => {
    import_form_and_contracts()
    run_all(["review jan/form.txt jan/acme.txt"])
    before = files_in("ix")
    expect run_command("ix report jan --against jan/form.txt") == CommandResult {
      stdout: """
        jan/acme.txt
          against: jan/form.txt (0.7540, 46 of 61 sequences)
          @ line 4 (line 4 of the match)
              in confidence at all times.
            + The Buyer may leave if owners change.
              This Agreement is governed by
        jan/bolt.txt
          against: jan/form.txt (0.7258, 45 of 62 sequences)
          @ line 4 (line 4 of the match)
              in confidence at all times.
            + The Buyer may leave if owners change.
              This Agreement is governed by
          @ line 5 (line 4 of the match)
              the laws of England and
            - Wales.
            + Scotland.
        jan/core.txt
          against: jan/form.txt (1.0000, 50 of 50 sequences, identical)
        jan/dyer.txt
          too far from jan/form.txt: 21 words to read
        jan/scan.txt
          warning: it has no text, so read its original
          too far from jan/form.txt: 0 words to read

        """,
    }

    expect files_in("ix") == before
    expect output("report jan/bolt.txt") == """
      jan/bolt.txt
        reviewed match: jan/acme.txt (0.9655, 56 of 58 sequences)
        @ line 5 (line 5 of the match)
            the laws of England and
          - Wales.
          + Scotland.

      """
  })
}

test "a low threshold reaches a contract that barely resembles the form" with scenarios {
  with_index(() => {
    import_form_and_contracts()
    run_all(["review jan/form.txt"])
    expect output("report jan/dyer.txt --against jan/form.txt --threshold 0.1") == """
      jan/dyer.txt
        against: jan/form.txt (0.1166, 7 of 60 sequences)
        @ line 1 (line 1 of the match)
          - The Supplier shall deliver the goods to the Buyer's warehouse within thirty days of each order.
          - The Buyer shall pay each correct invoice in full within sixty days of receiving it.
          - Each party shall keep the other's information in confidence at all times.
          + Dyer will lend its van on Fridays for no charge.
            This Agreement is governed by

      """
  })
}

test "a report against the form can be JSON lines" with scenarios {
  with_index(() => {
    import_form_and_contracts()
    run_all(["review jan/form.txt"])
    expect output("report jan/bolt.txt jan/acme.txt --against jan/form.txt --threshold 0.75 --json")
      == `{"name":"jan/acme.txt","words":61,"against":{"name":"jan/form.txt","similarity":0.7540,`
        + `"shared_sequences":46,"total_sequences":61,"is_identical":false},`
        + `"passages":[{"line":4,"match_line":4,"before":"in confidence at all times.",`
        + `"removed":[],"added":[{"type":"words","text":"The Buyer may leave if owners change."}],`
        + `"after":"This Agreement is governed by"}]}`
        + "\n"
        + `{"name":"jan/bolt.txt","words":61,"against":null,"passages":null}`
        + "\n"
  })
}

test "a form that show refuses fails in the same way, even with nothing to compare" with scenarios {
  (form, reason) = each(
    ("jan", "no document is named jan"),
    ("jan/sub", "no document is named jan/sub"),
    ("typo", "no document is named typo"),
    ("feb/memo", "has been withdrawn"),
    ("feb/lease", "is damaged"),
  )
  with_index(() => {
    run_all(["import jan jan", "import feb feb", "review jan feb", "withdraw feb/memo"])
    write_file("ix/segment-2", "ruined\n")
    refused = run_command("ix show {form}")
    expect refused.exit_code == 1 and refused.stdout == "" and refused.stderr.contains(reason)
    expect run_command("ix report {each("jan", "feb")} --against {form}") == refused
  })
}

test "the form is left out of its own report, and an import takes no form" with scenarios {
  with_index(() => {
    run_all(["import jan jan"])
    expect run_command("ix report jan/lease --against jan/lease {each("", "--json")}")
      == CommandResult {}
    expect run_command("ix import feb feb --against jan/lease").exit_code == 2
    expect output("list").lines().size == 2
  })
}

test "a form can't hide words until it or the contract has been reviewed" with scenarios {
  with_index(() => {
    run_all(["import jan jan", "import feb feb"])
    command = "report feb --against jan/lease"
    refused = refusal("\"jan/lease\" would hide words that nobody has read; review it first")
    expect run_command("ix {command} {each("", "--json")}") == refused
    expect output("{command} --threshold 0.901").lines() == [
      "feb/lease",
      "  too far from jan/lease: 100 words to read",
      "feb/memo",
      almost_no_text,
      "  too far from jan/lease: 10 words to read",
    ]

    read = each("jan/lease", "feb/lease")
    run_all(["review {read}"])
    expect output("{command} --threshold 0.9009")
      .starts_with("feb/lease\n  against: jan/lease (0.9009, 91 of 101 sequences)\n")
    run_all(["review --undo {read}"])
    expect run_command("ix {command}") == refused
  })
}

test "a form's name can't send codes to the terminal" with scenarios {
  with_index(() => {
    write_file("odd/a\u{1b}[8m", "words")
    write_file("odd/b\u{1b}[8m", "words")
    write_file("odd/c", "other")
    run_all(["import x odd", "review x"])
    expect output("report x --against 'x/a\u{1b}[8m'").lines() == [
      "x/b\u{fffd}[8m",
      almost_no_text,
      "  against: x/a\u{fffd}[8m (1.0000, 1 of 1 sequences, identical)",
      "x/c",
      almost_no_text,
      "  too far from x/a\u{fffd}[8m: 1 word to read",
    ]
  })
}

test "a report against the form needs just its own texts, and no keys" with scenarios {
  with_index(() => {
    run_all(["import jan jan", "import feb feb", "import again jan", "review jan again"])
    command = "report feb --against jan/lease"
    right = output(command)
    write_file("ix/segment-1", prose("a", 10))
    write_file("ix/segment-3", "ruined\n")
    expect output(command) == right

    write_file("ix/segment-2", "ruined\n")
    ran = run_command("ix {command}")
    expect ran.exit_code == 1 and ran.stdout == "" and ran.stderr.contains("is damaged")
  })
}

test "a report against an old index's form works" with scenarios {
  with_index(() => {
    install_old_index("ix")
    expect output("report feb/b --against jan/a")
      == "feb/b\n  against: jan/a (1.0000, 96 of 96 sequences, identical)\n"
  })
}

test "a form that is also the match gives the same report" (form: Draft, draft: Draft)
    with scenarios {
  with_index(() => {
    // The shared opening makes the two alike enough for the search to find.
    write_file("in/form", prose("a", 100) + form.text())
    write_file("in/other", prose("a", 100) + draft.text())
    run_all(["import x in", "review x/form"])
    expect output("report x --against x/form")
      == output("report x/other").replace("reviewed match:", "against:")
  })
}

// What a report against a draft should print, apart from its passages. It's none if the report
// should be refused.
fn model_comparisons(
  drafts: [Draft],
  named: [Int],
  form: Int,
  reviewed: [Int],
  percent: Int,
) -> List<Text>? {
  var lines = List<Text>()
  for id, draft in drafts {
    if id == form or not named.has(id) { continue }
    size = draft.words().size
    lines.push("x/{id}")
    if model_warning(draft.words()) is some(warning) { lines.push(warning) }

    shared = draft.sequences().intersection(drafts[form].sequences()).size
    total = draft.sequences().union(drafts[form].sequences()).size
    if shared * 100 < percent * total {
      lines.push(
        "  too far from x/{form}: {size} {if size == 1 { "word" } else { "words" }} to read"
      )
      continue
    }

    if size > 0 and not reviewed.has(form) and not reviewed.has(id) { return none }
    is_copy = draft.words() == drafts[form].words()
    lines.push("  against: x/{form} {model_similarity(shared, total, is_copy)}")
  }

  lines
}

fn is_in_passage(line: Str) -> Bool { line.starts_with("  @") or line.starts_with("    ") }

test "a report against any form is what a plain model gives" (
  drafts: [Draft; 7],
  reviewed: Picks,
  named: Picks,
  percent: Percent,
) with scenarios {
  set_time_limit(120s)
  with_index(() => {
    import_drafts(drafts)
    run_all(["review {draft_names(reviewed)}"])
    threshold = as_threshold(percent)
    for form in 0..drafts.size {
      ran = run_command("ix report {draft_names(named)} --against x/{form} --threshold {threshold}")
      if model_comparisons(drafts, named, form, reviewed, percent) is some(lines) {
        expect ran.exit_code == 0
        expect ran.stdout.lines().filter(line => not is_in_passage(line)).map(line => copy line)
          == lines
      } else {
        expect ran.exit_code == 1 and ran.stdout == "" and ran.stderr.contains("review it first")
      }
    }
  })
}
