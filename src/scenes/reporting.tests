// The ordinary report, which compares each document with its closest reviewed match.
import server/scenarios { CommandResult, run_command, write_file }
import /src/main { output, prose, run_all, with_index }
import ./helpers/index_files { flip_byte }

test "an import shows only what differs from the reviewed match" with scenarios {
  with_index(() => {
    run_all(["import jan jan", "review jan"])
    expect output("import feb feb") == """
      feb/lease
        reviewed match: jan/lease (0.9009, 91 of 101 sequences)
        @ line 6 (line 6 of the match)
            a50 a51 a52 a53 a54
          - a55
          + changed
            a56 a57 a58 a59 a60
      feb/memo
        warning: it has almost no text, so read its original
        no reviewed match: 10 words to read

      """
  })
}

test "a report can be JSON lines" with scenarios {
  with_index(() => {
    run_all(["import jan jan", "review jan"])
    expect output("import feb feb --json").lines() == [
      `{"name":"feb/lease","words":100,"reviewed_match":{"name":"jan/lease","similarity":0.9009,`
        + `"shared_sequences":91,"total_sequences":101,"is_identical":false},`
        + `"passages":[{"line":6,"match_line":6,"before":"a50 a51 a52 a53 a54",`
        + `"removed":[{"type":"words","text":"a55"}],"added":[{"type":"words","text":"changed"}],`
        + `"after":"a56 a57 a58 a59 a60"}],"closer_unreviewed":null}`,
      `{"name":"feb/memo","words":10,"reviewed_match":null,"passages":null,"closer_unreviewed":null,`
        + `"almost_no_text":true}`,
    ]
  })
}

test "nothing is hidden by a document that nobody has read" with scenarios {
  with_index(() => {
    run_all(["import jan jan", "import feb feb"])
    expect output("report feb/lease") == """
      feb/lease
        no reviewed match: 100 words to read
        not yet reviewed: jan/lease (0.9009, 91 of 101 sequences)

      """
  })
}

test "a match has to meet the threshold" with scenarios {
  with_index(() => {
    run_all(["import jan jan", "review jan", "import feb feb"])
    expect output("report feb --threshold 0.9009").contains("jan/lease")
    expect not output("report feb --threshold 0.901").contains("jan/lease")
    for wrong in ["0", "1.01", "80", "0.70001", "x"] {
      expect run_command("ix report feb --threshold {wrong}").exit_code == 2
    }
  })
}

test "a withdrawn match gives way to the next closest" with scenarios {
  with_index(() => {
    run_all(["import jan jan", "import feb feb", "review jan feb"])
    expect output("import copy jan").contains("reviewed match: jan/lease (1.0000")
    run_all(["withdraw jan"])
    reported = output("report copy")
    expect reported.contains("reviewed match: feb/lease") and not reported.contains("jan/")
    expect output("import jan jan") == ""
  })
}

test "the same text is always found, in its own batch or a later one" (text: Text) with scenarios {
  with_index(() => {
    write_file("twins/a", "\u{feff}{text}")
    write_file("twins/b", "\u{feff}\n{text.replace(" ", " \r\n")}")
    expect output("import first twins --threshold 1").count("yet reviewed: first/a (1.0000") == 1
    run_all(["review first"])
    reported = output("import second twins --threshold 1")
    expect reported.count("match: first/a (1.0000") == 2 and reported.count(", identical)") == 2
    expect not reported.contains("@")
  })
}

test "a text that only shares every sequence isn't called identical" with scenarios {
  with_index(() => {
    write_file("loop/a", "a b c d e a b c d")
    write_file("loop/b", "a b c d e a b c d e")
    run_all(["import loop loop", "review loop/a"])
    reported = output("report loop/b")
    expect reported.contains("(1.0000, 5 of 5 sequences)\n") and reported.contains("+ e\n")
  })
}

test "a clause that was only moved isn't shown again" with scenarios {
  with_index(() => {
    write_file("moved/before", "1. {prose("a", 2)}2. {prose("b", 8)}")
    write_file("moved/after", "1. {prose("b", 8)}2. {prose("a", 2)}")
    run_all(["import moved moved", "review moved/before"])
    expect output("report moved/after") == """
      moved/after
        reviewed match: moved/before (0.8846, 92 of 104 sequences)
        @ line 1 (line 1 of the match)
            1.
          < 20 words moved to line 9: a0 a1 a2 a3 a4 …
          - 2.
            b0 b1 b2 b3 b4
        @ line 9 (line 10 of the match)
            b75 b76 b77 b78 b79
          + 2.
          > 20 words moved from line 1: a0 a1 a2 a3 a4 …

      """
  })
}

fn crates(count: Int) -> Text {
  "The Supplier shall deliver {count} crates to the depot within thirty days of each order, "
    + "at its own risk and cost."
}

fn numbered(clauses: [Text]) -> Text {
  List.filled_by(clauses.size, at => "{at + 1}. {clauses[at]}\n").join("")
}

test "renumbering shows the new clause, the new numbers and the real change" with scenarios {
  set_time_limit(120s)
  count = each(245, 300, 1000)
  with_index(() => {
    var clauses = List.filled_by(count, at => crates((at + 1) % 7 + 2))
    write_file("in/form", numbered(clauses))
    clauses[99] = crates(5)
    clauses.insert(0, "The Buyer may end this Agreement at once.")
    write_file("in/new", numbered(clauses))
    run_all(["import x in", "review x/form"])

    var right: List<Text> = [
      "  @ line 1 (line 1 of the match)",
      "      1. The",
      "    + Buyer may end this Agreement at once.",
      "    + 2. The",
      "      Supplier shall deliver 3 crates",
    ]
    for n in 2..=count {
      right.push("  @ line {n + 1} (line {n} of the match)")
      right.push("      its own risk and cost.")
      if n == 100 {
        right.push("    - 100. The Supplier shall deliver 4")
        right.push("    + 101. The Supplier shall deliver 5")
        right.push("      crates to the depot within")
      } else {
        right.push("    - {n}.")
        right.push("    + {n + 1}.")
        right.push("      The Supplier shall deliver {n % 7 + 2}")
      }
    }

    for options in ["", "--against x/form"] {
      expect output("report x/new {options}").lines()[2..].map(line => copy line) == right
    }
  })
}

test "a document can't send codes to the terminal" with scenarios {
  with_index(() => {
    write_file("feb/lease", prose("a", 10) + "\u{1b}[8m hidden\nwords")
    run_all(["import jan jan", "review jan"])
    expect output("import feb feb").contains("    + \u{fffd}[8m hidden\n    + words\n")
    expect run_command("ix show feb/lease", has_terminal: true).stdout
      .contains("\u{fffd}[8m hidden")
    expect output("show feb/lease").ends_with("\u{1b}[8m hidden\nwords")
  })
}

test "a direction mark is replaced, except in JSON, and a zero-width space isn't" with scenarios {
  with_index(() => {
    word = "\u{200f}100\u{200b}"
    write_file("feb/lease", prose("a", 10).replace("a55", word))
    run_all(["import jan jan", "review jan"])
    expect output("import feb feb").contains("    + \u{fffd}100\u{200b}\n")
    expect output("report feb --json").contains(word)
  })
}

test "a changed word that starts with a byte-order mark is printed whole" with scenarios {
  word = each("\u{feff}", "\u{feff}a55")
  with_index(() => {
    write_file("feb/lease", prose("a", 10).replace("a55", word))
    run_all(["import jan jan", "import feb feb", "review jan feb"])
    expect output("report feb/lease").contains("    - a55\n    + {word}\n")
    expect output("report jan/lease").contains("    - {word}\n    + a55\n")
  })
}

test "a damaged index gives an error or the right answer" (is_catalog: Bool, position: u16)
    with scenarios {
  with_index(() => {
    run_all(["import jan jan", "review jan"])
    right = output("import feb feb")
    at = flip_byte(if is_catalog { "ix/catalog" } else { "ix/segment-1" }, position)

    // Only the text of the loan, which is no candidate, goes unread.
    ran = run_command("ix report feb")
    if not is_catalog and prose("a", 10).size <= at < 2 * prose("a", 10).size {
      expect ran == CommandResult { stdout: right }
    } else {
      expect ran.exit_code == 1 and ran.stdout == "" and ran.stderr.contains("is damaged")
    }
  })
}
