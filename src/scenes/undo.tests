// What holds of an undo and its list, whatever a document is listed for.
import server/scenarios { check_all_or_nothing, run_command, write_file }
import /src/main { output, run_all, with_index }

test "marking a document again doesn't change when it was marked" with scenarios {
  with_index(() => {
    terms =
      "The Supplier shall deliver the goods to the Buyer and the Buyer shall pay for them in full"
    for name in ["a", "c", "e"] { write_file("in/{name}.txt", "{terms} within sixty days.\n") }
    write_file("in/b.txt", "{terms} within sixty weeks.\n")
    write_file("in/d.txt", "Please sign both copies.\n")
    run_all(["import jan in", "review jan/a.txt", "review jan"])
    expect output("review --undo jan/e.txt") == ""
    expect output("review --undo jan/a.txt").lines() == [
      "check again: jan/b.txt resembles jan/a.txt (0.8888, 16 of 18 sequences)",
      "check again: jan/c.txt resembles jan/a.txt (1.0000, 17 of 17 sequences, identical)",
    ]

    expect output("review --undo jan/a.txt --threshold 0.5") == ""
  })
}

test "an undo's list has a threshold, which a plain review refuses" with scenarios {
  with_index(() => {
    run_all(["import jan jan", "import feb feb"])
    expect run_command("ix review jan --threshold 0.7").exit_code == 2
    expect run_command("ix review --undo jan --threshold 0").exit_code == 2
    run_all(["review jan", "review feb"])
    (threshold, count) = each(("0.9009", 1), ("0.901", 0))
    expect output("review --undo jan --threshold {threshold}").lines().size == count
  })
}

test "an undo's list names no withdrawn document, on either side" with scenarios {
  with_index(() => {
    run_all(["import jan jan", "review jan", "import feb feb", "review feb"])
    run_all(["withdraw {each("jan", "feb")}/lease"])
    expect output("review --undo jan") == ""
  })
}

test "a name in an undo's list can't send codes to the terminal" with scenarios {
  with_index(() => {
    write_file("odd/a\u{1b}[8m\n", "words")
    run_all(["import x odd", "review x", "import y odd", "review y"])
    name = "a\u{fffd}[8m\u{fffd}"
    expect output("review --undo x")
      == "check again: y/{name} resembles x/{name} (1.0000, 1 of 1 sequences, identical)\n"
  })
}

test "whatever fails, an undo is whole or isn't made" with scenarios {
  with_index(() => {
    run_all(["import jan jan", "review jan", "import feb feb", "review feb"])
    check_all_or_nothing("ix review --undo jan", reads: ["ix list"])
  })
}

test "an undo stands when damage fails its list" with scenarios {
  with_index(() => {
    run_all(["import jan jan", "review jan", "import feb feb", "review feb"])
    write_file("ix/segment-{each(1, 2)}", "ruined\n")
    ran = run_command("ix review --undo jan")
    expect ran.exit_code == 1 and ran.stdout == "" and ran.stderr.contains("is damaged")
    expect output("list").lines() == [
      "unreviewed jan/lease",
      "unreviewed jan/sub/loan",
      "reviewed   feb/lease",
      "reviewed   feb/memo",
    ]
  })
}

test "an undo reads no text unless a review is later" with scenarios {
  with_index(() => {
    run_all(["import jan jan", "review jan", "import feb feb", "review feb"])
    write_file("ix/segment-{each(1, 2)}", "ruined\n")
    expect output("review --undo feb/lease") == ""
  })
}
