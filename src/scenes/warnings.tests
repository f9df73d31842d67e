// The warning that a document has little or no text.
import server/scenarios { write_file }
import /src/main { output, prose, run_all, with_index }
import ./helpers/models { almost_no_text, model_warning }

test "an empty document gets a warning, even if it has a match" with scenarios {
  with_index(() => {
    write_file("scans/a", "")
    write_file("scans/b", "\u{c}\n")
    run_all(["import scans scans", "review scans/a"])
    expect output("report scans/b") == """
      scans/b
        warning: it has no text, so read its original
        reviewed match: scans/a (1.0000, 1 of 1 sequences, identical)

      """
  })
}

test "a scan with only a stamp gets a warning, and is in the reading list" with scenarios {
  with_index(() => {
    for name in ["f/lease.txt", "b/loan.txt"] {
      write_file(name, "Scanned with CamScanner\n".repeat(5))
    }

    write_file("b/note.txt", "Dyer pays by bank transfer to the account named in this note.\n")
    write_file(
      "b/stamp.txt",
      "Strictly private and confidential. Do not copy, print or pass on.\n".repeat(2),
    )
    run_all(["import f f", "review f"])
    expect output("import b b") == """
      b/loan.txt
        warning: it has almost no text, so read its original
        reviewed match: f/lease.txt (1.0000, 3 of 3 sequences, identical)
      b/note.txt
        no reviewed match: 12 words to read
      b/stamp.txt
        warning: it has almost no text, so read its original
        no reviewed match: 22 words to read

      """

    expect output("unread b/loan.txt b/note.txt") == """
      b/loan.txt
        warning: it has almost no text, so read its original
      b/note.txt
        @ line 1
          + Dyer pays by bank transfer to the account named in this note.
      to read: 12 of 27 words

      """

    expect output("report b/loan.txt b/note.txt --against f/lease.txt --json").lines() == [
      `{"name":"b/loan.txt","words":15,"against":{"name":"f/lease.txt","similarity":1.0000,`
        + `"shared_sequences":3,"total_sequences":3,"is_identical":true},"passages":[],`
        + `"almost_no_text":true}`,
      `{"name":"b/note.txt","words":12,"against":null,"passages":null}`,
    ]
  })
}

test "every report and list warns of just the documents that have too few different words"
    with scenarios {
  different = each(0..=13)
  (copies, is_read) = (each(1, 15), each(false, true))
  with_index(() => {
    all = List.filled_by(different * copies, at => "w{at / copies}")
    write_file("in/form", if is_read { all.join(" ") } else { prose("a", 10) })
    write_file("scans/a", all.join("\n"))
    run_all(["import x in", "review x"])

    warning = model_warning(all)
    for command in ["import y scans", "report y", "report y --against x/form", "unread y"] {
      printed = output(command)
      expect printed.count("warning") == Int(warning is not none)
      if warning is some(line) { expect printed.starts_with("y/a\n{line}\n") }

      json_line = output("{command} --json")
      expect json_line.count("almost_no_text") == Int(warning == almost_no_text)
      if warning == almost_no_text { expect json_line.ends_with(`,"almost_no_text":true}` + "\n") }
    }
  })
}
