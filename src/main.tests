// These tests run the real main on a simulated machine.
import server/scenarios {
  CommandResult, check_all_or_nothing, check_concurrent, read_file_bytes, remove_file, run_command,
  write_file,
}

// Returns lines of ten words each, such as "a0 a1 … a9", with no word repeated.
fn prose(prefix: Str, lines: Size) -> Text {
  List
    .filled_by(lines, line => List.filled_by(10, i => "{prefix}{line * 10 + i}").join(" ") + "\n")
    .join("")
}

// Runs a scene with an empty index in ix, and two folders to import.
fn with_index(scene: fn()) {
  scenarios.run(main, autostart: false, () => {
    write_file("jan/lease", prose("a", 10))
    write_file("jan/sub/loan", prose("b", 10))
    write_file("feb/lease", prose("a", 10).replace("a55", "changed"))
    write_file("feb/memo", prose("c", 1))
    expect run_command("ix init") == CommandResult {}
    scene()
  })
}

// Runs a command on the index, which has to succeed, and returns what it printed.
fn output(command: Str) -> Text {
  ran = run_command("ix {command}")
  expect ran is CommandResult { exit_code: 0, .. }
  ran.stdout
}

fn run_all(commands: [Str]) {
  for command in commands { _ = output(command) }
}

fn refusal(message: Str) -> CommandResult {
  CommandResult { exit_code: 1, stderr: "neardup: {message}\n" }
}

test "imported documents are listed and kept" with scenarios {
  with_index(() => {
    write_file("jan/.DS_Store", [0xff])
    write_file("jan/.git/config", [0xff])
    expect run_command("ix import jan jan").stderr == "imported 2 documents\n"
    remove_file("jan/lease")
    expect output("list") == "unreviewed jan/lease\nunreviewed jan/sub/loan\n"
    expect output("show jan/lease") == prose("a", 10)
    expect run_command("ix show jan") == refusal("no document is named jan")
  })
}

test "a batch is imported once, and its name can't be used for another" with scenarios {
  with_index(() => {
    run_all(["import jan jan"])
    expect run_command("ix import jan jan").stderr == "this batch had already been imported\n"
    write_file("jan/lease", "other words")
    expect run_command("ix import jan jan")
      == refusal("there's already a batch named jan, with other contents")
    expect output("list").lines().size == 2
  })
}

test "one file that isn't text refuses the whole batch" with scenarios {
  with_index(() => {
    write_file("jan/scan.pdf", [0xff])
    expect run_command("ix import jan jan") == refusal("\"jan/scan.pdf\": it isn't UTF-8 text")
    expect output("list") == ""
    expect read_file_bytes("ix/segment-1") is none
  })
}

test "only init makes an index, and only in an empty folder" with scenarios {
  with_index(() => {
    expect run_command("typo import jan jan")
      == refusal("there's no index in that folder; init makes one")
    expect run_command("jan init") == refusal("the folder for a new index has to be empty")
    expect run_command("ix import a/b jan").exit_code == 2
    run_all(["import jan jan", "init"])
    expect output("list").lines().size == 2
  })
}

test "whatever fails, an index is made or isn't" with scenarios {
  with_index(() => check_all_or_nothing("other init", reads: ["other list"]))
}

test "whatever fails, an import adds its whole batch or nothing" with scenarios {
  with_index(() => {
    run_all(["import jan jan"])
    check_all_or_nothing("ix import feb feb", reads: ["ix list", "ix show feb/memo"])
  })
}

test "documents are marked by name or by batch" with scenarios {
  with_index(() => {
    run_all(["import jan jan", "import feb feb", "withdraw feb/memo"])
    expect run_command("ix review jan feb jan/lease").stderr == "reviewed 3 documents\n"
    run_all(["review --undo jan/sub"])
    expect output("list").lines() == [
      "reviewed   jan/lease",
      "unreviewed jan/sub/loan",
      "reviewed   feb/lease",
      "withdrawn  feb/memo",
    ]
  })
}

test "one wrong name changes nothing" with scenarios {
  with_index(() => {
    run_all(["import jan jan"])
    expect run_command("ix {each("review", "withdraw")} jan typo")
      == refusal("no document or batch is named typo")
    expect output("list") == "unreviewed jan/lease\nunreviewed jan/sub/loan\n"
  })
}

test "a withdrawn document stays so, even if its batch is imported again" with scenarios {
  with_index(() => {
    run_all(["import jan jan", "withdraw jan/lease", "withdraw jan/lease", "import jan jan"])
    expect run_command("ix {each("review", "show")} jan/lease")
      == refusal("\"jan/lease\" has been withdrawn")
    expect output("list") == "withdrawn  jan/lease\nunreviewed jan/sub/loan\n"
  })
}

test "whatever fails, all the named documents are marked or none" with scenarios {
  command = each("review", "withdraw")
  with_index(() => {
    run_all(["import jan jan"])
    check_all_or_nothing("ix {command} jan", reads: ["ix list"])
  })
}

table Concurrent | arguments: Str {
  add            | "ix import feb feb"
  add_copy       | "ix import copy jan"
  review         | "ix review jan"
  withdraw       | "ix withdraw jan/lease"
  show           | "ix show jan/lease"
}

test "two commands at once act as if one ran after the other" (
  first: Concurrent,
  second: Concurrent,
) with scenarios {
  with_index(() => {
    run_all(["import jan jan"])
    check_concurrent(first.arguments, second.arguments, reads: ["ix list"])
  })
}
