// A scene runs the real main on a simulated machine. This file sets one up, and tests the command
// as a whole. Each of its jobs has a file in scenes/.
import server/scenarios { CommandResult, check_all_or_nothing, run_command, write_file }

// Returns lines of ten words each, such as "a0 a1 … a9", with no word repeated.
pub fn prose(prefix: Str, lines: Size) -> Text {
  List
    .filled_by(lines, line => List.filled_by(10, i => "{prefix}{line * 10 + i}").join(" ") + "\n")
    .join("")
}

// Runs a scene with an empty index in ix, and two folders to import.
pub fn with_index(scene: fn()) {
  scenarios.run(main, autostart: false, () => {
    write_file("jan/lease", prose("a", 10))
    write_file("jan/sub/loan", prose("b", 10))
    write_file("feb/lease", prose("a", 10).replace("a55", "changed"))
    write_file("feb/memo", prose("c", 1))
    expect run_command("ix init") == CommandResult {}
    scene()
  })
}

// Runs a command on the index, which has to succeed, and returns what it printed.
pub fn output(command: Str) -> Text {
  ran = run_command("ix {command}")
  expect ran is CommandResult { exit_code: 0, .. }
  ran.stdout
}

pub fn run_all(commands: [Str]) {
  for command in commands { _ = output(command) }
}

pub fn refusal(message: Str) -> CommandResult {
  CommandResult { exit_code: 1, stderr: "neardup: {message}\n" }
}

test "only init makes an index, and only in an empty folder" with scenarios {
  with_index(() => {
    expect run_command("typo import jan jan")
      == refusal("there's no index in that folder; init makes one")
    expect run_command("jan init") == refusal("the folder for a new index has to be empty")
    expect run_command("ix import a/b jan").exit_code == 2
    run_all(["import jan jan", "init"])
    expect output("list").lines().size == 2
  })
}

test "whatever fails, an index is made or isn't" with scenarios {
  with_index(() => check_all_or_nothing("other init", reads: ["other list"]))
}
