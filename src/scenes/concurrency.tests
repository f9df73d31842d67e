// What a command does if another runs beside it, or its index is moved meanwhile.
import file_details
import io
import sim
import server/scenarios { CommandResult, check_concurrent, run_command, write_file }
import /src/main { run_all, with_index }
import ./helpers/index_files { files_in }
import ./helpers/old_index { install_old_index }

table Concurrent | arguments: Str {
  add            | "ix import feb feb"
  add_copy       | "ix import copy jan"
  review         | "ix review jan"
  withdraw       | "ix withdraw jan/lease"
  show           | "ix show jan/lease"
  report         | "ix report jan"
  unread         | "ix unread jan"
  compact        | "ix compact"
}

test "two commands at once act as if one ran after the other" (
  first: Concurrent,
  second: Concurrent,
) with scenarios {
  set_time_limit(120s)
  with_index(() => {
    run_all(["import jan jan", "withdraw jan/sub"])
    check_concurrent(first.arguments, second.arguments, reads: ["ix list"])
  })
}

test "an undo and a review at once act as if one ran after the other" with scenarios {
  with_index(() => {
    run_all(["import jan jan", "review jan", "import feb feb"])
    check_concurrent("ix review --undo jan", "ix review jan feb", reads: ["ix list"])
  })
}

test "a report and a change to its form at once act as if one ran after the other" with scenarios {
  change = each("withdraw jan/lease", "review --undo jan/lease", "compact")
  with_index(() => {
    run_all(["import jan jan", "import feb feb", "review jan"])
    check_concurrent("ix report feb --against jan/lease", "ix {change}", reads: ["ix list"])
  })
}

test "a backup that's moved into place during compact is left alone" with scenarios {
  with_index(() => {
    run_all(["import jan jan", "import feb feb"])
    backup = files_in("ix")
    for name, contents in backup { write_file("backup/{name}", contents) }

    (_, switched) = sim.pause_at_file_operation(
      10,
      1m,
      () => run_command("ix compact"),
      _ => {
        io.rename("ix", "ix.old")
        io.rename("backup", "ix")
      },
    )

    expect switched is not none and files_in("ix") == backup
  })
}

// Runs a command on a copy of an index, and returns the outcome and the files that it leaves.
fn run_on_copy(folder: Str, command: Str) -> (CommandResult, Map<Text, List<u8>>) {
  for name, contents in files_in(folder) { write_file("{folder}.copy/{name}", contents) }
  (run_command("{folder}.copy {command}"), files_in("{folder}.copy"))
}

test "whenever its link is switched, a command finishes in the index that it opened"
    with scenarios {
  set_time_limit(120s)
  command = each(
    "init",
    "import copy jan",
    "report feb",
    "report feb --against jan/lease",
    "unread feb",
    "review feb",
    "review --undo jan",
    "withdraw jan",
    "list",
    "show jan/lease",
    "compact",
  )
  operation = each(1..=150)
  with_index(() => {
    run_all(["import jan jan", "review jan", "import feb feb", "review feb/lease"])
    install_old_index("other")
    file_details.make_symlink("ix", "current")
    file_details.make_symlink("other", "next")

    (ours, our_files) = run_on_copy("ix", command)
    (theirs, their_files) = run_on_copy("other", command)
    in_ours = (ours, our_files, files_in("other"))
    in_theirs = (theirs, files_in("ix"), their_files)  // If the switch comes before it opens one.
    (ran, switched) = sim.pause_at_file_operation(
      operation,
      1m,
      () => run_command("current {command}"),
      _ => io.rename("next", "current"),
    )

    expect [in_ours, in_theirs].has((ran, files_in("ix"), files_in("other")))
    if operation == 150 { expect switched is none }  // So no operation was left out.
  })
}
