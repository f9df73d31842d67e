// Which documents `review` and `withdraw` mark.
import server/scenarios { check_all_or_nothing, run_command }
import /src/main { output, refusal, run_all, with_index }

test "documents are marked by name or by batch" with scenarios {
  with_index(() => {
    run_all(["import jan jan", "import feb feb", "withdraw feb/memo"])
    expect run_command("ix review jan feb jan/lease").stderr == "reviewed 3 documents\n"
    run_all(["review --undo jan/sub"])
    expect output("list").lines() == [
      "reviewed   jan/lease",
      "unreviewed jan/sub/loan",
      "reviewed   feb/lease",
      "withdrawn  feb/memo",
    ]
  })
}

test "a mark doesn't reach a copy, a longer name or a later import" with scenarios {
  (command, status) = each(("review", "reviewed  "), ("withdraw", "withdrawn "))
  with_index(() => {
    run_all(["import jan jan", "import january jan", "{command} jan", "import again jan"])
    expect output("list").lines() == [
      "{status} jan/lease",
      "{status} jan/sub/loan",
      "unreviewed january/lease",
      "unreviewed january/sub/loan",
      "unreviewed again/lease",
      "unreviewed again/sub/loan",
    ]
  })
}

test "one wrong name changes nothing" with scenarios {
  with_index(() => {
    run_all(["import jan jan"])
    expect run_command("ix {each("review", "withdraw")} jan typo")
      == refusal("no document or batch is named typo")
    expect output("list") == "unreviewed jan/lease\nunreviewed jan/sub/loan\n"
  })
}

test "a withdrawn document stays so, even if its batch is imported again" with scenarios {
  with_index(() => {
    run_all(["import jan jan", "withdraw jan/lease", "withdraw jan/lease", "import jan jan"])
    expect run_command("ix {each("review", "report", "unread", "show")} jan/lease")
      == refusal("\"jan/lease\" has been withdrawn")
    expect output("list") == "withdrawn  jan/lease\nunreviewed jan/sub/loan\n"
  })
}

test "whatever fails, all the named documents are marked or none" with scenarios {
  command = each("review", "withdraw")
  with_index(() => {
    run_all(["import jan jan"])
    check_all_or_nothing("ix {command} jan", reads: ["ix list"])
  })
}
