// What `compact` erases, mends and leaves alone.
import server/scenarios {
  CommandResult, check_all_or_nothing, count_files_containing, main_host, remove_file, run_command,
  write_file,
}
import /src/catalog { Catalog }
import /src/main { output, prose, run_all, with_index }
import ./helpers/index_files { Damage, files_in, saved_catalog, segment_files }

test "compacting erases withdrawn texts, and changes no answer" with scenarios {
  with_index(() => {
    run_all(["compact", "import jan jan", "import feb feb", "review jan", "withdraw jan/sub"])
    remove_file("jan/sub/loan")
    before = output("list") + output("report jan feb")
    expect count_files_containing("b50 b51") == 1

    run_all(["compact"])
    expect count_files_containing("b50 b51") == 0
    expect output("list") + output("report jan feb") == before
    expect output("import copy feb").contains("reviewed match: jan/lease")
  })
}

test "an index whose documents are all withdrawn can be compacted and used" with scenarios {
  with_index(() => {
    run_all(["import jan jan", "review jan", "withdraw jan", "compact"])
    expect not output("import feb feb").contains("jan/")
  })
}

test "compacting doesn't rewrite a sound index that has nothing to merge or erase" with scenarios {
  with_index(() => {
    run_all(["import jan jan"])
    before = files_in("ix")
    run_all(["compact"])
    expect files_in("ix") == before
  })
}

test "whatever fails, compacting loses nothing" with scenarios {
  with_index(() => {
    run_all(["import jan jan", "import feb feb", "review jan", "withdraw jan/sub"])
    check_all_or_nothing("ix compact", reads: ["ix list", "ix report jan feb"])
  })
}

test "compacting fails on a ruined text, even with nothing to merge or erase" with scenarios {
  with_index(() => {
    run_all(["import jan jan"])
    write_file("ix/segment-1", "ruined\n")
    ran = run_command("ix compact")
    expect ran.exit_code == 1 and ran.stdout == ""
    expect ran.stderr.contains("is damaged") and ran.stderr.contains("jan/lease")
  })
}

// What follows the import of jan, and the segment that then holds what's left of it.
table History   | commands: Str                       | segment: Str {
  alone         | "review jan"                        | "ix/segment-1"
  with_another  | "import feb feb"                    | "ix/segment-1"
  merged        | "import feb feb,review jan,compact" | "ix/segment-3"
  one_withdrawn | "withdraw jan/lease"                | "ix/segment-1"
  all_erased    | "withdraw jan,compact"              | "ix/segment-2"
}

test "compacting a damaged index mends it, or if a text is lost, fails and changes nothing" (
  history: History,
  damage: Damage,
) with scenarios {
  set_time_limit(120s)
  with_index(() => {
    run_all(["import jan jan"])
    run_all(history.commands.split(',').list())
    names = output("list")
      .lines()
      .filter(line => not line.starts_with("withdrawn"))
      .map(line => copy line["unreviewed ".size..])
    texts = names.map(name => run_command("ix show {name}"))
    reports = names.map(name => output("report {name}"))

    damage.apply(history.segment)
    if names.map(name => run_command("ix show {name}")) == texts {
      expect run_command("ix compact") == CommandResult {}
      expect names.map(name => run_command("ix show {name}")) == texts
      expect names.map(name => output("report {name}")) == reports
      run_all(["import again jan"])
    } else {
      damaged = files_in("ix")
      expect run_command("ix compact").exit_code == 1
      expect files_in("ix") == damaged
    }
  })
}

test "whatever fails, damaged keys are rebuilt whole or not at all" with scenarios {
  with_index(() => {
    run_all(["import jan jan"])
    write_file("ix/segment-1", prose("a", 10) + prose("b", 10))
    check_all_or_nothing("ix compact", reads: ["ix show jan/lease", "ix report jan"])
  })
}

test "wherever the disk fails a compact, the next rebuilds the keys and leaves one segment"
    with scenarios {
  with_index(() => {
    reported = output("import jan jan")
    write_file("ix/segment-1", prose("a", 10) + prose("b", 10))
    passed = each(0..=25)
    main_host().edit_disk(disk => { disk.failing_changes = [passed] })
    ran = run_command("ix compact")
    if passed == 25 { expect ran.exit_code == 0 }  // So no change was left out.

    main_host().edit_disk(disk => { disk.failing_changes = [] })
    run_all(["compact"])
    expect output("report jan") == reported and segment_files().size == 1
  })
}

test "compacting under a catalog from before the last time fails, and deletes nothing"
    with scenarios {
  with_index(() => {
    run_all(["import jan jan", "import feb feb"])
    older = saved_catalog()
    run_all(["compact"])
    newer = saved_catalog()

    write_file("ix/catalog", older)
    expect run_command("ix compact").exit_code == 1
    write_file("ix/catalog", newer)
    expect output("show jan/lease") == prose("a", 10)
  })
}

test "a killed import's segment stays until compact, even with nothing to merge" with scenarios {
  with_index(() => {
    run_all(["import jan jan"])
    uncommitted = saved_catalog()
    run_all(["import feb feb"])
    write_file("ix/catalog", uncommitted)

    (command, left) = each(("review jan", "segment-1"), ("import feb feb", "segment-4"))
    run_all([command])
    expect segment_files().has("segment-2")
    run_all(["compact"])
    expect segment_files().keys() == [left]
  })
}

test "a change removes a file that a killed run didn't finish" with scenarios {
  with_index(() => {
    write_file("ix/.segment-1.0123456789abcdef.saving~", "some words")
    run_all(["compact"])
    expect files_in("ix").keys() == ["catalog"]
  })
}

table Change | arguments: Str {
  init       | "init"
  add        | "import copy jan"
  add_other  | "import more feb"
  review     | "review jan"
  undo       | "review --undo jan"
  withdraw   | "withdraw jan/sub"
  refused    | "review typo"
  compact    | "compact"
}

// Before each change, one of the earlier catalogs may be put back.
type Restores = List<(u8?, Change)> where it.size <= 6

test "whichever catalog is in place, only a compact that succeeds destroys a segment" (
  steps: Restores,
) with scenarios {
  set_time_limit(120s)
  with_index(() => {
    var catalogs: List<List<u8>> = [saved_catalog()]
    for batch in ["jan", "feb"] {
      run_all(["import {batch} {batch}"])
      catalogs.push(saved_catalog())
    }

    for (restored, change) in steps {
      if restored is some(pick) {
        write_file("ix/catalog", catalogs[Int(pick) % catalogs.size])
      }

      before = segment_files()
      ran = run_command("ix {change.arguments}")
      after = segment_files()
      catalogs.push(saved_catalog())

      expect after.all((name, contents) => not before.has(name) or before[name] == contents)
      if change == :compact and ran.exit_code == 0 {
        saved = Catalog.decode(saved_catalog(), "catalog")
        expect after.keys() == saved.segments.map(sealed => "segment-{sealed.number}")
        for document in saved.documents {
          if document.status() != :withdrawn { run_all(["show {document.name}"]) }
        }
      } else {
        expect before.all((name, _) => after.has(name))
      }
    }
  })
}
