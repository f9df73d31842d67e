// Which files an import adds, skips and refuses.
import server/scenarios {
  CommandResult, check_all_or_nothing, read_file_bytes, remove_file, run_command, write_file,
}
import /src/main { output, prose, refusal, run_all, with_index }
import ./helpers/models { almost_no_text }

test "imported documents are listed and kept" with scenarios {
  with_index(() => {
    write_file("jan/.DS_Store", [0xff])
    write_file("jan/.git/config", [0xff])
    expect run_command("ix import jan jan").stderr
      == "skipped: .DS_Store\nskipped: .git/\nimported 2 documents\n"
    remove_file("jan/lease")
    expect output("list") == "unreviewed jan/lease\nunreviewed jan/sub/loan\n"
    expect output("show jan/lease") == prose("a", 10)
    expect run_command("ix show jan") == refusal("no document is named jan")
  })
}

test "an import names what it skips, and so does its repeat" with scenarios {
  with_index(() => {
    for name in ["a.txt", ".NET licence.txt", "legal/.git/config", "legal/.git/.keep"] {
      write_file("in/{name}", "You may not sell it.")
    }

    for outcome in ["imported 1 document", "this batch had already been imported"] {
      expect run_command("ix import jan in") == CommandResult {
        stdout: "jan/a.txt\n{almost_no_text}\n  no reviewed match: 5 words to read\n",
        stderr: "skipped: .NET licence.txt\nskipped: legal/.git/\n{outcome}\n",
      }
    }
  })
}

test "a batch of dot files alone is refused, and they're named safely" with scenarios {
  with_index(() => {
    write_file("in/.a\u{1b}[8m\nb", "words")
    expect run_command("ix import jan in") == CommandResult {
      exit_code: 1,
      stderr: "skipped: .a\u{fffd}[8m\u{fffd}b\nneardup: the batch's folder has no documents\n",
    }
  })
}

// Some of these sort before a slash and some after it.
const folder_names: List<Text> = ["a", "a.b", ".git", "..old"]
const file_names: List<Text> = ["a.txt", "z.", ".git-log", ".gitignore"]

type NamePick = Int where 0 <= it < 4
data DrawnFile { folders: List<NamePick>, name: NamePick } where folders.size <= 3

test "each file is in the batch, or it or its folder is named as skipped" (files: List<DrawnFile>)
    with scenarios {
  with_index(() => {
    write_file("in/first", "words")
    var kept = Set<Text>(), skipped = Set<Text>()
    kept.add("first")
    for file in files {
      names = file.folders.map(at => "{folder_names[at]}/") + [file_names[file.name]]
      write_file("in/{names.join("")}", "words")
      if names.find_where(name => name.starts_with(".")) is some(at) {
        skipped.add(names[..at + 1].join(""))
      } else {
        kept.add(names.join(""))
      }
    }

    notes = skipped.keys().sorted_by(path => path.trim_suffix("/")).map(path => "skipped: {path}\n")
    expect run_command("ix import x in").stderr
      == notes.join("") + "imported {kept.size.with_noun("document", "documents")}\n"
    expect output("list") == kept.keys().sorted().map(path => "unreviewed x/{path}\n").join("")
  })
}

test "a batch is imported once, and its name can't be used for another" with scenarios {
  with_index(() => {
    run_all(["import jan jan"])
    expect run_command("ix import jan jan").stderr == "this batch had already been imported\n"
    write_file("jan/lease", "other words")
    expect run_command("ix import jan jan")
      == refusal("there's already a batch named jan, with other contents")
    expect output("list").lines().size == 2
  })
}

test "one file that isn't text refuses the whole batch" with scenarios {
  with_index(() => {
    write_file("jan/scan.pdf", [0xff])
    expect run_command("ix import jan jan") == refusal("\"jan/scan.pdf\": it isn't UTF-8 text")
    expect output("list") == ""
    expect read_file_bytes("ix/segment-1") is none
  })
}

test "whatever fails, an import adds its whole batch or nothing" with scenarios {
  with_index(() => {
    run_all(["import jan jan"])
    check_all_or_nothing("ix import feb feb", reads: ["ix list", "ix report feb"])
  })
}
