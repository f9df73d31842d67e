// A scene runs the real main on a simulated machine. This file sets one up, and tests the command
// as a whole. Each of its jobs has a file in scenes/.
import server/scenarios { CommandResult, check_all_or_nothing, run_command, write_file }

// Returns lines of ten words each, such as "a0 a1 … a9", with no word repeated.
pub fn prose(prefix: Str, lines: Size) -> Text {
  List
    .filled_by(lines, line => List.filled_by(10, i => "{prefix}{line * 10 + i}").join(" ") + "\n")
    .join("")
}

// Runs a scene with an empty index in ix, and two folders to import.
pub fn with_index(scene: fn()) {
  scenarios.run(main, autostart: false, () => {
    write_file("jan/lease", prose("a", 10))
    write_file("jan/sub/loan", prose("b", 10))
    write_file("feb/lease", prose("a", 10).replace("a55", "changed"))
    write_file("feb/memo", prose("c", 1))
    expect run_command("ix init") == CommandResult {}
    scene()
  })
}

// Runs a command on the index, which has to succeed, and returns what it printed.
pub fn output(command: Str) -> Text {
  ran = run_command("ix {command}")
  expect ran is CommandResult { exit_code: 0, .. }
  ran.stdout
}

pub fn run_all(commands: [Str]) {
  for command in commands { _ = output(command) }
}

pub fn refusal(message: Str) -> CommandResult {
  CommandResult { exit_code: 1, stderr: "neardup: {message}\n" }
}

test "only init makes an index, and only in an empty folder" with scenarios {
  with_index(() => {
    expect run_command("typo import jan jan")
      == refusal("there's no index in that folder; init makes one")
    expect run_command("jan init") == refusal("the folder for a new index has to be empty")
    expect run_command("ix import a/b jan").exit_code == 2
    run_all(["import jan jan", "init"])
    expect output("list").lines().size == 2
  })
}

test "whatever fails, an index is made or isn't" with scenarios {
  with_index(() => check_all_or_nothing("other init", reads: ["other list"]))
}

const secrecy = "Each party shall keep the other's information in confidence at all times.\n"
const governing_law = "This Agreement is governed by the laws of England and Wales.\n"
const terms = """
  The Supplier shall deliver the goods to the Buyer's warehouse within thirty days of each order.
  The Buyer shall pay each correct invoice in full within sixty days of receiving it.
  Late payments bear interest at four percent a year until they are made.
  Either party may end this Agreement at once if the other changes owners.

  """

test "a batch is imported, reviewed, partly withdrawn, compacted and reported on" with scenarios {
  with_index(() => {
    write_file("in/a.txt", secrecy + terms + governing_law)
    for name in ["b", "c"] { write_file("in/{name}.txt", terms + secrecy + governing_law) }
    expect output("import jan in --json").lines() == [
      `{"name":"jan/a.txt","words":80,"reviewed_match":null,"passages":null,`
        + `"closer_unreviewed":null}`,
      `{"name":"jan/b.txt","words":80,"reviewed_match":null,"passages":null,`
        + `"closer_unreviewed":{"name":"jan/a.txt","similarity":0.8095,`
        + `"shared_sequences":68,"total_sequences":84,"is_identical":false}}`,
      `{"name":"jan/c.txt","words":80,"reviewed_match":null,"passages":null,`
        + `"closer_unreviewed":{"name":"jan/b.txt","similarity":1.0000,`
        + `"shared_sequences":76,"total_sequences":76,"is_identical":true}}`,
    ]

    expect run_command("ix report jan/c.txt --against jan/a.txt")
      == refusal("\"jan/a.txt\" would hide words that nobody has read; review it first")

    for command in ["review jan/a.txt jan/b.txt", "withdraw jan/b.txt", "compact"] {
      expect output(command) == ""
    }

    expect output("report jan/c.txt") == """
      jan/c.txt
        reviewed match: jan/a.txt (0.8095, 68 of 84 sequences)
        @ line 1 (line 1 of the match)
          < 12 words moved to line 5: Each party shall keep the …
            The Supplier shall deliver the
        @ line 5 (line 6 of the match)
            if the other changes owners.
          > 12 words moved from line 1: Each party shall keep the …
            This Agreement is governed by

      """

    expect output("list") == "reviewed   jan/a.txt\nwithdrawn  jan/b.txt\nunreviewed jan/c.txt\n"
  })
}
