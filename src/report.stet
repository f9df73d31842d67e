// Writes findings, for people or for other programs.
import json
import printf
import ./findings { Finding, Resemblance }
import ./passages { Passage }

pub fn as_json(finding: Finding) -> Text { json.encode(finding) + "\n" }

pub fn as_text(finding: Finding) -> Text {
  var out = ""
  add_line(edit out, finding.name)

  // Scans that gave no text are all identical, and mustn't pass for one that has been read.
  if finding.words == 0 {
    add_line(edit out, "  warning: it has no text, so read its original")
  }

  if finding.reviewed_match is some(reviewed) {
    add_line(edit out, "  reviewed match: {describe(reviewed)}")
  } else {
    add_line(edit out, "  no reviewed match: {finding.words.with_noun("word", "words")} to read")
  }

  if finding.closer_unreviewed is some(earlier) {
    add_line(edit out, "  not yet reviewed: {describe(earlier)}")
  }

  if finding.passages is some(differing) {
    for passage in differing { add_passage(edit out, passage) }
  }

  out
}

// Makes a whole document safe to show, and keeps its lines and indents.
pub fn for_terminal(text: Str) -> Text {
  var out = ""
  for line in text.lines() { add_line(edit out, line.replace("\t", "    ")) }
  out
}

fn describe(other: Resemblance) -> Text {
  counts = "{other.shared_sequences} of {other.total_sequences} sequences"
  "{other.name} ({other.similarity}, {counts}{if other.is_identical { ", identical" } else { "" }})"
}

fn add_passage(edit out: Text, passage: Passage) {
  add_line(edit out, "  @ line {passage.line} (line {passage.match_line} of the match)")
  add_marked(edit out, ' ', passage.before)
  for part in passage.removed {
    match part {
      :words(wording) => add_marked(edit out, '-', wording.text)
      :moved(run) => add_marked(
        edit out,
        '<',
        "{run.count} words moved to line {run.other_line}: {run.opening} …",
      )
    }
  }

  for part in passage.added {
    match part {
      :words(wording) => add_marked(edit out, '+', wording.text)
      :moved(run) => add_marked(
        edit out,
        '>',
        "{run.count} words moved from line {run.other_line}: {run.opening} …",
      )
    }
  }

  add_marked(edit out, ' ', passage.after)
}

fn add_marked(edit out: Text, mark: Char, text: Str) {
  if text.is_empty() { return }

  // `lines` would drop a byte-order mark, which may be a word or start one.
  for line in text.split('\n') { add_line(edit out, "    {mark} {line}") }
}

// The other side wrote these documents, so they mustn't be able to hide words by a terminal's
// codes.
fn add_line(edit out: Text, line: Str) {
  out.add(printf.replace_control_chars(line))
  out.push('\n')
}
