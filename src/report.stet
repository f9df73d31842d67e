// Writes findings, comparisons and reading lists, for people or for other programs.
import json
import printf
import ./comparisons { Comparison }
import ./findings { Finding, Resemblance }
import ./passages { Part, Passage }
import ./reading_list { Entry }
import ./undo/rechecks { Recheck }
import ./words { Words }

// A passage names this many of the other documents that have it, and counts the rest.
const others_named = 3

// Scans that gave no text, or just a stamp, are identical, and mustn't pass for one that has been
// read. So every report and reading list warns of them.
table Warning    | message: Str {
  no_text        | "it has no text, so read its original"
  almost_no_text | "it has almost no text, so read its original"
}

// A document's JSON line gives its warning by these two fields.
table Warning.of(words: Size, almost_no_text: Bool) -> Warning? {
  0 | _     => :no_text
  _ | true  => :almost_no_text
  _ | false => none
}

// Only the characters that are unsafe to print are replaced.
spec fn is_safe_copy(safe: Str, line: Str) -> Bool {
  safe.chars.remaining()
    == line.chars.remaining().map(c => if c.is_unsafe_to_print() { '\u{fffd}' } else { c })
}

// The line is there whole, after its mark.
spec fn prints_line(out: [u8], mark: [u8], line: [u8]) -> Bool {
  any text: Text {
    any safe: Text {
      text == line and is_safe_copy(safe, text) and out.contains("    " + mark + " " + safe + "\n")
    }
  }
}

spec fn prints_text(out: [u8], mark: [u8], text: [u8]) -> Bool {
  text.is_empty() or every line in text.parts('\n') { prints_line(out, mark, line) }
}

spec fn prints_parts(out: [u8], mark: [u8], parts: [Part]) -> Bool {
  every part in parts {
    if part is :words(wording) { prints_text(out, mark, wording.text) }
  }
}

spec fn prints_passage(out: [u8], passage: Passage) -> Bool {
  prints_parts(out, "-", passage.removed) and prints_parts(out, "+", passage.added)
}

// Each word of a document is printed on a line marked +, unless it was read in the match.
pub proof fn no_word_is_hidden(finding: Finding, theirs: Words, ours: Words, at: Size) {
  require at < ours.each.size
  require finding.passages is some(shown) and shown == passages.between(theirs, ours)
  claim passages.was_read(theirs.each, ours.each, at)
    or prints_word(as_text(finding), ours.each[at])

  if finding.passages is some(all) {
    prove every passage in all {
      if passages.has_word(passage.added, ours.each[at]) {
        prints_word(as_text(finding), ours.each[at])
      }
    }
  }
}

spec fn prints_word(out: [u8], word: [u8]) -> Bool {
  any line: List<u8> { line.parts(' ').has(word) and prints_line(out, "+", line) }
}

pub fn write(all: [Finding], is_json: Bool) -> Text {
  claim every finding in all {
    result.contains(if is_json { as_json(finding) } else { as_text(finding) })
  }

  all.map(finding => if is_json { as_json(finding) } else { as_text(finding) }).join("")
}

fn as_json(finding: Finding) -> Text {
  claim json.means(result, finding)

  json.encode(finding) + "\n"
}

fn as_text(finding: Finding) -> Text {
  claim if finding.passages is some(differing) {
    every passage in differing { prints_passage(result, passage) }
  }

  var out = ""
  add_heading(edit out, finding.name, Warning.of(finding.words, finding.almost_no_text))

  if finding.reviewed_match is some(reviewed) {
    add_line(edit out, "  reviewed match: {describe(reviewed)}")
  } else {
    add_line(edit out, "  no reviewed match: {finding.words.with_noun("word", "words")} to read")
  }

  if finding.closer_unreviewed is some(earlier) {
    add_line(edit out, "  not yet reviewed: {describe(earlier)}")
  }

  if finding.passages is some(differing) {
    for passage in differing { add_passage(edit out, passage) }
  }

  out
}

// Each word of a document is printed on a line marked +, unless the form has it in the same run.
pub proof fn no_departure_is_hidden(
  comparison: Comparison,
  form: Str,
  theirs: Words,
  ours: Words,
  at: Size,
) {
  require at < ours.each.size
  require comparison.passages is some(shown) and shown == passages.between(theirs, ours)
  claim passages.was_read(theirs.each, ours.each, at)
    or prints_word(comparison_text(comparison, form), ours.each[at])

  if comparison.passages is some(all) {
    prove every passage in all {
      if passages.has_word(passage.added, ours.each[at]) {
        prints_word(comparison_text(comparison, form), ours.each[at])
      }
    }
  }
}

pub fn write_comparisons(all: [Comparison], form: Str, is_json: Bool) -> Text {
  claim every one in all {
    result.contains(if is_json { comparison_json(one) } else { comparison_text(one, form) })
  }

  all.map(one => if is_json { comparison_json(one) } else { comparison_text(one, form) }).join("")
}

fn comparison_json(comparison: Comparison) -> Text {
  claim json.means(result, comparison)

  json.encode(comparison) + "\n"
}

fn comparison_text(comparison: Comparison, form: Str) -> Text {
  claim if comparison.passages is some(differing) {
    every passage in differing { prints_passage(result, passage) }
  }

  var out = ""
  add_heading(edit out, comparison.name, Warning.of(comparison.words, comparison.almost_no_text))
  if comparison.against is some(resemblance) {
    add_line(edit out, "  against: {describe(resemblance)}")
  } else {
    add_line(
      edit out,
      "  too far from {form}: {comparison.words.with_noun("word", "words")} to read",
    )
  }

  if comparison.passages is some(differing) {
    for passage in differing { add_passage(edit out, passage) }
  }

  out
}

spec fn prints_entry(out: [u8], entry: Entry) -> Bool {
  every passage in entry.passages { prints_text(out, "+", passage.text) }
}

pub fn write_reading_list(entries: [Entry], is_json: Bool) -> Text {
  claim is_json or every entry in entries { prints_entry(result, entry) }

  if is_json {
    return entries.map(entry => json.encode(entry) + "\n").join("")
  }

  var out = ""
  for entry in entries { add_entry(edit out, entry) }
  to_read = entries.sum(entry => entry.passages.sum(passage => passage.text.words().count()))
  add_line(edit out, "to read: {to_read} of {entries.sum(entry => entry.words)} words")
  out
}

fn add_entry(edit out: Text, entry: Entry) {
  claim prints_entry(out, entry), keeps_lines(old out, out)

  warning = Warning.of(entry.words, entry.almost_no_text)
  if entry.passages.is_empty() and warning is none { return }
  add_heading(edit out, entry.name, warning)
  for passage in entry.passages {
    add_line(edit out, "  @ line {passage.line}")
    add_marked(edit out, "+", passage.text)
    if not passage.also_in.is_empty() {
      add_line(edit out, "    also in: {abridge(passage.also_in)}")
    }
  }
}

fn abridge(names: [Text]) -> Text {
  named = names.first_items(others_named).join(", ")
  if names.size > others_named { "{named} and {names.size - others_named} more" } else { named }
}

pub fn write_rechecks(all: [Recheck]) -> Text {
  var out = ""
  for recheck in all {
    reason = match recheck.reason {
      :resembles(undone) => "resembles {describe(undone)}"
      :shares(1) => "shares 1 sentence with what was undone"
      :shares(count) => "shares {count} sentences with what was undone"
    }

    add_line(edit out, "check again: {recheck.name} {reason}")
  }

  out
}

// Makes a whole document safe to show, and keeps its lines and indents.
pub fn for_terminal(text: Str) -> Text {
  var out = ""
  for line in text.lines() { add_line(edit out, line.replace("\t", "    ")) }
  out
}

fn describe(other: Resemblance) -> Text {
  counts = "{other.shared_sequences} of {other.total_sequences} sequences"
  "{other.name} ({other.similarity}, {counts}{if other.is_identical { ", identical" } else { "" }})"
}

spec fn keeps_lines(before: [u8], after: [u8]) -> Bool {
  every mark: List<u8> {
    every line: List<u8> {
      if prints_line(before, mark, line) { prints_line(after, mark, line) }
    }
  }
}

fn add_heading(edit out: Text, name: Str, warning: Warning?) {
  claim keeps_lines(old out, out)

  add_line(edit out, name)
  if warning is some(given) { add_line(edit out, "  warning: {given.message}") }
}

fn add_passage(edit out: Text, passage: Passage) {
  claim prints_passage(out, passage), keeps_lines(old out, out)

  add_line(edit out, "  @ line {passage.line} (line {passage.match_line} of the match)")
  add_marked(edit out, " ", passage.before)
  add_parts(edit out, passage.removed, mark: "-", move_mark: "<", direction: "to")
  add_parts(edit out, passage.added, mark: "+", move_mark: ">", direction: "from")
  add_marked(edit out, " ", passage.after)
}

fn add_parts(edit out: Text, parts: [Part], mark: Str, move_mark: Str, direction: Str) {
  claim prints_parts(out, mark, parts), keeps_lines(old out, out)

  for part in parts {
    match part {
      :words(wording) => add_marked(edit out, mark, wording.text)
      :moved(run) => add_marked(
        edit out,
        move_mark,
        "{run.count} words moved {direction} line {run.other_line}: {run.opening} …",
      )
    }
  }
}

fn add_marked(edit out: Text, mark: Str, text: Str) {
  claim prints_text(out, mark, text), keeps_lines(old out, out)

  if text.is_empty() { return }

  // `lines` would drop a byte-order mark, which may be a word or start one.
  for line in text.split('\n') {
    out.add("    {mark} ")
    add_line(edit out, line)
  }
}

// The other side wrote these documents, so they mustn't be able to hide words by a terminal's
// codes.
fn add_line(edit out: Text, line: Str) {
  claim any safe: Text { is_safe_copy(safe, line) and out == old out + safe + "\n" }
  claim keeps_lines(old out, out)

  out.add(printf.replace_control_chars(line))
  out.push('\n')
}
