// Writes findings, comparisons and reading lists, for people or for other programs.
import json { Json }
import printf
import ./comparisons { Comparison }
import ./findings { Finding, Resemblance }
import ./passages { Part, Passage }
import ./reading_list { Entry }
import ./undo/rechecks { Recheck }
import ./words { Words }

// A passage names this many of the other documents that have it, and counts the rest.
const others_named = 3

// Scans that gave no text, or just a stamp, are identical, and mustn't pass for one that has been
// read. So every report and reading list warns of them.
table Warning    | message: Str {
  no_text        | "it has no text, so read its original"
  almost_no_text | "it has almost no text, so read its original"
}

// A document's JSON line gives its warning by these two fields.
table Warning.of(words: Size, almost_no_text: Bool) -> Warning? {
  0 | _     => :no_text
  _ | true  => :almost_no_text
  _ | false => none
}

// What a report says of one document, whether that was compared with its match or with a form.
data Section {
  name: Str,
  warning: Warning?,
  summary: List<Text>,  // Lines that say what it resembles, or how much there is to read.
  passages: [Passage],
}

fn Section.of_finding(finding: Finding) -> Section {
  claim if finding.passages is some(differing) { result.passages == differing }

  var summary = List<Text>()
  if finding.reviewed_match is some(reviewed) {
    summary.push("reviewed match: {describe(reviewed)}")
  } else {
    summary.push("no reviewed match: {words_to_read(finding.words)}")
  }

  if finding.closer_unreviewed is some(earlier) {
    summary.push("not yet reviewed: {describe(earlier)}")
  }

  Section {
    name: finding.name,
    warning: Warning.of(finding.words, finding.almost_no_text),
    summary,
    passages: if finding.passages is some(differing) { differing } else { [] },
  }
}

fn Section.of_comparison(comparison: Comparison, form: Str) -> Section {
  claim if comparison.passages is some(differing) { result.passages == differing }

  line = if comparison.against is some(resemblance) {
    "against: {describe(resemblance)}"
  } else {
    "too far from {form}: {words_to_read(comparison.words)}"
  }

  Section {
    name: comparison.name,
    warning: Warning.of(comparison.words, comparison.almost_no_text),
    summary: [line],
    passages: if comparison.passages is some(differing) { differing } else { [] },
  }
}

fn words_to_read(count: Size) -> Text { "{count.with_noun("word", "words")} to read" }

// Only the characters that are unsafe to print are replaced.
spec fn is_safe_copy(safe: Str, line: Str) -> Bool {
  safe.chars.remaining()
    == line.chars.remaining().map(c => if c.is_unsafe_to_print() { '\u{fffd}' } else { c })
}

// The line is there whole, after its mark.
spec fn prints_line(out: [u8], mark: [u8], line: [u8]) -> Bool {
  any text: Text {
    any safe: Text {
      text == line and is_safe_copy(safe, text) and out.contains("    " + mark + " " + safe + "\n")
    }
  }
}

spec fn prints_text(out: [u8], mark: [u8], text: [u8]) -> Bool {
  text.is_empty() or every line in text.parts('\n') { prints_line(out, mark, line) }
}

spec fn prints_parts(out: [u8], mark: [u8], parts: [Part]) -> Bool {
  every part in parts {
    if part is :words(wording) { prints_text(out, mark, wording.text) }
  }
}

spec fn prints_passage(out: [u8], passage: Passage) -> Bool {
  prints_parts(out, "-", passage.removed) and prints_parts(out, "+", passage.added)
}

spec fn prints_word(out: [u8], word: [u8]) -> Bool {
  any line: List<u8> { line.parts(' ').has(word) and prints_line(out, "+", line) }
}

// Each word of a document is printed on a line marked +, unless the match or the form has it in the
// same run.
pub proof fn no_word_is_hidden(section: Section, theirs: Words, ours: Words, at: Size) {
  require at < ours.each.size
  require section.passages == passages.between(theirs, ours)
  claim passages.was_read(theirs.each, ours.each, at)
    or prints_word(as_text(section), ours.each[at])

  prove every passage in section.passages {
    if passages.has_word(passage.added, ours.each[at]) {
      prints_word(as_text(section), ours.each[at])
    }
  }
}

spec fn prints_each<T: Json>(
  out: Str,
  all: [T],
  is_json: Bool,
  section: pure fn(T) -> Section,
) -> Bool {
  every one in all {
    out.contains(if is_json { as_json(one) } else { as_text(section(one)) })
  }
}

pub fn write_findings(all: [Finding], is_json: Bool) -> Text {
  claim prints_each(result, all, is_json, Section.of_finding)

  write(all, is_json, Section.of_finding)
}

pub fn write_comparisons(all: [Comparison], form: Str, is_json: Bool) -> Text {
  claim prints_each(result, all, is_json, one => Section.of_comparison(one, form))

  write(all, is_json, one => Section.of_comparison(one, form))
}

fn write<T: Json>(all: [T], is_json: Bool, section: pure fn(T) -> Section) -> Text {
  all.map(one => if is_json { as_json(one) } else { as_text(section(one)) }).join("")
}

fn as_json<T: Json>(value: T) -> Text {
  claim json.means(result, value)

  json.encode(value) + "\n"
}

fn as_text(section: Section) -> Text {
  claim every passage in section.passages { prints_passage(result, passage) }

  var out = ""
  add_heading(edit out, section.name, section.warning)
  for line in section.summary { add_line(edit out, "  {line}") }
  for passage in section.passages { add_passage(edit out, passage) }
  out
}

spec fn prints_entry(out: [u8], entry: Entry) -> Bool {
  every passage in entry.passages { prints_text(out, "+", passage.text) }
}

pub fn write_reading_list(entries: [Entry], is_json: Bool) -> Text {
  claim is_json or every entry in entries { prints_entry(result, entry) }

  if is_json { return entries.map(entry => as_json(entry)).join("") }

  var out = ""
  for entry in entries { add_entry(edit out, entry) }
  to_read = entries.sum(entry => entry.passages.sum(passage => passage.text.words().count()))
  add_line(edit out, "to read: {to_read} of {entries.sum(entry => entry.words)} words")
  out
}

fn add_entry(edit out: Text, entry: Entry) {
  claim prints_entry(out, entry), keeps_lines(old out, out)

  warning = Warning.of(entry.words, entry.almost_no_text)
  if entry.passages.is_empty() and warning is none { return }
  add_heading(edit out, entry.name, warning)
  for passage in entry.passages {
    add_line(edit out, "  @ line {passage.line}")
    add_marked(edit out, "+", passage.text)
    if not passage.also_in.is_empty() {
      add_line(edit out, "    also in: {abridge(passage.also_in)}")
    }
  }
}

fn abridge(names: [Text]) -> Text {
  named = names.first_items(others_named).join(", ")
  if names.size > others_named { "{named} and {names.size - others_named} more" } else { named }
}

pub fn write_rechecks(all: [Recheck]) -> Text {
  var out = ""
  for recheck in all {
    reason = match recheck.reason {
      :resembles(undone) => "resembles {describe(undone)}"
      :shares(1) => "shares 1 sentence with what was undone"
      :shares(count) => "shares {count} sentences with what was undone"
    }

    add_line(edit out, "check again: {recheck.name} {reason}")
  }

  out
}

// Makes a whole document safe to show, and keeps its lines and indents.
pub fn for_terminal(text: Str) -> Text {
  var out = ""
  for line in text.lines() { add_line(edit out, line.replace("\t", "    ")) }
  out
}

fn describe(other: Resemblance) -> Text {
  counts = "{other.shared_sequences} of {other.total_sequences} sequences"
  "{other.name} ({other.similarity}, {counts}{if other.is_identical { ", identical" } else { "" }})"
}

spec fn keeps_lines(before: [u8], after: [u8]) -> Bool {
  every mark: List<u8> {
    every line: List<u8> {
      if prints_line(before, mark, line) { prints_line(after, mark, line) }
    }
  }
}

fn add_heading(edit out: Text, name: Str, warning: Warning?) {
  claim keeps_lines(old out, out)

  add_line(edit out, name)
  if warning is some(given) { add_line(edit out, "  warning: {given.message}") }
}

fn add_passage(edit out: Text, passage: Passage) {
  claim prints_passage(out, passage), keeps_lines(old out, out)

  add_line(edit out, "  @ line {passage.line} (line {passage.match_line} of the match)")
  add_marked(edit out, " ", passage.before)
  add_parts(edit out, passage.removed, mark: "-", move_mark: "<", direction: "to")
  add_parts(edit out, passage.added, mark: "+", move_mark: ">", direction: "from")
  add_marked(edit out, " ", passage.after)
}

fn add_parts(edit out: Text, parts: [Part], mark: Str, move_mark: Str, direction: Str) {
  claim prints_parts(out, mark, parts), keeps_lines(old out, out)

  for part in parts {
    match part {
      :words(wording) => add_marked(edit out, mark, wording.text)
      :moved(run) => add_marked(
        edit out,
        move_mark,
        "{run.count} words moved {direction} line {run.other_line}: {run.opening} …",
      )
    }
  }
}

fn add_marked(edit out: Text, mark: Str, text: Str) {
  claim prints_text(out, mark, text), keeps_lines(old out, out)

  if text.is_empty() { return }

  // `lines` would drop a byte-order mark, which may be a word or start one.
  for line in text.split('\n') {
    out.add("    {mark} ")
    add_line(edit out, line)
  }
}

// The other side wrote these documents, so they mustn't be able to hide words by a terminal's
// codes.
fn add_line(edit out: Text, line: Str) {
  claim any safe: Text { is_safe_copy(safe, line) and out == old out + safe + "\n" }
  claim keeps_lines(old out, out)

  out.add(printf.replace_control_chars(line))
  out.push('\n')
}
