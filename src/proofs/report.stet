part of report

spec fn keeps_lines(before: [u8], after: [u8]) -> Bool {
  every mark: List<u8> {
    every line: List<u8> {
      if prints_line(before, mark, line) { prints_line(after, mark, line) }
    }
  }
}

proof fn adding_keeps_lines(before: [u8], after: [u8]) {
  require before.is_prefix_of(after)
  claim keeps_lines(before, after)
}

proof fn line_is_printed(before: [u8], after: [u8], mark: [u8], line: Str) {
  require any safe: Text {
    is_safe_copy(safe, line) and after == before + "    " + mark + " " + safe + "\n"
  }

  claim prints_line(after, mark, line)

  prove every safe: Text {
    if after == before + "    " + mark + " " + safe + "\n" {
      after.contains("    " + mark + " " + safe + "\n")
    }
  } by {
    prove appears_at(after, "    " + mark + " " + safe + "\n", before.size)
  }
}

proof fn word_is_printed(out: [u8], parts: [Part], word: [u8]) {
  require prints_parts(out, "+", parts), passages.has_word(parts, word), not word.is_empty()
  claim prints_word(out, word)
}

proof fn piece_is_joined(pieces: [[u8]], at: Int) {
  require 0 <= at < pieces.size
  decreases pieces.size
  claim appears_at(pieces.join(""), pieces[at], pieces[..at].join("").size)

  if at < pieces.size - 1 { piece_is_joined(pieces[..pieces.size - 1], at) }
}
