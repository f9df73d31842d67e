part of words

// The next character of a text is `c`.
proof fn next_character(text: Str, start: Int, at: Int, c: Char) {
  require 0 <= start <= at < text.size, text.is_boundary(start), text.is_boundary(at)
  require utf8_whole(text.bytes, at), utf8_point(text.bytes, at) == Int(c)

  spec next = at + c.utf8_size()
  claim next <= text.size and text.is_boundary(next)
  claim utf8_chars(text.bytes[start..next]) == utf8_chars(text.bytes[start..at]) + [Int(c)]
  claim utf8_chars(text.bytes[start..])
    == utf8_chars(text.bytes[start..at]) + [Int(c)] + utf8_chars(text.bytes[next..])
  claim c.is_space() or every i in at..next { text.bytes[i] != ' ' and text.bytes[i] != '\n' }

  bytes = text.bytes

  // The bytes from `at` to `next` are just `c`, so the text can be cut on either side of them.
  prove utf8_chars(bytes[at..next]) == [Int(c)]
  prove bytes[start..next] == bytes[start..at] + bytes[at..next]
  prove bytes[start..] == bytes[start..next] + bytes[next..]
}

proof fn first_word(word: [Int], space: Int, rest: [Int]) {
  require not word.any(is_space), is_space(space)
  claim split_at_spaces(word + [space] + rest)
    == if word.is_empty() { split_at_spaces(rest) } else { [word] + split_at_spaces(rest) }
}

proof fn only_word(word: [Int]) {
  require not word.any(is_space)
  claim split_at_spaces(word) == if word.is_empty() { [] } else { [word] }
}

proof fn join_in_two(words: [[u8]], at: Int) {
  require 0 < at < words.size
  claim words.join(" ") == words[..at].join(" ") + " " + words[at..].join(" ")

  if at < words.size - 1 { join_in_two(words[..words.size - 1], at) }
}

// A run of words is a slice of all the words joined.
proof fn run_is_slice(words: [[u8]], first: Int, end: Int) {
  require 0 <= first < end <= words.size
  claim start_of(words, first) <= words[..end].join(" ").size <= words.join(" ").size
  claim words.join(" ")[start_of(words, first)..words[..end].join(" ").size]
    == words[first..end].join(" ")

  if first > 0 { join_in_two(words[..end], first) }
}

proof fn one_more_word(text: [u8], word: [u8]) {
  require is_word(word)
  claim in_excerpt(word) == [word]
  claim in_excerpt(text + "\n" + word) == in_excerpt(text) + [word]
  claim in_excerpt(text + " " + word) == in_excerpt(text) + [word]

  spaced_excerpts(text, word)
}

proof fn spaced_excerpts(text: [u8], word: [u8]) {
  require is_word(word)
  decreases text.size
  claim in_excerpt(text + " " + word) == in_excerpt(text) + [word]

  end = text.find_or_end('\n')
  if end < text.size {
    rest = text[end + 1..]
    spaced_excerpts(rest, word)
    prove text == text[..end] + "\n" + rest
    parts_join(text[..end], '\n', rest + " " + word)
  } else {
    parts_one(text, '\n')
  }
}

proof fn splits_back(words: [[u8]]) {
  require every word in words { is_word(word) }
  decreases words.size
  claim words.join(" ").parts(' ') == if words.is_empty() { [[]] } else { words }

  if words.last() is some(last) { splits_back(words[..words.size - 1]) }
}

proof fn same_characters(a: [u8], b: [u8]) {
  require is_utf8(a), is_utf8(b), utf8_chars(a) == utf8_chars(b)
  claim a == b

  unicode.utf8_round_trips_text(a)
  unicode.utf8_round_trips_text(b)
}
