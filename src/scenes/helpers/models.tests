// The parts that the commands' plain models share. They use none of the program's code.

const no_text = "  warning: it has no text, so read its original"
pub const almost_no_text = "  warning: it has almost no text, so read its original"

pub fn model_warning(all: [Text]) -> Text? {
  match Set.of(all).size {
    0 => no_text
    1..=11 => almost_no_text
    else => none
  }
}

// How a similarity is printed after a document's name.
pub fn model_similarity(shared: Int, total: Int, is_identical: Bool) -> Text {
  fraction = "{shared / total}.{(shared * 10_000 / total % 10_000).zero_pad(4)}"
  "({fraction}, {shared} of {total} sequences{if is_identical { ", identical" } else { "" }})"
}

pub fn model_sentences(all: [Text]) -> List<List<Text>> {
  var pieces = List<List<Text>>(), rest = copy all
  while not rest.is_empty() {
    size = List
        .filled_by(rest.size, n => n)
        .find_where(n => n >= 12 and rest.size - n >= 12 and rest[n - 1].ends_with("."))
      else rest.size
    pieces.push(copy rest[..size])
    rest.remove_range(0, size)
  }

  pieces
}
