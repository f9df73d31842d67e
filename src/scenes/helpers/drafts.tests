// Drawn documents, names and thresholds, for the tests that compare a command with a plain model.
import server/scenarios { write_file }
import /src/main { run_all }
import ./models { model_sentences }

// There are few clauses, so they repeat, and the last two are too short to stand alone.
const clause_sizes = [12, 12, 13, 20, 1, 11]

type Clause = Int where 0 <= it < 6
type Clauses = List<Clause> where it.size <= 6
type LineWidth = Int where 1 <= it <= 30
pub data Draft { clauses: Clauses, words_per_line: LineWidth }

pub fn Draft.words(self) -> List<Text> {
  @clauses.flat_map(clause => List.filled(clause_sizes[clause] - 1, "c{clause}") + ["end."])
}

pub fn Draft.text(self) -> Text {
  var text = ""
  for line in @words().chunks(@words_per_line) { text.add("{line.join("  ")}\n") }
  text
}

pub fn Draft.sentences(self) -> List<List<Text>> { model_sentences(@words()) }

pub fn Draft.sequences(self) -> Set<Text> {
  all = @words()
  Set.of(List.filled_by(max(all.size - 4, 1), at => all[at..].first_items(5).join(" ")))
}

// Imports up to ten drafts, as x/0, x/1 and so on.
pub fn import_drafts(drafts: [Draft]) {
  for id, draft in drafts { write_file("in/{id}", draft.text()) }
  run_all(["import x in"])
}

pub type Pick = Int where 0 <= it < 7
pub type Picks = List<Pick> where 1 <= it.size <= 4

pub fn draft_names(picks: [Pick]) -> Text { picks.map(id => "x/{id}").join(" ") }

pub type Percent = Int where 1 <= it <= 100

pub fn as_threshold(percent: Percent) -> Text { "{percent / 100}.{(percent % 100).zero_pad(2)}" }
