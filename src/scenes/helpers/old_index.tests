// An index that was saved before marks had an order, and the contracts that are in it.
import server/scenarios { write_file }

// A copy of a template, with some of its 100 words changed.
pub data Contract { name: Text, template: Text, edits: List<Int> }

pub fn Contract.words(self) -> List<Text> {
  List.filled_by(100, at => if @edits.has(at) { "edit" } else { "{@template}{at}" })
}

// Each edit that only one of them has changes five of their 96 sequences.
pub fn Contract.shared_with(self, other: Contract) -> Int {
  if @template != other.template { return 0 }
  96 - 5 * (@edits + other.edits).count(at => @edits.has(at) != other.edits.has(at))
}

// These are in the order of `list`. With one to four edits between them, two are 0.90, 0.81, 0.72
// or 0.65 alike.
pub const contracts: List<Contract> = [
  Contract { name: "jan/a", template: "a", edits: [] },
  Contract { name: "jan/b", template: "a", edits: [15] },
  Contract { name: "jan/c", template: "a", edits: [15, 35] },
  Contract { name: "jan/d", template: "b", edits: [] },
  Contract { name: "feb/a", template: "a", edits: [55] },
  Contract { name: "feb/b", template: "a", edits: [] },
  Contract { name: "feb/c", template: "a", edits: [55, 75] },
]

// An index of those, in which jan and then feb/a were reviewed.
const old_files = embed "old_index/"

pub fn install_old_index(folder: Str) {
  for (name, contents) in old_files { write_file("{folder}/{name}", contents) }
}
