// A batch whose contracts share whole sentences.
import server/scenarios { write_file }
import /src/main { run_all }

pub const delivery = "The Supplier shall deliver the goods within thirty days of each order."
const secrecy = "Each party shall keep the other's information in confidence at all times."
pub const ending = "The Buyer may end this Agreement at once if the Supplier changes owners."

// Imports contracts that share those clauses as jan, and reviews the first.
pub fn import_stock_clauses() {
  write_file("in/a.txt", "{delivery}\n\n{secrecy}\n")
  write_file(
    "in/b.txt",
    """
      Each party shall keep the other's
      information in confidence at all times.

      4. Fees.

      The Buyer shall pay $21,000 for each quarter within sixty days.
      Late payments bear interest at four percent a year until they are made.

      The Buyer may end this Agreement at once
      if the Supplier changes owners.

      """,
  )
  write_file("in/c.txt", "{ending}\n{ending}\n{delivery} No exceptions.\n")
  write_file("in/d.txt", "{secrecy} {ending} {delivery}\n")
  write_file("in/e.txt", "{ending}\n")
  write_file("in/f.txt", "{delivery}\n{ending}\n")
  write_file("in/g.txt", "{delivery} {secrecy}\n")
  write_file("in/scan.txt", "\n")
  run_all(["import jan in", "review jan/a.txt"])
}
