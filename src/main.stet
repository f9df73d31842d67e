// neardup finds the reviewed documents that new ones resemble.
import cli
import io
import ./similarity { Similarity }
import ./words { Words }

// Prints the similarity of two documents.
data Options { first: cli.File, second: cli.File }

Options is cli.Cli { first as "FIRST", second as "SECOND" }

fn main() {
  options = cli.read<Options>("neardup")
  first = Words.of(io.read_text(options.first.path()))
  second = Words.of(io.read_text(options.second.path()))
  Console.print("{Similarity.between(first.sequences(), second.sequences()).fraction()}")
}
