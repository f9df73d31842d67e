// The neardup command.
import cli
import error
import io
import printf
import ./catalog { Id }
import ./store { Store }

// Finds the reviewed document that each new one resembles, and shows the passages that differ.
data Options {
  index: cli.File,  // the folder that holds the index
  command: Command,
}

type Command =
  | init                                     // make an empty index
  | add(batch: BatchName, folder: cli.File)  // add a folder of text files as one batch
  | list                                     // list the documents, and the status of each
  | show(name: Text)                         // print a document's text

type BatchName = Text where not it.is_empty() and not it.has('/'), "can't be empty or have a slash"

Options is cli.Cli { index as "INDEX", command as "COMMAND" }
Command is cli.Cli { add as "import" }

fn main() -> u8 {
  options = cli.read<Options>("neardup") catch e { return cli.report(e) }

  // Nothing is printed until the index is unlocked, so that a pager can't hold up other runs.
  io.write_stdout(run(options.index.path(), options.command)) catch e {
    return io.report(1, "neardup: {e}")
  }

  0
}

// Returns what to print.
fn run(index: Path, command: Command) -> Text {
  match command {
    :init => {
      store.create(index)
      ""
    }
    :add(batch, folder) => import_batch(index, batch, folder.path())
    :list => list_documents(Store.open_to_read(index))
    :show(name) => show_document(Store.open_to_read(index), name)
  }
}

fn import_batch(index: Path, batch: Str, folder: Path) -> Text {
  var opened = Store.open_to_change(index)
  is_new = opened.import_batch(batch, folder)
  ids = opened.catalog.named(batch)
  if is_new {
    log_count("imported", ids.size)
  } else {
    Log.line("this batch had already been imported")
  }

  ""
}

fn list_documents(opened: Store) -> Text {
  var listing = ""
  for document in opened.catalog.documents {
    listing.add(
      "{document.status().name.pad_end(10)} {printf.replace_control_chars(document.name)}\n"
    )
  }

  listing
}

fn show_document(opened: Store, name: Str) -> Text {
  id: Id = opened.catalog.documents.find_where(document => document.name == name)
    else fail error.other("no document is named {name}")
  opened.text(id)
}

fn log_count(action: Str, count: Int) {
  io.print_error("{action} {count.with_noun("document", "documents")}")
}
