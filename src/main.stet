// The neardup command.
import cli
import error
import file_trees
import io
import printf
import ./batch { each_document }
import ./catalog { Catalog, Document, Id, Status }
import ./comparisons
import ./findings
import ./reading_list
import ./report
import ./segment
import ./similarity { Threshold }
import ./store { Store }
import ./undo/rechecks

const default_threshold: Threshold = 0.7

// Finds the reviewed document that each new one resembles, and shows the passages that differ.
data Options {
  index: cli.File,  // the folder that holds the index
  command: Command,
}

type Command =
  | init  // make an empty index
  // add a folder of text files, and report on them
  | add(batch: BatchName, folder: cli.File, Report)
  | report(names: Names, Report, Form)  // report on documents or batches again
  | unread(names: Names, Unread)        // list each unread sentence of documents or batches once
  | review(names: Names, Review)        // mark documents or batches as reviewed
  | withdraw(names: Names)              // never offer these documents or batches again
  | list                                // list the documents, and the status of each
  | show(name: Text)                    // print a document's text
  | compact                             // check and merge the segments, and erase withdrawn texts

data Report {
  threshold: Threshold = default_threshold,  // the least similarity that a match may have
  json: Bool,                                // print a line of JSON for each document
}

data Form {
  against: Text?,  // compare each with this document, and not with its closest match
}

data Unread {
  json: Bool,  // print a line of JSON for each document
}

data Review {
  undo: Bool,             // mark them as unreviewed, and list the later reviews to check again
  threshold: Threshold?,  // the least similarity that --undo lists (default 0.7)
} where undo or threshold is none, "--threshold needs --undo"

type Names = List<Text> where it.size > 0
type BatchName = Text where not it.is_empty() and not it.has('/'), "can't be empty or have a slash"

Options is cli.Cli { index as "INDEX", command as "COMMAND" }
Command is cli.Cli { add as "import" }
Form is cli.Cli { against as "--against FORM" }

fn main() -> u8 {
  // A report or a list is printed whole, or the command fails.
  claim if result == 0 {
    every report_on(_, _, _) returned text { io.printed() == text.bytes }
  }

  claim if result == 0 {
    every report_against(_, _, _, _) returned text { io.printed() == text.bytes }
  }

  claim if result == 0 {
    every list_unread(_, _, _) returned text { io.printed() == text.bytes }
  }

  claim if result == 0 {
    every undo_review(_, _, _) returned text { io.printed() == text.bytes }
  }

  options = cli.read<Options>("neardup") catch e { return cli.report(e) }

  // Nothing is printed until the index is unlocked, so that a pager can't hold up other runs.
  io.write_stdout(run(options.index.path(), options.command)) catch e {
    return io.report(1, "neardup: {e}")
  }

  0
}

spec fn is_named(names: [Text], document: Document) -> Bool {
  any name in names { catalog.stands_for(name, document.name) }
}

// The status that a command leaves a document with.
spec fn status_after(command: Command, document: Document) -> Status {
  match command {
    _ if document.status() == :withdrawn => :withdrawn
    :review(names, Review { undo: false, .. }) if is_named(names, document) => :reviewed
    :review(names, Review { undo: true, .. }) if is_named(names, document) => :unreviewed
    :withdraw(names) if is_named(names, document) => :withdrawn
    else => document.status()
  }
}

spec fn is_outcome(command: Command, before: [Document], after: [Document]) -> Bool {
  (if command is :add(_, _, _) { before.size <= after.size } else { before.size == after.size })
    and every id in 0..after.size {
      after[id].status()
        == if id < before.size { status_after(command, before[id]) } else { :unreviewed }
    }
}

spec fn has_opened_a_folder() -> Bool {
  io.Folder.open_or_create returned _
    or io.Folder.open_to_edit returned _
    or io.Folder.open_to_read returned _
}

// Returns what to print.
fn run(index: Path, command: Command) -> Text {
  // Only review and withdraw change a status, and just that of the documents that they name. Only
  // an import adds documents, and those start unreviewed.
  claim before store.save_catalog(_, saved) {
    if command is :init {
      saved.documents.is_empty()
    } else {
      last store.load_catalog returned loaded
        and is_outcome(command, loaded.documents, saved.documents)
    }
  }

  claim if succeeds and command is :review(_, _) | :withdraw(_) { store.save_catalog returned _ }

  // A report that names a form is against that one, and covers the documents that it names.
  claim if succeeds and command is :report(names, options, Form { against: some(name) }) {
    any report_against(opened, ids, form_name, given) returned text {
      result == text
        and form_name == name
        and given == options
        and every id: Id { ids.has(id) == is_selected(opened.catalog, names, false, id) }
    }
  }

  // Only compact deletes segments, and no command writes one under a name that's taken.
  claim before io.Folder.remove(_, name, _) {
    command is :compact or file_trees.is_unfinished(name)
  }

  claim before segment.seal(_, name, _) {
    last io.Folder.exists(_, checked) returned false and checked == name
  }

  // Those two claims would mean little if a command could change a file in some other way. So apart
  // from reading, it can only open, lock and sync the folder, and make these saves and removals.
  claim never uses files except [
    files.read,
    io.Folder.lock,
    io.Folder.open_or_create,
    io.Folder.open_to_edit,
    io.Folder.sync,
    segment.seal,
    store.save_catalog,
    Store.remove_unfinished,
    Store.remove_unlisted,
  ]

  // The index's path may lead elsewhere at any moment, so it's followed just once.
  claim before io.Folder.open_or_create(_) { not has_opened_a_folder() }
  claim before io.Folder.open_to_edit(_) { not has_opened_a_folder() }
  claim before io.Folder.open_to_read(_) { not has_opened_a_folder() }

  // The list above limits what a command changes, and this one limits where it goes. All but a
  // batch is reached through the open folder, even if it's only read.
  claim never uses files except [
    each_document,
    io.File.read_all,
    io.File.read_exact,
    io.Folder.exists,
    io.Folder.list_names,
    io.Folder.lock,
    io.Folder.open,
    io.Folder.open_or_create,
    io.Folder.open_to_edit,
    io.Folder.open_to_read,
    io.Folder.remove,
    io.Folder.save,
    io.Folder.save_with,
    io.Folder.sync,
  ]

  match command {
    :init => {
      store.create(index)
      ""
    }
    :add(batch, folder, options) => import_batch(index, batch, folder.path(), options)
    :report(names, options, form) => {
      opened = Store.open_to_read(index)
      ids = select(opened.catalog, names, allows_withdrawn: false)
      if form.against is some(name) {
        report_against(opened, ids, name, options)
      } else {
        report_on(opened, ids, options)
      }
    }
    :unread(names, options) => list_unread(Store.open_to_read(index), names, options)
    :review(names, options) => if options.undo {
      undo_review(index, names, options.threshold else default_threshold)
    } else {
      review(index, names)
    }
    :withdraw(names) => withdraw(index, names)
    :list => list_documents(Store.open_to_read(index))
    :show(name) => show_document(Store.open_to_read(index), name)
    :compact => {
      var opened = Store.open_to_change(index)
      opened.compact()
      ""
    }
  }
}

fn import_batch(index: Path, batch: Str, folder: Path, options: Report) -> Text {
  var opened = Store.open_to_change(index)
  is_new = opened.import_batch(batch, folder)
  ids = opened.catalog.named(batch)
  if is_new {
    log_count("imported", ids.size)
  } else {
    Log.line("this batch had already been imported")
  }

  report_on(opened, ids.filter(id => opened.catalog.status(id) != :withdrawn), options)
}

fn report_on(opened: Store, ids: [Id], options: Report) -> Text {
  claim if succeeds {
    any findings.find(_, asked, threshold) returned found {
      asked == ids
        and threshold == options.threshold
        and result == report.write_findings(found, options.json)
    }
  }

  report.write_findings(findings.find(opened, ids, options.threshold), options.json)
}

fn report_against(opened: Store, ids: [Id], form_name: Str, options: Report) -> Text {
  claim never uses files except [files.read]

  // The form is the document that has this very name, and it hasn't been withdrawn. All the other
  // documents that were asked for are compared with it.
  claim before comparisons.with_form(_, chosen, asked, _) {
    opened.catalog.documents.get(chosen) is some(document)
      and document.name == form_name
      and document.status() != :withdrawn
      and every id: Id { asked.has(id) == (ids.has(id) and id != chosen) }
  }

  claim if succeeds {
    any comparisons.with_form(_, _, _, threshold) returned found {
      threshold == options.threshold
        and result == report.write_comparisons(found, form_name, options.json)
    }
  }

  form = select_one(opened.catalog, form_name)
  compared = comparisons.with_form(opened, form, ids.filter(id => id != form), options.threshold)
  report.write_comparisons(compared, form_name, options.json)
}

fn list_unread(opened: Store, names: [Text], options: Unread) -> Text {
  claim never uses files except [files.read]

  // The list covers just the unreviewed documents that the names stand for.
  claim before reading_list.make(_, asked) {
    every id: Id {
      asked.has(id)
        == (is_selected(opened.catalog, names, false, id)
          and opened.catalog.status(id) == :unreviewed)
    }
  }

  // It covers each once, in the order of `list`.
  claim before reading_list.make(_, asked) { is_rising(asked) }

  claim if succeeds {
    any reading_list.make(_, _) returned entries {
      result == report.write_reading_list(entries, options.json)
    }
  }

  ids = select(opened.catalog, names, allows_withdrawn: false)
  covered = ids.filter(id => opened.catalog.status(id) == :unreviewed)
  report.write_reading_list(reading_list.make(opened, covered), options.json)
}

fn review(index: Path, names: [Text]) -> Text {
  var opened = Store.open_to_change(index)
  ids = select(opened.catalog, names, allows_withdrawn: false)
  opened.set_reviewed(ids, true)
  log_count("reviewed", ids.size)
  ""
}

fn undo_review(index: Path, names: [Text], threshold: Threshold) -> Text {
  // The list is for just the documents that were reviewed, and the undo stands even if it fails.
  claim before rechecks.find(_, asked, _) {
    store.save_catalog returned _ and last store.load_catalog returned loaded and every id: Id {
      asked.has(id) == (is_selected(loaded, names, false, id) and loaded.status(id) == :reviewed)
    }
  }

  claim if succeeds {
    any rechecks.find(_, _, least) returned found {
      least == threshold and result == report.write_rechecks(found)
    }
  }

  var opened = Store.open_to_change(index)
  ids = select(opened.catalog, names, allows_withdrawn: false)
  undone = ids.filter(id => opened.catalog.status(id) == :reviewed)
  opened.set_reviewed(ids, false)
  log_count("unreviewed", ids.size)
  report.write_rechecks(rechecks.find(opened, undone, threshold))
}

fn withdraw(index: Path, names: [Text]) -> Text {
  var opened = Store.open_to_change(index)
  ids = select(opened.catalog, names, allows_withdrawn: true)
  opened.withdraw(ids)
  log_count("withdrew", ids.size)
  ""
}

// Returns the documents that the names stand for, each once and in order. Every name has to stand
// for at least one.
fn select(contents: Catalog, names: [Text], allows_withdrawn: Bool) -> List<Id> {
  claim if succeeds { is_rising(result) }
  claim every id: Id {
    if succeeds {
      result.has(id) == is_selected(contents, names, allows_withdrawn, id)
    }
  }

  var selected = Set<Id>()
  for at, name in names {
    invariant every id: Id {
      selected.has(id) == is_selected(contents, names[..at], allows_withdrawn, id)
    }

    var ids = contents.named(name)
    if ids.is_empty() { fail error.other("no document or batch is named {name}") }
    if not allows_withdrawn { ids.retain(id => contents.status(id) != :withdrawn) }
    if ids.is_empty() { fail error.other("{name} has been withdrawn") }
    selected.extend(ids)
  }

  selected.keys().sorted()
}

// Returns the document that has this very name, which mustn't be withdrawn.
fn select_one(contents: Catalog, name: Str) -> Id {
  id: Id = contents.documents.find_where(document => document.name == name)
    else fail error.other("no document is named {name}")
  if contents.status(id) == :withdrawn { fail error.other("{name} has been withdrawn") }
  id
}

spec fn is_rising(ids: [Id]) -> Bool {
  every j in 0..ids.size {
    every i in 0..j { ids[i] < ids[j] }
  }
}

spec fn is_selected(contents: Catalog, names: [Text], allows_withdrawn: Bool, id: Id) -> Bool {
  contents.documents.get(id) is some(document)
    and is_named(names, document)
    and (allows_withdrawn or document.status() != :withdrawn)
}

fn list_documents(opened: Store) -> Text {
  var listing = ""
  for document in opened.catalog.documents {
    listing.add(
      "{document.status().name.pad_end(10)} {printf.replace_control_chars(document.name)}\n"
    )
  }

  listing
}

fn show_document(opened: Store, name: Str) -> Text {
  text = opened.text(select_one(opened.catalog, name))
  if Terminal.is_terminal(:output) { report.for_terminal(text) } else { text }
}

fn log_count(action: Str, count: Int) {
  io.print_error("{action} {count.with_noun("document", "documents")}")
}
