// nearby plan FOLDER
// nearby move FOLDER
// nearby undo FOLDER
//
// Moves each helper file of a site to the deepest folder that contains all its users.
import cli
import error
import file_details
import io
import unix { FileControl, FileInfo }
import ./folders
import ./journal { Task }
import ./locks
import ./moving
import ./past { OldNames, Past }
import ./plans { Moves, Plan }
import ./record { Entry }
import ./report
import ./resuming
import ./sites { Site }
import ./survey
import ./undoing { Undo }

// Moves styles, pictures and scripts next to the pages that use them.
data Options { command: Command }

type Command =
  | plan(folder: cli.File, Pages)  // say what would move, and change nothing
  | move(folder: cli.File, Pages)  // move the files, and correct the references
  | undo(folder: cli.File)         // take back the latest move

data Pages {
  patterns: List<Text>,  // count these files as pages too, which never move (as in .gitignore)
}

Options is cli.Cli { command as "COMMAND" }
Pages is cli.Cli { patterns as "--page PATTERN" }

const move_is_unfinished = "a move was cut short, so run move to finish it"
const undo_is_unfinished = "an undo was cut short, so run undo to finish it"

// A misspelled pattern is refused, or files that were meant to stay would move.
fn read_site(top: io.Folder, pages: Pages) -> Site {
  site = Site.of(survey.items_in(top), pages.patterns)
  for pattern in pages.patterns {
    if not site.has_match(pattern) { fail error.other("no file matches --page {pattern}") }
  }

  site
}

// Only the command line can give a cli.File, so this can't open any other folder.
fn open_to_read(folder: cli.File) -> io.Folder { io.Folder.open_to_read(folder.path()) }

fn show_plan(folder: cli.File, pages: Pages) {
  claim never uses files except [files.read, io.Folder.lock]

  _above = locks.lock_above(folder.path())
  top = open_to_read(folder)
  _lock = top.lock(shared: true)
  if top.exists(journal.name) {
    // If the journal can't be read, `move` will say why.
    is_undo = (journal.decode(top.read(journal.name)).1?.is_undo == true) catch _ { false }
    fail error.other(if is_undo { undo_is_unfinished } else { move_is_unfinished })
  }

  site = read_site(top, pages)
  plan = Plan.of(site)
  io.write_stdout(report.describe(site, plan, folders.to_remove(site, plan.moves)))
  io.write_stdout("{count_of_files(plan.moves.size)} would move.\n")
}

fn move_files(folder: Path, pages: Pages) {
  _above = locks.lock_above(folder)
  top = io.Folder.open_to_edit(folder)
  _lock = top.lock()
  if top.exists(journal.name) { finish_earlier_move(top, pages) }

  entry = survey.record_in(top).next_entry(pages.patterns)
  site = read_site(top, pages)
  plan = Plan.of(site)
  (corrected, removed) = moving.move(top, site, plan.moves, Task { entry })
  io.write_stdout(report.describe(site, plan, removed))
  io.write_stdout(
    "Moved {count_of_files(plan.moves.size)}, and corrected references in {corrected}.\n"
  )
}

fn finish_earlier_move(top: io.Folder, pages: Pages) {
  (listed, saved) = journal.decode(top.read(journal.name))
  if saved?.is_undo == true { fail error.other(undo_is_unfinished) }

  next = survey.record_in(top).next_entry()
  var task = saved else Task { entry: next }
  for pattern in pages.patterns { task.entry.page_patterns.push_unique(pattern) }
  site = read_site(top, pages)
  (moves, given_up) = resuming.sort_out(top, site, listed, task)
  _ = moving.move(top, site, moves, task, given_up)
  report_finished("move", given_up)
}

fn report_finished(command: Literal, given_up: Moves) {
  if not given_up.is_empty() {
    io.write_stdout(report.describe_given_up(given_up))
    fail error.other("files have changed since an earlier {command} was cut short")
  }

  io.write_stdout("Finished an earlier {command} that was cut short.\n\n")
}

fn undo_move(folder: Path) {
  // Only a move removes folders.
  claim never uses moving.move

  _above = locks.lock_above(folder)
  top = io.Folder.open_to_edit(folder)
  _lock = top.lock()
  (undo, corrected) = if top.exists(journal.name) {
    finish_earlier_undo(top)
  } else {
    undo_latest(top)
  }

  io.write_stdout(report.describe_undo(undo))
  io.write_stdout(
    "Put back {count_of_files(undo.moves.size)}, and corrected references in {corrected}.\n"
  )
}

// This and the next return what was done, and how many files had their references corrected.
fn undo_latest(top: io.Folder) -> (Undo, Int) {
  // If any file can't go back, nothing changes.
  claim never uses files except [files.read, io.Folder.sync, moving.undo]
  claim before moving.undo(moves: moves) {
    last Undo.of returned planned and planned.blocked.is_empty() and identical(planned.moves, moves)
  }

  var kept = survey.record_in(top)
  entry = kept.entries.pop() else {
    top.sync()  // An earlier run may have stopped just after it removed the journal.
    fail error.other("nothing to undo")
  }

  site = read_site_after(top, entry)
  undo = Undo.of(site, entry)
  if not undo.blocked.is_empty() {
    io.write_stdout(report.describe_blocked(site, undo))
    fail error.other("some files can't go back, so nothing was changed")
  }

  task = Task { entry, is_undo: true, old_names: undo.old_names(site) }
  corrected = moving.undo(top, site, undo.moves, task)
  (undo, corrected)
}

fn finish_earlier_undo(top: io.Folder) -> (Undo, Int) {
  (listed, saved) = journal.decode(top.read(journal.name))
  task = saved else fail error.other(move_is_unfinished)
  if not task.is_undo { fail error.other(move_is_unfinished) }

  _ = survey.record_in(top)  // If it's damaged, nothing is changed.
  site = read_site_after(top, task.entry, task.old_names)
  undo = Undo.resumed(site, task.entry, listed)
  (moves, given_up) = resuming.sort_out(top, site, undo.moves, task)
  corrected = moving.undo(top, site, moves, task, given_up)
  report_finished("undo", given_up)
  (undo, corrected)
}

fn read_site_after(top: io.Folder, entry: Entry, old_names: OldNames = OldNames {}) -> Site {
  Site.of(survey.items_in(top), entry.page_patterns, Past { ..entry.past(), old_names })
}

fn count_of_files(count: Int) -> Text { count.with_noun("file", "files") }

fn run(command: Command) {
  match command {
    :plan(folder, pages) => show_plan(folder, pages)
    :move(folder, pages) => move_files(folder.path(), pages)
    :undo(folder) => undo_move(folder.path())
  }
}

fn main() -> u8 {
  options = cli.read<Options>("nearby") catch e { return cli.report(e) }
  run(options.command) catch e { return io.report(1, "nearby: {e}") }
  0
}

// Nothing outside FOLDER is read. The limits can't say so, since they have to let a run lock the
// folders above it. Don't add a call that takes a Path to this list.
claim never uses files except [
  locks.lock_above,  // its own claim says that it only opens and locks folders
  open_to_read,
  io.Folder.open_to_edit,  // the limits keep this to FOLDER

  // The rest take a folder or a file that's already open, and can't lead out of it.
  io.Folder.exists,
  io.Folder.is_open_for_writing,
  io.Folder.list_names,
  io.Folder.lock,
  io.Folder.make_folders,
  io.Folder.open,
  io.Folder.read,
  io.Folder.remove,
  io.Folder.remove_folder_if_empty,
  io.Folder.rename,
  io.Folder.rename_new,
  io.Folder.stage,
  io.Folder.stage_with,
  io.Folder.stat,
  io.Folder.subfolder,
  io.Folder.swap,
  io.Folder.sync,
  io.Folder.sync_all,
  io.Folder.walk,
  io.File.read_at,
  io.File.read_exact,
  io.File.read_with,
  io.File.size,
  io.File.stat,
  file_details.link_target_in,
  file_details.make_hard_link_in,
  file_details.metadata_in,
  file_details.metadata_of,
  file_details.set_metadata,
  FileControl.set_attribute,
  FileInfo.get_attribute,
]
