// nearby plan FOLDER
// nearby move FOLDER
// nearby undo FOLDER
//
// Moves each helper file of a site to the deepest folder that contains all its users.
import cli
import error
import io
import ./journal { Task }
import ./moving
import ./plans { Plan }
import ./report
import ./sites { Site }
import ./survey
import ./undoing { Undo }

// Moves styles, pictures and scripts next to the pages that use them.
data Options { command: Command }

type Command =
  | plan(folder: cli.File, Pages)  // say what would move, and change nothing
  | move(folder: cli.File, Pages)  // move the files, and correct the references
  | undo(folder: cli.File)         // take back the latest move

data Pages {
  patterns: List<Text>,  // count these files as pages too, which never move (as in .gitignore)
}

Options is cli.Cli { command as "COMMAND" }
Pages is cli.Cli { patterns as "--page PATTERN" }

// A misspelled pattern is refused, or files that were meant to stay would move.
fn read_site(top: io.Folder, pages: Pages) -> Site {
  site = Site.of(survey.entries_in(top), pages.patterns)
  for pattern in pages.patterns {
    if not site.has_match(pattern) { fail error.other("no file matches --page {pattern}") }
  }

  site
}

fn show_plan(folder: Path, pages: Pages) {
  claim never uses files except [files.read, io.Folder.lock]

  top = io.Folder.open_to_read(folder)
  _lock = top.lock(shared: true)
  if top.exists(journal.name) {
    fail error.other("a move was cut short, so run move to finish it")
  }

  site = read_site(top, pages)
  plan = Plan.of(site)
  io.write_stdout(report.describe(site, plan))
  io.write_stdout("{count_of_files(plan.moves.size)} would move.\n")
}

fn move_files(folder: Path, pages: Pages) {
  top = io.Folder.open_to_edit(folder)
  _lock = top.lock()
  if top.exists(journal.name) { finish_earlier_run(top, pages) }

  entry = survey.record_in(top).next_entry(pages.patterns)
  site = read_site(top, pages)
  plan = Plan.of(site)
  corrected = moving.carry_out(top, site, plan.moves, Task { entry })
  io.write_stdout(report.describe(site, plan))
  io.write_stdout(
    "Moved {count_of_files(plan.moves.size)}, and corrected references in {corrected}.\n"
  )
}

fn finish_earlier_run(top: io.Folder, pages: Pages) {
  (moves, saved) = journal.decode(top.read(journal.name))
  next = survey.record_in(top).next_entry()
  var task = saved else Task { entry: next }
  for pattern in pages.patterns { task.entry.page_patterns.push_unique(pattern) }
  given_up = moving.resume(top, read_site(top, pages), moves, task)
  if not given_up.is_empty() {
    io.write_stdout(report.describe_given_up(given_up))
    fail error.other("files have changed since an earlier move was cut short")
  }

  io.write_stdout("Finished an earlier move that was cut short.\n\n")
}

fn undo_move(folder: Path) {
  top = io.Folder.open_to_edit(folder)
  _lock = top.lock()
  if top.exists(journal.name) {
    fail error.other("a move was cut short, so run move to finish it")
  }

  var kept = survey.record_in(top)
  entry = kept.entries.pop() else fail error.other("nothing to undo")
  site = Site.of(survey.entries_in(top), entry.page_patterns, entry.past())
  undo = Undo.of(site, entry)
  if not undo.blocked.is_empty() {
    io.write_stdout(report.describe_blocked(site, undo))
    fail error.other("some files can't go back, so nothing was changed")
  }

  corrected = moving.carry_out(top, site, undo.moves, Task { entry, is_undo: true })
  io.write_stdout(report.describe_undo(undo))
  io.write_stdout(
    "Put back {count_of_files(undo.moves.size)}, and corrected references in {corrected}.\n"
  )
}

fn count_of_files(count: Int) -> Text { count.with_noun("file", "files") }

fn run(command: Command) {
  match command {
    :plan(folder, pages) => show_plan(folder.path(), pages)
    :move(folder, pages) => move_files(folder.path(), pages)
    :undo(folder) => undo_move(folder.path())
  }
}

fn main() -> u8 {
  options = cli.read<Options>("nearby") catch e { return cli.report(e) }
  run(options.command) catch e { return io.report(1, "nearby: {e}") }
  0
}
