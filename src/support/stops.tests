// Stops a command of a whole-run test partway, just before one of its file operations.
import io
import random
import sim
import server/scenarios { CommandResult, power_loss, run_command }

// Runs a command to its end, and returns how many file operations it made too.
pub fn run_counted(command: Str) -> (CommandResult, Int) {
  start = sim.file_operations()
  outcome = run_command(command)
  (outcome, sim.file_operations() - start)
}

// Draws one of a run's last `among` operations, since it spends its first part reading.
pub fn late_operation(edit rng: random.Rng, count: Int, among: Int) -> Int {
  count - rng.below(among)
}

pub type Stop = kill | power_cut

// Returns whether the command left a journal in "site".
pub fn stop_at(operation: Int, command: Str, stop: Stop = :kill) -> Bool {
  _ = sim.pause_at_file_operation(
    operation,
    1m,
    () => run_command(command),
    caller => match stop {
      :kill => sim.kill(caller)
      :power_cut => power_loss()
    },
  )

  has_journal()
}

// No run on a site that's written by hand makes this many.
const too_many_operations = 500

// Runs the test once for each of the command's operations, with the command paused there while
// `act` runs. The second result is none if the command had already ended.
pub fn at_each_operation<T>(command: Str, act: concurrent fn(Int) -> T) -> (CommandResult, T?) {
  operation = each(1..=too_many_operations)
  (outcome, acted) = sim.pause_at_file_operation(operation, 1m, () => run_command(command), act)
  if operation == too_many_operations { expect acted is none }  // So none was left out.
  (outcome, acted)
}

// Returns whether the command left a journal in "site".
pub fn kill_at_each_operation(command: Str) -> Bool {
  _ = at_each_operation(command, caller => sim.kill(caller))
  has_journal()
}

fn has_journal() -> Bool { io.exists("site/.nearby-moves") }

// Stops an undo once its files have arrived, at the first one that it has to correct or remove.
pub fn cut_undo_short(path: Str) {
  _file = io.Folder.open_to_edit("site").open_to_write(path)
  expect run_command("undo site").stderr.ends_with("the next undo will carry on\n")
}
