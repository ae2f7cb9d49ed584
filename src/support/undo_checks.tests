// What several whole-run tests expect of an undo.
import server/scenarios { CommandResult, run_command }
import ./disk { all_files, site_files }
import ./model

pub const nothing_to_undo = CommandResult { exit_code: 1, stderr: "nearby: nothing to undo\n" }

pub fn expect_undone(site: model.Sketch) {
  has_moved = site_files() != site.written_out()
  expect run_command("undo site").exit_code == if has_moved { 0 } else { 1 }
  expect all_files() == site.written_out()
}

// Expects an undo to list these files, and to change nothing.
pub fn expect_cant_go_back(lines: [Str]) {
  before = all_files()
  expect run_command("undo site") == CommandResult {
    exit_code: 1,
    stdout: "Can't go back:\n{lines.map(line => "  {line}\n").join("")}\n",
    stderr: "nearby: some files can't go back, so nothing was changed\n",
  }

  expect all_files() == before
}
