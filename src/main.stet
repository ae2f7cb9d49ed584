// nearby plan FOLDER
//
// Moves each helper file of a site to the deepest folder that contains all its users.
import cli
import io
import ./plans { Plan }
import ./report
import ./sites { Site }
import ./survey

// Moves styles, pictures and scripts next to the pages that use them.
data Options { command: Command }

type Command =
  | plan(folder: cli.File)  // say what would move, and change nothing

Options is cli.Cli { command as "COMMAND" }

fn show_plan(folder: Path) {
  claim never uses files except [files.read]

  top = io.Folder.open_to_read(folder)
  site = Site.of(survey.entries_in(top))
  plan = Plan.of(site)
  io.write_stdout(report.describe(site, plan))
  io.write_stdout("{plan.moves.size.with_noun("file", "files")} would move.\n")
}

fn main() -> u8 {
  options = cli.read<Options>("nearby") catch e { return cli.report(e) }
  match options.command {
    :plan(folder) => show_plan(folder.path()) catch e { return io.report(1, "nearby: {e}") }
  }

  0
}
