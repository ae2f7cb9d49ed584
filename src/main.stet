// nearby plan FOLDER
//
// Moves each helper file of a site to the deepest folder that contains all its users.
import cli
import error
import io
import ./plans { Plan }
import ./report
import ./sites { Site }
import ./survey

// Moves styles, pictures and scripts next to the pages that use them.
data Options { command: Command }

type Command =
  | plan(folder: cli.File, Pages)  // say what would move, and change nothing

data Pages {
  patterns: List<Text>,  // count these files as pages too, which never move (as in .gitignore)
}

Options is cli.Cli { command as "COMMAND" }
Pages is cli.Cli { patterns as "--page PATTERN" }

// A misspelled pattern is refused, or files that were meant to stay would move.
fn read_site(top: io.Folder, pages: Pages) -> Site {
  var site = Site.of(survey.entries_in(top))
  for pattern in pages.patterns {
    if not site.add_pages(pattern) { fail error.other("no file matches --page {pattern}") }
  }

  site
}

fn show_plan(folder: Path, pages: Pages) {
  claim never uses files except [files.read]

  top = io.Folder.open_to_read(folder)
  site = read_site(top, pages)
  plan = Plan.of(site)
  io.write_stdout(report.describe(site, plan))
  io.write_stdout("{plan.moves.size.with_noun("file", "files")} would move.\n")
}

fn main() -> u8 {
  options = cli.read<Options>("nearby") catch e { return cli.report(e) }
  match options.command {
    :plan(folder, pages) => show_plan(folder.path(), pages) catch e {
      return io.report(1, "nearby: {e}")
    }
  }

  0
}
