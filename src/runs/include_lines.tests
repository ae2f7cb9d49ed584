// Include lines that step out of a folder, through moves and undos.
import random
import server/scenarios { read_file, remove_file, run_command, write_file }
import ../main { after_move, with_site }
import ../support/disk { all_files, all_folders, as_map, site_files }
import ../support/mazes { Maze }
import ../support/model
import ../support/stops { late_operation, run_counted, stop_at }

// Runs a command, after which each include line must open what it did. One that has ever failed to
// open is let off, since an undo may give it that spelling back.
fn expect_lines_still_open(command: Str, edit failed: Set<(Text, Int)>) {
  before = mazes.opened_by_lines()
  _ = run_command(command)
  after = mazes.opened_by_lines()
  for line, name in before {
    if name is none { failed.add(line) }
    if not failed.has(line) { expect after.get(line) == some(name) }
  }
}

test "an include line that would no longer open gets the plain path" with scenarios {
  files = [
    (
      "tours/index.html",
      """
        include "../common/f.txt"
        include "../common/h.txt"
        """,
    ),
    ("common/f.txt", `include "sub/../g.txt"`),
    ("common/g.txt", "g"),
    ("common/h.txt", `include "sub/../../tours/t.txt"`),
    ("common/sub/k.txt", "k"),
    ("tours/t.txt", "t"),
  ]

  with_site(files, () => {
    expect run_command("move site").stdout == """
      Moves:
        common/f.txt -> tours/f.txt
        common/g.txt -> tours/g.txt
        common/h.txt -> tours/h.txt

      Unused:
        common/sub/k.txt

      Moved 3 files, and corrected references in 3.

      """
    expect read_file("site/tours/f.txt") == `include "g.txt"`
    expect read_file("site/tours/h.txt") == `include "t.txt"`
    expect run_command("undo site").stdout == """
      Moves:
        tours/f.txt -> common/f.txt
        tours/g.txt -> common/g.txt
        tours/h.txt -> common/h.txt

      Put back 3 files, and corrected references in 3.

      """
    expect all_files() == as_map(files)
  })
}

test "an include line's old spelling isn't used if it steps out of a folder that stays gone"
    with scenarios {
  page = "<img src=../c/d/x.png><a href=../c/d/../y.txt>\ninclude \"../c/d/../y.txt\""
  after_move([("a/p.html", page), ("c/d/x.png", ""), ("c/y.txt", "")], () => {
    is_gone = each(false, true)
    if is_gone { remove_file("site/a/x.png") }
    expect run_command("undo site").exit_code == 0
    expect read_file("site/a/p.html")
      == if is_gone {
        "<img src=x.png><a href=../c/d/../y.txt>\ninclude \"../c/y.txt\""
      } else {
        page
      }
  })
}

test "an undo doesn't give back a spelling that needs a folder that a later move removed"
    with scenarios {
  files = [
    ("t/i.html", `include "../d/../c/f.txt"`),
    ("c/f.txt", ""),
    ("c/keep", ""),
    ("d/y.png", ""),
  ]

  after_move(files, () => {
    write_file("site/u/i.html", `<img src="../d/y.png">`)
    expect model.listed(run_command("move site").stdout, "Emptied folders") == ["d"]
    remove_file("site/u/y.png")
    for _ in 0..2 { expect run_command("undo site").exit_code == 0 }
    expect read_file("site/t/i.html") == `include "../c/f.txt"`
  })
}

test "an include line that never opened is a reference, and isn't broken" with scenarios {
  files = [("tours/index.html", `include "nada/../../common/g.txt"`), ("common/g.txt", "g")]

  with_site(files, () => {
    expect run_command("move site").stdout == """
      Moves:
        common/g.txt -> tours/g.txt

      Emptied folders:
        common

      Moved 1 file, and corrected references in 1.

      """
    expect read_file("site/tours/index.html") == `include "g.txt"`
    expect run_command("undo site").stdout == """
      Moves:
        tours/g.txt -> common/g.txt

      Put back 1 file, and corrected references in 1.

      """
    expect all_files() == as_map(files)
  })
}

test "an undo gives back an include line that never opened, though the move let it" with scenarios {
  files = [
    ("a/p.html", `include "../c/f.txt"`),
    ("a/sub/k.html", ""),
    ("c/f.txt", `include "sub/../g.txt"`),
    ("c/g.txt", ""),
  ]

  after_move(files, () => {
    expect run_command("undo site").exit_code == 0
    expect all_files() == as_map(files)
  })
}

test "an include line opens the same file on the disk after each move and undo" with scenarios {
  set_time_limit(120s)
  var maze = Maze(u64(each(0..1000))), failed = Set<(Text, Int)>()
  with_site([], () => {
    for size in [8, 3] {
      maze.grow(size)
      before = all_files()
      expect_lines_still_open("move site", edit failed)
      if all_files() != before {
        expect run_command("undo site").exit_code == 0 and all_files() == before
        expect run_command("move site").exit_code == 0
      }

      expect run_command("plan site").stdout.ends_with("0 files would move.\n")
    }

    maze.grow(2)
    for _ in 0..2 {
      maze.lose_a_file()
      expect_lines_still_open("undo site", edit failed)
    }
  })
}

test "include lines end as a whole run leaves them, wherever a move or an undo is killed"
    with scenarios {
  set_time_limit(120s)
  seed = u64(each(0..600))
  var maze = Maze(seed), rng = random.new(seed)
  with_site([], () => {
    maze.grow(10)
    before = all_files()
    (outcome, count) = run_counted("move site")
    expect outcome.exit_code == 0
    (after, folders) = (site_files(), all_folders())
    if after == before { return }

    if stop_at(late_operation(edit rng, count, among: count / 2), "undo site")
        or all_files() != before {
      expect run_command("undo site").exit_code == 0
    }

    expect all_files() == before
    _ = stop_at(late_operation(edit rng, count, among: count / 2), "move site")
    expect run_command("move site").exit_code == 0
    expect site_files() == after and all_folders() == folders
  })
}
