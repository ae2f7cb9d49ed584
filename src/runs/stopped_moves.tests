// Moves that fail or are killed, and the runs that finish them or give them up.
import file_details
import io
import random
import server/scenarios {
  CommandResult, main_host, power_loss, read_file, remove_file, run_command, write_file,
}
import ../journal
import ../main { with_site }
import ../places { Place }
import ../support/disk {
  all_files, all_folders, all_permissions, as_map, lay_out, reached_from, site_files,
  vary_permissions,
}
import ../support/fixtures { expect_pages_work, lima, lima_after, tours }
import ../support/model
import ../support/stops { Stop, kill_at_each_operation, late_operation, run_counted, stop_at }
import ../support/undo_checks { expect_undone }
import ../survey

fn recorded_moves(folder: Str) -> List<List<journal.Move>> {
  survey.record_in(io.Folder.open_to_read("./{folder}")).entries.map(entry => copy entry.moves)
}

// A path that can't be corrected, which is added to a file. PATH stands for a helper's path.
table LatePath | file: Str  | line: Str {
  in_script    | "new.html" | "<script>img.src = 'PATH'</script>"
  put_together | "new.html" | "<script>img.src = './CUT' + n</script>"
  in_data      | "new.json" | `["PATH"]`
  in_part      | "new.html" | "<img src=PATH><script>fetch('new.html')</script>"
  under_base   | "new.html" | "<base href=/><img src=PATH>"
  bare_import  | "new.js"   | "import './STEM'"
  leaving_site | "PATH"     | `include "../../../../../outside"`
  start_url    | "PATH"     | `"start_url": "./"`
  in_variable  | "new.css"  | "p \{ --bg: url(PATH) }"
  in_list      | "new.html" | "<img data-srcset='s.png 1x, NAME 2x'>"
  link         | "new"      | "PATH"
}

// Leaves the site as a run would that had placed base.css and the logo, and was then killed.
fn cut_short() {
  moves = lima_moves.map(((from, to)) => (Place.of_path(from), Place.of_path(to)))
  write_file("site/.nearby-moves", journal.encode(Map.of_pairs(moves)))
  write_file("site/base.css", "p")
  write_file("site/food/logo-2.png", "\0the team's logo")
  write_file("site/tours/.nearby-draft-5", "imp")
}

const lima_moves: [(Str, Str)] = [
  ("common/base.css", "base.css"),
  ("common/logo.png", "food/logo-2.png"),
  ("common/map.js", "tours/map.js"),
  ("common/pins.js", "tours/pins.js"),
  ("common/tours.css", "tours/tours.css"),
]

const journal_paths: [Str] = [
  "a/p.html", "a/x", "c/x", "c/y", "x", "c", "gone/x", "../x", ".git/x", ".nearby-moves",
  ".nearby-draft-0", "c/.nearby-draft-old",
]

test "whatever fails, the pages work and the next run finishes the job" with scenarios {
  set_time_limit(120s)
  with_site(lima, () => {
    main_host().edit_disk(disk => { disk.supports_links = each(true, false) })
    var exit_code = 0
    simulate(() => { exit_code = run_command("move site").exit_code })
    expect_pages_work()
    if exit_code != 0 { expect run_command("move site").exit_code == 0 }
    power_loss()
    expect site_files() == as_map(lima_after)
    expect recorded_moves("site").map(moves => moves.size) == [5]
  })
}

test "a tangled site works after two runs are cut short, and ends as one run leaves it"
    with scenarios {
  set_time_limit(120s)
  seed = u64(each(0..1500))
  site = model.varied_site(seed)
  with_site([], () => {
    (whole, command) = (lay_out(site, "whole"), lay_out(site))
    permissions = vary_permissions()
    io.sync_tree("site")
    (outcome, count) = run_counted(whole)
    expect outcome.exit_code == 0
    expected = site_files("whole")
    if expected == site_files() { return }

    var rng = random.new(seed)
    for _ in 0..2 {
      stop: Stop = if rng.below(2) == 0 { :power_cut } else { :kill }
      _ = stop_at(late_operation(edit rng, count, among: count * 2 / 3), command, stop)
      site.expect_pages_work(site_files())
    }

    expect run_command(command).exit_code == 0
    expect site_files() == expected and all_folders() == all_folders("whole")
    expect recorded_moves("site") == recorded_moves("whole")
    expect_undone(site)
    expect all_permissions() == permissions
  })
}

test "a move that was killed can't be taken back until it's finished" with scenarios {
  set_time_limit(120s)
  with_site(tours, () => {
    if not kill_at_each_operation("move site") { return }
    expect run_command("undo site").stderr
      == "nearby: a move was cut short, so run move to finish it\n"

    expect run_command("move site").exit_code == 0
    expect run_command("undo site").exit_code == 0
    expect all_files() == as_map(tours)
  })
}

test "a move that an older version left unfinished can be taken back" with scenarios {
  with_site(lima, () => {
    cut_short()
    steps = lima_moves.map(((from, to)) => "\{\"from\":\"{from}\",\"to\":\"{to}\"}")
    write_file("site/.nearby-moves", "\{\"moves\":[{steps.join(",")}]}")
    write_file("site/food/new.html", "<img src=./../common/logo.png>")
    expect run_command("move site").exit_code == 0
    expect run_command("undo site").exit_code == 0
    expect all_files() == as_map(lima + [("food/new.html", "<img src=./../common/logo.png>")])
  })
}

test "a page that's added after a crash is corrected too" with scenarios {
  with_site(lima, () => {
    cut_short()
    write_file("site/food/new.html", "<img src=../common/logo.png>")
    expect run_command("plan site").stderr
      == "nearby: a move was cut short, so run move to finish it\n"
    expect run_command("move site").stdout.starts_with("Finished an earlier move")
    expect read_file("site/food/new.html") == "<img src=logo-2.png>"
    remove_file("site/food/new.html")
    expect site_files() == as_map(lima_after)
  })
}

test "if a file and its new copy differ after a crash, both are kept" with scenarios {
  with_site(lima, () => {
    cut_short()
    write_file("site/common/base.css", "edited")
    outcome = run_command("move site")
    expect outcome.exit_code == 1
    expect outcome.stdout
      == "Not finished, so compare these by hand:\n  common/base.css -> base.css\n\n"
    expect read_file("site/base.css") == "p" and reached_from("tours/index.html", 3) == ["edited"]
  })
}

test "a move that was cut short is given up if a part names its file" with scenarios {
  with_site(lima, () => {
    cut_short()
    write_file("site/food/new.php", `<?php include "../top.php"; ?>`)
    write_file("site/top.php", "<img src=../common/logo.png>")
    expect run_command("move site") == CommandResult {
      exit_code: 1,
      stdout: "Not finished, so compare these by hand:\n  common/logo.png -> food/logo-2.png\n\n",
      stderr: "nearby: files have changed since an earlier move was cut short\n",
    }

    expect run_command("move site").exit_code == 0
    expect read_file("site/top.php") == "<img src=../common/logo.png>"
    expect read_file("site/common/logo.png") == "\0the team's logo"
  })
}

test "a move that was cut short is given up if a page with a base names its file" with scenarios {
  with_site(lima, () => {
    cut_short()
    write_file("site/new.html", "<base href=/common/><img src=logo.png>")
    expect run_command("move site").exit_code == 1
    expect run_command("move site").exit_code == 0
    expect read_file("site/common/logo.png") == "\0the team's logo"
  })
}

test "a move that was cut short is given up if a script names its file" with scenarios {
  with_site(lima, () => {
    cut_short()
    write_file("site/new.html", "<script>img.src = 'common/logo.png'</script>")
    expect run_command("move site").exit_code == 1
    expect run_command("move site").exit_code == 0
    expect read_file("site/common/logo.png") == "\0the team's logo"
  })
}

test "a move that was cut short is given up for a whole group, if one member is held"
    with scenarios {
  with_site(lima, () => {
    cut_short()
    write_file("site/new.html", "<script>new Worker('common/pins.js')</script>")
    expect run_command("move site").stdout == """
      Not finished, so compare these by hand:
        common/map.js -> tours/map.js
        common/pins.js -> tours/pins.js


      """
  })
}

test "wherever a run was cut short, a file stays if a path that can't be corrected then needs it"
    with scenarios {
  set_time_limit(120s)
  seed = u64(each(0..150))
  late = each(LatePath.all)
  site = model.made_up_site(seed, model.script_words)
  with_site([], () => {
    (whole, command) = (lay_out(site, "whole"), lay_out(site))
    (outcome, count) = run_counted(whole)
    expect outcome.exit_code == 0

    var rng = random.new(seed)
    _ = stop_at(late_operation(edit rng, count, among: count * 2 / 3), command)

    (moved, found) = (site_files("whole"), site_files())
    leaving = site.written_out().keys().filter(path => {
      found.has(path)
        and not moved.has(path)
        and (late is not :bare_import or path.ends_with(".js"))
    })

    path = rng.choice(leaving) else return
    file = "site/" + late.file.replace("PATH", path)
    line = late.line
      .replace("PATH", path)
      .replace("STEM", path.trim_suffix(".js"))
      .replace("NAME", Place.of_path(path).name)
      .replace("CUT", path[..path.size - 2])
    if late is :link {
      file_details.make_symlink_below(io.Folder.open_to_edit("site"), late.file, line)
    } else {
      write_file(file, "{read_file(file) else ""}{line}\n")
    }

    _ = run_command(command)
    expect run_command(command).exit_code == 0
    expect site_files().get(path)?.cut('\n').0 == found.get(path)?.cut('\n').0
  })
}

test "a file that gives its own name isn't held by its new copy" with scenarios {
  style = "/* c/s.css */"
  with_site(
    [("a/p.html", "<link href=../c/s.css>"), ("a/s.css", style), ("c/s.css", style)],
    () => {
      moves = Map.of_pairs([(Place.of_path("c/s.css"), Place.of_path("a/s.css"))])
      write_file("site/.nearby-moves", journal.encode(moves))
      expect run_command("move site").exit_code == 0
      expect site_files() == as_map([("a/p.html", "<link href=s.css>"), ("a/s.css", style)])
    },
  )
}

test "a move that was cut short is finished though a path that breaks off fits a file that it moved"
    with scenarios {
  after = [
    ("a/p.html", "<img src=x.png><script src=s.js></script>"),
    ("a/s.js", `go("../a/" + page)`),
    ("a/x.png", "x"),
  ]

  with_site(after + [("c/s.js", `go("../a/" + page)`)], () => {
    moves = ["x.png", "s.js"].map(name => (Place.of_path("c/{name}"), Place.of_path("a/{name}")))
    write_file("site/.nearby-moves", journal.encode(Map.of_pairs(moves)))
    expect run_command("move site").exit_code == 0
    expect site_files() == as_map(after)
  })
}

test "a move that was cut short is given up if its folder is gone, or it would move a page"
    with scenarios {
  with_site(lima, () => {
    (from, to) = each(("common/base.css", "gone/base.css"), ("food/index.html", "index.html"))
    moves = Map.of_pairs([(Place.of_path(from), Place.of_path(to))])
    write_file("site/.nearby-moves", journal.encode(moves))
    expect run_command("move site").stdout
      == "Not finished, so compare these by hand:\n  {from} -> {to}\n\n"
    expect site_files() == as_map(lima)
  })
}

test "a journal that moves a file to a draft's name is refused" with scenarios {
  with_site(lima, () => {
    moves = Map.of_pairs([(Place.of_path("common/base.css"), Place.of_path(".nearby-draft-x"))])
    write_file("site/.nearby-moves", journal.encode(moves))
    expect run_command("move site").stderr
      == "nearby: \".nearby-moves\" is damaged, so remove it and run again\n"
    expect read_file("site/common/base.css") == "p"
  })
}

test "whatever a journal says, no file is lost" with scenarios {
  set_time_limit(120s)
  var rng = random.new(u64(each(0..600))), moves = Map<Place, Place>()
  for _ in 0..=rng.below(2) {
    from = Place.of_path(journal_paths[rng.below(journal_paths.size)])
    moves[from] = Place.of_path(journal_paths[rng.below(journal_paths.size)])
  }

  files = [("a/p.html", "0 <a href=../c/x>"), ("c/x", "1"), ("c/y", "2"), (".git/x", "3")]
  with_site(files, () => {
    write_file("site/.nearby-moves", journal.encode(moves))
    for _ in 0..2 { _ = run_command("move site") }
    after = site_files().values()
    for (_, text) in files { expect after.any(found => found.starts_with(text[..1])) }
  })
}
