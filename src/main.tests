// These tests run the real main on a simulated machine. Those in runs/ do too, with a file for each
// subject, and the helpers that tests share are in support/. The two below are here because only
// this file can see main.
import file_details
import random
import sim
import tasks
import server/scenarios {
  CommandResult, check_concurrent, main_host, power_loss, read_file, remove_file, run_command,
  write_file,
}
import ./places { Place }
import ./support/disk {
  all_files, all_folders, all_permissions, as_map, lay_out, reached_from, site_files,
  vary_permissions, work_on,
}
import ./support/fixtures { expect_pages_work, lima, lima_after, lima_undone, tours, two_pictures }
import ./support/model
import ./support/stops {
  Stop, at_each_operation, cut_undo_short, kill_at_each_operation, late_operation, run_counted,
  stop_at,
}
import ./support/undo_checks { expect_cant_go_back, expect_undone, nothing_to_undo }

// Runs a test's commands on a machine that has these files in the folder "site".
pub fn with_site(files: [(Str, Str)], scene: fn()) {
  scenarios.run(main, autostart: false, () => {
    for (path, text) in files { write_file("site/{path}", text) }
    scene()
  })
}

// Runs a test's commands on a site that has just been moved.
pub fn after_move(files: [(Str, Str)], scene: fn()) {
  with_site(files, () => {
    expect run_command("move site").exit_code == 0
    scene()
  })
}

test "two runs at once act as if one ran after the other" with scenarios {
  with_site(lima, () => check_concurrent("move site", each("move site", "plan site")))
}

test "whatever fails, the pages work and the next run finishes the job" with scenarios {
  set_time_limit(120s)
  with_site(lima, () => {
    main_host().edit_disk(disk => { disk.supports_links = each(true, false) })
    var exit_code = 0
    simulate(() => { exit_code = run_command("move site").exit_code })
    expect_pages_work()
    if exit_code != 0 { expect run_command("move site").exit_code == 0 }
    power_loss()
    expect site_files() == as_map(lima_after)
    expect recorded_moves("site").map(moves => moves.size) == [5]
  })
}

test "a tangled site works after two runs are cut short, and ends as one run leaves it"
    with scenarios {
  set_time_limit(120s)
  seed = u64(each(0..1500))
  site = model.varied_site(seed)
  with_site([], () => {
    (whole, command) = (lay_out(site, "whole"), lay_out(site))
    permissions = vary_permissions()
    io.sync_tree("site")
    (outcome, count) = run_counted(whole)
    expect outcome.exit_code == 0
    expected = site_files("whole")
    if expected == site_files() { return }

    var rng = random.new(seed)
    for _ in 0..2 {
      stop: Stop = if rng.below(2) == 0 { :power_cut } else { :kill }
      _ = stop_at(late_operation(edit rng, count, among: count * 2 / 3), command, stop)
      site.expect_pages_work(site_files())
    }

    expect run_command(command).exit_code == 0
    expect site_files() == expected and all_folders() == all_folders("whole")
    expect recorded_moves("site") == recorded_moves("whole")
    expect_undone(site)
    expect all_permissions() == permissions
  })
}

fn recorded_moves(folder: Str) -> List<List<journal.Move>> {
  survey.record_in(io.Folder.open_to_read("./{folder}")).entries.map(entry => copy entry.moves)
}

// A path that can't be corrected, which is added to a file. PATH stands for a helper's path.
table LatePath | file: Str  | line: Str {
  in_script    | "new.html" | "<script>img.src = 'PATH'</script>"
  put_together | "new.html" | "<script>img.src = './CUT' + n</script>"
  in_data      | "new.json" | `["PATH"]`
  in_part      | "new.html" | "<img src=PATH><script>fetch('new.html')</script>"
  under_base   | "new.html" | "<base href=/><img src=PATH>"
  bare_import  | "new.js"   | "import './STEM'"
  leaving_site | "PATH"     | `include "../../../../../outside"`
  start_url    | "PATH"     | `"start_url": "./"`
  in_variable  | "new.css"  | "p \{ --bg: url(PATH) }"
  in_list      | "new.html" | "<img data-srcset='s.png 1x, NAME 2x'>"
  link         | "new"      | "PATH"
}

test "wherever a run was cut short, a file stays if a path that can't be corrected then needs it"
    with scenarios {
  set_time_limit(120s)
  seed = u64(each(0..150))
  late = each(LatePath.all)
  site = model.made_up_site(seed, model.script_words)
  with_site([], () => {
    (whole, command) = (lay_out(site, "whole"), lay_out(site))
    (outcome, count) = run_counted(whole)
    expect outcome.exit_code == 0

    var rng = random.new(seed)
    _ = stop_at(late_operation(edit rng, count, among: count * 2 / 3), command)

    (moved, found) = (site_files("whole"), site_files())
    leaving = site.written_out().keys().filter(path => {
      found.has(path)
        and not moved.has(path)
        and (late is not :bare_import or path.ends_with(".js"))
    })

    path = rng.choice(leaving) else return
    file = "site/" + late.file.replace("PATH", path)
    line = late.line
      .replace("PATH", path)
      .replace("STEM", path.trim_suffix(".js"))
      .replace("NAME", Place.of_path(path).name)
      .replace("CUT", path[..path.size - 2])
    if late is :link {
      file_details.make_symlink_below(io.Folder.open_to_edit("site"), late.file, line)
    } else {
      write_file(file, "{read_file(file) else ""}{line}\n")
    }

    _ = run_command(command)
    expect run_command(command).exit_code == 0
    expect site_files().get(path)?.cut('\n').0 == found.get(path)?.cut('\n').0
  })
}

test "an edit that's made at any moment of a run isn't lost" with scenarios {
  set_time_limit(120s)
  with_site([("a/p.html", "<link href=../c/s.css>"), ("c/s.css", "url(../a/p.html)")], () => {
    path = each("site/a/p.html", "site/c/s.css")
    (_, edited) =
      at_each_operation("move site", _ => { write_file(path, "{read_file(path) else ""} edited") })

    _ = run_command("move site")
    expect site_files().any((_, text) => text.ends_with(" edited")) == (edited is not none)
  })
}

// Leaves the site as a run would that had placed base.css and the logo, and was then killed.
fn cut_short() {
  moves = lima_moves.map(((from, to)) => (Place.of_path(from), Place.of_path(to)))
  write_file("site/.nearby-moves", journal.encode(Map.of_pairs(moves)))
  write_file("site/base.css", "p")
  write_file("site/food/logo-2.png", "\0the team's logo")
  write_file("site/tours/.nearby-draft-5", "imp")
}

const lima_moves: [(Str, Str)] = [
  ("common/base.css", "base.css"),
  ("common/logo.png", "food/logo-2.png"),
  ("common/map.js", "tours/map.js"),
  ("common/pins.js", "tours/pins.js"),
  ("common/tours.css", "tours/tours.css"),
]

test "a page that's added after a crash is corrected too" with scenarios {
  with_site(lima, () => {
    cut_short()
    write_file("site/food/new.html", "<img src=../common/logo.png>")
    expect run_command("plan site").stderr
      == "nearby: a move was cut short, so run move to finish it\n"
    expect run_command("move site").stdout.starts_with("Finished an earlier move")
    expect read_file("site/food/new.html") == "<img src=logo-2.png>"
    remove_file("site/food/new.html")
    expect site_files() == as_map(lima_after)
  })
}

test "if a file and its new copy differ after a crash, both are kept" with scenarios {
  with_site(lima, () => {
    cut_short()
    write_file("site/common/base.css", "edited")
    outcome = run_command("move site")
    expect outcome.exit_code == 1
    expect outcome.stdout
      == "Not finished, so compare these by hand:\n  common/base.css -> base.css\n\n"
    expect read_file("site/base.css") == "p" and reached_from("tours/index.html", 3) == ["edited"]
  })
}

test "a move that was cut short is given up if a part names its file" with scenarios {
  with_site(lima, () => {
    cut_short()
    write_file("site/food/new.php", `<?php include "../top.php"; ?>`)
    write_file("site/top.php", "<img src=../common/logo.png>")
    expect run_command("move site") == CommandResult {
      exit_code: 1,
      stdout: "Not finished, so compare these by hand:\n  common/logo.png -> food/logo-2.png\n\n",
      stderr: "nearby: files have changed since an earlier move was cut short\n",
    }

    expect run_command("move site").exit_code == 0
    expect read_file("site/top.php") == "<img src=../common/logo.png>"
    expect read_file("site/common/logo.png") == "\0the team's logo"
  })
}

test "a move that was cut short is given up if a page with a base names its file" with scenarios {
  with_site(lima, () => {
    cut_short()
    write_file("site/new.html", "<base href=/common/><img src=logo.png>")
    expect run_command("move site").exit_code == 1
    expect run_command("move site").exit_code == 0
    expect read_file("site/common/logo.png") == "\0the team's logo"
  })
}

test "a move that was cut short is given up if a script names its file" with scenarios {
  with_site(lima, () => {
    cut_short()
    write_file("site/new.html", "<script>img.src = 'common/logo.png'</script>")
    expect run_command("move site").exit_code == 1
    expect run_command("move site").exit_code == 0
    expect read_file("site/common/logo.png") == "\0the team's logo"
  })
}

test "a move that was cut short is given up for a whole group, if one member is held"
    with scenarios {
  with_site(lima, () => {
    cut_short()
    write_file("site/new.html", "<script>new Worker('common/pins.js')</script>")
    expect run_command("move site").stdout == """
      Not finished, so compare these by hand:
        common/map.js -> tours/map.js
        common/pins.js -> tours/pins.js


      """
  })
}

test "a file that gives its own name isn't held by its new copy" with scenarios {
  style = "/* c/s.css */"
  with_site(
    [("a/p.html", "<link href=../c/s.css>"), ("a/s.css", style), ("c/s.css", style)],
    () => {
      moves = Map.of_pairs([(Place.of_path("c/s.css"), Place.of_path("a/s.css"))])
      write_file("site/.nearby-moves", journal.encode(moves))
      expect run_command("move site").exit_code == 0
      expect site_files() == as_map([("a/p.html", "<link href=s.css>"), ("a/s.css", style)])
    },
  )
}

test "a move that was cut short is finished though a path that breaks off fits a file that it moved"
    with scenarios {
  after = [
    ("a/p.html", "<img src=x.png><script src=s.js></script>"),
    ("a/s.js", `go("../a/" + page)`),
    ("a/x.png", "x"),
  ]

  with_site(after + [("c/s.js", `go("../a/" + page)`)], () => {
    moves = ["x.png", "s.js"].map(name => (Place.of_path("c/{name}"), Place.of_path("a/{name}")))
    write_file("site/.nearby-moves", journal.encode(Map.of_pairs(moves)))
    expect run_command("move site").exit_code == 0
    expect site_files() == as_map(after)
  })
}

test "a move that was cut short is given up if its folder is gone, or it would move a page"
    with scenarios {
  with_site(lima, () => {
    (from, to) = each(("common/base.css", "gone/base.css"), ("food/index.html", "index.html"))
    moves = Map.of_pairs([(Place.of_path(from), Place.of_path(to))])
    write_file("site/.nearby-moves", journal.encode(moves))
    expect run_command("move site").stdout
      == "Not finished, so compare these by hand:\n  {from} -> {to}\n\n"
    expect site_files() == as_map(lima)
  })
}

test "a journal that moves a file to a draft's name is refused" with scenarios {
  with_site(lima, () => {
    moves = Map.of_pairs([(Place.of_path("common/base.css"), Place.of_path(".nearby-draft-x"))])
    write_file("site/.nearby-moves", journal.encode(moves))
    expect run_command("move site").stderr
      == "nearby: \".nearby-moves\" is damaged, so remove it and run again\n"
    expect read_file("site/common/base.css") == "p"
  })
}

const journal_paths: [Str] = [
  "a/p.html", "a/x", "c/x", "c/y", "x", "c", "gone/x", "../x", ".git/x", ".nearby-moves",
  ".nearby-draft-0", "c/.nearby-draft-old",
]

test "whatever a journal says, no file is lost" with scenarios {
  set_time_limit(120s)
  var rng = random.new(u64(each(0..600))), moves = Map<Place, Place>()
  for _ in 0..=rng.below(2) {
    from = Place.of_path(journal_paths[rng.below(journal_paths.size)])
    moves[from] = Place.of_path(journal_paths[rng.below(journal_paths.size)])
  }

  files = [("a/p.html", "0 <a href=../c/x>"), ("c/x", "1"), ("c/y", "2"), (".git/x", "3")]
  with_site(files, () => {
    write_file("site/.nearby-moves", journal.encode(moves))
    for _ in 0..2 { _ = run_command("move site") }
    after = site_files().values()
    for (_, text) in files { expect after.any(found => found.starts_with(text[..1])) }
  })
}

test "a missing folder and a wrong command are refused" with scenarios {
  with_site([], () => {
    expect run_command("plan nowhere")
      == CommandResult { exit_code: 1, stderr: "nearby: \"nowhere\": no such file or folder\n" }
    expect run_command("tidy site").exit_code == 2
  })
}

test "--page fixes more files, and has to match one" with scenarios {
  files = [("a/main.txt", `include "../c/part.txt"`), ("c/part.txt", "")]
  with_site(files, () => {
    expect run_command("plan site --page '{each("main.*", "a/")}'").stdout
      == "Moves:\n  c/part.txt -> a/part.txt\n\nEmptied folders:\n  c\n\n1 file would move.\n"
    expect run_command("plan site --page a --page c").stdout == "0 files would move.\n"
    expect run_command("plan site --page a --page b")
      == CommandResult { exit_code: 1, stderr: "nearby: no file matches --page b\n" }
  })
}

const finished_undo = "Finished an earlier undo that was cut short.\n\n"

test "the next undo finishes one that was killed and goes no further, and nothing else runs"
    with scenarios {
  set_time_limit(120s)
  after_move(two_pictures, () => {
    for (path, text) in lima { write_file("site/{path}", text) }
    before = all_files()
    expect run_command("move site").exit_code == 0
    if not kill_at_each_operation("undo site") { return }

    for command in ["plan site", "move site"] {
      expect run_command(command) == CommandResult {
        exit_code: 1,
        stderr: "nearby: an undo was cut short, so run undo to finish it\n",
      }
    }

    expect run_command("undo site") == CommandResult { stdout: finished_undo + lima_undone }
    expect all_files() == before
  })
}

test "a move that was killed can't be taken back until it's finished" with scenarios {
  set_time_limit(120s)
  with_site(tours, () => {
    if not kill_at_each_operation("move site") { return }
    expect run_command("undo site").stderr
      == "nearby: a move was cut short, so run move to finish it\n"

    expect run_command("move site").exit_code == 0
    expect run_command("undo site").exit_code == 0
    expect all_files() == as_map(tours)
  })
}

test "a move that an older version left unfinished can be taken back" with scenarios {
  with_site(lima, () => {
    cut_short()
    steps = lima_moves.map(((from, to)) => "\{\"from\":\"{from}\",\"to\":\"{to}\"}")
    write_file("site/.nearby-moves", "\{\"moves\":[{steps.join(",")}]}")
    write_file("site/food/new.html", "<img src=./../common/logo.png>")
    expect run_command("move site").exit_code == 0
    expect run_command("undo site").exit_code == 0
    expect all_files() == as_map(lima + [("food/new.html", "<img src=./../common/logo.png>")])
  })
}

test "whatever fails in an undo, the pages work and the next one finishes the job" with scenarios {
  set_time_limit(120s)
  after_move(lima, () => {
    main_host().edit_disk(disk => { disk.supports_links = each(true, false) })
    var exit_code = 0
    simulate(() => { exit_code = run_command("undo site").exit_code })
    expect_pages_work()
    if exit_code != 0 {
      is_done = all_files() == as_map(lima)
      expect run_command("undo site").exit_code == if is_done { 1 } else { 0 }
    }

    power_loss()
    expect all_files() == as_map(lima)
  })
}

test "an undo and another run at once act as if one ran after the other" with scenarios {
  after_move(lima, () => check_concurrent("undo site", each("undo site", "move site", "plan site")))
}

test "an edit that's made at any moment of an undo isn't lost" with scenarios {
  set_time_limit(120s)
  after_move([("a/p.html", "<link href=../c/s.css>"), ("c/s.css", "url(../a/p.html)")], () => {
    path = each("site/a/p.html", "site/a/s.css", "site/c/s.css")
    (_, edited) =
      at_each_operation("undo site", _ => { write_file(path, "{read_file(path) else ""} edited") })

    _ = run_command("undo site")
    expect site_files().any((_, text) => text.ends_with(" edited")) == (edited is not none)
  })
}

test "a file that an undo has to give up is tried again by the next" with scenarios {
  after_move(two_pictures, () => {
    cut_undo_short("a/p.html")
    remove_file("site/a/x.png")
    write_file("site/a/x.png", "edited")
    expect run_command("undo site") == CommandResult {
      exit_code: 1,
      stdout: "Not finished, so compare these by hand:\n  a/x.png -> c/d/x.png\n\n",
      stderr: "nearby: files have changed since an earlier undo was cut short\n",
    }

    expect_cant_go_back(["a/x.png: something is at c/d/x.png"])
    remove_file("site/c/d/x.png")
    expect run_command("undo site").stdout.starts_with("Moves:\n  a/x.png -> c/d/x.png\n\nPut back")
    expect all_files() == as_map(two_pictures + [("c/d/x.png", "edited")])
  })
}

test "an undo that was cut short is finished though the record is removed" with scenarios {
  after_move(tours, () => {
    cut_undo_short("tours/index.html")
    remove_file("site/.nearby-undo")
    expect run_command("undo site").stdout.starts_with(finished_undo)
    expect all_files() == as_map(tours)
  })
}

test "the run that finishes an undo makes its folders, and skips a file that's gone since"
    with scenarios {
  after_move(two_pictures, () => {
    cut_undo_short("a/p.html")
    io.remove_tree("site/c")
    remove_file("site/a/x.png")
    expect run_command("undo site").stdout == finished_undo + """
      Moves:
        a/y.png -> c/e/y.png

      Gone:
        a/x.png

      Put back 1 file, and corrected references in 1.

      """
  })
}

test "a tangled site works after two undos are cut short, and ends as it began" with scenarios {
  set_time_limit(120s)
  seed = u64(each(0..1000))
  site = model.varied_site(seed)
  with_site([], () => {
    commands = [lay_out(site, "whole"), lay_out(site)]
    permissions = vary_permissions()
    for command in commands { expect run_command(command).exit_code == 0 }
    io.sync_tree("site")
    (outcome, count) = run_counted("undo whole")
    if outcome == nothing_to_undo { return }

    var rng = random.new(seed)
    for _ in 0..2 {
      stop: Stop = if rng.below(2) == 0 { :power_cut } else { :kill }
      _ = stop_at(late_operation(edit rng, count, among: count * 2 / 3), "undo site", stop)
      site.expect_pages_work(site_files())
    }

    is_done = all_files() == site.written_out()
    expect run_command("undo site").exit_code == if is_done { 1 } else { 0 }
    expect all_files() == site.written_out() and all_permissions() == permissions
  })
}

test "after work on a tangled site, an undo that's killed ends as a whole one does" with scenarios {
  set_time_limit(120s)
  seed = u64(each(0..1000))
  original = model.varied_site(seed)
  with_site([], () => {
    for folder in ["whole", "site"] { expect run_command(lay_out(original, folder)).exit_code == 0 }
    left = original.moved(site_files())
    for folder in ["whole", "site"] { _ = work_on(left, seed, folder) }
    (whole, count) = run_counted("undo whole")
    if whole.exit_code != 0 { return }

    var rng = random.new(seed)
    if not stop_at(late_operation(edit rng, count, among: count / 2), "undo site") { return }
    expect run_command("undo site") == CommandResult { stdout: finished_undo + whole.stdout }
    expect all_files() == all_files("whole") and all_folders() == all_folders("whole")
  })
}

test "an undo that was cut short gives up a file that a script has come to name" with scenarios {
  after_move(two_pictures, () => {
    cut_undo_short("a/p.html")
    write_file("site/new.js", "show('a/x.png')")
    expect run_command("undo site").stdout
      == "Not finished, so compare these by hand:\n  a/x.png -> c/d/x.png\n\n"
    expect read_file("site/a/x.png") == "x" and read_file("site/a/y.png") is none
  })
}

test "a hold that an undo itself brings about doesn't stop the run that finishes it"
    with scenarios {
  set_time_limit(120s)
  files = [
    ("a/p.html", "<link href=../c/s.css><link href=../d/s.css><script src=../d/z.js></script>"),
    ("c/s.css", "url(x.png)"),
    ("c/x.png", ""),
    ("d/s.css", ""),
    ("d/z.js", ""),
  ]

  after_move(files, () => {
    // The corrected line pulls in the name s.css, and the link leads to a folder that files go to.
    has_link = each(false, true)
    if has_link {
      file_details.make_symlink_below(io.Folder.open_to_edit("site"), "way", "c")
    } else {
      write_file("site/a/new.txt", `include "s-2.css"`)
    }

    if not kill_at_each_operation("undo site") { return }
    expect run_command("undo site").stdout.starts_with(finished_undo)
    if not has_link {
      expect read_file("site/a/new.txt") == `include "../d/s.css"`
      remove_file("site/a/new.txt")
    }

    expect all_files() == as_map(files)
  })
}

test "a base that comes back under a pulled-in name doesn't stop the run that finishes an undo"
    with scenarios {
  files = [("a/p.html", "<a href=../c/h.txt><a href=../d/h.txt>"), ("c/h.txt", ""), ("d/h.txt", "")]
  after_move(files, () => {
    write_file("site/a/h-2.txt", "<base href=/>")
    write_file("site/a/new.txt", `include "h.txt"`)
    cut_undo_short("a/p.html")
    expect run_command("undo site").stdout.starts_with(finished_undo)
  })
}

const blog: [(Str, Str)] = [
  ("about.html", ""),
  ("blog/c/x.png", "x"),
  ("blog/t/a.html", `A <img src="../c/x.png">`),
  ("blog/t/b.html", `B <img src="../c/x.png">`),
]

test "moves on a site and on a folder inside it act as if one ran after the other" with scenarios {
  set_time_limit(120s)
  with_site(blog, () => check_concurrent("move site", "move site/blog"))
}

// A move on site/a/b only moves x.png, and one on site moves y.png too.
const nested: [(Str, Str)] = [
  ("a/b/c/x.png", "x"),
  ("a/b/t/p.html", "<img src=../c/x.png><img src=../../y.png>"),
  ("a/y.png", "y"),
]

test "any two runs act as if one ran after the other, if one's folder is inside the other's"
    with scenarios {
  set_time_limit(120s)
  (outer, inner) = (each("move", "undo"), each("move", "undo"))
  with_site(nested, () => {
    if inner == "undo" { expect run_command("move site/a/b").exit_code == 0 }
    if outer == "undo" { expect run_command("move site").exit_code == 0 }
    commands = ["{outer} site", "{inner} site/a/b"]
    first = each(0, 1)
    check_concurrent(commands[first], commands[1 - first])
  })
}

test "however three runs overlap and name their folders, each file keeps its text" with scenarios {
  set_time_limit(120s)
  with_site(blog, () => {
    file_details.make_symlink("site/blog", "way")
    commands = ["move site", "move {each("site/blog", "way", "site/blog/t/..")}", "undo site"]
    _ = simulate(only: [], () => tasks.map(commands, command => run_command(command)))
    expect site_files().size == blog.size
    for (path, letter) in [("blog/t/a.html", "A"), ("blog/t/b.html", "B")] {
      expect read_file("site/{path}")?.starts_with(letter) == true and reached_from(path) == ["x"]
    }
  })
}

test "a run waits just for those on its own folder, above it and inside it" with scenarios {
  (other, waits) = each(
    ("site", true),
    ("site/blog", true),
    ("site/blog/t", true),
    ("site/blog2", false),
    ("elsewhere", false),
  )

  with_site(blog, () => {
    io.Folder.open_to_edit(".").make_folders(other)
    (_, has_waited) = sim.pause_at_file_operation(
      60,
      1m,
      () => run_command("move site/blog"),
      _ => {
        start = Clock.monotonic()
        expect run_command("move {other}").exit_code == 0
        Clock.monotonic() - start > 30s
      },
    )

    expect has_waited == waits
  })
}
