// Undos that fail or are killed, and the runs that finish them or give them up.
import file_details
import io
import random
import server/scenarios {
  CommandResult, main_host, power_loss, read_file, remove_file, run_command, write_file,
}
import ../main { after_move, with_site }
import ../support/disk {
  all_files, all_folders, all_permissions, as_map, lay_out, site_files, vary_permissions, work_on,
}
import ../support/fixtures { expect_pages_work, lima, lima_undone, tours, two_pictures }
import ../support/model
import ../support/stops {
  Stop, cut_undo_short, kill_at_each_operation, late_operation, run_counted, stop_at,
}
import ../support/undo_checks { expect_cant_go_back, nothing_to_undo }

const finished_undo = "Finished an earlier undo that was cut short.\n\n"

test "the next undo finishes one that was killed and goes no further, and nothing else runs"
    with scenarios {
  set_time_limit(120s)
  after_move(two_pictures, () => {
    for (path, text) in lima { write_file("site/{path}", text) }
    before = all_files()
    expect run_command("move site").exit_code == 0
    if not kill_at_each_operation("undo site") { return }

    for command in ["plan site", "move site"] {
      expect run_command(command) == CommandResult {
        exit_code: 1,
        stderr: "nearby: an undo was cut short, so run undo to finish it\n",
      }
    }

    expect run_command("undo site") == CommandResult { stdout: finished_undo + lima_undone }
    expect all_files() == before
  })
}

test "whatever fails in an undo, the pages work and the next one finishes the job" with scenarios {
  set_time_limit(120s)
  after_move(lima, () => {
    main_host().edit_disk(disk => { disk.supports_links = each(true, false) })
    var exit_code = 0
    simulate(() => { exit_code = run_command("undo site").exit_code })
    expect_pages_work()
    if exit_code != 0 {
      is_done = all_files() == as_map(lima)
      expect run_command("undo site").exit_code == if is_done { 1 } else { 0 }
    }

    power_loss()
    expect all_files() == as_map(lima)
  })
}

test "a tangled site works after two undos are cut short, and ends as it began" with scenarios {
  set_time_limit(120s)
  seed = u64(each(0..1000))
  site = model.varied_site(seed)
  with_site([], () => {
    commands = [lay_out(site, "whole"), lay_out(site)]
    permissions = vary_permissions()
    for command in commands { expect run_command(command).exit_code == 0 }
    io.sync_tree("site")
    (outcome, count) = run_counted("undo whole")
    if outcome == nothing_to_undo { return }

    var rng = random.new(seed)
    for _ in 0..2 {
      stop: Stop = if rng.below(2) == 0 { :power_cut } else { :kill }
      _ = stop_at(late_operation(edit rng, count, among: count * 2 / 3), "undo site", stop)
      site.expect_pages_work(site_files())
    }

    is_done = all_files() == site.written_out()
    expect run_command("undo site").exit_code == if is_done { 1 } else { 0 }
    expect all_files() == site.written_out() and all_permissions() == permissions
  })
}

test "after work on a tangled site, an undo that's killed ends as a whole one does" with scenarios {
  set_time_limit(120s)
  seed = u64(each(0..1000))
  original = model.varied_site(seed)
  with_site([], () => {
    for folder in ["whole", "site"] { expect run_command(lay_out(original, folder)).exit_code == 0 }
    left = original.moved(site_files())
    for folder in ["whole", "site"] { _ = work_on(left, seed, folder) }
    (whole, count) = run_counted("undo whole")
    if whole.exit_code != 0 { return }

    var rng = random.new(seed)
    if not stop_at(late_operation(edit rng, count, among: count / 2), "undo site") { return }
    expect run_command("undo site") == CommandResult { stdout: finished_undo + whole.stdout }
    expect all_files() == all_files("whole") and all_folders() == all_folders("whole")
  })
}

test "an undo that was cut short is finished though the record is removed" with scenarios {
  after_move(tours, () => {
    cut_undo_short("tours/index.html")
    remove_file("site/.nearby-undo")
    expect run_command("undo site").stdout.starts_with(finished_undo)
    expect all_files() == as_map(tours)
  })
}

test "the run that finishes an undo makes its folders, and skips a file that's gone since"
    with scenarios {
  after_move(two_pictures, () => {
    cut_undo_short("a/p.html")
    io.remove_tree("site/c")
    remove_file("site/a/x.png")
    expect run_command("undo site").stdout == finished_undo + """
      Moves:
        a/y.png -> c/e/y.png

      Gone:
        a/x.png

      Put back 1 file, and corrected references in 1.

      """
  })
}

test "a file that an undo has to give up is tried again by the next" with scenarios {
  after_move(two_pictures, () => {
    cut_undo_short("a/p.html")
    remove_file("site/a/x.png")
    write_file("site/a/x.png", "edited")
    expect run_command("undo site") == CommandResult {
      exit_code: 1,
      stdout: "Not finished, so compare these by hand:\n  a/x.png -> c/d/x.png\n\n",
      stderr: "nearby: files have changed since an earlier undo was cut short\n",
    }

    expect_cant_go_back(["a/x.png: something is at c/d/x.png"])
    remove_file("site/c/d/x.png")
    expect run_command("undo site").stdout.starts_with("Moves:\n  a/x.png -> c/d/x.png\n\nPut back")
    expect all_files() == as_map(two_pictures + [("c/d/x.png", "edited")])
  })
}

test "an undo that was cut short gives up a file that a script has come to name" with scenarios {
  after_move(two_pictures, () => {
    cut_undo_short("a/p.html")
    write_file("site/new.js", "show('a/x.png')")
    expect run_command("undo site").stdout
      == "Not finished, so compare these by hand:\n  a/x.png -> c/d/x.png\n\n"
    expect read_file("site/a/x.png") == "x" and read_file("site/a/y.png") is none
  })
}

test "a hold that an undo itself brings about doesn't stop the run that finishes it"
    with scenarios {
  set_time_limit(120s)
  files = [
    ("a/p.html", "<link href=../c/s.css><link href=../d/s.css><script src=../d/z.js></script>"),
    ("c/s.css", "url(x.png)"),
    ("c/x.png", ""),
    ("d/s.css", ""),
    ("d/z.js", ""),
  ]

  after_move(files, () => {
    // The corrected line pulls in the name s.css, and the link leads to a folder that files go to.
    has_link = each(false, true)
    if has_link {
      file_details.make_symlink_below(io.Folder.open_to_edit("site"), "way", "c")
    } else {
      write_file("site/a/new.txt", `include "s-2.css"`)
    }

    if not kill_at_each_operation("undo site") { return }
    expect run_command("undo site").stdout.starts_with(finished_undo)
    if not has_link {
      expect read_file("site/a/new.txt") == `include "../d/s.css"`
      remove_file("site/a/new.txt")
    }

    expect all_files() == as_map(files)
  })
}

test "a base that comes back under a pulled-in name doesn't stop the run that finishes an undo"
    with scenarios {
  files = [("a/p.html", "<a href=../c/h.txt><a href=../d/h.txt>"), ("c/h.txt", ""), ("d/h.txt", "")]
  after_move(files, () => {
    write_file("site/a/h-2.txt", "<base href=/>")
    write_file("site/a/new.txt", `include "h.txt"`)
    cut_undo_short("a/p.html")
    expect run_command("undo site").stdout.starts_with(finished_undo)
  })
}
