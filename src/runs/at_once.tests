// Runs at the same time as each other, or as an editor.
import file_details
import io
import sim
import tasks
import server/scenarios { check_concurrent, read_file, run_command, write_file }
import ../main { after_move, with_site }
import ../support/disk { reached_from, site_files }
import ../support/fixtures { lima }
import ../support/stops { at_each_operation }

const blog: [(Str, Str)] = [
  ("about.html", ""),
  ("blog/c/x.png", "x"),
  ("blog/t/a.html", `A <img src="../c/x.png">`),
  ("blog/t/b.html", `B <img src="../c/x.png">`),
]

// A move on site/a/b only moves x.png, and one on site moves y.png too.
const nested: [(Str, Str)] = [
  ("a/b/c/x.png", "x"),
  ("a/b/t/p.html", "<img src=../c/x.png><img src=../../y.png>"),
  ("a/y.png", "y"),
]

test "two runs at once act as if one ran after the other" with scenarios {
  with_site(lima, () => check_concurrent("move site", each("move site", "plan site")))
}

test "an undo and another run at once act as if one ran after the other" with scenarios {
  after_move(lima, () => check_concurrent("undo site", each("undo site", "move site", "plan site")))
}

test "moves on a site and on a folder inside it act as if one ran after the other" with scenarios {
  set_time_limit(120s)
  with_site(blog, () => check_concurrent("move site", "move site/blog"))
}

test "any two runs act as if one ran after the other, if one's folder is inside the other's"
    with scenarios {
  set_time_limit(120s)
  (outer, inner) = (each("move", "undo"), each("move", "undo"))
  with_site(nested, () => {
    if inner == "undo" { expect run_command("move site/a/b").exit_code == 0 }
    if outer == "undo" { expect run_command("move site").exit_code == 0 }
    commands = ["{outer} site", "{inner} site/a/b"]
    first = each(0, 1)
    check_concurrent(commands[first], commands[1 - first])
  })
}

test "however three runs overlap and name their folders, each file keeps its text" with scenarios {
  set_time_limit(120s)
  with_site(blog, () => {
    file_details.make_symlink("site/blog", "way")
    commands = ["move site", "move {each("site/blog", "way", "site/blog/t/..")}", "undo site"]
    _ = simulate(only: [], () => tasks.map(commands, command => run_command(command)))
    expect site_files().size == blog.size
    for (path, letter) in [("blog/t/a.html", "A"), ("blog/t/b.html", "B")] {
      expect read_file("site/{path}")?.starts_with(letter) == true and reached_from(path) == ["x"]
    }
  })
}

test "a run waits just for those on its own folder, above it and inside it" with scenarios {
  (other, waits) = each(
    ("site", true),
    ("site/blog", true),
    ("site/blog/t", true),
    ("site/blog2", false),
    ("elsewhere", false),
  )

  with_site(blog, () => {
    io.Folder.open_to_edit(".").make_folders(other)
    (_, has_waited) = sim.pause_at_file_operation(
      60,
      1m,
      () => run_command("move site/blog"),
      _ => {
        start = Clock.monotonic()
        expect run_command("move {other}").exit_code == 0
        Clock.monotonic() - start > 30s
      },
    )

    expect has_waited == waits
  })
}

test "an edit that's made at any moment of a run isn't lost" with scenarios {
  set_time_limit(120s)
  with_site([("a/p.html", "<link href=../c/s.css>"), ("c/s.css", "url(../a/p.html)")], () => {
    path = each("site/a/p.html", "site/c/s.css")
    (_, edited) =
      at_each_operation("move site", _ => { write_file(path, "{read_file(path) else ""} edited") })

    _ = run_command("move site")
    expect site_files().any((_, text) => text.ends_with(" edited")) == (edited is not none)
  })
}

test "an edit that's made at any moment of an undo isn't lost" with scenarios {
  set_time_limit(120s)
  after_move([("a/p.html", "<link href=../c/s.css>"), ("c/s.css", "url(../a/p.html)")], () => {
    path = each("site/a/p.html", "site/a/s.css", "site/c/s.css")
    (_, edited) =
      at_each_operation("undo site", _ => { write_file(path, "{read_file(path) else ""} edited") })

    _ = run_command("undo site")
    expect site_files().any((_, text) => text.ends_with(" edited")) == (edited is not none)
  })
}
