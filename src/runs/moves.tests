// What `plan` lists and `move` does, on sites that are written by hand and on the model's.
import file_details
import io
import server/scenarios { CommandResult, main_host, read_file, run_command }
import ../main { with_site }
import ../support/disk {
  all_files, all_folders, all_permissions, as_map, lay_out, site_files, vary_permissions,
}
import ../support/fixtures { lima, lima_after, lima_report }
import ../support/model
import ../support/undo_checks { expect_undone }

fn expect_rules_kept(site: model.Sketch) {
  with_site([], () => {
    command = lay_out(site)
    permissions = vary_permissions()
    (before, planned) = (all_folders(), run_command("plan" + command.trim_prefix("move")))
    outcome = run_command(command)
    expect outcome.exit_code == 0
    top = io.Folder.open_to_read("site")
    for link in site.links {
      expect file_details.link_target_in(top, link.path) == link.text().bytes
    }

    after = site_files()
    site.expect_rules_kept(after, outcome.stdout)
    emptied = site.emptied(before, after)
    expect model.listed(planned.stdout, "Emptied folders") == emptied
    expect model.listed(outcome.stdout, "Emptied folders") == emptied
    expect all_folders() == before.filter(folder => not emptied.has(folder))
    expect run_command(command).stdout.ends_with("Moved 0 files, and corrected references in 0.\n")
    expect site_files() == after
    expect_undone(site)
    expect all_folders() == before and all_permissions() == permissions
  })
}

test "the plan says what would move, and why the rest is shared" with scenarios {
  with_site(lima, () => {
    expect run_command("plan site")
      == CommandResult { stdout: lima_report + "5 files would move.\n" }
    for (path, text) in lima { expect read_file("site/{path}") == text }
  })
}

test "files move with their references corrected, and a second run moves nothing" with scenarios {
  with_site(lima, () => {
    (is_like_fat, is_mounted) = each((false, false), (true, false), (false, true))
    main_host().edit_disk(disk => {
      (disk.supports_links, disk.supports_swaps) = (not is_like_fat, not is_like_fat)
      if is_mounted { disk.mount("site/common") }
    })

    expect run_command("move site")
      == CommandResult { stdout: lima_report + "Moved 5 files, and corrected references in 4.\n" }
    expect site_files() == as_map(lima_after)
    expect run_command("move site").stdout
      .ends_with("Moved 0 files, and corrected references in 0.\n")
    expect site_files() == as_map(lima_after)
  })
}

test "unused files and broken references are listed" with scenarios {
  files = [
    ("a/index.html", "<link href=\"used.css\"><a href=\"../\">\n<img src=\"gone.png\">"),
    ("a/used.css", "url(used.png)"),
    ("a/used.png", "\0"),
    ("common/old.css", `@import "older.css"`),
    ("common/older.css", `@import "old.css"`),
    (".gitignore", ""),
    (".git/index.html", `<link href="../common/old.css">`),
  ]

  with_site(files, () => {
    expect run_command("plan site").stdout == """
      Unused:
        common/old.css
        common/older.css

      Broken references:
        a/index.html:2: nothing is at a/gone.png

      0 files would move.

      """
  })
}

test "the emptied folders are listed after the moves, and before the groups" with scenarios {
  files = [
    (
      "tours/index.html",
      """
        <link href="../common/tours.css">
        <script src="../common/mapa.js"></script>
        """,
    ),
    ("food/index.html", `<link href="../common/base.css">`),
    ("common/tours.css", `@import "base.css";`),
    ("common/base.css", `p { color: red }`),
    ("common/mapa.js", `import "./pines.js"`),
    ("common/pines.js", `import "./mapa.js"`),
  ]

  with_site(files, () => {
    expect run_command("plan site").stdout == """
      Moves:
        common/base.css -> base.css
        common/mapa.js -> tours/mapa.js
        common/pines.js -> tours/pines.js
        common/tours.css -> tours/tours.css

      Emptied folders:
        common

      Groups that include each other:
        tours/mapa.js, tours/pines.js

      Shared:
        base.css can go no deeper, as its users include
          tours/index.html, through tours/tours.css
          food/index.html

      4 files would move.

      """
  })
}

test "nothing moves if a path can't be written, a file can't be read or the journal is damaged"
    with scenarios {
  (path, text, message) = each(
    (
      `say "hi"/p.html`,
      "<a href=../common/x>",
      `"common/old" would need a path that can't be written in it`,
    ),
    ("secret.css", "", `"site": access is denied`),
    (".nearby-moves", "[", `".nearby-moves" is damaged, so remove it and run again`),
  )

  files = lima + [("common/old", `include "x"`), ("common/x", ""), (path, text)]
  with_site(files, () => {
    main_host().edit_disk(disk => { disk.denied = ["site/secret.css"] })
    expect run_command("move site") == CommandResult { exit_code: 1, stderr: "nearby: {message}\n" }
    main_host().edit_disk(disk => { disk.denied = [] })
    expect site_files() == as_map(files)
  })
}

test "the plan can list a move whose path can't be written" with scenarios {
  files = [
    ("d'oro/index.html", `<a href="../common/lema.txt">Lema</a>`),
    ("common/lema.txt", "Hola"),
    ("common/viejo.txt", "include 'lema.txt'"),
  ]

  with_site(files, () => {
    expect model.listed(run_command("plan site").stdout, "Moves")
      == ["common/lema.txt -> d'oro/lema.txt"]
    expect run_command("move site") == CommandResult {
      exit_code: 1,
      stderr: "nearby: \"common/viejo.txt\" would need a path that can't be written in it\n",
    }

    expect all_files() == as_map(files)
  })
}

test "the rules hold on tangled sites" with scenarios {
  set_time_limit(120s)
  seed = u64(each(0..400))
  var site = model.made_up_site(seed)
  if each(false, true) { site.add_pulls(seed) }
  expect_rules_kept(site)
}

test "the rules hold on sites with every kind of reference" with scenarios {
  set_time_limit(120s)
  expect_rules_kept(model.varied_site(u64(each(0..2000))))
}
