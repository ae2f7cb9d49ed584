// What an undo puts back, and how it spells the paths.
import io
import random
import server/scenarios {
  CommandResult, main_host, read_file, remove_file, run_command, write_file,
}
import ../main { after_move, with_site }
import ../places { Place }
import ../support/disk { all_files, as_map, lay_out, site_files, work_on }
import ../support/fixtures { lima, lima_undone, odd_spellings, tours, two_pictures }
import ../support/model
import ../support/undo_checks { expect_cant_go_back, nothing_to_undo }

test "an undo gives back the site, and then there's nothing to undo" with scenarios {
  with_site(lima, () => {
    (is_like_fat, is_mounted) = each((false, false), (true, false), (false, true))
    main_host().edit_disk(disk => {
      (disk.supports_links, disk.supports_swaps) = (not is_like_fat, not is_like_fat)
      if is_mounted { disk.mount("site/common") }
    })

    expect run_command("undo site") == nothing_to_undo
    expect run_command("move site").exit_code == 0
    expect run_command("undo site --page a").exit_code == 2
    expect run_command("undo site") == CommandResult { stdout: lima_undone }
    expect all_files() == as_map(lima)
    expect run_command("undo site") == nothing_to_undo
  })
}

test "each undo goes one move further, until a file can't go back" with scenarios {
  files = [
    (
      "tours/lima/index.html",
      "<link href=\"../../common/base.css\">\n<img src=\"../../common/plaza.jpg\">\n",
    ),
    ("common/base.css", "p \{ color: red }\n"),
    ("common/plaza.jpg", "plaza\n"),
  ]

  with_site(files, () => {
    expect run_command("move site").stdout == """
      Moves:
        common/base.css -> tours/lima/base.css
        common/plaza.jpg -> tours/lima/plaza.jpg

      Emptied folders:
        common

      Moved 2 files, and corrected references in 1.

      """

    cusco = "<link href=\"../lima/base.css\">\n"
    write_file("site/tours/cusco/index.html", cusco)
    expect run_command("move site").stdout
      .ends_with("Moved 1 file, and corrected references in 2.\n")
    expect run_command("undo site").stdout == """
      Moves:
        tours/base.css -> tours/lima/base.css

      Put back 1 file, and corrected references in 2.

      """

    write_file("site/common/plaza.jpg", "otra\n")
    write_file("site/tours/cusco/index.html", cusco + `<script>tema("../lima/base.css")</script>`)
    expect_cant_go_back([
      "tours/lima/base.css: tours/cusco/index.html:2 may mean it, in a way that can't be corrected",
      "tours/lima/plaza.jpg: something is at common/plaza.jpg",
    ])

    remove_file("site/common/plaza.jpg")
    remove_file("site/tours/cusco/index.html")
    expect run_command("undo site").exit_code == 0
    expect all_files() == as_map(files)
  })
}

test "a file that's no longer at its new path is skipped" with scenarios {
  after_move(two_pictures, () => {
    remove_file("site/a/x.png")
    if each(false, true) { io.make_folders("site/a/x.png") }
    write_file("site/c/d/x.png", "other")
    expect run_command("undo site").stdout == """
      Moves:
        a/y.png -> c/e/y.png

      Gone:
        a/x.png

      Put back 1 file, and corrected references in 1.

      """
    expect read_file("site/a/p.html") == "<img src=x.png><img src=../c/e/y.png>"
  })
}

test "a move whose files are all gone is still taken back" with scenarios {
  after_move(two_pictures, () => {
    io.remove_tree("site/a")
    expect run_command("undo site").stdout
      == "Gone:\n  a/x.png\n  a/y.png\n\nPut back 0 files, and corrected references in 0.\n"
    expect all_files().is_empty()
  })
}

test "an undo keeps edits, corrects new files and gives back old spellings" with scenarios {
  with_site(tours, () => {
    expect run_command("move site").stdout == """
      Moves:
        common/logo.png -> tours/logo-2.png (its name is taken there)
        common/mapa.png -> tours/mapa.png
        common/tours.css -> tours/tours.css

      Unused:
        common/viejo.png

      Moved 3 files, and corrected references in 1.

      """
    expect run_command("move site").stdout
      == "Unused:\n  common/viejo.png\n\nMoved 0 files, and corrected references in 0.\n"

    style = "p \{ background: url(mapa.png) }\nh1 \{ color: red }\n"
    write_file("site/tours/tours.css", style)
    write_file(
      "site/food/index.html",
      `<img src="../tours/mapa.png"><img src="../common/logo.png">`,
    )
    expect run_command("undo site").stdout == """
      Moves:
        tours/logo-2.png -> common/logo.png
        tours/mapa.png -> common/mapa.png
        tours/tours.css -> common/tours.css

      Put back 3 files, and corrected references in 2.

      """
    expect all_files() == as_map(
      tours + [
        ("common/tours.css", style),
        ("food/index.html", `<img src="../common/mapa.png"><img src="../common/logo.png">`),
      ]
    )

    expect run_command("undo site") == nothing_to_undo
  })
}

test "an old spelling isn't used in an edited file, or if it would lead elsewhere" with scenarios {
  after_move(odd_spellings, () => {
    is_edited = each(true, false)
    if is_edited {
      write_file("site/a/p.html", "{read_file("site/a/p.html") else ""}!")
    } else {
      remove_file("site/a/x.png")
    }

    expect run_command("undo site").exit_code == 0
    expect read_file("site/a/p.html")
      == if is_edited {
        "<img src=../c/x.png?secret><img src=../c/y.png> secret!"
      } else {
        "<img src=./x.png?secret><img src=../c//y.png> secret"
      }
  })
}

test "an old spelling comes back in the encoding that it had" with scenarios {
  page = concat(["<img src=../c/a", [0xf1], "o.png>"])
  with_site([("c/año.png", "")], () => {
    write_file("site/a/p.html", page)
    expect run_command("move site").stdout.starts_with("Moves:")
    expect run_command("undo site").exit_code == 0
    expect io.read("site/a/p.html") == page
  })
}

test "after work on a tangled site, an undo refuses just what it should, or keeps every reference"
    with scenarios {
  set_time_limit(120s)
  seed = u64(each(0..2000))
  original = model.varied_site(seed)
  with_site([], () => {
    expect run_command(lay_out(original)).exit_code == 0
    left = original.moved(site_files())
    if left.old_paths.is_empty() { return }

    site = work_on(left, seed)
    (before, stuck) = (site_files(), site.stuck_since(left))
    outcome = run_command("undo site")
    if stuck.is_empty() {
      expect outcome.exit_code == 0
      site.expect_taken_back(before, all_files())
    } else {
      listed = outcome.stdout.lines()
        .filter_map(line => copy (try line.strip_prefix("  ")).cut_text(": ").0)
      expect outcome.exit_code == 1 and listed == stuck and site_files() == before
    }
  })
}

test "moves with work between them are taken back one by one" with scenarios {
  set_time_limit(120s)
  seed = u64(each(0..500))
  site = model.varied_site(seed)
  with_site([], () => {
    command = lay_out(site)
    var states = List<Map<Text, Text>>(), rng = random.new(seed)
    for round in 0..3 {
      before = all_files()
      expect run_command(command).exit_code == 0
      if all_files() != before { states.push(before) }

      // A new page draws some helper towards its own folder.
      helper = (rng.choice(site_files().keys()) else return).percent_encode("/")
      write_file(
        "site/{rng.choice(site.words.folders) else return}new{round}.html",
        "<a href=/{helper}>",
      )
    }

    for state in reverse states {
      for path, _ in site_files() {
        if not state.has(path) and Place.of_path(path).name.starts_with("new") {
          remove_file("site/{path}")
        }
      }

      expect run_command("undo site").exit_code == 0
      expect all_files() == state
    }
  })
}
