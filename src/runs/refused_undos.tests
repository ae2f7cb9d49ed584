// What keeps a file from going back, and what doesn't.
import file_details
import io
import server/scenarios { read_file, remove_file, run_command, write_file }
import ../main { after_move, with_site }
import ../record
import ../support/disk { all_files, as_map }
import ../support/fixtures { lima, two_pictures }
import ../support/undo_checks { expect_cant_go_back }

// The move makes both paths fit: one by a number, and the other by a folder.
const made_to_fit: [(Str, Str)] = [
  (
    "a/p.html",
    "<img src=../c/x.png><script src=../c/s.js></script>\n<script>f('../c/x-' + n)</script>\n",
  ),
  ("a/x.png/keep.html", ""),
  ("c/s.js", `go("../a/" + page)`),
  ("c/x.png", "x"),
]

// The script is numbered, so no path that holds its old name holds it now.
const menu: [(Str, Str)] = [
  ("a/menu.js", ""),
  ("a/p.html", "<script src=../c/menu.js></script>"),
  ("c/menu.js", "old"),
]

test "a file or a link where an old folder was is in the way, and is listed before a hold"
    with scenarios {
  after_move(two_pictures, () => {
    io.remove_tree("site/c")
    write_file("site/new.js", "show('a/x.png')")
    if each(false, true) {
      write_file("site/c", "")
    } else {
      file_details.make_symlink_below(io.Folder.open_to_edit("site"), "c", "elsewhere")
    }

    expect_cant_go_back(["a/x.png: something is at c", "a/y.png: something is at c"])
  })
}

test "a file that's come to be held can't go back, and nor can its group" with scenarios {
  after_move(lima, () => {
    write_file("site/tours/pins.js", "import './map.js'\nimport(name)")
    file_details.make_symlink_below(io.Folder.open_to_edit("site"), "main.css", "base.css")
    expect_cant_go_back([
      "base.css: the link main.css may lead to it",
      "tours/map.js: its group is held",
      "tours/pins.js: line 2 has a path that can't be corrected",
    ])
  })
}

test "a path that breaks off stops nothing if the move made it fit" with scenarios {
  after_move(made_to_fit, () => {
    expect run_command("plan site").stdout.starts_with("Held in place:\n  a/s.js: line 1")
    heading = each("", "<h1>Lima</h1>\n")
    write_file("site/a/p.html", "{heading}{read_file("site/a/p.html") else ""}")
    expect run_command("undo site").exit_code == 0
    expect all_files() == as_map(made_to_fit + [("a/p.html", heading + made_to_fit[0].1)])
  })
}

test "a hold that the move brought about doesn't hide one that's come since" with scenarios {
  (path, line, namer) = each(
    ("a/p.html", "<script>f('x-2.png')</script>", "a/p.html:3"),
    ("a/p.html", "<script>g('../c/x-' + m)</script>", "a/p.html:3"),
    ("z.html", "<script>f('../c/x-' + n)</script>", "z.html:1"),
  )

  after_move(made_to_fit, () => {
    write_file("site/{path}", "{read_file("site/{path}") else ""}{line}")
    expect_cant_go_back(["a/x-2.png: {namer} may mean it, in a way that can't be corrected"])
  })
}

test "a moved file is held if its path that breaks off has come to fit a new helper"
    with scenarios {
  after_move([("a/p.html", "<script src=../c/s.js></script>"), made_to_fit[2]], () => {
    write_file("site/a/new.png", "")
    expect_cant_go_back(["a/s.js: line 1 has a path that can't be corrected"])
  })
}

test "a move with --page is taken back without it" with scenarios {
  // Without the pattern, x.js would be held for naming main.c. With it, y.txt becomes a page.
  files = [
    ("a/main.c", "include \"../c/x.js\"\ninclude \"../c/y.txt\""),
    ("c/x.js", "open('main.c')"),
    ("c/y.txt", ""),
  ]

  with_site(files, () => {
    expect run_command("move site --page a/").stdout
      .ends_with("Moved 2 files, and corrected references in 1.\n")
    if each(false, true) {
      write_file("site/new.html", "<script>open('y.txt')</script>")
      expect_cant_go_back(["a/y.txt: new.html:1 may mean it, in a way that can't be corrected"])
      remove_file("site/new.html")
    }

    expect run_command("undo site").exit_code == 0
    expect all_files() == as_map(files)
  })
}

test "a number that gives a file a pulled-in name stops nothing" with scenarios {
  files = [
    ("a/p.html", "<link href=../c/s.css>\ninclude \"../gone/s-2.css\""),
    ("a/s.css", ""),
    ("c/s.css", ""),
    ("d/s-2.css", "url(x.png)"),
    ("e/s-2.css", ""),
  ]

  after_move(files, () => {
    expect run_command("plan site").stdout.contains("a/s-2.css: moving it could change")
    expect run_command("undo site").exit_code == 0
    expect all_files() == as_map(files)
  })
}

test "a file can't go back if an import that works could find it first" with scenarios {
  (path, rival) =
    each(("./c/menu", "c/menu/index.js"), ("./c/menu", "c/menu.json"), ("./c/menu.js", "c/menu.ts"))
  after_move(menu, () => {
    write_file("site/{rival}", "new")
    write_file("site/new.html", "{each("", "<base href=/>")}<script>import '{path}'</script>")
    expect_cant_go_back(["a/menu-2.js: new.html:1 may mean it, in a way that can't be corrected"])
  })
}

test "a broken import of an old path doesn't stop the file going back" with scenarios {
  after_move(menu, () => {
    page = "{each("", "<base href=/>")}<script>import '{each("./c/menu", "./c/menu.js")}'</script>"
    write_file("site/new.html", page)
    expect run_command("undo site").exit_code == 0
    expect all_files() == as_map(menu + [("new.html", page)])
  })
}

test "a name after code or in a srcset stops an undo, unless the move took no notice of those"
    with scenarios {
  page =
    ("b/p.php", each(`<img src="<?= $c ?>x.png">`, `<img <?= $lazy ?> srcset="s 1x, x.png 2x">`))
  files = [("a/p.html", "<img src=../c/x.png>"), ("c/x.png", "x")]
  after_move(files, () => {
    write_file("site/{page.0}", page.1)
    expect_cant_go_back(["a/x.png: b/p.php:1 may mean it, in a way that can't be corrected"])

    // An older version would have made the same move with that page there.
    body = `{"entries":[{"number":1,"moves":[{"from":"c/x.png","to":"a/x.png"}]}]}`
    write_file("site/.nearby-undo", "{record.digest(body)} {body}")
    expect run_command("undo site").exit_code == 0
    expect all_files() == as_map(files + [page])
  })
}
