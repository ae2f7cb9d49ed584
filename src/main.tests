// These tests run the real main on a simulated machine.
import server/scenarios {
  CommandResult, check_concurrent, main_host, read_file, run_command, write_file,
}

// Runs a test's commands on a machine that has these files in the folder "site".
fn with_site(files: [(Str, Str)], scene: fn()) {
  scenarios.run(main, autostart: false, () => {
    for (path, text) in files { write_file("site/{path}", text) }
    scene()
  })
}

const lima: [(Str, Str)] = [
  ("food/index.html", `<link href="../common/base.css"><img src="../common/logo.png?v=2">`),
  ("food/logo.png", "\0the restaurant's logo"),
  ("tours/index.html", `<link href="/common/tours.css"><script src="../common/map.js"></script>`),
  ("common/base.css", "p"),
  ("common/logo.png", "\0the team's logo"),
  ("common/map.js", `import "./pins.js"`),
  ("common/old.css", "url(logo.png)"),
  ("common/pins.js", `import "./map.js"`),
  ("common/tours.css", `@import "base.css";`),
]

const lima_report = """
  Moves:
    common/base.css -> base.css
    common/logo.png -> food/logo-2.png (its name is taken there)
    common/map.js -> tours/map.js
    common/pins.js -> tours/pins.js
    common/tours.css -> tours/tours.css

  Groups that include each other:
    tours/map.js, tours/pins.js

  Shared:
    base.css can go no deeper, as its users include
      tours/index.html, through tours/tours.css
      food/index.html

  Unused:
    common/old.css
    food/logo.png


  """

test "the plan says what would move, and why the rest is shared" with scenarios {
  with_site(lima, () => {
    expect run_command("plan site")
      == CommandResult { stdout: lima_report + "5 files would move.\n" }
    for (path, text) in lima { expect read_file("site/{path}") == text }
  })
}

const lima_after: [(Str, Str)] = [
  ("base.css", "p"),
  ("common/old.css", "url(../food/logo-2.png)"),
  ("food/index.html", `<link href="../base.css"><img src="logo-2.png?v=2">`),
  ("food/logo-2.png", "\0the team's logo"),
  ("food/logo.png", "\0the restaurant's logo"),
  ("tours/index.html", `<link href="/tours/tours.css"><script src="map.js"></script>`),
  ("tours/map.js", `import "./pins.js"`),
  ("tours/pins.js", `import "./map.js"`),
  ("tours/tours.css", `@import "../base.css";`),
]

// Returns every file in the site, hidden or not, with its text.
fn site_files() -> Map<Text, Text> {
  var found = Map<Text, Text>()
  for path in main_host().edit_disk(disk => disk.files.keys()) {
    if path.strip_prefix("site/") is some(name) { found[name] = read_file(path) else "(not UTF-8)" }
  }

  found
}

fn as_map(pairs: [(Str, Str)]) -> Map<Text, Text> {
  Map.of(pairs, ((path, text)) => (copy path, copy text))
}

test "files move with their references corrected, and a second run moves nothing" with scenarios {
  with_site(lima, () => {
    (has_links, is_mounted) = each((true, false), (false, false), (true, true))
    main_host().edit_disk(disk => {
      disk.supports_links = has_links
      if is_mounted { disk.mount("site/common") }
    })

    expect run_command("move site")
      == CommandResult { stdout: lima_report + "Moved 5 files, and corrected references in 4.\n" }
    expect site_files() == as_map(lima_after)
    expect run_command("move site").stdout
      .ends_with("Moved 0 files, and corrected references in 0.\n")
    expect site_files() == as_map(lima_after)
  })
}

test "two runs at once act as if one ran after the other" with scenarios {
  with_site(lima, () => check_concurrent("move site", each("move site", "plan site")))
}

test "unused files and broken references are listed" with scenarios {
  files = [
    ("a/index.html", "<link href=\"used.css\"><a href=\"../\">\n<img src=\"gone.png\">"),
    ("a/used.css", "url(used.png)"),
    ("a/used.png", "\0"),
    ("common/old.css", `@import "older.css"`),
    ("common/older.css", `@import "old.css"`),
    (".gitignore", ""),
    (".git/index.html", `<link href="../common/old.css">`),
  ]

  with_site(files, () => {
    expect run_command("plan site").stdout == """
      Unused:
        common/old.css
        common/older.css

      Broken references:
        a/index.html:2: nothing is at a/gone.png

      0 files would move.

      """
  })
}

test "a missing folder and a wrong command are refused" with scenarios {
  with_site([], () => {
    expect run_command("plan nowhere")
      == CommandResult { exit_code: 1, stderr: "nearby: \"nowhere\": no such file or folder\n" }
    expect run_command("tidy site").exit_code == 2
  })
}

test "a path that can't be corrected holds both its ends, and their groups" with scenarios {
  files = [
    ("a/index.html", `<script src="../c/menu.js"></script><img src="../c/logo.png">`),
    ("c/logo.png", "\0"),
    ("c/menu.js", "import './items.js'\nimg.src = '../c/logo.png'"),
    ("c/items.js", "import './menu.js'; import '../d/free.js'"),
    ("d/free.js", "// d/free.js"),
  ]

  with_site(files, () => {
    expect run_command("plan site").stdout == """
      Moves:
        d/free.js -> c/free.js

      Groups that include each other:
        c/items.js, c/menu.js

      Held in place:
        c/items.js: its group is held
        c/logo.png: c/menu.js:2 may mean it, in a way that can't be corrected
        c/menu.js: line 2 has a path that can't be corrected

      1 file would move.

      """
  })
}

test "--page fixes more files, and has to match one" with scenarios {
  files = [("a/main.txt", `include "../c/part.txt"`), ("c/part.txt", "")]
  with_site(files, () => {
    expect run_command("plan site --page '{each("main.*", "a/")}'").stdout
      == "Moves:\n  c/part.txt -> a/part.txt\n\n1 file would move.\n"
    expect run_command("plan site --page a --page c").stdout == "0 files would move.\n"
    expect run_command("plan site --page a --page b")
      == CommandResult { exit_code: 1, stderr: "nearby: no file matches --page b\n" }
  })
}
