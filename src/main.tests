// These tests run the real main on a simulated machine.
import server/scenarios { CommandResult, run_command, write_file }

// Runs a test's commands on a machine that has these files in the folder "site".
fn with_site(files: [(Str, Str)], scene: fn()) {
  scenarios.run(main, autostart: false, () => {
    for (path, text) in files { write_file("site/{path}", text) }
    scene()
  })
}

test "unused files and broken references are listed" with scenarios {
  files = [
    ("a/index.html", "<link href=\"used.css\"><a href=\"../\">\n<img src=\"gone.png\">"),
    ("a/used.css", "url(used.png)"),
    ("a/used.png", "\0"),
    ("common/old.css", `@import "older.css"`),
    ("common/older.css", `@import "old.css"`),
    (".gitignore", ""),
    (".git/index.html", `<link href="../common/old.css">`),
  ]

  with_site(files, () => {
    expect run_command("plan site").stdout == """
      Unused:
        common/old.css
        common/older.css

      Broken references:
        a/index.html:2: nothing is at a/gone.png


      """
  })
}

test "a missing folder and a wrong command are refused" with scenarios {
  with_site([], () => {
    expect run_command("plan nowhere")
      == CommandResult { exit_code: 1, stderr: "nearby: \"nowhere\": no such file or folder\n" }
    expect run_command("tidy site").exit_code == 2
  })
}
