// These tests run the real main on a simulated machine. Those in runs/ do too, with a file for each
// subject, and the helpers that tests share are in support/. The two below are here because only
// this file can see main.
import server/scenarios { CommandResult, run_command, write_file }
import ./support/disk { all_files, as_map }

// Runs a test's commands on a machine that has these files in the folder "site".
pub fn with_site(files: [(Str, Str)], scene: fn()) {
  scenarios.run(main, autostart: false, () => {
    for (path, text) in files { write_file("site/{path}", text) }
    scene()
  })
}

// Runs a test's commands on a site that has just been moved.
pub fn after_move(files: [(Str, Str)], scene: fn()) {
  with_site(files, () => {
    expect run_command("move site").exit_code == 0
    scene()
  })
}

test "a missing folder and a wrong command are refused" with scenarios {
  with_site([], () => {
    expect run_command("plan nowhere")
      == CommandResult { exit_code: 1, stderr: "nearby: \"nowhere\": no such file or folder\n" }
    expect run_command("tidy site").exit_code == 2
  })
}

test "--page fixes more files, and has to match one" with scenarios {
  files = [("a/main.txt", `include "../c/part.txt"`), ("c/part.txt", "")]
  with_site(files, () => {
    expect run_command("plan site --page '{each("main.*", "a/")}'").stdout
      == "Moves:\n  c/part.txt -> a/part.txt\n\nEmptied folders:\n  c\n\n1 file would move.\n"
    expect run_command("plan site --page a --page c").stdout == "0 files would move.\n"
    expect run_command("plan site --page a --page b")
      == CommandResult { exit_code: 1, stderr: "nearby: no file matches --page b\n" }
  })
}

test "nothing moves if --page matches nothing" with scenarios {
  files = [("tours/index.html", `<img src="../common/logo.png">`), ("common/logo.png", "logo")]

  with_site(files, () => {
    expect run_command("move site --page vendor")
      == CommandResult { exit_code: 1, stderr: "nearby: no file matches --page vendor\n" }
    expect all_files() == as_map(files)
  })
}
