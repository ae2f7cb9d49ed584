// The folders that a move empties, and that an undo makes again.
import file_details
import io
import server/scenarios {
  CommandResult, power_loss, read_file, remove_file, run_command, write_file,
}
import ../main { after_move, with_site }
import ../support/disk { all_files, all_folders, as_map, reached_from }
import ../support/fixtures { plaza, two_pictures }
import ../support/model
import ../support/stops { at_each_operation, kill_at_each_operation }

const plaza_report = """
  Moves:
    common/css/tours.css -> tours/tours.css
    common/img/2026/plaza.jpg -> tours/plaza.jpg

  Emptied folders:
    common
    common/css
    common/img
    common/img/2026


  """

test "a move removes the folders that it empties, and the plan only lists them" with scenarios {
  with_site(plaza, () => {
    before = all_folders()
    expect run_command("plan site")
      == CommandResult { stdout: plaza_report + "2 files would move.\n" }
    expect all_folders() == before
    expect run_command("move site")
      == CommandResult { stdout: plaza_report + "Moved 2 files, and corrected references in 2.\n" }
    expect all_folders() == ["tours"]
    expect run_command("plan site/common")
      == CommandResult { exit_code: 1, stderr: "nearby: \"site/common\": no such file or folder\n" }
    expect run_command("move site").stdout == "Moved 0 files, and corrected references in 0.\n"
  })
}

test "a folder stays for an unused or a hidden file" with scenarios {
  files = [
    (
      "food/index.html",
      """
        <link href="../common/css/base.css">
        <img src="../common/img/ceviche.jpg">
        <script src="../common/js/carta.js"></script>
        <img src="../tours/fotos/sopa.jpg">
        """,
    ),
    ("tours/index.html", `<link href="../common/css/base.css">`),
    ("common/css/base.css", `p { color: red }`),
    ("common/img/ceviche.jpg", "ceviche"),
    ("common/img/viejo.jpg", "viejo"),
    ("common/js/carta.js", "abrir()"),
    ("common/js/.gitkeep", "\n"),
    ("tours/fotos/sopa.jpg", "sopa"),
  ]

  with_site(files, () => {
    expect run_command("move site").stdout == """
      Moves:
        common/css/base.css -> base.css
        common/img/ceviche.jpg -> food/ceviche.jpg
        common/js/carta.js -> food/carta.js
        tours/fotos/sopa.jpg -> food/sopa.jpg

      Emptied folders:
        common/css
        tours/fotos

      Shared:
        base.css can go no deeper, as its users include
          food/index.html
          tours/index.html

      Unused:
        common/img/viejo.jpg

      Moved 4 files, and corrected references in 2.

      """
    expect all_folders() == ["common", "common/img", "common/js", "food", "tours"]
  })
}

test "a folder stays for a file that --page fixes" with scenarios {
  files = [
    ("tours/index.html", `<img src="../a/x.png"><img src="../b/y.png"><img src="../b/z.png">`),
    ("a/x.png", "x"),
    ("b/y.png", "y"),
    ("b/z.png", "z"),
  ]

  with_site(files, () => {
    expect run_command("plan site --page y.png").stdout == """
      Moves:
        a/x.png -> tours/x.png
        b/z.png -> tours/z.png

      Emptied folders:
        a

      2 files would move.

      """
  })
}

test "a folder that was already empty stays, and so do those above it" with scenarios {
  with_site(plaza, () => {
    name = each("2027", ".git")
    io.make_folders("site/common/img/{name}")
    for command in ["plan site", "move site"] {
      expect model.listed(run_command(command).stdout, "Emptied folders")
        == ["common/css", "common/img/2026"]
    }

    expect all_folders() == ["common", "common/img", "common/img/{name}", "tours"]
  })
}

test "emptied folders are sorted by their whole paths, and hidden ones are listed" with scenarios {
  page = "<img src=/c/d/x><img src=/c-d/y><img src=/.c/z>"
  with_site([("a/p.html", page), ("c/d/x", ""), ("c-d/y", ""), (".c/z", "")], () => {
    expect model.listed(run_command(each("plan site", "move site")).stdout, "Emptied folders")
      == [".c", "c", "c-d", "c/d"]
  })
}

test "an emptied folder stays if a reference or a quoted path needs it" with scenarios {
  files = [
    (
      "tours/index.php",
      """
        <a href="../fotos/2026/">Todas</a>
        <?php $a = scandir("../uploads");
        $b = glob(__DIR__ . '/../mapas/*.png');
        file_put_contents("../datos/n.txt", $n); ?>
        """,
    ),
    (
      "food/index.html",
      """
        <link type="text/css" href="../css/carta.css">
        <link href="https://cdn.example/css/base.css">
        <img src="../datos/a.png">
        <img src="../fotos/2026/b.png">
        <img src="../mapa/c.png">
        <img src="../mapas/d.png">
        <img src="../uploads/e.png">
        """,
    ),
    ("css/carta.css", "p \{ color: red }"),
    ("datos/a.png", "a"),
    ("fotos/2026/b.png", "b"),
    ("mapa/c.png", "c"),
    ("mapas/d.png", "d"),
    ("uploads/e.png", "e"),
  ]

  with_site(files, () => {
    expect run_command("move site").stdout == """
      Moves:
        css/carta.css -> food/carta.css
        datos/a.png -> food/a.png
        fotos/2026/b.png -> food/b.png
        mapa/c.png -> food/c.png
        mapas/d.png -> food/d.png
        uploads/e.png -> food/e.png

      Emptied folders:
        css
        mapa

      Moved 6 files, and corrected references in 1.

      """
    expect all_folders() == ["datos", "food", "fotos", "fotos/2026", "mapas", "tours", "uploads"]
    expect run_command("move site").stdout == "Moved 0 files, and corrected references in 0.\n"
  })
}

test "a second run moves nothing, though an emptied folder's going could change a hold"
    with scenarios {
  // The folder has the place that c/menu wants, and a number would unmake the part d/menu.
  in_the_way = [
    ("a/p.html", "include \"../c/menu\"\n<img src=menu/x.png>"),
    ("a/menu/x.png", ""),
    ("c/menu", ""),
    ("d/menu", `include "../../outside"`),
  ]

  // Once it's broken, the link may be code that names the unused style, or may break off.
  (page, picture, style) = each(
    (`<a href="../c/$x/"><img src="../c/$x/x.png">`, "c/$x/x.png", "c/old.css"),
    (`<a href="../o'c/"><img src="../o'c/x.png">`, "o'c/x.png", "e/o'c"),
    (`<a href="../c/" + n><img src="../c/x.png">`, "c/x.png", "e/c/old.css"),
  )

  linked = [
    ("a/p.php", page),
    (picture, ""),
    (style, if style == "e/c/old.css" { "url(/d/y.png)" } else { `include "../d/y.png"` }),
    ("d/y.png", ""),
  ]

  after_move(if each(true, false) { linked[..] } else { in_the_way[..] }, () => {
    expect run_command("plan site").stdout.ends_with("\n0 files would move.\n")
  })
}

test "a folder that the system won't let go of stays, and that's no failure" with scenarios {
  with_site(plaza, () => {
    file_details.set_metadata(io.Folder.open_to_edit("site"), "common/img", mode: 0o555)
    outcome = run_command("move site")
    expect outcome.exit_code == 0 and outcome.stderr == ""
    expect model.listed(outcome.stdout, "Emptied folders") == ["common/css"]
    expect all_folders() == ["common", "common/img", "common/img/2026", "tours"]
  })
}

test "a folder that gains a file at any moment of a run stays, and isn't listed" with scenarios {
  set_time_limit(120s)
  with_site(plaza, () => {
    (outcome, added) = at_each_operation("move site", _ => {
      is_there = io.exists("site/common/img")
      if is_there { write_file("site/common/img/new.png", "new") }
      is_there
    })

    if added != true { return }
    expect outcome.exit_code == 0 and read_file("site/common/img/new.png") == "new"
    expect model.listed(outcome.stdout, "Emptied folders") == ["common/css", "common/img/2026"]
    expect all_folders() == ["common", "common/img", "tours"]
  })
}

test "a file that takes a folder's place during a run isn't removed" with scenarios {
  set_time_limit(120s)
  with_site(plaza, () => {
    (_, is_replaced) = at_each_operation("move site", _ => {
      was_empty = io.remove_folder_if_empty("site/common/css")
      if was_empty { write_file("site/common/css", "new") }
      was_empty
    })

    if is_replaced == true { expect read_file("site/common/css") == "new" }
  })
}

test "wherever a move was killed, the next removes just the folders that it emptied"
    with scenarios {
  set_time_limit(120s)
  with_site(plaza, () => {
    io.make_folders("site/old/empty")
    _ = kill_at_each_operation("move site")
    expect run_command("move site").exit_code == 0
    power_loss()
    expect all_folders() == ["old", "old/empty", "tours"]
  })
}

test "whatever fails, a move lists just the folders that are gone for good" with scenarios {
  set_time_limit(120s)
  with_site(plaza, () => {
    before = all_folders()
    var outcome = CommandResult {}
    simulate(() => { outcome = run_command("move site") })
    if outcome.exit_code != 0 { return }
    power_loss()
    listed = model.listed(outcome.stdout, "Emptied folders")
    expect all_folders() == before.filter(folder => not listed.has(folder))
  })
}

test "a move that an older version left unfinished removes its folders, unless it's given up"
    with scenarios {
  with_site(two_pictures, () => {
    write_file(
      "site/.nearby-moves",
      `{"moves":[{"from":"c/d/x.png","to":"a/x.png"},{"from":"c/e/y.png","to":"a/y.png"}]}`,
    )
    write_file("site/a/y.png", "edited")
    expect run_command("move site").exit_code == 1
    expect all_folders() == ["a", "c", "c/e"]
  })
}

test "an undo makes the emptied folders again, and removes none" with scenarios {
  after_move(plaza, () => {
    remove_file("site/tours/index.html")
    expect run_command("undo site").stdout == """
      Moves:
        tours/plaza.jpg -> common/img/2026/plaza.jpg
        tours/tours.css -> common/css/tours.css

      Put back 2 files, and corrected references in 1.

      """
    expect all_folders() == ["common", "common/css", "common/img", "common/img/2026", "tours"]
  })
}

test "a missing folder is made again, in a site that's been renamed" with scenarios {
  after_move(two_pictures, () => {
    io.remove_tree("site/c")
    io.rename("site", "renamed")
    expect run_command("undo renamed").exit_code == 0
    power_loss()
    expect all_files("renamed") == as_map(two_pictures)
  })
}

test "whatever fails in an undo, the folders that it makes again last" with scenarios {
  set_time_limit(120s)
  after_move(plaza, () => {
    var exit_code = 0
    simulate(() => { exit_code = run_command("undo site").exit_code })
    expect reached_from("tours/index.html") == ["plaza\n"]
    if exit_code != 0 { _ = run_command("undo site") }
    power_loss()
    expect all_files() == as_map(plaza)
  })
}
