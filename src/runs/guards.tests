// Folders that an .htaccess guards.
import server/scenarios { read_file, run_command, write_file }
import ../main { after_move, with_site }
import ../support/disk { all_files, as_map, site_files }
import ../support/fixtures { plaza, two_pictures }
import ../support/stops { cut_undo_short, kill_at_each_operation }

test "a helper stays under a folder that its .htaccess guards" with scenarios {
  files = [
    (".htaccess", "Require all granted"),
    (
      "tours/index.html",
      """
        <a href="../privado/notas.pdf">Notas</a>
        <link href="../privado/2026/lista.css">
        <a href="../privado/jefes/sueldos.pdf">Sueldos</a>
        <img src="../common/mapa.png">
        """,
    ),
    ("privado/.htaccess", "AuthType Basic\nRequire valid-user\n"),
    ("privado/notas.pdf", "notas"),
    ("privado/viejo.pdf", "viejo"),
    ("privado/2026/lista.css", "p \{ background: url(../../common/sello.png) }"),
    ("privado/jefes/.htaccess", "Order deny,allow\n  deny from all\n"),
    ("privado/jefes/sueldos.pdf", "sueldos"),
    ("common/.htaccess", "Options -Indexes\n# Require valid-user\n"),
    ("common/mapa.png", "mapa"),
    ("common/sello.png", "sello"),
  ]

  with_site(files, () => {
    expect run_command("move site").stdout == """
      Moves:
        common/mapa.png -> tours/mapa.png
        common/sello.png -> privado/2026/sello.png

      Held in place:
        privado/2026/lista.css: privado/.htaccess guards it
        privado/jefes/sueldos.pdf: privado/jefes/.htaccess guards it
        privado/notas.pdf: privado/.htaccess guards it

      Unused:
        privado/viejo.pdf

      Moved 2 files, and corrected references in 2.

      """
    expect run_command("undo site").stdout == """
      Moves:
        privado/2026/sello.png -> common/sello.png
        tours/mapa.png -> common/mapa.png

      Put back 2 files, and corrected references in 2.

      """
    expect all_files() == as_map(files)
  })
}

test "a move that was cut short is given up if its file has come to be guarded" with scenarios {
  set_time_limit(120s)
  with_site(plaza, () => {
    _ = kill_at_each_operation("move site")
    if read_file("site/common/css/tours.css") is none { return }
    write_file("site/common/css/.htaccess", "Require valid-user")
    _ = run_command("move site")
    expect run_command("move site").exit_code == 0
    expect site_files().has("common/css/tours.css")
  })
}

test "an undo takes a file back out of a guarded folder, even if it was cut short" with scenarios {
  after_move(two_pictures, () => {
    write_file("site/a/.htaccess", "Require valid-user")
    if each(false, true) { cut_undo_short("a/p.html") }
    expect run_command("undo site").exit_code == 0
    expect all_files() == as_map(two_pictures + [("a/.htaccess", "Require valid-user")])
  })
}
