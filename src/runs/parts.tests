// Parts, and pages that pull in a base.
import server/scenarios { read_file, run_command }
import ../main { with_site }
import ../support/disk { as_map, site_files }

test "a style stays if a shared header names it" with scenarios {
  files = [
    ("tours/index.php", `<?php include "../partes/cabecera.php"; ?>`),
    ("food/index.php", `<?php include "../partes/cabecera.php"; ?>`),
    ("partes/cabecera.php", `<link rel="stylesheet" href="../common/estilo.css">`),
    ("common/estilo.css", "body \{ color: red }"),
  ]

  with_site(files, () => {
    expect run_command("move site").stdout == """
      Held in place:
        common/estilo.css: partes/cabecera.php:1 may mean it, in a way that can't be corrected

      Moved 0 files, and corrected references in 0.

      """
    expect site_files() == as_map(files)
  })
}

test "what a part names is used, and its relative paths aren't broken" with scenarios {
  files = [
    ("index.php", "<?php require_once(__DIR__ . '/partes/cabecera.php'); ?>"),
    (
      "partes/cabecera.php",
      """
        <link rel="stylesheet" href="common/estilo.css">
        <img src="common/logo.png">
        <a href="tours/index.html">Tours</a>
        """,
    ),
    ("tours/index.html", `<img src="../common/logo.png">`),
    ("common/estilo.css", "body \{ background: url(fondo.png) }"),
    ("common/logo.png", "logo"),
    ("common/fondo.png", "fondo"),
    ("common/viejo.png", "viejo"),
  ]

  with_site(files, () => {
    expect run_command("plan site").stdout == """
      Held in place:
        common/estilo.css: partes/cabecera.php:1 may mean it, in a way that can't be corrected
        common/logo.png: partes/cabecera.php:2 may mean it, in a way that can't be corrected

      Unused:
        common/viejo.png

      0 files would move.

      """
  })
}

test "a part's include lines and paths from the top are corrected" with scenarios {
  files = [
    (
      "tours/index.html",
      """
        include "../partes/menu.html"
        <img src="../common/mapa.png">
        """,
    ),
    (
      "partes/menu.html",
      """
        <img src="../common/logo.png">
        <img src="/common/mapa.png">
        include "../common/lema.txt"
        """,
    ),
    ("common/logo.png", "logo"),
    ("common/mapa.png", "mapa"),
    ("common/lema.txt", "Hola"),
  ]

  with_site(files, () => {
    expect run_command("move site").stdout == """
      Moves:
        common/lema.txt -> partes/lema.txt
        common/mapa.png -> mapa.png

      Shared:
        mapa.png can go no deeper, as its users include
          partes/menu.html
          tours/index.html

      Held in place:
        common/logo.png: partes/menu.html:1 may mean it, in a way that can't be corrected

      Moved 2 files, and corrected references in 2.

      """
    expect read_file("site/partes/menu.html")
      == "<img src=\"../common/logo.png\">\n<img src=\"/mapa.png\">\ninclude \"lema.txt\""
    after = site_files()
    expect run_command("move site").stdout
      .ends_with("Moved 0 files, and corrected references in 0.\n")
    expect site_files() == after
  })
}

test "a page that a script fetches or loads is a part" with scenarios {
  files = [
    ("tours/index.html", `<script src="../common/menu.js"></script>`),
    (
      "common/menu.js",
      """
        fetch("../partes/menu.html?v=2").then(show);
        $("#pie").load('../partes/pie.html');
        """,
    ),
    ("partes/menu.html", `<img src="../common/logo.png">`),
    (
      "partes/pie.html",
      """
        <p>Lima</p>
        <p style="background: url(../common/sello.png)">
        """,
    ),
    ("common/logo.png", "logo"),
    ("common/sello.png", "sello"),
  ]

  with_site(files, () => {
    expect run_command("move site").stdout == """
      Moves:
        common/menu.js -> tours/menu.js

      Held in place:
        common/logo.png: partes/menu.html:1 may mean it, in a way that can't be corrected
        common/sello.png: partes/pie.html:2 may mean it, in a way that can't be corrected

      Moved 1 file, and corrected references in 1.

      """
  })
}

test "a page that the server includes is a part, whose paths from the top can be broken"
    with scenarios {
  files = [
    ("tours/index.shtml", `<!--#include virtual="/partes/pie.html" -->`),
    (
      "partes/pie.html",
      """
        <img src="../common/sello.png">
        <img src="falta.png">
        <img src="/common/nada.png">
        """,
    ),
    ("common/sello.png", "sello"),
  ]

  with_site(files, () => {
    expect run_command("plan site").stdout == """
      Held in place:
        common/sello.png: partes/pie.html:1 may mean it, in a way that can't be corrected

      Broken references:
        partes/pie.html:3: nothing is at common/nada.png

      0 files would move.

      """
  })
}

test "links, frames and forms make no parts" with scenarios {
  files = [
    (
      "index.html",
      """
        <a href="food/carta.php">Carta</a>
        <iframe src="food/carta.php"></iframe>
        <form action="food/carta.php"></form>
        <script>location.href = "food/carta.php"</script>
        """,
    ),
    ("food/carta.php", `<img src="../common/ceviche.png">`),
    ("common/ceviche.png", "ceviche"),
  ]

  with_site(files, () => {
    expect run_command("move site").stdout == """
      Moves:
        common/ceviche.png -> food/ceviche.png

      Emptied folders:
        common

      Moved 1 file, and corrected references in 1.

      """
  })
}

test "a page that w3.js, PHP's file functions or jQuery's get pull in is a part" with scenarios {
  files = [
    (
      "tours/index.php",
      """
        <div w3-include-html="../partes/menu.html"></div>
        <?php readfile("../partes/pie.html");
        echo file_get_contents(__DIR__ . '/../partes/aviso.html'); ?>
        <script>$.get("../partes/lista.html?v=2", show); seen.get("../food/carta.html")</script>
        """,
    ),
    ("partes/menu.html", `<link rel="stylesheet" href="../common/menu.css">`),
    ("partes/pie.html", `<img src="../common/sello.png">`),
    ("partes/aviso.html", `<img src="../common/ojo.png">`),
    ("partes/lista.html", `<img src="../common/punto.png">`),
    ("food/carta.html", `<img src="../common/ceviche.png">`),
    ("common/menu.css", `nav { color: red }`),
    ("common/sello.png", "sello"),
    ("common/ojo.png", "ojo"),
    ("common/punto.png", "punto"),
    ("common/ceviche.png", "ceviche"),
  ]

  with_site(files, () => {
    expect run_command("move site").stdout == """
      Moves:
        common/ceviche.png -> food/ceviche.png

      Held in place:
        common/menu.css: partes/menu.html:1 may mean it, in a way that can't be corrected
        common/ojo.png: partes/aviso.html:1 may mean it, in a way that can't be corrected
        common/punto.png: partes/lista.html:1 may mean it, in a way that can't be corrected
        common/sello.png: partes/pie.html:1 may mean it, in a way that can't be corrected

      Moved 1 file, and corrected references in 1.

      """
  })
}

test "a style or a picture that's pulled in is a part" with scenarios {
  files = [
    ("tours/index.php", `<style><?php include "../common/s.css"; ?></style>`),
    (
      "food/index.html",
      """
        include "../common/mapa.svg"
        <style>
        include "../common/liso.css"
        </style>
        """,
    ),
    ("common/s.css", `p { background: url(../img/y.png) }`),
    ("common/mapa.svg", `<svg><image href="../img/cerro.png"/></svg>`),
    ("common/liso.css", `p { background: url(/img/z.png) }`),
    ("img/cerro.png", "cerro"),
    ("img/y.png", "y"),
    ("img/z.png", "z"),
  ]

  with_site(files, () => {
    expect run_command("move site").stdout == """
      Moves:
        common/liso.css -> food/liso.css
        img/z.png -> food/z.png

      Held in place:
        common/mapa.svg: line 1 has a path that can't be corrected
        common/s.css: tours/index.php:1 may mean it, in a way that can't be corrected
        img/cerro.png: common/mapa.svg:1 may mean it, in a way that can't be corrected
        img/y.png: common/s.css:1 may mean it, in a way that can't be corrected

      Moved 2 files, and corrected references in 2.

      """
    expect run_command("move site").stdout == """
      Held in place:
        common/mapa.svg: line 1 has a path that can't be corrected
        common/s.css: tours/index.php:1 may mean it, in a way that can't be corrected
        img/cerro.png: common/mapa.svg:1 may mean it, in a way that can't be corrected
        img/y.png: common/s.css:1 may mean it, in a way that can't be corrected

      Moved 0 files, and corrected references in 0.

      """
  })
}

test "a page's pictures stay if its header gives it a base" with scenarios {
  files = [
    ("index.php", `<img src="common/logo.png">`),
    ("tours/index.php", `<?php include "../cabecera.php"; ?><img src="common/logo.png">`),
    ("cabecera.php", `<base href="/">`),
    ("common/logo.png", "logo"),
  ]

  with_site(files, () => {
    expect run_command("move site").stdout == """
      Held in place:
        common/logo.png: tours/index.php:1 may mean it, in a way that can't be corrected

      Moved 0 files, and corrected references in 0.

      """
  })
}

test "a helper is held if moving it could change the parts or the bases" with scenarios {
  files = [
    (
      "tours/index.html",
      """
        include "../common/s.css"
        include "../common/cabeza.txt"
        <img src="common/logo.png">
        """,
    ),
    ("tours/s.css", `p { background: url(y.png) }`),
    ("common/cabeza.txt", `<base href="/">`),
    ("common/logo.png", "logo"),
    ("common/s.css", `p { color: red }`),
  ]

  with_site(files, () => {
    expect run_command("plan site").stdout == """
      Held in place:
        common/cabeza.txt: moving it could change which pages have a base
        common/logo.png: tours/index.html:3 may mean it, in a way that can't be corrected
        common/s.css: moving it could change which pages are parts

      Unused:
        tours/s.css

      0 files would move.

      """
  })
}
