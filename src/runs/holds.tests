// Helpers that stay because of a path that can't be corrected.
import server/scenarios { run_command }
import ../main { with_site }
import ../support/disk { as_map, site_files }

test "a path that can't be corrected holds both its ends, and their groups" with scenarios {
  files = [
    ("a/index.html", `<script src="../c/menu.js"></script><img src="../c/logo.png">`),
    ("c/logo.png", "\0"),
    ("c/menu.js", "import './items.js'\nimg.src = '../c/logo.png'"),
    ("c/items.js", "import './menu.js'; import '../d/free.js'"),
    ("d/free.js", "// d/free.js"),
  ]

  with_site(files, () => {
    expect run_command("plan site").stdout == """
      Moves:
        d/free.js -> c/free.js

      Emptied folders:
        d

      Groups that include each other:
        c/items.js, c/menu.js

      Held in place:
        c/items.js: its group is held
        c/logo.png: c/menu.js:2 may mean it, in a way that can't be corrected
        c/menu.js: line 2 has a path that can't be corrected

      1 file would move.

      """
  })
}

test "a path that PHP puts together is neither changed nor listed as broken" with scenarios {
  page = `<?php echo "<img src='$base/` + each("../c/x.png", "c/x.png") + `'>";`
  files = [("p.php", page[..]), ("c/x.png", "")]
  with_site(files, () => {
    expect run_command("move site").stdout == """
      Held in place:
        c/x.png: p.php:1 may mean it, in a way that can't be corrected

      Moved 0 files, and corrected references in 0.

      """
    expect site_files() == as_map(files)
  })
}

test "a name straight after code holds its file" with scenarios {
  files = [
    (
      "tours/index.php",
      """
        <img src="<?php echo BASE_URL; ?>logo.png">
        <img src="<?php if ($a): ?>si.png<?php else: ?>no.png<?php endif ?>">
        <script>i.src = `$\{dir}sello.png`</script>
        """,
    ),
    (
      "food/index.html",
      """
        <img src="../logo.png">
        <img src="\{\{ base }}mapa.png">
        <a href="../common/carta.pdf">carta.pdf</a>
        """,
    ),
    ("logo.png", "logo"),
    ("tours/si.png", "si"),
    ("tours/no.png", "no"),
    ("common/sello.png", "sello"),
    ("common/mapa.png", "mapa"),
    ("common/carta.pdf", "carta"),
    ("common/milogo.png", "milogo"),
  ]

  with_site(files, () => {
    expect run_command("move site").stdout == """
      Moves:
        common/carta.pdf -> food/carta.pdf

      Held in place:
        common/mapa.png: food/index.html:2 may mean it, in a way that can't be corrected
        common/sello.png: tours/index.php:3 may mean it, in a way that can't be corrected
        logo.png: tours/index.php:1 may mean it, in a way that can't be corrected
        tours/no.png: tours/index.php:2 may mean it, in a way that can't be corrected
        tours/si.png: tours/index.php:2 may mean it, in a way that can't be corrected

      Unused:
        common/milogo.png

      Moved 1 file, and corrected references in 1.

      """
  })
}

test "a name that's put together holds every helper that begins so" with scenarios {
  files = [
    (
      "tours/index.html",
      """
        <img src="../common/foto1.jpg">
        <script>a.src = "../common/foto" + n + ".jpg";
        b.src = `../common/mapa-$\{n}.png`;
        c.src = "../" + name; d.title = "logo" + n;</script>
        <img src="../common/logo.png">
        """,
    ),
    (
      "food/index.php",
      """
        <img src="../common/plato<?= $n ?>.jpg">
        <?php $p = '../common/postre' . $n . '.jpg';
        echo "../common/sopa$n.jpg"; ?>
        """,
    ),
    ("common/foto1.jpg", "foto1"),
    ("common/foto2.jpg", "foto2"),
    ("common/logo.png", "logo"),
    ("common/mapa-1.png", "mapa-1"),
    ("common/mapa.png", "mapa"),
    ("common/plato1.jpg", "plato1"),
    ("common/postre1.jpg", "postre1"),
    ("common/sopa1.jpg", "sopa1"),
  ]

  with_site(files, () => {
    expect run_command("move site").stdout == """
      Moves:
        common/logo.png -> tours/logo.png

      Held in place:
        common/foto1.jpg: tours/index.html:2 may mean it, in a way that can't be corrected
        common/foto2.jpg: tours/index.html:2 may mean it, in a way that can't be corrected
        common/mapa-1.png: tours/index.html:3 may mean it, in a way that can't be corrected
        common/plato1.jpg: food/index.php:1 may mean it, in a way that can't be corrected
        common/postre1.jpg: food/index.php:2 may mean it, in a way that can't be corrected
        common/sopa1.jpg: food/index.php:3 may mean it, in a way that can't be corrected

      Unused:
        common/mapa.png

      Moved 1 file, and corrected references in 1.

      """
  })
}

test "a path that breaks off at a slash holds all that's in its folder" with scenarios {
  files = [
    (
      "tours/index.html",
      """
        <script src="../common/galeria.js"></script>
        <script src="../common/pedido.js"></script>
        <img src="../fotos/playa.jpg">
        """,
    ),
    (
      "common/galeria.js",
      """
        let name = pick();
        img.src = "../fotos/" + name;
        """,
    ),
    ("common/pedido.js", `send("/api/" + id);`),
    ("fotos/2026/cerro.jpg", "cerro"),
    ("fotos/playa.jpg", "playa"),
    ("misfotos/viejo.jpg", "viejo"),
  ]

  with_site(files, () => {
    expect run_command("move site").stdout == """
      Moves:
        common/pedido.js -> tours/pedido.js

      Held in place:
        common/galeria.js: line 2 has a path that can't be corrected
        fotos/2026/cerro.jpg: common/galeria.js:2 may mean it, in a way that can't be corrected
        fotos/playa.jpg: common/galeria.js:2 may mean it, in a way that can't be corrected

      Unused:
        misfotos/viejo.jpg

      Moved 1 file, and corrected references in 1.

      """
  })
}

test "each picture in a list such as data-srcset holds its file" with scenarios {
  files = [
    (
      "common/index.html",
      """
        <img data-srcset="s.png 1x, l.png 2x">
        <link rel="preload" as="image" imagesrcset="a.png 400w,c.png 800w">
        <p>Mira a.png, viejo.png y otros</p>
        """,
    ),
    ("tours/index.html", `<img src="../common/l.png">`),
    ("common/s.png", "s"),
    ("common/l.png", "l"),
    ("common/a.png", "a"),
    ("common/c.png", "c"),
    ("common/viejo.png", "viejo"),
  ]

  with_site(files, () => {
    expect run_command("plan site").stdout == """
      Held in place:
        common/a.png: common/index.html:2 may mean it, in a way that can't be corrected
        common/c.png: common/index.html:2 may mean it, in a way that can't be corrected
        common/l.png: common/index.html:1 may mean it, in a way that can't be corrected
        common/s.png: common/index.html:1 may mean it, in a way that can't be corrected

      Unused:
        common/viejo.png

      0 files would move.

      """
  })
}

test "each picture in a srcset that isn't corrected holds its file" with scenarios {
  files = [
    ("tours/index.php", `<img alt="<?= $t["nombre"] ?>" srcset="s.png 1x, l.png 2x">`),
    ("tours/lima.php", `<img <?= $lazy ?> srcset="s.png 1x, lima.png 2x">`),
    ("tours/puno.php", `<?php echo "<img srcset=\"s.png 1x, puno.png 2x\">"; ?>`),
    (
      "tours/tacna.html",
      """
        <!-- falta el <script> -->
        <img srcset="s.png 1x, tacna.png 2x">
        """,
    ),
    (
      "food/index.html",
      """
        <img src="../tours/l.png">
        <img srcset="../common/p1.png 1x, ../common/p2.png 2x">
        """,
    ),
    ("tours/s.png", "s"),
    ("tours/l.png", "l"),
    ("tours/lima.png", "lima"),
    ("tours/puno.png", "puno"),
    ("tours/tacna.png", "tacna"),
    ("common/p1.png", "p1"),
    ("common/p2.png", "p2"),
  ]

  with_site(files, () => {
    expect run_command("move site").stdout == """
      Moves:
        common/p1.png -> food/p1.png
        common/p2.png -> food/p2.png

      Emptied folders:
        common

      Held in place:
        tours/l.png: tours/index.php:1 may mean it, in a way that can't be corrected
        tours/lima.png: tours/lima.php:1 may mean it, in a way that can't be corrected
        tours/puno.png: tours/puno.php:1 may mean it, in a way that can't be corrected
        tours/s.png: tours/index.php:1 may mean it, in a way that can't be corrected
        tours/tacna.png: tours/tacna.html:2 may mean it, in a way that can't be corrected

      Moved 2 files, and corrected references in 1.

      """
  })
}

test "a manifest is held if its start_url is relative" with scenarios {
  files = [
    ("index.html", `<link rel="manifest" href="common/app.json">`),
    ("tours/index.html", `<link rel="manifest" href="../common/tours.webmanifest">`),
    (
      "common/app.json",
      """
        \{
          "name": "Lima",
          "start_url": "../index.html"
        }
        """,
    ),
    ("common/tours.webmanifest", `{ "start_url": "/tours/index.html" }`),
  ]

  with_site(files, () => {
    expect run_command("move site").stdout == """
      Moves:
        common/tours.webmanifest -> tours/tours.webmanifest

      Held in place:
        common/app.json: line 3 has a path that can't be corrected

      Moved 1 file, and corrected references in 1.

      """
  })
}

test "a picture in a style's variable holds its file and the styles that read it" with scenarios {
  files = [
    (
      "tours/index.html",
      """
        <link href="../common/tema.css">
        <link href="../common/base.css">
        <link href="../common/otro.css">
        """,
    ),
    (
      "common/tema.css",
      """
        :root \{ --bg: url(x.png); --bg-color: red }
        h1 \{ background: url(franja.png) }
        """,
    ),
    (
      "common/base.css",
      """
        p \{ color: black }
        p \{ background: var(--bg) }
        """,
    ),
    ("common/otro.css", `p { color: var(--bg-color) }`),
    ("common/x.png", "x"),
    ("common/franja.png", "franja"),
  ]

  with_site(files, () => {
    expect run_command("move site").stdout == """
      Moves:
        common/otro.css -> tours/otro.css

      Held in place:
        common/base.css: line 2 has a path that can't be corrected
        common/tema.css: line 1 has a path that can't be corrected
        common/x.png: common/tema.css:1 may mean it, in a way that can't be corrected

      Moved 1 file, and corrected references in 1.

      """
  })
}

test "a file that's held in several ways is given one reason" with scenarios {
  files = [
    (
      "tours/index.html",
      """
        <script>a.src = "../common/foto" + n;
        b.src = "../common/foto1.jpg"; c.href = "../privado/notas.pdf"</script>
        <script src="../common/mapa.js"></script>
        """,
    ),
    ("common/foto1.jpg", "foto"),
    (
      "common/mapa.js",
      """
        import "./pines.js"
        import(nombre)
        """,
    ),
    ("common/pines.js", `import "./mapa.js"`),
    ("privado/.htaccess", "Require valid-user"),
    ("privado/notas.pdf", "notas"),
  ]

  with_site(files, () => {
    expect run_command("plan site").stdout == """
      Groups that include each other:
        common/mapa.js, common/pines.js

      Held in place:
        common/foto1.jpg: tours/index.html:1 may mean it, in a way that can't be corrected
        common/mapa.js: line 2 has a path that can't be corrected
        common/pines.js: its group is held
        privado/notas.pdf: tours/index.html:2 may mean it, in a way that can't be corrected

      0 files would move.

      """
  })
}
