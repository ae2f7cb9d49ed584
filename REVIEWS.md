# Reviews

## 2027-01-09, at e1ec584

Tried with the built program:
- About 70 small sites by hand: odd names and escapes, text that looks like a path, PHP, links, a
  site inside another, a run from inside a folder that goes, and owners, modes and ACLs.
- About 170,000 drawn sites, of which 70,000 had files to move. On each of those, `plan` listed what
  `move` did, a second run moved nothing, and `undo` gave back every byte. Following their include
  lines on the real disk showed bug 2.
- A kill, a disk error or a full disk at each call that writes, in `move` and `undo` (360 runs on
  one site), and six moves at once. Nothing was lost, and the next run finished the job.
- A real 780 MB site (20 to 25 s a run, and `undo` gave it back exactly), 10,000 name clashes, a
  chain of 10,000 styles, and single files of 40 MB. Nothing took minutes.

Not tried: mount points, and a user other than root.

### Bugs, worst first

Each run below exits with 0. No file was lost in any.

**1. A page's `srcset` is missed after PHP in its tag, so a picture in use is moved away.**

    tours/index.php   <img alt="<?= $t["nombre"] ?>" srcset="s.png 1x, l.png 2x">
    food/index.html   <img src="../tours/l.png">
    tours/s.png, tours/l.png

- Right: the tours page still reaches l.png, whether that's held or its path is corrected (rule 1).
  README.md says that `srcset` is a reference in a .php page, and this is none of its named gaps.
- Seen: `move` does `tours/l.png -> food/l.png` and leaves index.php as it was, with no warning.
  Without the food page, l.png is listed as unused, which invites deleting it.
- It's also missed in `<img <?= $lazy ?> srcset="…">`, in `echo "<img srcset=\"…\">";`, and in a
  plain .html page after the comment `<!-- falta el <script> -->`.

**2. An include line that steps out of a folder is broken by the move.** The last session noticed
the first form.

    tours/index.html   include "../common/f.txt"
    common/f.txt       include "sub/../g.txt"
    common/g.txt, common/sub/k.txt

- Right: f.txt's line still opens g.txt, as `include "g.txt"` would (rule 1).
- Seen: both files go to tours, and the line is unchanged. There's no tours/sub, so Linux can't
  follow it. Neither this run nor the next lists it as broken.
- The target needn't move: `include "sub/../../tours/g.txt"` breaks in the same way.

**3. A helper whose path can't be corrected is moved, or the file that the path leads to is.**
README.md says that a helper is held "if moving it might break a path that can't be corrected".
In each case the right answer is to hold the file, and `move` breaks the path with no warning.

- A path to a page. tours/index.html links to common/docs/guia.md, which has
  `[Inicio](../../index.html)`. It goes to tours/guia.md unchanged, so the link leaves the site. So
  does a feed.xml with `<link href="../../index.html"/>`.
- A path with no extension. tours/index.html links to common/t.less, which has `@import "./base";`.
  It goes to tours unchanged, and common/base.less is listed as unused. With `"./base.less"` both
  are held. A .scss or .vue file that a script imports does the same.
- An import with a comment in it. tours/a.js has
  `import(/* webpackChunkName: "m" */ "../common/menu")`, and food/index.html loads common/menu.js.
  That goes to food, though NOTES.md says that such an import holds menu.js.

**4. Text in a style's string is rewritten as if it were a path.** tours/index.html links to
common/a.css, which has:

    a::after { content: "URL(opcional)" }
    p { background: url("data:image/svg+xml,\
    <svg xmlns='http://www.w3.org/2000/svg'><linearGradient id='g'/><rect fill='url(%23g)'/></svg>") }

- Right: a.css moves with its bytes unchanged, since it has no reference (rule 6).
- Seen: the words that a visitor reads become `URL(../common/opcional)`, and the picture's fill
  becomes `url(../common/%23g)`, which no longer means its gradient. Both are listed as broken
  references, though neither was broken.

**5. `undo` can turn a working include line into a broken one.** The last session suspected this.

    t/i.html   include "../d/../c/f.txt"
    c/f.txt, c/keep, d/y.png

Run `move`. Add u/i.html with `<img src="../d/y.png">`, and run `move` again, which removes d.
Delete u/y.png, and run `undo` twice.

- Right: the line reaches f.txt before the second undo, so it does after it (rule 12).
- Seen: it's `include "../d/../c/f.txt"` again, and there's no d.

### For the owner to decide

These follow the written rules, or are gaps that README.md or NOTES.md names. Each was seen, and
could hurt a user.

- **A folder that code still needs is removed.** A page has `file_put_contents("../common/n.txt", …)`
  for a file that isn't there yet, or `glob("../fotos/*.jpg")`, or `<a href="../fotos/">`. If the
  folder's files move to their other users, it goes, and that run gives no warning.
- **`undo` can open up a private folder.** A team's folder with mode 2770 came back as 755, owned by
  whoever ran `undo`.
- **A file can leave its protection.** A linked notas.pdf moves out of a folder whose .htaccess asks
  for a password, into a public one.
- **Files that are found by their place move.** /favicon.ico and /robots.txt go to tours if only a
  page there links to them.
- **A corrected style no longer matches its page's `integrity="…"`,** so a browser would refuse it.
  And a number turns s.module.css into s.module-2.css, which bundlers don't take for a module.
- **A library's header is rewritten.** In a sketch that's offered for download, `#include "Servo.h"`
  becomes `#include "../common/Servo.h"`, as a broken reference keeps its target.
- **A script that names only itself moves,** as with `new Worker("../common/a.js")` in a.js.
- **An inner site loses its pictures.** Its `/img/x.png` is read from the outer FOLDER, so the file
  moves to a user outside. The reference is listed as broken.
- **A report that's saved in the site holds the files that it lists.** After
  `nearby plan . > plan.txt` nothing moves, and after `nearby move . > log.txt`, `undo` refuses. Both
  name the file that's in the way.
- **The gaps in README.md break a path with no warning:** `include $header`, `"foto" + n`, a `srcset`
  or a variable that a script sets, and a manifest's `"scope"`.
