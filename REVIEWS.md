# Reviews

Bugs 1, 2, 5, 6 and 7 have since been mended. So have the first three of the first review's gaps for
the owner, as far as README.md says. The rest still stand.

## 2027-01-09, at e1ec584

Tried with the built program:
- About 70 small sites by hand: odd names and escapes, text that looks like a path, PHP, links, a
  site inside another, a run from inside a folder that goes, and owners, modes and ACLs.
- About 170,000 drawn sites, of which 70,000 had files to move. On each of those, `plan` listed what
  `move` did, a second run moved nothing, and `undo` gave back every byte. Following their include
  lines on the real disk showed bug 2.
- A kill, a disk error or a full disk at each call that writes, in `move` and `undo` (360 runs on
  one site), and six moves at once. Nothing was lost, and the next run finished the job.
- A real 780 MB site (20 to 25 s a run, and `undo` gave it back exactly), 10,000 name clashes, a
  chain of 10,000 styles, and single files of 40 MB. Nothing took minutes.

Not tried: mount points, and a user other than root.

### Bugs, worst first

Each run below exits with 0. No file was lost in any.

**1. A page's `srcset` is missed after PHP in its tag, so a picture in use is moved away.**

    tours/index.php   <img alt="<?= $t["nombre"] ?>" srcset="s.png 1x, l.png 2x">
    food/index.html   <img src="../tours/l.png">
    tours/s.png, tours/l.png

- Right: the tours page still reaches l.png, whether that's held or its path is corrected (rule 1).
  README.md says that `srcset` is a reference in a .php page, and this is none of its named gaps.
- Seen: `move` does `tours/l.png -> food/l.png` and leaves index.php as it was, with no warning.
  Without the food page, l.png is listed as unused, which invites deleting it.
- It's also missed in `<img <?= $lazy ?> srcset="…">`, in `echo "<img srcset=\"…\">";`, and in a
  plain .html page after the comment `<!-- falta el <script> -->`.

**2. An include line that steps out of a folder is broken by the move.** The last session noticed
the first form.

    tours/index.html   include "../common/f.txt"
    common/f.txt       include "sub/../g.txt"
    common/g.txt, common/sub/k.txt

- Right: f.txt's line still opens g.txt, as `include "g.txt"` would (rule 1).
- Seen: both files go to tours, and the line is unchanged. There's no tours/sub, so Linux can't
  follow it. Neither this run nor the next lists it as broken.
- The target needn't move: `include "sub/../../tours/g.txt"` breaks in the same way.

**3. A helper whose path can't be corrected is moved, or the file that the path leads to is.**
README.md says that a helper is held "if moving it might break a path that can't be corrected".
In each case the right answer is to hold the file, and `move` breaks the path with no warning.

- A path to a page. tours/index.html links to common/docs/guia.md, which has
  `[Inicio](../../index.html)`. It goes to tours/guia.md unchanged, so the link leaves the site. So
  does a feed.xml with `<link href="../../index.html"/>`.
- A path with no extension. tours/index.html links to common/t.less, which has `@import "./base";`.
  It goes to tours unchanged, and common/base.less is listed as unused. With `"./base.less"` both
  are held. A .scss or .vue file that a script imports does the same.
- An import with a comment in it. tours/a.js has
  `import(/* webpackChunkName: "m" */ "../common/menu")`, and food/index.html loads common/menu.js.
  That goes to food, though NOTES.md says that such an import holds menu.js.

**4. Text in a style's string is rewritten as if it were a path.** tours/index.html links to
common/a.css, which has:

    a::after { content: "URL(opcional)" }
    p { background: url("data:image/svg+xml,\
    <svg xmlns='http://www.w3.org/2000/svg'><linearGradient id='g'/><rect fill='url(%23g)'/></svg>") }

- Right: a.css moves with its bytes unchanged, since it has no reference (rule 6).
- Seen: the words that a visitor reads become `URL(../common/opcional)`, and the picture's fill
  becomes `url(../common/%23g)`, which no longer means its gradient. Both are listed as broken
  references, though neither was broken.

**5. `undo` can turn a working include line into a broken one.** The last session suspected this.

    t/i.html   include "../d/../c/f.txt"
    c/f.txt, c/keep, d/y.png

Run `move`. Add u/i.html with `<img src="../d/y.png">`, and run `move` again, which removes d.
Delete u/y.png, and run `undo` twice.

- Right: the line reaches f.txt before the second undo, so it does after it (rule 12).
- Seen: it's `include "../d/../c/f.txt"` again, and there's no d.

### For the owner to decide

These follow the written rules, or are gaps that README.md or NOTES.md names. Each was seen, and
could hurt a user.

- **A folder that code still needs is removed.** A page has `file_put_contents("../common/n.txt", …)`
  for a file that isn't there yet, or `glob("../fotos/*.jpg")`, or `<a href="../fotos/">`. If the
  folder's files move to their other users, it goes, and that run gives no warning.
- **`undo` can open up a private folder.** A team's folder with mode 2770 came back as 755, owned by
  whoever ran `undo`.
- **A file can leave its protection.** A linked notas.pdf moves out of a folder whose .htaccess asks
  for a password, into a public one.
- **Files that are found by their place move.** /favicon.ico and /robots.txt go to tours if only a
  page there links to them.
- **A corrected style no longer matches its page's `integrity="…"`,** so a browser would refuse it.
  And a number turns s.module.css into s.module-2.css, which bundlers don't take for a module.
- **A library's header is rewritten.** In a sketch that's offered for download, `#include "Servo.h"`
  becomes `#include "../common/Servo.h"`, as a broken reference keeps its target.
- **A script that names only itself moves,** as with `new Worker("../common/a.js")` in a.js.
- **An inner site loses its pictures.** Its `/img/x.png` is read from the outer FOLDER, so the file
  moves to a user outside. The reference is listed as broken.
- **A report that's saved in the site holds the files that it lists.** After
  `nearby plan . > plan.txt` nothing moves, and after `nearby move . > log.txt`, `undo` refuses. Both
  name the file that's in the way.
- **The gaps in README.md break a path with no warning:** `include $header`, `"foto" + n`, a `srcset`
  or a variable that a script sets, and a manifest's `"scope"`.

## 2027-01-09, a second look, at 7d5cce6

The code is the same as above, so those bugs stand, and the numbers go on from theirs.

Tried with the built program, where the first review didn't look:
- About 4,800 pairs of moves at once, one on a site and one on a folder inside it. That showed bug 6.
- About 13,800 drawn sites where `move` or `undo` was killed, files were then edited, replaced, added
  or deleted, and the command was run again. No text was lost, and each reference in use still
  reached its file.
- Read-only files and folders, and other people's files, as root with no capabilities, so that
  permissions apply. Also disks with no hard links or no swap, by failing those calls with strace.
  Each run finished, or stopped with the pages working.
- About 40 small sites by hand, with templates, PHP's strings, playlists, packages and entities.
- 200,000 moves in one run (30 s each way), a 350 MB SQL dump (20 s), and 2 GB of video (bug 10).

Not tried: real mount points, a user other than root, and PHP or a browser.

### Bugs, worst first

**6. Moves on a site and on a folder inside it, at the same time, overwrite files with each other's
text.**

    about.html
    blog/t/a.html   A <img src="../c/x.png">
    blog/t/b.html   B <img src="../c/x.png">
    blog/c/x.png

This slows both runs, and showed it three times out of three:

    slow="strace -f -o /dev/null -e inject=renameat:delay_enter=1s"
    $slow nearby move site & sleep 0.5; $slow nearby move site/blog; wait

- Right: one run waits or refuses, and each file keeps its own text (rules 1, 6 and 7).
- Seen: a.html has b.html's text, and blog/t/x.png has a.html's. Both runs exit with 1 and say "The
  pages still work". Further moves don't mend a.html, and there's "nothing to undo".
- It needs no slowing. With blog/t/index.html loading 3 to 300 scripts from blog/common, and the runs
  started up to 40 ms apart, 8 pairs in 4,793 left the page with the wrong scripts, and one run of
  each pair exited with 0. In the one that I followed up, each script had the next one's text. **The
  first script's text was lost for good** at the next `move`, which exited with 0.

Each run in the bugs below exits with 0.

**7. A name straight after PHP or a placeholder holds nothing, so a picture in use is moved away.**

    tours/index.php   <img src="<?php echo BASE_URL; ?>logo.png">
    food/index.html   <img src="../logo.png">
    logo.png

- Right: logo.png is held, as it is with `?>/logo.png` (rule 1). This is a `src` that can't be
  followed, and README.md says that no file of such a reference's last name moves. Its gap for "a
  folder that's kept in a variable" is about names that are put together, and this name is whole.
- Seen: `logo.png -> food/logo.png`.
- With no other user, such a file is listed as unused. That happens with `{{ base }}mapa.png`, and
  with `src="<?php if ($a): ?>si.png<?php else: ?>no.png<?php endif ?>"`, which has no variable
  folder at all. A script's `` `${dir}logo.png` `` is missed too.

**8. A path that breaks off in a folder's name holds nothing.**

    tours/index.html   <script>i.src = "../fotos/dia" + d + "/" + n + ".jpg"</script>
    food/index.html    <img src="../fotos/dia1/1.jpg">
    fotos/dia1/1.jpg, fotos/dia1/2.jpg

- Right: both pictures stay, and neither is unused (rule 10). It isn't among the forms that README.md
  says are missed, though its rule speaks only of a helper's own name.
- Seen: 1.jpg goes to food, and 2.jpg is listed as unused. `` `../fotos/dia${d}/${n}.jpg` `` and
  `src="../f/dia<?= $d ?>/<?= $n ?>.jpg"` are missed in the same way.

**9. A playlist or a model is moved away from the files that it lists.** tours/index.html has
`<video src="../common/v.m3u8">`, and the playlist has the lines `v0.ts` and `v1.ts`, which are
beside it.

- Right: the playlist is held. README.md says so of a helper "if moving it might break a path that
  can't be corrected". NOTES.md's narrower rule, that a name must follow a quote, a slash, `(` or
  `=`, lets it through.
- Seen: it goes to tours unchanged, so it reaches no video, and both pieces are listed as unused.
- So does an .obj with `mtllib m.mtl`, and a .md with `[m]: mapa.png`. Unlike in bug 3, each path is
  a helper's whole name.

**10. Video in .ts files takes minutes, and holds pictures that it has nothing to do with.**
tours/index.html shows common/afoto.png to common/zfoto.png. The folder video has 1,000 files of 2 MB
that nothing refers to, named v0.ts and so on, as a stream's pieces are. Each is the bytes
`47 40 00 10` and then random ones, which stand in for compressed video.

- Right: all 26 pictures move, at once. They do when the same files are named .mp4, in 0.1 s.
- Seen: `plan` takes 245 s and 1.9 GB, and only 3 would move. The other 23 are held, as in
  "video/v296.ts:5641 may mean it". With a quarter of the video, `move` takes about a minute.

**11. A corrected path breaks the `printf` that it's in.** tours/index.php has
`<?php printf('<img src="../common/mi foto.png" alt="%s">', $t); ?>`.

- Right: the page still shows the picture, as it would with `src="mi foto.png"` (rule 1).
- Seen: `src="mi%20foto.png"`. To `printf`, `%20f` is a number 20 wide, which takes the argument that
  was meant for `%s`. The shell's `printf` gives `mi            0.000000oto.png`.

**12. An SVG's reference to its own part is rewritten if its `#` is an entity.** This one is rare. A
moved a.svg has `<use href="&#35;g"/>`, and `fill:url(&#x23;g)` in its `<style>`.

- Right: its bytes are unchanged, as they are with `#g` (rule 6).
- Seen: `../common/%23g` and `../common/%26#x23;g`. Both are listed as broken, though neither was.

### For the owner to decide

Each was seen, and none is in the first review's list.

- **Finishing a move without its `--page` moves those files.** After `move --page vendor` is killed,
  `plan` says "run move to finish it". A plain `move` finishes it, and goes on to empty vendor.
- **A corrected file passes to whoever ran `move`,** unless they may give files away. A page with
  mode 640 that the web server owned changed owner with no warning, and `undo` didn't give it back.
  Where the group couldn't be kept, 640 became 600, with a warning that names no file.
- **A read-only folder stops a move partway.** If common has mode 555, the pages are corrected first,
  and then every `move` fails and `undo` refuses until that's changed. `plan` gives no hint.
- **Packages aren't understood.** `@import "tailwindcss"` becomes `"../common/tailwindcss"`. A script
  with `import "dep"` moves away from its node_modules and package.json. `import "@/common/util"`
  doesn't hold util.js.
- **Some pages' paths are never read, with no warning,** so their pictures move: a page that's a link
  to a file outside FOLDER, and one in UTF-16 with no byte order mark.
- **Names that differ only in case end up side by side,** as Logo.png and logo.png did. They clash
  in a copy of the site on Windows or a Mac. And a number turns x.tar.gz into x.tar-2.gz.
- **`undo` exits with 1 after doing its work,** if its report can't be written, as on a full disk. It
  doesn't say that it's done, so a second try goes one move further.
