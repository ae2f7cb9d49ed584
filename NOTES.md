# Notes

## Rules that must always hold
1. Whatever a page or a helper reached before a move or an undo, it reaches afterwards. That goes
   for a reference, an include line that steps out of a folder, a path in a part, a path that breaks
   off, a name straight after code, a list of pictures such as `srcset`, a manifest's start_url, a
   style's variable and a path to a folder.
2. A moved file sits in the deepest folder that contains all its users. Files that include each
   other go there together.
3. Pages never move.
4. Nothing of mine is lost. A name clash or an undo never overwrites a file, an undo loses no edit,
   removing a folder removes nothing that was in it, and runs at the same time never lose or mix up
   a file's text.
5. A second run moves nothing.
6. Nothing in my files changes but the paths in references, and looking at the plan changes nothing.
7. If a move or an undo is cut short, my pages still work, and the next run of that command finishes
   the job. An undo then goes no further.
8. A helper is never listed as unused if a part names it, or a page reaches it by a path that breaks
   off, a list of pictures, a manifest's start_url or a style's variable.
9. If nothing has changed since a move, `undo` gives back every file's path, bytes and permissions,
   and leaves nothing extra. It gives each removed folder its permissions back.
10. `.nearby-undo` has none of my files' text except paths.
11. If nothing gets in the way, `move` removes just the folders that `plan` lists.
12. A move takes no file out of a guarded folder.

## Other rules

### References and names
- A reference in a comment counts, and is corrected. So are an unused file's, but that file is no
  user: a style that no page reaches doesn't keep its pictures near it.
- An include line only opens `sub/../g.txt` if sub is there. One that would no longer open gets the
  plain path, here `g.txt`, even if its target stays.
- An include line that never opened, such as `include "nowhere/../g.txt"`, is still a reference, and
  isn't listed as broken if its plain path reaches a file. A move corrects it only if it would come
  to mean another place, and so makes it open.
- A URL that isn't UTF-8 is read as Windows-1252. A corrected one has %XX for its letters such as ñ,
  unless it had them in UTF-8, or it's an import in a file that's surely UTF-8.
- On a name clash, the file still goes to its home, under a numbered name such as `logo-2.png`.
- A broken reference keeps its target, and no moved file takes that name. Nor does one take the name
  of a file that leaves in the same run, or a name that ends a path that can't be corrected.
- Hidden files aren't listed as unused. The folders .git, .hg and .svn aren't read. Links, pipes and
  devices never move.

### Parts and bases
- These pull a file in: an include line, PHP's `include`, `require`, their `_once` forms, `readfile`
  and `file_get_contents`, `<!--#include file="…" -->` or `virtual="…"`, `fetch(…)`, `.load(…)`,
  `$.get(…)` and the attribute `w3-include-html`. Links, frames, forms, `@import`, `import` and
  Node's `readFile` don't. In a script, `require` counts only for markup.
- The name must end a quoted path, apart from any query, fragment or jQuery selector. Each quoted or
  template string in the path's expression counts, as far as 16 more pulls. A pull counts even in a
  comment, an unused file or the page itself, and even if its path leads elsewhere.
- A page that pulls in a `<base href>`, through any chain of pulls, has its relative paths treated
  as a part's are.
- These keep a second run from finding other parts or bases, and so from moving more:
  - A file with relative paths may be a part only because a namesake that has none is pulled in.
    That namesake is held if it would need a number, or if there's a second like it. An emptied
    folder of its name stays.
  - No moved file gets a number that would make a part of a file with relative paths.
  - With `--page`, a helper is held if its name is pulled in, and a file of that name has relative
    paths and could be a page in some folder or once it's numbered. Nor is a numbered name then one
    that's pulled in, or that a file with relative paths has.
  - A helper is held if its name is pulled in and a file of that name brings a base. In a site with
    a base, no numbered name is one that's pulled in or that brings a base.

### Holds
- If one member of a group is held, all are. What a held file uses goes near the held file.
- A helper is held if its name follows a quote, a slash, `(`, `=`, `?>` or `}` in any other text
  file, outside the references that we correct. So is a picture in any attribute whose name ends in
  `srcset`, unless we correct it. That holds every helper of that name, and the one that names it. A
  full `https://` address counts, since it may be this site's.
- A quoted path *breaks off* where `+` or PHP's `.` follows it, or where `${`, `<?` or, in a .php
  page, `$` or `{$n}` comes inside it. A `.` is PHP's in a .php page, and after `<?php` or `<?=` in
  any file. A reference that reaches a file doesn't break off.
- Such a path holds every helper whose name begins with what follows its last slash. If nothing
  does, it holds every helper under any folder of that name. A helper that has one is held only if
  it fits another helper. A moved file may still come to fit one, by its new folder or its number.
- A name may have the escapes of a URL, a page, a script or a style in it, wherever it holds a file,
  is pulled in or keeps a folder.
- A helper is held if it has a path that leaves FOLDER, a template for a path, a computed import, or
  an import that names no file. `import "./menu"` also holds menu.js and menu/index.js. In a part, a
  linked file or a page with a base, or through a link, it holds every menu.js and index.js.
- These paths aren't corrected or listed as broken, and hold their own file and each helper that
  they name:
  - any in a linked file, a UTF-16 file or a page with `<base href>`, even in the page's own script
  - a style's path with a backslash escape, other than of a space or a bracket
  - a relative `url(…)` in a variable's value. That also holds every helper that reads the variable,
    even through others, as with `--b: var(--a)`, and even in a script.
  - an include line with a `..` after a link
  - in a .php page, a reference with a `$` or a `'` that's broken or has a `..` after that sign,
    since it may be code, as `$base/logo.png` is
- Whatever a link's last name matches is held, be it a file or a folder. A link that ends in `.` or
  `..` holds everything.
- A folder other than FOLDER is guarded, at any depth, if a line of its .htaccess has the first word
  `Require` or `Deny`, in any case. The reason names the nearest. A guard doesn't make a file used,
  and other files can still move in.

### Emptied folders
- Hidden folders are removed and listed like any others. A hidden or unused file keeps its folder,
  but our own leftover drafts don't, and a folder that has nothing else was already empty.
- An emptied folder stays, unlisted, with those above it, in these cases:
  - A reference leads to it.
  - Its name is a whole piece of a quoted path that isn't a reference and begins with `./`, `../` or
    a single `/`. The path is on one line, and may be a template string or have a query or a
    fragment. So `"text/css"` and full addresses keep nothing.
  - Its name ends a path that's in a part, is under a base or has a placeholder, as `href="fotos/"`
    may.
  - A path would still step out of a folder of its name, as `include "../common/../x.txt"` does.
    Links and paths that can't be corrected count too, but a URL or an import that we follow
    doesn't.
  - It gains a file during the run, or the system won't let `move` remove it. That's no failure, and
    `plan` can't foresee it.

### Runs
- `move` fails before anything moves if a file can't be read, or a `--page` matches nothing.
- Files keep their permissions, even a bit such as set-user-ID if they can keep their owner. A
  corrected file is a new file, so its other hard links keep the old text, even after an undo.
- `.nearby-moves` and files or empty folders that begin with `.nearby-draft-` are ours, and `move`
  removes them. A `.nearby-moves` that names such a draft is refused as damaged.
- A run takes a shared `flock` on each folder above FOLDER, so it also waits while another program
  has one of those locked. It passes over one that it may not read, and so wouldn't wait for another
  user's run on that one. A folder that's mounted in two places counts as two.
- `plan` waits for a move or an undo on its own folder or above it. It doesn't take turns with one
  further in, and may then fail or be out of date.
- A move or an undo stops if a file that it has to replace or remove is edited meanwhile, or is open
  for writing. On a disk that can't swap two files, an edit in the last instant can be lost.
- The run that finishes a move or an undo gives up a file that differs from its new copy, or has
  since come to be held. It keeps both, lists them and exits with 1. A later `undo` tries its files
  again.
- The run that finishes a move doesn't list that move's files or the folders that it removes. The
  one that finishes an undo reports the whole of it.

### Undo
- It takes no `--page`, and reads the site with the patterns of the move that it takes back. A file
  that the move moved is never a page.
- In a file that's as the move left it, each path gets its old spelling back, unless that would lead
  elsewhere or no longer open. So does an include line that never opened, where rule 9 comes before
  rule 1. The undo of an older version's move can't tell that it never opened, and writes the plain
  path.
- A file that's held can't go back even if it's unused, and nor can the rest of its group. A path to
  its old place counts, if that holds it by the rules of `move`.
- Nor can a file go back if an import that works could then find it first, as `import "./menu"`
  could find menu.js before menu/index.js. That's worded as a hold.
- These stop no file going back:
  - a guard, even one that was added after the move
  - a path that breaks off, if the move made it fit. One that's been added since does, even if it's
    the same path again, or its file was only renamed.
  - the hold "moving it could change which pages are parts", on a name that the move numbered
  - a name straight after code, or in a `srcset` that isn't corrected, if an older version made the
    move. That version moved such files, so rule 9 comes before rule 1 there.
- A file is gone if a folder or a link has its new path. References to it keep that path.
- An undo removes no folder, and leaves one that's there alone. A folder whose files are all gone
  isn't made again. If the undo of an earlier move makes it, it gets its permissions then.
- A folder's permissions include its access control lists, and its owner and group where the system
  allows. It gets the same mode even if it can't have its group, and before its files come back. So
  a mode that keeps its new owner from writing stops the undo, unless that's root.
- A missing folder gets the default permissions if someone else removed it, or an older version did.
- `.nearby-undo` has paths, the SHA-256 of each corrected file, the removed folders' permissions and
  the `--page` patterns. It's damaged if any byte of it is changed, and then `move` and `undo`
  refuse. `plan` doesn't read it. A file of that name in any folder is ours, since it may be an
  inner site's.
