# Notes

## Rules that must always hold
1. Whatever a page or a helper reached before a move or an undo, it reaches afterwards. That goes
   for a reference, an include line that steps out of a folder, a path in a part, a path that breaks
   off, a name straight after code, a list of pictures such as `srcset`, a manifest's start_url, a
   style's variable and a path to a folder.
2. A moved file sits in the deepest folder that contains all its users. Files that include each
   other go there together.
3. Pages never move.
4. Nothing of mine is lost. A name clash or an undo never overwrites a file, an undo loses no edit,
   removing a folder removes nothing that was in it, and runs at the same time never lose or mix up
   a file's text.
5. A second run moves nothing.
6. Nothing in my files changes but the paths in references, and looking at the plan changes nothing.
7. If a move or an undo is cut short, my pages still work, and the next run of that command finishes
   the job. An undo then goes no further.
8. A helper is never listed as unused if a part names it, or a page reaches it by a path that breaks
   off, a list of pictures, a manifest's start_url or a style's variable.
9. If nothing has changed since a move, `undo` gives back every file's path, bytes and permissions,
   and leaves nothing extra. It gives each removed folder its permissions back.
10. `.nearby-undo` has none of my files' text except paths.
11. If nothing gets in the way, `move` removes just the folders that `plan` lists.
12. A move takes no file out of a guarded folder.

## Other rules
- An unused file is no user: a style that no page reaches doesn't keep its pictures near it. Its
  references are still corrected.
- On a name clash, the file still goes to its home, under a numbered name such as `logo-2.png`.
- A pull makes a part even in a comment, an unused file or the page itself, and even if its path
  leads elsewhere. Each quoted string in its path's expression counts, and so does a template string
  or a path with a jQuery selector after it. In a script's file or a page's own script, `require`
  counts only for markup. Node's `readFile` doesn't count. An expression is read no further than 16
  more pulls.
- A file with relative paths may be a part only because a namesake that has none is pulled in. That
  namesake is held if it would need a number, or if there's a second like it. And no moved file
  gets a number that would make a part of a file with relative paths. Otherwise a second run could
  find other parts, and move more.
- A helper is held if its name follows a quote, a slash, `(`, `=`, `?>` or `}` in any other text
  file, outside the references that we correct. That holds every helper of that name, and the one
  that names it. A full `https://` address counts, since it may be this site's. The name may have
  the escapes of a URL, a page, a script or a style in it, and so may one that's pulled in.
- A path that breaks off may have the same escapes, and PHP's `{$n}` is a break too. A `.` is PHP's
  in a .php page, and after `<?php` or `<?=` in any file. A reference that reaches a file doesn't
  break off. A moved file may still come to fit such a path, by its new folder or its number.
- In a .php page, a broken reference with a `$` or a `'` in it may be code, as `$base/logo.png` is.
  So may one with a `..` after such a sign. It isn't changed or listed as broken, and it holds every
  helper that it names. So does an include line with a `..` after a link, which also holds its file.
- Whatever a link's last name matches is held, be it a file or a folder. A link that ends in `.` or
  `..` holds everything. Links, pipes and devices never move, and nothing outside FOLDER is read.
- The references of a linked file, a page with `<base href>` or a UTF-16 file aren't corrected. They
  hold the files that they name. A base counts even in the page's own script.
- A page that pulls in a `<base href>`, through any chain of pulls, has its relative paths treated
  as a part's are. A helper is held if its name is pulled in and a file of that name brings a base.
  In a site with a base, no numbered name is one that's pulled in or that brings a base.
- A helper is held if it has a path that leaves FOLDER, a template for a path, a computed import, or
  an import that names no file. `import "./menu"` also holds menu.js and menu/index.js.
  In a part, a linked file or a page with a base, or through a link, it holds every menu.js and
  index.js.
- With `--page`, a helper is held if its name is pulled in, and a file of that name has relative
  paths and could be a page in some folder or once it's numbered. Nor is a numbered name then one
  that's pulled in, or that a file with relative paths has.
- A style's path with a backslash escape, other than of a space or a bracket, isn't corrected. It
  holds its file, and every helper of its last name.
- A helper reads a variable even through others, as with `--b: var(--a)`, and even in a script.
- If one member of a group is held, all are. What a held file uses goes near the held file.
- A helper that's held because something names it or links to it counts as used.
- A URL that isn't UTF-8 is read as Windows-1252. A corrected one has %XX for its letters such as ñ,
  unless it had them in UTF-8, or it's an import in a file that's surely UTF-8.
- A reference in a comment counts, and is corrected.
- An include line that never opened, such as `include "nowhere/../g.txt"`, is still a reference, and
  isn't listed as broken if its plain path reaches a file. A move corrects it only if it would come
  to mean another place, and so makes it open.
- A broken reference keeps its target, and no moved file takes that name. Nor does one take the name
  of a file that leaves in the same run, or a name that ends a path that can't be corrected, such as
  a part's relative path.
- If a corrected path can't be written, as with a quote in an include line's folder, `move` fails
  before anything moves. So does a file that can't be read, and a `--page` that matches nothing.
- Unused files are never removed. Hidden files aren't listed as unused, but hidden folders are
  listed as emptied. The folders .git, .hg and .svn aren't read.
- Our own leftover drafts don't keep a folder, and one that has nothing else was already empty.
- The run that finishes a move removes the folders that it empties. Like that move's files, they
  aren't listed.
- An emptied folder stays, unlisted, if a path would still step out of a folder of its name, as
  `include "../common/../x.txt"` does. Linux can't follow that without the folder (rule 1). Links
  and paths that can't be corrected count too, but a URL or an import that we follow doesn't.
- It also stays if its name ends a reference that's in a part, is under a base or has a placeholder,
  as `href="fotos/"` may (rule 1), or if a helper that's held when it needs a number has its name
  (rule 5).
- A quoted path that keeps a folder is on one line, and may be a template string. Its pieces may
  have the escapes that a held name may, and a query or a fragment after them.
- Files keep their permissions, even a bit such as set-user-ID if they can keep their owner. A
  corrected file is a new file, so its other hard links keep the old text, even after an undo.
- `.nearby-moves` and files or empty folders that begin with `.nearby-draft-` are ours, and `move`
  removes them. A `.nearby-moves` that names such a draft is refused as damaged.
- A run takes a shared `flock` on each folder above FOLDER, so it also waits while another program
  has one of those locked. It passes over one that it may not read, and so wouldn't wait for another
  user's run on that one.
- `plan` waits for a move or an undo on its own folder or above it. It doesn't take turns with one
  further in, and may then fail or be out of date. It refuses while a move is unfinished.
- A run stops if a file that it has to replace or remove is edited meanwhile, or is open for
  writing. If a file and its new copy then differ, the next run keeps both, lists them and exits
  with 1. On a disk that can't swap two files, an edit in the last instant can be lost.
- If a file that an unfinished run was moving has since come to be held, for any reason, the next
  run gives that move up, keeps the file and any new copy, lists them and exits with 1.

## Other rules of `undo`
- It reads the site with the `--page` patterns of the move that it takes back. A file that the move
  moved is never a page.
- A path that breaks off stops nothing if the move made it fit. One that's been added since does,
  even if it's the same path again, or its file was only renamed. Nor does a name that the move
  numbered hold a file because "moving it could change which pages are parts".
- A guard stops no file going back, even one that was added after the move.
- A name straight after code, or in a `srcset` that isn't corrected, doesn't stop the undo of a move
  that an older version made. That version moved such files, so rule 9 comes before rule 1 there.
- An include line that never opened gets its old spelling back, so rule 9 comes before rule 1 there.
  The undo of an older version's move can't tell that it never opened, and writes the plain path.
- A file that's held can't go back even if it's unused, and nor can the rest of its group.
- A file can't go back if an import that works could then find it first, as `import "./menu"` could
  find menu.js before menu/index.js. That's worded as a hold, and keeps rule 1.
- A path to an old place that holds its file by the rules of `move` does stop it, such as one in a
  script, or an include line that makes a part of it.
- A file is gone if a folder or a link has its new path. References to it keep that path.
- A folder whose files are all gone isn't made again. If the undo of an earlier move makes it, it
  gets its permissions then.
- A folder's permissions include its access control lists. It gets the same mode even if it can't
  have its group, and before its files come back. So a mode that keeps its new owner from writing
  stops the undo, unless that's root.
- A missing folder gets the default permissions if someone else removed it, or an older version did.
- `.nearby-undo` knows a corrected file by its SHA-256, and is damaged if any byte of it is changed.
  A file of that name in any folder is ours, since it may be an inner site's. `plan` doesn't read
  it.
- The run that finishes an undo reports the whole of it. If a file has since come to be held, or
  differs from its copy at the old path, that run keeps both, lists them and exits with 1. The next
  `undo` then tries those files again.
