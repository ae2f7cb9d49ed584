import ./support/model
import ./support/samples { as_slices, files_after, site_of }

fn moves_in(files: [(Str, Str)]) -> List<Text> {
  Plan.of(site_of(files)).moves.map((from, to) => "{from.path()} {to.path()}")
}

test "a helper moves down or up, and stays if it's at home" {
  files = [
    ("a/page.html", `<img src="/c/down.png"><img src="up.png"><img src="home.png">`),
    ("b/page.html", `<img src="/a/up.png">`),
    ("a/home.png", ""),
    ("a/up.png", ""),
    ("c/down.png", ""),
  ]

  expect moves_in(files) == ["a/up.png up.png", "c/down.png a/down.png"]
}

test "a moved script doesn't take a name that an import would guess" {
  page = `<script src="/c/x.js"></script><script>import "./x"</script>`
  expect moves_in([("a/page.html", page), ("c/x.js", "")]) == ["c/x.js a/x-2.js"]
}

test "a name is taken by a file, a folder, a link or a broken reference" {
  page = ("a/page.html", `<img src="/c/x.png">`)
  blocker = each(
    ("a/x.png", ""),
    ("a/x.png/inside", ""),
    ("a/x.png", "-> nowhere"),
    ("a/other.html", `<img src="x.png">`),
  )

  expect moves_in([page, blocker, ("c/x.png", "")]) == ["c/x.png a/x-2.png"]
}

test "a moved file doesn't take a name that a part's path has" {
  files = [
    ("a/page.html", "include '/p/top.html'\n<img src=/c/x.png>"),
    ("a/x.png", ""),
    ("c/x.png", ""),
    ("p/top.html", "<img src=x-2.png>"),
  ]

  expect moves_in(files) == ["c/x.png a/x-3.png"]
}

// An empty pattern stands for a run without --page.
fn expect_no_second_move(files: [(Str, Str)], page_pattern: Text = "") {
  patterns: List<Text> = if page_pattern == "" { [] } else { [page_pattern] }
  site = site_of(files, patterns)
  again = site_of(as_slices(files_after(site, Plan.of(site).moves)), patterns)
  expect Plan.of(again).moves.is_empty()
}

test "a second run moves nothing, though a move into --page's folder could make a part" {
  files = [
    ("a/page.html", `include "../c/s.css"`),
    ("c/s.css", "url(x.css)"),
    ("c/x.css", ""),
    ("old/x.css", "url(../c/y.png)"),
    ("c/y.png", ""),
  ]

  expect_no_second_move(files, "a/")
}

test "a second run moves nothing, though a numbered name could unmake a part" {
  files = [
    ("a/page.html", `include "../c/s.css"`),
    ("a/s.css", "url(../c/x.png)"),
    ("c/s.css", ""),
    ("c/x.png", ""),
  ]

  expect_no_second_move(files, each("", "a/", "a/s.css"))
}

test "a second run moves nothing, though a numbered name could make a part" {
  // c/s.css would become s-2.css. Either it's pulled in, or that name is.
  (page, style, pattern) = each(
    (`include "../c/s.css"`, "", "d/"),
    (`include "../c/s.css"`, "url(x.css)", "*-2.css"),
    ("<link href=/c/s.css><?php include 's-2.css';", "url(x.css)", "a/"),
  )

  files = [
    ("a/page.html", page),
    ("a/s.css/taken", ""),
    ("c/s.css", style),
    ("c/x.css", ""),
    ("c/y.png", ""),
    ("d/s-2.css", if style == "" { "url(../c/x.css)" } else { "" }),
    ("old/x.css", "url(../c/y.png)"),
  ]

  expect_no_second_move(files, each("", pattern))
}

test "a style that's pulled in still moves, if it has no relative path" {
  files = [("a/main.c", `#include "../c/s.css"`), ("c/s.css", "url(/c/x.png)"), ("c/x.png", "")]
  expect Plan.of(site_of(files, ["*.c"])).moves.size == 2
}

test "a part with no relative path is held only if its number would unmake another part" {
  files = [("a/p.html", `include "../c/s.css"`), ("c/s.css", "")]
  expect moves_in(files + [("d/s.css", "url(x)")]) == ["c/s.css a/s.css"]
  expect moves_in(files + [("a/s.css", "")]) == ["c/s.css a/s-2.css"]
  expect moves_in(files + [("a/s.css", "url(x)"), ("a/q.html", `include "s.css"`)])
    == ["c/s.css a/s-2.css"]
  expect moves_in(files + [("a/s.css", "url(x)")]).is_empty()
}

test "a second run moves nothing, though a part's namesake is leaving its home" {
  expect_no_second_move([
    ("a/p.html", `include "../c/s.css"`),
    ("a/s.css", ""),
    ("b/p.html", "<link href=../a/s.css><link href=../d/s.css>"),
    ("c/s.css", ""),
    ("d/s.css", "url(x)"),
  ])
}

test "a second run moves nothing on tangled sites, with --page or without" {
  set_time_limit(120s)
  seed = u64(each(0..6000))
  var site = model.made_up_site(seed)
  site.add_pulls(seed)
  files = site.written_out().entry_list()
  expect_no_second_move(
    files.map(file => (file.key[..], file.value[..])),
    each("", "a/", "b/", "x-2.css"),
  )
}

test "a moved file doesn't take a name that a page with a base, or a linked file, asks for" {
  asker = each(("p.html", "<base href=/a/><img src=x-2.png>"), ("d/s.css", "url(x-2.png)"))
  files = [
    asker,
    ("a/page.html", "<img src=/c/x.png>"),
    ("a/s.css", "-> ../d/s.css"),
    ("a/x.png", ""),
    ("c/x.png", ""),
  ]

  expect moves_in(files) == ["c/x.png a/x-3.png"]
}

test "a moved file doesn't take a name that a script or a list of pictures asks for" {
  page = "<img src=/c/x.png>"
    + each(`<script>img.src = "x-2.png"</script>`, `<img data-srcset="s.png 1x, x-2.png 2x">`)
  expect moves_in([("a/page.html", page[..]), ("a/x.png", ""), ("c/x.png", "")])
    == ["c/x.png a/x-3.png"]
}

test "whatever would hold a file of some name also keeps a moved file from taking it" {
  (name, numbered) = each(("x.js", "x-2.js"), ("año 1.min.js", "año 1.min-2.js"), ("x-1", "x-1-2"))
  (asker, line) = each(
    ("d/p.html", `<script>img.src = "NAME"</script>`),
    ("d/p.html", `<img data-src="../a/NAME?v=1">`),
    ("d/p.html", `<img src="top/a/NAME">`),
    ("d/p.html", `<base href=/a/><img src="NAME">`),
    ("d/p.php", `<?php echo "<img src='$base/NAME'>";`),
    ("d/s.txt", `include "top/../site/a/NAME"`),
    ("d/s.json", `["..\/a\/NAME"]`),
  )

  text = line.replace(
    "NAME",
    if asker == "d/s.txt" { numbered } else { each(numbered, numbered.percent_encode()) },
  )
  (page, taken, moving, other) = ("<a href='/c/{name}'>", "a/{name}", "c/{name}", "e/{numbered}")
  files = [
    (asker, text[..]),
    ("d/top", "-> ../../site"),
    ("a/p.html", page[..]),
    (taken[..], ""),
    (moving[..], ""),
  ]
  expect holds.holds_in(site_of(files + [(other[..], "")])).last() is some(some(:named(0, 1)))
  expect Plan.of(site_of(files)).moves.values().map(place => place.name)
    == [numbered.replace("-2", "-3")]
}

test "no kind of page moves, though another page is its only user" {
  name = "x." + each("html", "htm", "xhtml", "shtml", "php", "HTML")
  page = "<a href=/c/{name}>"
  expect moves_in([("a/page.html", page[..]), ("c/{name}"[..], "<img src=/y>"), ("y", "")])
    == ["y c/y"]
}

test "a numbered name doesn't give a page a base" {
  // c/s.txt would become s-2.txt. Either that name has a base, or it's pulled in.
  (name, text, other) = each(
    ("c/s.txt", "", ("d/s-2.txt", "<base href=/>")),
    ("c/s.svg", "<base href=/>", ("d/p.html", `include "s-2.svg"`)),
  )

  page = if text == "" { "include '../{name}'" } else { "<a href=../{name}>" }
  taken = name.replace("c/", "a/") + "/taken"
  expect moves_in([("a/p.html", page[..]), (taken[..], ""), (name, text), other])
    == ["{name} {name.replace("c/s", "a/s-3")}"]
}

// Follows a path a name at a time, as Linux does. `way` is a link, or PHP's variable, for lib/sub.
fn reached(site: Site, start: [Text], path: Str, way: Str) -> Int? {
  var folder = copy start
  for part in path.split('/') {
    if not site.folders.has(folder.join("/")) { return none }
    if part == way and (folder == ["a"] or way == "$base") {
      folder = ["lib", "sub"]
    } else if part == ".." {
      _ = try folder.pop()
    } else if part != "." {
      folder.push(part)
    }
  }

  site.ids.get(Place.of_path(folder.join("/")))
}

test "a path reaches the same file after the moves, whatever its steps pass through" {
  set_time_limit(120s)
  (user, way, opening, closing) = each(
    ("a/p.html", "way", `include "`, `"`),
    ("a/s.txt", "way", `include "`, `"`),
    ("a/p.php", "$base", `<?php echo "<img src='`, `'>";`),
  )

  steps = List.filled_by(each(1..=4), _ => each(way, "..", "a", "lib"))
  path = "{steps.join("/")}/{each("x", "q.html")}"
  var files = [
    (user, "{opening}{path}{closing}"),
    ("b/p.html", "<a href=/a/s.txt><a href=/x><a href=/a/x><a href=/lib/x><a href=/lib/sub/x>"),
  ].map(((name, text)) => (copy name, copy text))

  for name in ["x", "a/x", "lib/x", "lib/sub/x", "q.html", "lib/q.html"] { files.push((name, "")) }
  if way == "way" { files.push(("a/way", "-> ../lib/sub")) }
  site = site_of(as_slices(files))
  target = site.files[reached(site, ["a"], path, way) else return].place

  moves = Plan.of(site).moves
  moved = files_after(site, moves)
  new_path = moved[0].1.trim_prefix(opening).trim_suffix(closing)
  after = site_of(moved.map(((name, _)) => (name[..], "")) + [("a/keep", ""), ("lib/sub/keep", "")])
  found = reached(after, place_after(moves, site.files[0].place).folder, new_path, way)
  expect found.map(id => copy after.files[id].place) == place_after(moves, target)
}
