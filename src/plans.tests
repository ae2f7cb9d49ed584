import ./samples { site_of }

fn moves_in(files: [(Str, Str)]) -> List<Text> {
  Plan.of(site_of(files)).moves.map((from, to) => "{from.path()} {to.path()}")
}

test "a helper moves down or up, and stays if it's at home" {
  files = [
    ("a/page.html", `<img src="/c/down.png"><img src="up.png"><img src="home.png">`),
    ("b/page.html", `<img src="/a/up.png">`),
    ("a/home.png", ""),
    ("a/up.png", ""),
    ("c/down.png", ""),
  ]

  expect moves_in(files) == ["a/up.png up.png", "c/down.png a/down.png"]
}

test "a moved script doesn't take a name that an import would guess" {
  page = `<script src="/c/x.js"></script><script>import "./x"</script>`
  expect moves_in([("a/page.html", page), ("c/x.js", "")]) == ["c/x.js a/x-2.js"]
}

test "a name is taken by a file, a folder, a link or a broken reference" {
  page = ("a/page.html", `<img src="/c/x.png">`)
  blocker = each(
    ("a/x.png", ""),
    ("a/x.png/inside", ""),
    ("a/x.png", "-> nowhere"),
    ("a/other.html", `<img src="x.png">`),
  )

  expect moves_in([page, blocker, ("c/x.png", "")]) == ["c/x.png a/x-2.png"]
}

test "a moved file doesn't take a name that a part's path has" {
  files = [
    ("a/page.html", "include '/p/top.html'\n<img src=/c/x.png>"),
    ("a/x.png", ""),
    ("c/x.png", ""),
    ("p/top.html", "<img src=x-2.png>"),
  ]

  expect moves_in(files) == ["c/x.png a/x-3.png"]
}
