import ./samples { site_of }

fn after(path: Str, text: Str, moves: [(Str, Str)]) -> Text? {
  pairs = moves.map(((from, to)) => (Place.of_path(from), Place.of_path(to)))
  (try corrected(site_of([(path, text)]).files[0], Map.of_pairs(pairs))).utf8_lossy()
}

test "only the paths change" {
  page = "<img src='../c/x.png?v=1#a'>\r\n<img src = ./../a/y.png>ñ"
  expect after("a/p.html", page, [("c/x.png", "a/x-2.png")])
    == "<img src='x-2.png?v=1#a'>\r\n<img src = ./../a/y.png>ñ"
}

test "a file that moves still points at what stayed, even if that's missing" {
  expect after("c/s.css", "url(x.png) url(/c/x.png) url(img/)", [("c/s.css", "a/b/s.css")])
    == "url(../../c/x.png) url(/c/x.png) url(../../c/img/)"
}

test "files that move together need no change" {
  expect after("c/s.css", "url(./x.png)", [("c/s.css", "s.css"), ("c/x.png", "x.png")]) is none
}

test "a path that an include line can't hold is refused" {
  expect after("c/old", `include "x"`, [("c/x", `say "hi"/x`)]) fails Unspellable { path: "c/old" }
}

test "a style attribute's quotes and letters may be entities" {
  quote = each("", "'", "&quot;", "&#39;")
  page = "<p style=\"cursor: url({quote}../c/{each("a&ntilde;o", "a&#241;o")}.png{quote})\">"
  expect after("a/p.html", page, [("c/año.png", "año.png")])
    == "<p style=\"cursor: url({quote}../a%C3%B1o.png{quote})\">"
}

test "a path that would end its own quotes is refused" {
  expect after("c/old", "include 'x'", [("c/x", "it's/x")]) fails Unspellable { path: "c/old" }
}
