// The small sites that several whole-run tests share, and what's expected of them.
import ./disk { reached_from }

pub const lima: [(Str, Str)] = [
  ("food/index.html", `<link href="../common/base.css"><img src="../common/logo.png?v=2">`),
  ("food/logo.png", "\0the restaurant's logo"),
  ("tours/index.html", `<link href="/common/tours.css"><script src="../common/map.js"></script>`),
  ("common/base.css", "p"),
  ("common/logo.png", "\0the team's logo"),
  ("common/map.js", `import "./pins.js"`),
  ("common/old.css", "url(logo.png)"),
  ("common/pins.js", `import "./map.js"`),
  ("common/tours.css", `@import "base.css";`),
]

pub const lima_report = """
  Moves:
    common/base.css -> base.css
    common/logo.png -> food/logo-2.png (its name is taken there)
    common/map.js -> tours/map.js
    common/pins.js -> tours/pins.js
    common/tours.css -> tours/tours.css

  Groups that include each other:
    tours/map.js, tours/pins.js

  Shared:
    base.css can go no deeper, as its users include
      tours/index.html, through tours/tours.css
      food/index.html

  Unused:
    common/old.css
    food/logo.png


  """

pub const lima_after: [(Str, Str)] = [
  ("base.css", "p"),
  ("common/old.css", "url(../food/logo-2.png)"),
  ("food/index.html", `<link href="../base.css"><img src="logo-2.png?v=2">`),
  ("food/logo-2.png", "\0the team's logo"),
  ("food/logo.png", "\0the restaurant's logo"),
  ("tours/index.html", `<link href="/tours/tours.css"><script src="map.js"></script>`),
  ("tours/map.js", `import "./pins.js"`),
  ("tours/pins.js", `import "./map.js"`),
  ("tours/tours.css", `@import "../base.css";`),
]

pub const lima_undone = """
  Moves:
    base.css -> common/base.css
    food/logo-2.png -> common/logo.png
    tours/map.js -> common/map.js
    tours/pins.js -> common/pins.js
    tours/tours.css -> common/tours.css

  Put back 5 files, and corrected references in 4.

  """

pub fn expect_pages_work() {
  expect reached_from("food/index.html") == ["p", "\0the team's logo"]
  expect reached_from("tours/index.html", 3) == ["p"]
  expect reached_from("common/old.css") == ["\0the team's logo"]
}

pub const tours: [(Str, Str)] = [
  (
    "tours/index.html",
    "<link href=\"./../common/tours.css\">\n<img src=\"../common/logo.png\">\n<img src=\"logo.png\">\n",
  ),
  ("tours/logo.png", "tours\n"),
  ("common/tours.css", "p \{ background: url(mapa.png) }\n"),
  ("common/logo.png", "logo\n"),
  ("common/mapa.png", "mapa\n"),
  ("common/viejo.png", "viejo\n"),
]

pub const two_pictures: [(Str, Str)] = [
  ("a/p.html", "<img src=../c/d/x.png><img src=../c/e/y.png>"),
  ("c/d/x.png", "x"),
  ("c/e/y.png", "y"),
]

pub const odd_spellings: [(Str, Str)] = [
  ("a/p.html", "<img src=./../c/%78.png?secret><img src=../c//y.png> secret"),
  ("c/x.png", "secret"),
  ("c/y.png", "secret"),
]

pub const plaza: [(Str, Str)] = [
  ("tours/index.html", "<link href=\"../common/css/tours.css\">\n"),
  ("common/css/tours.css", "p \{ background: url(../img/2026/plaza.jpg) }\n"),
  ("common/img/2026/plaza.jpg", "plaza\n"),
]
