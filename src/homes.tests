import ./support/samples { site_of }

fn homes_of(files: [(Str, Str)]) -> List<Text> {
  Homes.of(site_of(files)).standings.map(standing => match standing {
    :unused => "unused"
    :fixed => "fixed"
    :placed(home) => "/{home.folder.join("/")}"
  })
}

test "use is followed along chains, to the folder that all users share" {
  files = [
    ("t/a/page.html", `<link href="/common/a.css">`),
    ("t/b/page.html", `<link href="/common/b.css">`),
    ("common/a.css", "url(both.png) url(a.png)"),
    ("common/b.css", "url(both.png)"),
    ("common/a.png", ""),
    ("common/both.png", ""),
  ]

  expect homes_of(files) == ["fixed", "fixed", "/t/a", "/t/b", "/t/a", "/t"]
  expect Homes.of(site_of(files)).standings[5] is :placed(home)
    and home.chains == [Chain { origin: 0, user: 2 }, Chain { origin: 1, user: 3 }]
}

test "files that include each other have one home" {
  files = [
    ("t/a/page.html", `<link href="/common/a.css">`),
    ("t/b/page.html", `<link href="/common/b.css">`),
    ("common/a.css", `@import "b.css"`),
    ("common/b.css", `@import "a.css"; @import "b.css"`),
  ]

  expect homes_of(files) == ["fixed", "fixed", "/t", "/t"]
  expect Homes.of(site_of(files)).groups.all.last() == Group { members: [2, 3], users: [0, 1] }
}

test "an unused file isn't a user" {
  files = [("a/page.html", `<img src="/c/x.png">`), ("c/old.css", "url(x.png)"), ("c/x.png", "")]
  expect homes_of(files) == ["fixed", "unused", "/a"]
}

test "a picture that links back to its page isn't in a group with it" {
  files = [("a/page.html", `<img src="/c/map.svg">`), ("c/map.svg", `<a href="/a/page.html">`)]
  expect homes_of(files) == ["fixed", "/a"]
}
