fn free_paths(wanted: [Str], taken: [Str]) -> List<Text> {
  taken_places = Set.of(taken.map(path => Place.of_path(path)))
  free_places(wanted.map(path => Place.of_path(path)), taken_places, Set())
    .map(place => place.path())
}

test "a name is kept if it's free, and otherwise gets the first free number" {
  expect free_paths(["a/x.png", "b/x.png"], []) == ["a/x.png", "b/x.png"]
  expect free_paths(["x.png", "x.png"], ["x.png", "x-3.png"]) == ["x-2.png", "x-4.png"]
  expect free_paths(["x.min.js", "LICENSE"], ["x.min.js", "LICENSE"]) == ["x.min-2.js", "LICENSE-2"]
}

test "a file keeps a reserved name, but isn't given one" {
  wanted = ["x.png", "x.png"].map(path => Place.of_path(path))
  expect free_places(wanted, Set(), Set.of(["x.png", "x-2.png"])).map(place => place.name)
    == ["x.png", "x-3.png"]
}

test "a numbered name isn't too long for the disk" {
  expect numbered("ñ".repeat(125) + "x.css", 2) == "ñ".repeat(124) + "-2.css"
  expect numbered("a." + "x".repeat(253), 2).size == 255
}

test "a number can be taken off again" {
  name = each("x.png", "x-2.min.js", "LICENSE", ".env", "a." + "x".repeat(40))
  expect unnumbered(numbered(name, each(2, 10))) == name.bytes
  expect unnumbered(each("x.png", "x-.png", "x-a.png")) is none
}
