fn read_in_a(written: [u8], style: Style = :attribute) -> Text {
  match meaning(written, style, ["a"]) {
    :local(place) => place.path()
    :elsewhere => "(elsewhere)"
    :unclear => "(unclear)"
  }
}

fn spell_in_a(written: [u8], target: Str, style: Style = :attribute) -> Text {
  as_text(respelled(written, style, ["a"], Place.of_path(target), true))
}

test "a path is relative to its file, or to the top of the site" {
  expect read_in_a("x.css") == "a/x.css"
  expect read_in_a("./b/../../c//x.css") == "c/x.css"
  expect read_in_a("/c/x.css") == "c/x.css"
  expect read_in_a("b/") == "a/b/"
  expect read_in_a("..") == ""
}

test "escapes are undone" {
  expect read_in_a("my%20a&ntilde;o.png") == "a/my año.png"
  expect read_in_a(`..\c\x.png`) == "c/x.png"
  expect read_in_a(['a', 0xf1, 'o']) == "a/año"
  expect read_in_a(`my\ logo\(1\).png`, :stylesheet) == "a/my logo(1).png"
  expect read_in_a("100%20#.h", :include_line) == "a/100%20#.h"
}

test "other sites and packages aren't files of ours" {
  expect read_in_a(each("https://x.pe/a", "//x.pe/a", "mailto:a@x.pe", "")) == "(elsewhere)"
  expect read_in_a("lodash/get.js", :js_import) == "(elsewhere)"
  expect read_in_a("/usr/include/x.h", :include_line) == "(elsewhere)"
}

test "what can't be followed is unclear" {
  expect read_in_a(each("../../x", "/../x", "{"\{"}name}.png", "100%.png", "b%2Fx")) == "(unclear)"
  expect read_in_a(`\61.png`, :stylesheet) == "(unclear)"
}

test "a query or a fragment isn't part of the path" {
  expect path_size("x.css?v=2#a", :attribute) == 5
  expect path_size("x.svg#a", :stylesheet) == 5
  expect path_size("a&#241;o", :attribute) == 8
  expect path_size("x#.h", :include_line) == 4
}

test "a new path keeps the manner of the old one" {
  expect spell_in_a("../c/x.css", "a/x.css") == "x.css"
  expect spell_in_a("./c/x.css", "a/x.css") == "./x.css"
  expect spell_in_a("/c/x.css", "a/x.css") == "/a/x.css"
  expect spell_in_a("../c/x y.js", "a/x y.js", :js_import) == "./x y.js"
  expect spell_in_a("../c/año.png", "año.png") == "../año.png"
  expect spell_in_a("../c/a%C3%B1o.png", "año.png") == "../a%C3%B1o.png"
  expect spell_in_a("../a/", "a/") == "./"
}

table Name | text: Str {
  plain    | "a"
  other    | "b"
  spaced   | " my (1)"
  spanish  | "año"
  marked   | "c#:50%?&amp;"
}

test "a respelled path leads to its target" (
  folder: List<Name>,
  target_folder: List<Name>,
  name: Name?,
  style: Style,
) {
  start: List<Text> = folder.map(part => copy part.text)
  target = Place { folder: target_folder.map(part => copy part.text), name: name?.text else "" }
  written = respelled(each("x", "./x", "ñ"), style, start, target, each(true, false))
  expect path_size(written, style) == written.size
  expect meaning(written, style, start) == :local(target)
}
