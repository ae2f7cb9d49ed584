import ./support/samples { site_of }
import ./support/reference_lines

fn after(path: Str, text: Str, moves: [(Str, Str)]) -> Text? {
  (try first_file_after(site_of([(path, text)]), moves)).utf8_lossy()
}

fn first_file_after(site: sites.Site, pairs: [(Str, Str)]) -> List<u8>? {
  moves = Map.of(pairs, ((from, to)) => (Place.of_path(from), Place.of_path(to)))
  corrected(site.files[0], moves, Detours.of(site, moves))
}

test "a moved include line keeps a detour that still opens, or that never did" {
  (detour, expected) = each(
    ("only_here/..", some("include 'g'")),
    ("link/..", some("include 'g'")),
    ("both/..", none),
    ("nowhere/..", none),
  )

  text = "include '{detour}/g'"
  others = ["c/g", "c/only_here/k", "c/both/k", "c/link/k", "a/both/k"].map(path => (path, ""))
  site = site_of([("c/f", text[..]), ("a/link", "-> ../elsewhere")] + others)
  expect first_file_after(site, [("c/f", "a/f"), ("c/g", "a/g")])?.utf8_lossy() == expected
}

test "only the paths change" {
  page = "<img src='../c/x.png?v=1#a'>\r\n<img src = ./../a/y.png>ñ"
  expect after("a/p.html", page, [("c/x.png", "a/x-2.png")])
    == "<img src='x-2.png?v=1#a'>\r\n<img src = ./../a/y.png>ñ"
}

test "a file that moves still points at what stayed, even if that's missing" {
  expect after("c/s.css", "url(x.png) url(/c/x.png) url(img/)", [("c/s.css", "a/b/s.css")])
    == "url(../../c/x.png) url(/c/x.png) url(../../c/img/)"
}

test "files that move together need no change" {
  expect after("c/s.css", "url(./x.png)", [("c/s.css", "s.css"), ("c/x.png", "x.png")]) is none
}

test "a path that an include line can't hold is refused" {
  expect after("c/old", `include "x"`, [("c/x", `say "hi"/x`)]) fails Unspellable { path: "c/old" }
}

test "a style attribute's quotes and letters may be entities" {
  quote = each("", "'", "&quot;", "&#39;")
  page = "<p style=\"cursor: url({quote}../c/{each("a&ntilde;o", "a&#241;o")}.png{quote})\">"
  expect after("a/p.html", page, [("c/año.png", "año.png")])
    == "<p style=\"cursor: url({quote}../a%C3%B1o.png{quote})\">"
}

test "a path that would end its own quotes is refused" {
  expect after("c/old", "include 'x'", [("c/x", "it's/x")]) fails Unspellable { path: "c/old" }
}

// Windows-1252 is Latin-1, and a few signs more.
fn in_windows_1252(text: Str) -> List<u8> {
  text.char_list().map(char => match char {
    '€' => 0x80
    '’' => 0x92
    '–' => 0x96
    else => u8(Int(char))
  })
}

fn bytes_after(path: Str, text: [u8], from: Str, to: Str) -> List<u8>? {
  site = sites.Site.of([sites.Item { path, content: :text(text) }])
  first_file_after(site, [(from, to)])
}

test "an import in a Latin-1 page isn't written in UTF-8" {
  page = in_windows_1252(`<script>import "../c/menú.js"</script>`)
  expect bytes_after("a/p.html", page, "c/menú.js", "a/menú.js")?.utf8_lossy()
    == `<script>import "./men%C3%BA.js"</script>`
}

test "a Latin-1 page may have Windows's signs in a path" {
  page = in_windows_1252(`<img src="../c/a–b.png">`)
  expect bytes_after("a/p.html", page, "c/a–b.png", "a/a–b.png")?.utf8_lossy()
    == `<img src="a%E2%80%93b.png">`
}

test "a browser reads a corrected path rightly, in the encoding that its file has" {
  form = each(reference_lines.Form.all.filter(form => form.reader.is_url()))
  wording = reference_lines.Wording { form, escapes: each(reference_lines.Escapes.all) }
  (name, folder) = (each("x.js", "menú.js", "a–b’€.js"), each("d", "año"))
  path = match form.holder {
    :markup => "a/p.html"
    :style => "a/s.css"
    :script | :any_text => "a/m.js"
  }

  (is_utf8, heading) = each((true, "Perú\n"), (false, "Perú\n"), (false, ""))
  text = heading + wording.line("/c/{name}")
  bytes = if is_utf8 { copy text.bytes } else { in_windows_1252(text) }
  changed =
    bytes_after(path, bytes, "c/{name}", "{folder}/{name}") else panic("it wasn't corrected")

  // A module is always UTF-8, but a page or a style that's all ASCII may declare any encoding.
  line = changed.cut_last('\n').1 else changed
  if not is_utf8 and not (form.holder is :script and bytes.is_ascii()) { expect line.is_ascii() }
  expect wording.path_in(line.utf8_lossy()) == "/{folder}/{name}"
}
