import random
import ./support/samples { site_of }
import ./sites { Item }

fn holds_of(files: [(Str, Str)]) -> List<Hold?> { holds_in(site_of(files)) }

test "a page with a base holds every file that it names" {
  expect holds_of([
    ("a/p.html", "<base href=/c/><img srcset='y 1x, x 2x'>"),
    ("c/x", ""),
    ("x", ""),
  ]) == [none, :named(0, 1), :named(0, 1)]
}

test "a page in UTF-16 holds what it names" {
  wide = "<p>\n<img src=../c/x>".bytes.flat_map(byte => [byte, 0])
  site = Site.of([
    Item { path: "a/p.html", content: :text([0xff, 0xfe] + wide) },
    Item { path: "c/x", content: :binary },
  ])

  expect holds_in(site) == [none, :named(0, 2)]
}

test "a page in UTF-16 holds a name that Latin-1 can't spell" {
  is_little = each(true, false)
  wide = "\u{feff}<img src=a–b>".to_utf16().flat_map(unit => {
    if is_little { unit.le_bytes() } else { unit.be_bytes() }
  })

  site =
    Site.of([Item { path: "p.html", content: :text(wide) }, Item { path: "a–b", content: :binary }])
  expect holds_in(site) == [none, :named(0, 1)]
}

test "a path that leaves the site or is computed holds its file" {
  expect holds_of([("c/a.css", "url(../../x)"), ("c/b.js", "\nimport(name)")])
    == [:own_path(1), :own_path(2)]
}

test "a link holds what it leads to, and all that this names" {
  link = ("a/link", each("-> ../c/s.css", "-> /home/ana/site/c/"))
  expect holds_of([link, ("c/s.css", "url(../d/x)"), ("d/x", ""), ("d/y", "")])
    == [:linked("a/link"), :named(0, 1), none]
}

test "a link is the reason before a name or a path that breaks off" {
  script = each(`"../c/x.js"`, `"../c/x" + n`)
  expect holds_of([("a.js", script), ("c/x.js", ""), ("way", "-> c/x.js")])[1] == :linked("way")
}

test "the last import that guesses a file is the reason before a link or a name" {
  files = [
    ("a.html", `<script>load("x.js")</script>`),
    ("b.html", `<script>import "./x"</script>`),
    ("c.html", "<script>import './x'\nimport './x'</script>"),
    ("x.js", ""),
  ]

  expect holds_of(files + [("way", each("-> x.js", "-> away"))])[3] == :named(2, 2)
}

test "of a path that breaks off and a name or an import, the earlier is the reason" {
  (stub, other) = (`"./x" + n`, each(`"x.js"`, `import "./x"`))
  (first, second) = each((stub, other), (other, stub))
  expect holds_of([("a.js", first), ("b.js", second), ("x.js", "")])[2] == :named(0, 1)
}

test "of a file's own paths, a loose one is the reason, and then a doubtful one and a mention" {
  lines = [`load("y.png")`, `import "./gone"`, "import(name)"]
  count = each(1..=3)
  script = lines[..count].join("\n")
  expect holds_of([("a.js", script[..]), ("y.png", "")])[0] == :own_path(count)
}

test "a path that breaks off, a start_url or a variable is the reason if its line is earlier" {
  (line, loose) = (each(`"./y" + n`, `"start_url": "./"`, "var(--bg)"), "import(name)")
  script = each("{line}\n{loose}", "{loose}\n{line}")
  files = [("a.js", script[..]), ("p.html", "<p style='--bg: url(z)'>"), ("y.png", "")]
  expect holds_of(files)[0] == :own_path(1)
}

test "a reference through a link holds what it names" {
  files = [("a/p.html", "<img src=top/c/x>"), ("a/top", "-> ../../site"), ("c/x", "")]
  expect holds_of(files) == [none, :named(0, 1)]
}

test "a file's own name holds only the other files of that name" {
  expect holds_of([("c/s.css", "/* c/s.css */")]) == [none]
  expect holds_of([("c/s.css", "/* c/s.css */"), ("d/s.css", "")]) == [:own_path(1), :named(0, 1)]
}

test "an import that names no file holds its script, and what it may mean" {
  files = [("c/a.js", "require('./b')"), (each("c/b.js", "c/b/index.js"), ""), ("d/b.js", "")]
  expect holds_of(files) == [:own_path(1), :named(0, 1), none]
}

test "a part holds every helper of its paths' last names, however they're written" {
  part = each(
    `<img src="a&ntilde;o.png">`,
    `<img srcset="x 1x, a%C3%B1o.png?v=2 2x">`,
    `<p style="background: url(../../../año.png)">`,
  )

  files = [("p/top.html", part), ("c/año.png", ""), ("d/año.png", ""), ("old", "fetch('top.html')")]
  expect holds_of(files) == [none, :named(0, 1), :named(0, 1), none]
}

test "a helper that's pulled in is a part, as it is if --page makes it a page" {
  files = [("p/top.svg", "<image href=x />"), ("p/x", ""), ("a.html", `include "p/top.svg"`)]
  expect holds_of(files) == [:own_path(1), :named(0, 1), none]
  expect holds_in(site_of(files, ["*.svg"])) == [none, :named(0, 1), none]
}

test "a page in UTF-16 can pull in a part" {
  wide = "fetch('top.html')".bytes.flat_map(byte => [byte, 0])
  site = Site.of([
    Item { path: "top.html", content: :text(concat(["<img src=x>"])) },
    Item { path: "x", content: :binary },
    Item { path: "p.html", content: :text([0xff, 0xfe] + wide) },
  ])

  expect holds_in(site) == [none, :named(0, 1), none]
}

test "an import in a part holds the scripts that a bundler would try" {
  part = ("p/top.html", "<script>fetch('top.html'); import './b'; import './a.js'</script>")
  script = each("c/b.js", "c/b/index.js", "c/a.ts")
  expect holds_of([part, (script, ""), ("c/other.js", "")]) == [none, :named(0, 1), none]
}

test "an import in a part holds no index if it has an extension" {
  part = ("p/top.html", "<script>fetch('top.html'); import './a.js'</script>")
  expect holds_of([part, ("c/index.js", "")]) == [none, none]
}

test "a path that PHP puts together holds the helper that it ends with" {
  code = each(
    `echo "<img src='$base/c/x.png'>";`,
    `echo '<img src="'.BASE.'/c/x.png">';`,
    `echo '<img src=\'../c/x.png\'>';`,
  )

  expect holds_of([("a/p.php", "<?php {code}"), ("c/x.png", "")]) == [none, :named(0, 1)]
}

test "a PHP page's other paths hold nothing, though they're odd or broken" {
  page = `<img src="../c/o'$.png"><img src="gone/x.png">`
  expect holds_of([("a/p.php", page), ("c/o'$.png", ""), ("c/x.png", "")]) == [none, none, none]
}

test "a style's path with escapes that we don't follow holds what it names" {
  path = each(`a\f1o.png`, `a\0000F1 o.png`, `\61 ño\.png`)
  files = [("a/s.css", "url('../c/{path}')"), ("c/año.png", "")]
  expect holds_of(files.map(((name, text)) => (name, text[..]))) == [:own_path(1), :named(0, 1)]
}

test "an import that isn't corrected holds the scripts that a bundler would try" {
  (script, link) =
    each(("import '../d/b'", "-> ../c/a.js"), ("import '../a/way/d/b'", "-> ../../site"))
  expect holds_of([("c/a.js", script), ("a/way", link), ("d/b.js", "")])[1] == :named(0, 1)
}

test "a link that ends in a dot, in two or at the top of the disk holds everything" {
  link = ("a/link", each("-> .", "-> ../..", "-> ../", "-> /"))
  expect holds_of([link, ("c/x.png", ""), ("y.png", "")]) == [:linked("a/link"), :linked("a/link")]
}

test "an import of a folder holds its index" {
  files = [("c/a.js", "require('./b/')"), ("c/b/index.js", ""), ("c/index.js", "")]
  expect holds_of(files) == [:own_path(1), :named(0, 1), none]
}

test "a page that pulls in a base holds what its relative paths name, and no more" {
  page = "<img src=c/x><img src=/c/y><?php include '../{each("top.inc", "link.inc")}';"
  files = [("a/p.php", page[..]), ("c/x", ""), ("c/y", ""), ("link.inc", "-> top.inc")]
  expect holds_of(files + [("top.inc", "<base href=/>")])[..3] == [none, :named(0, 1), none]
}

test "a script or a data file holds what it names, as PHP's json_encode writes the name" {
  files = [("fotos.json", `["c\/a\u00f1o.png"]`), ("c/año.png", "")]
  expect holds_of(files) == [:own_path(1), :named(0, 1)]
}

// The escapes that a name may be written with. Each character may be escaped or not.
type Escaping = url | html | script | style | url_in_html | url_in_script | script_in_html

fn escaped(edit rng: random.Rng, text: Str, escaping: Escaping) -> Text {
  var written = ""
  for char in text.chars {
    (plain, code) = ("{char}", Int(char))
    percents = plain.bytes.map(byte => "%{Int(byte).hex(2)}").join("")
    choices: List<Text> = match escaping {
      :url => [percents, percents.upper_ascii()]
      :html => [
        "&#{code};",
        "&#x{code.hex(1)};",
        if char == 'ñ' { "&ntilde;" } else { "&#0{code};" },
      ]
      :script => [
        plain.to_utf16().map(unit => "\\u{Int(unit).hex(4)}").join(""),
        if code < 256 { "\\x{code.hex(2)}" } else { "\\u\{{code.hex(1)}}" },
      ]
      :style => ["\\{code.hex(1)} ", "\\{code.hex(6)} "]
      :url_in_html => return escaped(edit rng, escaped(edit rng, text, :url), :html)
      :url_in_script => return escaped(edit rng, escaped(edit rng, text, :url), :script)
      :script_in_html => return escaped(edit rng, escaped(edit rng, text, :script), :html)
    }

    is_special = char is '%' | '&' | '\\' | '"'
    written += if is_special or rng.below(2) == 0 {
      choices[rng.below(choices.size)]
    } else {
      plain
    }
  }

  written
}

test "a path that can't be corrected holds its file, however it's escaped" {
  var rng = random.new(u64(each(0..40)))
  name = each("x.png", "año (1).png", "50%20 & 'más'.png", "a–b 🦙.png", `say "hi".png`)
  path = escaped(edit rng, each("", "../c/") + name, each(Escaping.all))
  page = "<p>\n<img data-src=\"{path}\">"
  expect holds_of([("a/p.html", page[..]), ("c/{name}"[..], ""), ("c/png", "")])
    == [none, :named(0, 2), none]
}

// Code that gives a folder, or chooses a file. NAME stands for what follows it.
const names_after_code: [Str] = [
  `<img src="<?php echo BASE_URL; ?>NAME">`,
  `<img src="../<?= $site["base"] ?>NAME?v=2">`,
  `<img src=<?php if ($a): ?>NAME<?php endif ?>>`,
  `<img srcset="<?= $base ?>NAME 2x">`,
  `<p style="background: url({{ base }}NAME)">`,
  `<a href="{% base %}NAME#top">`,
  `<?php echo "<img src='{$base}NAME'>";`,
  "a.src = `$\{dir}NAME`",
  `url("#{$dir}NAME")`,
]

test "a name after code holds just what it would after a slash, in any file" {
  var rng = random.new(u64(each(0..3)))
  (user, form) =
    (each("a/p.html", "a/p.php", "a/s.css", "a/m.js", "a/t.inc"), each(names_after_code))
  name = each("x.png", "año (1).png")
  written = if each(true, false) { copy name } else { escaped(edit rng, name, each(Escaping.all)) }
  others = ["c/{name}", "c/mi{name}", "c/{name}.bak", "c/png"].map(path => (path[..], ""))
  (text, with_slash) =
    ("\n" + form.replace("NAME", written), "\n" + form.replace("NAME", "/{written}"))
  found = holds_of([(user, text[..])] + others)
  expect found[1..] == [:named(0, 2), none, none, none]
  expect found == holds_of([(user, with_slash[..])] + others)
}

test "an include line that steps back out of a link holds its file, and what it names" {
  files = [("a/s", `include "way/../x"`), ("a/way", "-> ../lib/sub"), ("lib/x", "")]
  expect holds_of(files) == [:own_path(1), :named(0, 1)]
}

test "a long path is read quickly in a site that has a link" {
  page = "<a href={"a/".repeat(100_000)}>"
  expect holds_of([("p.html", page[..]), ("link", "-> away")]) == [none]
}

// Code that puts a path together. PATH stands for the part that comes before the break.
const built_paths: [Str] = [
  `a.src = "PATH" + n`,
  "a.src = 'PATH'\n  + n",
  "a.src = `PATH`+n",
  "a.src = `$\{base}PATH$\{n}-$\{size}`",
  `a.style.background = "url(PATH" + n + ")"`,
  `<a onclick="show('PATH' + n)">`,
  `<p>Lima's <img src='PATH<?php echo $n ?>'>`,
  `<img src="<?= $site["base"] ?>PATH<?= $n ?>">`,
  `<img srcset="x 1x, PATH<?= $n ?> 2x">`,
  `<p style="background: url('x'), url(PATH<?= $n ?>)">`,
  `<?php echo '<img src="PATH' . $n . '">';`,
  `<?php echo "<img src='PATH".$n."'>";`,
  `<?php echo "a.src = \"PATH\" + n";`,
]

const built_in_php_pages: [Str] = [
  `<?php echo "PATH$n";`,
  `<?php echo "{$base}PATH{$n}";`,
  `<?php echo "<img src='PATH$n'>";`,
  `<?php echo "<img src=\"PATH$n\">";`,
]

test "a path that breaks off holds what it may mean and no more, however it's written" {
  (user, form) = if each(true, false) {
    (each("p.html", "p.php", "p.inc"), each(built_paths))
  } else {
    ("p.php", each(built_in_php_pages))
  }

  (path, meant, other) = each(
    ("../c/foto", "d/foto1.jpg", "c/mi-foto.jpg"),
    ("c/año 1", "c/año 1", "c/año 2"),
    ("fotos/", "a/fotos/b/x.jpg", "misfotos/x.jpg"),
    ("../mis fotos (1)/", "mis fotos (1)/x.jpg", "fotos (1)/x.jpg"),
  )

  text = "\n" + form.replace("PATH", path)
  expect holds_of([(user, text[..]), (meant, ""), (other, "")])[1..] == [:named(0, 2), none]
}

test "a path that breaks off holds what it may mean, however it's escaped" {
  var rng = random.new(u64(each(0..20)))
  (opening, name, closing) = each(("c/", "año (", ""), ("../", "a–b 🦙", `\/`), ("", "a&b", "/"))
  text = "a.src = \"{opening}{escaped(edit rng, name, each(Escaping.all))}{closing}\" + n"
  helper = if closing == "" { "{name}1).png" } else { "{name}/x.png" }
  expect holds_of([("a.js", text[..]), (helper[..], "")]) == [:own_path(1), :named(0, 1)]
}

test "a path holds nothing if it has no slash or no quotes, or doesn't break off" {
  (user, text) = each(
    ("p.html", `a = "../" + n; b = "/" + n; c = "foto" + n; d = "./" + n; e = "c/\n" + n`),
    ("p.html", `<p class="x">c/foto${n} c/foto<?= $n ?> c/foto + n`),
    ("p.html", `a = "c/foto$n"; b = "c/foto".length; c = n + "c/foto"`),
    ("p.html", `<img src="c/foto'.jpg"><?php echo 1;`),
    ("p.php", `<?php $a = $b["k"] * $c/$n; echo "c/foto", $n; ?><a href="c/"><?= $n ?>`),
  )

  expect holds_of([(user, text), ("c/foto1.jpg", ""), ("c/nube.jpg", "")]) == [none, none, none]
}

test "a path that breaks off holds its own file only if it fits another helper" {
  script = ("c/foto.js", each(`"../c/foto" + n`, `"../c/" + n`))
  expect holds_of([script, ("c/foto.html", "")]) == [none, none]
  expect holds_of([script, ("c/foto.png", "")]) == [:own_path(1), :named(0, 1)]
}

test "a path that breaks off counts though it reads as a broken reference" {
  page = `<?php echo '<img src="../c/foto' . $n . '.jpg">';`
  expect holds_of([("a/p.html", page), ("c/foto1.jpg", "")]) == [none, :named(0, 1)]
}

test "a template string may break off on a later line" {
  script = "css = `p \{\n  background: url(../c/foto$\{n}.jpg)\n}`"
  expect holds_of([("a.js", script), ("c/foto1.jpg", "")]) == [:own_path(2), :named(0, 2)]
}

test "a link, an @import or an import makes no part" {
  page = each(
    "<link href=c/s.css><img src=c/m.svg><script src=c/a.js></script>",
    "<style>@import 'c/s.css'</style>",
    "<script>import './c/a.js'; import('./c/m.svg'); require('./c/a.js')</script>",
  )

  helpers = [("c/s.css", "url(x)"), ("c/m.svg", "<image href=x />"), ("c/a.js", "import './x'")]
  expect holds_of(helpers + [("c/x", ""), ("p.html", page)]) == [none, none, none, none, none]
}

test "a list of pictures holds its own file only if it names another helper" {
  list = ("c/m.svg", "<image data-srcset='s.png 1x, l.png 2x' />")
  expect holds_of([list, ("c/x.png", "")]) == [none, none]
  expect holds_of([list, ("d/l.png", "")]) == [:own_path(1), :named(0, 1)]
}

// What may come around a srcset. LIST stands for its value.
const before_tags: [Str] = [
  "", "<!-- <script> -->", "<!-- <style> -->", "<a title='", "<?php echo '",
]

const srcset_tags: [Str] = [
  `<img srcset="LIST">`,
  `<source SrcSet = 'LIST'>`,
  `<img alt="<?= $t["name"] ?>" srcset="LIST">`,
  `<img <?= $lazy ?> srcset="LIST">`,
  `<img {% if a > b %} srcset="LIST" {% endif %}>`,
  `<?php echo "<img srcset=\"LIST\">"; ?>`,
  `<script>img.srcset = "LIST"</script>`,
]

test "wherever a srcset is, each of its pictures is corrected or held, and nothing else is" {
  user = each("p.html", "p.php", "m.svg", "m.js", "menu.inc")
  list = each("s.png 1x, l.png 2x", "s.png, l.png", "s.png 1x,l.png?v=2 2x", "s.png 1x,\n l.png 2x")
  text = each(before_tags) + each(srcset_tags).replace("LIST", list)
  site = site_of([(user, text[..]), ("s.png", ""), ("l.png", ""), ("1x", ""), ("2x", "")])
  holds = holds_in(site)
  for id in [1, 2] {
    is_corrected =
      site.files[0].references.any(reference => reference.target == site.files[id].place)
    expect is_corrected != (holds[id] is some(:named(0, _)))
  }

  expect holds[3..] == [none, none]
}

test "a variable's relative path holds each helper that reads it, even through other variables" {
  files = [
    ("p.html", "<p style='--a: url(x.png); --top: url(/y.png); --far: url(https://a.example/z)'>"),
    ("b.css", "p \{ --b: VAR( --a ) }"),
    ("c.js", "\nstyle.background = 'var(--b, none)'"),
    ("d.css", "p \{ a: var(--top) var(--far) var(--A) var(--a-b) }"),
    ("e/x.png", ""),
    ("y.png", ""),
  ]

  expect holds_of(files) == [none, :own_path(1), :own_path(2), none, :named(0, 1), none]
}
