fn pulls_menu(text: [u8], language: Language = :markup) -> Bool {
  names_in(text, language).has("menu.html")
}

test "each keyword pulls in the name that ends its path" {
  (opening, closing) = each(
    ("include ", ""),
    ("#include", ""),
    ("<?php @include_once (", "); ?>"),
    ("<?php REQUIRE\n  ", ";"),
    ("<?php require_once((", "))"),
    ("<!--#include file=", " -->"),
    (`<!-- #include onerror="x" VIRTUAL = `, "-->"),
    ("window.fetch(", ", options)"),
    ("$('#top').load (", ")"),
    ("window.$.get(", ", show)"),
    ("$\n  .get (", ")"),
    ("<div class=top w3-include-html=", "></div>"),
    ("<nav\n  W3-Include-HTML = ", " id=top>"),
    ("<?php @readfile (", ");"),
    ("<?= '<p>'.file_get_contents(", ", true) ?>"),
  )

  quote = each("\"", "'")
  path = each("", "/", "../a b/", `..\\partes\\`, "https://lima.example/") + "menu.html"
  text = opening + quote + path + each("", "?next=/a.html", "#top") + quote + closing
  expect pulls_menu(text, each(Language.all))
}

test "a prefix may come first" {
  expect pulls_menu(
    each(
      `include __DIR__ . '/menu.html';`,
      `include(dirname(__DIR__, 2).'/../'.'menu.html');`,
      `include ($_SERVER["DOCUMENT_ROOT"]) . "/menu.html";`,
      `include $this->raíz . self::PARTS . "menu.html";`,
      `include $lang == 'es' ? 'carta.html' : 'menu.html';`,
      `include "{$parts}menu.html";`,
      `require \App\Config::ROOT . "/menu.html";`,
      `fetch("../".repeat(depth - 1) + "menu.html")`,
      `fetch($("#base").val() + "menu.html?v=" + version)`,
      `fetch(new URL("menu.html", base))`,
      `fetch("<?= $base ?>/menu.html")`,
      `echo "fetch(\"menu.html\")";`,
      "fetch(`$\{site?.base}/menu.html?v=$\{version}`)",
      `$("#top").load("menu.html .items")`,
    )
  )
}

test "links, prose and other names pull nothing in" {
  expect not pulls_menu(
    each(
      `<p>Tours include <a href="menu.html">lunch</a>`,
      `Tours include Lima's best <a href='menu.html'>lunch</a>`,
      `We require you to read "menu.html"`,
      `Pages include: "menu.html"`,
      `<a class="include" href="menu.html">`,
      `<?php include $top ?> <a href="menu.html">`,
      `<?php include "top.php"; header("menu.html");`,
      `$include = "menu.html"; my_include("menu.html")`,
      `<!--#include file="top.html" --><a href="menu.html">`,
      `<!--#flastmod file="menu.html" -->`,
      `fetch(api).then(go("menu.html")); fetch(api, "menu.html")`,
      `prefetch("menu.html"); load("menu.html"); a.download("menu.html")`,
      `$(window).load(function () { location = "menu.html" })`,
      `fetch("submenu.html"); fetch("menu.html.bak"); fetch("menu.html/a")`,
      `fetch("api.php?page=a/menu.html")`,
      `seen.get("menu.html"); page$.get("menu.html"); $.getJSON("menu.html"); get("menu.html")`,
      `<a w3-include-html="top.html" href="menu.html" no-w3-include-html="menu.html">`,
      `my_readfile("menu.html"); readfile($top, "menu.html")`,
    )
  )
}

test "a name may be escaped or in Latin-1, or have a # in it" {
  path = each(concat(["menú.html"]), concat(["men%C3%BA.html"]), concat(["men", [0xfa], ".html"]))
  expect names_in(concat(["fetch('", path, "')"]), :javascript).has("menú.html")
  expect names_in(`include "C#/100%25 #1.html"`, :other).has("100%25 #1.html")
}

test "a name may have a script's escapes, or a page's" {
  path = each(`men\u00fa.html`, `p\/men\xfa.html`, "men&uacute;.html", "men&#250;.html")
  expect names_in("fetch('{path}')", :markup).has("menú.html")
}

test "a script that requires a script pulls nothing in" {
  expect names_in(`require("./menu.js")`, :javascript).is_empty()
  expect names_in(`<?php require("./menu.js");`, :markup).has("menu.js")
  expect names_in(`<?php f() ?><script>require("./menu.js")</script>`, :markup).is_empty()
  expect names_in(`<script><?php require("./menu.js"); ?></script>`, :markup).has("menu.js")
}

test "w3.js's attribute may have no quotes, or be in a string" {
  expect pulls_menu(
    each("<p w3-include-html=../menu.html>", `echo "<p w3-include-html=\"menu.html\">";`)
  )
}

test "PHP's readfile may have capitals, but Node's pulls nothing in" {
  expect pulls_menu(`<?php readFile("menu.html");`)
  expect not pulls_menu(`fs.readFile("menu.html")`, :javascript)
}

test "pulls that nest without end are read quickly" {
  expect pulls_menu(each("fetch(", "include(", "include.").repeat(100_000) + "fetch('menu.html'")
}

test "pulls that follow each other without end are read quickly" {
  expect pulls_menu("include[".repeat(100_000) + "fetch('menu.html'")
}

table Piece | text: Str {
  include   | "#include"
  fetch     | "fetch"
  file      | "file="
  open      | "("
  close     | ")"
  quote     | "\""
  backtick  | "`"
  backslash | "\\"
  dot       | "."
  query     | "?"
  brace     | "}"
  space     | " "
  newline   | "\n"
  name      | "ñ"
}

test "damaged text hides no pull that comes after it" (pieces: List<Piece>) {
  expect pulls_menu(pieces.map(piece => piece.text).join("") + "\ninclude 'menu.html'")
}
