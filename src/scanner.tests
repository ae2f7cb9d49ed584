fn paths_in(text: Str, language: Language) -> Text {
  scan(text, language).spans.map(span => text.bytes[span.start..span.end].utf8_lossy()).join(" ")
}

test "include lines are read in any file" {
  text = "\u{feff}include \"a\"\r\n  #include 'b' // why\ninclude \"php\";\nwe include \"prose\""
  expect paths_in(text, each(Language.all)) == "a b"
}

test "styles" {
  expect paths_in(`@import "a"; @IMPORT url( 'b?v=1' ); p { x: url(c#d), URL( d ) }`, :css)
    == "a b c d"
  expect paths_in(`x: url(a\(1\).png) curl(no) url(#id); content: "no"`, :css) == `a\(1\).png`
}

test "a url inside a picture's data isn't a reference" {
  expect paths_in(`url("data:image/svg+xml,#f00 <g fill='url(%23a)'/>")`, :css)
    == "data:image/svg+xml,"
}

test "scripts" {
  text = `import x from "./a"; import './b'; export * from"./c"; import("./d"); require('./e')`
  expect paths_in(text, :javascript) == "./a ./b ./c ./d ./e"
  expect paths_in(`img.src = "no"; Array.from("no"); import("./no" + x)`, :javascript) == ""
}

test "attributes" {
  expect paths_in(`<LINK HREF = " a "><img alt='>' src=b title="no"><a href='c#top'>`, :markup)
    == "a b c"
  expect paths_in(`<img srcset="a 1x, b 2x,c, d"> <p style="x: url('e')">`, :markup) == "a b c d e"
}

test "a page's own styles and scripts are read, and its prose isn't" {
  text = """
    1 < 2, src="no" url(no) <style>@import "a"</STYLE> <!-- <img src="b"> -->
    <script src="c">import "./d"; x = '<img src="no">'</script> <script href="e"/> <img src="f">
    """
  expect paths_in(text, :markup) == "a b c ./d e f"
}

test "a script that builds a path from its own position is noticed" {
  text = each("import(`./$\{x}.js`)", "require('./' + x)", "import.meta.url", "__dirname")
  expect scan("x; {text}", :javascript).computed_at == 3
  expect scan("import('./a'); [...require('./b')]", :javascript).computed_at is none
}

test "a base counts only if it has an address" {
  expect has_base(each(`<BASE href="/">`, `<script>document.write('<base href="/">')</script>`))
  expect not has_base(each(`<base target="_blank"><a href="/">`, `<basefont href="/">`))
}

table Piece | text: Str {
  tag       | "<a "
  script    | "<script>"
  style     | "<style>"
  close     | ">"
  src       | "src="
  srcset    | "srcset="
  inline    | "style="
  url       | "url("
  call      | "import("
  at_import | "@import"
  include   | "include"
  paren     | ")"
  quote     | "\""
  entity    | "&quot;"
  comma     | ","
  space     | " "
  newline   | "\n"
  backslash | "\\"
  name      | "x"
  variable  | " --a:"
  comment   | "/*"
}

test "spans are in order and inside the text, however it's damaged" (
  pieces: List<Piece>,
  language: Language,
) {
  text = pieces.map(piece => piece.text).join("")
  var done = 0
  for span in scan(text, language).spans {
    expect done <= span.start < span.end <= text.size
    done = span.end
  }
}

test "a url is in a variable's value until the declaration, its rule or its comment ends" {
  text = each(
    `p{--a:url(in)}q{b:url(out)}`,
    `p { --año_2 : "x;}" /* ; */ url(data:a;b), image-set(url('in') 1x); b: url(out) }`,
    `p { --a: { b: red; c: url(in) }; d: var(--a, url(out)) }`,
    `/* --a: url(in) */ .menu--open:hover { b: url(out) }`,
    `@supports ( --a: url(in) ) { p { b: url(out) } }`,
  )

  (page, language) = if each(true, false) {
    (copy text, Language.css)
  } else {
    (each("<style>{text}</style>", `<p style="--a:&quot;x&quot; url(in);b:url(out)">`), :markup)
  }

  spans = scan(page, language).spans.last_items(2)
  expect spans.map(span => (page.bytes[span.start..span.end].utf8_lossy(), span.variable))
    == [("in", 0), ("out", none)]
}
