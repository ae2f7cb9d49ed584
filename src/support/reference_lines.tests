// The ways that the model writes a reference, and how a browser, Node or an include line reads one.
// It's written from README.md and the web's standards, and calls none of the program's code.

pub type Holder = markup | style | script | any_text
pub type Reader = html | css | css_in_html | browser_import | node | include_line

// A reference has a line to itself. Its path can't have any character of `stops` in it.
pub table Form   | holder: Holder | reader: Reader  | stops: Str | line: Str {
  href           | :markup        | :html           | `"`        | `<a href="PATH">`
  src            | :markup        | :html           | `'`        | `<IMG alt=">" SRC = 'PATH'>`
  poster         | :markup        | :html           | ` "'<>`    | `<video poster=PATH controls>`
  srcset         | :markup        | :html           | ` ",`      | `<img srcset="//lima.example/t 1x, PATH 2x">`
  object         | :markup        | :html           | `"`        | `<object data="PATH"></object>`
  xlink          | :markup        | :html           | `"`        | `<image xlink:href="PATH"/>`
  background     | :markup        | :html           | `"`        | `<!-- <td background="PATH"> -->`
  style_element  | :markup        | :css            | `"<`       | `<style>p { cursor: url("PATH") }</style>`
  style_value    | :markup        | :css_in_html    | `"'`       | `<p style="cursor: url('PATH')">`
  style_entities | :markup        | :css_in_html    | `"`        | `<p style="cursor: url(&quot;PATH&quot;)">`
  script_element | :markup        | :browser_import | `"<`       | `<script>import "PATH"</script>`
  at_import      | :style         | :css            | `"`        | `@import "PATH";`
  bare_url       | :style         | :css            | ` "'()`    | `p { cursor: url(PATH) }`
  quoted_url     | :style         | :css            | `'`        | `/* @import URL( 'PATH' ); */`
  static_import  | :script        | :browser_import | `"`        | `import { menu } from "PATH";`
  dynamic_import | :script        | :browser_import | `'`        | `await import('PATH')`
  node_require   | :script        | :node           | `"`        | `const menu = require("PATH");`
  include_line   | :any_text      | :include_line   | `"`        | `include "PATH"`
  c_include      | :any_text      | :include_line   | `"`        | `  #include "PATH" // shared`
}

pub fn holder_named(name: Str) -> Holder {
  match name.cut_last('.').1 else "" {
    "html" | "svg" => :markup
    "css" => :style
    "js" => :script
    else => :any_text
  }
}

pub fn Reader.is_url(self) -> Bool { self is not :node | :include_line }
pub fn Reader.is_import(self) -> Bool { self is :browser_import | :node }

// How a path's odd characters are written: only escaped if they must be, all as %XX, or by the
// escapes of the language around them.
pub type Escapes = few | percent | native

// The line that holds a reference. `ending` is a query or a fragment. In a form that has a cursor,
// a `variable` such as --bg may take that property's place.
pub data Wording { form: Form, escapes: Escapes = :few, ending: Text = "", variable: Text? = none }

fn Wording.template(self) -> Text { @form.line.replace("cursor", @variable else "cursor") }

const entities: [(Str, Str)] = [("&", "&amp;"), ("ñ", "&ntilde;"), ("ú", "&#250;"), ("'", "&#x27;")]
const backslashes: [(Str, Str)] = [(" ", `\ `), ("(", `\(`), (")", `\)`)]

// Returns each character that the reader has an escape for, and that escape.
fn Reader.escapes(self) -> List<(Str, Str)> {
  match self {
    :html => entities
    :css => backslashes
    :css_in_html => backslashes + entities.filter(((plain, _)) => plain != "'")
    :browser_import | :node | :include_line => []
  }
}

pub fn Wording.needs_dot(self, path: Str) -> Bool {
  (@form.reader.is_import() or path.cut('/').0.has(':'))
    and not path.starts_with("/")
    and not path.starts_with(".")
}

pub fn Wording.line(self, path: Str) -> Text {
  written = path.char_list().map(char => @escaped("{char}")).join("")
  @template().replace("PATH", (if @needs_dot(path) { "./" } else { "" }) + written + @ending)
}

fn Wording.escaped(self, char: Str) -> Text {
  if not @form.reader.is_url() or char == "/" { return char }
  native = @form.reader.escapes().first_where(((plain, _)) => plain == char)
  if native is some((_, escape)) and @escapes is :native { return escape }
  is_special = "%#?&".contains(char) or @form.stops.contains(char)
  if is_special or @escapes is :percent { char.percent_encode() } else { char }
}

// Returns the path that a line has now. It's none if anything but the path has changed, or if its
// reader wouldn't take it for a file of the site.
pub fn Wording.path_in(self, line: Str) -> Text? {
  template = @template()
  (opening, closing) = template.cut_text("PATH")
  written = try (try line.strip_prefix(opening)).strip_suffix(@ending + (try closing))
  reader = @form.reader
  var path = copy written, unescaped_part = copy written
  for (plain, escape) in reverse reader.escapes() {
    (path, unescaped_part) = (path.replace(escape, plain), unescaped_part.replace(escape, ""))
  }

  if unescaped_part.bytes.any(byte => @form.stops.bytes.has(byte)) { return none }
  first = path.cut('/').0
  if first == "" and not reader.is_url() { return none }
  if reader.is_import() and first is not "" | "." | ".." { return none }
  if not reader.is_url() { return path }
  if first.has(':') or path.has('#') or path.has('?') { return none }
  (try path.bytes.percent_decode()).into_text()
}
