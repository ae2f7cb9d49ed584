// The ways that the model writes a reference, and how a browser, Node or an include line reads one.
// It's written from README.md and the web's standards, and calls none of the program's code.

pub type Holder = markup | style | script | any_text
pub type Reader = html | css | browser_import | node | include_line

// A reference has a line to itself. Its path can't have any character of `stops` in it.
pub table Form   | holder: Holder | reader: Reader  | stops: Str | line: Str {
  href           | :markup        | :html           | `"`        | `<a href="PATH">`
  src            | :markup        | :html           | `'`        | `<IMG alt=">" SRC = 'PATH'>`
  poster         | :markup        | :html           | ` "'<>`    | `<video poster=PATH controls>`
  srcset         | :markup        | :html           | ` ",`      | `<img srcset="//lima.example/t 1x, PATH 2x">`
  object         | :markup        | :html           | `"`        | `<object data="PATH"></object>`
  xlink          | :markup        | :html           | `"`        | `<image xlink:href="PATH"/>`
  background     | :markup        | :html           | `"`        | `<!-- <td background="PATH"> -->`
  style_element  | :markup        | :css            | `"<`       | `<style>p { cursor: url("PATH") }</style>`
  script_element | :markup        | :browser_import | `"<`       | `<script>import "PATH"</script>`
  at_import      | :style         | :css            | `"`        | `@import "PATH";`
  bare_url       | :style         | :css            | ` "'()`    | `p { background: url(PATH) }`
  quoted_url     | :style         | :css            | `'`        | `/* @import URL( 'PATH' ); */`
  static_import  | :script        | :browser_import | `"`        | `import { menu } from "PATH";`
  dynamic_import | :script        | :browser_import | `'`        | `await import('PATH')`
  node_require   | :script        | :node           | `"`        | `const menu = require("PATH");`
  include_line   | :any_text      | :include_line   | `"`        | `include "PATH"`
  c_include      | :any_text      | :include_line   | `"`        | `  #include "PATH" // shared`
}

pub fn holder_named(name: Str) -> Holder {
  match name.cut_last('.').1 else "" {
    "html" | "svg" => :markup
    "css" => :style
    "js" => :script
    else => :any_text
  }
}

pub fn Reader.is_url(self) -> Bool { self is not :node | :include_line }
pub fn Reader.is_import(self) -> Bool { self is :browser_import | :node }

// The line that holds a reference.
pub data Spelling { form: Form }

pub fn Spelling.line(self, path: Str) -> Text {
  needs_dot = @form.reader.is_import() and not path.starts_with("/") and not path.starts_with(".")
  @form.line.replace("PATH", if needs_dot { "./{path}" } else { copy path })
}

// Returns the path that a line has now. It's none if anything but the path has changed, or if its
// reader wouldn't take it for a file of the site.
pub fn Spelling.path_in(self, line: Str) -> Text? {
  (opening, closing) = @form.line.cut_text("PATH")
  path = try (try line.strip_prefix(opening)).strip_suffix(try closing)
  if path.bytes.any(byte => @form.stops.bytes.has(byte)) { return none }

  reader = @form.reader
  first = path.cut('/').0
  if first == "" {
    return if reader.is_url() { path } else { none }
  }

  if reader.is_import() and first is not "." | ".." { none } else { path }
}
