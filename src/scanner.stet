// Finds the references in a file. It reads comments like any other text, so that a line that has
// been commented out still works when it's brought back.
import ./addresses { Style }
import ./places { Place }
import ./variables { Variable }

pub type Language = markup | css | javascript | other

// The bytes of a reference's path, without its quotes, query or fragment. If it's in a variable's
// value, `variable` is that one's index in the scan.
pub data Span { start: Size, end: Size, style: Style, variable: Size? = none }

pub fn language_of(place: Place) -> Language {
  match place.extension() {
    "html" | "htm" | "xhtml" | "shtml" | "php" | "svg" => :markup
    "css" => :css
    "js" | "mjs" | "cjs" | "jsx" | "ts" | "tsx" => :javascript
    else => :other
  }
}

pub data Scan {
  spans: List<Span>,   // in order, and with no overlap
  computed_at: Size?,  // where a script builds a path from its own position
  variables: List<Variable>,
}

pub fn scan(text: [u8], language: Language) -> Scan {
  claim every at in 1..result.spans.size { result.spans[at - 1].end <= result.spans[at].start }

  var scanner = Scanner { text }
  scanner.scan_include_lines()
  match language {
    :markup => scanner.scan_markup()
    :css => scanner.scan_css(0, text.size, :stylesheet)
    :javascript => scanner.scan_javascript(0, text.size)
    :other => {}
  }

  var spans = List<Span>()
  for span in scanner.spans.sorted_by(span => span.start) {
    if spans.last() is some(last) and span.start < last.end { continue }
    spans.push(span)
  }

  Scan { spans, computed_at: scanner.computed_at, variables: scanner.variables }
}

// A <base> tag changes what a page's paths are relative to. It's looked for in any text, since a
// script may write it, or a page may pull it in.
pub fn has_base(text: [u8]) -> Bool {
  var scanner = Scanner { text }, at = 0
  while not scanner.has_base and text[at..].find('<') is some(offset) {
    at += offset + 1
    if text[at..].starts_with_no_case_ascii("base") and text.get(at + 4)?.is_space() == true {
      at = scanner.scan_attributes("base", at + 4)
    }
  }

  scanner.has_base
}

pub const blank = ascii_set(" \t\r\n")
pub const word_chars = ascii_set_where(c => c.is_letter() or c.is_digit() or c is '_' | '$')
const markup_name_end = ascii_set(" \t\r\n=/>")
pub const bare_value_end = ascii_set(" \t\r\n>")

type Scanner {
  text: [u8],
  spans: List<Span> = [],
  has_base: Bool = false,
  computed_at: Size? = none,
  variables: List<Variable> = [],
}

fn Scanner.add(edit self, start: Size, end: Size, style: Style, variable: Size? = none) {
  first = @text[..end].skip(start, blank)
  size = addresses.path_size(@text[first..end].trim_end(), style)
  if size > 0 {
    @spans.push(Span { start: first, end: first + size, style, variable })
  }
}

// Returns where the contents of the string that opens at `at` begin and end.
pub fn quoted(text: [u8], at: Size) -> (Size, Size)? {
  quote = try text.get(at)
  if quote is not '"' | '\'' { return none }
  size = try text[at + 1..].find_where(byte => byte == quote or byte == '\n')
  if text[at + 1 + size] == quote { (at + 1, at + 1 + size) } else { none }
}

fn find_from(text: [u8], at: Size, set: AsciiSet) -> Size {
  if text[at..].find_in(set) is some(offset) { at + offset } else { text.size }
}

// A line of any file may be `include "path"` or `#include "path"`.
fn Scanner.scan_include_lines(edit self) {
  text = @text
  var start = if text.starts_with("\u{feff}") { 3 } else { 0 }
  while start < text.size {
    end = start + text[start..].find_or_end('\n')
    if included_path(text[..end], start) is some((from, to)) { @add(from, to, :include_line) }
    start = end + 1
  }
}

fn included_path(text: [u8], line_start: Size) -> (Size, Size)? {
  indent = text.skip(line_start, blank)
  keyword = if text[indent..].starts_with("#") { indent + 1 } else { indent }
  if not text[keyword..].starts_with("include") { return none }
  (from, to) = try quoted(text, text.skip(keyword + "include".size, blank))

  // PHP's include ends with a semicolon, and isn't relative to its file.
  rest = text[to + 1..].trim()
  if rest.is_empty() or rest.starts_with("//") or rest.starts_with("/*") {
    (from, to)
  } else {
    none
  }
}

// Finds `url(path)` and `@import "path"`, and the variables.
fn Scanner.scan_css(edit self, start: Size, end: Size, style: Style) {
  text = @text[..end]
  var at = start, value_end = start
  while at < end {
    if at >= value_end
        and text[at] == '-'
        and variables.declared_at(text[start..], at - start) is some((variable, size)) {
      @variables.push(variable)
      value_end = start + size
    }

    word_end = text.skip(at, word_chars)
    word = text[at..word_end]
    found = if word.equals_no_case_ascii("url") and text.get(word_end) == '(' {
      inside = text.skip(word_end + 1, blank)
      quoted(text, inside) else quoted_by_entities(text, inside) else bare_url(text, inside)
    } else if word.equals_no_case_ascii("import") and text[..at].ends_with("@") {
      quoted(text, text.skip(word_end, blank))
    } else {
      none
    }

    at = max(word_end, at + 1)
    if found is some((from, to)) {
      @add(from, to, style, if from < value_end { @variables.size - 1 } else { none })
      at = to  // A data: address may have a url() of its own inside it.
    }
  }
}

pub const quote_entities: [Str] = [
  "&quot;", "&#34;", "&#x22;", "&apos;", "&#39;", "&#039;", "&#x27;",
]

// Browsers and editors save a style attribute as `url(&quot;path&quot;)`.
fn quoted_by_entities(text: [u8], at: Size) -> (Size, Size)? {
  quote = try quote_entities.first_where(entity => text[at..].starts_with(entity))
  from = at + quote.size
  (from, from + (try text[from..].find_bytes(quote)))
}

fn bare_url(text: [u8], start: Size) -> (Size, Size)? {
  var at = start
  while at < text.size and text[at] is not '(' | '"' | '\'' | '\n' {
    if text[at] == ')' { return (start, at) }
    at += if text[at] == '\\' { 2 } else { 1 }
  }

  none
}

// Finds `from "path"`, `import "path"`, `import("path")` and `require("path")`.
fn Scanner.scan_javascript(edit self, start: Size, end: Size) {
  text = @text[..end]
  var at = start
  while at < end {
    word_end = text.skip(at, word_chars)
    word = text[at..word_end]
    is_import = word == "import".bytes
    if is_import or word == "from".bytes {
      if quoted(text, text.skip(word_end, blank)) is some((from, to)) { @add(from, to, :js_import) }
    }

    is_method = text[..at].ends_with(".") and not text[..at].ends_with("...")
    open = text.skip(word_end, blank)
    if (is_import or word == "require".bytes) and not is_method and text.get(open) == '(' {
      if string_argument(text, open) is some((from, to)) {
        @add(from, to, if is_import { :js_import } else { :js_require })
      } else {
        @computed_at = @computed_at else at
      }
    }

    if word_end > at and own_position_words.any(sign => text[at..].starts_with(sign)) {
      @computed_at = @computed_at else at
    }

    at = max(word_end, at + 1)
  }
}

const own_position_words: [Str] = ["import.meta", "currentScript", "__dirname", "__filename"]

// Returns the argument after the bracket at `open`, if it's one whole string.
fn string_argument(text: [u8], open: Size) -> (Size, Size)? {
  (from, to) = try quoted(text, text.skip(open + 1, blank))
  if text.get(text.skip(to + 1, blank)) is some(')' | ',') { (from, to) } else { none }
}

// Finds the paths in attributes, and those in the page's own styles and scripts.
fn Scanner.scan_markup(edit self) {
  text = @text
  var at = 0
  while text[at..].find('<') is some(offset) {
    at += offset + 1
    if not (text.get(at) is some(first) and first.is_letter()) { continue }

    name_end = find_from(text, at, markup_name_end)
    tag = text[at..name_end].lower_ascii()
    body = @scan_attributes(tag, name_end)
    at = body
    if text[..body].ends_with("/>") { continue }
    if tag == "style".bytes {
      at = find_end_tag(text, body, "</style")
      @scan_css(body, at, :stylesheet)
    } else if tag == "script".bytes {
      at = find_end_tag(text, body, "</script")
      @scan_javascript(body, at)
    }
  }
}

fn find_end_tag(text: [u8], start: Size, tag: Str) -> Size {
  for at in start..text.size {
    if text[at..].first_items(tag.size).equals_no_case_ascii(tag) { return at }
  }

  text.size
}

// Returns where the tag ends.
fn Scanner.scan_attributes(edit self, tag: [u8], start: Size) -> Size {
  text = @text
  var at = start
  while at < text.size and text[at] != '>' {
    name_end = find_from(text, at, markup_name_end)
    if name_end == at {
      at += 1
      continue
    }

    name = text[at..name_end]
    at = text.skip(name_end, blank)
    if text.get(at) != '=' { continue }

    value = text.skip(at + 1, blank)
    if text.get(value) is some(quote) and quote is '"' | '\'' {
      end = value + 1 + (text[value + 1..].find(quote) else return text.size)
      @scan_attribute(tag, name, value + 1, end)
      at = end + 1
    } else {
      at = find_from(text, value, bare_value_end)
      @scan_attribute(tag, name, value, at)
    }
  }

  min(at + 1, text.size)
}

fn Scanner.scan_attribute(edit self, tag: [u8], name: [u8], start: Size, end: Size) {
  match name.lower_ascii().utf8_lossy() {
    "href" if tag == "base".bytes => @has_base = true
    "src" | "href" | "xlink:href" | "poster" | "background" => @add(start, end, :attribute)
    "data" if tag == "object".bytes => @add(start, end, :attribute)
    "srcset" => for (from, to) in srcset_paths(@text[..end], start) { @add(from, to, :attribute) }
    "style" => @scan_css(start, end, :inline_style)
    else => {}
  }
}

// Returns where each path begins and ends, in a text that ends like "small.png 1x, large.png 2x".
pub fn srcset_paths(text: [u8], start: Size) -> List<(Size, Size)> {
  var paths = List<(Size, Size)>(), at = text.skip(start, blank)
  while at < text.size {
    word_end = find_from(text, at, blank)
    path_end = if text[at..word_end].ends_with(",") { word_end - 1 } else { word_end }
    paths.push((at, path_end))
    comma = text[path_end..].find(',') else break
    at = text.skip(path_end + comma + 1, blank)
  }

  paths
}
