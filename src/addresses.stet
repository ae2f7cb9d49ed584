// The path in a reference: which place it means, and how to spell another place in the same way.
import html
import system
import ./places { Place, Route }

// A URL may have a scheme, a query and %20 escapes, and its leading slash means the top of the
// site. Where a dot is needed, a bare name means a package and not a file.
pub table Style | is_url: Bool | needs_dot: Bool {
  attribute     | true         | false
  stylesheet    | true         | false
  inline_style  | true         | false  // a style attribute, which has the escapes of both
  js_import     | true         | true
  js_require    | false        | true
  include_line  | false        | false
}

pub type Meaning =
  | local(Place)
  | elsewhere  // another site, a package or the file itself, wherever the file is
  | unclear    // it depends on where the file is, but we can't follow it

// These are the signs of a template, of code, or of an escape that we don't read.
const unclear_chars = ascii_set_where(c => c < ' ' or c is '{' | '}' | '<' | '>' | '"' | '`' | '\\')

// Returns how much of a reference is its path, and not a query or a fragment.
pub fn path_size(written: [u8], style: Style) -> Size {
  if not style.is_url { return written.size }
  for at, byte in written {
    is_in_entity = style is :attribute | :inline_style and written[..at].ends_with("&")
    if byte == '?' or (byte == '#' and not is_in_entity) { return at }
  }

  written.size
}

// Returns what a path means in a file that's in `folder`.
pub fn meaning(written: [u8], style: Style, folder: [Text]) -> Meaning {
  // Only the folder that it leads to depends on where it's read from.
  claim (result is :elsewhere) == leads_elsewhere(written, style)
  claim if result is :local(place) { place.name == "" or place.name == last_name(written, style) }

  path = unescaped(written, style)
  if is_elsewhere(path, style) { return :elsewhere }
  if path.find_in(unclear_chars) is not none { return :unclear }

  var route = Route { ups: 0, down: [] }, name = ""
  spec parts = path.parts('/')
  for part in path.split('/') {
    invariant _rest.remaining().size <= parts.size
      and _rest.remaining() == parts[parts.size - _rest.remaining().size..]
    invariant name == ""
      or (_rest.remaining().size < parts.size
        and decoded_name(parts[parts.size - _rest.remaining().size - 1], style) == name)

    if not name.is_empty() { route.down.push(name) }
    name = decoded_name(part, style) else return :unclear
    if name == ".." and route.down.pop() is none { route.ups += 1 }
    if name is "." | ".." { name = "" }
  }

  start = if path.starts_with("/") { folder[..0] } else { folder }
  :local(Place { folder: route.follow(start) else return :unclear, name })
}

// Returns the file's name, for a path whose folder isn't known.
pub fn last_name(written: [u8], style: Style) -> Text {
  path = unescaped(written, style)
  is_css = style is :stylesheet | :inline_style
  name = Place.of_path(if is_css { without_other_css_escapes(path) } else { path }).name
  decoded_name(name, style) else name
}

pub fn is_rooted(written: [u8], style: Style) -> Bool { unescaped(written, style).starts_with("/") }

// Returns a path that leads from `folder` to `target`, and looks as much like `written` as it can.
pub fn respelled(
  written: [u8],
  style: Style,
  folder: [Text],
  target: Place,
  is_file_utf8: Bool,
) -> List<u8> {
  from_top = is_rooted(written, style)
  route = places.route_between(if from_top { folder[..0] } else { folder }, target.folder)
  wants_dot = style.needs_dot or written.starts_with("./") or target == Place { folder, name: "" }
  start = if from_top { "/" } else if route.ups == 0 and wants_dot { "./" } else { "" }

  // Letters such as ñ are only left unescaped where the file is known to be UTF-8.
  is_utf8 = (style is :js_import and is_file_utf8)
    or (not written.is_ascii() and written.utf8() is not none)
  var path = concat([start, "../".repeat(route.ups)])
  for name in route.down { path += concat([encoded_name(name, style, is_utf8), "/"]) }
  path + encoded_name(target.name, style, is_utf8)
}

// Windows-1252 has these for the bytes from 0x80 on, and is otherwise Latin-1.
const windows_signs: List<Char> =
  "€\u{81}‚ƒ„…†‡ˆ‰Š‹Œ\u{8d}Ž\u{8f}\u{90}‘’“”•–—˜™š›œ\u{9d}žŸ".char_list()

// Text that isn't UTF-8 is taken for Windows-1252. That's what older editors save Spanish in, and
// how a browser reads a page that says it's Latin-1.
pub fn as_text(bytes: [u8]) -> Text {
  if bytes.utf8() is some(text) { return text }
  Text.from_chars(bytes.map(byte => windows_signs.get(Int(byte) - 0x80) else Char(byte)))
}

// Undoes the escapes of the language that the path is written in.
fn unescaped(written: [u8], style: Style) -> Text {
  match style {
    :attribute => html.unescape_attribute(as_text(written)).replace("\\", "/")
    :stylesheet => without_css_escapes(as_text(written))
    :inline_style => without_css_escapes(html.unescape_attribute(as_text(written)))
    :js_import => as_text(written)
    :js_require | :include_line => system.decode_file_name(written)
  }
}

// Editors write "my\ logo\(1\).png". Any other backslash stays, and makes the path unclear.
fn without_css_escapes(path: Str) -> Text {
  path.replace("\\ ", " ").replace("\\(", "(").replace("\\)", ")")
}

// Minifiers write ñ as "\f1". That's up to six hex digits, which a space may end.
fn without_other_css_escapes(path: Str) -> Text {
  claim path.has('\\') or result == path

  var plain = "", rest = path
  while rest.cut('\\') is (before, some(escape)) {
    digits = escape.bytes.first_items(6).skip(0, hex_digits)
    plain.add(before)
    rest = escape
    if escape[..digits].parse_digits(16) is some(code) and Char.of(u32(code)) is some(char) {
      plain.push_char(char)
      rest = escape[digits..].trim_prefix(" ")
    }
  }

  plain + rest
}

// Scripts and JSON write ñ as "\u00f1", "\u{f1}" or "\xf1", and a rarer character as two of the
// first.
fn without_script_escapes(text: Str) -> Text {
  var units = List<u16>(), rest = text
  while rest.cut('\\') is (before, some(escape)) {
    (code, size) =
      numeric_escape(escape) else (Int('\\'), if escape.starts_with("\\") { 1 } else { 0 })
    units += before.to_utf16()
    if u16.of(code) is some(unit) {
      units.push(unit)
    } else if Char.of(u32(code)) is some(char) {
      units += "{char}".to_utf16()
    }

    rest = escape[size..]
  }

  Text.from_utf16(units) + rest
}

// Takes what follows a backslash, and returns the escape's number and size.
fn numeric_escape(escape: [u8]) -> (Int, Int)? {
  (start, end, size) = match escape {
    ['u', '{', ..] => {
      close = try escape.first_items("u\{10ffff}".size).find('}')
      (2, close, close + 1)
    }
    ['u', ..] => (1, 5, 5)
    ['x', ..] => (1, 3, 3)
    else => return none
  }

  (try (try escape.slice(start, end)).parse_digits(16), size)
}

// Returns what a string may say once its escapes are undone, if its language isn't known. It may be
// a script's or a style's, and either may be in a page.
pub fn readings(written: [u8]) -> List<Text> {
  text = html.unescape_attribute(as_text(written))
  if not text.has('\\') { return [text] }
  [without_script_escapes(text), without_other_css_escapes(text), text]
}

const escape_signs = ascii_set("%&\\")

// Returns what else a piece of a path may say, if it has escapes or isn't UTF-8.
pub fn other_readings(piece: [u8]) -> List<List<u8>> {
  var others = List<List<u8>>()
  if piece.find_in(escape_signs) is none and piece.utf8() is not none { return others }
  for reading in readings(piece) {
    if reading.bytes != piece { others.push(reading.bytes) }
    if reading.has('%') { others.push(reading.percent_decode_lenient()) }
  }

  others
}

const hex_digits = ascii_set("0123456789abcdefABCDEF")

pub fn leads_elsewhere(written: [u8], style: Style) -> Bool {
  is_elsewhere(unescaped(written, style), style)
}

fn is_elsewhere(path: Str, style: Style) -> Bool {
  if path.is_empty() or path.starts_with("//") { return true }
  if path.starts_with("/") { return not style.is_url }

  (first, _) = path.cut('/')
  if style.needs_dot { first is not "." | ".." } else { style.is_url and first.has(':') }
}

fn decoded_name(part: Str, style: Style) -> Text? {
  if not style.is_url { return part }
  bytes = try part.bytes.percent_decode()
  if bytes.has('/') { none } else { system.decode_file_name(bytes) }
}

const plain_in_url = ascii_set_where(c => {
  c.is_letter() or c.is_digit() or c is '-' | '.' | '_' | '~' | '@' | '+'
})

// Bundlers don't all decode escapes, so an import has only those that it can't do without.
const plain_in_import =
  ascii_set_where(c => { not unclear_chars.has(c) and c is not '%' | '#' | '?' | '\'' })

fn encoded_name(name: Str, style: Style, is_utf8: Bool) -> List<u8> {
  bytes = system.raw_name_bytes(name)
  if not style.is_url { return bytes }

  plain = if style is :js_import { plain_in_import } else { plain_in_url }
  keeps_letters = is_utf8 and bytes.utf8() is not none
  var encoded = List<u8>()
  for byte in bytes {
    if byte >= 128 and keeps_letters {
      encoded.push(byte)
    } else {
      encoded.extend([byte].percent_encode(plain))
    }
  }

  encoded
}
