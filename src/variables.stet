// A style's variables. Given `--bg: url(x.png)`, a browser looks for x.png beside whichever style
// says var(--bg).
import ./addresses
import ./scanner { blank, word_chars }

// One declaration of a variable. `sources` are the variables that its value reads.
pub data Variable { name: Text, sources: List<Text>, has_relative_path: Bool = false }

// A var(--name), which is on `line` of the text that was searched.
pub data Reading { name: Text, line: Int }

// A declaration follows one of these, as the "--" in `.menu--open:hover` doesn't.
const before_declaration = ascii_set(" \t\r\n\{};/*>")

// Returns the variable that's declared at `at` in a style, and where its value ends.
pub fn declared_at(style: [u8], at: Size) -> (Variable, Size)? {
  if style.get(at - 1) is some(byte) and not before_declaration.has(byte) { return none }
  name = try name_at(style, at)
  colon = style.skip(at + name.size, blank)
  if style.get(colon) != ':' { return none }
  end = value_end(style, colon + 1)
  sources = readings_in(style[colon..end]).map(reading => copy reading.name)
  (Variable { name: addresses.as_text(name), sources }, end)
}

fn name_at(text: [u8], at: Size) -> [u8]? {
  rest = text[at..]
  if not rest.starts_with("--") { return none }
  end = rest.find_where(byte => byte < 128 and byte is not '-' | '\\' and not word_chars.has(byte))
  rest[..end else rest.size]
}

// A value ends with its declaration or its rule, or with the comment that those are in.
fn value_end(style: [u8], start: Size) -> Size {
  var at = start, depth = 0
  while at < style.size {
    rest = style[at..]
    match rest {
      ['*', '/', ..] => return at
      [';' | ')' | ']' | '}', ..] if depth == 0 => return at
      ['(' | '[' | '{', ..] => depth += 1
      [')' | ']' | '}', ..] => depth -= 1
      else => {}
    }

    at += token_size(rest)
  }

  style.size
}

// A string, a comment, an escape or a page's entity is passed whole, since it may have a ";" in it.
fn token_size(rest: [u8]) -> Size {
  if scanner.quoted(rest, 0) is some((_, close)) { return close + 1 }
  match rest {
    ['/', '*', ..] => (rest[2..].find_bytes("*/") else rest.size) + "/**/".size
    ['\\', ..] => 2
    else => scanner.quote_entities.first_where(entity => rest.starts_with(entity))?.size else 1
  }
}

pub fn readings_in(text: [u8]) -> List<Reading> {
  var readings = List<Reading>(), line = 1
  for at, byte in text {
    if byte == '\n' { line += 1 }
    if byte != '(' or not text[..at].ends_with_no_case_ascii("var") { continue }
    name = name_at(text, text.skip(at + 1, blank)) else continue
    readings.push(Reading { name: addresses.as_text(name), line })
  }

  readings
}

// Returns the variables that have a relative path, or get one through any chain of others.
pub fn names_with_paths(variables: [Variable]) -> Set<Text> {
  var takers = Map<Text, List<Int>>(), waiting = List<Int>(), names = Set<Text>()
  for at, variable in variables {
    if variable.has_relative_path { waiting.push(at) }
    for source in variable.sources { takers.get_or_insert(source, []).push(at) }
  }

  while waiting.pop() is some(at) {
    name = variables[at].name
    if names.has(name) { continue }
    names.add(name)
    waiting.extend(takers.get(name) else continue)
  }

  names
}
