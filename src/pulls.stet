// Finds the names of the files that a text pulls in, as `include "menu.html"` and
// `fetch("menu.html")` do. A file of such a name is a part.
import ./addresses
import ./places { Place }
import ./scanner { Language, blank, word_chars }

// An include line is read as a `statement`, like PHP's include.
type Form =
  | statement  // include __DIR__ . "/path"
  | directive  // <!--#include virtual="path" -->
  | call       // fetch(base + "/path")
  | attribute  // w3-include-html="path"

// What follows the keyword begins at `start`.
data Pull { form: Form, keyword: Size, start: Size }

// A pull is read no further than this many more. Those have their own turns, so nothing is missed
// in real code, and no text is read over and over.
const max_inner_pulls = 16

pub fn names_in(text: [u8], language: Language) -> List<Text> {
  pulls = pulls_in(text, language)
  var names = List<Text>(), context = Context {}
  for at, pull in pulls {
    end = pulls.get(at + max_inner_pulls + 1)?.start else text.size

    // A script's require is Node's, which pulls nothing in unless it names some markup.
    is_node = text[pull.keyword..pull.start] == "require".bytes
      and (language is :javascript
        or (language is :markup and context.is_script_at(text, pull.keyword)))
    names += pull.names(text[..end]).filter(name => {
      not is_node or scanner.language_of(Place.of_path(name)) is :markup
    })
  }

  names
}

// What a page has open at `done`.
type Context { done: Size = 0, in_script: Bool = false, in_php: Bool = false }

// Reads on as far as `end`, and returns whether that's in the page's own script, and not PHP's
// code.
fn Context.is_script_at(edit self, text: [u8], end: Size) -> Bool {
  for at in @done..end {
    rest = text[at..]
    if rest.starts_with_no_case_ascii("<script") { @in_script = true }
    if rest.starts_with_no_case_ascii("</script") { @in_script = false }
    if rest.starts_with("<?") { @in_php = true }
    if rest.starts_with("?>") { @in_php = false }
  }

  @done = end
  @in_script and not @in_php
}

fn pulls_in(text: [u8], language: Language) -> List<Pull> {
  var pulls = List<Pull>(), at = 0
  while at < text.size {
    word_end = text.skip(at, word_chars)
    if word_end > at and pull_at(text, at, word_end, language) is some(pull) { pulls.push(pull) }
    at = max(word_end, at + 1)
  }

  pulls
}

const php_keywords: [Str] = ["include", "include_once", "require", "require_once"]
const php_readers: [Str] = ["readfile", "file_get_contents"]
const w3_attribute = "w3-include-html"

// Returns the pull that the word from `start` to `end` begins, if it's a keyword.
fn pull_at(text: [u8], start: Size, end: Size, language: Language) -> Pull? {
  (before, word) = (text[..start], text[start..end])
  if word == "fetch".bytes
      or (word == "load".bytes and before.ends_with("."))
      or (word == "get".bytes and ends_with_jquery(before)) {
    return Pull { form: :call, keyword: start, start: try past(text, end, '(') }
  }

  // PHP ignores case, but a script's readFile is Node's.
  if php_readers.any(reader => word.equals_no_case_ascii(reader)) {
    if language is :javascript and word != word.lower_ascii() { return none }
    return Pull { form: :statement, keyword: start, start: try past(text, end, '(') }
  }

  if text[start..].starts_with_no_case_ascii(w3_attribute) and not before.ends_with("-") {
    value = try past(text, start + w3_attribute.size, '=')
    return Pull { form: :attribute, keyword: start, start: value }
  }

  if not php_keywords.any(keyword => word.equals_no_case_ascii(keyword)) { return none }
  is_directive = before.ends_with("#") and attribute_at(text, end) is not none
  Pull { form: if is_directive { :directive } else { :statement }, keyword: start, start: end }
}

// Returns where the sign ends, if it's the next thing from `at` on.
fn past(text: [u8], at: Size, sign: u8) -> Size? {
  next = text.skip(at, blank)
  if text.get(next) == sign { next + 1 } else { none }
}

// Whether the text ends with "$.", and not with a longer name such as "page$.".
fn ends_with_jquery(text: [u8]) -> Bool {
  owner = text.trim_end().strip_suffix(".") else return false
  rest = owner.trim_end().strip_suffix("$") else return false
  not (rest.last() is some(byte) and word_chars.has(byte))
}

fn Pull.names(self, text: [u8]) -> List<Text> {
  match @form {
    :directive => directive_paths(text, @start).flat_map(path => last_names(path))

    // A file's own name may have a "#" or a "?" in it.
    :statement => strings_in_expression(text, @start).flat_map(path => {
      last_names(path) + [addresses.last_name(path, :include_line)]
    })

    // In jQuery's load, a selector may follow the path.
    :call => strings_in_expression(text, @start)
      .flat_map(path => last_names(path) + last_names(path.cut(' ').0))

    // The value may have no quotes.
    :attribute => {
      quoted = strings_in_expression(text, @start)
      if not quoted.is_empty() { return quoted.flat_map(path => last_names(path)) }
      last_names(text[text.skip(@start, blank)..].cut_in(scanner.bare_value_end).0)
    }
  }
}

const placeholder_ends = ascii_set("}>")

// Returns the names that may end a path, apart from its query or fragment. It's read both as a URL
// and as a file's path, with and without its escapes, and afresh after each placeholder, such as
// ${base} or <?= $base ?>.
fn last_names(path: [u8]) -> List<Text> {
  others = addresses.readings(path).filter(reading => reading.bytes != path)
  last_names_as_written(path) + others.flat_map(reading => last_names_as_written(reading))
}

fn last_names_as_written(path: [u8]) -> List<Text> {
  path.split_in(placeholder_ends).flat_map(piece => {
    bare = piece[..addresses.path_size(piece, :js_import)].trim().trim_chars("\\")
    name = bare.cut_last('\\').1 else bare
    [addresses.last_name(name, :js_import), addresses.last_name(name, :include_line)]
  })
}

fn directive_paths(text: [u8], start: Size) -> List<[u8]> {
  var paths = List<[u8]>(), at = start
  while attribute_at(text, at) is some((name, from, to)) {
    if name.equals_no_case_ascii("file") or name.equals_no_case_ascii("virtual") {
      paths.push(text[from..to])
    }

    at = to + 1
  }

  paths
}

// Reads `name="value"`, and returns the name and where the value begins and ends.
fn attribute_at(text: [u8], at: Size) -> ([u8], Size, Size)? {
  start = text.skip(at, blank)
  end = text.skip(start, word_chars)
  (from, to) = try string_at(text, text.skip(try past(text, end, '='), blank))
  (text[start..end], from, to)
}

fn string_at(text: [u8], at: Size) -> (Size, Size)? {
  if text.get(at) != '`' { return scanner.quoted(text, at) }
  (at + 1, at + 1 + (try text[at + 1..].find('`')))
}

// A backslash may escape a quote, in code that's itself in a string.
const gaps = ascii_set(" \t\r\n\\")

// Longer ones come first.
const operators: [Str] = [
  "===", "!==", "==", "!=", "->", "::", "??", "?.", "?:", "||", "&&", ".", "+", "-", "*", "?", ":",
]

// Returns the quoted strings in the expression at `start`. It stops where the text no longer reads
// as one expression, so that `Tours include <a href="lunch.html">` has none.
fn strings_in_expression(text: [u8], start: Size) -> List<[u8]> {
  var strings = List<[u8]>(), at = text.skip(start, gaps), depth = 0, wants_value = true
  while text.get(at) is some(byte) {
    var end = at + 1
    if byte is '(' | '[' {
      (depth, wants_value) = (depth + 1, true)
    } else if depth > 0 and byte is ')' | ']' {
      (depth, wants_value) = (depth - 1, false)
    } else if depth > 0 and byte == ',' {
      wants_value = true
    } else if not wants_value {
      operator = operators.first_where(sign => text[at..].starts_with(sign)) else break
      (end, wants_value) = (at + operator.size, true)
    } else if string_at(text, at) is some((from, to)) {
      strings.push(text[from..to])
      (end, wants_value) = (to + 1, false)
    } else {
      end = identifier_end(text, at)
      if end == at { break }
      wants_value = text[at..end] == "new".bytes or text[at..end] == "await".bytes
    }

    at = text.skip(end, gaps)
  }

  strings
}

// A name may be like $raíz or App\Config.
fn identifier_end(text: [u8], start: Size) -> Size {
  size = text[start..].find_where(byte => byte < 128 and byte != '\\' and not word_chars.has(byte))
  start + (size else text.size - start)
}
