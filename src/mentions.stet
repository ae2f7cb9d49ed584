// Finds file names in text that we can't correct, such as `img.src = "../common/logo.png"`.
import system
import ./addresses
import ./names { unnumbered }
import ./scanner { blank, word_chars }

// Maps the bytes of each name to the name itself.
pub type Dictionary {
  names: Map<List<u8>, Text> = Map(),
  longest: Size = 0,
  wants_numbers: Bool = false,
  is_first_version: Bool = false,  // it finds no name after code, or in a plain srcset
}

pub data Mention { line: Int, name: Text }

pub fn Dictionary.of(names: [Text], is_first_version: Bool = false) -> Dictionary {
  var dictionary = Dictionary { is_first_version }
  for name in names {
    bytes = system.raw_name_bytes(name)
    dictionary.longest = max(dictionary.longest, bytes.size)
    dictionary.names[bytes] = name
  }

  dictionary
}

// This one finds the names only with a number, as logo-2.png has.
pub fn Dictionary.of_numbered(names: [Text]) -> Dictionary {
  plain = Dictionary.of(names)
  Dictionary { ..plain, longest: plain.longest + "-{Int.max_value()}".size, wants_numbers: true }
}

fn Dictionary.name_of(self, written: [u8]) -> Text? {
  if not @wants_numbers { return try @names.get(written) }
  if @names.has(try unnumbered(written)) { system.decode_file_name(written) } else { none }
}

// A name counts where it looks like a path or a value, and not in the middle of a sentence.
// It may come straight after code that gives its folder, as in `${dir}logo.png`.
fn Dictionary.opens_name(self, before: [u8]) -> Bool {
  match before {
    [.., '/' | '\\' | '"' | '\'' | '`' | '(' | '='] => true
    [.., '}'] | [.., '?', '>'] => not @is_first_version
    else => false
  }
}

const stops = ascii_set("/\"`\n")
const escape_signs = ascii_set("%&\\")

fn continues_name(byte: u8) -> Bool {
  byte.is_letter() or byte.is_digit() or byte is '.' | '_' | '-' | '%' or byte >= 128
}

// Returns them in the order of their lines.
pub fn Dictionary.mentions_in(self, text: [u8]) -> List<Mention> {
  (@paths_in(text) + @pictures_in(text)).sorted_by(mention => mention.line)
}

// No name has a stop in it, unless that's escaped. So the text is read from one stop to the next,
// as it is and with its escapes undone.
fn Dictionary.paths_in(self, text: [u8]) -> List<Mention> {
  var mentions = List<Mention>(), line = 1, at = 0
  while at < text.size {
    if text[at] == '\n' { line += 1 }
    end = at + 1 + (text[at + 1..].find_in(stops) else text.size - at - 1)
    piece = text[at..end]
    var names = @names_in(piece)
    for reading in other_readings(piece) { names += @names_in(reading) }
    for name in take names { mentions.push(Mention { line, name }) }
    at = end
  }

  mentions
}

// In a list such as srcset or data-srcset="s.png 1x, l.png 2x", a name may follow a space or a
// comma.
fn Dictionary.pictures_in(self, text: [u8]) -> List<Mention> {
  var mentions = List<Mention>(), line = 1, counted = 0, at = 0
  while text[at..].find('=') is some(offset) {
    at += offset + 1
    if not @is_picture_list(text[..at - 1].trim_end()) { continue }

    line += text[counted..at].count(byte => byte == '\n')
    counted = at
    (start, end) = value_at(text, at)
    var own_line = line, done = at
    for (from, to) in scanner.srcset_paths(text[..end], start) {
      own_line += text[done..from].count(byte => byte == '\n')
      done = from

      // A comma may be part of a name, or stand between two.
      path = text[from..to]
      for found in @paths_in(concat(["/", path, "/", path.replace(",", "/")])) {
        mentions.push(Mention { ..found, line: own_line })
      }
    }

    // What looks like a closing quote may open the next list.
    at = if text[..start].last() is some('"' | '\'') { start } else { end }
  }

  mentions
}

// Whether the text ends with an attribute's name that ends in "srcset".
fn Dictionary.is_picture_list(self, text: [u8]) -> Bool {
  if not text.ends_with_no_case_ascii("srcset") { return false }
  is_longer = text.get(text.size - "srcset".size - 1) is some(byte)
    and (word_chars.has(byte) or byte is '-' | ':')
  is_longer or not @is_first_version
}

// Returns where an attribute's value begins and ends. In a string, its quotes may be escaped.
fn value_at(text: [u8], after_equals: Size) -> (Size, Size) {
  first = text.skip(text.skip(after_equals, blank), "\\")
  if text.get(first) is some(quote) and quote is '"' | '\'' {
    return (first + 1, first + 1 + text[first + 1..].find_or_end(quote))
  }

  (first, first + text[first..].find_in_or_end(scanner.bare_value_end))
}

// Returns what else a piece of a path may say, if it has escapes or isn't UTF-8.
pub fn other_readings(piece: [u8]) -> List<List<u8>> {
  var others = List<List<u8>>()
  if piece.find_in(escape_signs) is none and piece.utf8() is not none { return others }
  for reading in addresses.readings(piece) {
    if reading.bytes != piece { others.push(reading.bytes) }
    if reading.has('%') { others.push(reading.percent_decode_lenient()) }
  }

  others
}

fn Dictionary.names_in(self, piece: [u8]) -> List<Text> {
  var names = List<Text>()
  if @wants_numbers and not piece.has('-') { return names }  // This saves most of the search.
  for start in 1..piece.size {
    if not @opens_name(piece[..start]) { continue }

    // A name may have spaces or brackets in it, so each possible end is tried.
    rest = piece[start..]
    for size in 1..=min(rest.size, @longest) {
      if size < rest.size and continues_name(rest[size]) { continue }
      if @name_of(rest[..size]) is some(name) { names.push(name) }
    }
  }

  names
}

// Returns the names that a ".." comes after, as "css" has one in "../css/../x".
pub fn Dictionary.stepped_out_of(self, text: [u8]) -> List<Text> {
  var names = List<Text>(), last = text[..0]
  for part in text.split('/') {
    if part.starts_with("..") and (part.size == 2 or not continues_name(part[2])) {
      for start in max(last.size - @longest, 0)..last.size {
        if start > 0 and continues_name(last[start - 1]) { continue }
        if @name_of(last[start..]) is some(name) { names.push(name) }
      }
    }

    if part is not [] | ['.'] { last = part }
  }

  names
}

const quotes = ascii_set("\"'`")
const query_signs = ascii_set("?#")

// Returns the names that are whole pieces of a quoted path, if that begins with "./", "../" or one
// "/". So "css" is one in "../css/*.css", but not in "text/css" or in a full address.
pub fn Dictionary.in_quoted_paths(self, text: [u8]) -> List<Text> {
  var names = List<Text>(), at = 0
  while text[at..].find_in(quotes) is some(offset) {
    quote = text[at + offset]
    at += offset + 1
    if text.get(at) is not some('.' | '/' | '\\') { continue }
    size = text[at..].find_where(byte => byte == quote or byte == '\n') else continue
    if text[at + size] != quote { continue }

    // In a string, a slash or the closing quote may have a backslash before it.
    path = text[at..at + size].trim_end_chars("\\").replace(`\/`, "/")
    if not is_plainly_local(path) { continue }
    for reading in other_readings(path) + [path] {
      for piece in reading.split('/') {
        names += [piece, piece.cut_in(query_signs).0].filter_map(name => @name_of(name))
      }
    }
  }

  names
}

// In `<br class="a"/>`, what looks like a path comes after a closing quote.
fn is_plainly_local(path: [u8]) -> Bool {
  path.starts_with("./")
    or path.starts_with("../")
    or (path.starts_with("/") and not path.starts_with("//") and not path.starts_with("/>"))
}

test "a whole name is found after a quote, a slash, a bracket or an equals sign" {
  dictionary = Dictionary.of(["x.png", "my año (1).png"])
  expect dictionary.mentions_in(each("\n'x.png'", "\n../x.png?v", "\n![](x.png)", "\nicon=x.png"))
    == [Mention { line: 2, name: "x.png" }]
  expect dictionary.mentions_in(each("/my año (1).png", "/my%20a%C3%B1o%20%281%29.png")).size == 1
  expect dictionary.mentions_in(concat(["/my a", [0xf1], "o (1).png"])).size == 1
  expect dictionary.mentions_in("see x.png, 'box.png' or 'x.png.bak'").is_empty()
}

test "each name in a list of pictures is found, on its own line" {
  dictionary = Dictionary.of(["l.png", "a,b.png", "2x"])
  text = each(
    "\n<img data-srcset=s.png,l.png>",
    "\n<img srcset='s, l.png'>",
    "<img :srcset = 's.png 2x,\n l.png?v=1 3x'>",
    "\n" + `html = "<img data-srcSet=\"s.png, l%2Epng\">"`,
  )

  expect dictionary.mentions_in(text).first() == Mention { line: 2, name: "l.png" }
  expect dictionary.mentions_in("<img imagesrcset='s.png 1x, a,b.png 2x'>")
    == [Mention { line: 1, name: "a,b.png" }]
  expect dictionary.mentions_in("<img data-srcset=s alt='s, l.png'>").is_empty()
}

test "a name is stepped out of if the next step is up" {
  dictionary = Dictionary.of(["css", "my js"])
  expect dictionary.stepped_out_of(each("css/../x", "a/css/.//../x", "f('css/..')")) == ["css"]
  expect dictionary.stepped_out_of(`include "my js/../../x"`) == ["my js"]
  expect dictionary.stepped_out_of("scss/../x css/a/../x css/.../x ../css/x").is_empty()
}

test "a name is found as a whole piece of a quoted path" {
  dictionary = Dictionary.of(["año"])
  for text in [`'./año'`, `"/a/año/x"`, `"..\/a\u00f1o\/"`, `\"../a%C3%B1o\"`, `"../año?n=2"`] {
    expect dictionary.in_quoted_paths(text).has("año")
  }

  for text in [`"año/x"`, `"../años/"`, `"//año/"`, `../año/`, "'../año/\n'", `".../año"`] {
    expect dictionary.in_quoted_paths(text).is_empty()
  }
}
