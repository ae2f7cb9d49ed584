// Finds file names in text that we can't correct, such as `img.src = "../common/logo.png"`.
import system
import ./addresses { other_readings }
import ./dictionary { Dictionary, continues_name }
import ./names { unnumbered }
import ./scanner { blank, word_chars }

pub data Mention { line: Int, name: Text }

// The names to look for. They're those of a Dictionary, or their Numbered forms.
pub trait Wanted {
  name_written_as(self, written: [u8]) -> Text?
  longest_size(self) -> Size
  may_be_in(self, piece: [u8]) -> Bool  // a quick test, which may save searching the piece
}

pub Dictionary is Wanted {
  fn name_written_as(self, written: [u8]) -> Text? { @name_of(written) }
  fn longest_size(self) -> Size { @longest }
  fn may_be_in(self, _piece: [u8]) -> Bool { true }
}

// The names only with a number, as logo-2.png has.
pub data Numbered { plain: Dictionary }

const longest_number = "-{Int.max_value()}".size

pub Numbered is Wanted {
  fn name_written_as(self, written: [u8]) -> Text? {
    _ = try @plain.name_of(try unnumbered(written))
    system.decode_file_name(written)
  }

  fn longest_size(self) -> Size { @plain.longest + longest_number }
  fn may_be_in(self, piece: [u8]) -> Bool { piece.has('-') }
}

// Where in a text a name counts. The program's first version missed two places, and the undo of a
// move that it made has to miss them too.
pub table Scope            | counts_after_code: Bool | counts_in_plain_srcset: Bool {
  full                     | true                    | true
  not_after_code_or_srcset | false                   | false
}

// A name counts where it looks like a path or a value, and not in the middle of a sentence.
// It may come straight after code that gives its folder, as in `${dir}logo.png`.
fn Scope.opens_name(self, before: [u8]) -> Bool {
  match before {
    [.., '/' | '\\' | '"' | '\'' | '`' | '(' | '='] => true
    [.., '}'] | [.., '?', '>'] => @counts_after_code
    else => false
  }
}

// Whether the text ends with the name of an attribute such as srcset or data-srcset.
fn Scope.is_picture_list(self, text: [u8]) -> Bool {
  if not text.ends_with_no_case_ascii("srcset") { return false }
  is_longer = text.get(text.size - "srcset".size - 1) is some(byte)
    and (word_chars.has(byte) or byte is '-' | ':')
  is_longer or @counts_in_plain_srcset
}

const stops = ascii_set("/\"`\n")

// Returns them in the order of their lines.
pub fn mentions_in(text: [u8], wanted: any Wanted, scope: Scope = :full) -> List<Mention> {
  (paths_in(text, wanted, scope) + pictures_in(text, wanted, scope)).sorted_by(
    mention => mention.line
  )
}

// No name has a stop in it, unless that's escaped. So the text is read from one stop to the next,
// as it is and with its escapes undone.
fn paths_in(text: [u8], wanted: any Wanted, scope: Scope) -> List<Mention> {
  var mentions = List<Mention>(), line = 1, at = 0
  while at < text.size {
    if text[at] == '\n' { line += 1 }
    end = at + 1 + (text[at + 1..].find_in(stops) else text.size - at - 1)
    piece = text[at..end]
    var names = names_in(piece, wanted, scope)
    for reading in other_readings(piece) { names += names_in(reading, wanted, scope) }
    for name in take names { mentions.push(Mention { line, name }) }
    at = end
  }

  mentions
}

// In a list such as srcset or data-srcset="s.png 1x, l.png 2x", a name may follow a space or a
// comma.
fn pictures_in(text: [u8], wanted: any Wanted, scope: Scope) -> List<Mention> {
  var mentions = List<Mention>(), line = 1, counted = 0, at = 0
  while text[at..].find('=') is some(offset) {
    at += offset + 1
    if not scope.is_picture_list(text[..at - 1].trim_end()) { continue }

    line += text[counted..at].count(byte => byte == '\n')
    counted = at
    (start, end) = value_at(text, at)
    var own_line = line, done = at
    for (from, to) in scanner.srcset_paths(text[..end], start) {
      own_line += text[done..from].count(byte => byte == '\n')
      done = from

      // A comma may be part of a name, or stand between two.
      path = text[from..to]
      for found in paths_in(concat(["/", path, "/", path.replace(",", "/")]), wanted, scope) {
        mentions.push(Mention { ..found, line: own_line })
      }
    }

    // What looks like a closing quote may open the next list.
    at = if text[..start].last() is some('"' | '\'') { start } else { end }
  }

  mentions
}

// Returns where an attribute's value begins and ends. In a string, its quotes may be escaped.
fn value_at(text: [u8], after_equals: Size) -> (Size, Size) {
  first = text.skip(text.skip(after_equals, blank), "\\")
  if text.get(first) is some(quote) and quote is '"' | '\'' {
    return (first + 1, first + 1 + text[first + 1..].find_or_end(quote))
  }

  (first, first + text[first..].find_in_or_end(scanner.bare_value_end))
}

fn names_in(piece: [u8], wanted: any Wanted, scope: Scope) -> List<Text> {
  var names = List<Text>()
  if not wanted.may_be_in(piece) { return names }
  for start in 1..piece.size {
    if not scope.opens_name(piece[..start]) { continue }

    // A name may have spaces or brackets in it, so each possible end is tried.
    rest = piece[start..]
    for size in 1..=min(rest.size, wanted.longest_size()) {
      if size < rest.size and continues_name(rest[size]) { continue }
      if wanted.name_written_as(rest[..size]) is some(name) { names.push(name) }
    }
  }

  names
}

test "a whole name is found after a quote, a slash, a bracket or an equals sign" {
  dictionary = Dictionary.of(["x.png", "my año (1).png"])
  expect mentions_in(each("\n'x.png'", "\n../x.png?v", "\n![](x.png)", "\nicon=x.png"), dictionary)
    == [Mention { line: 2, name: "x.png" }]
  expect mentions_in(each("/my año (1).png", "/my%20a%C3%B1o%20%281%29.png"), dictionary).size == 1
  expect mentions_in(concat(["/my a", [0xf1], "o (1).png"]), dictionary).size == 1
  expect mentions_in("see x.png, 'box.png' or 'x.png.bak'", dictionary).is_empty()
}

test "each name in a list of pictures is found, on its own line" {
  dictionary = Dictionary.of(["l.png", "a,b.png", "2x"])
  text = each(
    "\n<img data-srcset=s.png,l.png>",
    "\n<img srcset='s, l.png'>",
    "<img :srcset = 's.png 2x,\n l.png?v=1 3x'>",
    "\n" + `html = "<img data-srcSet=\"s.png, l%2Epng\">"`,
  )

  expect mentions_in(text, dictionary).first() == Mention { line: 2, name: "l.png" }
  expect mentions_in("<img imagesrcset='s.png 1x, a,b.png 2x'>", dictionary)
    == [Mention { line: 1, name: "a,b.png" }]
  expect mentions_in("<img data-srcset=s alt='s, l.png'>", dictionary).is_empty()
}

test "the narrower scope misses just a name after code, and one in a plain srcset" {
  (text, is_found) = each(
    ("<?= $dir ?>x.png", false),
    ("$\{dir}x.png", false),
    ("srcset='s 1x, x.png 2x'", false),
    ("data-srcset='s 1x, x.png 2x'", true),
    ("$\{dir}/x.png", true),
  )

  dictionary = Dictionary.of(["x.png"])
  expect not mentions_in(text, dictionary).is_empty()
  expect mentions_in(text, dictionary, :not_after_code_or_srcset).is_empty() != is_found
}
