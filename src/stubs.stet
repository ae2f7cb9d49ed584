// Finds the quoted paths that break off, to be finished as a page runs. In `"../c/foto" + n`, the
// stub is ../c/foto.
import system
import ./addresses
import ./names { max_name_bytes }
import ./places { Place }
import ./scanner { blank, word_chars }

// What a stub says of its file: how its name begins, or the name of a folder that it's under.
pub type Clue = beginning(List<u8>) | folder(List<u8>)

// Returns every clue that fits a file.
pub fn clues_to(place: Place) -> List<Clue> {
  name = system.raw_name_bytes(place.name)
  List.filled_by(name.size, at => Clue.beginning(name[..at + 1]))
    + place.folder.map(folder => Clue.folder(system.raw_name_bytes(folder)))
}

const marks = ascii_set("/\"'`\n")

// Returns each stub's clues, with the line of every stub that gives each. `is_followed` says
// whether a position is in a path that's known to be whole.
pub fn clues_in(text: [u8], place: Place, is_followed: fn(Int) -> Bool) -> Map<Clue, List<Int>> {
  is_php_page = place.extension() == "php"
  php_start = if is_php_page { 0 } else { first_php_tag(text) }
  var clues = Map<Clue, List<Int>>(), quotes = Quotes {}, line = 1, piece_start = 0, next = 0
  while text[next..].find_in(marks) is some(offset) {
    at = next + offset
    next = at + 1
    if text[at] == '\n' {
      line += 1
      quotes.end_line()
    } else if text[at] != '/' {
      quotes.pass(text[at], text[next..])
    } else {
      found = size_before_break(text[next..], quotes.are_open(), at > php_start, is_php_page)
      if found is some(size) and not is_followed(at) {
        for clue in clues_from(text[piece_start..at], text[next..next + size]) {
          clues.get_or_insert(clue, []).push(line)
        }
      }
    }

    if text[at] != '\'' { piece_start = next }  // A name may have an apostrophe in it.
  }

  clues
}

fn first_php_tag(text: [u8]) -> Size {
  min(text.find_bytes("<?php") else text.size, text.find_bytes("<?=") else text.size)
}

// Quotes nest, and prose has apostrophes, so counting them isn't enough. One that comes just before
// a path opens a string, whatever the count says.
type Quotes { unpaired: List<u8> = [], last_began_path: Bool = false }

fn Quotes.are_open(self) -> Bool { @last_began_path or not @unpaired.is_empty() }

fn Quotes.pass(edit self, quote: u8, rest: [u8]) {
  if @unpaired.find(quote) is some(at) { _ = @unpaired.remove(at) } else { @unpaired.push(quote) }
  @last_began_path = rest.first() is some(byte)
    and (word_chars.has(byte) or byte is '.' | '/' | '<' | '{' or byte >= 128)
}

// A template string may go on over several lines.
fn Quotes.end_line(edit self) {
  @unpaired.retain(quote => quote == '`')
  @last_began_path = false
}

// Takes what follows a slash, and returns how much of a name comes before the path breaks off.
fn size_before_break(rest: [u8], is_quoted: Bool, may_be_php: Bool, is_php_page: Bool) -> Size? {
  for at, byte in rest {
    match rest[at..] {
      ['/' | '\n', ..] | ['\\', 'n' | 'r' | 't', ..] => return none
      ['"' | '\'' | '`', ..] => {
        sign = rest.get(rest.skip(at + 1, blank))
        if sign == '+' or (sign == '.' and may_be_php) { return at }
        if byte != '\'' { return none }
      }
      ['$', '{', ..] | ['<', '?', ..] if is_quoted => return at
      ['$', ..] if is_quoted and is_php_page => return at
      else => {}
    }
  }

  none
}

// A quote or a slash may have a backslash before it, and PHP writes "foto{$n}".
const lead_ins = ascii_set("\\\{")

// A folder's name may begin after one of these, as in url(fotos/ and ${base}fotos/.
const openers = ascii_set("'(=,}>\\")

// Takes what comes before and after a stub's last slash.
fn clues_from(before: [u8], after: [u8]) -> List<Clue> {
  beginning = after.trim_end_chars(lead_ins)
  if not beginning.is_empty() {
    return readings_of(beginning).map(bytes => Clue.beginning(bytes))
  }

  var clues = List<Clue>()
  for piece in readings_of(before.trim_end_chars(lead_ins)) {
    for start in max(piece.size - max_name_bytes, 0)..piece.size {
      if start == 0 or openers.has(piece[start - 1]) {
        clues.push(:folder(piece[start..].trim_start()))
      }
    }
  }

  clues
}

fn readings_of(piece: [u8]) -> List<List<u8>> { addresses.other_readings(piece) + [copy piece] }
