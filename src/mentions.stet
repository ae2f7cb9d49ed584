// Finds file names in text that we can't correct, such as `img.src = "../common/logo.png"`.
import system
import ./addresses
import ./names { unnumbered }

// Maps the bytes of each name to the name itself.
pub type Dictionary {
  names: Map<List<u8>, Text> = Map(),
  longest: Size = 0,
  wants_numbers: Bool = false,
}

pub data Mention { line: Int, name: Text }

pub fn Dictionary.of(names: [Text]) -> Dictionary {
  var dictionary = Dictionary {}
  for name in names {
    bytes = system.raw_name_bytes(name)
    dictionary.longest = max(dictionary.longest, bytes.size)
    dictionary.names[bytes] = name
  }

  dictionary
}

// This one finds the names only with a number, as logo-2.png has.
pub fn Dictionary.of_numbered(names: [Text]) -> Dictionary {
  plain = Dictionary.of(names)
  Dictionary { ..plain, longest: plain.longest + "-{Int.max_value()}".size, wants_numbers: true }
}

fn Dictionary.name_of(self, written: [u8]) -> Text? {
  if not @wants_numbers { return try @names.get(written) }
  if @names.has(try unnumbered(written)) { system.decode_file_name(written) } else { none }
}

// A name counts where it looks like a path or a value, and not in the middle of a sentence.
const openers = ascii_set("/\\\"'`(=")
const stops = ascii_set("/\"`\n")
const escape_signs = ascii_set("%&\\")

fn continues_name(byte: u8) -> Bool {
  byte.is_letter() or byte.is_digit() or byte is '.' | '_' | '-' | '%' or byte >= 128
}

// No name has a stop in it, unless that's escaped. So the text is read from one stop to the next,
// as it is and with its escapes undone.
pub fn Dictionary.mentions_in(self, text: [u8]) -> List<Mention> {
  var mentions = List<Mention>(), line = 1, at = 0
  while at < text.size {
    if text[at] == '\n' { line += 1 }
    end = at + 1 + (text[at + 1..].find_in(stops) else text.size - at - 1)
    piece = text[at..end]
    var names = @names_in(piece)
    for reading in other_readings(piece) { names += @names_in(reading) }
    for name in take names { mentions.push(Mention { line, name }) }
    at = end
  }

  mentions
}

// Returns what else a piece of a path may say, if it has escapes or isn't UTF-8.
pub fn other_readings(piece: [u8]) -> List<List<u8>> {
  var others = List<List<u8>>()
  if piece.find_in(escape_signs) is none and piece.utf8() is not none { return others }
  for reading in addresses.readings(piece) {
    if reading.bytes != piece { others.push(reading.bytes) }
    if reading.has('%') { others.push(reading.percent_decode_lenient()) }
  }

  others
}

fn Dictionary.names_in(self, piece: [u8]) -> List<Text> {
  var names = List<Text>()
  for at, byte in piece {
    if not openers.has(byte) { continue }

    // A name may have spaces or brackets in it, so each possible end is tried.
    rest = piece[at + 1..]
    for size in 1..=min(rest.size, @longest) {
      if size < rest.size and continues_name(rest[size]) { continue }
      if @name_of(rest[..size]) is some(name) { names.push(name) }
    }
  }

  names
}

test "a whole name is found after a quote, a slash, a bracket or an equals sign" {
  dictionary = Dictionary.of(["x.png", "my año (1).png"])
  expect dictionary.mentions_in(each("\n'x.png'", "\n../x.png?v", "\n![](x.png)", "\nicon=x.png"))
    == [Mention { line: 2, name: "x.png" }]
  expect dictionary.mentions_in(each("/my año (1).png", "/my%20a%C3%B1o%20%281%29.png")).size == 1
  expect dictionary.mentions_in(concat(["/my a", [0xf1], "o (1).png"])).size == 1
  expect dictionary.mentions_in("see x.png, 'box.png' or 'x.png.bak'").is_empty()
}
