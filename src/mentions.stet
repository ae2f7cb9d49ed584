// Finds file names in text that we can't correct, such as `img.src = "../common/logo.png"`.
import system

// Maps each way of writing a name to the name itself.
pub type Dictionary { names: Map<List<u8>, Text> = Map(), longest: Size = 0 }

pub data Mention { line: Int, name: Text }

pub fn Dictionary.of(names: [Text]) -> Dictionary {
  var dictionary = Dictionary {}
  for name in names {
    dictionary.add(system.raw_name_bytes(name).percent_encode(), name)
    dictionary.add(name.replace(" ", "%20"), name)
    if name.char_list().all(char => Int(char) < 256) {
      dictionary.add(name.char_list().map(char => u8(Int(char))), name)  // Latin-1
    }
  }

  // These come last, in case one file's name is another's in escapes.
  for name in names { dictionary.add(system.raw_name_bytes(name), name) }
  dictionary
}

fn Dictionary.add(edit self, spelling: [u8], name: Str) {
  @names[copy spelling] = name
  @longest = max(@longest, spelling.size)
}

// A name counts where it looks like a path or a value, and not in the middle of a sentence.
const openers = ascii_set("/\\\"'`(=")
const stops = ascii_set("/\\\"`\n")

fn continues_name(byte: u8) -> Bool {
  byte.is_letter() or byte.is_digit() or byte is '.' | '_' | '-' | '%' or byte >= 128
}

pub fn Dictionary.mentions_in(self, text: [u8]) -> List<Mention> {
  var mentions = List<Mention>(), line = 1
  for at, byte in text {
    if byte == '\n' { line += 1 }
    if not openers.has(byte) { continue }

    // A name may have spaces or brackets in it, so each possible end is tried.
    rest = text[at + 1..]
    for size in 1..=min(rest.size, @longest) {
      if stops.has(rest[size - 1]) { break }
      if size < rest.size and continues_name(rest[size]) { continue }
      if @names.get(rest[..size]) is some(name) { mentions.push(Mention { line, name }) }
    }
  }

  mentions
}

test "a whole name is found after a quote, a slash, a bracket or an equals sign" {
  dictionary = Dictionary.of(["x.png", "my año (1).png"])
  expect dictionary.mentions_in(each("\n'x.png'", "\n../x.png?v", "\n![](x.png)", "\nicon=x.png"))
    == [Mention { line: 2, name: "x.png" }]
  expect dictionary.mentions_in(each("/my año (1).png", "/my%20a%C3%B1o%20%281%29.png")).size == 1
  expect dictionary.mentions_in(concat(["/my a", [0xf1], "o (1).png"])).size == 1
  expect dictionary.mentions_in("see x.png, 'box.png' or 'x.png.bak'").is_empty()
}
