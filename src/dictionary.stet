// The names that a search of some text looks for.
import system

// Maps the bytes of each name to the name itself.
pub type Dictionary { names: Map<List<u8>, Text> = Map(), pub readonly longest: Size = 0 }

pub fn Dictionary.of(names: [Text]) -> Dictionary {
  var dictionary = Dictionary {}
  for name in names {
    bytes = system.raw_name_bytes(name)
    dictionary.longest = max(dictionary.longest, bytes.size)
    dictionary.names[bytes] = name
  }

  dictionary
}

pub fn Dictionary.name_of(self, written: [u8]) -> Text? { try @names.get(written) }

// Whether a name that has this byte next to it is only part of a longer one.
pub fn continues_name(byte: u8) -> Bool {
  byte.is_letter() or byte.is_digit() or byte is '.' | '_' | '-' | '%' or byte >= 128
}
