// The bytes of a file that we search for paths. They're the file's own, unless it's in UTF-16.

// Claims use this. Code uses a Source, which gives the same bytes without copying each file.
pub spec fn source_of(text: [u8]) -> List<u8> { narrowed_utf16(text) else text }

pub data Source { text: [u8], narrowed: List<u8>? }

pub fn Source.of(text: [u8]) -> Source {
  claim result.bytes() == source_of(text)
  claim result.is_utf16() == (narrowed_utf16(text) is not none)

  Source { text, narrowed: narrowed_utf16(text) }
}

pub fn Source.bytes(self) -> [u8] {
  if @narrowed is some(bytes) { bytes } else { @text }
}

pub fn Source.is_utf16(self) -> Bool { @narrowed is not none }

// Returns a UTF-16 text as UTF-8. That's enough to see names, but not to correct them.
pub fn narrowed_utf16(text: [u8]) -> List<u8>? {
  if text is not [0xff, 0xfe, ..] | [0xfe, 0xff, ..] { return none }
  units = text[2..].chunks(2)
    .filter_map(pair => if text[0] == 0xff { pair.le16(0) } else { pair.be16(0) })
  Text.from_utf16(units.filter(unit => unit != 0)).into_bytes()
}
