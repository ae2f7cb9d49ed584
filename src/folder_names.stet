// Finds the names of folders in text, where a path may need those folders.
import ./addresses { other_readings }
import ./dictionary { Dictionary, continues_name }

// Returns the names that a ".." comes after, as "css" has one in "../css/../x".
pub fn stepped_out_of(text: [u8], dictionary: Dictionary) -> List<Text> {
  var names = List<Text>(), last = text[..0]
  for part in text.split('/') {
    if part.starts_with("..") and (part.size == 2 or not continues_name(part[2])) {
      for start in max(last.size - dictionary.longest, 0)..last.size {
        if start > 0 and continues_name(last[start - 1]) { continue }
        if dictionary.name_of(last[start..]) is some(name) { names.push(name) }
      }
    }

    if part is not [] | ['.'] { last = part }
  }

  names
}

const quotes = ascii_set("\"'`")
const query_signs = ascii_set("?#")

// Returns the names that are whole pieces of a quoted path, if that begins with "./", "../" or one
// "/". So "css" is one in "../css/*.css", but not in "text/css" or in a full address.
pub fn in_quoted_paths(text: [u8], dictionary: Dictionary) -> List<Text> {
  var names = List<Text>(), at = 0
  while text[at..].find_in(quotes) is some(offset) {
    quote = text[at + offset]
    at += offset + 1
    if text.get(at) is not some('.' | '/' | '\\') { continue }
    size = text[at..].find_where(byte => byte == quote or byte == '\n') else continue
    if text[at + size] != quote { continue }

    // In a string, a slash or the closing quote may have a backslash before it.
    path = text[at..at + size].trim_end_chars("\\").replace(`\/`, "/")
    if not is_plainly_local(path) { continue }
    for reading in other_readings(path) + [path] {
      for piece in reading.split('/') {
        names += [piece, piece.cut_in(query_signs).0].filter_map(name => dictionary.name_of(name))
      }
    }
  }

  names
}

// In `<br class="a"/>`, what looks like a path comes after a closing quote.
fn is_plainly_local(path: [u8]) -> Bool {
  path.starts_with("./")
    or path.starts_with("../")
    or (path.starts_with("/") and not path.starts_with("//") and not path.starts_with("/>"))
}

test "a name is stepped out of if the next step is up" {
  dictionary = Dictionary.of(["css", "my js"])
  expect stepped_out_of(each("css/../x", "a/css/.//../x", "f('css/..')"), dictionary) == ["css"]
  expect stepped_out_of(`include "my js/../../x"`, dictionary) == ["my js"]
  expect stepped_out_of("scss/../x css/a/../x css/.../x ../css/x", dictionary).is_empty()
}

test "a name is found as a whole piece of a quoted path" {
  dictionary = Dictionary.of(["año"])
  for text in [`'./año'`, `"/a/año/x"`, `"..\/a\u00f1o\/"`, `\"../a%C3%B1o\"`, `"../año?n=2"`] {
    expect in_quoted_paths(text, dictionary).has("año")
  }

  for text in [`"año/x"`, `"../años/"`, `"//año/"`, `../año/`, "'../año/\n'", `".../año"`] {
    expect in_quoted_paths(text, dictionary).is_empty()
  }
}
