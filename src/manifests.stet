// A browser reads a manifest's "start_url" from the manifest's own folder.
import ./addresses
import ./scanner { blank }

const key = `"start_url"`

// Returns the line of the first start_url that's relative.
pub fn relative_start_line(text: [u8]) -> Int? {
  for at in text.find_all_bytes(key) {
    colon = text.skip(at + key.size, blank)
    if text.get(colon) != ':' { continue }
    (from, to) = scanner.quoted(text, text.skip(colon + 1, blank)) else continue
    if is_relative(text[from..to]) { return 1 + text[..from].count(byte => byte == '\n') }
  }

  none
}

// A browser ignores an empty one, and takes a query alone for the manifest's own address.
fn is_relative(written: [u8]) -> Bool {
  url = written.trim().replace(`\/`, "/")
  path = url[..addresses.path_size(url, :attribute)]
  if path.is_empty() { return not url.is_empty() }
  not addresses.is_rooted(path, :attribute) and not addresses.leads_elsewhere(path, :attribute)
}

test "only a start_url with a relative value counts" {
  expect relative_start_line(`{"start_url": "",` + "\n" + `"start_url":"./"}`) == 2
  expect relative_start_line(`["start_url", "a"] "my_start_url": "a" "start_url": null`) is none
}
