fn entry_of(number: Int, from: Str, to: Str) -> Entry {
  Entry { number, moves: [Move { from, to }] }
}

test "a record reads back, unless a byte of it is changed or it's cut off" {
  record = Record { entries: [entry_of(1, "c/x", "a/x"), entry_of(2, "a/x", "x")] }
  var saved = encode(record).into_bytes()
  expect decode(saved) == record

  at = each(0..saved.size)
  expect decode(saved[..at]) fails Damaged {}
  saved[at] ^= 1
  expect decode(saved) fails Damaged {}
}

test "a record is refused if it would move a page, leave the site or touch what isn't a helper" {
  path = each(
    "a/p.html",
    "p.PHP",
    "../x",
    "/x",
    "a//x",
    "",
    "c/x",
    ".git/hooks/x",
    ".nearby-undo",
    ".nearby-moves",
    ".nearby-moves/x",
    "a/.nearby-draft-0",
  )

  bad = each(entry_of(1, path, "c/x"), entry_of(1, "c/x", path))
  expect decode(encode(Record { entries: [bad, entry_of(2, "y", "z")] })) fails Damaged {}
}

test "an entry that's put twice is there once, and one with no moves isn't there" {
  var record = Record { entries: [entry_of(1, "c/x", "x")] }
  again = entry_of(record.next_entry().number, "c/x", "x")
  for _ in 0..2 { record.put(again) }
  expect record.entries == [entry_of(1, "c/x", "x"), again]
  for _ in 0..2 { record.put(Entry { ..again, moves: [] }) }
  expect record.entries == [entry_of(1, "c/x", "x")]
}

test "a record is refused if a folder's mode or owner isn't one that Linux has" {
  fields = each(`"mode":4096,"user":0,"group":0`, `"mode":448,"user":-1,"group":0`)
  body = `{"entries":[{"number":1,"folders":{"c":{` + fields + "}}}]}"
  expect decode("{digest(body)} {body}") fails Damaged {}
}
