fn entry_of(number: Int, from: Str, to: Str) -> Entry {
  Entry { number, moves: [Move { from, to }] }
}

test "a record reads back, unless a byte of it is changed or it's cut off" {
  record = Record { entries: [entry_of(1, "c/x", "a/x"), entry_of(2, "a/x", "x")] }
  var saved = encode(record).into_bytes()
  expect decode(saved) == record

  at = each(0..saved.size)
  expect decode(saved[..at]) fails Damaged {}
  saved[at] ^= 1
  expect decode(saved) fails Damaged {}
}

test "a record is refused if it would move a page, leave the site or touch what isn't a helper" {
  path = each(
    "a/p.html",
    "p.PHP",
    "../x",
    "/x",
    "a//x",
    "",
    "c/x",
    ".git/hooks/x",
    ".nearby-undo",
    ".nearby-moves",
    ".nearby-moves/x",
    "a/.nearby-draft-0",
  )

  bad = each(entry_of(1, path, "c/x"), entry_of(1, "c/x", path))
  expect decode(encode(Record { entries: [bad, entry_of(2, "y", "z")] })) fails Damaged {}
}

test "an entry that's added twice is there once, and one with no moves isn't there" {
  var record = Record { entries: [entry_of(1, "c/x", "x")] }
  again = entry_of(record.next_entry().number, "c/x", "x")
  for _ in 0..2 { record.add(again) }
  expect record.entries == [entry_of(1, "c/x", "x"), again]
  for _ in 0..2 { record.add(Entry { ..again, moves: [] }) }
  expect record.entries == [entry_of(1, "c/x", "x")]
}

test "an entry that's taken back twice takes no other with it, and stays for a file that's given up" {
  (first, second) = (entry_of(1, "c/x", "x"), entry_of(2, "c/y", "y"))
  is_given_up = each(false, true)
  var record = Record { entries: [first, second] }, given_up = Map<Place, Place>()
  if is_given_up { given_up[Place.of_path("y")] = Place.of_path("c/y") }
  for _ in 0..2 { record.take_back(second, given_up, Set()) }
  expect record.entries[0] == first and record.entries.has(second) == is_given_up
}

test "a record is refused if a folder's mode or owner isn't one that Linux has" {
  fields = each(`"mode":4096,"user":0,"group":0`, `"mode":448,"user":-1,"group":0`)
  body = `{"entries":[{"number":1,"folders":{"c":{` + fields + "}}}]}"
  expect decode("{digest(body)} {body}") fails Damaged {}
}
