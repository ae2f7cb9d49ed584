import ./support/samples { site_of }

test "a first line may have a byte order mark, and the file may be in UTF-16" {
  text = "\u{feff}Require valid-user"
  expect restricts_access(text)
  expect restricts_access(text.to_utf16().flat_map(unit => unit.le_bytes()))
}

test "an .htaccess guards its folder though it's a link to another file of the site" {
  files = [("a/.htaccess", "-> ../rules"), ("a/b/x", ""), ("ab/x", "")]
  expect guards_in(site_of(files + [("rules", "Deny from all")])) == ["a/.htaccess", none, none]
  expect guards_in(site_of(files + [("rules", "Options -Indexes")])) == [none, none, none]
}
