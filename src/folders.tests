import ./plans { Plan }
import ./support/samples { site_of }

fn emptied_in(files: [(Str, Str)]) -> List<Text> {
  site = site_of(files)
  to_remove(site, Plan.of(site).moves)
}

const picture: [(Str, Str)] = [("a/p.html", "<img src=/c/d/x.png>"), ("c/d/x.png", "")]

test "a folder is emptied if all that's in it leaves or is emptied" {
  expect emptied_in(picture) == ["c", "c/d"]
  expect emptied_in(picture + [("c/dd/unused.png", "")]) == ["c/d"]
  expect emptied_in(picture + [("cc/d/unused.png", "")]) == ["c", "c/d"]
}

test "a folder stays if anything is left in it" {
  rest = each(("c/d/unused.png", ""), ("c/d/.hidden", ""), ("c/d/link", "-> nowhere"))
  expect emptied_in(picture + [rest]).is_empty()
}

test "a folder stays if a file arrives in it" {
  moves = Map.of_pairs([(Place.of_path("c/d/x.png"), Place.of_path("c/x.png"))])
  expect to_remove(site_of(picture), moves) == ["c/d"]
}

test "a leftover draft neither keeps a folder nor makes it an emptied one" {
  expect emptied_in(picture + [("c/d/.nearby-draft-1", "")]) == ["c", "c/d"]
  expect emptied_in(picture + [("c/e/.nearby-draft-1", "")]) == ["c/d"]
}

test "a folder stays if Linux has to step out of it, and so do those above it" {
  stepper = each(
    ("a/q.html", `include "../c/d/../../a/t.txt"`),
    ("a/q.php", `<?php require __DIR__ . '/../c/d/../../a/t.txt';`),
    ("a/run.sh", "cat ../c/d/../../a/t.txt"),
    ("a/link", "-> ../c/d/../../a/t.txt"),
  )

  other = [("a/t.txt", ""), ("a/r.html", "<img src=/c/e/y.png>"), ("c/e/y.png", "")]
  expect emptied_in(picture + other + [stepper]) == ["c/e"]
}

test "a folder isn't kept for a URL, an import, or an include line that's broken or corrected" {
  line = each(
    "<a href=../c/d/../../a/p.html>",
    "<script>require('../c/d/../../a/t.js')</script>",
    `include "../c/d/../../a/gone.txt"`,
    `include "../c/d/../d/x.png"`,
  )

  expect emptied_in(picture + [("a/t.js", ""), ("a/q.html", line)]) == ["c", "c/d"]
}

test "a reference keeps the folder that it leads to and those above, but no namesake" {
  other = [("a/r.html", "<img src=/e/d/y.png>"), ("e/d/y.png", "")]
  (link, emptied) = each(
    ("<a href=../c/d/>", "e e/d"),
    (`<a href="/c/d?page=2">`, "e e/d"),
    (`<a href="../c">`, "c/d e e/d"),
    (`<a href="../c/d/gone.html">`, "c c/d e e/d"),
  )

  expect emptied_in(picture + other + [("a/q.php", link)]).join(" ") == emptied
}

test "a reference that isn't followed keeps the folders of its last name" {
  page = each("<a href=d/><script>fetch('q.html')</script>", "<base href=/c/><a href='d?page=2'>")
  expect emptied_in(picture + [("a/q.html", page)]).is_empty()
}

test "a folder isn't kept for a detour that its line loses by moving" {
  files = [("a/q.html", `include "../c/f"`), ("c/f", `include "d/../g"`), ("c/g", "")]
  expect emptied_in(picture + files) == ["c", "c/d"]
}
