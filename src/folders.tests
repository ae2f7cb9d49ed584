import ./plans { Plan }
import ./samples { site_of }

fn emptied_in(files: [(Str, Str)]) -> List<Text> {
  site = site_of(files)
  emptied_by(site, Plan.of(site).moves)
}

const picture: [(Str, Str)] = [("a/p.html", "<img src=/c/d/x.png>"), ("c/d/x.png", "")]

test "a folder is emptied if all that's in it leaves or is emptied" {
  expect emptied_in(picture) == ["c", "c/d"]
  expect emptied_in(picture + [("c/dd/unused.png", "")]) == ["c/d"]
  expect emptied_in(picture + [("cc/d/unused.png", "")]) == ["c", "c/d"]
}

test "a folder stays if anything is left in it" {
  rest = each(("c/d/unused.png", ""), ("c/d/.hidden", ""), ("c/d/link", "-> nowhere"))
  expect emptied_in(picture + [rest]).is_empty()
}

test "a folder stays if a file arrives in it" {
  moves = Map.of_pairs([(Place.of_path("c/d/x.png"), Place.of_path("c/x.png"))])
  expect emptied_by(site_of(picture), moves) == ["c/d"]
}

test "a leftover draft neither keeps a folder nor makes it an emptied one" {
  expect emptied_in(picture + [("c/d/.nearby-draft-1", "")]) == ["c", "c/d"]
  expect emptied_in(picture + [("c/e/.nearby-draft-1", "")]) == ["c/d"]
}
