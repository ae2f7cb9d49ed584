// Finds the files that get a <base> from one that they pull in, as pages do from a shared header.
// As with parts, a pull may mean any file of its last name.
import ./places { Place }

// `names` are those of the files that have a base or pull one in, and `paths` of those that pull
// one in.
pub data Bases { names: Set<Text> = Set(), paths: Set<Text> = Set() }

// Takes the names of the files that have a base, and the paths of the files that pull each name in.
pub fn Bases.of(holders: [Text], pullers: Map<Text, List<Text>>) -> Bases {
  var bases = Bases {}, waiting = copy holders
  while waiting.pop() is some(name) {
    if bases.names.has(name) { continue }
    bases.names.add(name)
    for path in pullers.get(name) else continue {
      bases.paths.add(path)
      waiting.push(Place.of_path(path).name)
    }
  }

  bases
}

test "a base comes through any chain of pulls, even one that loops" {
  pullers: Map<Text, List<Text>> =
    Map.of_pairs([("head", ["p/top"]), ("top", ["a/page", "p/head"]), ("foot", ["b/other"])])
  expect Bases.of(["head"], pullers).paths == Set.of(["p/top", "a/page", "p/head"])
}
