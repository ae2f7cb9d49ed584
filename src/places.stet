// Where files are in the site, and how to get from one folder to another. A folder is the list of
// names that lead to it from the top of the site, so the top itself is the empty list.

// The name is empty if a reference means the folder itself, as "tours/" does.
pub data Place { folder: List<Text>, name: Text }

// The way from one folder to another: `ups` times "..", and then the names in `down`.
pub data Route { ups: Size, down: List<Text> }

// Takes a path from the top of the site, such as "tours/map.js".
pub fn Place.of_path(path: Str) -> Place {
  (parent, some(name)) = path.cut_last('/') else return Place { folder: [], name: path }
  Place { folder: parent.split('/').map(part => copy part), name }
}

pub fn Place.path(self) -> Text {
  if @folder.is_empty() { @name } else { "{@folder.join("/")}/{@name}" }
}

// Returns what follows the name's last dot, in lower case.
pub fn Place.extension(self) -> Text {
  (_, some(extension)) = @name.cut_last('.') else return ""
  extension.lower_ascii()
}

// Whether `inner` is `outer`, or is somewhere below it.
pub spec fn contains(outer: [Text], inner: [Text]) -> Bool {
  outer.size <= inner.size and every i in 0..outer.size { outer[i] == inner[i] }
}

// Nothing is inside "", which keeps the top of the site from ever being emptied.
pub spec fn is_inside(path: Str, folder: Str) -> Bool {
  0 < folder.size < path.size and path[folder.size] == '/' and path[..folder.size] == folder
}

// Returns the paths of the folders that a path is inside. The top of the site isn't among them.
pub fn folders_above(path: Str) -> List<Text> {
  claim every folder: Text { result.has(folder) == is_inside(path, folder) }

  var folders = List<Text>()
  for at in 1..path.size {
    if path[at] == '/' { folders.push(path[..at]) }
  }

  folders
}

// Returns the depth of the deepest folder that contains both.
pub fn shared_depth(a: [Text], b: [Text]) -> Size {
  claim result <= a.size and result <= b.size
  claim every i in 0..result { a[i] == b[i] }
  claim result == a.size or result == b.size or a[result] != b[result]

  var depth = 0
  while depth < a.size and depth < b.size and a[depth] == b[depth] { depth += 1 }
  depth
}

pub fn deepest_shared(folders: [List<Text>]) -> List<Text> {
  require not folders.is_empty()
  claim every folder in folders { contains(result, folder) }

  // No deeper folder would do.
  claim every other: List<Text> {
    if (every folder in folders { contains(other, folder) }) { other.size <= result.size }
  }

  first = folders[0]
  var depth = first.size
  for folder in folders { depth = min(depth, shared_depth(first, folder)) }
  copy first[..depth]
}

// Returns where the route ends, or none if it climbs out of the site.
pub fn Route.follow(self, start: [Text]) -> List<Text>? {
  if @ups > start.size { return none }
  start[..start.size - @ups] + @down
}

pub fn route_between(start: [Text], goal: [Text]) -> Route {
  claim result.follow(start) is some(end) and end == goal

  depth = shared_depth(start, goal)
  Route { ups: start.size - depth, down: goal[depth..] }
}

test "a path is split into its folder and its name" {
  expect Place.of_path("a/b/c.min.JS") == Place { folder: ["a", "b"], name: "c.min.JS" }
  expect Place.of_path("a/b/c.min.JS").extension() == "js"
  for path in ["c", "a/c", "a/b/", ""] { expect Place.of_path(path).path() == path }
}

test "folders are compared by whole names" {
  expect deepest_shared([["a", "tour"], ["a", "tours"], ["a", "tour", "x"]]) == ["a"]
  expect deepest_shared([["a", "x"], ["b", "x"]]).is_empty()
}

test "a route climbs no higher than it has to" {
  expect route_between(["a", "b"], ["a", "c"]) == Route { ups: 1, down: ["c"] }
  expect Route { ups: 2, down: [] }.follow(["a"]) is none
}
