// Lays sites out on the simulated machine of a whole-run test, and reads them back. The site is in
// the folder "site" unless another is named.
import file_details
import io
import random
import server/scenarios { remove_file, write_file }
import ../places { Place }
import ../references
import ./model

// Writes the site out in `folder`, and returns the command that moves it.
pub fn lay_out(site: model.Sketch, folder: Str = "site") -> Text {
  for path, text in site.written_out() { write_file("{folder}/{path}", text) }
  top = io.Folder.open_to_edit("./{folder}")
  for link in site.links { file_details.make_symlink_below(top, link.path, link.text()) }
  if site.empty_folder is some(path) { top.make_folders(path) }
  "move {folder}" + (site.pattern.map(pattern => " --page '{pattern.text()}'") else "")
}

// Works on a site that has been moved, and returns what it has become.
pub fn work_on(left: model.Sketch, seed: u64, folder: Str = "site") -> model.Sketch {
  var site = copy left
  changed = site.work_on(seed)
  texts = site.written_out()
  for path in changed {
    if texts.get(path) is some(text) {
      write_file("{folder}/{path}", text)
    } else {
      remove_file("{folder}/{path}")
    }
  }

  site
}

// Returns every file in the site but the records.
pub fn site_files(folder: Str = "site") -> Map<Text, Text> {
  var files = all_files(folder)
  files.retain((path, _) => Place.of_path(path).name != ".nearby-undo")
  files
}

// Returns every file in the site, hidden or not, with its text.
pub fn all_files(folder: Str = "site") -> Map<Text, Text> {
  top = io.Folder.open_to_read("./{folder}")
  var found = Map<Text, Text>()
  for entry in top.walk("", _ => true) {
    if entry.stat.kind is :file { found[entry.name] = top.read_text(entry.name) }
  }

  found
}

pub fn all_folders(folder: Str = "site") -> List<Text> {
  entries = io.Folder.open_to_read("./{folder}").walk("", _ => true)
  entries.filter(entry => entry.stat.kind is :folder).map(entry => copy entry.name)
}

pub fn as_map(pairs: [(Str, Str)]) -> Map<Text, Text> {
  Map.of(pairs, ((path, text)) => (copy path, copy text))
}

// Follows the references from a path, and returns the contents of each file that has none.
pub fn reached_from(path: Str, depth: Int = 2) -> List<Text> {
  // read_file would miss the second name of a file that has a hard link.
  text = io.Folder.open_to_read("site").read_text(path) catch e { return ["{e}"] }
  found = references.paths_in(text, Place.of_path(path)).references
  if found.is_empty() { return [text] }
  if depth == 0 { return [] }
  found.flat_map(reference => reached_from(reference.target.path(), depth - 1))
}

// Returns a folder's mode, owner and group.
pub fn permissions_of(path: Str) -> (Int, Int, Int)? {
  found = try file_details.metadata_in(io.Folder.open_to_read("site"), path)
  (found.mode, found.user, found.group)
}

pub fn all_permissions() -> List<(Int, Int, Int)?> {
  all_folders().map(path => permissions_of(path))
}

pub fn set_permissions(path: Str, permissions: (Int, Int, Int)) {
  (mode, user, group) = permissions
  file_details.set_metadata(
    io.Folder.open_to_edit("site"),
    path,
    mode: mode,
    user: user,
    group: group,
  )
}

// Gives each folder a mode, an owner and a group that are drawn by its path, and returns them all.
pub fn vary_permissions() -> List<(Int, Int, Int)?> {
  for path in all_folders() {
    var rng = random.new(u64(path.bytes.sum(byte => Int(byte))))
    set_permissions(path, (rng.below(0o10000) | 0o700, rng.below(3), rng.below(3)))
  }

  all_permissions()
}
