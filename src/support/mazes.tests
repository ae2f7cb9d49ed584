// Makes up sites whose include lines take detours, and opens each line on the disk, where ".." only
// works from a folder that's there. It calls none of the program's code.
import io
import random
import system

const folders: [Str] = ["", "a/", "a/s/", "b/", "b/s/", "c/", "c/s/", "c/t/", "s/"]

// A file's first line is its name, which no other has.
pub type Maze { rng: random.Rng, count: Int = 0 }

pub fn Maze.new(seed: u64) -> Maze { Maze { rng: random.new(seed) } }

fn Maze.pick_folder(edit self) -> Text { folders[@rng.below(folders.size)] }

fn paths_of_files() -> List<Text> {
  io
    .walk("site", _ => true)
    .filter(entry => entry.stat.kind is :file and not entry.name.contains(".nearby"))
    .map(entry => copy entry.name)
}

fn folder_of(path: Str) -> Text { path[..(path.find_last('/') else -1) + 1] }

fn route(from: Str, to: Str) -> Text {
  common = folder_of(from.common_prefix(to))
  "../".repeat(from[common.size..].count("/")) + to[common.size..]
}

// Adds pages and helpers, and has any file include helpers by way of any folder, there or not.
pub fn Maze.grow(edit self, size: Int) {
  top = io.Folder.open_or_create("site")
  for _ in 0..size {
    @count += 1
    (folder, name) = (@pick_folder(), "{@count}.{if @rng.below(3) == 0 { "html" } else { "txt" }}")
    if folder != "" { top.make_folders(folder.trim_suffix("/")) }
    top.save(folder + name, "{name}\n")
  }

  paths = paths_of_files()
  for _ in 0..size {
    user = @rng.choice(paths) else return
    target = @rng.choice(paths.filter(path => path.ends_with(".txt"))) else return
    (start, by) = (folder_of(user), @pick_folder())
    path = if @rng.below(2) == 0 {
      route(start, by) + route(by, target)
    } else {
      "s/../" + route(start, target)
    }

    top.save(user, top.read_text(user) + "include \"{path}\"\n")
  }
}

// Removes a file, and its folder if that has nothing else.
pub fn Maze.lose_a_file(edit self) {
  path = @rng.choice(paths_of_files()) else return
  top = io.Folder.open_to_edit("site")
  top.remove(path)
  if path.has('/') {
    _ = top.remove_folder_if_empty(folder_of(path).trim_suffix("/"))
  }
}

// Returns the name of the file that each line opens, by its own file's name and its number.
pub fn opened_by_lines() -> Map<(Text, Int), Text?> {
  var opened = Map<(Text, Int), Text?>()
  for path in paths_of_files() {
    lines = io.Folder.open_to_read("site").read_text(path).lines()
    for number in 1..lines.size {
      written = lines[number].trim_prefix("include ").trim_chars("\"")
      text = io.read_text(
        system.any_path("site/{folder_of(path)}{written}")
      ) catch io.Error { reason: :missing, .. } {
        opened[(lines[0], number)] = none
        continue
      }

      opened[(lines[0], number)] = copy text.cut('\n').0
    }
  }

  opened
}
