// Makes up tangled sites, and checks the rules on what a run leaves. It's written from SPEC.md's
// words, and calls none of the program's code.
import random

// A file's first line is its number, which shows where it went. `targets` are whole paths.
pub data Sample { folder: Text, name: Text, targets: List<Text>, mentioned: Text? }

const folders: [Str] = ["", "a/", "a/b/", "a/b/c/", "a/d/", "ab/", "common/", "common/b/"]
const names: [Str] = ["p.html", "q.html", "x.css", "x-2.css", "y.css", "z.txt", "w.svg"]

fn Sample.path(self) -> Text { @folder + @name }
fn Sample.is_page(self) -> Bool { @name.ends_with(".html") }

pub fn made_up_site(seed: u64) -> List<Sample> {
  var rng = random.new(seed), site = List<Sample>()
  for _ in 0..2 + rng.below(16) {
    (folder, name) = (folders[rng.below(folders.size)], names[rng.below(names.size)])
    if site.any(file => file.path() == folder + name) { continue }
    mentioned: Text? = if rng.below(25) == 0 { names[2 + rng.below(5)] } else { none }
    site.push(Sample { folder, name, targets: [], mentioned })
  }

  paths = site.map(file => file.path())
  for edit file in site {
    for _ in 0..rng.below(4) {
      maybe_missing = folders[rng.below(folders.size)] + names[rng.below(names.size)]
      file.targets.push(
        if rng.below(8) == 0 { maybe_missing } else { paths[rng.below(paths.size)] }
      )
    }
  }

  site
}

// Returns each file's path and text.
pub fn written_out(site: [Sample]) -> Map<Text, Text> {
  var files = Map<Text, Text>()
  for id, file in site {
    var text = "{id}\n"
    for at, target in file.targets {
      is_rooted = (id + at) % 3 == 0 and not file.name.ends_with(".txt")
      path = if is_rooted { "/{target}" } else { "../".repeat(file.folder.count("/")) + target }
      text += match file.name.cut('.').1 else "" {
        "css" => "@import \"{path}\";\n"
        "txt" => "include \"{path}\"\n"
        else => "<a href=\"{path}\">\n"
      }
    }

    if file.mentioned is some(name) { text += "load('{name}')\n" }
    files[file.path()] = text
  }

  files
}

fn folder_of(path: Str) -> Text { path[..(path.find_last('/') else -1) + 1] }

fn followed(holder: Str, path: Str) -> Text {
  var parts = List<Str>()
  whole = if path.starts_with("/") { copy path } else { folder_of(holder) + path }
  for part in whole.split('/') {
    if part == ".." {
      expect parts.pop() is not none
    } else if part is not "" | "." {
      parts.push(part)
    }
  }

  parts.join("/")
}

// `reaches[a][b]` says that a is b, or leads to b by a chain that enters no page.
fn reachability(site: [Sample]) -> List<List<Bool>> {
  var reaches = List.filled_by(site.size, a => List.filled_by(site.size, b => {
    a == b or (site[a].targets.has(site[b].path()) and not site[b].is_page())
  }))

  for via in 0..site.size {
    for a in 0..site.size {
      for b in 0..site.size {
        if reaches[a][via] and reaches[via][b] { reaches[a][b] = true }
      }
    }
  }

  reaches
}

pub fn expect_rules_kept(site: [Sample], after: Map<Text, Text>) {
  expect after.size == site.size
  ids = List.filled_by(site.size, id => id)
  paths = ids.map(id => {
    after.keys().filter(path => after.get(path)?.starts_with("{id}\n") == true).first() else "lost"
  })

  before = written_out(site)
  for id, file in site {
    // Between each pair of quotes is a path, and all the rest is as it was.
    old_parts = (before.get(file.path()) else "").split('"').list()
    new_parts = (after.get(paths[id]) else "").split('"').list()
    expect new_parts.size == old_parts.size
    for at in 0..new_parts.size by 2 { expect new_parts[at] == old_parts[at] }

    for at, target in file.targets {
      reached = followed(paths[id], new_parts[2 * at + 1])
      if site.find_where(other => other.path() == target) is some(other) {
        expect reached == paths[other]
      } else {
        expect reached == target and not after.has(reached)
      }
    }
  }

  reaches = reachability(site)
  is_named = ids.map(id => ids.any(by => by != id and site[by].mentioned == site[id].name))
  is_used = ids.map(id => ids.any(by => (site[by].is_page() or is_named[by]) and reaches[by][id]))
  for id, file in site {
    group = ids.filter(other => reaches[id][other] and reaches[other][id])
    is_held = group.any(member => {
      is_named[member]
        or ids.any(other => other != member and site[member].mentioned == site[other].name)
    })

    if file.is_page() or is_held or not is_used[id] {
      expect paths[id] == file.path()
      continue
    }

    users = ids.filter(user => {
      is_used[user]
        and not group.has(user)
        and group.any(member => site[user].targets.has(site[member].path()))
    })

    containing = folders.filter(folder => users.all(user => paths[user].starts_with(folder)))
    expect containing.max_by(folder => folder.size) == folder_of(paths[id])
    if folder_of(paths[id]) == file.folder { expect paths[id] == file.path() }
  }
}
