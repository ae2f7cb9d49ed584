// Makes up tangled sites, and checks the rules on what a run leaves. It's written from the words of
// SPEC.md and README.md, and calls none of the program's code.
import random

// A file's first line is its number, which shows where it went. `targets` are whole paths.
pub data Sample {
  folder: Text,
  name: Text,
  targets: List<Text>,
  mentioned: Text?,
  pull: Pull? = none,
  included: Int? = none,    // which of its targets is written as an include line
  seen_from: Text? = none,  // the folder that its paths are written for, if it's a part
}

// A line that pulls in a page. PATH stands for the page's path.
pub data Pull { form: Text, name: Text }

const pull_forms: [Str] = [
  "<?php include 'PATH'; ?>",
  "<?php require_once(__DIR__ . '/PATH') ?>",
  "<?php INCLUDE_ONCE $_SERVER['DOCUMENT_ROOT'] . '/PATH'; ?>",
  "<?php require dirname(__FILE__).'/PATH'; ?>",
  "<!--#include file='PATH' -->",
  "<!--#include virtual='/PATH' -->",
  "fetch('PATH?v=2').then(show)",
  "$('#top').load('PATH #menu')",
]

const folders: [Str] = ["", "a/", "a/b/", "a/b/c/", "a/d/", "ab/", "common/", "common/b/"]
const names: [Str] = ["p.html", "q.html", "x.css", "x-2.css", "y.css", "z.txt", "w.svg"]

fn Sample.path(self) -> Text { @folder + @name }
fn Sample.is_page(self) -> Bool { @name.ends_with(".html") }

pub fn made_up_site(seed: u64) -> List<Sample> {
  var rng = random.new(seed), site = List<Sample>()
  for _ in 0..2 + rng.below(16) {
    (folder, name) = (folders[rng.below(folders.size)], names[rng.below(names.size)])
    if site.any(file => file.path() == folder + name) { continue }
    mentioned: Text? = if rng.below(25) == 0 { names[2 + rng.below(5)] } else { none }
    site.push(Sample { folder, name, targets: [], mentioned })
  }

  paths = site.map(file => file.path())
  for edit file in site {
    for _ in 0..rng.below(4) {
      maybe_missing = folders[rng.below(folders.size)] + names[rng.below(names.size)]
      file.targets.push(
        if rng.below(8) == 0 { maybe_missing } else { paths[rng.below(paths.size)] }
      )
    }
  }

  site
}

// Has some of the site's files pull its pages in.
pub fn add_pulls(edit site: List<Sample>, seed: u64) {
  var rng = random.new(seed + 1_000_000)
  for edit file in site {
    if rng.below(6) == 0 {
      file.pull = Pull { form: pull_forms[rng.below(pull_forms.size)], name: names[rng.below(2)] }
    }

    if file.is_page() and rng.below(3) == 0 { file.included = rng.below(3) }
    if rng.below(2) == 0 { file.seen_from = folders[rng.below(folders.size)] }
  }
}

type Form = include_line | rooted | relative

fn form_of(site: [Sample], id: Int, at: Int) -> Form {
  if site[id].name.ends_with(".txt") or site[id].included == at { return :include_line }
  if (id + at) % 3 == 0 { :rooted } else { :relative }
}

fn is_part(site: [Sample], page: Sample) -> Bool {
  for id, file in site {
    for at, target in file.targets {
      if form_of(site, id, at) is :include_line and name_of(target) == page.name {
        return page.is_page()
      }
    }
  }

  site.any(file => file.pull?.name == page.name)
}

// Whether the path is read from the folder of whichever page shows its file.
fn is_borrowed(site: [Sample], id: Int, at: Int) -> Bool {
  form_of(site, id, at) is :relative and is_part(site, site[id])
}

// Returns the targets of a file's paths that are borrowed, or else of those that aren't.
fn targets_of(site: [Sample], id: Int, borrowed: Bool) -> List<Text> {
  var targets = List<Text>()
  for at, target in site[id].targets {
    if is_borrowed(site, id, at) == borrowed { targets.push(target) }
  }

  targets
}

// Returns each file's path and text.
pub fn written_out(site: [Sample]) -> Map<Text, Text> {
  var files = Map<Text, Text>()
  for id, file in site {
    var text = "{id}\n"
    for at, target in file.targets {
      form = form_of(site, id, at)
      start = if is_borrowed(site, id, at) { file.seen_from else file.folder } else { file.folder }
      path = if form is :rooted { "/{target}" } else { "../".repeat(start.count("/")) + target }
      text += if form is :include_line {
        "include \"{path}\"\n"
      } else if file.name.ends_with(".css") {
        "@import \"{path}\";\n"
      } else {
        "<a href=\"{path}\">\n"
      }
    }

    if file.pull is some(pull) { text += pull.form.replace("PATH", "a/{pull.name}") + "\n" }
    if file.mentioned is some(name) { text += "load('{name}')\n" }
    files[file.path()] = text
  }

  files
}

fn folder_of(path: Str) -> Text { path[..(path.find_last('/') else -1) + 1] }
fn name_of(path: Str) -> Text { path[folder_of(path).size..] }

// Returns none if the path leaves the site.
fn followed(holder: Str, path: Str) -> Text? {
  var parts = List<Str>()
  whole = if path.starts_with("/") { copy path } else { folder_of(holder) + path }
  for part in whole.split('/') {
    if part == ".." { _ = try parts.pop() } else if part is not "" | "." { parts.push(part) }
  }

  parts.join("/")
}

fn refers_to(site: [Sample], user: Int, id: Int) -> Bool {
  targets_of(site, user, borrowed: false).has(site[id].path())
}

// `reaches[a][b]` says that a is b, or leads to b by a chain that enters no page.
fn reachability(site: [Sample]) -> List<List<Bool>> {
  var reaches = List.filled_by(site.size, a => List.filled_by(site.size, b => {
    a == b or (refers_to(site, a, b) and not site[b].is_page())
  }))

  for via in 0..site.size {
    for a in 0..site.size {
      for b in 0..site.size {
        if reaches[a][via] and reaches[via][b] { reaches[a][b] = true }
      }
    }
  }

  reaches
}

pub fn expect_rules_kept(site: [Sample], after: Map<Text, Text>, report: Str) {
  expect after.size == site.size
  ids = List.filled_by(site.size, id => id)
  paths = ids.map(id => {
    after.keys().filter(path => after.get(path)?.starts_with("{id}\n") == true).first() else "lost"
  })

  before = written_out(site)
  for id, file in site {
    // Between each pair of quotes is a path, and all the rest is as it was.
    old_parts = (before.get(file.path()) else "").split('"').list()
    new_parts = (after.get(paths[id]) else "").split('"').list()
    expect new_parts.size == old_parts.size
    for at in 0..new_parts.size by 2 { expect new_parts[at] == old_parts[at] }

    for at, target in file.targets {
      (old_path, new_path) = (old_parts[2 * at + 1], new_parts[2 * at + 1])
      if not is_borrowed(site, id, at) {
        expect_same_file(site, paths, target, followed(paths[id], new_path))
        continue
      }

      // A page in any folder may show the part.
      for folder in folders {
        was = followed(folder, old_path) else continue
        expect_same_file(site, paths, was, followed(folder, new_path))
      }

      expect new_path == old_path
      expect not report.contains("  {paths[id]}:{at + 2}: nothing is at")
    }
  }

  reaches = reachability(site)
  borrowed_names = ids.flat_map(id => targets_of(site, id, borrowed: true)).map(name_of)
  is_named = ids.map(id => {
    borrowed_names.has(site[id].name)
      or ids.any(by => by != id and site[by].mentioned == site[id].name)
  })

  unused = (report.cut_text("Unused:\n").1 else "").cut_text("\n\n").0.lines()
  is_used = ids.map(id => ids.any(by => (site[by].is_page() or is_named[by]) and reaches[by][id]))
  for id, file in site {
    expect unused.has("  {paths[id]}") == not is_used[id]
    group = ids.filter(other => reaches[id][other] and reaches[other][id])
    is_held = group.any(member => {
      is_named[member]
        or ids.any(other => other != member and site[member].mentioned == site[other].name)
    })

    if file.is_page() or is_held or not is_used[id] {
      expect paths[id] == file.path()
      continue
    }

    users = ids.filter(user => {
      is_used[user] and not group.has(user) and group.any(member => refers_to(site, user, member))
    })

    containing = folders.filter(folder => users.all(user => paths[user].starts_with(folder)))
    expect containing.max_by(folder => folder.size) == folder_of(paths[id])
    if folder_of(paths[id]) == file.folder { expect paths[id] == file.path() }
  }
}

// `paths` has each file's path after the run.
fn expect_same_file(site: [Sample], paths: [Text], was: Str, reached: Text?) {
  if site.find_where(file => file.path() == was) is some(id) {
    expect reached == paths[id]
  } else {
    expect reached == was and not paths.has(was)
  }
}
