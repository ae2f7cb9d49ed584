// Finds the helpers that have to stay where they are, because moving them might break a path that
// we can't correct, or take them out of a guarded folder.
import ./dictionary { Dictionary }
import ./doubts
import ./guards
import ./imports
import ./manifests
import ./mentions { Mention, Numbered, Wanted }
import ./same_parts
import ./sites { File, Site }
import ./sources { Source }
import ./stubs { Clue }
import ./variables

pub type Hold =
  | named(by: Int, line: Int)  // a path that we can't correct may lead to it
  | own_path(line: Int)        // it has such a path, which may be relative to it
  | linked(link: Text)         // a symbolic link may lead to it
  | pulled_in                  // its name is pulled in, and a file of that name may be a part
  | brings_base                // its name is pulled in, and a file of that name brings a <base>
  | guarded(by: Text)          // an .htaccess keeps visitors out of a folder that it's under

// Whether the hold is a sign that the file is used, even if no page refers to it.
pub fn Hold.is_use(self) -> Bool {
  match self {
    :named(_, _) | :linked(_) => true
    :own_path(_) | :pulled_in | :brings_base | :guarded(_) => false
  }
}

// Of two holds, the lower is kept: a sign of use before any other, and then the earlier line.
fn Hold.rank(self) -> (Int, Int, Int) {
  match self {
    :linked(_) => (0, 0, 0)
    :named(by, line) => (1, by, line)
    :own_path(line) => (2, 0, line)
    :pulled_in | :brings_base => (3, 0, 0)
    :guarded(_) => (4, 0, 0)
  }
}

// A helper that has a loose path is held.
pub spec fn are_namers_held(holds: [Hold?], site: Site) -> Bool {
  holds.size == site.files.size and every id, file in site.files {
    file.is_page or file.loose.is_empty() or holds[id] is not none
  }
}

// A helper that another file's loose path names has a hold that counts as use.
pub spec fn are_named_files_held(holds: [Hold?], site: Site) -> Bool {
  holds.size == site.files.size and every id in 0..holds.size {
    if is_named(site, id, site.files.size) { holds[id] is some(:named(_, _) | :linked(_)) }
  }
}

// Whether it's a helper that one of the first `count` files names, other than itself.
pub spec fn is_named(site: Site, id: Int, count: Int) -> Bool {
  site.files.get(id) is some(file) and not file.is_page and any by, namer in site.files {
    by < count and by != id and namer.loosely_names(file.place.name)
  }
}

// Up to two files that give one name, each with its line. With two different namers, each file of
// that name has one that isn't itself.
type Namers { known: List<(Int, Int)> = [] }
  claim @known.size < 2 or @known[0].0 != @known[1].0

fn Namers.other_than(self, id: Int) -> (Int, Int)? {
  claim (result is not none) == @has_other_than(id)

  @known.first_where(((by, _)) => by != id)
}

spec fn Namers.has_other_than(self, id: Int) -> Bool {
  any namer in @known { namer.0 != id }
}

fn Namers.add(edit self, by: Int, line: Int) {
  claim every id: Int {
    if id != by or (old self).has_other_than(id) { @has_other_than(id) }
  }

  if @known.size < 2 and not @known.any(((other, _)) => other == by) { @known.push((by, line)) }
}

spec fn has_namer(namers: Map<Text, Namers>, site: Site, id: Int) -> Bool {
  site.files.get(id) is some(file)
    and namers.get(file.place.name) is some(known)
    and known.has_other_than(id)
}

// A helper under a guarded folder is held.
pub spec fn are_guarded_files_held(holds: [Hold?], site: Site) -> Bool {
  holds.size == site.files.size and every id, file in site.files {
    file.is_page or not guards.is_guarded(site, file.place) or holds[id] is not none
  }
}

// A guard stops a move, but not the undo of one.
pub fn holds_against_move(site: Site) -> List<Hold?> {
  claim are_namers_held(result, site)
    and are_named_files_held(result, site)
    and are_guarded_files_held(result, site)

  var holds = holds_in(site)
  for id, guard in guards.guards_in(site) {
    if site.files[id].is_page or holds[id] is not none { continue }
    if guard is some(path) { holds[id] = :guarded(path) }
  }

  holds
}

// Returns a hold or none for each file, for the sake of its paths. A page needs none.
pub fn holds_in(site: Site) -> List<Hold?> {
  claim are_namers_held(result, site) and are_named_files_held(result, site)

  helpers = helpers_by_name(site)
  dictionary = Dictionary.of(helpers.keys())
  var holds = site.files.map(file => own_hold(site, file)), namers = Map<Text, Namers>()
  for id, file in site.files {
    invariant are_namers_held(holds, site)
    invariant every named in 0..site.files.size {
      if is_named(site, named, id) { has_namer(namers, site, named) }
    }

    found = mentions_in(site, file, dictionary)
    for at, mention in found {
      invariant are_namers_held(holds, site)
      invariant every named in 0..site.files.size {
        if is_named(site, named, id) { has_namer(namers, site, named) }
      }

      invariant every named, helper in site.files {
        every done in found[..at] {
          if named != id and not helper.is_page and done.name == helper.place.name {
            has_namer(namers, site, named)
          }
        }
      }

      // A file often gives its own name in a heading.
      if not (helpers.get(mention.name) is some(named) and named != [id]) { continue }
      if not file.is_page and holds[id] is none { holds[id] = :own_path(mention.line) }
      namers.get_or_insert(mention.name, Namers {}).add(id, mention.line)
    }
  }

  // We can't tell what such a path is relative to, so it holds every helper of that name.
  for id, file in site.files {
    invariant are_namers_held(holds, site)
    invariant every done in 0..id {
      if is_named(site, done, site.files.size) { holds[done] is some(:named(_, _) | :linked(_)) }
    }

    known = namers.get(file.place.name) else continue
    if holds[id] is some(:linked(_)) { continue }
    if not file.is_page and known.other_than(id) is some((by, line)) {
      holds[id] = :named(by, line)
    }
  }

  for id, file in site.files {
    for reference in file.references {
      for place in site.guesses(reference) {
        if site.ids.get(place) is some(guessed) { holds[guessed] = :named(id, reference.line) }
      }
    }
  }

  for (id, hold) in holds_by_stubs(site) + holds_by_start_urls(site) + holds_by_variables(site) {
    if not (holds[id] is some(other) and other.rank() <= hold.rank()) { holds[id] = hold }
  }

  part_names = same_parts.names_to_hold(site).difference(site.past.numbered_names)
  for id, file in site.files {
    name = file.place.name
    if file.is_page or holds[id] is not none { continue }
    if part_names.has(name) {
      holds[id] = :pulled_in
    } else if site.pulled_names.has(name) and site.bases.names.has(name) {
      holds[id] = :brings_base  // If it were numbered, the next run would read its pages otherwise.
    }
  }

  holds
}

// A stub holds every helper that it fits. The one that it's in is held only if it fits another.
fn holds_by_stubs(site: Site) -> List<(Int, Hold)> {
  lines = site.files.map(file => clues_in(site, file))
  var found = List<(Int, Hold)>(), givers = Map<Clue, Namers>(), fitted = Map<Clue, List<Int>>()
  for id, clues in lines {
    for clue, line in clues { givers.get_or_insert(clue, Namers {}).add(id, line) }
  }

  if givers.is_empty() { return found }
  for id, file in site.files {
    // A file that a cut-short run has moved didn't fit where it was, and mustn't stop that run now.
    if file.is_page or site.arrivals.has(file.place) { continue }
    for clue in stubs.clues_to(file.place) {
      known = givers.get(clue) else continue
      fitted.get_or_insert(clue, []).push(id)
      if known.other_than(id) is some((by, line)) { found.push((id, :named(by, line))) }
    }
  }

  for id, clues in lines {
    if site.files[id].is_page { continue }
    for clue, line in clues {
      if fitted.get(clue)?.any(other => other != id) == true { found.push((id, :own_path(line))) }
    }
  }

  found
}

// Returns the first line that gives each clue. A reference that reaches a file doesn't break off,
// though its names may have a "$" in them.
fn clues_in(site: Site, file: File) -> Map<Clue, Int> {
  found = stubs.clues_in(Source.of(file.text).bytes(), file.place, at => {
    next = file.references.partition_point(reference => reference.span.end <= at)
    file.references.get(next) is some(reference)
      and reference.span.start <= at
      and not site.is_broken(reference)
      and not doubts.may_lead_elsewhere(site, file, reference)
  })

  // We can't tell which of several like stubs was added since a move, so it's taken to be the last.
  Map.of_pairs(found.filter_map((clue, lines) => {
    (copy clue, try lines.get(site.past.stubs.get(file.place)?.get(clue) else 0))
  }))
}

fn holds_by_start_urls(site: Site) -> List<(Int, Hold)> {
  var found = List<(Int, Hold)>()
  for id, file in site.files {
    if file.is_page { continue }
    line = manifests.relative_start_line(Source.of(file.text).bytes()) else continue
    found.push((id, :own_path(line)))
  }

  found
}

// A variable's relative path is read from the folder of whichever file reads the variable.
fn holds_by_variables(site: Site) -> List<(Int, Hold)> {
  names = variables.names_with_paths(site.files.flat_map(file => copy file.variables))
  var found = List<(Int, Hold)>()
  if names.is_empty() { return found }
  for id, file in site.files {
    if file.is_page { continue }
    readings = variables.readings_in(Source.of(file.text).bytes())
    reading = readings.first_where(reading => names.has(reading.name)) else continue
    found.push((id, :own_path(reading.line)))
  }

  found
}

// Returns the numbered forms of these names that a path that we can't correct may ask for.
pub fn asked_with_numbers(site: Site, names: [Text]) -> List<Text> {
  if names.is_empty() { return [] }
  numbered = Numbered { plain: Dictionary.of(names) }
  site.files.flat_map(file => mentions_in(site, file, numbered).map(mention => copy mention.name))
}

fn helpers_by_name(site: Site) -> Map<Text, List<Int>> {
  claim every id, file in site.files {
    file.is_page or (result.get(file.place.name) is some(ids) and ids.has(id))
  }

  var helpers = Map<Text, List<Int>>()
  for id, file in site.files {
    if not file.is_page { helpers.get_or_insert(file.place.name, []).push(id) }
  }

  helpers
}

fn own_hold(site: Site, file: File) -> Hold? {
  if file.is_page { return none }
  if file.link is some(link) { return :linked(link) }
  if file.loose.first() is some(path) { return :own_path(path.line) }

  // An import that names no file may be a key in a bundle's own table, which mustn't be changed.
  doubtful = try file.references.first_where(reference => {
    not site.guesses(reference).is_empty() or doubts.may_lead_elsewhere(site, file, reference)
  })

  :own_path(doubtful.line)
}

// Returns the names that a file gives in ways that we can't correct. Its loose paths come first.
pub fn mentions_in(site: Site, file: File, wanted: any Wanted) -> List<Mention> {
  claim every path in file.loose {
    if path.name is some(name) {
      any mention in result { mention.name == name }
    }
  }

  var found = file.loose.filter_map(path => Mention { line: path.line, name: try path.name })
  for reference in file.references {
    if site.passes_link(reference.target) {
      var names: List<Text> = [reference.target.name]
      if reference.span.style.needs_dot { names += imports.guessed_names(reference.target.name) }
      for name in names { found.push(Mention { line: reference.line, name }) }
    }
  }

  found + mentions.mentions_in(doubts.text_without_references(site, file), wanted, site.past.scope)
}
