// Finds the helpers that have to stay where they are, because moving them might break a path that
// we can't correct, or take them out of a guarded folder.
import ./dictionary { Dictionary }
import ./doubts
import ./guards
import ./imports
import ./manifests
import ./mentions { Mention, Numbered, Wanted }
import ./same_parts
import ./sites { File, Site }
import ./sources { Source }
import ./stubs { Clue }
import ./variables

pub type Hold =
  | named(by: Int, line: Int)  // a path that we can't correct may lead to it
  | own_path(line: Int)        // it has such a path, which may be relative to it
  | linked(link: Text)         // a symbolic link may lead to it
  | pulled_in                  // its name is pulled in, and a file of that name may be a part
  | brings_base                // its name is pulled in, and a file of that name brings a <base>
  | guarded(by: Text)          // an .htaccess keeps visitors out of a folder that it's under

// Whether the hold is a sign that the file is used, even if no page refers to it.
pub fn Hold.is_use(self) -> Bool {
  match self {
    :named(_, _) | :linked(_) => true
    :own_path(_) | :pulled_in | :brings_base | :guarded(_) => false
  }
}

// A sign of use comes before any other hold, and then the earlier file and the earlier line.
fn Hold.rank(self) -> (Int, Int, Int) {
  match self {
    :linked(_) => (0, 0, 0)
    :named(by, line) => (1, by, line)
    :own_path(line) => (2, 0, line)
    :pulled_in => (3, 0, 0)
    :brings_base => (4, 0, 0)
    :guarded(_) => (5, 0, 0)
  }
}

// Of two holds on one file, the one with the lower rank is its reason.
fn lower(take first: Hold?, take second: Hold?) -> Hold? {
  claim (result is none) == (first is none and second is none)
  claim if first?.is_use() == true or second?.is_use() == true { result?.is_use() == true }

  kept = first else return second
  if second is some(other) and other.rank() < kept.rank() { other } else { kept }
}

fn lowest(holds: [Hold?]) -> Hold? {
  claim every hold in holds {
    (hold is none or result is not none) and (hold?.is_use() != true or result?.is_use() == true)
  }

  var kept: Hold? = none
  for hold in holds { kept = lower(kept, hold) }
  kept
}

// A helper that has a loose path is held.
pub spec fn are_namers_held(holds: [Hold?], site: Site) -> Bool {
  holds.size == site.files.size and every id, file in site.files {
    file.is_page or file.loose.is_empty() or holds[id] is not none
  }
}

// A helper that another file's loose path names has a hold that counts as use.
pub spec fn are_named_files_held(holds: [Hold?], site: Site) -> Bool {
  holds.size == site.files.size and every id in 0..holds.size {
    if is_named(site, id, site.files.size) { holds[id] is some(:named(_, _) | :linked(_)) }
  }
}

// Whether it's a helper that one of the first `count` files names, other than itself.
pub spec fn is_named(site: Site, id: Int, count: Int) -> Bool {
  site.files.get(id) is some(file) and not file.is_page and any by, namer in site.files {
    by < count and by != id and namer.loosely_names(file.place.name)
  }
}

// A helper under a guarded folder is held.
pub spec fn are_guarded_files_held(holds: [Hold?], site: Site) -> Bool {
  holds.size == site.files.size and every id, file in site.files {
    file.is_page or not guards.is_guarded(site, file.place) or holds[id] is not none
  }
}

// A guard stops a move, but not the undo of one.
pub fn holds_against_move(site: Site) -> List<Hold?> {
  claim are_namers_held(result, site)
    and are_named_files_held(result, site)
    and are_guarded_files_held(result, site)

  var holds = holds_in(site)
  for id, guard in guards.guards_in(site) {
    if site.files[id].is_page { continue }
    if guard is some(path) { holds[id] = lower(holds[id], :guarded(path)) }
  }

  holds
}

// Returns a hold or none for each file, for the sake of its paths. A page needs none.
pub fn holds_in(site: Site) -> List<Hold?> {
  claim are_namers_held(result, site) and are_named_files_held(result, site)

  (mentioned, guessed, by_stubs) =
    (Mentioned.of(site), holds_by_guesses(site), holds_by_stubs(site))
  with_paths = variables.names_with_paths(site.files.flat_map(file => copy file.variables))
  part_names = same_parts.names_to_hold(site).difference(site.past.numbered_names)
  List.filled_by(site.files.size, id => {
    file = site.files[id]
    if file.is_page { return none }

    // Each line offers at most one hold, which is the first on it that the file has. The lowest of
    // those is the file's reason.
    lowest([
      guessed[id] else hold_by_link(file) else mentioned.hold_by_namer(site, id),
      hold_by_loose_path(file) else hold_by_doubt(site, file) else mentioned.hold_as_namer(id),
      by_stubs[id],
      hold_by_start_url(file),
      hold_by_variable(file, with_paths),
      if part_names.has(file.place.name) { :pulled_in } else { none },
      hold_by_base(site, file),
    ])
  })
}

// An import that names no file holds each that it may mean. Of several such imports, the last is
// given.
fn holds_by_guesses(site: Site) -> List<Hold?> {
  claim result.size == site.files.size
    and every hold in result { hold is none | some(:named(_, _)) }

  var holds = List<Hold?>.filled(site.files.size, none)
  for by, file in site.files {
    for reference in file.references {
      for place in site.guesses(reference) {
        if site.ids.get(place) is some(id) { holds[id] = :named(by, reference.line) }
      }
    }
  }

  holds
}

fn hold_by_link(file: File) -> Hold? { :linked(try file.link) }

fn hold_by_loose_path(file: File) -> Hold? { :own_path((try file.loose.first()).line) }

// An import that names no file may be a key in a bundle's own table, which mustn't be changed.
fn hold_by_doubt(site: Site, file: File) -> Hold? {
  doubtful = try file.references.first_where(reference => {
    not site.guesses(reference).is_empty() or doubts.may_lead_elsewhere(site, file, reference)
  })

  :own_path(doubtful.line)
}

fn hold_by_start_url(file: File) -> Hold? {
  :own_path(try manifests.relative_start_line(Source.of(file.text).bytes()))
}

// A variable's relative path is read from the folder of whichever file reads the variable.
fn hold_by_variable(file: File, with_paths: Set<Text>) -> Hold? {
  if with_paths.is_empty() { return none }
  readings = variables.readings_in(Source.of(file.text).bytes())
  :own_path((try readings.first_where(reading => with_paths.has(reading.name))).line)
}

// If it were numbered, the next run would read its pages otherwise.
fn hold_by_base(site: Site, file: File) -> Hold? {
  name = file.place.name
  if site.pulled_names.has(name) and site.bases.names.has(name) { :brings_base } else { none }
}

// A stub holds every helper that it fits. The one that it's in is held only if it fits another.
fn holds_by_stubs(site: Site) -> List<Hold?> {
  lines = site.files.map(file => clues_in(site, file))
  var holds = List<Hold?>.filled(site.files.size, none)
  var givers = Map<Clue, Namers>(), fitted = Map<Clue, List<Int>>()
  for id, clues in lines {
    for clue, line in clues { givers.get_or_insert(clue, Namers {}).add(id, line) }
  }

  if givers.is_empty() { return holds }
  for id, file in site.files {
    // A file that a cut-short run has moved didn't fit where it was, and mustn't stop that run now.
    if file.is_page or site.arrivals.has(file.place) { continue }
    for clue in stubs.clues_to(file.place) {
      known = givers.get(clue) else continue
      fitted.get_or_insert(clue, []).push(id)
      if known.other_than(id) is some((by, line)) { holds[id] = lower(holds[id], :named(by, line)) }
    }
  }

  for id, clues in lines {
    if site.files[id].is_page { continue }
    for clue, line in clues {
      if fitted.get(clue)?.any(other => other != id) == true {
        holds[id] = lower(holds[id], :own_path(line))
      }
    }
  }

  holds
}

// Returns the first line that gives each clue. A reference that reaches a file doesn't break off,
// though its names may have a "$" in them.
fn clues_in(site: Site, file: File) -> Map<Clue, Int> {
  found = stubs.clues_in(Source.of(file.text).bytes(), file.place, at => {
    next = file.references.partition_point(reference => reference.span.end <= at)
    file.references.get(next) is some(reference)
      and reference.span.start <= at
      and not site.is_broken(reference)
      and not doubts.may_lead_elsewhere(site, file, reference)
  })

  // We can't tell which of several like stubs was added since a move, so it's taken to be the last.
  Map.of_pairs(found.filter_map((clue, lines) => {
    (copy clue, try lines.get(site.past.stubs.get(file.place)?.get(clue) else 0))
  }))
}

// The helpers that the site's files mention. `lines` has the line of each file's first mention of
// a helper other than itself.
type Mentioned { namers: Map<Text, Namers>, lines: List<Int?> }

spec fn has_namer(namers: Map<Text, Namers>, site: Site, id: Int) -> Bool {
  site.files.get(id) is some(file)
    and namers.get(file.place.name) is some(known)
    and known.has_other_than(id)
}

fn Mentioned.of(site: Site) -> Mentioned {
  claim every id in 0..site.files.size {
    if is_named(site, id, site.files.size) { has_namer(result.namers, site, id) }
  }

  helpers = helpers_by_name(site)
  dictionary = Dictionary.of(helpers.keys())
  var namers = Map<Text, Namers>(), lines = List<Int?>.filled(site.files.size, none)
  for id, file in site.files {
    invariant every named in 0..site.files.size {
      if is_named(site, named, id) { has_namer(namers, site, named) }
    }

    found = mentions_in(site, file, dictionary)
    for at, mention in found {
      invariant every named in 0..site.files.size {
        if is_named(site, named, id) { has_namer(namers, site, named) }
      }

      invariant every named, helper in site.files {
        every done in found[..at] {
          if named != id and not helper.is_page and done.name == helper.place.name {
            has_namer(namers, site, named)
          }
        }
      }

      // A file often gives its own name in a heading.
      if not (helpers.get(mention.name) is some(named) and named != [id]) { continue }
      if lines[id] is none { lines[id] = mention.line }
      namers.get_or_insert(mention.name, Namers {}).add(id, mention.line)
    }
  }

  Mentioned { namers, lines }
}

// We can't tell what a mention is relative to, so it holds every helper of that name.
fn Mentioned.hold_by_namer(self, site: Site, id: Int) -> Hold? {
  claim if has_namer(@namers, site, id) { result is some(:named(_, _)) }

  (by, line) = try (try @namers.get(site.files[id].place.name)).other_than(id)
  :named(by, line)
}

fn Mentioned.hold_as_namer(self, id: Int) -> Hold? { :own_path(try @lines[id]) }

// Up to two files that give one name, each with its line. With two different namers, each file of
// that name has one that isn't itself.
type Namers { known: List<(Int, Int)> = [] }
  claim @known.size < 2 or @known[0].0 != @known[1].0

fn Namers.other_than(self, id: Int) -> (Int, Int)? {
  claim (result is not none) == @has_other_than(id)

  @known.first_where(((by, _)) => by != id)
}

spec fn Namers.has_other_than(self, id: Int) -> Bool {
  any namer in @known { namer.0 != id }
}

fn Namers.add(edit self, by: Int, line: Int) {
  claim every id: Int {
    if id != by or (old self).has_other_than(id) { @has_other_than(id) }
  }

  if @known.size < 2 and not @known.any(((other, _)) => other == by) { @known.push((by, line)) }
}

fn helpers_by_name(site: Site) -> Map<Text, List<Int>> {
  claim every id, file in site.files {
    file.is_page or (result.get(file.place.name) is some(ids) and ids.has(id))
  }

  var helpers = Map<Text, List<Int>>()
  for id, file in site.files {
    if not file.is_page { helpers.get_or_insert(file.place.name, []).push(id) }
  }

  helpers
}

// Returns the names that a file gives in ways that we can't correct. Its loose paths come first.
pub fn mentions_in(site: Site, file: File, wanted: any Wanted) -> List<Mention> {
  claim every path in file.loose {
    if path.name is some(name) {
      any mention in result { mention.name == name }
    }
  }

  var found = file.loose.filter_map(path => Mention { line: path.line, name: try path.name })
  for reference in file.references {
    if site.passes_link(reference.target) {
      var names: List<Text> = [reference.target.name]
      if reference.span.style.needs_dot { names += imports.guessed_names(reference.target.name) }
      for name in names { found.push(Mention { line: reference.line, name }) }
    }
  }

  found + mentions.mentions_in(doubts.text_without_references(site, file), wanted, site.past.scope)
}

// Returns the numbered forms of these names that a path that we can't correct may ask for.
pub fn asked_with_numbers(site: Site, names: [Text]) -> List<Text> {
  if names.is_empty() { return [] }
  numbered = Numbered { plain: Dictionary.of(names) }
  site.files.flat_map(file => mentions_in(site, file, numbered).map(mention => copy mention.name))
}
