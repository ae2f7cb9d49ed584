// Finds the helpers that have to stay where they are, because moving them might break a path that
// we can't correct.
import ./mentions { Dictionary, Mention }
import ./sites { File, Reference, Site }

pub type Hold =
  | named(by: Int, line: Int)  // a path that we can't correct may lead to it
  | unclear(line: Int)         // it has such a path, which may be relative to it
  | linked(link: Text)         // a symbolic link may lead to it
  | pulled_in                  // its name is pulled in, and a file of that name may be a part

// Whether the hold is a sign that the file is used, even if no page refers to it.
pub fn Hold.is_use(self) -> Bool {
  match self {
    :named(_, _) | :linked(_) => true
    :unclear(_) | :pulled_in => false
  }
}

// Returns a hold or none for each file. A page needs none.
pub fn holds_in(site: Site) -> List<Hold?> {
  var helpers = Map<Text, List<Int>>()
  for id, file in site.files {
    if not file.is_page { helpers.get_or_insert(file.place.name, []).push(id) }
  }

  dictionary = Dictionary.of(helpers.keys())
  var holds = site.files.map(file => own_hold(site, file)), namers = Map<Text, List<(Int, Int)>>()
  for id, file in site.files {
    for mention in mentions_in(site, file, dictionary) {
      // A file often gives its own name in a heading.
      if not (helpers.get(mention.name) is some(named) and named != [id]) { continue }
      if not file.is_page and holds[id] is none { holds[id] = :unclear(mention.line) }

      // With two different namers, each file of this name has one that isn't itself.
      edit known = namers.get_or_insert(mention.name, [])
      if known.size < 2 and not known.any(((by, _)) => by == id) { known.push((id, mention.line)) }
    }
  }

  // We can't tell what such a path is relative to, so it holds every helper of that name.
  for id, file in site.files {
    known = namers.get(file.place.name) else continue
    if holds[id] is some(:linked(_)) { continue }
    if not file.is_page and known.first_where(((by, _)) => by != id) is some((by, line)) {
      holds[id] = :named(by, line)
    }
  }

  for id, file in site.files {
    for reference in file.references {
      for place in site.guesses(reference) {
        if site.ids.get(place) is some(guessed) { holds[guessed] = :named(id, reference.line) }
      }
    }
  }

  part_names = site.names_that_make_parts()
  for id, file in site.files {
    if not file.is_page and part_names.has(file.place.name) {
      holds[id] = holds[id] else :pulled_in
    }
  }

  holds
}

fn own_hold(site: Site, file: File) -> Hold? {
  if file.is_page { return none }
  if file.link is some(link) { return :linked(link) }
  if file.loose.first() is some(path) { return :unclear(path.line) }

  // An import that names no file may be a key in a bundle's own table, which mustn't be changed.
  guessed = try file.references.first_where(reference => not site.guesses(reference).is_empty())
  :unclear(guessed.line)
}

fn mentions_in(site: Site, file: File, dictionary: Dictionary) -> List<Mention> {
  var found = file.loose.filter_map(path => Mention { line: path.line, name: try path.name })
  var rest = sites.narrowed_utf16(file.text) else copy file.text
  for reference in file.references {
    if not may_be_php_code(site, file, reference) {
      for edit byte in rest[reference.span.start..reference.span.end] { byte = ' ' }
    }

    if site.passes_link(reference.target) {
      var names: List<Text> = [reference.target.name]
      if reference.span.style.needs_dot { names += sites.guessed_names(reference.target.name) }
      for name in names { found.push(Mention { line: reference.line, name }) }
    }
  }

  found + dictionary.mentions_in(rest)
}

const php_signs = ascii_set("$'")

// In `echo "<img src='$base/logo.png'>"`, what looks like a broken reference is a working one.
fn may_be_php_code(site: Site, file: File, reference: Reference) -> Bool {
  file.path_of(reference).find_in(php_signs) is not none
    and file.place.extension() == "php"
    and site.is_broken(reference)
}
