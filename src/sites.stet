// What's in the site, and which files refer to which.
import glob
import ./bases { Bases }
import ./imports { guesses_for }
import ./past { OldNames, Past }
import ./places { Place }
import ./pulls
import ./references {
  LoosePath, Paths, Reference, are_in_order, are_rebased_paths, are_rooted_in_variables, is_kept,
  is_noted, is_read_from_page, is_read_rightly, paths_in, spans_in,
}
import ./scanner { Span }
import ./sources { Source, source_of }
import ./variables { Variable }

// What was found at one path. `other` is a pipe, a socket or a device.
pub type Content = text(List<u8>) | binary | folder | link(target: Text) | other
pub data Item { path: Text, content: Content }

// A regular file. Its text is empty if it's binary, and `link` is a link that may lead to it.
// references.stet says what loose and rebased mean.
pub type File {
  pub readonly place: Place,
  pub readonly text: List<u8>,
  pub readonly references: List<Reference>,
  pub readonly loose: List<LoosePath>,
  pub readonly variables: List<Variable>,
  pub readonly is_page: Bool,
  pub readonly is_rebased: Bool,
  pub readonly link: Text?,
}
  claim @is_page or not has_page_name(@place)
  claim are_in_order(@references, @text.size)
  claim every reference in @references { is_read_rightly(reference, @text, @place) }

  // No path that the scanner finds is forgotten.
  claim every span in spans_in(@text, @place) {
    is_kept(span, source_of(@text), @references, @loose)
  }

  // A rebased file's relative paths are all loose, so none is ever corrected.
  claim if @is_rebased { are_rebased_paths(@references, @loose, @text, @place) }

  // Nor is a relative path in a style's variable.
  claim are_rooted_in_variables(@references, @text)

// A variable's relative path isn't forgotten, and can't be a reference, so it's a loose path.
pub proof fn variables_paths_are_loose(file: File, span: Span) {
  require spans_in(file.text, file.place).has(span) and span.variable is not none
  claim is_noted(span, source_of(file.text), file.loose)
}

pub spec fn File.loosely_names(self, name: Text) -> Bool {
  any path in @loose { path.name == name }
}

pub fn File.path_of(self, reference: Reference) -> [u8] {
  @text[reference.span.start..reference.span.end]
}

// A file's id is its index in `files`.
pub type Site {
  pub readonly files: List<File> = [],
  pub readonly ids: Map<Place, Size> = Map(),
  pub readonly paths: Set<Text> = Set(),
  pub readonly folders: Set<Text> = Set.of([""]),
  pub readonly links: Map<Text, Text> = Map(),            // from each link's path to its target
  pub readonly links_by_target: Map<Text, Text> = Map(),  // by the last name in the link's target
  pub readonly pulled_names: Set<Text> = Set(),
  pub readonly bases: Bases = Bases {},
  pub readonly page_rules: List<glob.Gitignore> = [],
  may_match_numbers: Bool = false,  // a rule may match logo-2.png and not logo.png
  twins: Set<Place> = Set(),  // where files that are partway through a move also are, or were
  pub readonly arrivals: Set<Place> = Set(),  // where those files are going
  pub readonly past: Past = Past {},
}
  // `ids` finds each file by its place, so no two have the same one.
  claim every id, file in @files { @ids.get(file.place) == id }
  claim every place, id in @ids { id < @files.size and @files[id].place == place }
  claim every file in @files {
    any path in @paths { Place.of_path(path) == file.place }
  }

  // Whatever kind of file is pulled in, it's a part.
  claim every file in @files { file.is_rebased or not @pulled_names.has(file.place.name) }

const number_matchers = ascii_set("-0123456789?[")

// The files that a pattern matches, as in a .gitignore, are pages too.
pub fn Site.of(
  take items: List<Item>,
  page_patterns: [Text] = [],
  take past: Past = Past {},
) -> Site {
  claim every item in old items { result.paths.has(item.path) }

  var site = Site {
    page_rules: page_patterns.map(pattern => glob.parse_gitignore(pattern)),
    may_match_numbers: page_patterns.any(pattern => pattern.find_in(number_matchers) is not none),
    past,
  }

  for item in items {
    site.paths.add(item.path)
    if item.content is :folder { site.folders.add(item.path) }
    if item.content is :link(target) { site.add_link(item.path, target) }
  }

  (site.pulled_names, site.bases) = find_parts_and_bases(items, site.past.old_names)

  for item in take items {
    match take item.content {
      :text(text) => site.add_file(item.path, text)
      :binary => site.add_file(item.path, [])
      :folder | :link(_) | :other => {}
    }
  }

  site
}

// Partway through a move, a file is known by two places. This returns the site with just one for
// each, so that a file isn't taken for its own namesake, nor its other place for a missing one. The
// files in `done` are left out altogether.
pub fn Site.without_twins(self, moves: Map<Place, Place>, done: [Place]) -> Site {
  twins = Set.of(moves.map((from, to) => if @ids.has(from) { copy to } else { copy from }) + done)
  var site = Site { ..self, files: [], ids: Map(), twins, arrivals: Set.of(moves.values()) }
  for file in @files {
    if not twins.has(file.place) { site.add_file(file.place.path(), file.text) }
  }

  site
}

// A link may lead out of the site and back in, so we go by its last name alone. One that ends in
// "." or ".." may lead anywhere, and is filed under ".".
fn Site.add_link(edit self, path: Str, target: Str) {
  @links[path] = target
  @links_by_target[linked_name(target)] = path
}

fn linked_name(target: Str) -> Str {
  name = target.split('/').filter(part => not part.is_empty()).last() else "."
  if name == ".." { "." } else { name }
}

fn Site.link_to(self, place: Place) -> Text? {
  for name in place.folder + [place.name, "."] {
    if @links_by_target.get(name) is some(link) { return link }
  }

  none
}

// Returns the names that are pulled in, and the bases that come with them.
fn find_parts_and_bases(items: [Item], old_names: OldNames) -> (Set<Text>, Bases) {
  var names = Set<Text>(), holders = List<Text>(), pullers = Map<Text, List<Text>>()
  for item in items {
    // A link hands on its target's base, but makes no part.
    if item.content is :link(target) {
      pullers.get_or_insert(linked_name(target), []).push(item.path)
    }

    :text(text) = item.content else continue
    place = Place.of_path(item.path)
    source = Source.of(text)
    may_bring_base = not old_names.baseless.has(place.name)
    if may_bring_base and scanner.has_base(source.bytes()) { holders.push(place.name) }
    for name in pulls.names_in(source.bytes(), scanner.language_of(place)) {
      if old_names.unpulled.has(name) { continue }
      names.add(name)
      if may_bring_base { pullers.get_or_insert(name, []).push(item.path) }
    }
  }

  (names, Bases.of(holders, pullers))
}

fn Site.add_file(edit self, path: Str, take text: List<u8>) {
  require @paths.has(path) and not @ids.has(Place.of_path(path))

  place = Place.of_path(path)
  link = @link_to(place)
  is_page = if @past.moved.has(place) { has_page_name(place) } else { @is_page_at(place) }
  is_part = @pulled_names.has(place.name)
  is_rebased = is_part or (has_page_name(place) and @bases.paths.has(path))
  Paths { references, loose, variables } =
    take paths_in(text, place, is_linked: link is not none, is_rebased: is_rebased)
  @ids[place] = @files.size
  @files.push(File { place, text, references, loose, variables, is_page, is_rebased, link })
}

fn Site.is_page_at(self, place: Place) -> Bool {
  has_page_name(place) or @page_rules.any(rules => rules.ignores(place.path(), false))
}

pub fn Site.has_match(self, page_pattern: Str) -> Bool {
  rules = glob.parse_gitignore(page_pattern)
  @files.any(file => rules.ignores(file.place.path(), false))
}

pub fn has_page_name(place: Place) -> Bool {
  place.extension() is "html" | "htm" | "xhtml" | "shtml" | "php"
}

pub spec fn Site.has_loose_name(self, name: Text) -> Bool {
  any file in @files { file.loosely_names(name) }
}

// Returns the last names of the paths that we don't follow, such as a part's.
pub fn Site.loose_names(self) -> Set<Text> {
  claim every name: Text {
    if @has_loose_name(name) { result.has(name) }
  }

  var names = Set<Text>()
  for file in @files { names.extend(file.loose.filter_map(path => path.name)) }

  names
}

// Whether it matters to a file that it is or becomes a part.
pub fn File.has_relative_paths(self) -> Bool {
  not @loose.is_empty() or @references.any(reference => {
    is_read_from_page(@path_of(reference), reference.span.style)
  })
}

// Whether a file of this name could be a page, in some folder or once it's numbered.
pub fn Site.could_be_page(self, name: Str) -> Bool {
  @may_match_numbers
    or @folders.any(folder => @is_page_at(Place.of_path("{folder}/{name}".trim_prefix("/"))))
}

// Returns what's at the place, or what's where one of its folders should be.
pub fn Site.path_in_way_of(self, place: Place) -> Text? {
  claim if result is none { not @paths.has(place.path()) }

  if @paths.has(place.path()) { return place.path() }
  for depth in 1..=place.folder.size {
    path = place.folder[..depth].join("/")
    if @paths.has(path) and not @folders.has(path) { return path }
  }

  none
}

pub fn Site.is_broken(self, reference: Reference) -> Bool {
  path = reference.target.path().trim_suffix("/")
  not (@paths.has(path) or @folders.has(path) or @passes_link(reference.target))
    and not @guesses(reference).any(place => @ids.has(place))
}

// Returns the places that an import may mean, if it names no file.
pub fn Site.guesses(self, reference: Reference) -> List<Place> {
  target = reference.target
  is_file = @ids.has(target) or @twins.has(target)
  if reference.span.style.needs_dot and not is_file { guesses_for(target) } else { [] }
}

// Whether the path leads through a symbolic link, or ends at one.
pub fn Site.passes_link(self, place: Place) -> Bool {
  if @links.is_empty() { return false }
  for depth in 1..=place.folder.size {
    path = place.folder[..depth].join("/")
    if not @folders.has(path) { return @links.has(path) }
  }

  @links.has(place.path())
}
