// What's in the site, and which files refer to which.
import glob
import graph
import ./addresses
import ./places { Place }
import ./scanner { Span }

// What was found at one path. `other` is a pipe, a socket or a device.
pub type Content = text(List<u8>) | binary | folder | link(target: Text) | other
pub data Entry { path: Text, content: Content }

pub data Reference { span: Span, line: Int, target: Place }

// A path that we can neither follow nor correct. It may have no name, if it's computed.
pub data LoosePath { line: Int, name: Text? }

pub data Paths { references: List<Reference> = [], loose: List<LoosePath> = [] }

// A regular file. Its text is empty if it's binary. `link` is a link that may lead to it.
pub data File {
  place: Place,
  text: List<u8>,
  references: List<Reference>,
  loose: List<LoosePath>,
  is_page: Bool,
  link: Text?,
}

// A file's id is its index in `files`.
pub data Site {
  files: List<File> = [],
  ids: Map<Place, Size> = Map(),
  paths: Set<Text> = Set(),
  folders: Set<Text> = Set.of([""]),
  links: Set<Text> = Set(),
  links_by_target: Map<Text, Text> = Map(),  // by the last name in the link's target
}

pub fn Site.of(take entries: List<Entry>) -> Site {
  var site = Site {}
  for entry in entries {
    site.paths.add(entry.path)
    if entry.content is :folder { site.folders.add(entry.path) }
    if entry.content is :link(target) { site.add_link(entry.path, target) }
  }

  for entry in take entries {
    match take entry.content {
      :text(text) => site.add_file(Place.of_path(entry.path), text)
      :binary => site.add_file(Place.of_path(entry.path), [])
      :folder | :link(_) | :other => {}
    }
  }

  site
}

// A link may lead out of the site and back in, so we go by its last name alone. One that ends in
// "." or ".." may lead anywhere, and is filed under ".".
fn Site.add_link(edit self, path: Str, target: Str) {
  name = target.split('/').filter(part => not part.is_empty()).last() else "."
  @links.add(path)
  @links_by_target[if name == ".." { "." } else { name }] = path
}

fn Site.link_to(self, place: Place) -> Text? {
  for name in place.folder + [place.name, "."] {
    if @links_by_target.get(name) is some(link) { return link }
  }

  none
}

fn Site.add_file(edit self, place: Place, take text: List<u8>) {
  link = @link_to(place)
  Paths { references, loose } = take paths_in(text, place, is_linked: link is not none)
  @ids[place] = @files.size
  @files.push(File { place, text, references, loose, is_page: has_page_name(place), link })
}

// Makes pages of the files that a pattern matches, as in a .gitignore. Returns whether any did.
pub fn Site.add_pages(edit self, pattern: Str) -> Bool {
  rules = glob.parse_gitignore(pattern)
  var has_matched = false
  for edit file in @files {
    if rules.ignores(file.place.path(), false) { (file.is_page, has_matched) = (true, true) }
  }

  has_matched
}

fn has_page_name(place: Place) -> Bool {
  place.extension() is "html" | "htm" | "xhtml" | "shtml" | "php"
}

// A reference leads to a place in the site, whether or not anything is there. A file that's also
// reached by a link has none, as its paths mean something else when it's reached that way.
pub fn paths_in(text: [u8], place: Place, is_linked: Bool = false) -> Paths {
  narrowed = narrowed_utf16(text)
  source = if narrowed is some(bytes) { bytes[..] } else { text }
  scan = scanner.scan(source, scanner.language_of(place))
  is_opaque = is_linked or scan.has_base or narrowed is not none

  var paths = Paths {}, line = 1, counted = 0
  for span in scan.spans {
    line += source[counted..span.start].count(byte => byte == '\n')
    counted = span.start
    written = source[span.start..span.end]
    match addresses.meaning(written, span.style, place.folder) {
      :elsewhere => {}
      :local(target) if not is_opaque => paths.references.push(Reference { span, line, target })
      :local(_) | :unclear => {
        paths.loose.push(LoosePath { line, name: addresses.last_name(written, span.style) })
      }
    }
  }

  if scan.computed_at is some(at) {
    paths.loose.push(LoosePath { line: 1 + source[..at].count(byte => byte == '\n'), name: none })
  }

  paths
}

// Without its zeros, UTF-16 reads as Latin-1. That's enough to see names, but not to correct them.
pub fn narrowed_utf16(text: [u8]) -> List<u8>? {
  if text is [0xff, 0xfe, ..] | [0xfe, 0xff, ..] {
    text[2..].filter(byte => byte != 0)
  } else {
    none
  }
}

// Has an edge from each file to each file that it refers to.
pub fn Site.uses(self) -> graph.Graph {
  graph.Graph.of(
    @files,
    (edges, file) => for reference in file.references {
      if @ids.get(reference.target) is some(id) { edges.add(id) }
    },
  )
}

pub fn Site.is_broken(self, reference: Reference) -> Bool {
  path = reference.target.path().trim_suffix("/")
  not (@paths.has(path) or @folders.has(path) or @passes_link(reference.target))
    and not @guesses(reference).any(place => @ids.has(place))
}

const script_extensions: [Str] = ["js", "mjs", "cjs", "jsx", "ts", "tsx", "json"]

// Where an import names no file, as "./menu" doesn't, Node and bundlers try these places.
pub fn Site.guesses(self, reference: Reference) -> List<Place> {
  target = reference.target
  if not reference.span.style.needs_dot or @ids.has(target) { return [] }

  inside = if target.name.is_empty() { target.folder } else { target.folder + [target.name] }
  script_extensions.flat_map(extension => {
    tried: List<Place> = [
      Place { folder: target.folder, name: "{target.name.trim_suffix(".js")}.{extension}" },
      Place { folder: inside, name: "index.{extension}" },
    ]
    tried
  })
}

// Whether the path leads through a symbolic link, or ends at one.
pub fn Site.passes_link(self, place: Place) -> Bool {
  if @links.is_empty() { return false }
  for depth in 1..=place.folder.size {
    if @links.has(place.folder[..depth].join("/")) { return true }
  }

  @links.has(place.path())
}
