// What's in the site, and which files refer to which.
import graph
import ./addresses
import ./places { Place }
import ./scanner { Span }

// What was found at one path. `other` is a pipe, a socket or a device.
pub type Content = text(List<u8>) | binary | folder | link(target: Text) | other
pub data Entry { path: Text, content: Content }

pub data Reference { span: Span, line: Int, target: Place }

// A regular file. Its text is empty if it's binary.
pub data File { place: Place, text: List<u8>, references: List<Reference>, is_page: Bool }

// A file's id is its index in `files`.
pub data Site {
  files: List<File>,
  ids: Map<Place, Size>,
  folders: Set<Text>,
  links: Set<Text>,
  paths: Set<Text>,
}

pub fn Site.of(take entries: List<Entry>) -> Site {
  var site = Site { files: [], ids: Map(), folders: Set(), links: Set(), paths: Set() }
  site.folders.add("")
  for entry in take entries {
    site.paths.add(entry.path)
    match take entry.content {
      :text(text) => site.add_file(Place.of_path(entry.path), text)
      :binary => site.add_file(Place.of_path(entry.path), [])
      :folder => site.folders.add(entry.path)
      :link(_) => site.links.add(entry.path)
      :other => {}
    }
  }

  site
}

fn Site.add_file(edit self, place: Place, take text: List<u8>) {
  @ids[place] = @files.size
  references = references_in(text, place)
  @files.push(File { place, text, references, is_page: has_page_name(place) })
}

fn has_page_name(place: Place) -> Bool {
  place.extension() is "html" | "htm" | "xhtml" | "shtml" | "php"
}

// Returns the references that lead to a place in the site, whether or not anything is there.
pub fn references_in(text: [u8], place: Place) -> List<Reference> {
  var references = List<Reference>(), line = 1, counted = 0
  for span in scanner.scan(text, scanner.language_of(place)) {
    written = text[span.start..span.end]
    :local(target) = addresses.meaning(written, span.style, place.folder) else continue
    line += text[counted..span.start].count(byte => byte == '\n')
    counted = span.start
    references.push(Reference { span, line, target })
  }

  references
}

// Has an edge from each file to each file that it refers to.
pub fn Site.uses(self) -> graph.Graph {
  graph.Graph.of(
    @files,
    (edges, file) => for reference in file.references {
      if @ids.get(reference.target) is some(id) { edges.add(id) }
    },
  )
}

pub fn Site.is_broken(self, reference: Reference) -> Bool {
  path = reference.target.path().trim_suffix("/")
  not (@paths.has(path) or @folders.has(path) or @passes_link(reference.target))
}

// Whether the path leads through a symbolic link, or ends at one.
fn Site.passes_link(self, place: Place) -> Bool {
  if @links.is_empty() { return false }
  for depth in 1..=place.folder.size {
    if @links.has(place.folder[..depth].join("/")) { return true }
  }

  @links.has(place.path())
}
