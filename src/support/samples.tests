// Builds small sites for the tests.
import ../corrections
import ../detours { Detours }
import ../places { Place }
import ../plans { Moves }
import ../sites { Entry, Site }

// Takes each file's path and text. A text such as "-> target" makes a symbolic link.
pub fn site_of(files: [(Str, Str)], page_patterns: [Text] = []) -> Site {
  var entries = List<Entry>()
  for (path, text) in files {
    folder = Place.of_path(path).folder
    for depth in 1..=folder.size {
      entries.push_unique(Entry { path: folder[..depth].join("/"), content: :folder })
    }

    if text.strip_prefix("-> ") is some(target) {
      entries.push(Entry { path, content: :link(target) })
    } else {
      entries.push(Entry { path, content: :text(text.bytes) })
    }
  }

  Site.of(entries, page_patterns)
}

// Returns each file's path and text after the moves, in the order of their ids.
pub fn files_after(site: Site, moves: Moves) -> List<(Text, Text)> {
  detours = Detours.of(site, moves)
  site.files.map(file => {
    text = corrections.corrected(file, moves, detours) else file.text
    (plans.place_after(moves, file.place).path(), text.utf8_lossy())
  })
}

// Returns the files in the form that `site_of` takes.
pub fn as_slices(files: [(Text, Text)]) -> List<(Str, Str)> {
  files.map(((path, text)) => (path[..], text[..]))
}
