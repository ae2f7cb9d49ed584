// Builds small sites for the tests.
import ../corrections
import ../detours { Detours }
import ../places { Place }
import ../plans { Moves }
import ../sites { Item, Site }

// Takes each file's path and text. A text such as "-> target" makes a symbolic link.
pub fn site_of(files: [(Str, Str)], page_patterns: [Text] = []) -> Site {
  var items = List<Item>()
  for (path, text) in files {
    folder = Place.of_path(path).folder
    for depth in 1..=folder.size {
      items.push_unique(Item { path: folder[..depth].join("/"), content: :folder })
    }

    if text.strip_prefix("-> ") is some(target) {
      items.push(Item { path, content: :link(target) })
    } else {
      items.push(Item { path, content: :text(text.bytes) })
    }
  }

  Site.of(items, page_patterns)
}

// Returns each file's path and text after the moves, in the order of their ids.
pub fn files_after(site: Site, moves: Moves) -> List<(Text, Text)> {
  detours = Detours.of(site, moves)
  site.files.map(file => {
    text = corrections.corrected(file, moves, detours) else file.text
    (plans.place_after(moves, file.place).path(), text.utf8_lossy())
  })
}

// Returns the files in the form that `site_of` takes.
pub fn as_slices(files: [(Text, Text)]) -> List<(Str, Str)> {
  files.map(((path, text)) => (path[..], text[..]))
}
