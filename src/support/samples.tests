// Builds small sites for the tests.
import ../places { Place }
import ../sites { Entry, Site }

// Takes each file's path and text. A text such as "-> target" makes a symbolic link.
pub fn site_of(files: [(Str, Str)], page_patterns: [Text] = []) -> Site {
  var entries = List<Entry>()
  for (path, text) in files {
    folder = Place.of_path(path).folder
    for depth in 1..=folder.size {
      entries.push_unique(Entry { path: folder[..depth].join("/"), content: :folder })
    }

    if text.strip_prefix("-> ") is some(target) {
      entries.push(Entry { path, content: :link(target) })
    } else {
      entries.push(Entry { path, content: :text(text.bytes) })
    }
  }

  Site.of(entries, page_patterns)
}
