// Finds the folders that an .htaccess guards. A file that left one would be open to anyone.
import system
import ./addresses
import ./places { Place }
import ./sites { File, Site }
import ./sources { Source }

const file_name = ".htaccess"

// Whether a line's first word is Require or Deny.
pub fn restricts_access(text: [u8]) -> Bool {
  decoded = Source.of(text)
  source = decoded.bytes()
  (source.strip_prefix("\u{feff}") else source).split('\n').any(line => {
    line.words().first() is some(word)
      and (word.equals_no_case_ascii("require") or word.equals_no_case_ascii("deny"))
  })
}

// Whether the place is under the folder of such an .htaccess, other than the site's own.
pub spec fn is_guarded(site: Site, place: Place) -> Bool {
  any file in site.files {
    is_guard(file) and places.contains(file.place.folder, place.folder)
  }
}

fn is_guard(file: File) -> Bool {
  file.place.name == file_name and not file.place.folder.is_empty() and restricts_access(file.text)
}

// Returns the path of the nearest .htaccess that guards each file.
pub fn guards_in(site: Site) -> List<Text?> {
  claim result.size == site.files.size
  claim every id, file in site.files {
    if is_guarded(site, file.place) { result[id] is not none }
  }

  var folders = Set<List<Text>>()
  for path, target in site.links {
    place = Place.of_path(path)
    if is_linked_guard(site, place, target) { folders.add(place.folder) }
  }

  for id, file in site.files {
    invariant every done in site.files[..id] {
      not is_guard(done) or folders.has(done.place.folder)
    }

    if is_guard(file) { folders.add(file.place.folder) }
  }

  site.files.map(file => nearest_guard(folders, file.place.folder))
}

// Several folders may share one file of rules.
fn is_linked_guard(site: Site, link: Place, target: Str) -> Bool {
  link.name == file_name
    and addresses.meaning(system.raw_name_bytes(target), :include_line, link.folder)
      is :local(place)
    and site.ids.get(place) is some(id)
    and restricts_access(site.files[id].text)
}

fn nearest_guard(guarded: Set<List<Text>>, folder: [Text]) -> Text? {
  claim every outer: List<Text> {
    if guarded.has(outer) and not outer.is_empty() and places.contains(outer, folder) {
      result is not none
    }
  }

  for depth in reverse 1..=folder.size {
    invariant every deeper in depth + 1..=folder.size { not guarded.has(folder[..deeper]) }

    if guarded.has(folder[..depth]) {
      return Place { folder: folder[..depth], name: file_name }.path()
    }
  }

  none
}
