// Has a second run find the same parts as the first, or it could move more.
//
// A file is a part if its name is pulled in, so numbering a file can make or unmake one. That only
// matters for a file with relative paths, which are loose in a part. A plan prevents it in four
// ways, and each has a pub function here:
//
// 1. Some helpers are held, wherever their homes are.
// 2. Others are held only if they'd need a number there.
// 3. An emptied folder stays if it may be why one of those needs a number.
// 4. Some numbered names are never given.
import system
import ./names
import ./places { Place }
import ./sites { Site }

// Returns the names that could change how the next run reads a file, wherever a helper of one went.
pub fn names_to_hold(site: Site) -> Set<Text> {
  // Two that are free to move could take each other's place, and then one would be numbered.
  unnumbered = names_not_to_number(site)
  var names = Set<Text>(), free = Set<Text>()
  for file in site.files {
    name = file.place.name
    if not unnumbered.has(name) or file.has_relative_paths() { continue }
    if free.has(name) { names.add(name) } else { free.add(name) }
  }

  // With --page, a helper may have the name of a page that's a part, or move to where it's one.
  if site.page_rules.is_empty() { return names }
  for file in site.files {
    name = file.place.name
    if names.has(name) or not site.pulled_names.has(name) or not file.has_relative_paths() {
      continue
    }

    if site.could_be_page(name) { names.add(name) }
  }

  names
}

// Returns those of the taken places whose names can't be given a number.
pub fn barred_places(site: Site, taken: Set<Place>) -> Set<Place> {
  unnumbered = names_not_to_number(site)
  if unnumbered.is_empty() { return Set() }
  taken.filter(place => unnumbered.has(place.name))
}

// Without a folder of one of these names, the next run might hold other files, and so move more.
pub fn folder_names_to_keep(site: Site) -> Set<Text> {
  unnumbered = names_not_to_number(site)
  var names = Set<Text>()
  for file in site.files {
    // It may be held just because the folder has its place.
    if unnumbered.has(file.place.name) and not file.is_page and not file.has_relative_paths() {
      names.add(file.place.name)
    }
  }

  names
}

// A number mustn't make a part of a file with relative paths, which the next run would then read
// differently. That could be the numbered file, or its new namesake if it's pulled in.
pub fn names_to_reserve(site: Site) -> Set<Text> {
  with_paths = Set.of(site.files.filter_map(file => {
    if file.has_relative_paths() { copy file.place.name } else { none }
  }))

  if not site.page_rules.is_empty() { return site.pulled_names.union(with_paths) }
  numbered_forms(site.pulled_names, with_paths).union(numbered_forms(with_paths, site.pulled_names))
}

// Returns the candidates that are one of the plain names with a number.
fn numbered_forms(candidates: Set<Text>, plain: Set<Text>) -> Set<Text> {
  candidates.filter(name => {
    names.unnumbered(name) is some(bytes) and plain.has(system.decode_file_name(bytes))
  })
}

// A file may be a part just because its namesake is pulled in. If that one were numbered, the next
// run would read the part as an ordinary file. Returns the names of such parts, if it would matter.
fn names_not_to_number(site: Site) -> Set<Text> {
  var names = Set<Text>()
  for file in site.files {
    if site.pulled_names.has(file.place.name) and file.has_relative_paths() {
      names.add(file.place.name)
    }
  }

  // A part that has relative paths stays, and so does the name in a line that includes it.
  for file in site.files {
    for reference in file.references {
      if reference.span.style is not :include_line { continue }
      id = site.ids.get(reference.target) else continue
      if site.files[id].has_relative_paths() { _ = names.swap_remove(reference.target.name) }
    }
  }

  names
}
