// Finds the folders that a move empties.
import system
import ./addresses
import ./corrections
import ./detours { Detours }
import ./dictionary { Dictionary }
import ./doubts
import ./folder_names { in_quoted_paths, stepped_out_of }
import ./places { Place, folders_above, is_inside }
import ./plans { Moves }
import ./references { Reference }
import ./same_parts
import ./sites { File, Site }
import ./survey

spec fn loses_a_file(moves: Moves, folder: Str) -> Bool {
  any from, _ in moves { is_inside(from.path(), folder) }
}

spec fn gains_a_file(moves: Moves, folder: Str) -> Bool {
  any _, to in moves { is_inside(to.path(), folder) }
}

// It's a file that stays, or a folder that no file leaves, such as one that was already empty.
spec fn is_left_behind(site: Site, moves: Moves, path: Str) -> Bool {
  if site.folders.has(path) {
    not loses_a_file(moves, path)
  } else {
    not moves.has(Place.of_path(path)) and not survey.is_draft(path)
  }
}

pub spec fn is_emptied(site: Site, moves: Moves, folder: Str) -> Bool {
  site.folders.has(folder)
    and loses_a_file(moves, folder)
    and not gains_a_file(moves, folder)
    and not any path in site.paths {
      is_inside(path, folder) and is_left_behind(site, moves, path)
    }
}

// Returns the folders that go with the moves. Each comes before those inside it.
pub fn to_remove(site: Site, moves: Moves) -> List<Text> {
  claim every folder in result { folder != "" and is_emptied(site, moves, folder) }

  emptied = emptied_by(site, moves)
  if emptied.is_empty() { return [] }

  // We can't always tell where a path starts from, so most folders are kept by their names.
  names = Dictionary.of(emptied.map(folder => Place.of_path(folder).name))
  needed = names_in_paths(site, moves, names).union(same_parts.folder_names_to_keep(site))
  reached = folders_referred_to(site)
  var kept = Set<Text>()
  for folder in emptied {
    if reached.has(folder) or needed.has(Place.of_path(folder).name) {
      kept.extend(folders_above(folder) + [folder])
    }
  }

  emptied.filter(folder => not kept.has(folder))
}

fn folders_referred_to(site: Site) -> Set<Text> {
  var folders = Set<Text>()
  for file in site.files {
    for reference in file.references {
      path = reference.target.path().trim_suffix("/")
      if site.folders.has(path) { folders.add(path) }
    }
  }

  folders
}

// Returns the names of the folders that a path may lead to or through. A browser and Node drop
// "common/.." from one, but Linux can't follow it once common is gone.
fn names_in_paths(site: Site, moves: Moves, names: Dictionary) -> Set<Text> {
  var found = Set<Text>()
  for _, target in site.links {
    found.extend(stepped_out_of(system.raw_name_bytes(target), names))
  }

  detours = Detours.of(site, moves)
  for file in site.files {
    rest = doubts.text_without_references(site, file)
    found.extend(stepped_out_of(rest, names) + in_quoted_paths(rest, names))
    if not file.loose.is_empty() { found.extend(ends_of_loose_paths(file, rest)) }
    for reference in file.references {
      if is_left_to_linux(site, moves, detours, file, reference) {
        found.extend(stepped_out_of(file.path_of(reference), names))
      }
    }
  }

  found
}

// A part's `<a href="fotos/">` may lead to any folder of that name. The references are all
// zeros in `rest`, and so give no folder's name.
fn ends_of_loose_paths(file: File, rest: [u8]) -> List<Text> {
  references.spans_in(file.text, file.place).filter_map(span => {
    written = rest[span.start..span.end]
    if addresses.leads_elsewhere(written, span.style) { return none }
    addresses.last_name(written.trim_end_chars("/"), span.style)
  })
}

// Whether Linux may have to follow the path after the moves, as it's written now.
fn is_left_to_linux(
  site: Site,
  moves: Moves,
  detours: Detours,
  file: File,
  reference: Reference,
) -> Bool {
  reference.span.style is :include_line
    and not site.is_broken(reference)
    and corrections.is_still_right(file, reference, moves, detours)
}

// Some of the moves may be done already, if a run was cut short.
fn emptied_by(site: Site, moves: Moves) -> List<Text> {
  claim every folder: Text { result.has(folder) == is_emptied(site, moves, folder) }

  var left = Set<Text>(), occupied = Set<Text>()
  for from, to in moves {
    left.extend(folders_above(from.path()))
    occupied.extend(folders_above(to.path()))
  }

  if left.is_empty() { return [] }
  prove every folder: Text { left.has(folder) == loses_a_file(moves, folder) }
  prove every folder: Text { occupied.has(folder) == gains_a_file(moves, folder) }
  for path in site.paths {
    invariant every folder: Text {
      occupied.has(folder)
        == (gains_a_file(moves, folder) or any done in site.paths {
          not _rest.has(done) and is_inside(done, folder) and is_left_behind(site, moves, done)
        })
    }

    may_go = if site.folders.has(path) {
      left.has(path)
    } else {
      moves.has(Place.of_path(path)) or survey.is_draft(path)
    }

    if not may_go { occupied.extend(folders_above(path)) }
  }

  site.folders.keys().filter(folder => left.has(folder) and not occupied.has(folder))
}
