// Tells whether Linux can follow an include line. A browser and Node drop "sub/.." from a path, but
// for Linux there has to be a folder sub.
import system
import ./places { folders_above }
import ./plans { Moves }
import ./references { Reference }
import ./sites { File, Site }

// The folders that a path may step out of, before a run and after it. None that a move removes
// needs leaving out, since a folder stays while a line steps out of it.
pub type Detours { site: read Site, pub readonly folders_after: Set<Text> }

pub fn Detours.of(site: Site, moves: Moves) -> Detours {
  from site

  Detours { site, folders_after: with_destinations(site, moves) }
}

// Returns the site's folders, and those that have to be made for the moves. Only an undo needs any.
fn with_destinations(site: Site, moves: Moves) -> Set<Text> {
  site.folders.union(Set.of(moves.values().flat_map(to => folders_above(to.path()))))
}

// Whether it's an include line that doesn't open, even before the moves. If a run was cut short,
// its target may have moved already.
pub fn Detours.fails_now(self, file: File, reference: Reference, moves: Moves) -> Bool {
  reference.span.style is :include_line
    and (dead_end(file.path_of(reference), file.place.folder, @site.folders) is not none
      or (@site.is_broken(reference) and not moves.has(reference.target)))
}

// Whether it's an include line that couldn't be followed after the moves, if it had this path.
pub fn Detours.would_fail(
  self,
  file: File,
  reference: Reference,
  path: [u8],
  moves: Moves,
) -> Bool {
  reference.span.style is :include_line
    and dead_end(path, plans.place_after(moves, file.place).folder, @folders_after) is not none
}

// Follows an include line's path from `start`. Returns its first step that isn't to one of the
// folders, if a ".." comes after that.
pub fn dead_end(written: [u8], start: [Text], folders: Set<Text>) -> Text? {
  parts = system.decode_file_name(written).split('/').map(part => copy part)
  var folder = copy start
  for part in parts[..parts.find_last_where(part => part == "..") else 0] {
    if part == ".." {
      _ = folder.pop()
    } else if part is not "" | "." {
      folder.push(part)
      if not folders.has(folder.join("/")) { return folder.join("/") }
    }
  }

  none
}
