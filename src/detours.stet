// Tells whether Linux can follow an include line. A browser and Node drop "sub/.." from a path, but
// for Linux there has to be a folder sub.
import ./folders
import ./plans { Moves }
import ./sites { File, Reference, Site }

// The folders that a path may step out of, before a run and after it. None that a move removes
// needs leaving out, since a folder stays while a line steps out of it.
pub type Detours { site: read Site, pub readonly folders_after: Set<Text> }

pub fn Detours.of(site: Site, moves: Moves) -> Detours {
  from site

  Detours { site, folders_after: folders.with_destinations(site, moves) }
}

// Whether it's an include line that doesn't open, even before the moves. If a run was cut short,
// its target may have moved already.
pub fn Detours.fails_now(self, file: File, reference: Reference, moves: Moves) -> Bool {
  reference.span.style is :include_line
    and (sites.dead_end(file.path_of(reference), file.place.folder, @site.folders) is not none
      or (@site.is_broken(reference) and not moves.has(reference.target)))
}

// Whether it's an include line that couldn't be followed after the moves, if it had this path.
pub fn Detours.would_fail(
  self,
  file: File,
  reference: Reference,
  path: [u8],
  moves: Moves,
) -> Bool {
  reference.span.style is :include_line
    and sites.dead_end(path, plans.place_after(moves, file.place).folder, @folders_after)
      is not none
}
