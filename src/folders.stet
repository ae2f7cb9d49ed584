// Finds the folders that a move empties.
import ./places { Place }
import ./plans { Moves }
import ./sites { Site }
import ./survey

// Returns them in the site's order, so each comes before those inside it. Some of the moves may be
// done already, if a run was cut short.
pub fn emptied_by(site: Site, moves: Moves) -> List<Text> {
  var left = Set<Text>(), occupied = Set<Text>()
  for from, to in moves {
    left.extend(folders_above(from.path()))
    occupied.extend(folders_above(to.path()))
  }

  if left.is_empty() { return [] }
  for path in site.paths {
    may_go = if site.folders.has(path) {
      left.has(path)
    } else {
      moves.has(Place.of_path(path)) or survey.is_draft(path)
    }

    if not may_go { occupied.extend(folders_above(path)) }
  }

  site.folders.keys().filter(folder => left.has(folder) and not occupied.has(folder))
}

// The top of the site isn't among them.
fn folders_above(path: Str) -> List<Text> {
  var folders = List<Text>()
  for at in 1..path.size {
    if path[at] == '/' { folders.push(path[..at]) }
  }

  folders
}
