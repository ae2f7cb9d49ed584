// Decides which files move, and where to.
import ./homes { Homes }
import ./names
import ./places { Place }
import ./sites { Site }

// From each moved file's old place to its new one.
pub type Moves = Map<Place, Place>

pub data Plan { homes: Homes, moves: Moves }

pub fn Plan.of(site: Site) -> Plan {
  found = Homes.of(site)
  var leaving = List<Place>(), wanted = List<Place>()
  for id, file in site.files {
    if found.standings[id] is :placed(home) and home.folder != file.place.folder {
      leaving.push(file.place)
      wanted.push(Place { folder: home.folder, name: file.place.name })
    }
  }

  // A file with one of these names would be held by the next run, along with all that it names.
  link_targets = Set.of(site.links_by_target.keys())
  var moves = Map<Place, Place>()
  for at, place in names.free_places(wanted, taken_places(site), link_targets) {
    moves[leaving[at]] = place
  }

  Plan { homes: found, moves }
}

pub fn place_after(moves: Moves, place: Place) -> Place { moves.get(place) else place }

// A file that's leaving still holds its name, so that no move has to wait for another. The target
// of a broken reference is taken too, or that reference would begin to reach the wrong file.
fn taken_places(site: Site) -> Set<Place> {
  var taken = Set.of(site.paths.map(path => Place.of_path(path)))
  for file in site.files {
    for reference in file.references {
      taken.add(reference.target)
      taken.extend(site.guesses(reference))
    }
  }

  taken
}
