// Decides which files move, and where to.
import ./homes { Homes }
import ./names
import ./places { Place }
import ./sites { Site }

// From each moved file's old place to its new one.
pub type Moves = Map<Place, Place>

pub data Plan { homes: Homes, moves: Moves }

spec fn is_helper(site: Site, place: Place) -> Bool {
  any file in site.files { file.place == place and not file.is_page }
}

pub fn Plan.of(site: Site) -> Plan {
  // Only helpers move.
  claim every from, _ in result.moves { is_helper(site, from) }

  // No move lands on a place that's taken, or on another move.
  claim every _, to in result.moves { not taken_places(site).has(to) }
  claim every from, to in result.moves {
    every other, other_to in result.moves { from == other or to != other_to }
  }

  found = Homes.of(site)
  var leaving = List<Place>(), wanted = List<Place>()
  for id, file in site.files {
    invariant leaving.size == wanted.size and every place in leaving { is_helper(site, place) }

    if found.standings[id] is :placed(home) and home.folder != file.place.folder {
      leaving.push(file.place)
      wanted.push(Place { folder: home.folder, name: file.place.name })
    }
  }

  arriving = names.free_places(wanted, taken_places(site), reserved_names(site))
  var moves = Map<Place, Place>()
  for at, place in arriving {
    invariant every _, to in moves {
      any earlier in 0..at { arriving[earlier] == to }
    }

    invariant every from, to in moves {
      every other, other_to in moves { from == other or to != other_to }
    }

    moves[leaving[at]] = place
  }

  Plan { homes: found, moves }
}

pub fn place_after(moves: Moves, place: Place) -> Place { moves.get(place) else place }

// A file that's leaving still holds its name, so that no move has to wait for another. The target
// of a broken reference is taken too, or that reference would begin to reach the wrong file.
fn taken_places(site: Site) -> Set<Place> {
  claim every path in site.paths { result.has(Place.of_path(path)) }

  var taken = Set.of(site.paths.map(path => Place.of_path(path)))
  for file in site.files {
    for reference in file.references {
      taken.add(reference.target)
      taken.extend(site.guesses(reference))
    }
  }

  taken
}

fn reserved_names(site: Site) -> Set<Text> {
  // A path that we don't follow might begin to reach a file of its name, in any folder.
  var reserved = site.loose_names()

  // A file with one of these names would be held by the next run, along with all that it names.
  reserved.extend(site.links_by_target.keys())

  // With --page, one of these could make a part, which the next run would read differently.
  if not site.page_rules.is_empty() {
    reserved.add_all(site.pulled_names)
    for file in site.files {
      if file.has_relative_paths() { reserved.add(file.place.name) }
    }
  }

  reserved
}
