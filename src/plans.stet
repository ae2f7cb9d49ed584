// Decides which files move, and where to.
import ./guards
import ./holds
import ./homes { Homes }
import ./names
import ./places { Place }
import ./same_parts
import ./sites { Site }

// From each moved file's old place to its new one.
pub type Moves = Map<Place, Place>

pub data Plan { homes: Homes, moves: Moves }

spec fn is_helper(site: Site, place: Place) -> Bool {
  any file in site.files { file.place == place and not file.is_page }
}

// A file moves just if it has a home that it isn't in yet, and then it goes there.
pub spec fn Plan.brings_files_home(self, site: Site) -> Bool {
  @homes.follow_the_rule(site) and every id, file in site.files {
    place_after(@moves, file.place).folder == @homes.folder_after(site, id)
      and @moves.has(file.place) == (@homes.folder_after(site, id) != file.place.folder)
  }
}

// A loose path can't be corrected. So its file stays, no file of its last name leaves or arrives
// anywhere, and each other helper of that name counts as used.
pub spec fn Plan.spares_loose_paths(self, site: Site) -> Bool {
  (every file in site.files { file.loose.is_empty() or not @moves.has(file.place) })
    and (every from, to in @moves {
      not site.has_loose_name(from.name) and not site.has_loose_name(to.name)
    })
    and every id in 0..site.files.size {
      if holds.is_named(site, id, site.files.size) { @homes.is_used(id) }
    }
}

pub fn Plan.of(site: Site) -> Plan {
  claim result.brings_files_home(site)
  claim result.spares_loose_paths(site)

  // Only helpers move.
  claim every from, _ in result.moves { is_helper(site, from) }

  // No file leaves a guarded folder.
  claim every from, _ in result.moves { not guards.is_guarded(site, from) }

  // No move lands on a place that's taken, or on another move.
  claim every _, to in result.moves { not taken_places(site).has(to) }
  claim every from, to in result.moves {
    every other, other_to in result.moves { from == other or to != other_to }
  }

  // No two files end up in one place.
  claim every id, file in site.files {
    every other_id, other in site.files {
      id == other_id
        or place_after(result.moves, file.place) != place_after(result.moves, other.place)
    }
  }

  // A reference that follows its target reaches the same file as before, or none if it was broken.
  claim every user in site.files {
    every reference in user.references {
      every file in site.files {
        (place_after(result.moves, reference.target) == place_after(result.moves, file.place))
          == (reference.target == file.place)
      }
    }
  }

  taken = taken_places(site)
  found = Homes.of(site, same_parts.barred_places(site, taken))
  plan = Plan { homes: found, moves: moves_home(site, found, taken) }
  proof holds_spare_loose_paths(plan, site)
  proof taken_places_stay_apart(plan.moves, site, taken)
  plan
}

// A move goes to a place that nothing has, so two places that were taken can't end up as one.
proof fn taken_places_stay_apart(moves: Moves, site: Site, taken: Set<Place>) {
  require every _, to in moves { not taken.has(to) }
  require every from, to in moves {
    every other, other_to in moves { from == other or to != other_to }
  }

  require every file in site.files {
    taken.has(file.place) and every reference in file.references { taken.has(reference.target) }
  }

  claim every id, file in site.files {
    every other_id, other in site.files {
      id == other_id or place_after(moves, file.place) != place_after(moves, other.place)
    }
  }

  claim every user in site.files {
    every reference in user.references {
      every file in site.files {
        (place_after(moves, reference.target) == place_after(moves, file.place))
          == (reference.target == file.place)
      }
    }
  }
}

proof fn holds_spare_loose_paths(plan: Plan, site: Site) {
  require plan.homes.follow_the_rule(site)
  require holds.are_namers_held(plan.homes.holds, site)
    and holds.are_named_files_held(plan.homes.holds, site)
  require every from, to in plan.moves { is_bound_for(site, plan.homes, from, to.folder) }
  require every from, to in plan.moves { to.name == from.name or not site.has_loose_name(to.name) }
  claim plan.spares_loose_paths(site)

  prove every from, _ in plan.moves { not site.has_loose_name(from.name) } by {
    if site.ids.get(from) is some(mover) {
      prove plan.homes.standings[mover] is :placed(_)
      prove plan.homes.holds[mover] is none
      prove not holds.is_named(site, mover, site.files.size)
    }
  }
}

// The place is that of a file whose home is another folder, which is `folder`.
spec fn is_bound_for(site: Site, found: Homes, place: Place, folder: [Text]) -> Bool {
  site.ids.get(place) is some(id)
    and found.folder_after(site, id) == folder
    and folder != place.folder
}

fn moves_home(site: Site, found: Homes, taken: Set<Place>) -> Moves {
  require found.standings.size == site.files.size
  claim every from, to in result { is_bound_for(site, found, from, to.folder) }
  claim every id, file in site.files {
    found.folder_after(site, id) == file.place.folder or result.has(file.place)
  }

  claim every _, to in result { not taken.has(to) }
  claim every from, to in result { to.name == from.name or not site.has_loose_name(to.name) }

  claim every from, to in result {
    every other, other_to in result { from == other or to != other_to }
  }

  var leaving = List<Place>(), wanted = List<Place>()
  for id, file in site.files {
    invariant leaving.size == wanted.size and every at, place in leaving {
      wanted[at].name == place.name and is_bound_for(site, found, place, wanted[at].folder)
    }

    invariant every done in 0..id {
      found.folder_after(site, done) == site.files[done].place.folder
        or leaving.has(site.files[done].place)
    }

    if found.standings[id] is :placed(home) and home.folder != file.place.folder {
      leaving.push(file.place)
      wanted.push(Place { folder: home.folder, name: file.place.name })
    }
  }

  arriving = names.free_places(wanted, taken, reserved_names(site, leaving))
  var moves = Map<Place, Place>()
  for at, place in arriving {
    invariant every from, to in moves {
      any earlier in 0..at { leaving[earlier] == from and arriving[earlier] == to }
    }

    invariant every earlier in 0..at { moves.has(leaving[earlier]) }

    moves[leaving[at]] = place
  }

  moves
}

pub fn place_after(moves: Moves, place: Place) -> Place { moves.get(place) else place }

// A file that's leaving still holds its name, so that no move has to wait for another. The target
// of a broken reference is taken too, or that reference would begin to reach the wrong file.
fn taken_places(site: Site) -> Set<Place> {
  claim every path in site.paths { result.has(Place.of_path(path)) }
  claim every file in site.files {
    result.has(file.place) and every reference in file.references { result.has(reference.target) }
  }

  var taken = Set.of(site.paths.map(path => Place.of_path(path)))
  for file in site.files {
    for reference in file.references {
      taken.add(reference.target)
      taken.extend(site.guesses(reference))
    }
  }

  taken
}

fn reserved_names(site: Site, leaving: [Place]) -> Set<Text> {
  claim every name: Text {
    if site.has_loose_name(name) { result.has(name) }
  }

  // A path that we don't follow might begin to reach a file of its name, in any folder.
  var reserved = site.loose_names()
  reserved.extend(holds.asked_with_numbers(site, leaving.map(place => copy place.name)))

  // A file with one of these names would be held by the next run, along with all that it names.
  reserved.extend(site.links_by_target.keys())

  // One of these could give a page a base, which the next run would read differently.
  if not site.bases.names.is_empty() {
    reserved.add_all(site.bases.names)
    reserved.add_all(site.pulled_names)
  }

  reserved.add_all(same_parts.names_to_reserve(site))
  reserved
}
