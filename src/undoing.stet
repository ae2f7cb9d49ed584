// Decides which files go back when a move is taken back, and what's in their way.
import ./groups { Groups }
import ./holds { Hold }
import ./past { OldNames }
import ./places { Place }
import ./plans { Moves }
import ./record { Entry }
import ./sites { Site }
import ./undo_holds

pub type Obstacle =
  | taken(path: Text)  // something is at the old path, or where one of its folders was
  | held(Hold?)        // this is none if only its group is held

// Each file that was moved is in one of these, under its new place. Each is sorted by path.
pub data Undo {
  moves: Moves = Map(),
  gone: List<Place> = [],
  blocked: Map<Place, Obstacle> = Map(),
}

// A file goes back to where the entry says that it was, and no file has that place.
spec fn is_way_back(site: Site, entry: Entry, now: Place, was: Place) -> Bool {
  site.ids.has(now)
    and not site.ids.has(was)
    and not site.paths.has(was.path())
    and any move in entry.moves {
      Place.of_path(move.to) == now and Place.of_path(move.from) == was
    }
}

// It has no path that we can't correct, and no other file's such path has its name.
spec fn is_free_of_loose_paths(site: Site, place: Place) -> Bool {
  site.ids.get(place) is some(id)
    and (site.files[id].is_page or site.files[id].loose.is_empty())
    and not holds.is_named(site, id, site.files.size)
}

spec fn Undo.deals_with(self, site: Site, place: Place) -> Bool {
  if site.ids.has(place) { @moves.has(place) or @blocked.has(place) } else { @gone.has(place) }
}

pub fn Undo.of(site: Site, entry: Entry) -> Undo {
  claim every now, was in result.moves { is_way_back(site, entry, now, was) }
  claim every now, _ in result.moves { is_free_of_loose_paths(site, now) }

  // No file is passed over in silence.
  claim every move in entry.moves { result.deals_with(site, Place.of_path(move.to)) }

  // No two files end up in one place, so a reference that follows its file reaches no other.
  claim every id, file in site.files {
    every other_id, other in site.files {
      id == other_id
        or plans.place_after(result.moves, file.place)
          != plans.place_after(result.moves, other.place)
    }
  }

  found = holds_for(site, entry)
  is_held = Groups.of(site).with_any(found)
  sorted = entry.moves.sorted_by(move => move.to[..])
  var undo = Undo {}, filled = Set.of(site.ids.keys())
  for at, move in sorted {
    invariant every place, _ in site.ids { filled.has(place) }
    invariant every now, was in undo.moves {
      filled.has(was) and is_way_back(site, entry, now, was) and is_free_of_loose_paths(site, now)
    }

    invariant every now, was in undo.moves {
      every other, other_was in undo.moves { now == other or was != other_was }
    }

    invariant every done in sorted[..at] { undo.deals_with(site, Place.of_path(done.to)) }

    (now, was) = (Place.of_path(move.to), Place.of_path(move.from))
    id = site.ids.get(now) else {
      undo.gone.push(now)
      continue
    }

    if filled.has(was) {
      undo.blocked[now] = :taken(move.from)
    } else if site.path_in_way_of(was) is some(path) {
      undo.blocked[now] = :taken(path)
    } else if is_held[id] {
      undo.blocked[now] = :held(found[id])
    } else {
      undo.moves[now] = was
      filled.add(was)
    }
  }

  undo
}

// A rival is only given as the reason if there's no other.
fn holds_for(site: Site, entry: Entry) -> List<Hold?> {
  claim holds.are_namers_held(result, site) and holds.are_named_files_held(result, site)

  returning = Map.of_pairs(entry.moves.filter_map(move => {
    (Place.of_path(move.from), try site.ids.get(Place.of_path(move.to)))
  }))

  var found = holds.holds_in(site)
  for (id, hold) in undo_holds.holds_by_rivals(site, returning) {
    if found[id] is none { found[id] = hold }
  }

  found
}

// Returns what's left to report of an undo that was cut short. A file may have gone since.
pub fn Undo.resumed(site: Site, entry: Entry, take moves: Moves) -> Undo {
  moves.retain((from, to) => site.ids.has(from) or site.ids.has(to))
  places = entry.moves.map(move => copy move.to).sorted().map(path => Place.of_path(path))
  gone = places.filter(place => not moves.has(place))
  Undo { moves, gone }
}

pub fn Undo.old_names(self, site: Site) -> OldNames {
  names = Set.of(@moves.filter_map((now, was) => {
    if was.name == now.name { none } else { copy was.name }
  }))

  OldNames {
    unpulled: names.difference(site.pulled_names),
    baseless: names.difference(site.bases.names),
  }
}
