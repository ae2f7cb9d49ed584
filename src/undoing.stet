// Decides which files go back when a move is taken back, and what's in their way.
import ./groups { Groups }
import ./holds { Hold }
import ./places { Place }
import ./plans { Moves }
import ./record { Entry }
import ./sites { Site }

pub type Obstacle =
  | taken(path: Text)  // something is at the old path, or where one of its folders was
  | held(Hold?)        // this is none if only its group is held

// Each file that was moved is in one of these, under its new place. Each is sorted by path.
pub data Undo {
  moves: Moves = Map(),
  gone: List<Place> = [],
  blocked: Map<Place, Obstacle> = Map(),
}

pub fn Undo.of(site: Site, entry: Entry) -> Undo {
  found = holds_for(site, entry)
  is_held = Groups.of(site).with_any(found)
  var undo = Undo {}
  for move in entry.moves.sorted_by(move => move.to[..]) {
    (now, was) = (Place.of_path(move.to), Place.of_path(move.from))
    id = site.ids.get(now) else {
      undo.gone.push(now)
      continue
    }

    if site.path_in_way_of(was) is some(path) {
      undo.blocked[now] = :taken(path)
    } else if is_held[id] {
      undo.blocked[now] = :held(found[id])
    } else {
      undo.moves[now] = was
    }
  }

  undo
}

fn holds_for(site: Site, entry: Entry) -> List<Hold?> {
  returning = Map.of_pairs(entry.moves.filter_map(move => {
    (Place.of_path(move.from), try site.ids.get(Place.of_path(move.to)))
  }))

  var found = holds.holds_in(site)
  for (id, hold) in holds.holds_by_rivals(site, returning) {
    if found[id] is none { found[id] = hold }
  }

  found
}

// Returns what's left to report of an undo that was cut short. A file may have gone since.
pub fn Undo.resumed(site: Site, entry: Entry, take moves: Moves) -> Undo {
  moves.retain((from, to) => site.ids.has(from) or site.ids.has(to))
  places = entry.moves.map(move => copy move.to).sorted().map(path => Place.of_path(path))
  gone = places.filter(place => not moves.has(place))
  Undo { moves, gone }
}
