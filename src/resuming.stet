// Decides which moves of a run that was cut short can still be finished.
import io
import ./corrections
import ./detours { Detours }
import ./groups { Groups }
import ./holds
import ./journal { Task }
import ./places { Place }
import ./plans { Moves }
import ./record
import ./sites { Site }
import ./survey

// Takes the journal's moves. Returns those to finish, and those to give up because their files have
// changed since. Whatever is at either end of a move that's given up is kept.
pub fn sort_out(top: io.Folder, site: Site, take listed: Moves, task: Task) -> (Moves, Moves) {
  var moves = listed, given_up = Map<Place, Place>()

  // Giving one up changes what the files that refer to it should hold, so look again.
  loop {
    detours = Detours.of(site, moves)
    var stopped = copy moves
    stopped.retain((from, to) => not can_finish(top, site, moves, detours, task, from, to))
    if stopped.is_empty() { stopped = held_moves(site, moves, task) }
    if stopped.is_empty() { break }

    for from, to in stopped { given_up[from] = to }
    moves.retain((from, _) => not stopped.has(from))
  }

  (moves, given_up)
}

// Whatever would hold a file in a new plan stops its move too, even if it's newer than the journal.
fn held_moves(found: Site, moves: Moves, task: Task) -> Moves {
  // A file that an undo has put back held nothing when that began, so it only counts if it's
  // edited.
  done = moves.filter_map((from, to) => {
    digest = try task.digests.get(to.path())
    text = found.files[try found.ids.get(to)].text
    if not found.ids.has(from) and digest == record.digest(text) { copy to } else { none }
  })

  site = found.without_twins(moves, done)
  own_holds = if task.is_undo { holds.holds_in(site) } else { holds.holds_against_move(site) }
  is_held = Groups.of(site).with_any(own_holds)

  var held = copy moves
  held.retain((from, _) => site.ids.get(from) is some(id) and is_held[id])
  held
}

fn can_finish(
  top: io.Folder,
  site: Site,
  moves: Moves,
  detours: Detours,
  task: Task,
  from: Place,
  to: Place,
) -> Bool {
  id = site.ids.get(from) else return not site.paths.has(from.path()) and site.ids.has(to)
  file = site.files[id]
  if file.is_page or not (task.is_undo or site.folders.has(to.folder.join("/"))) { return false }

  arrived = site.ids.get(to) else return site.path_in_way_of(to) is none
  text = corrections.corrected(file, moves, detours, task.spellings_for(file))
    else return survey.has_same_contents(top, from.path(), to.path())
  text == site.files[arrived].text
}
