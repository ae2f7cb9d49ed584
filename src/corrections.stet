// Rewrites a file's references to suit the moves.
import ./addresses
import ./places { Place }
import ./plans { Moves }
import ./sites { File }

pub data Unspellable { path: Text }

pub Unspellable is Shown {
  fn text(self) -> LogLine { "{@path} would need a path that can't be written in it" }
}

// Returns the text that the file should have after the moves, or none if it needs no change.
pub fn corrected(file: File, moves: Moves) -> List<u8>? {
  claim if succeeds and result is some(text) { reaches_same_files(file, text, moves) }

  text = try respelled(file, moves)
  if not reaches_same_files(file, text, moves) { fail Unspellable { path: file.place.path() } }
  text
}

fn respelled(file: File, moves: Moves) -> List<u8>? {
  folder = plans.place_after(moves, file.place).folder
  var text = List<u8>(), done = 0
  for reference in file.references {
    span = reference.span
    written = file.text[span.start..span.end]
    target = plans.place_after(moves, reference.target)
    if addresses.meaning(written, span.style, folder) == :local(target) { continue }
    text.extend(file.text[done..span.start])
    text.extend(addresses.respelled(written, span.style, folder, target))
    done = span.end
  }

  if done == 0 { return none }
  text.extend(file.text[done..])
  text
}

// Reads the new text afresh, as the next run would.
fn reaches_same_files(file: File, text: [u8], moves: Moves) -> Bool {
  place = plans.place_after(moves, file.place)
  found = sites.paths_in(text, place, is_part: file.is_part).references
  expected: List<Place> =
    file.references.map(reference => plans.place_after(moves, reference.target))
  found.map(reference => reference.target) == expected
}
