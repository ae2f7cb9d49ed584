// The list of moves, which is kept in the site while they're under way.
import json { Json }
import ./corrections { Spellings }
import ./jobs { Work }
import ./past { OldNames }
import ./places { Place }
import ./plans { Moves }
import ./record { Entry }
import ./sites { File }
import ./survey

pub const name = ".nearby-moves"

pub data Move { from: Text, to: Text }

// What a run has to do besides its moves. Once those are done, the entry goes in the record, or
// comes out of it if the run is an undo.
pub data Task {
  entry: Entry,
  is_undo: Bool = false,
  corrected: Set<Text> = Set(),  // the files that need correcting, even if an earlier run did it

  // An undo checks for holds before it begins. These keep its own work from looking like new ones.
  old_names: OldNames = OldNames {},
  digests: Map<Text, Text> = Map(),  // of the text that it puts at each old path
}

pub fn Task.spellings_for(self, file: File) -> Spellings {
  if @is_undo { @entry.spellings_for(file) } else { Map() }
}

pub fn Task.note_corrected(edit self, work: Work) {
  for job in work.jobs {
    if job.text is not none { @corrected.add(job.from) }
  }
}

pub fn Task.note_digests(edit self, work: Work) {
  for job in work.jobs {
    if job.action is :move { @digests[job.to] = record.digest(job.final_text()) }
  }
}

// A journal from before there was a record has no task.
data Journal { moves: List<Move>, task: Task? = none }

Journal is Json { is_saved = true }

pub data Damaged {}

pub Damaged is Shown {
  fn text(self) -> LogLine { "{name} is damaged, so remove it and run again" }
}

pub fn encode(moves: Moves, take task: Task? = none) -> Text {
  json.encode(Journal { moves: listed(moves), task })
}

pub fn decode(saved: [u8]) -> (Moves, Task?) {
  journal = json.decode_saved<Journal>(saved) catch _ { fail Damaged {} }
  if not are_sound(journal.moves) or journal.task?.entry.is_sound() == false { fail Damaged {} }
  moves = Map.of(journal.moves, move => (Place.of_path(move.from), Place.of_path(move.to)))
  (moves, journal.task)
}

pub fn listed(moves: Moves) -> List<Move> {
  moves.map((from, to) => Move { from: from.path(), to: to.path() })
}

// The file may have come with a clone, and a move onto itself, onto another or to a draft's name
// would lose a file.
pub fn are_sound(moves: [Move]) -> Bool {
  var seen = Set<Text>()
  for move in moves {
    for path in [move.from, move.to] {
      is_plain = path.split('/').all(part => part is not "" | "." | "..")
      if seen.has(path) or not is_plain or survey.is_draft(path) { return false }
      seen.add(path)
    }
  }

  true
}

test "moves read back, unless they overlap or leave the site" {
  moves = Map.of_pairs([(Place.of_path("c/x"), Place.of_path("x"))])
  expect decode(encode(moves)) == (moves, none)
  expect decode(encode(Map.of_pairs([
    (Place.of_path("x"), Place.of_path(each("x", "../x"))),
  ]))) fails Damaged {}
  expect decode("[") fails Damaged {}
}
