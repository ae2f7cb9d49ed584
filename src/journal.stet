// The list of moves, which is kept in the site while they're under way.
import json { Json }
import ./places { Place }
import ./plans { Moves }
import ./survey

pub const name = ".nearby-moves"

data Move { from: Text, to: Text }
data Journal { moves: List<Move> }

Journal is Json { is_saved = true }

pub data Damaged {}

pub Damaged is Shown {
  fn text(self) -> LogLine { "{name} is damaged, so remove it and run again" }
}

pub fn encode(moves: Moves) -> Text {
  json.encode(Journal { moves: moves.map((from, to) => Move { from: from.path(), to: to.path() }) })
}

// The file may have come with a clone, and a move onto itself, onto another or to a draft's name
// would lose a file.
pub fn decode(saved: [u8]) -> Moves {
  journal = json.decode_saved<Journal>(saved) catch _ { fail Damaged {} }
  var moves = Map<Place, Place>(), seen = Set<Text>()
  for step in journal.moves {
    for path in [step.from, step.to] {
      is_plain = path.split('/').all(part => part is not "" | "." | "..")
      if seen.has(path) or not is_plain or survey.is_draft(path) { fail Damaged {} }
      seen.add(path)
    }

    moves[Place.of_path(step.from)] = Place.of_path(step.to)
  }

  moves
}

test "moves read back, unless they overlap or leave the site" {
  moves = Map.of_pairs([(Place.of_path("c/x"), Place.of_path("x"))])
  expect decode(encode(moves)) == moves
  expect decode(encode(Map.of_pairs([
    (Place.of_path("x"), Place.of_path(each("x", "../x"))),
  ]))) fails Damaged {}
  expect decode("[") fails Damaged {}
}
