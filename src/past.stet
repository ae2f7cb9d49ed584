// What an undo has to know of its move, so that no hold that the move brought about counts.
import ./mentions { Scope }
import ./places { Place }
import ./stubs { Clue }

pub data Past {
  moved: Set<Place> = Set(),  // these are helpers, even if they've come to match a --page
  numbered_names: Set<Text> = Set(),
  stubs: Map<Place, Map<Clue, Int>> = Map(),  // how many of a file's stubs the move made fit
  old_names: OldNames = OldNames {},
  scope: Scope = :full,  // where the move looked for mentions
}

// Of the names that an undo gives back to numbered files, those that nothing pulled in when it
// began, and those that brought no base. The run that finishes it reads them the same way.
pub data OldNames { unpulled: Set<Text> = Set(), baseless: Set<Text> = Set() }
