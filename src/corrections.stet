// Rewrites a file's references to suit the moves.
import ./addresses
import ./detours { Detours }
import ./places { Place }
import ./plans { Moves }
import ./scanner
import ./references { Reference }
import ./sites { File }

// How some of a file's paths were spelled before a move, by where each begins in its text now.
pub type Spellings = Map<Int, Spelling>

// `had_failed` is true for an include line that didn't open even then.
pub data Spelling { path: List<u8>, had_failed: Bool }

pub data Unspellable { path: Text }

pub Unspellable is Shown {
  fn text(self) -> LogLine { "{@path} would need a path that can't be written in it" }
}

// The file's text as far as the end of its first few references, with `paths` in their places.
pub spec fn with_first_paths(file: File, paths: [List<u8>]) -> [u8] {
  if paths.size == 0 or paths.size > file.references.size { return [] }
  at = paths.size - 1
  with_first_paths(file, paths[..at])
    + file.text[references.end_of_first(file.references, at)..file.references[at].span.start]
    + paths[at]
}

// The file's text with `paths` in place of its references' paths, and every other byte as it was.
pub spec fn with_paths(file: File, paths: [List<u8>]) -> [u8] {
  with_first_paths(file, paths)
    + file.text[references.end_of_first(file.references, file.references.size)..]
}

// From the file's new folder, each path leads to where its reference's target has gone.
pub spec fn follow_targets(file: File, paths: [List<u8>], moves: Moves) -> Bool {
  paths.size == file.references.size and every at, reference in file.references {
    leads_to_target(file, reference, paths[at], moves)
  }
}

// Each path has its old spelling, if that still works.
spec fn are_spelled_as_before(
  file: File,
  paths: [List<u8>],
  moves: Moves,
  detours: Detours,
  spellings: Spellings,
) -> Bool {
  paths.size == file.references.size and every at, reference in file.references {
    if spellings.get(reference.span.start) is some(spelling)
        and spelling.works(file, reference, moves, detours) {
      paths[at] == spelling.path
    }
  }
}

// An include line that opens now can be followed afterwards, unless it gets back a spelling that
// never could be.
spec fn still_opens(
  file: File,
  reference: Reference,
  path: [u8],
  moves: Moves,
  detours: Detours,
  spellings: Spellings,
) -> Bool {
  not detours.would_fail(file, reference, path, moves)
    or detours.fails_now(file, reference, moves)
    or (spellings.get(reference.span.start) is some(spelling) and spelling.had_failed)
}

// Returns the text that the file should have after the moves, or none if it needs no change.
pub fn corrected(
  file: File,
  moves: Moves,
  detours: Detours,
  spellings: Spellings = Map(),
) -> List<u8>? {
  // Whether or not the text changes, it's the old one but for the paths, and those are all right.
  claim if succeeds {
    any paths: List<List<u8>> {
      follow_targets(file, paths, moves)
        and are_spelled_as_before(file, paths, moves, detours, spellings)
        and (every at, reference in file.references {
          still_opens(file, reference, paths[at], moves, detours, spellings)
        })
        and (result else file.text) == with_paths(file, paths)
    }
  }

  // A file whose paths are all still right is left alone, unless it has spellings to get back.
  claim if spellings.is_empty()
      and every reference in file.references { is_still_right(file, reference, moves, detours) } {
    succeeds and result is none
  }

  // The next run will find the same references in it.
  claim if succeeds and result is some(text) { reaches_same_files(file, text, moves) }

  is_utf8 = is_surely_utf8(file)
  paths = file.references.map(reference => {
    new_path(file, reference, moves, detours, spellings, is_utf8)
  })

  text = spliced(file, paths)
  proof old_paths_give_old_text(file, paths)
  if text == file.text { return none }
  if not reaches_same_files(file, text, moves) { fail Unspellable { path: file.place.path() } }
  text
}

// Returns the spellings that would turn the file's corrected text back into this one. A line that
// fails has one even if it isn't changed, since it may come to open in its new folder.
pub fn replaced_paths(file: File, moves: Moves, detours: Detours) -> Spellings {
  is_utf8 = is_surely_utf8(file)
  var spellings = Map<Int, Spelling>(), growth = 0
  for reference in file.references {
    (written, had_failed) = (file.path_of(reference), detours.fails_now(file, reference, moves))
    path = new_path(file, reference, moves, detours, Map(), is_utf8)
    if path != written or had_failed {
      spellings[reference.span.start + growth] = Spelling { path: written, had_failed }
    }

    growth += path.size - written.size
  }

  spellings
}

fn Spelling.works(self, file: File, reference: Reference, moves: Moves, detours: Detours) -> Bool {
  leads_to_target(file, reference, @path, moves)
    and (@had_failed or not detours.would_fail(file, reference, @path, moves))
}

// Whether the path can stay as it's written.
pub fn is_still_right(file: File, reference: Reference, moves: Moves, detours: Detours) -> Bool {
  path = file.path_of(reference)
  leads_to_target(file, reference, path, moves)
    and (not detours.would_fail(file, reference, path, moves)
      or detours.fails_now(file, reference, moves))
}

// A module is always UTF-8, but a page that's all ASCII may declare any encoding.
fn is_surely_utf8(file: File) -> Bool {
  file.text.utf8() is not none
    and (scanner.language_of(file.place) is :javascript or not file.text.is_ascii())
}

fn new_path(
  file: File,
  reference: Reference,
  moves: Moves,
  detours: Detours,
  spellings: Spellings,
  is_utf8: Bool,
) -> List<u8> {
  require reference.span.start <= reference.span.end <= file.text.size
  claim if succeeds { leads_to_target(file, reference, result, moves) }
  claim if succeeds {
    still_opens(file, reference, result, moves, detours, spellings)
  }

  claim if spellings.is_empty() and is_still_right(file, reference, moves, detours) {
    succeeds and result == file.path_of(reference)
  }

  claim if spellings.get(reference.span.start) is some(spelling)
      and spelling.works(file, reference, moves, detours) {
    succeeds and result == spelling.path
  }

  if spellings.get(reference.span.start) is some(spelling)
      and spelling.works(file, reference, moves, detours) {
    return spelling.path
  }

  written = file.path_of(reference)
  if is_still_right(file, reference, moves, detours) { return written }

  folder = plans.place_after(moves, file.place).folder
  path = addresses.respelled(
    written,
    reference.span.style,
    folder,
    plans.place_after(moves, reference.target),
    is_utf8,
  )
  if not leads_to_target(file, reference, path, moves)
      or detours.would_fail(file, reference, path, moves) {
    fail Unspellable { path: file.place.path() }
  }

  path
}

fn leads_to_target(file: File, reference: Reference, path: [u8], moves: Moves) -> Bool {
  folder = plans.place_after(moves, file.place).folder
  addresses.meaning(path, reference.span.style, folder)
    == :local(plans.place_after(moves, reference.target))
}

fn spliced(file: File, paths: [List<u8>]) -> List<u8> {
  require paths.size == file.references.size
  claim result == with_paths(file, paths)

  var text = List<u8>(), done = 0
  for at, reference in file.references {
    invariant text == with_first_paths(file, paths[..at])
      and done == references.end_of_first(file.references, at)

    text.extend(file.text[done..reference.span.start])
    text.extend(paths[at])
    done = reference.span.end
  }

  text.extend(file.text[done..])
  text
}

proof fn old_paths_give_old_text(file: File, paths: [List<u8>]) {
  require paths.size <= file.references.size
  claim if every at, path in paths { path == file.path_of(file.references[at]) } {
    with_first_paths(file, paths)
      == file.text[..references.end_of_first(file.references, paths.size)]
  }

  if paths.size > 0 { old_paths_give_old_text(file, paths[..paths.size - 1]) }
}

// Reads the new text afresh, as the next run would.
fn reaches_same_files(file: File, text: [u8], moves: Moves) -> Bool {
  place = plans.place_after(moves, file.place)
  found = references.paths_in(text, place, is_rebased: file.is_rebased).references
  expected: List<Place> =
    file.references.map(reference => plans.place_after(moves, reference.target))
  found.map(reference => reference.target) == expected
}
