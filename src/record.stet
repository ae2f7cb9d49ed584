// What `undo` needs to know of each move, which is kept in the site until the move is taken back.
import codec
import json { Json }
import sha256
import system
import ./corrections { Spelling, Spellings }
import ./detours { Detours }
import ./jobs { Work }
import ./journal { Move }
import ./past { Past }
import ./permissions { Permissions }
import ./places { Place }
import ./plans { Moves }
import ./sites { File }
import ./stubs { Clue }
import ./survey
import ./undo_holds

pub const name = ".nearby-undo"

const first_version = 1
const current_version = 2

// One run of `move`. Its number is one more than that of the entry before it.
pub data Entry {
  number: Int,
  moves: List<Move> = [],
  corrections: Map<Text, Correction> = Map(),  // by each file's path after the move
  page_patterns: List<Text> = [],
  stubs: Map<Text, Map<Clue, Int>> = Map(),  // those that it made fit, by each file's old path
  folders: Map<Text, Permissions> = Map(),   // those that it removes, and any that are handed down
  version: Int = first_version,              // of the program that made the move
}

// The digest is that of the text as the move left it. `old_paths` are its spellings, written as
// names of files are, and `failed` has those of them that were include lines that didn't open.
pub data Correction { digest: Text, old_paths: Map<Int, Text>, failed: Set<Int> = Set() }

// The latest entry comes last.
pub data Record { entries: List<Entry> = [] }

Record is Json { is_saved = true }

pub data Damaged {}

pub Damaged is Shown {
  fn text(self) -> LogLine { "{name} is damaged, so remove it and run again" }
}

// The checksum comes first. There's no line ending, since git or FTP might change one.
pub fn encode(record: Record) -> Text {
  body = json.encode(record)
  "{digest(body)} {body}"
}

pub fn decode(saved: [u8]) -> Record {
  (checksum, some(body)) = saved.cut(' ') else fail Damaged {}
  if checksum != digest(body).bytes { fail Damaged {} }
  record = json.decode_saved<Record>(body) catch _ { fail Damaged {} }
  if not record.entries.all(entry => entry.is_sound()) { fail Damaged {} }
  record
}

pub fn digest(bytes: [u8]) -> Text { codec.hex(sha256.sha256(bytes)) }

// The record may have come with a clone, so it can't be trusted to say what `move` really did.
pub fn Entry.is_sound(self) -> Bool {
  @number < Int.max_value()
    and journal.are_sound(@moves)
    and @moves.all(move => may_be_helper(move.from) and may_be_helper(move.to))
}

fn may_be_helper(path: Str) -> Bool {
  place = Place.of_path(path)
  not sites.has_page_name(place)
    and place.name != name
    and path.cut('/').0 != journal.name
    and not place.folder.any(folder => survey.is_version_control(folder))
}

pub fn Record.next_entry(self, take page_patterns: List<Text> = []) -> Entry {
  number = (@entries.last()?.number else 0) + 1
  Entry { number, page_patterns, folders: Map(), version: current_version }
}

// Makes this the latest entry, unless all its moves were given up.
pub fn Record.add(edit self, take entry: Entry) {
  @drop_if_latest(entry)
  if entry.moves.is_empty() { @hand_down(entry.folders) } else { @entries.push(entry) }
}

// Drops the entry of a move that's been taken back. If the undo gave up on some of its files, it
// stays for those. `folders` are the site's folders after the undo.
pub fn Record.take_back(edit self, entry: Entry, given_up: Moves, folders: Set<Text>) {
  @drop_if_latest(entry)
  left = entry.moves.filter(move => given_up.has(Place.of_path(move.to)))
  if left.is_empty() {
    var missing = copy entry.folders
    missing.retain((path, _) => not folders.has(path))
    @hand_down(missing)
  } else {
    @entries.push(Entry { ..entry, moves: left })
  }
}

// A run that was cut short may have changed the record already, so the entry may be there or not.
fn Record.drop_if_latest(edit self, entry: Entry) {
  if @entries.last()?.number == entry.number { _ = @entries.pop() }
}

// Keeps the folders of an entry that goes, since an earlier move's files may have come from them
// too.
fn Record.hand_down(edit self, folders: Map<Text, Permissions>) {
  edit earlier = @entries.last() else return
  for path, permissions in folders { _ = earlier.folders.get_or_insert(path, permissions) }
}

// Notes what a move is about to do. After a run was cut short, the entry already has the
// corrections that are done.
pub fn Entry.note_move(edit self, work: Work) {
  site = work.site
  var texts = site.files.map(file => file.text[..])
  for job in work.jobs {
    @note_correction(job.file, work.moves, work.detours, job.final_text())
    id = site.ids.get(job.file.place) else panic("each job is for a file of the site")
    texts[id] = job.final_text()
  }

  @moves = journal.listed(work.moves)
  back = Map.of_pairs(work.moves.map((from, to) => (to, from)))
  stubs = undo_holds.stubs_made_to_fit(site, work.moves, texts)
  @stubs =
    Map.of_pairs(stubs.map((place, counts) => (plans.place_after(back, place).path(), counts)))
}

// Notes the text that the moves give a file.
fn Entry.note_correction(edit self, file: File, moves: Moves, detours: Detours, text: [u8]) {
  spellings = corrections.replaced_paths(file, moves, detours)
  if spellings.is_empty() { return }
  var correction = Correction { digest: digest(text), old_paths: Map() }
  for at, spelling in spellings {
    correction.old_paths[at] = system.decode_file_name(spelling.path)
    if spelling.had_failed { correction.failed.add(at) }
  }

  @corrections[plans.place_after(moves, file.place).path()] = correction
}

// Partway through an undo, a file may be at either of its places.
pub fn Entry.past(self) -> Past {
  var past = Past {
    scope: if @version == first_version { :not_after_code_or_srcset } else { :full },
  }

  for path, counts in @stubs { past.stubs[Place.of_path(path)] = counts }
  for move in @moves {
    (from, to) = (Place.of_path(move.from), Place.of_path(move.to))
    past.moved.add(to)
    if to.name != from.name { past.numbered_names.add(to.name) }
    if @stubs.get(move.from) is some(counts) { past.stubs[to] = counts }
  }

  past
}

// A file has none unless it's as the move left it.
pub fn Entry.spellings_for(self, file: File) -> Spellings {
  correction = @corrections.get(file.place.path()) else return Map()
  if correction.digest != digest(file.text) { return Map() }
  Map.of_pairs(correction.old_paths.map((at, path) => {
    (at, Spelling { path: system.raw_name_bytes(path), had_failed: correction.failed.has(at) })
  }))
}
