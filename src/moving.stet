// Carries out a move or an undo, in an order that leaves the pages working at every moment:
//
// 1. Each new file and each corrected file is written as a hidden draft, and the journal is saved.
//    An undo first makes the folders that are missing.
// 2. The moved files appear at their new places, and keep their old ones too.
// 3. The files that stay are pointed at the new places.
// 4. The old places are removed.
// 5. The folders that this has emptied are removed, unless the run is an undo.
// 6. The record for `undo` is brought up to date, and then the journal is removed.
//
// No old place is also a new one, so correcting a file twice does no harm. That lets a later run
// finish the journal's moves from whatever it finds, even if files were edited in between.
import io
import ./drafts { arrive, remove_old, replace_with_draft, save_own }
import ./folders { to_remove }
import ./jobs { Job, Work }
import ./journal { Task }
import ./permissions { Permissions }
import ./places { Place }
import ./plans { Moves }
import ./record { Record }
import ./sites { Site }
import ./survey

pub data Unfinished { cause: io.Error, is_undo: Bool }

pub Unfinished is Shown {
  fn text(self) -> LogLine {
    command: Literal = if @is_undo { "undo" } else { "move" }
    "{@cause}. The pages still work, and the next {command} will carry on"
  }
}

// The journal is gone, so this can't be an invitation to try again.
pub data UndoNotSynced { cause: io.Error }

pub UndoNotSynced is Shown {
  fn text(self) -> LogLine {
    "{@cause}. The undo is done, and another would go one move further"
  }
}

// Returns how many files had their references corrected, and the folders that it removed.
pub fn move(
  top: io.Folder,
  site: Site,
  moves: Moves,
  take task: Task,
  given_up: Moves = Map(),
) -> (Int, List<Text>) {
  claim never uses files except [files.read, io.Folder.sync, io.Folder.remove, carry_out]

  // It removes just from the folders that a plan lists.
  claim before carry_out(work: done, emptied: listed) {
    identical(done.site, site) and identical(done.moves, moves) and listed == to_remove(site, moves)
  }

  work = Work.of(site, moves, task)
  if work.jobs.is_empty() and not site.paths.has(journal.name) {
    drafts.remove_leftovers(top, site)
    top.sync()  // An earlier run may have stopped just after it removed the journal.
    return (0, [])
  }

  emptied = to_remove(site, moves)
  task.note_corrected(work)
  task.entry.note_move(work)
  for path in emptied {
    task.entry.folders[path] = Permissions.of(top.subfolder(path))
  }

  removed = carry_out(top, work, task, given_up, emptied, (edit kept) => kept.add(task.entry))
  top.sync()
  (task.corrected.size, removed)
}

// Takes the moves that put the files back. Returns how many files had their references corrected.
pub fn undo(
  top: io.Folder,
  site: Site,
  moves: Moves,
  take task: Task,
  given_up: Moves = Map(),
) -> Int {
  claim never uses files except [io.Folder.sync, carry_out]

  // It removes no folder.
  claim before carry_out(work: done, emptied: listed) {
    identical(done.site, site) and identical(done.moves, moves) and listed.is_empty()
  }

  work = Work.of(site, moves, task)
  task.note_corrected(work)
  task.note_digests(work)
  _ = carry_out(top, work, task, given_up, [], (edit kept) => {
    kept.take_back(task.entry, given_up, work.detours.folders_after)
  })

  top.sync() catch cause { fail UndoNotSynced { cause } }
  task.corrected.size
}

spec fn stays(site: Site, moves: Moves, path: Str) -> Bool {
  any file in site.files {
    file.place.path() == path and plans.place_after(moves, file.place) == file.place
  }
}

spec fn leaves(site: Site, moves: Moves, path: Str) -> Bool {
  any file in site.files { file.place.path() == path and moves.has(file.place) }
}

// Takes the six steps, and returns the folders that it removed. Moves that were given up stay in
// the journal, so that they're still reported if this run is cut short too.
fn carry_out(
  top: io.Folder,
  work: Work,
  task: Task,
  given_up: Moves,
  emptied: [Text],
  change_record: pure fn(edit Record) uses nothing,
) -> List<Text> {
  // Of the site's files, only one that stays is ever replaced, and only one that moves loses its
  // old name.
  claim before io.Folder.rename(to: path) {
    stays(work.site, work.moves, path) or path == journal.name or path == record.name
  }

  claim before io.Folder.swap(to: path) { stays(work.site, work.moves, path) }
  claim before remove_old(_, job) { leaves(work.site, work.moves, job.from) }

  // Nothing moves until the journal is saved, and the record only changes once everything has.
  claim before put_in_place(_, _, _) { save_own(name: journal.name) returned _ }
  claim before update_record(_, _) { put_in_place returned _ }

  // Folders only go once the files have left, and just from those that it's given.
  claim before remove_folders(_, listed) { put_in_place returned _ and listed == emptied }

  // None of the other ways to write replaces what's there.
  claim never uses files except [
    files.read,
    io.Folder.is_open_for_writing,
    io.Folder.sync,
    io.Folder.sync_all,
    io.Folder.make_folders,
    Permissions.give_to,
    io.Folder.stage,
    drafts.keep_special_bits,
    drafts.link_or_copy,
    io.Folder.rename_new,
    io.Folder.rename,
    io.Folder.swap,
    io.Folder.remove,
    remove_folders,
  ]

  // Step 1.
  folders = work.detours.folders_after
  drafts.remove_leftovers(top, work.site)
  drafts.make_folders(top, folders.difference(work.site.folders).keys(), task.entry.folders)
  drafts.write_all(top, work.jobs)
  var listed = copy work.moves
  for from, to in given_up { listed[from] = to }
  save_own(top, journal.name, journal.encode(listed, task))

  {
    // Steps 2 to 4.
    put_in_place(top, folders.keys(), work.jobs)

    // Step 5.
    removed = remove_folders(top, emptied)

    // Step 6.
    update_record(top, change_record)
    top.remove(journal.name, durable: false)
    removed
  } catch io.Error(cause) {
    fail Unfinished { cause, is_undo: task.is_undo }
  }
}

// Each step has to be on the disk before the next begins, in case the power fails.
fn put_in_place(top: io.Folder, folders: [Text], jobs: [Job]) {
  // No file is pointed at a new place until all the moved files are there.
  claim before replace_with_draft(_, _) {
    arrive.calls.size == jobs.count(job => job.action is :move) and arrive never failed
  }

  // No old place is removed until all the corrections are in place.
  claim before remove_old(_, _) {
    replace_with_draft.calls.size == jobs.count(job => job.action is :correct)
      and replace_with_draft never failed
      and arrive.calls.size == jobs.count(job => job.action is :move)
      and arrive never failed
  }

  top.sync_all(folders)
  for at, job in jobs {
    invariant arrive.calls.size == jobs[..at].count(done => done.action is :move)

    if job.action is :move { arrive(top, job) }
  }

  top.sync_all(folders)
  for at, job in jobs {
    invariant replace_with_draft.calls.size == jobs[..at].count(done => done.action is :correct)

    if job.action is :correct { replace_with_draft(top, job) }
  }

  top.sync_all(folders)
  for job in jobs {
    if job.action is not :correct { remove_old(top, job) }
  }

  top.sync_all(folders)
}

// Returns those that it removed. One that has gained a file stays, and so does one that the system
// won't let go of, such as a mount point.
fn remove_folders(top: io.Folder, emptied: [Text]) -> List<Text> {
  // Nothing that's in a folder is removed with it.
  claim never uses files except [io.Folder.remove_folder_if_empty, io.Folder.sync_all]
  claim before io.Folder.remove_folder_if_empty(path: path) { emptied.has(path) }

  // It tries them all, and lists just those that went.
  claim every folder in emptied { io.Folder.remove_folder_if_empty(path: folder) called }
  claim if succeeds {
    every folder in result { io.Folder.remove_folder_if_empty(path: folder) returned true }
  }

  claim if succeeds {
    every io.Folder.remove_folder_if_empty(path: folder) returned went {
      not went or result.has(folder)
    }
  }

  var removed = List<Text>(), parents = Set<Text>()
  for folder in reverse emptied {
    is_removed = top.remove_folder_if_empty(folder, durable: false) catch _ { false }
    if not is_removed { continue }
    removed.push(folder)
    _ = parents.swap_remove(folder)
    parents.add(Place.of_path(folder).folder.join("/"))
  }

  top.sync_all(parents.keys())
  removed.reversed()
}

fn update_record(top: io.Folder, change: fn(edit Record)) {
  var kept = survey.record_in(top)
  change(edit kept)
  if kept.entries.is_empty() {
    top.remove(record.name)
  } else {
    save_own(top, record.name, record.encode(kept))
  }
}
