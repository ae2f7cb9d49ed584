// Carries out the moves, in an order that leaves the pages working at every moment:
//
// 1. Each new file and each corrected file is written as a hidden draft.
// 2. The moved files appear at their new places, and keep their old ones too.
// 3. The files that stay are pointed at the new places.
// 4. The old places are removed.
import file_details
import io
import ./corrections
import ./places { Place }
import ./plans { Moves }
import ./sites { File, Site }
import ./survey

// The work on one file. It stays if `from` is `to`, and keeps its contents if `text` is none.
type Job { file: read File, from: Text, to: Text, draft: Text, text: List<u8>? }

fn Job.is_move(self) -> Bool { @from != @to }

// Returns how many files had their references corrected.
pub fn carry_out(top: io.Folder, site: Site, moves: Moves) -> Int {
  jobs = jobs_for(site, moves)
  if jobs.is_empty() { return 0 }

  write_drafts(top, jobs) catch e {
    for job in jobs { top.remove(job.draft, durable: false) }
    fail e
  }

  for job in jobs {
    if job.is_move() { top.rename_new(job.draft, job.to, durable: false) }
  }

  sync_folders(top, site)
  for job in jobs {
    if not job.is_move() { replace_with_draft(top, job) }
  }

  sync_folders(top, site)
  for job in jobs {
    if job.is_move() { remove_old(top, job) }
  }

  sync_folders(top, site)
  jobs.count(job => job.text is not none)
}

fn jobs_for(site: Site, moves: Moves) -> List<Job> {
  var jobs = List<Job>()
  for id, file in site.files {
    to = plans.place_after(moves, file.place)
    text = corrections.corrected(file, moves)
    if to == file.place and text is none { continue }

    // A draft is beside its place, which may be on another disk than the top of the site.
    draft = Place { folder: to.folder, name: "{survey.draft_prefix}{id}" }
    jobs.push(Job { file, from: file.place.path(), to: to.path(), draft: draft.path(), text })
  }

  jobs
}

fn write_drafts(top: io.Folder, jobs: [Job]) {
  for job in jobs {
    if job.text is some(text) {
      top.stage(job.from, text, at: job.draft, durable: false)
    } else {
      link_or_copy(top, job.from, job.draft)
    }
  }

  top.sync_all(jobs.map(job => job.draft))
}

// A hard link keeps everything about the file, and takes no room. FAT has none, none can reach
// another disk, and Linux may deny one to another user's file.
fn link_or_copy(top: io.Folder, from: Str, to: Str) {
  file_details.make_hard_link_in(top, from, to) catch io.Error {
    reason: :unsupported | :cross_device | :denied,
    ..,
  } {
    source = top.open(from)
    top.stage_with(from, at: to, durable: false, add => source.read_with(piece => add(piece)))
    file_details.set_metadata(top, to, modified: source.stat().modified)
  }
}

// Each step has to be on the disk before the next begins, in case the power fails.
fn sync_folders(top: io.Folder, site: Site) { top.sync_all(site.folders.keys()) }

fn replace_with_draft(top: io.Folder, job: Job) {
  refuse_if_edited(top, job)
  top.rename(job.draft, job.to, durable: false)
}

fn remove_old(top: io.Folder, job: Job) {
  if job.text is not none {
    refuse_if_edited(top, job)
  } else if not has_same_contents(top, job.from, job.to) {
    fail top.error(job.from, :changed)
  }

  top.remove(job.from, durable: false)
}

// An editor doesn't take our lock, so look again just before the old text is lost.
fn refuse_if_edited(top: io.Folder, job: Job) {
  if top.is_open_for_writing(job.from) == true { fail top.error(job.from, :busy) }
  if top.read(job.from) != job.file.text { fail top.error(job.from, :changed) }
}

fn has_same_contents(top: io.Folder, path: Str, other_path: Str) -> Bool {
  (file, other) = (top.open(path), top.open(other_path))
  if file.stat().is_same_file(other.stat()) { return true }

  var at = 0, is_same = file.size() == other.size()
  file.read_with(piece => {
    is_same = is_same and other.read_exact(at, piece.size) == piece
    at += piece.size
  })

  is_same
}
