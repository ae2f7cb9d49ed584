// Changes the site's files safely. Each new thing is made under a hidden name, as a draft, and then
// takes its real name in one step. moving.stet says in which order.
import file_details
import io
import ./jobs { Job }
import ./permissions { Permissions }
import ./places { Place }
import ./sites { Site }
import ./survey { has_same_contents }

// Removes the drafts of a run that was cut short.
pub fn remove_leftovers(top: io.Folder, site: Site) {
  for path in site.paths {
    if survey.is_draft(path) and not site.folders.has(path) { top.remove(path) }
  }
}

// A folder that's there is left alone, even by the run that finishes this one. So one that a move
// removed is made as a draft, and only takes its name once it has its permissions. Each level
// is on the disk before the next, so that a leftover draft is always empty.
pub fn make_folders(top: io.Folder, missing: [Text], noted: Map<Text, Permissions>) {
  for level in missing.sorted_by(path => path.count("/")).chunks_by(path => path.count("/")) {
    var drafts = Map<Text, Text>()
    for at, path in level {
      permissions = noted.get(path) else {
        top.make_folders(path, durable: false)
        continue
      }

      draft = Place { ..Place.of_path(path), name: "{survey.draft_prefix}folder-{at}" }.path()
      top.make_folders(draft, mode: 0o700, durable: false)
      permissions.give_to(top.subfolder(draft))
      drafts[draft] = path
    }

    top.sync_all(drafts.keys())
    for draft, path in drafts { top.rename_new(draft, path, durable: false) }
    top.sync_all(Set.of(level.map(path => Place.of_path(path).folder.join("/"))).keys())
  }
}

// Unlike `save`, this leaves nothing after a crash that the next run won't clear away.
pub fn save_own(top: io.Folder, name: Str, text: Str) {
  draft = "{survey.draft_prefix}own"
  top.stage(name, text, at: draft)
  top.rename(draft, name)
}

// Writes each job's draft, or leaves none if that fails.
pub fn write_all(top: io.Folder, jobs: [Job]) {
  write_and_sync(top, jobs) catch e {
    // If this fails too, the next run removes them.
    for job in jobs {
      top.remove(job.draft, durable: false) catch _ {}
    }

    fail e
  }
}

fn write_and_sync(top: io.Folder, jobs: [Job]) {
  var drafts = List<Text>()
  for job in jobs {
    if job.action is :arrived { continue }
    if job.text is some(text) {
      top.stage(job.from, text, at: job.draft, durable: false)
      keep_special_bits(top, job.from, job.draft)
    } else {
      link_or_copy(top, job.from, job.draft)
    }

    drafts.push(job.draft)
  }

  top.sync_all(drafts)
}

// A hard link keeps everything about the file, and takes no room. FAT has none, none can reach
// another disk, and Linux may deny one to another user's file.
fn link_or_copy(top: io.Folder, from: Str, to: Str) {
  file_details.make_hard_link_in(top, from, to) catch io.Error {
    reason: :unsupported | :cross_device | :denied,
    ..,
  } {
    source = top.open(from)
    top.stage_with(from, at: to, durable: false, add => source.read_with(piece => add(piece)))
    file_details.set_metadata(top, to, modified: source.stat().modified)
    keep_special_bits(top, from, to)
  }
}

// A draft doesn't get a bit such as set-user-ID. It mustn't, if it has another owner.
fn keep_special_bits(top: io.Folder, from: Str, to: Str) {
  source = file_details.metadata_in(top, from) else fail top.error(from, :missing)
  if source.mode <= 0o777 { return }
  draft = file_details.metadata_in(top, to) else fail top.error(to, :missing)
  if (draft.user, draft.group, draft.mode) == (source.user, source.group, source.mode & 0o777) {
    file_details.set_metadata(top, to, mode: source.mode)
  }
}

pub fn arrive(top: io.Folder, job: Job) { top.rename_new(job.draft, job.to, durable: false) }

// An editor doesn't take our lock. So the old file is looked at before it loses its name, and again
// once it's out of an editor's reach, and it's put back if it has been edited.
pub fn replace_with_draft(top: io.Folder, job: Job) {
  refuse_if_edited(top, job, job.from)
  if not top.swap(job.draft, job.to, durable: false) {
    top.rename(job.draft, job.to, durable: false)  // This disk can't swap.
    return
  }

  refuse_if_edited(top, job, job.draft) catch e {
    _ = top.swap(job.draft, job.to)
    fail e
  }

  top.remove(job.draft, durable: false)
}

pub fn remove_old(top: io.Folder, job: Job) {
  refuse_if_edited(top, job, job.from)
  aside = Place { ..job.file.place, name: "{survey.draft_prefix}old" }.path()
  top.rename_new(job.from, aside, durable: false)
  refuse_if_edited(top, job, aside) catch e {
    top.rename_new(aside, job.from)
    fail e
  }

  top.remove(aside, durable: false)
}

// `path` is where the job's old file is now.
fn refuse_if_edited(top: io.Folder, job: Job, path: Str) {
  if top.is_open_for_writing(path) == true { fail top.error(job.from, :busy) }
  is_same = if job.file.text.is_empty() {
    has_same_contents(top, path, job.to)  // A binary file isn't kept in memory.
  } else {
    top.read(path) == job.file.text
  }

  if not is_same { fail top.error(job.from, :changed) }
}
