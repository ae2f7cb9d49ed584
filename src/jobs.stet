// Lists the work that a move or an undo has to do on each file.
import ./corrections
import ./detours { Detours }
import ./journal { Task }
import ./places { Place }
import ./plans { Moves }
import ./sites { File, Site }
import ./survey

// `arrived` is a move that an earlier run has put at its new place too.
pub type Action = correct | move | arrived

// The work on one file. It keeps its contents if `text` is none.
pub data Job { action: Action, file: read File, from: Text, to: Text, draft: Text, text: List<u8>? }

// The moves of one run, and the jobs that they call for.
pub type Work {
  pub readonly site: read Site,
  pub readonly moves: read Moves,
  pub readonly detours: Detours,
  pub readonly jobs: List<Job>,
}
  claim every job in @jobs {
    any file in @site.files { job.has_places_of(file, @moves) }
  }

pub fn Work.of(site: Site, moves: Moves, task: Task) -> Work {
  from site, moves
  claim if succeeds {
    identical(result.site, site) and identical(result.moves, moves)
  }

  detours = Detours.of(site, moves)
  Work { site, moves, detours, jobs: jobs_for(site, moves, detours, task) }
}

// The text that the file has after the job. It's empty if the file is binary.
pub fn Job.final_text(self) -> [u8] {
  if @text is some(text) { text } else { @file.text }
}

pub spec fn Job.has_places_of(self, file: File, moves: Moves) -> Bool {
  to = plans.place_after(moves, file.place)
  @from == file.place.path() and @to == to.path() and (@action is :correct) == (to == file.place)
}

spec fn Job.is_for(self, file: File, moves: Moves, detours: Detours, task: Task) -> Bool {
  @has_places_of(file, moves)
    and if corrections.corrected(file, moves, detours, task.spellings_for(file)) returns text {
      text == @text
    }
}

fn jobs_for(site: Site, moves: Moves, detours: Detours, task: Task) -> List<Job> {
  from site

  // Each job has its file's paths and new text, and each file that needs work has one.
  claim if succeeds {
    every job in result {
      any file in site.files { job.is_for(file, moves, detours, task) }
    }
  }

  claim if succeeds {
    every file in site.files {
      (plans.place_after(moves, file.place) == file.place
          and corrections.corrected(file, moves, detours, task.spellings_for(file)) is none)
        or any job in result { job.is_for(file, moves, detours, task) }
    }
  }

  var jobs = List<Job>()
  for id, file in site.files {
    to = plans.place_after(moves, file.place)
    text = corrections.corrected(file, moves, detours, task.spellings_for(file))
    if to == file.place and text is none { continue }

    // A draft is beside its place, which may be on another disk than the top of the site.
    draft = Place { folder: to.folder, name: "{survey.draft_prefix}{id}" }
    action: Action = if to == file.place {
      :correct
    } else if site.ids.has(to) {
      :arrived
    } else {
      :move
    }

    jobs.push(Job {
      action,
      file,
      from: file.place.path(),
      to: to.path(),
      draft: draft.path(),
      text,
    })
  }

  jobs
}
