// Words a plan for the user. Apart from the start of a move, each path is the one after the moves.
import printf
import ./doubts
import ./holds { Hold }
import ./homes { Chain }
import ./plans { Moves, Plan }
import ./sites { Site }
import ./undoing { Undo }

type Report { site: read Site, plan: read Plan }

pub fn describe(site: Site, plan: Plan, emptied: [Text]) -> Text {
  report = Report { site, plan }
  section("Moves", report.move_lines())
    + section("Emptied folders", emptied)
    + section("Groups that include each other", report.group_lines())
    + section("Shared", report.shared_lines())
    + section("Held in place", report.held_lines())
    + section("Unused", report.unused_lines())
    + section("Broken references", report.broken_lines())
}

pub fn describe_given_up(moves: Moves) -> Text {
  section("Not finished, so compare these by hand", plain_lines(moves))
}

pub fn describe_undo(undo: Undo) -> Text {
  section("Moves", plain_lines(undo.moves)) + section("Gone", undo.gone.map(place => place.path()))
}

pub fn describe_blocked(site: Site, undo: Undo) -> Text {
  section("Can't go back", undo.blocked.map((place, obstacle) => {
    reason = match obstacle {
      :taken(path) => "something is at {path}"
      :held(hold) => hold_text(hold, id => site.files[id].place.path())
    }

    "{place.path()}: {reason}"
  }))
}

fn plain_lines(moves: Moves) -> List<Text> {
  moves.map((from, to) => "{from.path()} -> {to.path()}")
}

// A file's name may hold anything, so it's kept from moving the cursor or starting a line.
fn section(title: Str, lines: [Text]) -> Text {
  if lines.is_empty() { return "" }
  "{title}:\n{lines.map(line => "  {printf.replace_control_chars(line)}\n").join("")}\n"
}

fn Report.path_of(self, id: Int) -> Text {
  plans.place_after(@plan.moves, @site.files[id].place).path()
}

fn Report.move_lines(self) -> List<Text> {
  @plan.moves.map((from, to) => {
    remark = if to.name == from.name { "" } else { " (its name is taken there)" }
    "{from.path()} -> {to.path()}{remark}"
  })
}

fn Report.group_lines(self) -> List<Text> {
  homes = @plan.homes
  homes.groups.all
    .filter(group => group.members.size > 1 and homes.standings[group.members[0]] is not :unused)
    .sorted_by(group => group.members[0])
    .map(group => group.members.map(id => @path_of(id)).join(", "))
}

fn Report.shared_lines(self) -> List<Text> {
  var lines = List<Text>()
  for id, standing in @plan.homes.standings {
    if standing is :placed(home) and home.chains.size > 1 {
      lines.push("{@path_of(id)} can go no deeper, as its users include")
      for chain in home.chains { lines.push("  {@chain_text(chain)}") }
    }
  }

  lines
}

fn Report.chain_text(self, chain: Chain) -> Text {
  origin = @path_of(chain.origin)
  if chain.user == chain.origin { origin } else { "{origin}, through {@path_of(chain.user)}" }
}

fn Report.held_lines(self) -> List<Text> {
  var lines = List<Text>()
  for id, standing in @plan.homes.standings {
    if standing is :fixed and not @site.files[id].is_page {
      lines.push("{@path_of(id)}: {hold_text(@plan.homes.holds[id], by => @path_of(by))}")
    }
  }

  lines
}

fn hold_text(hold: Hold?, path_of: fn(Int) -> Text) -> Text {
  reason = hold else return "its group is held"
  match reason {
    :named(by, line) => "{path_of(by)}:{line} may mean it, in a way that can't be corrected"
    :own_path(line) => "line {line} has a path that can't be corrected"
    :linked(link) => "the link {link} may lead to it"
    :brings_base => "moving it could change which pages have a base"
    :pulled_in => "moving it could change which pages are parts"
    :guarded(by) => "{by} guards it"
  }
}

// Hidden files, such as .gitignore, are for other tools to use.
fn Report.unused_lines(self) -> List<Text> {
  var lines = List<Text>()
  for id, standing in @plan.homes.standings {
    path = @path_of(id)
    if standing is :unused and not "/{path}".contains("/.") { lines.push(path) }
  }

  lines
}

fn Report.broken_lines(self) -> List<Text> {
  var lines = List<Text>()
  for id, file in @site.files {
    for reference in file.references {
      if @site.is_broken(reference) and not doubts.may_lead_elsewhere(@site, file, reference) {
        lines.push("{@path_of(id)}:{reference.line}: nothing is at {reference.target.path()}")
      }
    }
  }

  lines
}
