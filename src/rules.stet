// The rules of NOTES.md that follow from several modules' claims. Nothing here is run.
import ./addresses
import ./groups { Group }
import ./homes { Homes }
import ./places { Place }
import ./plans { Plan }
import ./scanner { Span }
import ./references
import ./sites { File, Site }
import ./sources

// The part has a relative path at `span`, which leads to `target` if a page in `folder` shows it.
spec fn leads_from(part: File, span: Span, folder: [Text], target: Place) -> Bool {
  references.spans_in(part.text, part.place).has(span)
    and sources.source_of(part.text).slice(span.start, span.end) is some(written)
    and references.is_read_from_page(written, span.style)
    and addresses.meaning(written, span.style, folder) returns _
    and addresses.meaning(written, span.style, folder) == :local(target)
    and addresses.last_name(written, span.style) returns _
    and addresses.leads_elsewhere(written, span.style) returns _
}

// From any folder, a part's relative path reaches the same file before and after the moves, or else
// none. A helper that it reaches counts as used. The same goes for a page that pulls in a base, and
// for a relative path in a style's variable. The file that has the path stays.
pub proof fn parts_keep_their_files(
  site: Site,
  plan: Plan,
  part: Size,
  span: Span,
  folder: [Text],
  target: Place,
) {
  require plan.spares_loose_paths(site)
  require part < site.files.size and (site.files[part].is_rebased or span.variable is not none)
  require leads_from(site.files[part], span, folder, target) and target.name != ""

  claim every file in site.files {
    (plans.place_after(plan.moves, file.place) == target) == (file.place == target)
  }

  claim every id, file in site.files {
    if id != part and file.place == target and not file.is_page { plan.homes.is_used(id) }
  }

  claim not plan.moves.has(site.files[part].place)

  if span.variable is not none { sites.variables_paths_are_loose(site.files[part], span) }
  prove site.files[part].loosely_names(target.name)
}

// Two runs in a row. `was` has the id that each of the second run's files had in the first.
pub data Rerun { site: Site, plan: Plan, moved: Site, again: Plan, was: List<Size> }

// The second run finds each file where the first one put it, with the same references and in the
// same group. It holds all that the first one did. It may hold more, but puts no unused file to
// use.
pub spec fn Rerun.reads_alike(self) -> Bool {
  @has_same_files() and @has_same_uses() and @has_same_holds()
}

spec fn Rerun.has_same_files(self) -> Bool {
  @was.size == @moved.files.size
    and (every id in 0..@site.files.size { @was.has(id) })
    and every id, old_id in @was {
      old_id < @site.files.size
        and @moved.files[id].place == plans.place_after(@plan.moves, @site.files[old_id].place)
    }
}

spec fn Rerun.has_same_uses(self) -> Bool {
  (numbers, old_numbers) = (@again.homes.groups.numbers, @plan.homes.groups.numbers)
  every a, old_a in @was {
    every b, old_b in @was {
      groups.refers_to(@moved, a, b) == groups.refers_to(@site, old_a, old_b)
        and (numbers.get(a) == numbers.get(b)) == (old_numbers.get(old_a) == old_numbers.get(old_b))
    }
  }
}

spec fn Rerun.has_same_holds(self) -> Bool {
  (first, second) = (@plan.homes, @again.homes)
  every id, old_id in @was {
    (not first.is_held(@site, old_id) or second.is_held(@moved, id))
      and (not first.is_origin(@site, old_id) or second.is_origin(@moved, id))
      and (not second.is_origin(@moved, id) or first.is_used(old_id))
  }
}

spec fn Rerun.is_sound(self) -> Bool {
  @plan.brings_files_home(@site) and @again.brings_files_home(@moved) and @reads_alike()
}

// A second run moves nothing, if it reads the site as the first did.
pub proof fn second_run_moves_nothing(runs: Rerun) {
  require runs.plan.brings_files_home(runs.site) and runs.again.brings_files_home(runs.moved)
  require runs.reads_alike()
  claim every file in runs.moved.files { not runs.again.moves.has(file.place) }

  prove every id in 0..runs.was.size { runs.is_settled(id) } by { settles(runs, id) }
}

spec fn Rerun.is_settled(self, id: Int) -> Bool {
  @was.get(id) is some(old_id)
    and @again.homes.is_used(id) == @plan.homes.is_used(old_id)
    and @again.homes.folder_after(@moved, id) == @plan.homes.folder_after(@site, old_id)
}

// A file's users come before it, so they're known to have settled.
proof fn settles(runs: Rerun, id: Size) {
  require runs.is_sound() and id < runs.was.size
  decreases runs.again.homes.groups.numbers[id]
  claim runs.is_settled(id)

  (first, second) = (runs.plan.homes, runs.again.homes)
  group = second.groups.all[second.groups.numbers[id]]
  old_group = first.groups.all[first.groups.numbers[runs.was[id]]]
  prove every user in group.users { runs.is_settled(user) } by { settles(runs, user) }
  groups_match(runs, id, old_group, group)
  prove first.is_right(runs.site, old_group, first.standings[runs.was[id]])
  prove second.is_right(runs.moved, group, second.standings[id])
  prove second.is_used(id) == first.is_used(runs.was[id])
  if second.standings[id] is :placed(home) and first.standings[runs.was[id]] is :placed(old_home) {
    // Each run's home contains the other's users, so the first isn't deeper,
    prove second.contains_users(runs.moved, group, old_home.folder)

    // and nor is the second.
    prove first.contains_users(runs.site, old_group, home.folder)
    prove home.folder == old_home.folder
  }
}

spec fn are_same_files(was: [Size], old_ids: [Size], ids: [Size]) -> Bool {
  (every id in ids { id < was.size and old_ids.has(was[id]) }) and every old_id in old_ids {
    any id in ids { id < was.size and was[id] == old_id }
  }
}

proof fn groups_match(runs: Rerun, id: Size, old_group: Group, group: Group) {
  require runs.is_sound() and id < runs.was.size
  require group == runs.again.homes.groups.all[runs.again.homes.groups.numbers[id]]
  require old_group == runs.plan.homes.groups.all[runs.plan.homes.groups.numbers[runs.was[id]]]
  claim are_same_files(runs.was, old_group.members, group.members)
  claim are_same_files(runs.was, old_group.users, group.users)

  new_groups = runs.again.homes.groups
  prove every old_id in old_group.members {
    runs.was.find(old_id) is some(member) and group.members.has(member)
  } by {
    prove runs.was.has(old_id)
  }

  prove every user in group.users { user < runs.was.size and old_group.users.has(runs.was[user]) }
  prove every old_id in old_group.users {
    runs.was.find(old_id) is some(user) and group.users.has(user)
  } by {
    prove runs.was.has(old_id)
    prove any old_member in old_group.members { groups.refers_to(runs.site, old_id, old_member) }
    if runs.was.find(old_id) is some(user) {
      prove any member in group.members { groups.refers_to(runs.moved, user, member) }
      prove new_groups.numbers[user] != new_groups.numbers[id]
    }
  }
}
