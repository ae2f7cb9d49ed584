// Works out the folder that each helper belongs in, by following use from the pages.
import ./groups { Group, Groups }
import ./holds { Hold }
import ./places { Place }
import ./sites { Site }

// A chain of use, from a file that doesn't move. Its last step is from `user`.
pub data Chain { origin: Int, user: Int }

// `chains` explains the folder. It has one chain if all use has one origin. Otherwise it has two,
// whose origins share no deeper folder.
pub data Home { folder: List<Text>, chains: List<Chain> }

// A file is fixed if it's a page, or if it's used and it or a member of its group has a hold.
pub type Standing = unused | fixed | placed(Home)

// Each file has an item in `holds` and in `standings`.
pub data Homes { groups: Groups, holds: List<Hold?>, standings: List<Standing> }

pub spec fn Homes.is_used(self, id: Int) -> Bool { @standings.get(id) is some(:fixed | :placed(_)) }

// The folder that a file is in after the moves.
pub spec fn Homes.folder_after(self, site: Site, id: Int) -> [Text] {
  if @standings.get(id) is some(:placed(home)) { return home.folder }
  if site.files.get(id) is some(file) { file.place.folder } else { [] }
}

pub spec fn Homes.contains_users(self, site: Site, group: Group, folder: [Text]) -> Bool {
  every user in group.users {
    if @is_used(user) { places.contains(folder, @folder_after(site, user)) }
  }
}

// Use begins at a page, or at a helper that something names or links to.
pub spec fn Homes.is_origin(self, site: Site, id: Int) -> Bool {
  site.files.get(id)?.is_page == true or @holds.get(id) is some(some(:named(_, _) | :linked(_)))
}

pub spec fn Homes.is_held(self, site: Site, id: Int) -> Bool {
  site.files.get(id)?.is_page == true or @holds.get(id) is some(some(_))
}

// The rule for a group: it's used if an origin is in it, or a used file refers to it. Unless it's
// held, it then goes to the deepest folder that contains all such files, wherever they end up.
pub spec fn Homes.is_right(self, site: Site, group: Group, standing: Standing) -> Bool {
  is_used = (any id in group.members { @is_origin(site, id) })
    or any user in group.users { @is_used(user) }
  is_held = any id in group.members { @is_held(site, id) }
  match standing {
    :unused => not is_used
    :fixed => is_used and is_held
    :placed(home) => is_used and not is_held and @is_deepest(site, group, home.folder)
  }
}

pub spec fn Homes.is_deepest(self, site: Site, group: Group, folder: [Text]) -> Bool {
  @contains_users(site, group, folder) and every other: List<Text> {
    if @contains_users(site, group, other) { other.size <= folder.size }
  }
}

// Every file has the standing that the rule gives its group.
pub spec fn Homes.follow_the_rule(self, site: Site) -> Bool {
  @groups.has_each_file(site)
    and @groups.has_each_user(site)
    and @groups.has_users_first()
    and @standings.size == site.files.size
    and @are_right_before(site, @groups.all.size)
}

spec fn Homes.are_right_before(self, site: Site, count: Int) -> Bool {
  every number, group in @groups.all {
    every id in group.members {
      if number < count {
        @standings.get(id) is some(standing) and @is_right(site, group, standing)
      }
    }
  }
}

// A helper is held if its place in its home would be a `barred` one.
pub fn Homes.of(site: Site, barred: Set<Place> = Set()) -> Homes {
  claim result.follow_the_rule(site)
  claim holds.are_namers_held(result.holds, site) and holds.are_named_files_held(result.holds, site)
  claim holds.are_guarded_files_held(result.holds, site)

  // A page is never given a home to move to.
  claim result.standings.size == site.files.size
  claim every id, file in site.files {
    if file.is_page { result.standings[id] is not :placed(_) }
  }

  groups = Groups.of(site)
  var homes = Homes {
    groups,
    holds: holds.holds_against_move(site),
    standings: List.filled(site.files.size, Standing.unused),
  }

  for number, group in groups.all {
    invariant homes.are_right_before(site, number)

    spec before = homes
    var standing = homes.standing_of(site, group)
    if barred_member(site, group, standing, barred) is some(id) {
      homes.holds[id] = :pulled_in
      standing = :fixed
    }

    for at, id in group.members {
      invariant every other in 0..site.files.size {
        homes.standings[other]
          == if group.members[..at].has(other) { standing } else { before.standings[other] }
      }

      homes.standings[id] = standing
    }

    prove every earlier in 0..=number {
      every id in groups.all[earlier].members {
        homes.is_right(site, groups.all[earlier], homes.standings[id])
      }
    } by {
      stays_right(before, homes, site, groups.all[earlier], homes.standings[id])
    }
  }

  homes
}

// The harm that the rule has to prevent, said without groups: a helper that a used file refers to
// is never unused, and if it's given a home, that file ends up inside it.
pub proof fn users_keep_their_helpers(homes: Homes, site: Site, user: Size, id: Size) {
  require homes.follow_the_rule(site) and homes.is_used(user) and groups.refers_to(site, user, id)
  claim homes.is_used(id)
  claim if homes.standings[id] is :placed(home) {
    places.contains(home.folder, homes.folder_after(site, user))
  }

  // If the user is in the helper's own group, their homes are both the deepest, and so the same.
  group = homes.groups.all[homes.groups.numbers[id]]
  prove homes.is_right(site, group, homes.standings[id])
  if group.members.has(user) {
    if (homes.standings[id], homes.standings[user]) is (:placed(home), :placed(other)) {
      deepest_is_unique(homes, site, group, home.folder, other.folder)
    }
  } else {
    prove group.users.has(user)
  }
}

proof fn deepest_is_unique(homes: Homes, site: Site, group: Group, a: List<Text>, b: List<Text>) {
  require any user in group.users { homes.is_used(user) }
  require homes.is_deepest(site, group, a) and homes.is_deepest(site, group, b)
  claim a == b
}

// A group's rule reads no holds but its members', and no standings but its users'.
proof fn stays_right(before: Homes, after: Homes, site: Site, group: Group, standing: Standing) {
  require every id in group.members { before.holds.get(id) == after.holds.get(id) }
  require every user in group.users { before.standings.get(user) == after.standings.get(user) }
  claim if before.is_right(site, group, standing) { after.is_right(site, group, standing) }
}

fn Homes.standing_of(self, site: Site, group: Group) -> Standing {
  claim @is_right(site, group, result)

  (members, users) = (group.members, group.users.filter(user => @standings[user] is not :unused))
  if members.any(id => site.files[id].is_page or @holds[id]?.is_use() == true) { return :fixed }
  if users.is_empty() { return :unused }
  if members.any(id => @holds[id] is not none) { return :fixed }

  folder = places.deepest_shared(users.map(user => copy @final_folder(site, user)))
  :placed(Home { folder, chains: widest_pair(site, users.flat_map(user => @chains_via(user))) })
}

fn barred_member(site: Site, group: Group, standing: Standing, barred: Set<Place>) -> Size? {
  :placed(home) = standing else return none
  var wanted = Place { folder: home.folder, name: "" }
  for id in group.members {
    wanted.name = site.files[id].place.name
    if wanted != site.files[id].place and barred.has(wanted) { return id }
  }

  none
}

fn Homes.final_folder(self, site: Site, id: Int) -> [Text] {
  if @standings[id] is :placed(home) { home.folder } else { site.files[id].place.folder }
}

fn Homes.chains_via(self, user: Int) -> List<Chain> {
  :placed(home) = @standings[user] else return [Chain { origin: user, user }]
  home.chains.map(chain => Chain { origin: chain.origin, user })
}

// The folder that all the origins share is the one that the first shares with the furthest from it.
fn widest_pair(site: Site, chains: [Chain]) -> List<Chain> {
  first = chains[0]
  start = site.files[first.origin].place.folder
  others = chains.filter(chain => chain.origin != first.origin)
  furthest = others.min_by(chain => {
    places.shared_depth(start, site.files[chain.origin].place.folder)
  })

  if furthest is some(second) { [first, second] } else { [first] }
}
