// Works out the folder that each helper belongs in, by following use from the pages.
import ./groups { Group, Groups }
import ./holds { Hold }
import ./places
import ./sites { Site }

// A chain of use, from a file that doesn't move. Its last step is from `user`.
pub data Chain { origin: Int, user: Int }

// `chains` explains the folder. It has one chain if all use has one origin. Otherwise it has two,
// whose origins share no deeper folder.
pub data Home { folder: List<Text>, chains: List<Chain> }

// A file is fixed if it's a page, or if it's used and it or a member of its group has a hold.
pub type Standing = unused | fixed | placed(Home)

// Each file has an item in `holds` and in `standings`.
pub data Homes { groups: Groups, holds: List<Hold?>, standings: List<Standing> }

pub fn Homes.of(site: Site) -> Homes {
  // A page is never given a home to move to.
  claim result.standings.size == site.files.size
  claim every id, file in site.files {
    if file.is_page { result.standings[id] is not :placed(_) }
  }

  groups = Groups.of(site)
  var homes = Homes {
    groups,
    holds: holds.holds_in(site),
    standings: List.filled(site.files.size, Standing.unused),
  }

  for group in groups.all {
    invariant homes.standings.size == site.files.size
    invariant every id, file in site.files {
      if file.is_page { homes.standings[id] is not :placed(_) }
    }

    standing = homes.standing_of(site, group)
    for id in group.members { homes.standings[id] = standing }
  }

  homes
}

fn Homes.standing_of(self, site: Site, group: Group) -> Standing {
  claim if result is :placed(home) {
    every user in group.users {
      @standings[user] is :unused or places.contains(home.folder, @final_folder(site, user))
    }
  }

  (members, users) = (group.members, group.users.filter(user => @standings[user] is not :unused))
  if members.any(id => site.files[id].is_page or @holds[id]?.is_use() == true) { return :fixed }
  if users.is_empty() { return :unused }
  if members.any(id => @holds[id] is not none) { return :fixed }

  folder = places.deepest_shared(users.map(user => copy @final_folder(site, user)))
  :placed(Home { folder, chains: widest_pair(site, users.flat_map(user => @chains_via(user))) })
}

fn Homes.final_folder(self, site: Site, id: Int) -> [Text] {
  if @standings[id] is :placed(home) { home.folder } else { site.files[id].place.folder }
}

fn Homes.chains_via(self, user: Int) -> List<Chain> {
  :placed(home) = @standings[user] else return [Chain { origin: user, user }]
  home.chains.map(chain => Chain { origin: chain.origin, user })
}

// The folder that all the origins share is the one that the first shares with the furthest from it.
fn widest_pair(site: Site, chains: [Chain]) -> List<Chain> {
  first = chains[0]
  start = site.files[first.origin].place.folder
  others = chains.filter(chain => chain.origin != first.origin)
  furthest = others.min_by(chain => {
    places.shared_depth(start, site.files[chain.origin].place.folder)
  })

  if furthest is some(second) { [first, second] } else { [first] }
}
