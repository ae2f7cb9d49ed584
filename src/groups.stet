// Sorts the files into groups that include each other, and finds who uses each group. A file that's
// in no cycle is a group by itself.
import graph
import ./holds { Hold }
import ./sites { Site }

// `users` are the files outside the group that refer to a member. Both lists are sorted.
pub data Group { members: List<Size> = [], users: List<Size> = [] }

// `numbers` has the index in `all` of each file's group.
pub data Groups { all: List<Group>, numbers: List<Size> }

// A link back to a page is no use of it, since the page has its own place.
pub spec fn refers_to(site: Site, user: Int, id: Int) -> Bool {
  0 <= user < site.files.size
    and 0 <= id < site.files.size
    and not site.files[id].is_page
    and any reference in site.files[user].references { reference.target == site.files[id].place }
}

// Each file is a member of just one group.
pub spec fn Groups.has_each_file(self, site: Site) -> Bool {
  @numbers.size == site.files.size
    and (every id, number in @numbers { number < @all.size and @all[number].members.has(id) })
    and every number, group in @all {
      every id in group.members { id < @numbers.size and @numbers[id] == number }
    }
}

// No user of a group is left out, and none is made up.
pub spec fn Groups.has_each_user(self, site: Site) -> Bool {
  lists_users(site, @all, @numbers, site.files.size) and has_only_users(site, @all, @numbers)
}

// It's only about the first `count` files.
spec fn lists_users(site: Site, all: [Group], numbers: [Size], count: Int) -> Bool {
  every user, own in numbers {
    every id, number in numbers {
      if user < count and refers_to(site, user, id) and own != number {
        number < all.size and all[number].users.has(user)
      }
    }
  }
}

spec fn has_only_users(site: Site, all: [Group], numbers: [Size]) -> Bool {
  every number, group in all {
    every user in group.users {
      any id, own in numbers { own == number and refers_to(site, user, id) }
    }
  }
}

// So files that include each other can't be in different groups.
pub spec fn Groups.has_users_first(self) -> Bool {
  every number, group in @all {
    every user in group.users { user < @numbers.size and @numbers[user] < number }
  }
}

pub fn Groups.of(site: Site) -> Groups {
  claim result.has_each_file(site)
  claim result.has_each_user(site)
  claim result.has_users_first()

  uses = List.filled_by(site.files.size, user => helpers_of(site, user))
  found = graph.Graph.of_lists(uses).strongly_connected_components()
  numbers: List<Size> = found.labels.map(label => Size(found.count - 1 - Int(label)))
  var all = List.filled(found.count, Group {})
  for user, own in numbers {
    invariant all.size == found.count
    invariant lists_users(site, all, numbers, user) and has_only_users(site, all, numbers)

    all[own].members.push(user)
    for at, id in uses[user] {
      invariant lists_users(site, all, numbers, user) and has_only_users(site, all, numbers)
      invariant every done in uses[user][..at] {
        numbers[done] == own or all[numbers[done]].users.has(user)
      }

      // The library's order isn't proved, so it's checked.
      if numbers[id] < own { panic("a group came before one of its users") }
      if numbers[id] != own { all[numbers[id]].users.push(user) }
    }
  }

  Groups { all, numbers }
}

// Takes each file's own hold, and returns whether it or another member of its group has one.
pub fn Groups.with_any(self, holds: [Hold?]) -> List<Bool> {
  claim every site: Site {
    if @has_each_file(site) and holds.size == site.files.size {
      result.size == holds.size and every id, hold in holds { hold is none or result[id] }
    }
  }

  is_held = @all.map(group => group.members.any(id => holds[id] is not none))
  @numbers.map(number => is_held[number])
}

fn helpers_of(site: Site, user: Size) -> List<Int> {
  require user < site.files.size
  claim every id in result { refers_to(site, user, id) }
  claim every id in 0..site.files.size {
    if refers_to(site, user, id) { result.has(id) }
  }

  var helpers = List<Int>()
  for reference in site.files[user].references {
    if site.ids.get(reference.target) is some(id) and not site.files[id].is_page {
      helpers.push(id)
    }
  }

  helpers
}
