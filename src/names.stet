// Chooses the name that each moved file gets in its new folder.
import ./places { Place }

pub const max_name_bytes = 255  // Linux allows no more.
const max_extension_bytes = 32

// Returns a place for each wanted one. If its name isn't free, it gets a number, but never one that
// makes a reserved name.
pub fn free_places(wanted: [Place], taken: Set<Place>, reserved: Set<Text>) -> List<Place> {
  claim result.size == wanted.size
  claim every i in 0..result.size { result[i].folder == wanted[i].folder }

  // A file keeps its name if that's free, and is never given a reserved one.
  claim every i in 0..result.size { is_fairly_named(result, i, wanted, taken, reserved) }

  // Nothing is overwritten, neither what's there nor another moved file.
  claim every place in result { not taken.has(place) }
  claim every i in 0..result.size {
    every j in 0..i { result[i] != result[j] }
  }

  var chosen = List<Place>(), given = Set<Place>(), last_numbers = Map<Place, Int>()
  for at, place in wanted {
    invariant chosen.size == at and every other: Place { given.has(other) == chosen.has(other) }

    var candidate = copy place
    while taken.has(candidate)
        or given.has(candidate)
        or (candidate != place and reserved.has(candidate.name)) {
      invariant candidate == place or taken.has(place) or given.has(place)

      number = (last_numbers.get(place) else 1) + 1
      last_numbers[place] = number
      candidate.name = numbered(place.name, number)
    }

    given.add(candidate)
    chosen.push(candidate)
  }

  chosen
}

spec fn is_fairly_named(
  chosen: [Place],
  i: Int,
  wanted: [Place],
  taken: Set<Place>,
  reserved: Set<Text>,
) -> Bool {
  chosen.get(i) is some(place)
    and wanted.get(i) is some(wish)
    and (place == wish
      or (not reserved.has(place.name)
        and (taken.has(wish) or any j in 0..i { chosen[j] == wish })))
}

// The extension is kept, since it decides how the file is served and how we read it.
fn numbered(name: Str, number: Int) -> Text {
  stem = stem_size(name)
  ending = "-{number}{name[stem..]}"
  name[..stem].first_bytes(max_name_bytes - ending.size) + ending
}

// Returns logo.png for logo-2.png, and none for a name that has no number.
pub fn unnumbered(name: [u8]) -> List<u8>? {
  stem = stem_size(name)
  (before, some(number)) = name[..stem].cut_last('-') else return none
  if number.parse_digits(10) is none { none } else { before + name[stem..] }
}

fn stem_size(name: [u8]) -> Size {
  dot = name.find_last('.') else name.size
  if name.size - dot <= max_extension_bytes { dot } else { name.size }
}
