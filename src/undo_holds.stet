// How an undo's holds differ from a move's. There's one more kind, and some stubs don't count.
import ./dictionary { Dictionary }
import ./holds { Hold }
import ./imports
import ./places { Place }
import ./plans { Moves }
import ./sites { Site }
import ./sources { Source }
import ./stubs { Clue }

// `import "./menu"` may find menu/index.js, until menu.js comes back. Takes the files that are
// going back, by their old places, and holds those that could take an import over.
pub fn holds_by_rivals(site: Site, take returning: Map<Place, Size>) -> List<(Int, Hold)> {
  returning.retain((place, _) => imports.rivals_of(place).any(rival => site.ids.has(rival)))
  var found = List<(Int, Hold)>(), by_name = Map<Text, List<Size>>()
  if returning.is_empty() { return found }
  for place, id in returning { by_name.get_or_insert(place.name, []).push(id) }

  dictionary = Dictionary.of(by_name.keys())
  for by, file in site.files {
    for reference in file.references {
      guesses = site.guesses(reference)
      if guesses.is_empty() or site.is_broken(reference) { continue }
      for place in guesses + [reference.target] {
        if returning.get(place) is some(id) { found.push((id, :named(by, reference.line))) }
      }
    }

    // An import that we can't correct may mean any file of a name, so one namer is enough.
    for mention in holds.mentions_in(site, file, dictionary) {
      edit ids = by_name.get(mention.name) else continue
      for id in ids.filter(id => id != by) { found.push((id, :named(by, mention.line))) }
      ids.retain(id => id == by)
    }
  }

  found
}

// Returns the stubs that will hold a moved file only because of the moves, since they'll fit it or
// be in it. Each file's are counted under its place after the moves, and `texts` has its text then.
pub fn stubs_made_to_fit(site: Site, moves: Moves, texts: [[u8]]) -> Map<Place, Map<Clue, Int>> {
  require texts.size == site.files.size

  arrivals = Set.of(moves.values())
  after = site.files.map(file => plans.place_after(moves, file.place))
  var given = Map<Place, Map<Clue, List<Int>>>(), fitted = Map<Clue, Fitted>()
  for id, place in after {
    clues = stubs.clues_in(Source.of(texts[id]).bytes(), place, _ => false)
    for clue, _ in clues { fitted[clue] = Fitted {} }
    if not clues.is_empty() { given[place] = clues }
  }

  var found = Map<Place, Map<Clue, Int>>()
  if given.is_empty() { return found }
  for id, place in after {
    if site.files[id].is_page and not arrivals.has(place) { continue }
    for clue in stubs.clues_to(place) {
      edit fit = fitted.get(clue) else continue
      fit.helpers.add(place)
      if arrivals.has(place) { fit.moved.add(place) }
    }
  }

  for place, clues in given {
    for clue, lines in clues {
      fit = fitted.get(clue) else panic("each clue was listed")
      others = if arrivals.has(place) { fit.helpers } else { fit.moved }
      if others.any(other => other != place) {
        found.get_or_insert(place, Map())[clue] = lines.size
      }
    }
  }

  found
}

// The helpers that a clue fits, and those of them that are moved.
type Fitted { helpers: Set<Place> = Set(), moved: Set<Place> = Set() }
