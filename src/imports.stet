// Where an import names no file, as "./menu" doesn't, Node and bundlers guess which one it means.
import ./places { Place }

const script_extensions: [Str] = ["js", "mjs", "cjs", "jsx", "ts", "tsx", "json"]

// Returns the places that they try.
pub fn guesses_for(target: Place) -> List<Place> {
  inside = if target.name.is_empty() { target.folder } else { target.folder + [target.name] }
  script_extensions.flat_map(extension => {
    tried: List<Place> = [
      Place { folder: target.folder, name: "{target.name.trim_suffix(".js")}.{extension}" },
      Place { folder: inside, name: "index.{extension}" },
    ]
    tried
  })
}

// Returns the names that an import may mean, if only its last name is known.
pub fn guessed_names(name: Str) -> List<Text> {
  guesses_for(Place { folder: [], name })
    .filter(place => place.folder.is_empty() or not name.has('.'))
    .map(place => place.name)
}

// Returns the places that an import may find while nothing is at this one.
pub fn rivals_of(place: Place) -> List<Place> {
  is_script = script_extensions.has(place.extension())
  stem = Place { ..place, name: if is_script { place.name.cut_last('.').0 } else { place.name } }
  guesses_for(place) + guesses_for(stem)
}
