// Words what was found for the user.
import printf
import ./sites { Site }

pub fn describe(site: Site) -> Text {
  section("Unused", unused_lines(site)) + section("Broken references", broken_lines(site))
}

// A file's name may hold anything, so it's kept from moving the cursor or starting a line.
fn section(title: Str, lines: [Text]) -> Text {
  if lines.is_empty() { return "" }
  "{title}:\n{lines.map(line => "  {printf.replace_control_chars(line)}\n").join("")}\n"
}

// Hidden files, such as .gitignore, are for other tools to use.
fn unused_lines(site: Site) -> List<Text> {
  is_used = site.uses().descendants(site.files.map(file => file.is_page))
  var lines = List<Text>()
  for id, file in site.files {
    path = file.place.path()
    if not is_used[id] and not "/{path}".contains("/.") { lines.push(path) }
  }

  lines
}

fn broken_lines(site: Site) -> List<Text> {
  var lines = List<Text>()
  for file in site.files {
    for reference in file.references {
      if site.is_broken(reference) {
        lines.push("{file.place.path()}:{reference.line}: nothing is at {reference.target.path()}")
      }
    }
  }

  lines
}
