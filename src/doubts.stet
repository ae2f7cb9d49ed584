// Finds the doubtful references, which look whole but may not mean their targets.
import ./detours
import ./references { Reference }
import ./sites { File, Site }
import ./sources { Source }

// Whether the path may not mean its target, and so mustn't be changed or called broken.
pub fn may_lead_elsewhere(site: Site, file: File, reference: Reference) -> Bool {
  may_be_php_code(site, file, reference) or steps_out_of_link(site, file, reference)
}

const php_signs = ascii_set("$'")

// In `echo "<img src='$base/logo.png'>"`, what looks like a broken reference is a working one. And
// in `$base/../logo.png`, the ".." doesn't undo the name before it.
fn may_be_php_code(site: Site, file: File, reference: Reference) -> Bool {
  path = file.path_of(reference)
  sign = path.find_in(php_signs) else return false
  file.place.extension() == "php" and (site.is_broken(reference) or path[sign..].contains("/../"))
}

// A browser and Node drop "link/..", but for an include line Linux follows the link first.
fn steps_out_of_link(site: Site, file: File, reference: Reference) -> Bool {
  if site.links.is_empty() or reference.span.style is not :include_line { return false }
  detours.dead_end(file.path_of(reference), file.place.folder, site.folders) is some(path)
    and site.links.has(path)
}

// Returns a file's text with zeros for the references that aren't in doubt. No name has a zero in
// it, and with spaces, the "2x" in a srcset would become its first word and be taken for a
// picture.
pub fn text_without_references(site: Site, file: File) -> List<u8> {
  var text = copy Source.of(file.text).bytes()
  for reference in file.references {
    if may_lead_elsewhere(site, file, reference) { continue }
    for edit byte in text[reference.span.start..reference.span.end] { byte = 0 }
  }

  text
}
