// Reads the site from the disk. No link is followed.
import file_details
import io
import system
import ./journal
import ./places { Place }
import ./record { Record }
import ./scanner
import ./sites { Content, Item }
import ./sources

// Our unfinished files and folders have names that begin so.
pub const draft_prefix = ".nearby-draft-"

// A file is binary if it has a zero byte this near its start, as git has it.
const sniffed_bytes = 8000

// Fails if anything can't be read, since it may hold a reference.
pub fn items_in(top: io.Folder) -> List<Item> {
  var items = List<Item>()
  for found in top.walk("", path => not is_version_control(path)) {
    content: Content = match found.stat.kind {
      :file if is_ours(found.name) => :other
      :file => file_content(top, found.name)
      :folder if is_version_control(found.name) => :other
      :folder if is_draft(found.name) and top.list_names(found.name).is_empty() => :other
      :folder => :folder
      :link => :link(system.decode_file_name(file_details.link_target_in(top, found.name)))
      :pipe | :socket | :char_device | :block_device | :unknown => :other
    }

    items.push(Item { path: found.name, content })
  }

  items
}

pub fn record_in(top: io.Folder) -> Record {
  stat = top.stat(record.name) else return Record {}
  if stat.kind is not :file { fail record.Damaged {} }
  record.decode(top.read(record.name))
}

// A record further down is that of a run on an inner folder.
fn is_ours(path: Str) -> Bool {
  path == journal.name or is_draft(path) or Place.of_path(path).name == record.name
}

pub fn is_draft(path: Str) -> Bool { Place.of_path(path).name.starts_with(draft_prefix) }

pub fn is_version_control(path: Str) -> Bool { Place.of_path(path).name is ".git" | ".hg" | ".svn" }

fn file_content(top: io.Folder, path: Str) -> Content {
  if scanner.language_of(Place.of_path(path)) is :other {
    var start = List.filled(sniffed_bytes, u8(0))
    size = top.open(path).read_at(0, edit start)
    if start[..size].has(0) and sources.narrowed_utf16(start) is none { return :binary }
  }

  :text(top.read(path))
}

pub fn has_same_contents(top: io.Folder, path: Str, other_path: Str) -> Bool {
  (file, other) = (top.open(path), top.open(other_path))
  if file.stat().is_same_file(other.stat()) { return true }

  var at = 0, is_same = file.size() == other.size()
  file.read_with(piece => {
    is_same = is_same and other.read_exact(at, piece.size) == piece
    at += piece.size
  })

  is_same
}
