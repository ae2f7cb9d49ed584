// Has two runs take turns if the folder of one is inside the other's. A run locks its own folder,
// and shares a lock on each one above it. Locking those inside it instead would take more open
// files than a large site may have.
import io

// Waits for any run on a folder above this one, and keeps such runs out until the result is
// dropped. Call it before opening the folder, which that run may remove. A run that's waiting then
// has nothing but shared locks, so no two can wait for each other.
pub fn lock_above(folder: Path) -> List<io.Lock> {
  // Nothing in those folders is read or changed.
  claim never uses files except [io.stat, io.Folder.open_to_read, io.Folder.lock]

  var locks = List<io.Lock>()
  for above in reverse paths_above(folder) {
    // If we can't lock a folder, we can't have a run on it either.
    lock = io.Folder.open_to_read(above).lock(shared: true) catch io.Error {
      reason: :denied | :unsupported,
      ..,
    } {
      continue
    }

    locks.push(lock)
  }

  locks
}

// The nearest comes first. Linux follows a link before "..", so it doesn't matter how FOLDER is
// named.
fn paths_above(folder: Path) -> List<Path> {
  var paths = List<Path>(), path = copy folder
  var inner = io.stat(folder) else return []
  loop {
    path = "{path}/.."
    outer = (io.stat(path) catch io.Error { reason: :denied, .. } { none }) else break
    if outer.is_same_file(inner) { break }
    paths.push(path)
    inner = outer
  }

  paths
}
