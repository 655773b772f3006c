// Backing up the server's data, and starting it on the copy.
import io
import server/scenarios { start }

pub fn back_up() { copy_folder("data", "backup") }
pub fn restore() { start(["DATA=backup"]) }

pub fn copy_folder(from: Path, to: Path) {
  io.make_folders(to)
  for entry in io.walk(from, _ => true) {
    target: Path = "{to}/{entry.name}"
    if entry.stat.kind is :folder {
      io.make_folders(target)
    } else {
      io.copy_file(entry.path, target)
    }
  }
}
