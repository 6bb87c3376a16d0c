// Helpers for the tests that work on a fake disk, with no daemon.
import io

// Opens the log's folder, and makes it if it's missing.
pub fn logs() -> io.Folder {
  if not io.exists("logs") { io.make_folders("logs") }
  io.Folder.open_to_edit("logs")
}
