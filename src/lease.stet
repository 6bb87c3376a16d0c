// The daemon's hold on the log's folder. A lock stays with a folder that's moved or removed, so the
// daemon then has to take whichever folder has the log's path.
import error
import file_details
import io
import ./store { Policy, Store }

pub type Lease { path: Path, pub readonly folder: io.Stat, _lock: io.Lock }

pub type Occupant = held_folder | another_folder | nothing

// Returns what the log's path leads to now. `held` is a lease's `folder`.
pub fn what_is_at(path: Path, held: io.Stat) -> Occupant {
  found = io.stat(path) else return :nothing
  if found.is_same_file(held) { :held_folder } else { :another_folder }
}

// Locks the folder at `path`, and first makes it if it's missing.
fn lock_folder(path: Path) -> (Lease, io.Folder) {
  io.make_private_folders(path)
  dir = io.Folder.open_to_edit(path)
  lock = dir.lock(0s) catch io.Error { reason: :busy, .. } {
    fail error.other("another daemon is using {path.display()}")
  }

  folder = dir.stat() else fail dir.error("", :missing)
  (Lease { path, folder, _lock: lock }, dir)
}

pub fn open_log(path: Path, policy: Policy) -> (Lease, Store) {
  (lease, dir) = lock_folder(path)
  (lease, store.open(dir, policy))
}

// Sees that `log` is in the folder that has its path. If that's another daemon's, or has been, it
// fails and changes nothing there.
pub fn Lease.renew(edit self, edit log: Store) {
  if what_is_at(@path, held: @folder) is :held_folder { return }
  (lease, dir) = lock_folder(@path)
  if not log.accounts_for(dir) {
    fail error.other("another daemon has left its log in {@path.display()}")
  }

  // Someone else may have made it.
  file_details.set_metadata(dir, mode: 0o700)
  self = lease
  log.move_to(dir)
}
