// Whose a folder in the log's is, so that the daemon never changes another program's files.
//
// - One that has an id is a source's. The id is saved before any log file.
// - One that has none is free to take if it holds nothing, or just what the daemon left there.
// - Any other is another program's.
import codec
import file_trees
import io
import ./history { LogFile }
import ./source { Name, Source, file_name, list_files }

const id_digits = 16

// The folder that has this source's name holds another program's files. `change` is the folder's
// own error for that, which is all that a reader is told.
pub data NotOurs { name: Name, change: io.Error }

NotOurs is Shown {
  fn text(self) -> Text { "{@change.path} holds files that aren't this log's" }
}

fn id_path(name: Name) -> Text { "{name}/id" }

fn has_id(dir: io.Folder, name: Name) -> Bool {
  stat = dir.stat(id_path(name)) else return false
  if stat.kind is not :file or stat.size != id_digits { return false }
  dir.read(id_path(name)).all(byte => byte is '0'..='9' | 'a'..='f')
}

// `left` is the files that the daemon knows it left there.
fn is_another_programs(dir: io.Folder, name: Name, left: [LogFile]) -> Bool {
  if has_id(dir, name) { return false }
  dir.list(name).any(entry => {
    is_left =
      left.any(file => entry.name == file_name(file.after) and entry.stat.size == file.bytes)
    not is_left and not file_trees.is_unfinished(entry.name)
  })
}

// Returns the names of the sources in `dir`. Anything else there is left alone.
pub fn source_names(dir: io.Folder) -> List<Name> {
  var names = List<Name>()
  for entry in dir.list() {
    name = Name.of(entry.name) else continue
    if entry.stat.kind is not :folder or list_files(dir, name).is_empty() { continue }
    if has_id(dir, name) {
      names.push(name)
    } else {
      Log.line("{name}: leaving this folder alone, since it has no source's id")
    }
  }

  names
}

// Sees that a source has a folder that it may change, or else fails with NotOurs.
pub fn take_folder(dir: io.Folder, name: Name, left: [LogFile] = []) {
  dir.make_folders(name)
  if is_another_programs(dir, name, left) {
    fail NotOurs { name, change: dir.error(name, :changed) }
  }
}

// Puts back a running source's folder and its id, if someone has removed them.
pub fn restore_folder(dir: io.Folder, source: Source) {
  if has_id(dir, source.name) { return }
  take_folder(dir, source.name, left: source.history.files)
  save_id(dir, source.name, source.id)
}

pub fn new_id() -> Text { codec.hex(Random.bytes(id_digits / 2)) }
pub fn read_id(dir: io.Folder, name: Name) -> Text { dir.read_text(id_path(name)) }
pub fn save_id(dir: io.Folder, name: Name, id: Str) { dir.save(id_path(name), id) }

// Comes before any change to a source's files. It fails if someone has taken the folder away, so
// that nothing is changed in one that's in its place.
pub fn check_folder(dir: io.Folder, name: Name) {
  if not has_id(dir, name) { fail dir.error(id_path(name), :missing) }
}

// Comes before a log file is opened for a write, which would make it again if it's missing. If
// someone is removing the folder, that file would outlast the id, and pass for another program's.
pub fn check_file(dir: io.Folder, path: Str) {
  if not dir.exists(path) { fail dir.error(path, :missing) }
}
