// Helpers for the tests that work on a fake disk, with no daemon.
import io
import ./log_format
import ./samples { noon }
import ./source { Name, Source }
import ./store { Policy, Store }

pub const dir: Path = "logs"

// Opens the log's folder, and makes it if it's missing.
pub fn logs() -> io.Folder {
  if not io.exists(dir) { io.make_folders(dir) }
  io.Folder.open_to_edit(dir)
}

// Adds a record for each of `texts`, in one write.
pub fn add(edit api: Source, texts: [Str], now: Moment = noon) {
  records = texts.map(text => copy text.bytes)
  api.append(logs(), log_format.pack(records, api.history.received, now, 1 << 30))
}

pub const first_file = "logs/api/000000000001.log"
pub const second_file = "logs/api/000000000004.log"

// Has records 1 to 3 in `first_file`, and 4 and 5 in `second_file`. Each takes `letter_bytes`.
pub fn with_two_files() -> Source {
  var api = source.open(logs(), "api")
  add(edit api, ["a", "b", "c"])
  api.rotate(logs())
  add(edit api, ["d", "e"])
  api
}

pub fn new_store(limit: Size, fixed: [(Name, Size)] = []) -> Store {
  store.open(logs(), Policy { limit, fixed_shares: Map.of_pairs(fixed) })
}

pub fn send_word(edit log: Store, word: Str) {
  _ = log.receive("api", [copy word.bytes], Clock.now())
}
