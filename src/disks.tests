// Helpers for the tests that work on a fake disk, with no daemon.
import io
import system { FakeDisk, FakeLog }
import ./grouping { Record }
import ./log_format
import ./ownership
import ./samples { noon }
import ./source { Name, Source }
import ./store { Policy, Store }

with Fs, Disk, FileInfo, FileControl = FakeDisk.new(), Log = FakeLog.new()

pub const dir: Path = "logs"

// Opens the log's folder, and makes it if it's missing.
pub fn logs() -> io.Folder {
  if not io.exists(dir) { io.make_folders(dir) }
  io.Folder.open_to_edit(dir)
}

// Adds a record for each of `texts`, in one write.
pub fn add(edit api: Source, texts: [Str], now: Moment = noon) {
  records = texts.map(text => copy text.bytes)
  api.append(logs(), log_format.pack(records, api.history.received, now, 1 << 30))
}

pub const first_file = "logs/api/000000000001.log"
pub const second_file = "logs/api/000000000004.log"

// Has records 1 to 3 in `first_file`, and 4 and 5 in `second_file`. Each takes `letter_bytes`.
pub fn with_two_files() -> Source {
  var api = source.open(logs(), "api")
  add(edit api, ["a", "b", "c"])
  api.rotate(logs())
  add(edit api, ["d", "e"])
  api
}

pub fn new_store(limit: Size, fixed: [(Name, Size)] = []) -> Store {
  store.open(logs(), Policy { limit, fixed_shares: Map.of_pairs(fixed) })
}

pub fn send_word(edit log: Store, word: Str) {
  _ = log.receive("api", [copy word.bytes], Clock.now())
}

// Sends `count` records of `size` bytes each.
pub fn send_records(edit log: Store, name: Name, count: Size, size: Size = 950) {
  send_together(edit log, name, List.filled(count, List.filled(size, u8('x'))))
}

pub fn send_together(edit log: Store, name: Name, records: [Record]) {
  var sent = 0
  while sent < records.size { sent += log.receive(name, records[sent..], Clock.now()) }
}

// Returns the books that the next run would find, before it changes anything.
pub fn sources_on_disk() -> List<Source> {
  ownership.source_names(logs()).map(name => source.open(logs(), name))
}

pub data OnDisk { first: Int, records: Int, bytes: Int }

// Looks at the files themselves, and not at the books. These tests' records are one line each.
pub fn on_disk(name: Str) -> OnDisk {
  var contents = List<u8>()
  for path, bytes in Fs.files {
    if path.starts_with("logs/{name}/") and path.ends_with(".log") { contents.extend(bytes) }
  }

  numbers = contents.utf8_lossy().lines().filter_map(line => (try line.words().get(1)).to_int())
  OnDisk { first: numbers.min() else 0, records: numbers.size, bytes: contents.size }
}
