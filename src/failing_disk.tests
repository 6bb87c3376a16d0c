// The store's counts and its limit hold though changes to the disk fail, also as it closes.
import io
import system { FakeDisk, FakeLog }
import ./disks { new_store, on_disk, send_records, send_word, sources_on_disk }
import ./log_format
import ./source { Name }

with Fs, Disk, FileInfo, FileControl = FakeDisk.new(), Log = FakeLog.new()

test "a neighbor whose trim failed is reloaded before it's trimmed again" {
  var store = new_store(9_000)
  send_records(edit store, "api", 9)
  send_records(edit store, "web", 1, size: 1)
  Fs.failing_changes = [each(0..8)]
  for _ in 0..3 {
    send_records(edit store, "web", 1) catch _ { send_records(edit store, "web", 1) }
  }

  expect store.settled("api").history.kept() == on_disk("api").records
  expect on_disk("web").records == 4 and on_disk("api").bytes + on_disk("web").bytes <= 9_000
}

test "whichever change fails, the books match the disk once a retry has worked" {
  var store = new_store(9_000)
  send_records(edit store, "api", 9)
  Fs.failing_changes = [each(0..12)]
  for name in ["api", "web"] {
    send_records(edit store, name, 1) catch _ { send_records(edit store, name, 1) }
  }

  expect store.sources == sources_on_disk()
  expect store.sources.map(each => each.history.received) == [10, 1]
  expect on_disk("api").bytes + on_disk("web").bytes <= 9_000
}

test "whichever change fails, a file that's gone is counted as dropped" {
  var store = new_store(9_000)
  send_records(edit store, "api", 9)
  Fs.failing_changes = [each(0..4)]
  send_records(edit store, "api", 1) catch _ {}
  expect store.settled("api").history.dropped == on_disk("api").first - 1
}

// Returns the text of each record that can be read from a source's files.
fn readable(name: Name) -> List<Text> {
  var texts = List<Text>()
  for file in io.list_names("logs/{name}").filter(file => file.ends_with(".log")) {
    for line in io.read("logs/{name}/{file}").split('\n') {
      if log_format.parse(concat([line, "\n"])) is some(entry) {
        texts.push(entry.text.utf8_lossy())
      }
    }
  }

  texts
}

test "confirmed records outlast a failed sync, a kill before it's cut off, and a power cut" {
  var store = new_store(1 << 20)
  send_word(edit store, "before")
  Fs.failing_changes = [1, 0]  // The write works, but its sync fails, and so does the cut.
  expect send_records(edit store, "api", 1, size: each(10, 5000)) fails io.Error { .. }
  Disk.kill_process()
  Disk.lose_added_bytes()
  expect Disk.has_lost_writes()

  store = new_store(1 << 20)
  send_word(edit store, "after")
  Disk.restart(each(0..4))
  expect new_store(1 << 20).sources[0].history.received == 3

  // The record that was never confirmed may or may not be there.
  expect readable("api").filter(text => not text.starts_with("x")) == ["before", "after"]
}

test "whichever two changes fail, a retry is counted once and outlasts a power cut" {
  var store = new_store(9_000)
  send_records(edit store, "api", 9)
  size = each(950, 10_000)  // The larger is dropped as it arrives.
  Fs.failing_changes = [each(0..24), each(0, 1, 99)]
  loop {
    send_records(edit store, "api", 1, size) catch _ { continue }
    break
  }

  Fs.failing_changes = []
  expect store.sources[0].history.received == 10
  Disk.restart(each(0..3))
  expect sources_on_disk() == store.sources
}

test "what a failed write leaves on the disk counts toward the limit" {
  var store = new_store(20_000)
  send_records(edit store, "api", 1)
  Fs.failing_changes = [1, 0]  // The write works, but its sync fails, and so does the cut.
  expect send_records(edit store, "api", 1, size: 5000) fails io.Error { .. }
  send_records(edit store, "web", 18)
  expect on_disk("api").bytes + on_disk("web").bytes <= 20_000
}

test "a neighbor that's over its share only by a failed write's bytes loses nothing" {
  var store = new_store(12_000)
  send_records(edit store, "api", 1, size: 1000)
  Fs.failing_changes = [1, 0]  // The write works, but its sync fails, and so does the cut.
  expect send_records(edit store, "api", 1, size: 7000) fails io.Error { .. }
  expect on_disk("api").bytes > 8000
  for _ in 0..12 {
    send_records(edit store, "web", 1, size: 1000)
    expect on_disk("api").bytes + on_disk("web").bytes <= 12_000
  }

  expect store.settled("api").history.dropped == 0 and readable("api") == ["x".repeat(1000)]
}

test "whichever two changes fail, the files stay within the limit while others write" {
  var store = new_store(12_000)
  records = each(1, 8)  // With more, it's over its share.
  send_records(edit store, "api", records)
  Fs.failing_changes = [each(0..12), each(0, 1, 99)]
  send_records(edit store, "api", 1, size: each(3000, 7000)) catch _ {}
  Fs.failing_changes = []
  for _ in 0..12 {
    send_records(edit store, "web", 1)
    expect on_disk("api").bytes + on_disk("web").bytes <= 12_000
  }

  // A write that failed doesn't put its source over its share.
  books = store.settled("api").history
  expect books.received > 1 or books.dropped == 0
}

test "the log opens even if it can't begin a new file, and a write then begins one" {
  var store = new_store(50_000)
  send_records(edit store, "api", 2)

  // Fails the first change that it can do without.
  for good_changes in 0..20 {
    Fs.failing_changes = [good_changes]
    store = new_store(50_000) catch _ { continue }
    break
  }

  expect store.sources[0].history.files.size == 1
  send_records(edit store, "api", 1)
  expect store.sources[0].history.files.map(file => file.records) == [2, 1]
}

test "a file that someone adds to a running log isn't counted as received" {
  var store = new_store(50_000)
  send_records(edit store, "api", 2)
  Fs.failing_changes = [0]
  expect send_records(edit store, "api", 1) fails io.Error { .. }
  io.save("logs/api/000000000050.log", "")
  expect send_records(edit store, "api", 1) fails io.Error { reason: :changed, .. }

  io.remove("logs/api/000000000050.log")
  send_records(edit store, "api", 1)
  expect store.sources[0].history.received == 3
}

test "records that someone deletes from a running log count as dropped" {
  var store = new_store(50_000)
  send_records(edit store, "api", 7)
  id = copy store.sources[0].id
  if each(true, false) {
    io.remove_tree("logs/api")
  } else {
    for name in ["000000000001.log", "000000000006.log"] { io.remove("logs/api/{name}") }
  }

  expect send_records(edit store, "api", 1) fails io.Error { .. }
  send_records(edit store, "api", 1)
  expect on_disk("api").first == 8 and store.sources[0].history.dropped == 7
  expect store.sources[0].id == id
}

// Empties every log file, and returns the counts of records received that the next run finds.
fn received_once_emptied() -> List<Int> {
  for each in sources_on_disk() {
    for file in each.history.files { io.save(each.full_path("logs", file.after), "") }
  }

  sources_on_disk().map(each => each.history.received)
}

test "a close saves each count across a power cut, whichever changes had failed" {
  var store = new_store(12_000)
  send_records(edit store, "api", 9)
  send_records(edit store, "web", 1)
  Fs.failing_changes = [each(0..24), each(0, 1, 99)]

  // The larger is dropped as it arrives.
  send_records(edit store, "api", 1, size: each(3000, 20_000)) catch _ {}
  Fs.failing_changes = []
  expect store.close()
  Disk.restart(each(0..3))
  expect received_once_emptied() == store.sources.map(each => each.history.received)
}

test "whichever of its own changes fail, a close saves each count or says that it didn't" {
  var store = new_store(12_000)
  for name in ["api", "web"] { send_records(edit store, name, 2) }
  Fs.failing_changes = [each(0..8), each(0, 1, 99)]
  is_closed = store.close()
  Fs.failing_changes = []
  Disk.restart(each(0..3))
  expect sources_on_disk().map(each => each.history.received) == [2, 2]
  if is_closed { expect received_once_emptied() == [2, 2] }
}

test "a source that can't be closed doesn't keep the others from it" {
  var store = new_store(12_000)
  for name in ["api", "web"] { send_records(edit store, name, 2) }
  Fs.denied = ["logs/api/000000000003.log"]
  expect not store.close()
  Fs.denied = []
  Disk.restart(each(0..3))
  expect received_once_emptied()[1] == 2
}

test "a close saves the count of a source whose folder someone has deleted" {
  var store = new_store(12_000)
  send_records(edit store, "api", 2)
  id = copy store.sources[0].id
  io.remove_tree("logs/api")
  expect store.close()
  expect sources_on_disk().map(each => (copy each.id, each.history.dropped)) == [(id, 2)]
}
