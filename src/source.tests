import system { FakeDisk, FakeLog }
import ./disks { add, first_file, logs, second_file, with_two_files }
import ./samples { letter_bytes, noon }

with Fs, Disk, FileInfo, FileControl = FakeDisk.new(), Log = FakeLog.new()

test is_name {
  "api"            => true
  "db@2.eu-west_1" => true
  ""               => false
  ".."             => false
  "a/b"            => false
  "a b"            => false
  "x".repeat(65)   => false
}

test "the next run finds the same books after each kind of change" {
  var api = with_two_files()
  expect open(logs(), "api") == api
  expect io.list_names("logs/api") == ["000000000001.log", "000000000004.log", "id"]

  api.trim(logs(), 1000)
  expect open(logs(), "api") == api and api.history.dropped == 3
  api.trim(logs(), 1000)
  expect open(logs(), "api") == api and api.history.dropped == 5
  api.drop_on_arrival(logs(), 2)
  expect open(logs(), "api") == api and api.history.dropped == 7
  expect io.list_names("logs/api") == ["000000000008.log", "id"]
}

test "a trim takes just the whole records that it may, and at least one" {
  var api = with_two_files()
  (two, three) = (2 * letter_bytes, 3 * letter_bytes)
  (max_bytes, dropped) = each((1, 1), (two - 1, 1), (two, 2), (three - 1, 2), (three, 3))
  api.trim(logs(), max_bytes)
  expect api.history.dropped == dropped and api.history.bytes == (5 - dropped) * letter_bytes
  expect open(logs(), "api") == api
}

test "a trim drops all of a file that someone has removed or cut short, and no other" {
  var api = with_two_files()
  if each(true, false) {
    io.remove("logs/api/000000000001.log")
  } else {
    Fs.files[first_file].truncate(2 * letter_bytes + 10)
  }

  api.trim(logs(), 1)
  expect api.history.dropped == 3 and open(logs(), "api") == api
}

test "a trim goes past a damaged record, and keeps the next whole one" {
  var api = with_two_files()
  Fs.files[first_file][letter_bytes + 5] ^= 1
  api.trim(logs(), 1)
  expect api.history.dropped == 2
    and api.history.bytes == 3 * letter_bytes
    and open(logs(), "api") == api
}

test "a power cut while a file is shortened leaves sound books, and no other file" {
  var api = with_two_files()
  Disk.power_loss_after = each(0..10)
  api.trim(logs(), 1) catch _ {}
  Disk.restart(each(0..6))
  books = open(logs(), "api").history
  expect books.received == 5
    and books.dropped is 0 | 1 | 3
    and books.bytes == books.kept() * letter_bytes
  expect io.list_names("logs/api").size == books.files.size + 1
}

test "an interrupted write is cut off" {
  api = with_two_files()
  Fs.files[second_file].extend("2027-03-01T09:00:00.000000Z 6 3 ")
  expect open(logs(), "api") == api
  expect io.read("logs/api/000000000004.log").size == api.history.newest().bytes
}

test "the next run keeps all of a file that's larger than any that the store writes" {
  var api = open(logs(), "api")
  records = List.filled(20, List.filled(256 << 10, u8('x')))
  api.append(logs(), log_format.pack(records, 0, Clock.now(), 1 << 30))
  expect open(logs(), "api") == api and api.history.received == 20
}

test "a power cut while the last records are trimmed doesn't lose count of them" {
  var api = with_two_files()
  api.trim(logs(), 1000)
  Disk.power_loss_after = each(0..8)
  api.trim(logs(), 1000) catch _ {}
  Disk.restart(each(0..6))
  expect open(logs(), "api").history.received == 5
}

test "a reload doesn't keep records whose write was reported as failed" {
  var api = with_two_files(), unconfirmed = copy api
  add(edit unconfirmed, ["f"], noon + 1s)
  api.reload(logs())
  expect api.history.received == 5 and open(logs(), "api") == api
}

test "a reload keeps the confirmed records that follow damage, but no failed write after them" {
  var api = with_two_files(), unconfirmed = copy api
  add(edit unconfirmed, ["f"], noon + 1s)
  damage = each("", "#", "##")
  (contents, newline) = (Fs.files[second_file], letter_bytes - 1)
  Fs.files[second_file] = concat([contents[..newline], damage, contents[newline + 1..]])
  api.reload(logs())
  expect log_format.parse(Fs.files[second_file].last_items(letter_bytes))?.number == 5
  expect api.history.received == 5 and open(logs(), "api") == api
}

test "a source that was deleted comes back with another id" {
  api = with_two_files()
  io.remove_tree("logs/api")
  expect open(logs(), "api").id != api.id
}

test "a source can be opened after a power cut while its folder was made" {
  Disk.power_loss_after = each(0..12)
  _ = open(logs(), "api") catch _ {}
  Disk.restart(each(0..6))
  expect open(logs(), "api").history.received == 0 and ownership.source_names(logs()) == ["api"]
}
