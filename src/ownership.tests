// Which folders are sources', on a fake disk. other_programs.tests has the same rule with a daemon.
import system { FakeDisk, FakeLog }
import ./disks { logs, new_store, on_disk, send_records, sources_on_disk, with_two_files }
import ./log_format
import ./store { Store }

with Fs, Disk, FileInfo, FileControl = FakeDisk.new(), Log = FakeLog.new()

type Burst = Int where 1 <= it <= 12

// Sends as a writer does, which tries again after a failure. Returns false if it's no use.
fn keep_sending(edit store: Store, name: Name, count: Size) -> Bool {
  for _ in 0..3 {
    send_records(edit store, name, count) catch _ { continue }
    return true
  }

  false
}

test "other files and folders aren't taken for the log's" {
  api = with_two_files()
  for path in ["notes", "nginx/1.log", "api/000000000000.log", "api/000000000002.log.gz"] {
    Fs.files["logs/{path}"] = [1]
  }

  expect source_names(logs()) == ["api"]
  expect source.open(logs(), "api") == api
}

test "a source whose id someone deletes from a running log keeps its records and its id" {
  var store = new_store(50_000)
  send_records(edit store, "api", 7)
  id = copy store.sources[0].id
  io.remove("logs/api/id")
  expect keep_sending(edit store, "api", 1)
  expect on_disk("api").records == 8 and sources_on_disk().map(each => copy each.id) == [id]
}

test "a source goes on after a write that came while someone was removing its folder" {
  var store = new_store(50_000)
  send_records(edit store, "api", 2)
  io.remove("logs/api/000000000001.log")
  expect send_records(edit store, "api", 1) fails io.Error { .. }
  io.remove("logs/api/id")
  send_records(edit store, "api", 1)
  expect on_disk("api").first == 3 and store.sources[0].history.dropped == 2
}

type Tenant = backup | nginx

table TheirName | text: Str {
  dated         | "20270107030000.log"
  by_minute     | "202701070300.log"
  numbered      | "000000000001.log"
  plain         | "access.log"
  id            | "id"
  nested        | "old/000000000001.log"
}

type TheirText = empty | word | lines | copied_records

fn TheirText.bytes(self) -> List<u8> {
  match self {
    :empty => []
    :word => copy "sixteen letters\n".bytes
    :lines => "nightly\n".repeat(2000).into_bytes()
    :copied_records => log_format.pack([copy "tea".bytes], 0, Clock.now(), 1).bytes
  }
}

// A program that saves a file where there's a source first removes that source's folder.
type Event = save(Tenant, TheirName, TheirText) | send(Tenant, Burst) | flood | restart(Bool)
type Events = List<Event> where it.size <= 12

test "whenever another program fills a folder, it stays just as it was" (events: Events) {
  var store = new_store(12_000), theirs = Map<Text, List<u8>>(), taken = Set<Text>()
  for event in events + [Event.flood, Event.restart(true)] {
    match event {
      :save(tenant, name, text) => {
        if not taken.has(tenant.name) { io.remove_tree("logs/{tenant.name}") }
        taken.add(tenant.name)
        theirs["logs/{tenant.name}/{name.text}"] = text.bytes()
        for path, bytes in theirs { Disk.write_file(path, bytes) }
      }
      :send(tenant, count) =>
        expect keep_sending(edit store, tenant.name, count) != taken.has(tenant.name)
      :flood => expect keep_sending(edit store, "api", 14)
      :restart(is_clean) => {
        if is_clean { _ = store.close() }
        store = new_store(12_000)
        expect not store.sources.any(each => taken.has(each.name))
      }
    }

    var found = copy Fs.files
    found.retain((path, _) => taken.any(name => path.starts_with("logs/{name}/")))
    expect found == theirs
  }
}
