// Who is trimmed, and by how much, on a fake disk.
import system { FakeDisk, FakeLog }
import ./disks { new_store, on_disk, send_records, send_together, sources_on_disk }

with Fs, Disk, FileInfo, FileControl = FakeDisk.new(), Log = FakeLog.new()

test "a source that's alone may fill the whole limit, and then loses its oldest records" {
  var store = new_store(50_000)
  send_records(edit store, "api", 49)
  expect on_disk("api").first == 1
  send_records(edit store, "api", 6)
  expect on_disk("api").first == 6 and on_disk("api").records == 50
  expect store.sources[0].history.dropped == 5
}

test "a quiet source keeps its history, and takes back the space that it had lent" {
  var store = new_store(50_000)
  send_records(edit store, "quiet", 2)
  send_records(edit store, "noisy", 200)
  send_records(edit store, "quiet", 22)
  send_records(edit store, "noisy", 200)
  expect on_disk("quiet").records == 24
  expect 20_000 < on_disk("noisy").bytes <= 50_000 - on_disk("quiet").bytes
}

test "a fixed share holds against any number of neighbors" {
  var store = new_store(50_000, [("audit", 40_000)])
  send_records(edit store, "audit", 40)
  for n in 0..10 { send_records(edit store, "noisy{n}", 10) }
  expect on_disk("audit").records == 40
}

test "a source whose share has shrunk below the size of its files keeps most of that share" {
  var store = new_store(100_000)
  send_records(edit store, "early", 40, size: 55)
  for n in 0..39 { send_records(edit store, "late{n}", 3) }
  expect store.shares()[0] == 2500 and store.sources[0].history.dropped > 0
  expect on_disk("early").bytes >= 2500 * 7 / 8
}

test "a record that can't fit is dropped and counted, at no cost to the others" {
  var store = new_store(50_000)
  send_records(edit store, "quiet", 20)
  send_records(edit store, "huge", 1, size: 40_000)
  expect on_disk("quiet").records == 20 and on_disk("huge").records == 0
  expect store.sources[1].history.received == 1 and store.sources[1].history.dropped == 1
}

test "the records after one that can't fit may still borrow space, or take it from a borrower" {
  var store = new_store(50_000, [("api", 5000), ("noisy", 5000)])
  send_records(edit store, "noisy", each(1, 48))
  send_together(
    edit store,
    "api",
    ([60_000] + List.filled(15, 950)).map(size => List.filled(size, u8('x'))),
  )
  expect on_disk("api").first == 2 and on_disk("api").records == 15
}

test "each batch that floods a small share takes one drop and one write" {
  var store = new_store(each(1000, 2500, 3000, 4000))
  records = List.filled(1000, List.filled(each(1, 100, 900), u8('x')))
  for _ in 0..3 {
    dropped = store.receive("api", records, Clock.now())
    kept = store.receive("api", records[dropped..], Clock.now())
    expect dropped + kept == 1000 and on_disk("api").records == kept
  }
}

test "a lower limit applies as soon as the log is opened" {
  var store = new_store(100_000)
  send_records(edit store, "quiet", 5)
  send_records(edit store, "noisy", 90)
  _ = new_store(20_000)
  expect on_disk("quiet").records == 5 and on_disk("noisy").records == 15
}

test "a lower limit takes just from the sources over their new shares, and not much more" {
  var store = new_store(100_000)
  send_records(edit store, "quiet", 5)
  send_records(edit store, "api", 40)
  send_records(edit store, "web", 30)
  share = each(5_000, 11_111, 20_000)
  _ = new_store(3 * share)
  expect on_disk("quiet").records == 5
  expect ["quiet", "api", "web"].sum(name => on_disk(name).bytes) <= 3 * share
  expect ["api", "web"].all(name => on_disk(name).bytes + 1000 >= share * 7 / 8)
}

test "only a source with a fixed share gets in beyond the largest number of sources" {
  var store = new_store(50_000, [("audit", 10_000)])
  send_records(edit store, "api", 1)
  api = copy store.sources[0]
  for n in 1..max_sources {
    store.sources.push(Source { name: "s{n}", id: "", history: api.history })
  }

  expect store.find_or_create("late") fails TooManySources {}
  expect store.find_or_create("audit") == max_sources
}

table Writer | share: Int {
  audit      | 15_000
  api        | 7_500
  web        | 7_500
}

table Length | bytes: Size {
  short      | 1
  usual      | 900
  long       | 6_000
  huge       | 31_000
}

type Burst = Int where 1 <= it <= 12
type Step = send(Writer, Burst, Length) | restart
type Steps = List<Step> where it.size <= 20

test "the files on disk obey the rules after every step" (steps: Steps) {
  fixed: List<(Name, Size)> = [("audit", 15_000)]
  var store = new_store(30_000, fixed), sent = [0, 0, 0], longest = [0, 0, 0]
  for step in steps {
    before = Writer.all.map(writer => on_disk(writer.name))
    match step {
      :send(writer, count, length) => {
        send_records(edit store, writer.name, count, length.bytes)
        sent[Int(writer)] += count
        longest[Int(writer)] = max(longest[Int(writer)], length.bytes)
      }
      :restart => store = new_store(30_000, fixed)
    }

    expect Writer.all.sum(writer => on_disk(writer.name).bytes) <= 30_000
    for at, writer in Writer.all {
      now = on_disk(writer.name)
      dropped = store.sources.first_where(each => each.name == writer.name)?.history.dropped else 0
      expect sent[at] == now.records + dropped
      expect now.records == 0 or now.first == dropped + 1

      // A header and a newline take less than 50 bytes here.
      added = if step is :send(sender, count, length) and sender == writer { count } else { 0 }
      added_bytes = if step is :send(_, _, length) { added * (length.bytes + 50) } else { 0 }
      if before[at].bytes + added_bytes <= writer.share {
        expect now.records == before[at].records + added
      }

      // A neighbor's trim leaves seven eighths of the share, short of one record.
      if added == 0 and now.records < before[at].records {
        expect now.bytes + longest[at] + 50 >= writer.share * 7 / 8
      }
    }
  }
}

// A size in hundredths of the share.
type Percent = Int where 0 <= it <= 130
type Batch = List<Percent> where it.size <= 12
type Batches = List<Batch> where it.size <= 4

test "records that arrive together lose no more than a trim may take" (batches: Batches) {
  share = each(0, 50, 700, 3 << 10, 5000, 64 << 10)
  var store = new_store(share + 2000, [("api", share)]), sizes = List<Int>()

  // It lends its share, uses it, or borrows more.
  send_records(edit store, "neighbor", each(0, 2, 4))
  for batch in batches {
    records = batch.map(percent => List.filled(1 + share * percent / 100, u8('x')))
    for record in records {
      sizes.push(log_format.pack([record], sizes.size, Clock.now(), 1).bytes.size)
    }

    send_together(edit store, "api", records)
    kept = on_disk("api")
    dropped = sizes.size - kept.records
    expect kept.bytes == sizes[dropped..].sum() and (kept.records == 0 or kept.first == dropped + 1)
    expect dropped == 0 or (kept.bytes + sizes[dropped - 1]) * 8 >= share * 7
    expect kept.bytes + on_disk("neighbor").bytes <= share + 2000
    expect store.sources.sorted_by(each => each.name[..]) == sources_on_disk()
  }
}

// Returns how many changes to the disk it takes for a source to fill the log, for a neighbor to
// take a quarter of it, and for a start with a tenth of the limit.
fn costs_of_borrowing(limit: Size, share: Size, record_bytes: Size) -> List<Int> {
  io.remove_tree("logs")
  var store = new_store(limit, [("noisy", share)]), tried = [Disk.changes_tried] + List<Int>()
  for (name, bytes) in [("noisy", limit), ("web", limit / 4)] {
    send_records(edit store, name, bytes / record_bytes, record_bytes)
    tried.push(Disk.changes_tried)

    // A file takes whole blocks, and so each wastes some of the disk.
    expect Fs.files.map((_, contents) => contents.size.round_up(4096)).sum() <= limit * 11 / 10
  }

  _ = new_store(limit / 10, [("noisy", min(share, limit / 20))])
  tried.push(Disk.changes_tried)
  List.filled_by(3, at => tried[at + 1] - tried[at])
}

test "at any size of share, borrowing takes about as much work and disk as having the space" {
  set_time_limit(120s)
  (limit, record_bytes) = (8 << 20, each(950, 5000))
  usual = costs_of_borrowing(limit, limit / 2, record_bytes)
  costs = costs_of_borrowing(limit, each(0, 1000, 16 << 10, 100 << 10, 1 << 20), record_bytes)
  for at, cost in costs { expect cost <= 3 * usual[at] }
}
