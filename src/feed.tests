import system { FakeDisk, FakeLog }
import ./disks { dir, new_store, send_word }
import ./lines { parse_lines }
import ./store { Store }

with Fs, Disk, FileInfo, FileControl = FakeDisk.new(), Log = FakeLog.new()

type Writer = api | web
type Burst = Int where 1 <= it <= 6

// `look` takes the books that later pages are read from, so writes can make them out of date.
type Step = send(Writer, Burst) | send_huge(Writer) | look | page | resume | restart
type Steps = List<Step> where it.size <= 24

fn text_for(writer: Writer, number: Int) -> Text { "{writer.name}{number}{"x".repeat(900)}" }

// Checks that a page goes on from `told`, which is how many records each source has accounted for.
fn check_page(page: [u8], edit told: [Int], log: Store) {
  for line in parse_lines(page) {
    writer = Writer.from_name(line.name) else panic("a line names its source")
    expect line.first == told[Int(writer)] + 1
    told[Int(writer)] = line.last
    if line.fate is :dropped {
      expect log.sources.any(each => each.name == line.name and line.last <= each.history.dropped)
    } else {
      expect line.fate == :shown(text_for(writer, line.last))
    }
  }
}

test "each record is shown once, or named once as dropped if it really was" (steps: Steps) {
  limit = 7_000
  var log = new_store(limit), view = List<Source>(), feed = Feed(Selection {}, Position {})
  var sent = [0, 0], told = [0, 0]
  for step in steps + [:look, :page] {
    match step {
      :send(writer, count) => for _ in 0..count {
        record = text_for(writer, sent[Int(writer)] + 1).into_bytes()
        sent[Int(writer)] += log.receive(writer.name, [record], Clock.now())
      }
      :send_huge(writer) => {
        sent[Int(writer)] += log.receive(writer.name, [List.filled(8_000, u8('x'))], Clock.now())
      }
      :look => view = log.sources
      :page => check_page(feed.next_page(dir, view, name => log.settled(name)), edit told, log)
      :resume | :restart => {
        if step is :restart { log = new_store(limit) }
        view = log.sources
        feed = Feed(Selection {}, feed.position)
      }
    }
  }

  expect told == sent
}

// Reads all that follows a saved position, and moves that on.
fn resume(edit position: Position, edit log: Store) -> Text {
  var feed = Feed(Selection {}, position)
  view = copy log.sources
  page = feed.next_page(dir, view, name => log.settled(name))
  position = feed.position
  page.utf8_lossy()
}

// Leaves a record that reads back but isn't on the disk, if its sync is the change that fails.
fn kill_after_failure(edit log: Store, good_changes: Int) {
  Fs.failing_changes = [good_changes, 0]
  send_word(edit log, "unconfirmed") catch _ {}
  Fs.failing_changes = []
  Disk.kill_process()
  Disk.lose_added_bytes()
}

test "a reader skips nothing after a failed sync, a kill and a power cut" {
  limit = 1 << 20
  var log = new_store(limit), position = Position {}
  send_word(edit log, "before")
  kill_after_failure(edit log, 1)
  log = new_store(limit)
  expect resume(edit position, edit log).ends_with("unconfirmed\n")

  Disk.restart(each(0..4))
  log = new_store(limit)
  send_word(edit log, "after")
  expect resume(edit position, edit log).ends_with("after\n")
}

type Mishap = restart | failed_sync | power_cut

test "after any mishaps, a reader is shown the next confirmed record" {
  limit = 1 << 20
  var log = new_store(limit), position = Position {}
  send_word(edit log, "before")
  for _ in 0..3 {
    match each(Mishap.all) {
      :restart => {}
      :failed_sync => kill_after_failure(edit log, each(0..4))
      :power_cut => Disk.restart(each(0..3))
    }

    log = new_store(limit)
    if each(true, false) { _ = resume(edit position, edit log) }  // The reader may be away.
  }

  send_word(edit log, "after")
  expect resume(edit position, edit log).ends_with("after\n")
}
