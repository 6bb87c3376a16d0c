import file_details
import io
import server/scenarios { CommandResult, HostProcess }
import ./lines { fates, parse_lines, untimed }
import ./log_format
import ./scenes {
  Counts, StatusRow, counts, file_text, numbered, read_log, read_output, run, send, seq, start,
  start_daemon, status, stop, tamper_with, with_machine,
}

with scenarios

test "status shows the books that the folder holds" {
  with_machine(() => {
    scenarios.write_file("logs/web/000000000001.log", "")
    scenarios.write_file("logs/api/000000000008.log", "")
    for name in ["web", "api"] { scenarios.write_file("logs/{name}/id", "0123456789abcdef") }
    _ = start_daemon("--limit 1M --share web=24K")
    expect run("status") == CommandResult {
      stdout: """
        SOURCE  RECEIVED  KEPT  DROPPED  BYTES    SHARE
        api            7     0        7      0  1024000
        web            0     0        0      0    24576

        """,
    }
  })
}

test "a second daemon may use neither the folder nor the socket" {
  with_machine(() => {
    first = start_daemon()
    expect run("serve --dir logs --limit 1M")
      == CommandResult { exit_code: 1, stderr: "logsink: another daemon is using logs\n" }
    expect run("serve --dir other --limit 1M").exit_code == 1
    expect run("status").exit_code == 0

    stop(first)
    expect run("status").exit_code == 1
    _ = start_daemon()
    expect run("status").exit_code == 0
  })
}

test "sizes and shares that make no sense are refused" {
  (flags, message) = each(
    ("--limit lots", "must be a size"),
    ("--limit 1M --share a=600K --share b=600K", "the shares add up to more than --limit"),
    ("--limit 1M --share a=1K --share a=2K", "--share names a source twice"),
    ("--limit 1M --share a/b=1K", "has to be 1 to 64 letters"),
  )

  with_machine(() => {
    result = run("serve --dir logs {flags}")
    expect result.exit_code == 2 and result.stderr.contains(message)
  })
}

const first_file = "logs/a/000000000001.log"

// Returns what a reader is shown of `numbered(word, count)`, sent after record number `after`.
fn shown(word: Str, count: Size, after: Size = 0) -> List<Text> {
  List.filled_by(count, n => "a {after + n + 1} | {word} {n + 1}")
}

// Starts a daemon that has 100 records, which a reader has seen.
fn start_with_100_lines() -> HostProcess {
  daemon = start_daemon()
  send("a", numbered("line", 100))
  expect read_log("--position p") == shown("line", 100)
  daemon
}

test "a last record that's changed after a stop keeps its number" {
  with_machine(() => {
    stop(start_with_100_lines())
    tamper_with(first_file, "line 100", "lime 100")
    _ = start_daemon()
    expect counts("a").received == 100
    expect read_log() == shown("line", 99) + ["-- a: 1 record unreadable (100 to 100)"]
    send("a", "new\n")
    expect read_log("--position p") == ["a 101 | new"]
  })
}

test "records that are emptied before a stop keep their numbers" {
  with_machine(() => {
    daemon = start_with_100_lines()
    scenarios.write_file(first_file, "")
    stop(daemon)
    _ = start_daemon()
    expect counts("a").received == 100
    send("a", numbered("new", 120))
    expect read_log("--position p") == shown("new", 120, after: 100)
    expect read_log() == ["-- a: 100 records dropped (1 to 100)"] + shown("new", 120, after: 100)
  })
}

test "records that are cut short after a stop keep their numbers" {
  with_machine(() => {
    stop(start_with_100_lines())
    text = file_text(first_file)
    (before_cut, _) = text.cut_text("line 99\n")
    scenarios.write_file(first_file, before_cut)
    _ = start_daemon()
    expect read_log() == shown("line", 98) + ["-- a: 2 records unreadable (99 to 100)"]
    send("a", "new\n")
    expect read_log("--position p") == ["a 101 | new"]
  })
}

test "a record that's changed while the daemon runs costs no other, though a write follows" {
  changed = each("50", "line fifty")
  with_machine(() => {
    daemon = start_with_100_lines()
    tamper_with(first_file, "line 50", changed)
    send("a", "line 101\n")
    stop(daemon)
    _ = start_daemon()
    all = shown("line", 101)
    expect read_log() == all[..49] + ["-- a: 1 record unreadable (50 to 50)"] + all[50..]
  })
}

test "stops and starts that harm nothing change nothing" {
  with_machine(() => {
    var daemon = start_with_100_lines()
    books = StatusRow {
      name: "a",
      counts: Counts { received: 100, kept: 100, dropped: 0 },
      bytes: file_text(first_file).size,
      share: 1 << 20,
    }

    expect books.bytes == 4984  // 100 headers, texts and newlines
    for _ in 0..5 {
      stop(daemon)
      daemon = start_daemon()
    }

    expect status() == [books]
    expect read_log() == shown("line", 100) and read_log("--position p") == []
  })
}

type Harm = overwritten | lengthened | cut_short | emptied | removed
data Damage { harm: Harm, from_end: u8, extra_bytes: u8 }
type Few = Int where 1 <= it <= 4
type Step = send(Few) | harm(Damage) | read | restart(while_stopped: Damage?)
type Steps = List<Step> where it.size <= 8

// Returns the path and contents of each log file that isn't empty, oldest first.
fn log_files() -> List<(Text, List<u8>)> {
  files = scenarios.main_host().edit_disk(disk => copy disk.files)
  files
    .filter_map((path, bytes) => if path.ends_with(".log") and bytes.size > 0 {
      (copy path, copy bytes)
    } else {
      none
    })
    .sorted()
}

// Returns the number of each whole record, wherever it begins.
fn whole_records(bytes: [u8]) -> Set<Size> {
  var numbers = Set<Size>()
  for at in 0..bytes.size {
    if log_format.parse(bytes[at..]) is some(entry) { numbers.add(entry.number) }
  }

  numbers
}

// Harms the file that holds the newest records, and adds those that this spoils to `spoiled`.
fn Damage.apply(self, edit spoiled: Set<Size>) {
  files = log_files()
  (path, bytes) = files.last() else return
  at = bytes.size - 1 - Int(@from_end) % bytes.size
  end = min(at + 1 + Int(@extra_bytes), bytes.size)
  line_end = at + bytes[at..].find_or_end('\n')
  harmed = match @harm {
    :overwritten => concat([bytes[..at], "#".repeat(end - at), bytes[end..]])
    :lengthened => concat([bytes[..line_end], "#".repeat(1 + Int(@extra_bytes)), bytes[line_end..]])
    :cut_short => copy bytes[..at]
    :emptied | :removed => []
  }

  spoiled.add_all(whole_records(bytes).difference(whole_records(harmed)))
  if @harm is :removed { scenarios.remove_file(path) } else { scenarios.write_file(path, harmed) }
}

// Returns whether a `read` shows each record after the first `seen`. One that it shows has to be
// the one that was sent with its number.
fn is_each_shown(options: Str, seen: Size) -> List<Bool> {
  account = fates(parse_lines(read_output(options)), "a", seen)
  for at, fate in account {
    if fate is :shown(text) { expect text == "line {seen + at + 1}" }
  }

  account.map(fate => fate is :shown(_))
}

test "whatever harm is done between clean stops, each number keeps its record" (steps: Steps) {
  set_time_limit(120s)
  with_machine(() => {
    var daemon = start_daemon(), sent = 0, followed = List<Bool>(), spoiled = Set<Size>()
    for step in [Step.send(3)] + steps + [Step.restart(none), Step.send(1), Step.read] {
      match step {
        :send(count) => {
          lines = List.filled_by(count, n => "line {sent + n + 1}\n")
          send("a", lines.join(""))
          sent += count
        }
        :harm(damage) => damage.apply(edit spoiled)
        :read => {
          followed += is_each_shown("--position p", followed.size)
          expect followed.size == sent
        }
        :restart(while_stopped) => {
          stop(daemon)
          if while_stopped is some(damage) { damage.apply(edit spoiled) }
          daemon = start_daemon()
        }
      }

      expect counts("a").received == sent
    }

    expect followed.last() == true

    // A new reader is shown every record but those that the harm itself spoiled.
    expect is_each_shown("", seen: 0) == List.filled_by(sent, at => not spoiled.has(at + 1))
  })
}

test "a stop that can't save the counts says so, and loses no record" {
  with_machine(() => {
    daemon = start_with_100_lines()
    scenarios.set_disk_fault(:error)
    daemon.signal(:term)
    expect daemon.wait_for_exit(10s) == 1 and daemon.stderr().contains("stopped before")

    scenarios.set_disk_fault(:ok)
    _ = start_daemon()
    expect read_log() == shown("line", 100)
  })
}

test "another program's dated logs are left alone, and their folder isn't a source" {
  with_machine(() => {
    nightly = seq(1000)
    theirs: List<Text> = ["20270106030000.log", "20270107030000.log"]
    scenarios.main_host().run_function(() => io.make_private_folders("logs"))
    for name in theirs { scenarios.write_file("logs/backup/{name}", nightly) }

    daemon = start_daemon("--limit 64K")
    send("a", seq(5000))
    expect status().map(row => (copy row.name, row.counts.received, row.share))
      == [("a", 5000, 64 << 10)]

    for flags in ["--wait 2s", ""] {
      refused = run("send backup {flags}", "x\n")
      expect refused.exit_code == 1 and refused.stderr.contains("logs/backup")
    }

    stop(daemon)
    stop(start_daemon("--limit 64K"))
    expect scenarios.main_host().run_function(() => io.list_names("logs/backup")) == theirs
    for name in theirs { expect scenarios.read_file("logs/backup/{name}") == nightly }
  })
}

fn on_machine(act: fn() fails io.Error) {
  scenarios.main_host().run_function(() => act() catch e { panic("{e}") })
}

fn mode_of(path: Path) -> Int? {
  scenarios.main_host().run_function(() => file_details.metadata(path, follow: false))?.mode
}

// Returns the contents of each file in the log's folder.
fn folder_contents() -> Map<Text, List<u8>> {
  var files = scenarios.main_host().edit_disk(disk => copy disk.files)
  files.retain((path, _) => path.starts_with("logs/"))
  files
}

const second_daemon = "--socket other serve --dir logs --limit 1M"

test "a folder that's moved or removed comes back private, and for the same daemon" {
  is_moved = each(true, false)
  with_machine(() => {
    _ = start_daemon()
    send("a", "one\n")
    on_machine(() => if is_moved { io.rename("logs", "logs.old") } else { io.remove_tree("logs") })
    send("a", "two\n")
    expect mode_of("logs") == 0o700
    expect read_log() == ["-- a: 1 record dropped (1 to 1)", "a 2 | two"]
    expect scenarios.run_command(second_daemon)
      == CommandResult { exit_code: 1, stderr: "logsink: another daemon is using logs\n" }
  })
}

test "a daemon whose folder another has taken changes nothing there, and its writers wait" {
  with_machine(() => {
    first = start_daemon()
    send("a", "one\n")
    on_machine(() => io.rename("logs", "logs.old"))
    second = scenarios.start_command(second_daemon)
    expect scenarios.becomes_true(10s, () => second.stdout() == "ready\n")
    expect scenarios.run_command("--socket other send {each("a", "b")}", "theirs\n").exit_code == 0

    theirs = folder_contents()
    writer = start("send a --wait 2s")
    writer.type_text("two\n")
    writer.close_input()
    expect writer.wait_for_exit(1s) is none and writer.wait_for_exit(5s) == 1
    expect writer.stderr().contains("another daemon is using logs")
    expect not run("read").stdout.contains("theirs")
    first.signal(:term)
    expect first.wait_for_exit(10s) == 1 and folder_contents() == theirs
  })
}

test "a folder that someone puts in the log's place is made private, and keeps every count" {
  with_machine(() => {
    daemon = start_daemon()
    for name in ["a", "b"] { send("{name}", "one\n") }
    follower = start("read a --follow")
    scenarios.wait(1s)
    on_machine(() => {
      io.rename("logs", "logs.old")
      io.make_folders("logs")
    })

    send("a", "two\n")
    expect mode_of("logs") == 0o700
    scenarios.wait(1s)
    expect untimed(follower.stdout()) == ["a 1 | one", "a 2 | two"]
    daemon.signal(:kill)
    _ = start_daemon()
    expect counts("b") == Counts { received: 1, kept: 0, dropped: 1 }
  })
}

test "a daemon goes on in a copy of its folder, unless another has added records to that" {
  is_added_to = each(true, false)
  with_machine(() => {
    _ = start_daemon()
    send("a", "one\n")
    files = folder_contents()
    on_machine(() => io.rename("logs", "logs.old"))
    for path, bytes in files { scenarios.write_file(path, bytes) }
    if is_added_to {
      second = scenarios.start_command(second_daemon)
      expect scenarios.run_command("--socket other send a", "theirs\n").exit_code == 0
      stop(second)
      theirs = folder_contents()
      expect run("send a --wait 2s", "two\n").exit_code == 1 and folder_contents() == theirs
    } else {
      send("a", "two\n")
      expect read_log() == ["a 1 | one", "a 2 | two"]
    }
  })
}

type Rival = left | right
type Upset = start(Rival) | send(Rival) | stop(Rival) | move_folder | remove_folder
type Upsets = List<Upset> where it.size <= 10

test "whenever the folder goes, it's private and one daemon changes it" (upsets: Upsets) {
  set_time_limit(120s)
  with_machine(() => {
    var running = Map<Rival, HostProcess>(), holder: Rival? = none
    for at, upset in [Upset.start(:left), Upset.send(:left)] + upsets {
      before = folder_contents()

      // A daemon that has lost its folder may only have one in which no other has a log.
      is_free = holder is none and before.is_empty()
      match upset {
        :start(rival) if not running.has(rival) => {
          daemon = scenarios.start_command("--socket {rival.name} serve --dir logs --limit 12K")
          expect daemon.wait_for_exit(1s) == if holder is none { none } else { 1 }
          if holder is none { (running[rival], holder) = (daemon, rival) }
        }
        :send(rival) if running.has(rival) => {
          if is_free { holder = rival }
          input = numbered("x".repeat(1000), 8)
          sent = scenarios.run_command("--socket {rival.name} send a --wait 2s", input)
          expect sent.exit_code == if holder == rival { 0 } else { 1 }
          expect holder == rival or folder_contents() == before
        }
        :stop(rival) => {
          daemon = running.swap_remove(rival) else continue
          daemon.signal(:term)
          exit_code = daemon.wait_for_exit(10s)
          expect exit_code == if holder == rival or is_free { 0 } else { 1 }
          expect exit_code == 0 or folder_contents() == before
          if holder == rival { holder = none }
        }
        :move_folder | :remove_folder if mode_of("logs") is not none => {
          on_machine(() => if upset is :move_folder {
            io.rename("logs", "./old{at}")
          } else {
            io.remove_tree("logs")
          })

          holder = none
        }
        else => {}
      }

      expect mode_of("logs") is none | some(0o700)
      expect folder_contents()
          .filter_map((path, bytes) => if path.ends_with(".log") { bytes.size } else { none })
          .sum()
        <= 12 << 10
    }
  })
}
