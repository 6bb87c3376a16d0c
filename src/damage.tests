// Damage to a source's files, before or after a clean stop, changes no count and no record's
// number.
import io
import server/scenarios { HostProcess }
import ./lines { fates, parse_lines }
import ./log_format
import ./scenes {
  Counts, StatusRow, counts, file_text, numbered, on_machine, read_log, read_output, send,
  start_daemon, status, stop, tamper_with, with_machine,
}

with scenarios

const first_file = "logs/a/000000000001.log"

// Returns what a reader is shown of `numbered(word, count)`, sent after record number `after`.
fn shown(word: Str, count: Size, after: Size = 0) -> List<Text> {
  List.filled_by(count, n => "a {after + n + 1} | {word} {n + 1}")
}

// Starts a daemon that has 100 records, which a reader has seen.
fn start_with_100_lines() -> HostProcess {
  daemon = start_daemon()
  send("a", numbered("line", 100))
  expect read_log("--position p") == shown("line", 100)
  daemon
}

test "a last record that's changed after a stop keeps its number" {
  with_machine(() => {
    stop(start_with_100_lines())
    tamper_with(first_file, "line 100", "lime 100")
    _ = start_daemon()
    expect counts("a").received == 100
    expect read_log() == shown("line", 99) + ["-- a: 1 record unreadable (100 to 100)"]
    send("a", "new\n")
    expect read_log("--position p") == ["a 101 | new"]
  })
}

test "records that are emptied before a stop keep their numbers" {
  with_machine(() => {
    daemon = start_with_100_lines()
    scenarios.write_file(first_file, "")
    stop(daemon)
    _ = start_daemon()
    expect counts("a").received == 100
    send("a", numbered("new", 120))
    expect read_log("--position p") == shown("new", 120, after: 100)
    expect read_log() == ["-- a: 100 records dropped (1 to 100)"] + shown("new", 120, after: 100)
  })
}

test "records that are cut short after a stop keep their numbers" {
  with_machine(() => {
    stop(start_with_100_lines())
    text = file_text(first_file)
    (before_cut, _) = text.cut_text("line 99\n")
    scenarios.write_file(first_file, before_cut)
    _ = start_daemon()
    expect read_log() == shown("line", 98) + ["-- a: 2 records unreadable (99 to 100)"]
    send("a", "new\n")
    expect read_log("--position p") == ["a 101 | new"]
  })
}

test "a record that's changed while the daemon runs costs no other, though a write follows" {
  changed = each("50", "line fifty")
  with_machine(() => {
    daemon = start_with_100_lines()
    tamper_with(first_file, "line 50", changed)
    send("a", "line 101\n")
    stop(daemon)
    _ = start_daemon()
    all = shown("line", 101)
    expect read_log() == all[..49] + ["-- a: 1 record unreadable (50 to 50)"] + all[50..]
  })
}

test "stops and starts that harm nothing change nothing" {
  with_machine(() => {
    var daemon = start_with_100_lines()
    books = StatusRow {
      name: "a",
      counts: Counts { received: 100, kept: 100, dropped: 0 },
      bytes: file_text(first_file).size,
      share: 1 << 20,
    }

    expect books.bytes == 4984  // 100 headers, texts and newlines
    for _ in 0..5 {
      stop(daemon)
      daemon = start_daemon()
    }

    expect status() == [books]
    expect read_log() == shown("line", 100) and read_log("--position p") == []
  })
}

type Harm = overwritten | lengthened | cut_short | emptied | removed
data Damage { harm: Harm, from_end: u8, extra_bytes: u8 }
type Few = Int where 1 <= it <= 4
type Step = send(Few) | harm(Damage) | read | restart(while_stopped: Damage?)
type Steps = List<Step> where it.size <= 8

// Returns the path and contents of each log file that isn't empty, oldest first.
fn log_files() -> List<(Text, List<u8>)> {
  files = scenarios.main_host().edit_disk(disk => copy disk.files)
  files
    .filter_map((path, bytes) => if path.ends_with(".log") and bytes.size > 0 {
      (copy path, copy bytes)
    } else {
      none
    })
    .sorted()
}

// Returns the number of each whole record, wherever it begins.
fn whole_records(bytes: [u8]) -> Set<Size> {
  var numbers = Set<Size>()
  for at in 0..bytes.size {
    if log_format.parse(bytes[at..]) is some(entry) { numbers.add(entry.number) }
  }

  numbers
}

// Harms the file that holds the newest records, and adds those that this spoils to `spoiled`.
fn Damage.apply(self, edit spoiled: Set<Size>) {
  files = log_files()
  (path, bytes) = files.last() else return
  at = bytes.size - 1 - Int(@from_end) % bytes.size
  end = min(at + 1 + Int(@extra_bytes), bytes.size)
  line_end = at + bytes[at..].find_or_end('\n')
  harmed = match @harm {
    :overwritten => concat([bytes[..at], "#".repeat(end - at), bytes[end..]])
    :lengthened => concat([bytes[..line_end], "#".repeat(1 + Int(@extra_bytes)), bytes[line_end..]])
    :cut_short => copy bytes[..at]
    :emptied | :removed => []
  }

  spoiled.add_all(whole_records(bytes).difference(whole_records(harmed)))
  if @harm is :removed { scenarios.remove_file(path) } else { scenarios.write_file(path, harmed) }
}

// Returns whether a `read` shows each record after the first `seen`. One that it shows has to be
// the one that was sent with its number.
fn is_each_shown(options: Str, seen: Size) -> List<Bool> {
  account = fates(parse_lines(read_output(options)), "a", seen)
  for at, fate in account {
    if fate is :shown(text) { expect text == "line {seen + at + 1}" }
  }

  account.map(fate => fate is :shown(_))
}

test "whatever harm is done between clean stops, each number keeps its record" (steps: Steps) {
  set_time_limit(120s)
  with_machine(() => {
    var daemon = start_daemon(), sent = 0, followed = List<Bool>(), spoiled = Set<Size>()
    for step in [Step.send(3)] + steps + [Step.restart(none), Step.send(1), Step.read] {
      match step {
        :send(count) => {
          lines = List.filled_by(count, n => "line {sent + n + 1}\n")
          send("a", lines.join(""))
          sent += count
        }
        :harm(damage) => damage.apply(edit spoiled)
        :read => {
          followed += is_each_shown("--position p", followed.size)
          expect followed.size == sent
        }
        :restart(while_stopped) => {
          stop(daemon)
          if while_stopped is some(damage) { damage.apply(edit spoiled) }
          daemon = start_daemon()
        }
      }

      expect counts("a").received == sent
    }

    expect followed.last() == true

    // A new reader is shown every record but those that the harm itself spoiled.
    expect is_each_shown("", seen: 0) == List.filled_by(sent, at => not spoiled.has(at + 1))
  })
}

test "a stop that can't save the counts says so, and loses no record" {
  with_machine(() => {
    daemon = start_with_100_lines()
    scenarios.set_disk_fault(:error)
    daemon.signal(:term)
    expect daemon.wait_for_exit(10s) == 1 and daemon.stderr().contains("stopped before")

    scenarios.set_disk_fault(:ok)
    _ = start_daemon()
    expect read_log() == shown("line", 100)
  })
}

test "records whose file someone has removed are named as unreadable" {
  with_machine(() => {
    _ = start_daemon("--limit 100K")
    send("api", "{"x".repeat(5000)}\nlast\n")
    on_machine(() => io.remove("logs/api/000000000001.log"))
    expect read_log() == ["-- api: 1 record unreadable (1 to 1)", "api 2 | last"]
  })
}
