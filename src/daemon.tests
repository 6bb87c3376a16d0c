import server/scenarios { CommandResult, HostProcess }
import ./scenes { counts, numbered, run, start_daemon, stop, untimed, with_machine }

with scenarios

test "status shows the books that the folder holds" {
  with_machine(() => {
    scenarios.write_file("logs/web/000000000001.log", "")
    scenarios.write_file("logs/api/000000000008.log", "")
    _ = start_daemon("--limit 1M --share web=24K")
    expect run("status") == CommandResult {
      stdout: """
        SOURCE  RECEIVED  KEPT  DROPPED  BYTES    SHARE
        api            7     0        7      0  1024000
        web            0     0        0      0    24576

        """,
    }
  })
}

test "a second daemon may use neither the folder nor the socket" {
  with_machine(() => {
    first = start_daemon()
    expect run("serve --dir logs --limit 1M")
      == CommandResult { exit_code: 1, stderr: "logsink: another daemon is using logs\n" }
    expect run("serve --dir other --limit 1M").exit_code == 1
    expect run("status").exit_code == 0

    stop(first)
    expect run("status").exit_code == 1
    _ = start_daemon()
    expect run("status").exit_code == 0
  })
}

test "sizes and shares that make no sense are refused" {
  (flags, message) = each(
    ("--limit lots", "must be a size"),
    ("--limit 1M --share a=600K --share b=600K", "the shares add up to more than --limit"),
    ("--limit 1M --share a=1K --share a=2K", "--share names a source twice"),
    ("--limit 1M --share a/b=1K", "has to be 1 to 64 letters"),
  )

  with_machine(() => {
    result = run("serve --dir logs {flags}")
    expect result.exit_code == 2 and result.stderr.contains(message)
  })
}

const first_file = "logs/a/000000000001.log"

fn first_file_text() -> Text {
  scenarios.read_file(first_file) else panic("it has been written")
}

fn read_all() -> List<Text> { untimed(run("read").stdout) }
fn read_on() -> List<Text> { untimed(run("read --position p").stdout) }

// Returns what a reader is shown of `numbered(word, count)`, sent after record number `after`.
fn shown(word: Str, count: Size, after: Size = 0) -> List<Text> {
  List.filled_by(count, n => "a {after + n + 1} | {word} {n + 1}")
}

// Starts a daemon that has 100 records, which a reader has seen.
fn start_with_100_lines() -> HostProcess {
  daemon = start_daemon()
  expect run("send a", numbered("line", 100)).exit_code == 0
  expect read_on() == shown("line", 100)
  daemon
}

test "a last record that's changed after a stop keeps its number" {
  with_machine(() => {
    stop(start_with_100_lines())
    scenarios.write_file(first_file, first_file_text().replace("line 100", "lime 100"))
    _ = start_daemon()
    expect counts("a").received == 100
    expect read_all() == shown("line", 99) + ["-- a: 1 record unreadable (100 to 100)"]
    _ = run("send a", "new\n")
    expect read_on() == ["a 101 | new"]
  })
}

test "records that are emptied before a stop keep their numbers" {
  with_machine(() => {
    daemon = start_with_100_lines()
    scenarios.write_file(first_file, "")
    stop(daemon)
    _ = start_daemon()
    expect counts("a").received == 100
    _ = run("send a", numbered("new", 120))
    expect read_on() == shown("new", 120, after: 100)
    expect read_all() == ["-- a: 100 records dropped (1 to 100)"] + shown("new", 120, after: 100)
  })
}

test "records that are cut short after a stop keep their numbers" {
  with_machine(() => {
    stop(start_with_100_lines())
    scenarios.write_file(first_file, first_file_text()[..4984 - 60])
    _ = start_daemon()
    expect read_all() == shown("line", 98) + ["-- a: 2 records unreadable (99 to 100)"]
    _ = run("send a", "new\n")
    expect read_on() == ["a 101 | new"]
  })
}

test "stops and starts that harm nothing change nothing" {
  with_machine(() => {
    var daemon = start_with_100_lines()
    for _ in 0..5 {
      stop(daemon)
      daemon = start_daemon()
    }

    expect run("status").stdout.lines()[1].words().list()[..5] == ["a", "100", "100", "0", "4984"]
    expect read_all() == shown("line", 100) and read_on() == []
  })
}
