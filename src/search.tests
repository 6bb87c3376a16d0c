// Searches, as a user makes them.
import time
import server/scenarios { CommandResult, becomes_true, wait }
import ./lines { parse_lines, untimed }
import ./scenes {
  file_text, read_log, read_output, run, send, start, start_daemon, stop, tamper_with, with_machine,
}

with scenarios

const trace: List<Text> = [
  "web 2 | Traceback (most recent call last):",
  `web 2 +   File "shop.py", line 8, in sell`,
  "web 2 + KeyError: 'sku-4411'",
]

fn send_requests() {
  frames = trace.map(line => line["web 2 | ".size..]).join("\n")
  send("web", "GET /a\n{frames}\nGET /b\nerror: disk\n")
}

test "a match on any line of a record's text selects all of it" {
  with_machine(() => {
    _ = start_daemon()
    send_requests()
    expect read_log("--match sku-4411") == trace
    expect read_log("--match error") == ["web 4 | error: disk"]
    expect read_log("--match error --ignore-case") == trace + ["web 4 | error: disk"]
    expect read_log("--match /a --match /b") == ["web 1 | GET /a", "web 3 | GET /b"]
    expect read_log("--last 3") == trace + ["web 3 | GET /b", "web 4 | error: disk"]
    expect read_log("--match -4411") == trace
    for text in ["web", "'GET .'", "Z", "3", "--follow"] { expect read_log("--match {text}") == [] }
  })
}

test "a position moves past what didn't match, and belongs to its search" {
  with_machine(() => {
    _ = start_daemon()
    send("a", "ok 1\n")
    expect read_log("--match bad --match worse --position p") == []
    saved = file_text("p")
    expect saved.contains(`"seen":1`)

    send("a", "bad 2\nok 3\n")
    for other in ["", "--match bad", "--match bad --match worse --ignore-case", "--new"] {
      expect run("read {other} --position p") == CommandResult {
        exit_code: 1,
        stderr: "logsink: \"p\" belongs to another search, with --match 'bad' --match 'worse'\n",
      }

      expect scenarios.read_file("p") == saved
    }

    expect read_log("--match worse --match bad --match worse --position p") == ["a 2 | bad 2"]
    expect read_log("--match bad --match worse --position p") == []
  })
}

test "a position that was saved without --match works only without it" {
  with_machine(() => {
    _ = start_daemon()
    send("a", "bad 1\nbad 2\n")
    id = file_text("logs/a/id")
    scenarios.write_file("p", "\{\"sources\":\{\"a\":\{\"id\":\"{id}\",\"seen\":1}}}\n")
    expect run("read --match bad --position p") == CommandResult {
      exit_code: 1,
      stderr: "logsink: \"p\" belongs to another search, with no --match\n",
    }

    expect read_log("--position p") == ["a 2 | bad 2"]
    expect scenarios.read_file("p") == "\{\"sources\":\{\"a\":\{\"id\":\"{id}\",\"seen\":2}}}\n"
  })
}

// Returns the time of each of a source's readable records, by its number.
fn times_of(name: Str) -> Map<Int, Text> {
  var times = Map<Int, Text>()
  for line in parse_lines(read_output(name)) {
    if line.time is some(saved) { times[line.first] = time.Timestamp.of(saved).format_fixed(6) }
  }

  times
}

fn send_one_at_a_time(lines: [Str]) {
  for line in lines {
    send("a", "{line}\n")
    wait(1s)
  }
}

fn send_five_lines() -> Map<Int, Text> {
  send_one_at_a_time(["line 1", "line 2", "line 3", "line 4", "line 5"])
  times_of("a")
}

fn lines(numbers: [Int]) -> List<Text> { numbers.map(n => "a {n} | line {n}") }

test "--since includes its time, and --until doesn't" {
  with_machine(() => {
    _ = start_daemon()
    t = send_five_lines()
    second = time.parse(t[2]) else panic("`read` prints a time")
    an_hour_later = time.Timestamp.of(second + 1h).format_fixed(6).replace("Z", "+01:00")
    for since in [t[2], an_hour_later] {
      expect read_log("--since {since} --until {t[4]}") == lines([2, 3])
    }

    expect read_log("--until {t[4]} --last 1") == lines([3]) and read_log("--last 0") == []
    expect read_log("--since 1h") == lines([1, 2, 3, 4, 5])
    expect read_log("--since 9999999d --until 9999-12-31T23:59:59Z") == lines([1, 2, 3, 4, 5])
    for options in ["--until 1h", "--since {t[2]} --until {t[2]}", "--since 1h --until 1h"] {
      expect read_log(options) == []
    }
  })
}

test "each record is judged by its own time, though the clock was set back" {
  with_machine(() => {
    _ = start_daemon()
    send_one_at_a_time(["line 1", "line 2"])
    scenarios.move_clock(-1h)
    send_one_at_a_time(["line 3"])
    scenarios.move_clock(1h)
    send_one_at_a_time(["line 4"])
    expect read_log("--since 30m") == lines([1, 2, 4])
    expect read_log("--until 30m") == lines([3])
  })
}

test "a dropped record is named if the search could have selected it" {
  with_machine(() => {
    _ = start_daemon("--limit 64K")
    send_one_at_a_time(["x".repeat(3000), "y".repeat(64_000), "end"])
    t = times_of("a")
    all: List<Text> = ["-- a: 1 record dropped (1 to 1)", "a 2 | {"y".repeat(64_000)}", "a 3 | end"]
    expect read_log("--match xxx") == all[..1] and read_log("--until {t[2]}") == all[..1]
    expect read_log("--since {t[2]}") == all and read_log("--since {t[3]}") == all[2..]
    expect read_log("--last 2") == all[1..] and read_log("--last 3") == all
    expect read_log("--last 2 --match end") == all[..1] + all[2..]
  })
}

test "an unreadable record is named unless the times around it rule it out" {
  with_machine(() => {
    daemon = start_daemon()
    t = send_five_lines()
    stop(daemon)
    tamper_with("logs/a/000000000001.log", "line 3", "lime 3")
    _ = start_daemon()

    notice: List<Text> = ["-- a: 1 record unreadable (3 to 3)"]
    expect read_log("--until {t[2]}") == lines([1])
    expect read_log("--until {t[4]}") == lines([1, 2]) + notice
    expect read_log("--since {t[4]}") == notice + lines([4, 5])
    expect read_log("--since {t[5]}") == lines([5])
    expect read_log("--last 2") == lines([4, 5])
    expect read_log("--last 3") == lines([2]) + notice + lines([4, 5])
    expect read_log("--match lime") == notice
  })
}

test "--since only chooses among what's there at the start, even after a restart" {
  with_machine(() => {
    daemon = start_daemon("--limit 10K")
    send("a", "line 1\n")
    follower = start("read --follow --since 9999-01-01T00:00:00Z --match line")
    wait(1s)
    stop(daemon)
    wait(5s)
    _ = start_daemon("--limit 10K")
    send("a", "{"x".repeat(20_000)}\n")
    send("a", "line 3\nother\n")
    wait(3s)
    expect untimed(follower.stdout()) == ["-- a: 1 record dropped (2 to 2)"] + lines([3])
  })
}

test "a first run saves its position though it prints nothing, and then --since is ignored" {
  with_machine(() => {
    _ = start_daemon()
    if each(true, false) { send("b", "old\n") }
    wait(2h)
    expect read_log("--since 1h --position p") == []
    send("a", "line 1\n")
    wait(2h)
    expect read_log("--since 1h --position p") == lines([1])
  })
}

test "--last counts each source's selected records" {
  with_machine(() => {
    _ = start_daemon()
    send("a", "ok 1\nbad 2\nbad 3\nok 4\n")
    send("b", "bad 1\nok 2\n")
    expect read_log("--last 1") == ["a 4 | ok 4", "b 2 | ok 2"]
    expect read_log("--last 1 --match bad") == ["a 3 | bad 3", "b 1 | bad 1"]
    result = run("read b wbe --last 9")
    expect untimed(result.stdout) == ["b 1 | bad 1", "b 2 | ok 2"]
    expect result.exit_code == 0 and result.stderr == "logsink: no source named wbe\n"
  })
}

test "--last is ignored once there's a saved position" {
  with_machine(() => {
    _ = start_daemon()
    command = "--match bad --last 1 --position p"
    send("a", "bad 1\nbad 2\nok 3\n")
    expect read_log(command) == ["a 2 | bad 2"]

    send("a", "bad 4\nok 5\nbad 6\n")
    saved = scenarios.read_file("p")
    for other in ["", "--match ok"] {
      result = run("read {other} --position p")
      expect result.exit_code == 1 and result.stdout == "" and scenarios.read_file("p") == saved
    }

    expect read_log(command) == ["a 4 | bad 4", "a 6 | bad 6"]
    expect read_log(command) == []
  })
}

test "after its last records, a follower is shown every match once, even across a restart" {
  with_machine(() => {
    daemon = start_daemon()
    send("a", "bad 1\nbad 2\nok 3\n")
    follower = start("read --follow --match bad --last 1")
    expect becomes_true(3s, () => untimed(follower.stdout()) == ["a 2 | bad 2"])

    stop(daemon)
    wait(each(0s, 5s))
    _ = start_daemon()
    send("a", "bad 4\nok 5\nbad 6\n")
    send("b", "bad 1\nbad 2\n")
    wait(3m)
    expect untimed(follower.stdout())
      == ["a 2 | bad 2", "a 4 | bad 4", "a 6 | bad 6", "b 1 | bad 1", "b 2 | bad 2"]
  })
}

test "a follower gives up if its texts are more than a request can hold" {
  with_machine(() => {
    _ = start_daemon()
    texts = List.filled_by(17, n => "--match {n}{"x".repeat(128_000)}").join(" ")
    expect run("read --follow {texts}") == CommandResult {
      exit_code: 1,
      stderr: "logsink: the request is too large for the daemon\n",
    }
  })
}

test "a text can match across a record's lines, but not across the cut in a long line" {
  with_machine(() => {
    _ = start_daemon()
    send("a", "{"x".repeat(262_141)}needle\n")
    send("b", "error\n at f\n")
    expect read_log("--match needle") == []
    expect read_log("--match dle") == ["a 2 | dle"]
    expect read_log("--match 'error\n at'") == ["b 1 | error", "b 1 +  at f"]
  })
}
