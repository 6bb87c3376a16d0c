// Searches, as a user makes them.
import server/scenarios { CommandResult, becomes_true, wait }
import ./scenes { run, start, start_daemon, stop, untimed, with_machine }

with scenarios

fn found(options: Str) -> List<Text> {
  result = run("read {options}")
  expect result.exit_code == 0 and result.stderr == ""
  untimed(result.stdout)
}

fn send(name: Str, lines: [Str]) {
  expect run("send {name}", lines.join("\n") + "\n").exit_code == 0
}

const trace: List<Text> = [
  "web 2 | Traceback (most recent call last):",
  `web 2 +   File "shop.py", line 8, in sell`,
  "web 2 + KeyError: 'sku-4411'",
]

fn send_requests() {
  send("web", ["GET /a"] + trace.map(line => line[8..]) + ["GET /b", "error: disk"])
}

test "a match on any line of a record's text selects all of it" {
  with_machine(() => {
    _ = start_daemon()
    send_requests()
    expect found("--match sku-4411") == trace
    expect found("--match error") == ["web 4 | error: disk"]
    expect found("--match error --ignore-case") == trace + ["web 4 | error: disk"]
    expect found("--match /a --match /b") == ["web 1 | GET /a", "web 3 | GET /b"]
    expect found("--match -4411") == trace
    for text in ["web", "'GET .'", "Z", "3", "--follow"] { expect found("--match {text}") == [] }
  })
}

test "a position moves past what didn't match, and belongs to its search" {
  with_machine(() => {
    _ = start_daemon()
    send("a", ["ok 1"])
    expect found("--match bad --match worse --position p") == []
    saved = scenarios.read_file("p") else panic("it has moved")
    expect saved.contains(`"seen":1`)

    send("a", ["bad 2", "ok 3"])
    for other in ["", "--match bad", "--match bad --match worse --ignore-case", "--new"] {
      expect run("read {other} --position p") == CommandResult {
        exit_code: 1,
        stderr: "logsink: \"p\" belongs to another search, with --match 'bad' --match 'worse'\n",
      }

      expect scenarios.read_file("p") == saved
    }

    expect found("--match worse --match bad --match worse --position p") == ["a 2 | bad 2"]
    expect found("--match bad --match worse --position p") == []
  })
}

test "a position that was saved without --match works only without it" {
  with_machine(() => {
    _ = start_daemon()
    send("a", ["bad 1", "bad 2"])
    id = scenarios.read_file("logs/a/id") else panic("a source has an id")
    scenarios.write_file("p", "\{\"sources\":\{\"a\":\{\"id\":\"{id}\",\"seen\":1}}}\n")
    expect run("read --match bad --position p") == CommandResult {
      exit_code: 1,
      stderr: "logsink: \"p\" belongs to another search, with no --match\n",
    }

    expect found("--position p") == ["a 2 | bad 2"]
    expect scenarios.read_file("p") == "\{\"sources\":\{\"a\":\{\"id\":\"{id}\",\"seen\":2}}}\n"
  })
}

test "wrong command lines exit with 2" {
  with_machine(() => {
    for options in ["--match ''", "--match a --match ''", "--ignore-case"] {
      expect run("read {options}").exit_code == 2
    }
  })
}
