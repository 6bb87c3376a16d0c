// `read --position`. search.tests has how a position goes with a search.
import server/scenarios { CommandResult }
import ./scenes {
  counts, file_text, numbered, read_log, run, send, start, start_daemon, stop, with_machine,
}

with scenarios

test "a saved position outlasts rotations and restarts" {
  with_machine(() => {
    daemon = start_daemon("--limit 100K")
    send("api", "first\n")
    expect read_log("--position place") == ["api 1 | first"]
    expect read_log("--position place") == []

    send("api", numbered("line", 300))
    stop(daemon)
    _ = start_daemon("--limit 100K")
    send("web", "hello\n")
    expect read_log("--position place")
      == List.filled_by(300, n => "api {n + 2} | line {n + 1}") + ["web 1 | hello"]
  })
}

test "a reader that comes back late is told just what it missed" {
  with_machine(() => {
    _ = start_daemon("--limit 10K")
    send("api", numbered("early", 10))
    _ = read_log("--position place")
    send("api", numbered("late", 500))
    books = counts("api")
    lines = read_log("--position place")
    expect lines[0] == "-- api: {books.dropped - 10} records dropped (11 to {books.dropped})"
    expect lines.size == 1 + books.kept
  })
}

test "reading one source leaves the position in the others where it was" {
  with_machine(() => {
    _ = start_daemon()
    for name in ["api", "web"] { send("{name}", "a\n") }
    expect read_log("web --position place") == ["web 1 | a"]
    expect read_log("api --position place") == ["api 1 | a"]
    expect read_log("--position place") == []
  })
}

test "a position from a log that was deleted, or from its future, skips nothing" {
  with_machine(() => {
    _ = start_daemon()
    send("api", "a\nb\n")
    id = file_text("logs/api/id")
    mark = each(`{"id":"another","seen":1}`, "\{\"id\":\"{id}\",\"seen\":3}")
    scenarios.write_file("place", "\{\"sources\":\{\"api\":{mark}}}")
    expect read_log("--position place")
      == ["-- api: its log was replaced, so it's read from the start", "api 1 | a", "api 2 | b"]
    expect read_log("--position place") == []
  })
}

test "a file that isn't a position is refused, and isn't overwritten" {
  with_machine(() => {
    _ = start_daemon()
    send("api", "a\n")
    contents = each("", "my notes", `{"name":"my project"}`)
    scenarios.write_file("place", contents)
    expect run("read --position place")
      == CommandResult { exit_code: 1, stderr: "logsink: \"place\" doesn't hold a position\n" }
    expect scenarios.read_file("place") == contents
  })
}

test "the position doesn't move past what couldn't be printed" {
  with_machine(() => {
    _ = start_daemon()
    send("api", "a\n")
    reader = start("read --position place")
    reader.close_output()
    expect reader.wait_for_exit(1s) == 141 and reader.stderr() == ""
    expect read_log("--position place") == ["api 1 | a"]
  })
}

test "--new skips what's there, but nothing that arrives after its first run" {
  with_machine(() => {
    _ = start_daemon()
    send("api", "old\n")
    expect read_log("--new --position place") == []
    for name in ["api", "web"] { send("{name}", "new\n") }
    expect read_log("--new --position place") == ["api 2 | new", "web 1 | new"]
  })
}
