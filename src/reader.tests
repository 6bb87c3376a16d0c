import server/scenarios { CommandResult, HostProcess, becomes_true, start_command, wait }
import ./lines { untimed }
import ./scenes {
  counts, file_text, numbered, read_log, run, send, start, start_daemon, stop, with_machine,
}

with scenarios

test "sources are merged in the order that their records arrived, or can be picked" {
  with_machine(() => {
    _ = start_daemon()
    expect run("read") == CommandResult {}
    for (name, text) in [("web", "a\n"), ("api", "b\n c\n"), ("web", "d\n"), ("db", "e\n")] {
      send("{name}", text)
    }

    expect read_log() == ["web 1 | a", "api 1 | b", "api 1 +  c", "web 2 | d", "db 1 | e"]
    expect untimed(run("read db web unknown").stdout) == ["web 1 | a", "web 2 | d", "db 1 | e"]
  })
}

test "two writers under one name never mix, within a line or a trace" {
  with_machine(() => {
    _ = start_daemon()
    (ann, bo) = (start("send api"), start("send api"))
    for (writer, text) in [
      (ann, "ann fai"),
      (bo, "bo failed\n"),
      (ann, "led\n at"),
      (bo, " at b\n"),
      (ann, " a\n"),
    ] {
      writer.type_text(text)
      wait(40ms)
    }

    wait(1s)
    expect read_log()
      == ["api 1 | bo failed", "api 1 +  at b", "api 2 | ann failed", "api 2 +  at a"]
  })
}

test "the log begins by naming what was dropped" {
  with_machine(() => {
    _ = start_daemon("--limit 10K")
    send("api", numbered("line", 500))
    dropped = counts("api").dropped
    kept = List.filled_by(500 - dropped, n => "api {dropped + n + 1} | line {dropped + n + 1}")
    expect read_log() == ["-- api: {dropped} records dropped (1 to {dropped})"] + kept
  })
}

test "records whose file someone has removed are named as unreadable" {
  with_machine(() => {
    _ = start_daemon("--limit 100K")
    send("api", "{"x".repeat(5000)}\nlast\n")
    scenarios.main_host().run_function(() => io.remove("logs/api/000000000001.log"))
    expect read_log() == ["-- api: 1 record unreadable (1 to 1)", "api 2 | last"]
  })
}

test "a pipe gets a record's exact bytes, and a terminal gets no control characters" {
  with_machine(() => {
    _ = start_daemon()
    send("api", concat(["a\t", [0x1b, 0xff, 0], "\rb\n"]))
    piped = start("read")
    expect piped.wait_for_exit(1s) == 0
    expect piped.stdout_bytes().ends_with(concat(["| a\t", [0x1b, 0xff, 0], "\rb\n"]))

    shown = start_command("--socket sock read", has_terminal: true)
    expect shown.wait_for_exit(1s) == 0 and shown.stdout().contains("| a\t����b")
  })
}

test "a saved position outlasts rotations and restarts" {
  with_machine(() => {
    daemon = start_daemon("--limit 100K")
    send("api", "first\n")
    expect read_log("--position place") == ["api 1 | first"]
    expect read_log("--position place") == []

    send("api", numbered("line", 300))
    stop(daemon)
    _ = start_daemon("--limit 100K")
    send("web", "hello\n")
    expect read_log("--position place")
      == List.filled_by(300, n => "api {n + 2} | line {n + 1}") + ["web 1 | hello"]
  })
}

test "a reader that comes back late is told just what it missed" {
  with_machine(() => {
    _ = start_daemon("--limit 10K")
    send("api", numbered("early", 10))
    _ = read_log("--position place")
    send("api", numbered("late", 500))
    books = counts("api")
    lines = read_log("--position place")
    expect lines[0] == "-- api: {books.dropped - 10} records dropped (11 to {books.dropped})"
    expect lines.size == 1 + books.kept
  })
}

test "reading one source leaves the position in the others where it was" {
  with_machine(() => {
    _ = start_daemon()
    for name in ["api", "web"] { send("{name}", "a\n") }
    expect read_log("web --position place") == ["web 1 | a"]
    expect read_log("api --position place") == ["api 1 | a"]
    expect read_log("--position place") == []
  })
}

test "a position from a log that was deleted, or from its future, skips nothing" {
  with_machine(() => {
    _ = start_daemon()
    send("api", "a\nb\n")
    id = file_text("logs/api/id")
    mark = each(`{"id":"another","seen":1}`, "\{\"id\":\"{id}\",\"seen\":3}")
    scenarios.write_file("place", "\{\"sources\":\{\"api\":{mark}}}")
    expect read_log("--position place")
      == ["-- api: its log was replaced, so it's read from the start", "api 1 | a", "api 2 | b"]
    expect read_log("--position place") == []
  })
}

test "a file that isn't a position is refused, and isn't overwritten" {
  with_machine(() => {
    _ = start_daemon()
    send("api", "a\n")
    contents = each("", "my notes", `{"name":"my project"}`)
    scenarios.write_file("place", contents)
    expect run("read --position place")
      == CommandResult { exit_code: 1, stderr: "logsink: \"place\" doesn't hold a position\n" }
    expect scenarios.read_file("place") == contents
  })
}

test "the position doesn't move past what couldn't be printed" {
  with_machine(() => {
    _ = start_daemon()
    send("api", "a\n")
    reader = start("read --position place")
    reader.close_output()
    expect reader.wait_for_exit(1s) == 141 and reader.stderr() == ""
    expect read_log("--position place") == ["api 1 | a"]
  })
}

fn shows(follower: HostProcess, lines: [Text]) -> Bool {
  becomes_true(3s, () => untimed(follower.stdout()) == lines)
}

test "a follower gets each record once, across idle times, restarts and crashes" {
  with_machine(() => {
    follower = start("read --follow")
    var daemon = start_daemon(), expected = List<Text>()
    for step, name in ["api", "web", "db", "cron"] {
      send("{name}", "a\n")
      expected.push("{name} 1 | a")
      expect shows(follower, expected)
      if step == 0 {
        wait(3m)
        continue
      }

      if step == 1 { stop(daemon) } else { daemon.signal(:kill) }
      wait(2s)
      daemon = start_daemon()
    }
  })
}

test "a follower that's interrupted has saved its position" {
  with_machine(() => {
    _ = start_daemon()
    follower = start("read --follow --position place")
    send("api", "a\n")
    expect shows(follower, ["api 1 | a"])
    follower.signal(:int)
    expect follower.wait_for_exit(1s) == 130 and follower.stderr() == ""
    send("api", "b\n")
    expect read_log("--position place") == ["api 2 | b"]
  })
}

test "a reader that doesn't follow doesn't wait for the daemon" {
  with_machine(() => {
    result = run("read")
    expect result.exit_code == 1 and result.stderr.starts_with("logsink: can't reach the daemon")
  })
}

test "--new skips what's there, but nothing that arrives after its first run" {
  with_machine(() => {
    _ = start_daemon()
    send("api", "old\n")
    expect read_log("--new --position place") == []
    for name in ["api", "web"] { send("{name}", "new\n") }
    expect read_log("--new --position place") == ["api 2 | new", "web 1 | new"]
  })
}

test "a source that the log doesn't have is named once, and is followed when it appears" {
  with_machine(() => {
    daemon = start_daemon()
    send("api", "a\n")
    result = run("read wbe api wbe")
    expect result.exit_code == 0 and result.stderr == "logsink: no source named wbe\n"
    expect untimed(result.stdout) == ["api 1 | a"]

    follower = start("read web --follow")
    wait(1s)
    stop(daemon)
    _ = start_daemon()
    wait(3s)
    send("web", "b\n")
    expect shows(follower, ["web 1 | b"])
    expect follower.stderr().count("logsink: no source named web\n") == 1
  })
}

test "a file that can't be read ends a read, though it also names an unknown source" {
  with_machine(() => {
    _ = start_daemon()
    send("api", "a\n")
    scenarios.main_host().run_function(() => {
      io.remove("logs/api/000000000001.log")
      io.make_folders("logs/api/000000000001.log")
    })

    expect start("read api wbe").wait_for_exit(5s) == 1
  })
}
