import server/scenarios { CommandResult, HostProcess, becomes_true, start_command, wait }
import ./lines { untimed }
import ./scenes { on_machine, read_log, run, send, start, start_daemon, stop, with_machine }

with scenarios

test "sources are merged in the order that their records arrived, or can be picked" {
  with_machine(() => {
    _ = start_daemon()
    expect run("read") == CommandResult {}
    for (name, text) in [("web", "a\n"), ("api", "b\n c\n"), ("web", "d\n"), ("db", "e\n")] {
      send("{name}", text)
    }

    expect read_log() == ["web 1 | a", "api 1 | b", "api 1 +  c", "web 2 | d", "db 1 | e"]
    expect untimed(run("read db web unknown").stdout) == ["web 1 | a", "web 2 | d", "db 1 | e"]
  })
}

test "two writers under one name never mix, within a line or a trace" {
  with_machine(() => {
    _ = start_daemon()
    (ann, bo) = (start("send api"), start("send api"))
    for (writer, text) in [
      (ann, "ann fai"),
      (bo, "bo failed\n"),
      (ann, "led\n at"),
      (bo, " at b\n"),
      (ann, " a\n"),
    ] {
      writer.type_text(text)
      wait(40ms)
    }

    wait(1s)
    expect read_log()
      == ["api 1 | bo failed", "api 1 +  at b", "api 2 | ann failed", "api 2 +  at a"]
  })
}

test "a pipe gets a record's exact bytes, and a terminal gets no control characters" {
  with_machine(() => {
    _ = start_daemon()
    send("api", concat(["a\t", [0x1b, 0xff, 0], "\rb\n"]))
    piped = start("read")
    expect piped.wait_for_exit(1s) == 0
    expect piped.stdout_bytes().ends_with(concat(["| a\t", [0x1b, 0xff, 0], "\rb\n"]))

    shown = start_command("--socket sock read", has_terminal: true)
    expect shown.wait_for_exit(1s) == 0 and shown.stdout().contains("| a\t����b")
  })
}

fn shows(follower: HostProcess, lines: [Text]) -> Bool {
  becomes_true(3s, () => untimed(follower.stdout()) == lines)
}

test "a follower gets each record once, across idle times, restarts and crashes" {
  with_machine(() => {
    follower = start("read --follow")
    var daemon = start_daemon(), expected = List<Text>()
    for step, name in ["api", "web", "db", "cron"] {
      send("{name}", "a\n")
      expected.push("{name} 1 | a")
      expect shows(follower, expected)
      if step == 0 {
        wait(3m)
        continue
      }

      if step == 1 { stop(daemon) } else { daemon.signal(:kill) }
      wait(2s)
      daemon = start_daemon()
    }
  })
}

test "a follower that's interrupted has saved its position" {
  with_machine(() => {
    _ = start_daemon()
    follower = start("read --follow --position place")
    send("api", "a\n")
    expect shows(follower, ["api 1 | a"])
    follower.signal(:int)
    expect follower.wait_for_exit(1s) == 130 and follower.stderr() == ""
    send("api", "b\n")
    expect read_log("--position place") == ["api 2 | b"]
  })
}

test "a reader that doesn't follow doesn't wait for the daemon" {
  with_machine(() => {
    result = run("read")
    expect result.exit_code == 1 and result.stderr.starts_with("logsink: can't reach the daemon")
  })
}

test "a source that the log doesn't have is named once, and is followed when it appears" {
  with_machine(() => {
    daemon = start_daemon()
    send("api", "a\n")
    result = run("read wbe api wbe")
    expect result.exit_code == 0 and result.stderr == "logsink: no source named wbe\n"
    expect untimed(result.stdout) == ["api 1 | a"]

    follower = start("read web --follow")
    wait(1s)
    stop(daemon)
    _ = start_daemon()
    wait(3s)
    send("web", "b\n")
    expect shows(follower, ["web 1 | b"])
    expect follower.stderr().count("logsink: no source named web\n") == 1
  })
}

test "a file that can't be read ends a read, though it also names an unknown source" {
  with_machine(() => {
    _ = start_daemon()
    send("api", "a\n")
    on_machine(() => {
      io.remove("logs/api/000000000001.log")
      io.make_folders("logs/api/000000000001.log")
    })

    expect start("read api wbe").wait_for_exit(5s) == 1
  })
}
