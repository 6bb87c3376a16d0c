// `read --raw`, as a user runs it.
import server/scenarios { CommandResult, becomes_true, start_command, wait }
import ./lines { untimed }
import ./scenes {
  counts, numbered, read_log, read_raw, run, send, start, start_daemon, stop, tamper_with,
  with_machine,
}

with scenarios

test "JSON lines come back as they were sent" {
  with_machine(() => {
    _ = start_daemon()
    objects = "\{\"id\":1}\n\{\"id\":2}\n"
    send("api", objects)
    expect read_raw() == objects.bytes
  })
}

test "a trace keeps its indentation, and searches select as they do without --raw" {
  with_machine(() => {
    _ = start_daemon()
    trace = "Traceback (most recent call last):\n"
      + "  File \"shop.py\", line 8, in sell\nKeyError: 'sku-4411'\n"
    send("web", "GET /a\n{trace}GET /b\n")
    expect read_raw() == "GET /a\n{trace}GET /b\n".bytes
    expect read_raw("--match sku-4411") == trace.bytes
    expect read_raw("--since 1h --match SKU --ignore-case") == trace.bytes
    expect read_raw("--last 1") == "GET /b\n".bytes
    expect read_raw("--until 1h") == []
  })
}

test "nothing is put between sources" {
  with_machine(() => {
    _ = start_daemon()
    for (name, text) in [("a", "one\n"), ("b", "two\n"), ("a", "three\n")] { send(name, text) }
    expect read_raw() == "one\ntwo\nthree\n".bytes
    expect read_raw("a") == "one\nthree\n".bytes
    expect run("read wbe b --raw")
      == CommandResult { stdout: "two\n", stderr: "logsink: no source named wbe\n" }
  })
}

test "a pipe gets the exact bytes, and a newline at the end" {
  with_machine(() => {
    _ = start_daemon()
    input = concat(["x | y + z \n\n", [0xff], "\r\nend"])
    send("a", input)
    expect read_raw() == concat([input, "\n"])
  })
}

test "a position works with --raw and without it" {
  with_machine(() => {
    _ = start_daemon()
    send("a", "one\ntwo\n")
    expect read_raw("--position p") == "one\ntwo\n".bytes
    send("a", "three\n")
    expect read_log("--position p") == ["a 3 | three"]
    send("a", "four\n")
    expect read_raw("--position p") == "four\n".bytes
    expect read_raw("--position p") == []
  })
}

test "a follower prints just the new text, across a restart" {
  with_machine(() => {
    daemon = start_daemon()
    send("a", "old\n")
    follower = start("read --raw --follow --new")
    wait(1s)
    send("a", "one\n")
    stop(daemon)
    _ = start_daemon()
    send("a", "two\n")
    wait(5s)
    expect follower.stdout() == "one\ntwo\n"
  })
}

test "a terminal gets the same text as it does after a label" {
  with_machine(() => {
    _ = start_daemon()
    send("a", concat(["\u{feff}a\t", [0x1b, 0xff, 0], "\rb \n\nc\r\n"]))
    labeled = start_command("--socket sock read", has_terminal: true)
    shown = start_command("--socket sock read --raw", has_terminal: true)
    expect labeled.wait_for_exit(1s) == 0 and shown.wait_for_exit(1s) == 0
    expect shown.stdout()
      == untimed(labeled.stdout()).map(line => "{line["a 1 | ".size..]}\n").join("")
    expect shown.stdout().ends_with("a\t����b \n\nc\n")
  })
}

test "text that looks like a notice or a label is still text" {
  with_machine(() => {
    _ = start_daemon()
    text = "-- a: 1 record dropped (1 to 1)\n2027-01-06T09:00:00.120345Z a 1 | x\n + y\n-- \n"
    send(each("a", "-- --"), text)
    expect read_raw() == text.bytes
  })
}

test "dropped records are named on standard error" {
  with_machine(() => {
    _ = start_daemon("--limit 10K")
    send("api", numbered("line", 500))
    dropped = counts("api").dropped
    notice = "-- api: {dropped} records dropped (1 to {dropped})\n"
    kept = numbered("line", 500).trim_prefix(numbered("line", dropped))
    expect run("read --raw") == CommandResult { stdout: kept, stderr: notice }
    expect run("read --raw --match nothing") == CommandResult { stderr: notice }
  })
}

test "so are unreadable records, and a log that was replaced" {
  with_machine(() => {
    _ = start_daemon()
    send("a", numbered("line", 3))
    tamper_with("logs/a/000000000001.log", "line 2", "lime 2")
    scenarios.write_file("p", `{"sources":{"a":{"id":"another","seen":1}}}`)
    expect run("read --raw --position p") == CommandResult {
      stdout: "line 1\nline 3\n",
      stderr: "-- a: its log was replaced, so it's read from the start\n"
        + "-- a: 1 record unreadable (2 to 2)\n",
    }
  })
}

test "the position doesn't move past text that couldn't be printed" {
  with_machine(() => {
    _ = start_daemon()
    send("a", "one\n")
    reader = start("read --raw --position p")
    reader.close_output()
    expect reader.wait_for_exit(1s) == 141 and reader.stderr() == ""
    expect read_raw("--position p") == "one\n".bytes
  })
}

test "any bytes come back as they were sent" (lines: List<List<u8>>) {
  with_machine(() => {
    _ = start_daemon()
    input = lines.flat_map(line => concat([line, "\n"]))
    send("a", input)
    expect read_raw() == input
  })
}
