import server/scenarios { CommandResult, becomes_true, start_command, wait }
import ./scenes { counts, numbered, run, start, start_daemon, untimed, with_machine }

with scenarios

test "sources are merged in the order that their records arrived, or can be picked" {
  with_machine(() => {
    _ = start_daemon()
    expect run("read") == CommandResult {}
    for (name, text) in [("web", "a\n"), ("api", "b\n c\n"), ("web", "d\n"), ("db", "e\n")] {
      _ = run("send {name}", text)
    }

    expect untimed(run("read").stdout)
      == ["web 1 | a", "api 1 | b", "api 1 +  c", "web 2 | d", "db 1 | e"]
    expect untimed(run("read db web unknown").stdout) == ["web 1 | a", "web 2 | d", "db 1 | e"]
  })
}

test "two writers under one name never mix, within a line or a trace" {
  with_machine(() => {
    _ = start_daemon()
    (ann, bo) = (start("send api"), start("send api"))
    for (writer, text) in [
      (ann, "ann fai"),
      (bo, "bo failed\n"),
      (ann, "led\n at"),
      (bo, " at b\n"),
      (ann, " a\n"),
    ] {
      writer.type_text(text)
      wait(40ms)
    }

    wait(1s)
    expect untimed(run("read").stdout)
      == ["api 1 | bo failed", "api 1 +  at b", "api 2 | ann failed", "api 2 +  at a"]
  })
}

test "the log begins by naming what was dropped" {
  with_machine(() => {
    _ = start_daemon("--limit 10K")
    _ = run("send api", numbered("line", 500))
    dropped = counts("api").dropped
    kept = List.filled_by(500 - dropped, n => "api {dropped + n + 1} | line {dropped + n + 1}")
    expect untimed(run("read").stdout)
      == ["-- api: {dropped} records dropped (1 to {dropped})"] + kept
  })
}

test "a pipe gets a record's exact bytes, and a terminal gets no control characters" {
  with_machine(() => {
    _ = start_daemon()
    _ = run("send api", concat(["a\t", [0x1b, 0xff, 0], "\rb\n"]))
    piped = start("read")
    expect piped.wait_for_exit(1s) == 0
    expect piped.stdout_bytes().ends_with(concat(["| a\t", [0x1b, 0xff, 0], "\rb\n"]))

    shown = start_command("--socket sock read", has_terminal: true)
    expect shown.wait_for_exit(1s) == 0 and shown.stdout().contains("| a\t����b")
  })
}
