// How the limit is divided and what's dropped, as a user sees it. store.tests has the finer rules.
import io
import server/scenarios { CommandResult }
import ./scenes {
  Counts, counts, numbered, on_machine, read_log, run, send, seq, start_daemon, status, stop,
  with_machine,
}

with scenarios

test "a flood is trimmed and counted, and its quiet neighbor isn't" {
  with_machine(() => {
    _ = start_daemon("--limit 20K")
    send("quiet", numbered("hush", 50))
    expect run("send noisy", numbered("roar", 1000)) == CommandResult {}
    expect counts("quiet") == Counts { received: 50, kept: 50, dropped: 0 }
    expect counts("noisy").received == 1000 and 200 < counts("noisy").kept < 400
  })
}

test "a record that fits isn't dropped with the one that came before it" {
  with_machine(() => {
    _ = start_daemon("--limit 64K")
    long = "y".repeat(64_000)
    expect run("send a", "{"x".repeat(3000)}\n{long}\nend\n") == CommandResult {}
    expect counts("a") == Counts { received: 3, kept: 2, dropped: 1 }
    expect status().map(row => row.bytes) == [64_091]  // the last two records, with their headers
    expect read_log() == ["-- a: 1 record dropped (1 to 1)", "a 2 | {long}", "a 3 | end"]
  })
}

test "a small share keeps the newest of the records that arrive together" {
  with_machine(() => {
    _ = start_daemon("--limit 3K")
    expect run("send a", seq(70)) == CommandResult {}
    Counts { received, kept, dropped } = counts("a")
    expect received == 70 and 59 <= kept <= 68
    expect read_log()
      == ["-- a: {dropped} records dropped (1 to {dropped})"]
        + List.filled_by(70, n => "a {n + 1} | {n + 1}").last_items(kept)
  })
}

test "the log begins by naming what was dropped" {
  with_machine(() => {
    _ = start_daemon("--limit 10K")
    send("api", numbered("line", 500))
    dropped = counts("api").dropped
    kept = List.filled_by(500 - dropped, n => "api {dropped + n + 1} | line {dropped + n + 1}")
    expect read_log() == ["-- api: {dropped} records dropped (1 to {dropped})"] + kept
  })
}

fn shares() -> List<(Text, Int)> { status().map(row => (copy row.name, row.share)) }

test "a source has an equal share from its first record, until it's retired" {
  with_machine(() => {
    options = "--limit 1M --share audit=256K"
    daemon = start_daemon(options)
    send("idle", "")
    for name in ["a", "b"] { send(name, "x\n") }
    expect shares() == [("a", 393_216), ("b", 393_216)]

    stop(daemon)
    on_machine(() => io.remove_tree("logs/b"))
    _ = start_daemon(options)
    expect shares() == [("a", 786_432)]
  })
}

test "a line that's too large to keep pushes out its source's older records" {
  with_machine(() => {
    _ = start_daemon("--limit 64K")
    for input in [seq(100), "{"x".repeat(70_000)}\n", "after\n"] { send("a", input) }
    expect read_log() == ["-- a: 101 records dropped (1 to 101)", "a 102 | after"]
  })
}
