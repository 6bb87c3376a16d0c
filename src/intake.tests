import server/scenarios { CommandResult, read_file, wait }
import ./scenes {
  Counts, counts, numbered, read_log, run, send, seq, start, start_daemon, status, with_machine,
}

with scenarios

fn first_file(source: Str) -> Text { read_file("logs/{source}/000000000001.log") else "" }

test "a writer's input is saved before it exits, even an unfinished last line" {
  with_machine(() => {
    _ = start_daemon()
    expect run("send api", "one\nerror\n at f\nlast") == CommandResult {}
    expect counts("api") == Counts { received: 3, kept: 3, dropped: 0 }
    expect first_file("api").contains(" error\n at f\n") and first_file("api").ends_with(" last\n")
  })
}

test "a record waits briefly for more of its trace, and is then saved" {
  with_machine(() => {
    _ = start_daemon()
    writer = start("send api")
    writer.type_text("error\n")
    wait(100ms)
    writer.type_text(" at f\n")
    wait(1s)
    expect counts("api").received == 1 and first_file("api").ends_with(" error\n at f\n")

    wait(5m)
    writer.type_text("later\n")
    writer.close_input()
    expect writer.wait_for_exit(5s) == 0 and writer.stderr() == ""
    expect counts("api").received == 2
  })
}

test "the last words of a writer that's killed are kept" {
  with_machine(() => {
    _ = start_daemon()
    writer = start("send api")
    writer.type_text("out of mem")
    wait(1s)
    expect counts("api").received == 0
    writer.signal(:kill)
    wait(1s)
    expect first_file("api").ends_with(" out of mem\n")
  })
}

test "a flood is trimmed and counted, and its quiet neighbor isn't" {
  with_machine(() => {
    _ = start_daemon("--limit 20K")
    send("quiet", numbered("hush", 50))
    expect run("send noisy", numbered("roar", 1000)) == CommandResult {}
    expect counts("quiet") == Counts { received: 50, kept: 50, dropped: 0 }
    expect counts("noisy").received == 1000 and 200 < counts("noisy").kept < 400
  })
}

test "a record that fits isn't dropped with the one that came before it" {
  with_machine(() => {
    _ = start_daemon("--limit 64K")
    long = "y".repeat(64_000)
    expect run("send a", "{"x".repeat(3000)}\n{long}\nend\n") == CommandResult {}
    expect counts("a") == Counts { received: 3, kept: 2, dropped: 1 }
    expect status().map(row => row.bytes) == [64_091]  // the last two records, with their headers
    expect read_log() == ["-- a: 1 record dropped (1 to 1)", "a 2 | {long}", "a 3 | end"]
  })
}

test "a small share keeps the newest of the records that arrive together" {
  with_machine(() => {
    _ = start_daemon("--limit 3K")
    expect run("send a", seq(70)) == CommandResult {}
    Counts { received, kept, dropped } = counts("a")
    expect received == 70 and 59 <= kept <= 68
    expect read_log()
      == ["-- a: {dropped} records dropped (1 to {dropped})"]
        + List.filled_by(70, n => "a {n + 1} | {n + 1}").last_items(kept)
  })
}
