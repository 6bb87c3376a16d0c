import server/scenarios { CommandResult, read_file, wait }
import ./scenes { Counts, counts, run, start, start_daemon, with_machine }

with scenarios

fn first_file(source: Str) -> Text { read_file("logs/{source}/000000000001.log") else "" }

test "a writer's input is saved before it exits, even an unfinished last line" {
  with_machine(() => {
    _ = start_daemon()
    expect run("send api", "one\nerror\n at f\nlast") == CommandResult {}
    expect counts("api") == Counts { received: 3, kept: 3, dropped: 0 }
    expect first_file("api").contains(" error\n at f\n") and first_file("api").ends_with(" last\n")
  })
}

test "a record waits briefly for more of its trace, and is then saved" {
  with_machine(() => {
    _ = start_daemon()
    writer = start("send api")
    writer.type_text("error\n")
    wait(100ms)
    writer.type_text(" at f\n")
    wait(1s)
    expect counts("api").received == 1 and first_file("api").ends_with(" error\n at f\n")

    wait(5m)
    writer.type_text("later\n")
    writer.close_input()
    expect writer.wait_for_exit(5s) == 0 and writer.stderr() == ""
    expect counts("api").received == 2
  })
}

test "the last words of a writer that's killed are kept" {
  with_machine(() => {
    _ = start_daemon()
    writer = start("send api")
    writer.type_text("out of mem")
    wait(1s)
    expect counts("api").received == 0
    writer.signal(:kill)
    wait(1s)
    expect first_file("api").ends_with(" out of mem\n")
  })
}
