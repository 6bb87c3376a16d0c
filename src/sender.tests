import server/listener
import server/scenarios { main_host, read_file, wait }
import ./scenes { counts, numbered, run, start, start_daemon, stop, with_machine }

with scenarios

// Returns the files that hold the first few records. A restart begins a new one.
fn first_files() -> Text {
  List.filled_by(4, n => read_file("logs/api/{(n + 1).zero_pad(12)}.log") else "").join("")
}

test "a writer that starts before the daemon waits for it, and says so once" {
  with_machine(() => {
    writer = start("send api")
    writer.type_text("early\n")
    writer.close_input()
    wait(1m)
    _ = start_daemon()
    expect writer.wait_for_exit(5s) == 0 and counts("api").received == 1
    expect writer.stderr().lines().size == 1 and writer.stderr().contains("trying again")
  })
}

test "with --wait, a writer gives up" {
  with_machine(() => {
    writer = start("send api --wait 10s")
    expect writer.wait_for_exit(9s) is none
    expect writer.wait_for_exit(2s) == 1 and writer.stderr().contains("can't reach the daemon")
  })
}

test "a restart in the middle of a line neither splits it nor repeats anything" {
  with_machine(() => {
    daemon = start_daemon()
    writer = start("send api")
    writer.type_text("one\n")
    wait(1s)
    writer.type_text("error\n at ")
    wait(50ms)
    if each(true, false) { stop(daemon) } else { daemon.signal(:kill) }
    writer.type_text("f\n")
    wait(3s)
    _ = start_daemon()
    writer.close_input()
    expect writer.wait_for_exit(5s) == 0
    expect counts("api").received == 2 and first_files().ends_with(" error\n at f\n")
  })
}

test "whenever the daemon stops nothing is lost, and only a crash can repeat a record" {
  with_machine(() => {
    daemon = start_daemon()
    writer = start("send api")
    writer.type_text("one\ntwo\n")
    writer.close_input()
    wait(4ms * each(0..25))
    is_crash = each(false, true)
    if is_crash { daemon.signal(:kill) } else { stop(daemon) }
    _ = start_daemon()
    expect writer.wait_for_exit(5s) == 0

    var words = first_files().lines().filter_map(line => line.words().last())
    if is_crash { words.dedup() }
    expect words == ["one", "two"]
  })
}

test "a shutdown during a batch that takes too long to finish repeats nothing" {
  with_machine(() => {
    daemon = start_daemon("--limit 100K")
    scenarios.set_disk_fault(:slow(300ms))
    writer = start("send api")
    writer.type_text(numbered("x".repeat(1000), 60))
    writer.close_input()
    wait(3s)
    stop(daemon)
    scenarios.set_disk_fault(:ok)
    _ = start_daemon("--limit 100K")
    expect writer.wait_for_exit(5s) == 0 and counts("api").received == 60
  })
}

test "while the disk is full a writer waits, and nothing is lost or repeated" {
  with_machine(() => {
    daemon = start_daemon()
    scenes.send("api", "one\n")
    scenarios.set_disk_fault(each(:full, :error))
    writer = start("send api")
    writer.type_text("two\nthree\n")
    writer.close_input()
    expect writer.wait_for_exit(30s) is none and counts("api").received == 1
    expect writer.stderr().count("the daemon can't save") == 1
    expect daemon.stderr().count("the daemon can't save") == 1
    expect run("send api --wait 2s", "four\n").exit_code == 1

    scenarios.set_disk_fault(:ok)
    expect writer.wait_for_exit(5s) == 0
    expect first_files().lines().filter_map(line => line.words().last()) == ["one", "two", "three"]
  })
}

test "after a signal, a writer still passes on its service's last words" {
  with_machine(() => {
    _ = start_daemon()
    writer = start("send api")
    wait(1s)
    writer.signal(each(:term, :int, :hup))
    wait(2s)
    writer.type_text("goodbye\n")
    writer.close_input()
    expect writer.wait_for_exit(1s) == 0 and first_files().ends_with(" goodbye\n")
  })
}

test "a signal does stop a writer whose input never ends" {
  with_machine(() => {
    _ = start_daemon()
    writer = start("send api")
    writer.type_text("unfinished")
    wait(1s)
    writer.signal(:term)
    expect writer.wait_for_exit(6s) == 1
    wait(1s)
    expect first_files().ends_with(" unfinished\n")
  })
}

test "a receipt for more than was sent is an error" {
  var sender = Sender {
    outage: Outage(0s),
    unsaved: [1, 2, 3],
    sent: 3,
    input: proof_only([1, 2, 3]),
  }

  expect sender.forget(4) fails error.Error { .. }
  sender.forget(2)
  expect sender.unsaved == [3] and sender.sent == 1
}

test "a writer doesn't exit with 0 if the daemon's last receipt leaves some input unconfirmed" {
  with_machine(() => main_host().run_function(() => {
    writer = start("send api")
    writer.type_text("one\n")
    writer.close_input()
    _ = tasks.race(
      () => listener.serve(
        net.socket_at("sock"),
        0,
        listener.Options {},
        _ => {},
        connection => {
          _ = wire.receive<wire.Request>(edit connection, 100)
          loop {
            _ = wire.receive<Input>(edit connection, 100)
            wire.send(edit connection, Receipt { saved_bytes: 1, problem: none })
          }
        },
        (_, _) => {},
      ),
      () => wait(5s),
    )
    expect writer.wait_for_exit(1s) == 1 and writer.stderr().contains("confirmed less")
  }))
}

test "with --wait, a writer gives up on a daemon that's frozen" {
  with_machine(() => {
    start_daemon().signal(:stop)
    writer = start("send api --wait 10s")
    writer.type_text("one\n")
    writer.close_input()
    expect writer.wait_for_exit(12s) == 1 and writer.stderr().contains("isn't answering")
  })
}

type Trouble = killed | frozen | full_disk | hung_disk

test "--wait ends a writer on time, whatever keeps the daemon from saving" {
  with_machine(() => {
    daemon = start_daemon()
    writer = start("send api --wait 10s")
    wait(1s)
    match each(Trouble.all) {
      :killed => daemon.signal(:kill)
      :frozen => daemon.signal(:stop)
      :full_disk => scenarios.set_disk_fault(:full)
      :hung_disk => scenarios.set_disk_fault(:stalled("logs"))
    }

    // The larger input is more than the socket holds.
    writer.type_text(numbered("x".repeat(1000), each(1, 300)))
    expect writer.wait_for_exit(9s) is none
    expect writer.wait_for_exit(3s) == 1
  })
}

test "--wait doesn't end a writer whose daemon is saving, however long its batch takes" {
  with_machine(() => {
    _ = start_daemon("--limit 100K")
    (patience, sync_time) = each((0s, 1ms), (5s, 300ms))
    scenarios.set_disk_fault(:slow(sync_time))
    writer = start("send api --wait {patience}")
    writer.type_text(numbered("x".repeat(1000), 100))
    writer.close_input()
    expect writer.wait_for_exit(2 * patience) is none
    expect writer.wait_for_exit(2m) == 0 and counts("api").received == 100
  })
}

test "a signal stops a writer that's waiting for a frozen daemon" {
  with_machine(() => {
    start_daemon().signal(:stop)
    writer = start("send api {each("", "--wait 1h")}")
    writer.type_text("one\n")
    wait(500ms)
    writer.signal(:term)
    expect writer.wait_for_exit(6s) == 1 and writer.stderr().contains("stopped before")
  })
}
