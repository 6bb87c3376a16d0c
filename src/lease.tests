// The log's folder stays private, and one daemon's, though it's moved or removed.
import file_details
import server/scenarios { CommandResult, HostProcess }
import ./lines { untimed }
import ./scenes {
  Counts, bytes_in_log, counts, folder_contents, mode_of, names_in, numbered, on_machine, read_log,
  run, send, start, start_daemon, stop, with_machine,
}

with scenarios

test "a second daemon may use neither the folder nor the socket" {
  with_machine(() => {
    first = start_daemon()
    expect run("serve --dir logs --limit 1M")
      == CommandResult { exit_code: 1, stderr: "logsink: another daemon is using logs\n" }
    expect run("serve --dir other --limit 1M").exit_code == 1
    expect run("status").exit_code == 0

    stop(first)
    expect run("status").exit_code == 1
    _ = start_daemon()
    expect run("status").exit_code == 0
  })
}

const second_daemon = "--socket other serve --dir logs --limit 1M"

test "a folder that's moved or removed comes back private, and for the same daemon" {
  is_moved = each(true, false)
  with_machine(() => {
    _ = start_daemon()
    send("a", "one\n")
    on_machine(() => if is_moved { io.rename("logs", "logs.old") } else { io.remove_tree("logs") })
    send("a", "two\n")
    expect mode_of("logs") == 0o700
    expect read_log() == ["-- a: 1 record dropped (1 to 1)", "a 2 | two"]
    expect scenarios.run_command(second_daemon)
      == CommandResult { exit_code: 1, stderr: "logsink: another daemon is using logs\n" }
  })
}

test "a daemon whose folder another has taken changes nothing there, and its writers wait" {
  with_machine(() => {
    first = start_daemon()
    send("a", "one\n")
    on_machine(() => io.rename("logs", "logs.old"))
    second = scenarios.start_command(second_daemon)
    expect scenarios.becomes_true(10s, () => second.stdout() == "ready\n")
    expect scenarios.run_command("--socket other send {each("a", "b")}", "theirs\n").exit_code == 0

    theirs = folder_contents()
    writer = start("send a --wait 2s")
    writer.type_text("two\n")
    writer.close_input()
    expect writer.wait_for_exit(1s) is none and writer.wait_for_exit(5s) == 1
    expect writer.stderr().contains("another daemon is using logs")
    expect not run("read").stdout.contains("theirs")
    first.signal(:term)
    expect first.wait_for_exit(10s) == 1 and folder_contents() == theirs
  })
}

test "a folder that someone puts in the log's place is made private, and keeps every count" {
  with_machine(() => {
    daemon = start_daemon()
    for name in ["a", "b"] { send("{name}", "one\n") }
    follower = start("read a --follow")
    scenarios.wait(1s)
    on_machine(() => {
      io.rename("logs", "logs.old")
      io.make_folders("logs")
    })

    send("a", "two\n")
    expect mode_of("logs") == 0o700
    scenarios.wait(1s)
    expect untimed(follower.stdout()) == ["a 1 | one", "a 2 | two"]
    daemon.signal(:kill)
    _ = start_daemon()
    expect counts("b") == Counts { received: 1, kept: 0, dropped: 1 }
  })
}

test "a daemon goes on in a copy of its folder, unless another has added records to that" {
  is_added_to = each(true, false)
  with_machine(() => {
    _ = start_daemon()
    send("a", "one\n")
    files = folder_contents()
    on_machine(() => io.rename("logs", "logs.old"))
    for path, bytes in files { scenarios.write_file(path, bytes) }
    if is_added_to {
      second = scenarios.start_command(second_daemon)
      expect scenarios.run_command("--socket other send a", "theirs\n").exit_code == 0
      stop(second)
      theirs = folder_contents()
      expect run("send a --wait 2s", "two\n").exit_code == 1 and folder_contents() == theirs
    } else {
      send("a", "two\n")
      expect read_log() == ["a 1 | one", "a 2 | two"]
    }
  })
}

type Rival = left | right
type Upset = start(Rival) | send(Rival) | stop(Rival) | move_folder | remove_folder
type Upsets = List<Upset> where it.size <= 10

test "whenever the folder goes, it's private and one daemon changes it" (upsets: Upsets) {
  set_time_limit(120s)
  with_machine(() => {
    var running = Map<Rival, HostProcess>(), holder: Rival? = none
    for at, upset in [Upset.start(:left), Upset.send(:left)] + upsets {
      before = folder_contents()

      // A daemon that has lost its folder may only have one in which no other has a log.
      is_free = holder is none and before.is_empty()
      match upset {
        :start(rival) if not running.has(rival) => {
          daemon = scenarios.start_command("--socket {rival.name} serve --dir logs --limit 12K")
          expect daemon.wait_for_exit(1s) == if holder is none { none } else { 1 }
          if holder is none { (running[rival], holder) = (daemon, rival) }
        }
        :send(rival) if running.has(rival) => {
          if is_free { holder = rival }
          input = numbered("x".repeat(1000), 8)
          sent = scenarios.run_command("--socket {rival.name} send a --wait 2s", input)
          expect sent.exit_code == if holder == rival { 0 } else { 1 }
          expect holder == rival or folder_contents() == before
        }
        :stop(rival) => {
          daemon = running.swap_remove(rival) else continue
          daemon.signal(:term)
          exit_code = daemon.wait_for_exit(10s)
          expect exit_code == if holder == rival or is_free { 0 } else { 1 }
          expect exit_code == 0 or folder_contents() == before
          if holder == rival { holder = none }
        }
        :move_folder | :remove_folder if mode_of("logs") is not none => {
          on_machine(() => if upset is :move_folder {
            io.rename("logs", "./old{at}")
          } else {
            io.remove_tree("logs")
          })

          holder = none
        }
        else => {}
      }

      expect mode_of("logs") is none | some(0o700)
      expect bytes_in_log() <= 12 << 10
    }
  })
}

// Only the built program shows the warning that it gets, so test/commands.sh checks that.
test "a folder that's there at the start keeps its mode, and a source takes an empty one in it" {
  with_machine(() => {
    on_machine(() => io.make_folders("logs/a"))
    expect mode_of("logs") == 0o755
    daemon = start_daemon()
    send("a", "one\n")
    expect read_log() == ["a 1 | one"]
    stop(daemon)
    expect mode_of("logs") == 0o755
  })
}

test "the log's folder may be a link" {
  with_machine(() => {
    on_machine(() => {
      io.make_private_folders("real")
      file_details.make_symlink("real", at: "logs")
    })

    daemon = start_daemon()
    send("a", "one\n")
    expect read_log() == ["a 1 | one"]
    stop(daemon)
    expect names_in("real/a") == ["000000000001.log", "000000000002.log", "id"]
  })
}

test "a daemon doesn't take over a log that a second has left, but goes on once that's moved" {
  with_machine(() => {
    _ = start_daemon()
    send("a", "one\n")
    on_machine(() => io.rename("logs", "logs.old"))
    second = scenarios.start_command(second_daemon)
    expect scenarios.run_command("--socket other send b", "theirs\n").exit_code == 0
    stop(second)

    refused = run("send a --wait 2s", "two\n")
    expect refused.exit_code == 1
    expect refused.stderr.ends_with("another daemon has left its log in logs\n")

    on_machine(() => io.rename("logs", "logs.other"))
    send("a", "two\n")
    expect mode_of("logs") == 0o700
    expect read_log() == ["-- a: 1 record dropped (1 to 1)", "a 2 | two"]
  })
}
