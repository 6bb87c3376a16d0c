// The daemon leaves other programs' folders alone.
import io
import server/scenarios { CommandResult }
import ./scenes {
  Counts, counts, folder_contents, names_in, numbered, on_machine, read_log, run, send, seq, start,
  start_daemon, status, stop, with_machine,
}

with scenarios

test "another program's dated logs are left alone, and their folder isn't a source" {
  with_machine(() => {
    nightly = seq(1000)
    theirs: List<Text> = ["20270106030000.log", "20270107030000.log"]
    on_machine(() => io.make_private_folders("logs"))
    for name in theirs { scenarios.write_file("logs/backup/{name}", nightly) }

    daemon = start_daemon("--limit 64K")
    send("a", seq(5000))
    expect status().map(row => (copy row.name, row.counts.received, row.share))
      == [("a", 5000, 64 << 10)]

    for flags in ["--wait 2s", ""] {
      refused = run("send backup {flags}", "x\n")
      expect refused.exit_code == 1 and refused.stderr.contains("logs/backup")
    }

    stop(daemon)
    stop(start_daemon("--limit 64K"))
    expect names_in("logs/backup") == theirs
    for name in theirs { expect scenarios.read_file("logs/backup/{name}") == nightly }
  })
}

test "a source that has lost its id is left alone, until it's given another" {
  with_machine(() => {
    var daemon = start_daemon()
    send("a", "one\ntwo\n")
    expect read_log("--position p") == ["a 1 | one", "a 2 | two"]
    stop(daemon)

    scenarios.remove_file("logs/a/id")
    files = folder_contents()
    daemon = start_daemon()
    expect daemon.stderr().contains(`"a": leaving this folder alone`) and status() == []
    expect run("send a", "x\n").exit_code == 1
    stop(daemon)
    expect folder_contents() == files

    scenarios.write_file("logs/a/id", "0123456789abcdef")
    _ = start_daemon()
    expect counts("a") == Counts { received: 2, kept: 2, dropped: 0 }
    expect read_log("--position p")
      == ["-- a: its log was replaced, so it's read from the start", "a 1 | one", "a 2 | two"]
  })
}

// Puts another program's folder in the place of the source `a`'s.
fn take_over_folder(log_folder: Str) {
  on_machine(() => io.remove_tree("./{log_folder}/a"))
  scenarios.write_file("{log_folder}/a/access.log", "GET /\n")
}

test "if another program takes a source's folder, its writer fails and its neighbor only waits" {
  with_machine(() => {
    _ = start_daemon("--limit 10K")
    send("a", numbered("line", 500))
    take_over_folder("logs")

    taken = "logs/a holds files that aren't this log's"
    expect run("send b", numbered("line", 50))
      == CommandResult { stderr: "logsink: the daemon can't save: {taken}; trying again\n" }
    expect run("send a", "x\n") == CommandResult {
      exit_code: 1,
      stderr: "logsink: \"the log can't take this source: {taken}\"\n",
    }

    expect counts("a") == Counts { received: 500, kept: 0, dropped: 500 }
  })
}

test "a read fails if it's the first to find that another program has taken a source's folder" {
  (folder, shown) = each(("logs", "logs"), ("my\tlogs", `my\u{9}logs`))
  with_machine(() => {
    daemon = start("serve --dir '{folder}' --limit 1M")
    expect scenarios.becomes_true(10s, () => daemon.stdout() == "ready\n")
    send("a", "one\n")

    // The folder is only looked at again after a failure.
    scenarios.set_disk_fault(:error)
    expect run("send a --wait 2s", "two\n").exit_code == 1
    scenarios.set_disk_fault(:ok)
    take_over_folder(folder)
    expect run("read") == CommandResult {
      exit_code: 1,
      stderr: "logsink: the daemon can't read the log: {shown}/a: it has changed since it was read\n",
    }
  })
}
