// The daemon leaves other programs' folders alone.
import io
import server/scenarios
import ./scenes { run, send, seq, start_daemon, status, stop, with_machine }

with scenarios

test "another program's dated logs are left alone, and their folder isn't a source" {
  with_machine(() => {
    nightly = seq(1000)
    theirs: List<Text> = ["20270106030000.log", "20270107030000.log"]
    scenarios.main_host().run_function(() => io.make_private_folders("logs"))
    for name in theirs { scenarios.write_file("logs/backup/{name}", nightly) }

    daemon = start_daemon("--limit 64K")
    send("a", seq(5000))
    expect status().map(row => (copy row.name, row.counts.received, row.share))
      == [("a", 5000, 64 << 10)]

    for flags in ["--wait 2s", ""] {
      refused = run("send backup {flags}", "x\n")
      expect refused.exit_code == 1 and refused.stderr.contains("logs/backup")
    }

    stop(daemon)
    stop(start_daemon("--limit 64K"))
    expect scenarios.main_host().run_function(() => io.list_names("logs/backup")) == theirs
    for name in theirs { expect scenarios.read_file("logs/backup/{name}") == nightly }
  })
}
