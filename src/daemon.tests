import server/scenarios { CommandResult }
import ./scenes { run, start_daemon, stop, with_machine }

with scenarios

test "status shows the books that the folder holds" {
  with_machine(() => {
    scenarios.write_file("logs/web/000000000001.log", "")
    scenarios.write_file("logs/api/000000000008.log", "")
    _ = start_daemon("--limit 1M --share web=24K")
    expect run("status") == CommandResult {
      stdout: """
        SOURCE  RECEIVED  KEPT  DROPPED  BYTES    SHARE
        api            7     0        7      0  1024000
        web            0     0        0      0    24576

        """,
    }
  })
}

test "a second daemon may use neither the folder nor the socket" {
  with_machine(() => {
    first = start_daemon()
    expect run("serve --dir logs --limit 1M")
      == CommandResult { exit_code: 1, stderr: "logsink: another daemon is using logs\n" }
    expect run("serve --dir other --limit 1M").exit_code == 1
    expect run("status").exit_code == 0

    stop(first)
    expect run("status").exit_code == 1
    _ = start_daemon()
    expect run("status").exit_code == 0
  })
}

test "sizes and shares that make no sense are refused" {
  (flags, message) = each(
    ("--limit lots", "must be a size"),
    ("--limit 1M --share a=600K --share b=600K", "the shares add up to more than --limit"),
    ("--limit 1M --share a=1K --share a=2K", "--share names a source twice"),
    ("--limit 1M --share a/b=1K", "has to be 1 to 64 letters"),
  )

  with_machine(() => {
    result = run("serve --dir logs {flags}")
    expect result.exit_code == 2 and result.stderr.contains(message)
  })
}
