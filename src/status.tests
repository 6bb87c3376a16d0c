// The `status` command.
import server/scenarios { CommandResult }
import ./scenes { run, start_daemon, with_machine }

with scenarios

test "status shows the books that the folder holds" {
  with_machine(() => {
    scenarios.write_file("logs/web/000000000001.log", "")
    scenarios.write_file("logs/api/000000000008.log", "")
    for name in ["web", "api"] { scenarios.write_file("logs/{name}/id", "0123456789abcdef") }
    _ = start_daemon("--limit 1M --share web=24K")
    expect run("status") == CommandResult {
      stdout: """
        SOURCE  RECEIVED  KEPT  DROPPED  BYTES    SHARE
        api            7     0        7      0  1024000
        web            0     0        0      0    24576

        """,
    }
  })
}
