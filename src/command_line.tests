// A wrong command line exits with 2.
import server/scenarios
import ./scenes { run, with_machine }

with scenarios

test "sizes and shares that make no sense are refused" {
  (flags, message) = each(
    ("--limit lots", "must be a size"),
    ("--limit 1M --share a=600K --share b=600K", "the shares add up to more than --limit"),
    ("--limit 1M --share a=1K --share a=2K", "--share names a source twice"),
    ("--limit 1M --share a/b=1K", "has to be 1 to 64 letters"),
  )

  with_machine(() => {
    result = run("serve --dir logs {flags}")
    expect result.exit_code == 2 and result.stderr.contains(message)
  })
}

test "a source's name can't lead out of the log's folder" {
  with_machine(() => { expect run("send ../etc", "x\n").exit_code == 2 })
}

test "wrong command lines exit with 2" {
  with_machine(() => {
    for options in [
      "--since yesterday",
      "--since 2027-01-07T09:00:00",
      "--since 1h --until 2h",
      "--match ''",
      "--match a --match ''",
      "--ignore-case",
      "--until 1h --follow",
      "--until 1h --position p",
      "--new --since 1h",
      "--new --until 1h",
      "--new --last 5",
      "--last -1",
      "--last many",
    ] {
      result = run("read {options}")
      expect result.exit_code == 2 and result.stdout == "" and result.stderr != ""
    }
  })
}
