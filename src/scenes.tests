// Helpers for the tests that run the real main, as a daemon and its clients on one machine.
import server/scenarios { CommandResult, HostProcess, becomes_true, run_command, start_command }
import ./main

pub fn with_machine(scene: fn()) { scenarios.run(main.main, autostart: false, scene) }

pub fn run(arguments: Str, input: [u8] = []) -> CommandResult {
  run_command("--socket sock {arguments}", input)
}

pub fn start(arguments: Str) -> HostProcess { start_command("--socket sock {arguments}") }

pub fn start_daemon(options: Str = "--limit 1M") -> HostProcess {
  daemon = start("serve --dir logs {options}")
  expect becomes_true(10s, () => daemon.stdout() == "ready\n")
  daemon
}

pub fn stop(daemon: HostProcess) {
  daemon.signal(:term)
  expect daemon.wait_for_exit(15s) == 0
}

pub data Counts { received: Int, kept: Int, dropped: Int }

// Returns what `status` says of a source.
pub fn counts(source: Str) -> Counts {
  for line in run("status").stdout.lines() {
    words = line.words().list()
    if words[0] != source { continue }
    numbers = words.filter_map(word => word.to_int())
    return Counts { received: numbers[0], kept: numbers[1], dropped: numbers[2] }
  }

  Counts { received: 0, kept: 0, dropped: 0 }
}

// Returns the lines "WORD 1", "WORD 2" and so on.
pub fn numbered(word: Str, count: Size) -> Text {
  List.filled_by(count, n => "{word} {n + 1}\n").join("")
}

// Returns the lines that `read` printed, without their times.
pub fn untimed(output: Str) -> List<Text> {
  output.lines().map(line => if line.starts_with("-- ") { line } else { line[28..] })
}
