// Helpers for the tests that run the real main, as a daemon and its clients on one machine.
import server/scenarios { CommandResult, HostProcess, becomes_true, run_command, start_command }
import ./main

pub fn with_machine(scene: fn()) { scenarios.run(main.main, autostart: false, scene) }

pub fn run(arguments: Str, input: [u8] = []) -> CommandResult {
  run_command("--socket sock {arguments}", input)
}

pub fn start(arguments: Str) -> HostProcess { start_command("--socket sock {arguments}") }

pub fn start_daemon(options: Str = "--limit 1M") -> HostProcess {
  daemon = start("serve --dir logs {options}")
  expect becomes_true(10s, () => daemon.stdout() == "ready\n")
  daemon
}

pub fn stop(daemon: HostProcess) {
  daemon.signal(:term)
  expect daemon.wait_for_exit(15s) == 0
}
