// Helpers for the tests that run the real main, as a daemon and its clients on one machine.
import file_details
import io
import server/scenarios { CommandResult, HostProcess, becomes_true, run_command, start_command }
import ./lines { untimed }
import ./main

pub fn with_machine(scene: fn()) { scenarios.run(main.main, autostart: false, scene) }

pub fn run(arguments: Str, input: [u8] = []) -> CommandResult {
  run_command("--socket sock {arguments}", input)
}

pub fn start(arguments: Str) -> HostProcess { start_command("--socket sock {arguments}") }

pub fn start_daemon(options: Str = "--limit 1M") -> HostProcess {
  daemon = start("serve --dir logs {options}")
  expect becomes_true(10s, () => daemon.stdout() == "ready\n")
  daemon
}

pub fn stop(daemon: HostProcess) {
  daemon.signal(:term)
  expect daemon.wait_for_exit(15s) == 0
}

pub fn send(name: Str, input: [u8]) { expect run("send {name}", input).exit_code == 0 }

// Returns what a `read` with these options prints. Nothing may go wrong.
pub fn read_output(options: Str = "") -> Text {
  result = run("read {options}")
  expect result.exit_code == 0 and result.stderr == ""
  result.stdout
}

// The same as lines, without their times.
pub fn read_log(options: Str = "") -> List<Text> { untimed(read_output(options)) }

// The same with `--raw`, which gives the exact bytes.
pub fn read_raw(options: Str = "") -> List<u8> {
  reader = start("read --raw {options}")
  expect reader.wait_for_exit(5s) == 0 and reader.stderr() == ""
  reader.stdout_bytes()
}

pub data Counts { received: Int, kept: Int, dropped: Int }
pub data StatusRow { name: Text, counts: Counts, bytes: Int, share: Int }

pub fn status() -> List<StatusRow> {
  result = run("status")
  expect result.exit_code == 0
  result.stdout.lines()[1..].map(line => {
    (name, rest) = line.cut(' ')
    numbers = (rest else "").words().filter_map(word => word.to_int())
    [received, kept, dropped, bytes, share] = numbers else panic("a row has five numbers")
    StatusRow { name, counts: Counts { received, kept, dropped }, bytes, share }
  })
}

// Returns what `status` says of a source.
pub fn counts(source: Str) -> Counts {
  rows = status()
  rows.first_where(row => row.name == source)?.counts
    else Counts { received: 0, kept: 0, dropped: 0 }
}

// Returns the lines "WORD 1", "WORD 2" and so on.
pub fn numbered(word: Str, count: Size) -> Text {
  List.filled_by(count, n => "{word} {n + 1}\n").join("")
}

// Returns what `seq count` prints.
pub fn seq(count: Size) -> Text { List.filled_by(count, n => "{n + 1}\n").join("") }

pub fn file_text(path: Str) -> Text { scenarios.read_file(path) else panic("{path} is missing") }

// Changes some text in a file, as another program might.
pub fn tamper_with(path: Str, was: Str, now: Str) {
  scenarios.write_file(path, file_text(path).replace(was, now))
}

// Changes the machine's files, as someone at a shell would.
pub fn on_machine(act: fn() fails io.Error) {
  scenarios.main_host().run_function(() => act() catch e { panic("{e}") })
}

pub fn names_in(folder: Path) -> List<Text> {
  scenarios.main_host().run_function(() => io.list_names(folder))
}

pub fn mode_of(path: Path) -> Int? {
  scenarios.main_host().run_function(() => file_details.metadata(path, follow: false))?.mode
}

// Returns the contents of each file in the log's folder.
pub fn folder_contents() -> Map<Text, List<u8>> {
  var files = scenarios.main_host().edit_disk(disk => copy disk.files)
  files.retain((path, _) => path.starts_with("logs/"))
  files
}

// Returns how much of the limit the files use.
pub fn bytes_in_log() -> Int {
  folder_contents().map((path, bytes) => if path.ends_with(".log") { bytes.size } else { 0 }).sum()
}
