// The `read` command, which prints the log.
import error
import io
import net
import printf
import ./client
import ./wire { Delivery, Query }

pub fn read(daemon: net.Host, query: Query) {
  var link = client.connect(daemon, :read(query))
  loop {
    match link.receive<Delivery>() {
      :page(text, _) => print(text)
      :caught_up => return
      :failed(why) => fail error.other("the daemon can't read the log: {why}")
    }
  }
}

// A pipe gets the exact bytes. On a terminal, control characters could rewrite other lines.
fn print(text: [u8]) {
  if not Terminal.is_terminal(:output) { return io.write_stdout(text) }

  var safe = ""
  for line in text.utf8_lossy().lines() {
    safe.add(line.split('\t').map(part => printf.replace_control_chars(part)).join("\t"))
    safe.push('\n')
  }

  io.write_stdout(safe)
}
