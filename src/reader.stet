// The `read` command, which prints the log.
import error
import io
import net
import printf
import sockets
import tasks
import ./client
import ./position { Position }
import ./source { Name }
import ./wire { Delivery, Query }

// With a `position_file`, it starts from the position there, and keeps that up to date.
pub fn read(daemon: net.Host, only: [Name], position_file: Path?) {
  saved = if position_file is some(file) { position.load(file) } else { none }
  query = Query { only, position: saved else Position {} }

  // A signal waits for the position to be saved, so that the next run repeats nothing.
  (_, received) = sockets.until_signal([:term, :int, :hup], 5s, () => {
    read_pages(daemon, query, position_file) catch e {
      if not tasks.is_canceled() { fail e }
    }
  })

  if received is some(signal) { Signals.exit_with_signal(signal) }
}

fn read_pages(daemon: net.Host, query: Query, position_file: Path?) {
  var link = client.connect(daemon, :read(query))
  loop {
    match link.receive<Delivery>() {
      :page(text, after) => {
        // In this order, a crash can repeat a page but never skip one.
        print(text)
        if position_file is some(file) { as_cleanup(() => after.save(file)) }
      }
      :caught_up => return
      :failed(why) => fail error.other("the daemon can't read the log: {why}")
    }
  }
}

// A pipe gets the exact bytes. On a terminal, control characters could rewrite other lines.
fn print(text: [u8]) {
  if not Terminal.is_terminal(:output) { return io.write_stdout(text) }

  var safe = ""
  for line in text.utf8_lossy().lines() {
    safe.add(line.split('\t').map(part => printf.replace_control_chars(part)).join("\t"))
    safe.push('\n')
  }

  io.write_stdout(safe)
}
