// The `read` command, which prints the log.
import io
import net
import printf
import sockets
import tasks
import ./client { Disconnected }
import ./outage { Outage }
import ./position { Position }
import ./query { Query }
import ./raw
import ./source { Name }
import ./wire { Delivery }

// How records are printed: with their labels, or as just their text.
pub type Form = labeled | raw

type Reader {
  daemon: net.Host,
  query: Query,  // Its start is where the next connection goes on from.
  position_file: Path?,
  form: Form,
  outage: Outage,
  unknown: Set<Name> = Set(),  // the names that have been reported as no source's
}

// With a `position_file`, it keeps that up to date, and starts from there if the file exists,
// whatever the query's start.
pub fn read(daemon: net.Host, take query: Query, position_file: Path?, form: Form) {
  if position_file is some(file) and position.load(file, query.pattern) is some(saved) {
    query.start = :after(saved)
  }

  // Only a reader that follows waits for the daemon.
  outage = Outage(if query.follow { forever } else { 0s })
  var reader = Reader { daemon, query, position_file, form, outage }

  // A signal waits for the position to be saved, so that the next run repeats nothing.
  (_, received) = sockets.until_signal([:term, :int, :hup], 5s, () => {
    reader.keep_reading() catch e {
      if not tasks.is_canceled() { fail e }
    }
  })

  if received is some(signal) { Signals.exit_with_signal(signal) }
}

// The daemon disconnects a reader that has stalled, as under a pager, so even one that doesn't
// follow connects again.
fn Reader.keep_reading(edit self) {
  loop {
    @read_pages() catch Disconnected(cause) {
      @outage.wait(cause)
      continue
    }

    return
  }
}

fn Reader.read_pages(edit self) {
  // A position is only saved once the page that it came with has been printed.
  claim before Position.save(saved, _, pattern) {
    pattern == old @query.pattern
      and last client.Link.receive<Delivery> returned :page(text, after)
      and identical(saved, after)
      and last Form.print(_, printed) returned _
      and printed == text
  }

  var link = client.connect(@daemon, :read(wire.flatten(@query)))
  loop {
    match link.receive<Delivery>() {
      :page(text, after) => {
        // In this order, a crash can repeat a page but never skip one.
        @form.print(text)
        if @position_file is some(file) { as_cleanup(() => after.save(file, @query.pattern)) }
        @query.start = @query.start.after_page(after)
      }
      :ends(ends) => @query.start = @query.start.after_ends(ends)
      :caught_up => if not @query.follow { return }
      :failed(why) => fail Disconnected { why: "the daemon can't read the log: {why}" }
      :no_source(name) => {
        if not @unknown.has(name) { io.print_error("logsink: no source named {name}") }
        @unknown.add(name)

        // It comes with each connection, so it doesn't show that the daemon can read the log.
        continue
      }
    }

    @outage.end()
  }
}

// A pipe gets the exact bytes. On a terminal, control characters could rewrite other lines.
fn Form.print(self, page: [u8]) {
  if Terminal.is_terminal(:output) { @write(made_safe(page)) } else { @write(page) }
}

fn Form.write(self, page: [u8]) {
  match self {
    :labeled => io.write_stdout(page)
    :raw => raw.print(page)
  }
}

fn made_safe(text: [u8]) -> Text {
  var safe = ""
  for line in text.utf8_lossy().lines() {
    safe.add(line.split('\t').map(part => printf.replace_control_chars(part)).join("\t"))
    safe.push('\n')
  }

  safe
}
